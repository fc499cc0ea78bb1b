# Notes

## Rules that must always hold
1. Every bar appears once, in order.
2. A bar's notes and rests add up exactly to its meter, or the part is refused.
3. No note is closer than the minimum spacing to the next note, bar line or repeat sign, the closing double bar included, whatever `tightest` is. No line runs into the margin.
4. On a line, a longer note never gets less room than a shorter one. A multi-bar rest is a block and not a note: it has at least the room of one of its bars, and may be wider than a note that lasts longer.
5. Every page turn that the player makes as the part is played, forward or back, is flagged with the seconds available if its rest is too short. No second of a rest is counted for two turns.
6. The player is never hurried at a turn if breaks that `tightest` and the groups allow would have left enough time at all the turns that she makes.
7. A file that the engraver made or changed is never replaced or removed, even if she saves it during a run.
8. Bars that she keeps together are on one line, in the plan and on the saved pages.
9. When the player jumps over a first ending, the last meter and tempo that she has seen at the second ending are the ones in force. The rule doesn't cover a jump back, which shows nothing new, even to a second ending. A signature at a line's end belongs to the bar that it announces, so one for a skipped first ending doesn't count as seen.
10. No bar number is printed over another.

## Other rules
These are the rules that neither SPEC.md nor README.md gives.

### Reading
- A line of the text ends at LF, CR, CR LF, or Unicode's line or paragraph separator.
- A repeat sign needs a bar on its line of the text. `:| |:` has an empty bar in it, and `:||:` is `:|:`.
- A second ending is one bar, or one multi-bar rest, and has its bracket whether or not `[2` is written.
- If the meter changes between two `partial` bars, they share a number only if they make both meters, as 3/4 and 6/8 can. An upbeat that shares its number is still bar 0, and two bars that share one still count as two for a `keep`.
- Numbers have generous ranges, which a refusal states: paper up to 2 m, staves of 2 to 50 mm, spacing of 0.5 to 100 mm, meters up to 999/128, counts and tempos up to 9999, and turns up to 600 s. A note has up to four dots.

### Refusals
- Every bar that doesn't add up, every misplaced repeat sign or ending, and every `keep` with too few bars after it is reported in one run. A wrong bar still counts for a `keep`. Reading stops at a wrong setting, which includes a wrong count for `keep`.
- A bar or a multi-bar rest is never split. One that's too wide for a line is named with the width that it needs, even in a group that's also named. A group is named by the line of its first `keep`.
- A part that's refused saves nothing.

### Spacing
- A note's room is the minimum plus a share that grows with its length to the power of 3/4. Lines are justified, but a last line with little on it keeps its natural spacing.
- A signature at the start of a line is also shown at the end of the line before, if it differs from the meter there.
- That signature, the repeat signs and the closing double bar all count in choosing breaks, in justifying and in the width that a refusal gives. Of the three, only the repeat signs count in the width that's printed under a bar.

### Turns
- Time to turn comes before looks, so a page may be left nearly empty to reach a rest. A rest before the turn is preferred to a V.S., unless the pages would look much worse.
- Each bar's rest is timed to the nearest microsecond, and their sum is rounded to the millisecond. If she has no more notes, a rest runs to the end of the part. An earlier turn in the same rest takes the whole time that a turn needs.
- A turn that's made twice and isn't hurried is V.S. if either time needs that. The turn at the end of a first ending is never made.
- A page's jumps are listed after its lines and before its own turn, in order of bar. The plan's last line counts the notes that are shown.

### Pages
- With `opening left`, the first page is page 2.
- A multi-bar rest is drawn as one block, labelled with its first and last bar numbers.
- A title, the player's name or the note about a turn is made smaller if it might not fit inside the margins, or beside the page number.
- On a page with jumps, all its notes about turns are stacked at the foot, and broken into rows if the paper is narrow. Rather than be smaller than a bar number, they push the staves closer together, as far as their figures allow.
- A number over the staff, a rest's count and a bar's width are made smaller rather than leave their bar. In an ending's first bar, the bar number follows the bracket's own, or goes under the staff if there's no room. A number or a range there may reach under the bars beside it. It's moved aside to clear their figures and the margins, and made smaller only if that isn't enough.

### Saving
- A page is known as castoff's by a checksum on its last line, which covers its name, so a renamed page is hers. Pages that earlier versions saved are known in the same way.
- A file is named like a page if it's `page-`, any digits and `.svg`. Those that are left over are reported even if the plan can't be printed. They come in order of name, letter by letter, before any hurried turns, and don't change the exit code.

# Notes

## Rules that must always hold
1. Every bar appears once, in order.
2. A bar's notes and rests add up exactly to its meter, or the part is refused.
3. No note is closer than the minimum spacing to the next note, bar line or repeat sign, the closing double bar included, whatever `tightest` is. No line runs into the margin.
4. On a line, a longer note never gets less room than a shorter one. A multi-bar rest is a block and not a note: it has at least the room of one of its bars, and may be wider than a note that lasts longer.
5. Every page turn that the player makes as the part is played, forward or back, is flagged with the seconds available if its rest is too short. No second of a rest is counted for two turns.
6. The player is never hurried at a turn if breaks that `tightest` and the groups allow would have left enough time at all the turns that she makes.
7. A file that the engraver made or changed is never replaced or removed, even if she saves it during a run.
8. Bars that she keeps together are on one line, in the plan and on the saved pages.
9. When the player jumps over a first ending, the last meter and tempo that she has seen at the second ending are the ones in force. The rule doesn't cover a jump back, which shows nothing new, even to a second ending. A signature at a line's end belongs to the bar that it announces, so one for a skipped first ending doesn't count as seen.
10. No bar number is printed over another.

## Other rules
- Time to turn comes before looks, so a page may be left nearly empty to reach a rest. If some turn has to be hurried, the plan has the least missing time in all, counted in half seconds, over every turn each time that it's made. A group is never parted for a turn, so that's the least among the breaks that keep the groups.
- A rest just after a turn counts towards it, but a rest before the turn is preferred unless the pages would look much worse. A turn that needs the rest overleaf is marked V.S.
- Turns are timed in playing order. A rest runs from her last note to her next as played, or to the end of the part.
- If several turns fall in one rest, each takes the time that it needs, in playing order, and the next has what's left.
- A jump, back or over a first ending, is one turn if any page turns lie between its two bars, and otherwise none. It's listed under the page that she leaves, after its lines and before its own turn, in order of bar.
- A turn that's made twice is shown once, with the lesser time. Unless it's hurried, it's V.S. if either time needs that. The turn at the end of a first ending is never made, and isn't shown. The plan's last line counts the notes that are shown.
- A repeat sign stands just where `|` may. So it needs a bar on its line of the text, `:| |:` has an empty bar in it, and `:||:` is `:|:`.
- A second ending is one bar, or one multi-bar rest. It has its bracket whether or not `[2` is written, and may start the next repeat.
- Two `partial` bars that a repeat sign divides, and that together make the meter, share one number, unless the later one is a second ending. If the meter changes between them, they have to make both meters, as 3/4 and 6/8 can. An upbeat that's completed in that way is still bar 0.
- A repeat sign takes two staff spaces, which count in its bar's width everywhere, the printed figure included. A `|:` comes after its bar's time signature.
- A note's room is the minimum plus a share that grows with its length to the power of 3/4. Bars that share a line keep at least `tightest` percent of their natural share, and exactly that is allowed. A bar or a group that's alone on a line may go down to the minimum at any setting.
- A short first bar is refused unless `partial` gives it a meter of its own.
- A multi-bar rest is drawn as one block, labelled with its first and last bar numbers.
- A bar is never split, and nor is a multi-bar rest. One that can't fit on a line at the minimum spacing is refused, with the width that it needs.
- `keep` counts bars as they're written, so a multi-bar rest is one, and so is each `partial` bar, even if two share a number. `keep`s that share a bar make one group, and those that only follow each other don't.
- A group that can't fit on a line at the minimum spacing is refused, with the line of its first `keep` and the width that it needs. Any of its bars that's too wide by itself is named too.
- Lines are justified, but a last line with little on it keeps its natural spacing.
- A signature at the start of a line is also shown at the end of the line before, and takes room there, if it differs from the meter there.
- The closing double bar has one staff space, after the last note's room and inside the margin. It counts in choosing breaks, in justifying and in the width that a refusal says the last bar needs. Like a change of meter at the end of a line, it's left out of the width that's printed under the bar. A `:|` that ends the part replaces it and its space.
- Each bar's rest is timed at its own tempo to the nearest microsecond, and their sum is rounded to the millisecond. A rest that's exactly long enough isn't flagged.
- A title, the player's name or the note about a turn is made smaller if it might not fit inside the margins, or beside the page number.
- On a page with jumps, all its notes about turns are stacked at the foot, and broken into rows if the paper is narrow. Rather than be smaller than a bar number, they push the staves closer together, as far as their figures allow.
- A number over the staff, a rest's count and a bar's width are made smaller rather than leave their bar. A number or a range under the staff may reach under the bars beside it. It's moved aside to clear their figures and the margins, and made smaller only if that isn't enough. No break or width changes for this.
- In an ending's first bar, the bar number follows the bracket's own, or goes under the staff if there's no room.
- With `opening left`, the first page is page 2.
- A line of the text ends at LF, CR, CR LF, or Unicode's line or paragraph separator.
- Every bar that doesn't add up, every misplaced repeat sign or ending, and every `keep` with too few bars after it is reported in one run. A wrong bar still counts for a `keep`. Reading stops at a wrong setting, which includes a wrong count for `keep`. A part that's refused saves nothing.
- Saving first removes the pages that an earlier run left in the folder. A file that castoff didn't write, or a page that has since been changed or renamed, is never replaced or removed, and if it has a name that's needed, nothing is saved. If it gets that name during the run, the save stops there and says how many pages it saved. A page is known by a checksum on its last line.
- After a save, each kept file that's named like a page (`page-`, any digits, `.svg`) but isn't in the new plan gets a line on standard error, even if the plan can't be printed. They come in order of name, letter by letter, before any hurried turns. The exit code is still 0.
- Numbers have generous ranges, which a refusal states: paper up to 2 m, staves of 2 to 50 mm, spacing of 0.5 to 100 mm, meters up to 999/128, counts and tempos up to 9999, and turns up to 600 s. A note has up to four dots.

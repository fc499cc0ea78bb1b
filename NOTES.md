# Notes

## Open questions
- **Is an upbeat allowed?** The spec has every bar add up to its meter. So a short first bar is refused unless the part gives it a meter of its own with `partial`, and then it has to add up to that.
- **Does a rest just after a turn count?** The spec doesn't say. It counts here, since the player's hands are free, but a rest before the turn is preferred, and a turn that needs the rest overleaf is marked V.S.
- **How long is long enough?** The spec gives no figure. It's 3 seconds unless the part sets `turn`.
- **Do several bars of rest each "appear"?** `R*8` is drawn as one multi-bar rest, as in any part, labelled with its first and last bar numbers. It's a block and not a note, so under rule 4 it has at least the room of one of its bars, but may be wider than a note that lasts longer.
- **What about repeats, fermatas and ties?** The spec has none, so they can't be written. A turn back for a repeat isn't planned for, and a tied note is entered as two notes.
- **May lines be tighter than half their natural share, to reach a rest?** The spec forbids only going below the minimum. They may not here, so 100 bars of quarters before a rest get a hurried turn on A4, though they'd fit on one page above the minimum.
- **Does a turn after her last note need time?** It's timed to the end of the part like any other, so a last page with only a short rest on it can be flagged.
- **Should the closing double bar have room of its own?** It's drawn inside the last note's room, and takes 0.85 of a staff space from it. With a `spacing` below that, the last tick can fall inside it.
- **Should a tempo mark have room of its own?** It has none, so over a very narrow bar it can run into the next mark, or into the margin.
- **May a title have a word that starts with `#`?** That starts a comment, so `title Sonata #2` gives "Sonata", with no warning. The alternative is to allow no comments after a heading.

## Rules that must always hold
1. Every bar appears once, in order.
2. A bar's notes and rests add up exactly to its meter, or the part is refused.
3. No two notes are closer than the minimum spacing, and no line runs into the margin.
4. On a line, a longer note never gets less room than a shorter one.
5. Every page turn without a long enough rest is flagged with the seconds available. No second of a rest is counted for two turns.
6. The player is never hurried at a turn if other breaks, no tighter than is allowed below, would have left enough time at all of them.

## Other rules
- Time to turn comes before looks, so a page may be left nearly empty to reach a rest. If some turn has to be hurried, the plan has the least missing time in all, counted in half seconds.
- If pages of nothing but rests put several turns in one rest, each takes the time that it needs, and the next has what's left.
- A note's room is the minimum plus a share that grows with its length to the power of 3/4. Bars that share a line keep at least half of their natural share. A bar alone on a line may go down to the minimum.
- A bar is never split, and nor is a multi-bar rest. One that can't fit on a line at the minimum spacing is refused, with the width that it needs.
- Lines are justified, but a last line with little on it keeps its natural spacing.
- A change of meter at the start of a line is also shown at the end of the line before, and takes room there.
- Each bar's rest is timed at its own tempo to the nearest microsecond, and their sum is rounded to the millisecond. A rest that's exactly long enough isn't flagged.
- A title, the player's name or the note about a turn is made smaller if it might not fit inside the margins, or beside the page number.
- With `opening left`, the first page is page 2.
- A line of the text ends at LF, CR, CR LF, or Unicode's line or paragraph separator.
- Every bar that doesn't add up is reported in one run. Reading stops at a wrong setting. A part that's refused saves nothing.
- Saving first removes the pages that an earlier run left in the folder. A file that castoff didn't write, or a page that has since been changed or renamed, is never replaced or removed, and if it has a name that's needed, nothing is saved. A page is known by a checksum on its last line.
- Numbers have generous ranges, which a refusal states: paper up to 2 m, staves of 2 to 50 mm, spacing of 0.5 to 100 mm, meters up to 999/128, counts and tempos up to 9999, and turns up to 600 s. A note has up to four dots.

# Notes

## Open questions
- **Is an upbeat allowed?** The spec has every bar add up to its meter. So a short first bar is refused unless the part gives it a meter of its own with `partial`, and then it has to add up to that.
- **Does a rest just after a turn count?** The spec doesn't say. It counts here, since the player's hands are free, but a rest before the turn is preferred, and a turn that needs the rest overleaf is marked V.S.
- **How long is long enough?** The spec gives no figure. It's 3 seconds unless the part sets `turn`.
- **Do several bars of rest each "appear"?** `R*8` is drawn as one multi-bar rest, as in any part, labelled with its first and last bar numbers.

## Rules that must always hold
1. Every bar appears once, in order.
2. A bar's notes and rests add up exactly to its meter, or the part is refused.
3. No two notes are closer than the minimum spacing, and no line runs into the margin.
4. On a line, a longer note never gets less room than a shorter one.
5. Every page turn without a long enough rest is flagged with the seconds available.
6. The player is never hurried at a turn if other breaks would have left enough time at all of them.

# castoff

Before a music engraver draws any notes, she decides which bars will go on each line and each page. That step is called casting off, and castoff does it for one player's part.

You give it each bar's rhythm, the tempo, the staff size and the paper. It gives longer notes more room, and chooses the line and page breaks together, so that the player has a rest in which to turn each page. It prints that plan, and can save each page as a full-size SVG picture to engrave on. A page has ruled staves with bar lines, bar numbers, each bar's width in millimetres and a faint tick for every note.

## Casting off a part
Build the program with `stet build`, which writes tmp/main. Then run this from the top of the project:

    tmp/main - --out tmp/study <<'END'
    title Study
    paper A5
    staves 2
    meter 3/4
    tempo 4 = 96
    4 4 4 | 4. 8 8 8 | 16*8 4 | 8*6
    2 r4 | 2. | R*2
    8*6 | 16*12 | 16*12 | 4 4 4 | 2.
    END

It prints the plan, which puts the turn after the two bars' rest:

    Page 1: bars 1-8
      line  1: bars 1-3
      line  2: bars 4-8
      Turn: 3.75 s of rest
    Page 2: bars 9-13
      line  1: bars 9-10
      line  2: bars 11-13
    2 pages, 1 turn, 0 hurried

It also saves tmp/study/page-001.svg and page-002.svg. Print them at 100%. Without `--out`, it only prints the plan.

The `-` reads the part from standard input. To read a file, give its name instead, as with this longer example:

    tmp/main examples/viola.txt --out tmp/viola

Each turn gets one of three notes, both in the plan and on its page:

| Note | Meaning |
|-|-|
| `Turn: 4 s of rest` | There's enough rest before the turn. |
| `V.S. Turn at once: 4 s of rest, counting the next page` | There's enough only with the rest that starts the next page. |
| `HURRIED TURN: 0.5 s available, 3 s needed` | There isn't enough. This is red on the page, and is also printed on standard error. |

The exit code is 0 even if a turn is hurried. It's 1 for a mistake in the part, 2 if the command line is wrong or the part can't be read, and 3 if output was lost.

## Writing a part
A part is a text file, with its settings first and then its bars. A bar ends at `|` or at the end of a line, and its notes and rests have to add up exactly to its meter. A `#` at the start of a line or after a space starts a comment. A `title` or `player` line has no comment, so `title Sonata #2` is printed whole.

| Write | For |
|-|-|
| `breve 1 2 4 8 16 32 64 128` | notes, with dots as in `4.` and `2..` |
| `r4`, `r8.` | rests |
| `16*4` | four sixteenths |
| `3:2(8 8 8)` | a tuplet, here three in the time of two. They can nest |
| `R`, `R*8` | a bar's rest, and a multi-bar rest |

### Meters, tempos and upbeats
These go on lines of their own, before the first bar or between any two:

| Write | For |
|-|-|
| `meter 6/8` | the meter, which is required |
| `tempo 4. = 60` | the beat and the beats a minute, which are required |
| `partial 1/4` | the next bar's own meter, which isn't printed. An upbeat needs this, and is bar 0 |

### Paper and spacing
These settings can go before the first bar. Distances are in millimetres.

| Setting | Default | Meaning |
|-|-|-|
| `paper` | A4 | A3, A4, A5, B4, letter or concert (9 by 12 inches), each with an optional `landscape`, or a size such as `235x310` |
| `staff` | 7 | the staff's height |
| `spacing` | 0.4 of the staff | the minimum from one note to the next. All spacing scales with it |
| `tightest` | 50 | the least percentage of their natural share, above the minimum spacing, that bars on one line keep. It's a whole number from 0 to 100, as in `25` or `25%`. Lower it to let a page reach a rest. At 0 a line may go down to the minimum, as a bar or a group alone on a line always may |
| `turn` | 3 | the seconds that a turn needs |
| `opening` | right | the side that the music starts on, `right` or `left`. Only right-hand pages are turned. With `single`, every page is |
| `margin` | 15 | on all four sides |
| `clef` | 1.75 times the staff | the room kept at the start of each line for the clef and the key |
| `staves` | as suits the paper | the most staves on a page |
| `title`, `player` | none | the headings |

Under a title, the first page keeps the full count of staves if there's room for 12 staff spaces each, as default staves have. Otherwise it has one fewer, unless it has only one.

### Repeats and endings
`|:` opens a repeat, `:|` closes it, and `:|:` does both. Each stands wherever `|` may. A `:|` without a `|:` goes back to the previous `:|`, or else to the start. `[1` and `[2` go before the notes of the bar that starts a first or a second ending. A first ending runs to the `:|`, and the next bar is the second, so `[2` may be left out:

    |: 4 4 4 | 2. | [1 2 r4 :| [2 2. | R*8

A second ending shows its meter if that differs from the bar before it or from the bar that the player jumps from, and likewise its tempo, whether or not you give them again.

Bars are printed once. Turns are timed as the part is played, and a jump that needs one gets a note on the page that she leaves, as in `After bar 8, back to page 1. Turn: 4 s of rest`.

Two `partial` bars share a number if a repeat sign divides them and together they make the meter. A second ending never shares the first ending's number, but may share with the bar after it.

### Keeping bars together
`keep 4`, on a line of its own, puts the next four bars on one line. The count is from 2 to 9999, and a multi-bar rest or a `partial` bar counts as one.

`keep`s that share a bar make one group. Other bars may join a group's line if `tightest` allows the whole line, and a group that's too tight for that gets a line to itself. A group is never parted, even to avoid a hurried turn. If it's too wide for a line at the minimum spacing, the part is refused, with the width that the group needs.

## Saving over earlier pages
The next run replaces the pages in the folder, but never a page that you've changed. If such a page isn't part of the new plan, it's kept and named on standard error, so that you don't print it with the rest.

- A page that you drew or changed is kept, even if you save it during a run. If the plan needs its name, the save stops with exit code 3, names it as in the way, and says whether any pages were saved. A page that another program has open for writing counts as changed.
- An unchanged copy of a page under its name, or a link to one within the folder, is castoff's own, and is replaced or removed. What the link leads to is kept.
- A folder, a broken link or a link out of the folder that's named like a page stops the save, even if the plan doesn't need that name.
- The earlier pages are removed first, so a save that fails can leave pages missing.
- Each earlier page is renamed, as in page-003.svg.castoff-old, while it's checked for the last time. If a run is killed just then, the next one gives the page its name back. If you've used that name in between, both files are kept, and nothing is saved until you move one.

Two instants can't be guarded:
- Your editor opens an unchanged page just before castoff renames it, and writes to it only after that last check. On a local disk under Linux, castoff sees that a file of yours is open, unless the opening itself is still under way. Elsewhere it can't tell, and what's written is lost.
- On a disk that can neither rename without replacing nor make hard links, as some shared folders can't, castoff looks whether a name is free and then takes it. A page that you save between the two is replaced.

## Limits
- There's no D.C. or D.S., and there are no third endings or nested repeats.
- There are no fermatas or ties. A tied note is entered as two notes.
- A jump back shows no new meter or tempo, even if it goes to a second ending that starts the next repeat.
- A signature at a line's end belongs to the bar that it announces. If that bar starts a first ending, the player also passes the signature when she skips the ending, and the second ending shows nothing to cancel it.
- The search can take minutes if a repeat has more than about a hundred pages of nothing but rests, and they're barely long enough for their turns.
- A tempo mark has no room of its own, so over a very narrow bar it can run into the next mark, or into the margin. If you ask for more staves than the default, it can also run into the figures of the staff above.
- No bar number is printed over another, but numbers have no room of their own either. Where very narrow bars follow one another, their figures are made as small as that takes.

## What's proved, and what isn't
A rule that's proved has been checked by the compiler for every possible part, and one that's tested has only been tried on many. The main rules are proved: every bar appears once and adds up, no note is squeezed below the minimum spacing, and a turn is flagged just when its rest is too short.

The proofs take the bars and the settings as they were read. Reading them is only tested, and so are printing and drawing the plan.

These are proved of every part that's accepted:
- Each bar's note lengths add up exactly to the last time signature at or before it. A `partial` bar adds up to its own meter.
- Each bar gets the meter and the tempo that were last given, and `partial` applies to just the next bar.
- The first bar is marked with its meter and its tempo. Another is marked with each just when it differs from the bar before or, at a second ending, from the last bar before the first ending.
- Bar numbers start at 1, or at 0 with an upbeat, and run on with no gaps, counting every bar of a multi-bar rest. Two `partial` bars share a number just when a repeat sign divides them, together they make the meter, and the later one isn't a second ending.
- Each `keep` covers as many bars as its count, from the next one on, and the part has them all. Two bars in a row have to share a line just when some `keep` covers both.
- The first page has as many staves as the others, unless its title leaves less than 12 staff spaces for each. Then it has one fewer, but never none.
- The staves don't overlap, and lie between the top and bottom margins. Moving them up to make room for the words about a jump is only tested.

These are proved of the plan, for every value of `tightest`:
- The pages hold every bar once, in order, and are numbered in turn. Each page has at least one line and no more lines than staves, and each line has at least one bar.
- The bars of a `keep` are all on one line.
- Each note and rest has a tick, at least the minimum spacing before the next tick, the bar line or the repeat sign. A line's bars don't overlap, and don't run into the margin.
- Each repeat sign has two staff spaces of its bar with no tick in them. The closing double bar has one, after the last note's room and inside the margin, unless a repeat sign takes its place.
- On a line, a longer note or rest never gets less room than a shorter one, and equal ones get the same. A multi-bar rest counts as one of its bars here, and may get more.
- Each turn that the player makes is shown on the page that she leaves, and no others are shown. She turns after each right-hand page, or after every page with `opening single`, but never after the last. A jump, back or over a first ending, is one turn if any page turns lie between its two bars.
- A turn's seconds run from the end of her last note to the start of her next as played, with each bar at its own tempo, and are rounded as NOTES.md says. Earlier turns in the same rest take their time first. A turn that's made twice shows the lesser time.
- A turn is flagged as hurried just when it has less time than it needs. So unless one is flagged, she has time for every turn.
- Of all the breaks that `tightest` and the groups allow, none leave less time missing at the turns. That's counted in half seconds, for every turn and jump, each time that it's made. So no turn is hurried if other breaks would have left time at all of them.
- A part that has been read is refused just when one of its bars or groups is too wide for a line of its own, at the minimum spacing.

Of saving, it's proved that a page is only saved under a name that's free, and a file is only removed once it has been renamed and then passed the check for changes. Nothing is removed once the first new page has been saved, and a run that finds a file in the way at its first look has removed and saved nothing. That the check tells your pages from castoff's, and that all the earlier pages go, is only tested.

These proofs are about runs that finish. Some things are checked on every run instead, and the run stops if one fails: overflow, indexes, that the search finds some way to set the part, and that its breaks are no more hurried than it reckoned.

These are only tested:
- Reading the text: splitting it into settings, bars and notes with none lost, what each word and number means, and that the plan uses the settings that you gave. Which bars the repeat signs and endings belong to, and whether two `partial` bars make the meter.
- That a valid part is accepted, that misplaced signs and wrong counts for `keep` are refused, and what a refusal says.
- The sizes that the proofs take on trust: a note's natural room, the room after a bar line, and the room for a time signature, which a `|:` has to follow. That a longer note gets *more* room on a line that has any to spare, and that lines are justified.
- That the breaks look the best among those that are equally hurried, against trying all of them on seven bars. That uses the search's own scores for looks, which only examples check.
- When a turn is marked V.S., which page a jump is said to go to, and that a page's jumps are listed once each, in order.
- Printing the plan and its warnings, and naming the pages that are left over.
- Drawing, which includes the double bar and the repeat signs inside their spaces, the endings' brackets, fitting words to the page, and keeping bar numbers and the words about jumps clear. Which signatures are also shown at the end of the line before, and that the player has last seen the right meter and tempo when she jumps to a second ending.

One script checks the saved pages of a 20,000-bar part, including that each group is on one staff. Another checks the plan of 100,000 bars with repeats.

## Working on the code
`stet test` runs the tests, and `stet test --scripts` adds the scripts in test/. `stet prove` checks the proofs. NOTES.md has the rules that must always hold, and the finer ones that this page leaves out.

src/part.stet reads a part, src/breaks.stet chooses its breaks by the scores in src/looks.stet, and src/plan.stet makes the plan. src/report.stet prints that, src/drawing.stet draws it with the modules in src/drawing/, and src/folder.stet saves the pages.

A rule that runs through several modules, such as `keep` or bar numbering, has its tests in one file in src/rules/. Other tests are beside their module, and the helpers and slow models that tests share are in src/testing/.

# castoff

Casts off a player's part. From each bar's rhythm, it gives longer notes more room and chooses the line and page breaks together, so that page turns fall on rests. It prints the plan, and saves each page as full-size SVG staves with bar lines, bar numbers, each bar's width in millimetres and a faint tick for every note.

    stet build
    tmp/main examples/viola.txt --out tmp/viola

That saves tmp/viola/page-001.svg and so on. Print them at 100%. Without `--out` it only prints the plan, and `-` reads the part from standard input:

    $ printf 'meter 3/4\ntempo 4 = 96\n4 4 4 | 4. 8 r4 | R*8 | 2.\n' | tmp/main -
    Page 1: bars 1-11
      line  1: bars 1-11
    1 page, 0 turns, 0 hurried

A turn without enough rest is flagged in red on its page, in the plan and on standard error, as in `HURRIED TURN: 0.5 s available, 3 s needed`. The exit code is still 0. It's 1 for a mistake in the part, 2 if the command line is wrong or the part can't be read, and 3 if output was lost.

## Writing a part
A part is a text file. A bar ends at `|` or at the end of a line, and `#` starts a comment.

| Write | For |
|-|-|
| `breve 1 2 4 8 16 32 64 128` | notes, with dots as in `4.` and `2..` |
| `r4`, `r8.` | rests |
| `16*4` | four sixteenths |
| `3:2(8 8 8)` | a tuplet, here three in the time of two. They can nest |
| `R`, `R*8` | a bar's rest, and a multi-bar rest |

These go on lines of their own, before the first bar or between any two:

| Write | For |
|-|-|
| `meter 6/8` | the meter, which is required |
| `tempo 4. = 60` | the beat and the beats a minute, which are required |
| `partial 1/4` | the next bar's own meter, which isn't printed. An upbeat is bar 0 |

These can go before the first bar. Distances are in millimetres.

| Setting | Default | Meaning |
|-|-|-|
| `paper` | A4 | A3, A4, A5, B4, letter or concert (9 by 12 inches), each with an optional `landscape`, or a size such as `235x310` |
| `staff` | 7 | the staff's height |
| `spacing` | 0.4 of the staff | the minimum from one note to the next. All spacing scales with it |
| `turn` | 3 | the seconds that a turn needs |
| `opening` | right | the side that the music starts on, `right` or `left`. Only right-hand pages are turned. With `single`, every page is |
| `margin` | 15 | on all four sides |
| `clef` | 1.75 times the staff | the room kept at the start of each line for the clef and the key |
| `staves` | as suits the paper | the most staves on a page |
| `title`, `player` | none | the headings |

## What's proved, and what isn't
Proved, for the bars as they were read and the plan before it's drawn:
- Every accepted bar's note lengths add up exactly to its meter.
- The pages hold every bar once, in order. The proof rests on checks, made on every run, that each line ends later than the one before and the last ends with the last bar.
- Each note and rest has a tick, at least the minimum spacing before the next tick or the bar line, and a line's bars don't overlap.
- Every page that's turned has a verdict, which is "hurried" just when the rest that was found at its last bar line is too short. Timing that rest, and telling which pages are turned, are only tested.

Checked on every run: no line runs into the margin.

Only tested: reading the part and numbering its bars, that longer notes get more room, that the breaks are the best ones (against trying all of them, on short parts), the drawing and the saving. A script checks the saved pages of a 20,000-bar part.

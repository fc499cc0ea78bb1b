# Reviews

## 2027-01-07, after the ticket for `keep`
One small bug, in drawing. I found no wrong plan, wrong turn, parted group or panic.

### What I tried
- 20,000 random parts of 2 to 9 bars, against a separate model that tries every layout. They mixed `keep`, repeats, endings, `partial` bars, multi-bar rests, changes of meter and tempo, each `opening`, and `tightest` 0 and 100. The pages, bar numbers, turns, jumps, least missing time and refusals all agreed. A quarter were saved, and the pages had the right numbers and notes about turns, with each group on one staff.
- Odd text: a byte order mark, tabs, no-break spaces, control characters in a title, near misses of `keep` and the repeat signs, huge tuplets and counts, and the program's own output.
- Saving: through links, beside folders and pipes that are named like pages, over the part itself, and two runs at once. Printing to a full disk.
- Size: 100,000 bars with groups, chained `keep`s, one long repeat, only rests, or a mistake in every bar. None took much over a second. The slow search that README.md names took 8 s for a repeat of 221 pages of rests, which no real part has.

### Bugs
**1. The bar numbers under two multi-bar rests are printed over each other in a tight group.** With every setting at its default, save this with `--out`:

    meter 4/4
    tempo 4 = 120
    R*120
    keep 6
    16*16 | 16*16 | R*12 | R*16 | 16*16 | 4*4

- Right answer: `123-134` and `135-150` can both be read. SPEC.md asks for bar numbers, NOTES.md says that a multi-bar rest is labelled with its first and last, and the only overlap that README.md allows is a tempo mark's.
- What it did: on the second staff, the labels are each about 7.6 mm wide, with their centres 5.3 mm apart (x = 124.407 and 129.755). The end of one is printed on the start of the other, so neither 134 nor 135 can be read. There's no warning, and the exit code is 0.

### For the owner to decide
- **Should a first and a second ending share a number?** They do if each is half a bar, as in a gavotte, since a repeat sign divides them and they make the meter. But they're never played one after the other. The part below is numbered 0, 1, 2, 2, 2, 3, so three halves are all bar 2. The same form in 3/4, with upbeats of a quarter, is numbered 0, 1, 2, 3, 3, 4.

      meter 2/2
      tempo 2 = 60
      partial 1/2
      |: 2 | 1
      partial 1/2
      [1 2 :|
      partial 1/2
      [2 2
      partial 1/2
      |: 2 | 1 :|

- **Is her unchanged copy of a page hers?** Save examples/viola.txt in `a`, copy a/page-003.svg into `b`, and save a one-page part in `b`. The copy is removed without a word. Likewise, her link from `b/page-001.svg` to an unchanged `b/final/page-001.svg` is replaced by the new page, though its target is kept. Both follow the rule that a page is known by its checksum, but NOTES.md's rule 7 says that a file she made is never replaced or removed.
- **Should a link or a folder with a page's name stop a save that doesn't need the name?** With `page-000.svg` as a link to `../cover.svg`, nothing is saved, and the exit code is 3. The message is "access is denied", after advice about package.stet that's meant for a programmer. A broken link or a folder stops it too. A plain file with that name is just kept and named.
- **Is the limit on tempo marks still acceptable, now that a group can squeeze a whole bar to 6 mm at the default settings?** In 4/4, take `keep 5`, `16*16 | 16*16`, `tempo 4 = 120`, `1`, `tempo 4 = 132`, `1 | 16*16`, each on its own line. The second mark is printed over the first one's "120".

// How repeat signs and endings are read, given room and drawn. The turns that they cause are in
// jumps.tests.
import random
import ../part { Refusal }
import ../sheet { millimetres }
import ../spacing { set_line }
import ../testing/parts {
  line_of, one_bar_lines, pages_of, part_of, refusals, round_setup, signs_of, three_four,
}
import ../testing/svg { brackets, drawn, expect_clear, position, shapes, words }

// --- Reading ---

test "a repeat sign stands wherever a bar line may" {
  music = each(
    "R |: R | R :|: R*2 :| R",
    "R|:R|R:|:R*2:|R",
    "R |:\nR | R\n:|: R*2\ntempo 4 = 90\n:| R",
    "R\n|: R | R :|\n|: R*2 :|\n| R |",
    "R ||: R || R :||: R*2 :|| R",
  )

  expect signs_of(music) == "1 |:2 3:| |:4-5:| 6"
  expect signs_of("|:3:2(4 4 4) 4:|") == "|:1:|"
}

test "a first ending runs to the closing sign, and the next bar is the second" {
  expect signs_of("R | [1 R | R*2 :| {each("", "[2 ")}2. | R")
    == "1 2(first) 3-4(rest_of_first):| 5(second) 6"
  expect signs_of("R\n[1 R :|: [2 R | [1 R :| R") == "1 2(first):| |:3(second) 4(first):| 5(second)"
}

table Misplaced | music: Str            | message: Str {
  unclosed      | "R | R\n|: R | R\nR"  | "line 4: '|:' is never closed"
  opened_last   | "R\nR :|:"            | "line 4: '|:' is never closed"
  nested        | "|: R\n|: R :| R :|"  | "line 4: '|:' is inside the repeat that opens on line 3"
  in_ending     | "R | [1 R\n|: R :| R" | "line 4: '|:' comes before the first ending on line 3 has its ':|'"
  empty         | "R\n|: :|"            | "line 4: ':|' closes the repeat from line 4 with no bars"
  empty_lines   | "R |:\n:| R"          | "line 4: ':|' closes the repeat from line 3 with no bars"
  closed_first  | ":| R"                | "line 3: ':|' closes a repeat with no bars"
  closed_twice  | "R :|\n:| R"          | "line 4: ':|' closes a repeat with no bars"
  only_ending   | "R |:\n[1 R :| R"     | "line 4: the repeat has no bars before its first ending"
  ending_first  | "R :|\n[1 R :| R"     | "line 4: the repeat has no bars before its first ending"
  two_firsts    | "R | [1 R\n[1 R :| R" | "line 4: this repeat already has a first ending, on line 3"
  open_ending   | "R\n[1 R\nR"          | "line 4: the first ending has no ':|'"
  no_second     | "R | [1 R\nR :|"      | "line 4: no bar follows the first ending that starts on line 3"
  no_first      | "R :|\n[2 R"          | "line 4: '[2' has to be the bar after a first ending's ':|'"
  late_second   | "R | [1 R :| R\n[2 R" | "line 4: '[2' has to be the bar after a first ending's ':|'"
  alone         | "R\n:|"               | "line 4: bar 2: it's empty (write R for a bar's rest)"
}

test "a misplaced sign or ending is reported with its line" {
  case = each(Misplaced.all)
  expect refusals(three_four + case.music)[0] == case.message
  expect refusals(three_four + case.music).size == 1
}

test "a wrong bar and a wrong sign are both reported, and neither causes another" {
  expect refusals(three_four + "|: 4 :|\n[2 R\n|: 2") == [
    "line 3: bar 1: it adds up to 1/4, but its meter is 3/4",
    "line 4: '[2' has to be the bar after a first ending's ':|'",
    "line 5: bar 3: it adds up to 1/2, but its meter is 3/4",
    "line 5: '|:' is never closed",
  ]
}

test "what only looks like a sign or an ending is refused" {
  music =
    each("|", "R : | R", "R |:| R", ": R", "R :", "R | [3 R", "R | 4 [1 2 :| R", "R | [1R :| R")
  expect not refusals(three_four + music).is_empty()
}

// --- Their room ---

test "each repeat sign adds two staff spaces to its bar, and takes none from a note" {
  plain = line_of("4*4 | 4*4", 2)
  line = line_of("|: 4*4 :| 4*4", 2)
  expect line.bars[0].ticks == plain.bars[0].ticks.map(tick => tick + 3500)
  expect line.bars[0].notes_end == plain.bars[0].right + 3500
  expect line.bars[0].right == plain.bars[0].right + 7000 and line.end == plain.end + 7000
}

test "a repeat sign stays with its bar at a break" {
  music = part_of("1 :|: 1 :|")
  first = set_line(music.sheet, music.bars, 0, 1)
  expect first.end == 167_750 and first.bars[0].notes_end == 167_750 - 3500
  expect set_line(music.sheet, music.bars, 1, 2).bars[0].ticks == [3500 + 2187]
}

test "a repeat sign that ends the part replaces the double bar and its space" {
  line = line_of("4*4 :|", 1)
  expect line.end == line.bars[0].right and line.end == line_of("4*4", 1).end + 1750
}

test "repeat signs count in the width that a bar needs" {
  expect pages_of(round_setup("99x100") + "|: 16*16 :|") fails Refusal {
    messages: ["bar 1: it needs 79.5 mm at the minimum spacing, but a line has 79 mm"],
  }

  expect pages_of(round_setup("99.5x100") + "|: 16*16 :|").size == 1
}

// --- Drawing ---

test "a repeat sign has two lines and two dots, in place of the bar line or the double bar" {
  svg = drawn(round_setup("99.5x100") + "|: 16*16 :|")[0]
  expect shapes(svg, "bar").is_empty() and shapes(svg, "final").is_empty()
  expect words(svg, "width") == ["79.5"]

  // The time signature ends at 15 mm, the last tick is at 81.5 mm, and the margin at 89.5 mm.
  expect shapes(svg, "repeat").map(line => position(line, "x1")) == [15_520, 16_900, 88_980, 87_600]
  top = position(shapes(svg, "staff")[0], "y1")
  expect shapes(svg, "repeat-dot").map(dot => (position(dot, "cx"), position(dot, "cy") - top))
    == [(18_100, 3000), (18_100, 5000), (86_400, 3000), (86_400, 5000)]
}

test "a closing sign keeps clear of the last tick and of the margin" (seed: u32) {
  var rng = random.new(seed)
  space = 500 + rng.below(4000)
  minimum = 500 + rng.below(4000)
  width = 20_000 + space * 5 / 4 + space * 5 / 2 + 16 * minimum + (2 + rng.below(3)) * space
  setup = "paper {millimetres(width)}x297\nmargin 10\nclef 0\nstaff {millimetres(4 * space)}\nspacing {millimetres(minimum)}"
  svg = drawn("{setup}\n16*16 :|{each("", " R")}")[0]
  tick = position(shapes(svg, "note")[15], "x1")
  for dot in shapes(svg, "repeat-dot") {
    expect tick + minimum + position(dot, "r") <= position(dot, "cx")
  }

  for line in shapes(svg, "repeat") {
    half = position(line, "stroke-width").ceil_div(2)
    expect tick + minimum + half <= position(line, "x1") <= width - 10_000 - half
  }
}

test "each ending has a numbered bracket, which goes on over a break" {
  setup = "{one_bar_lines}staves 1"
  pages = drawn("{setup}\n4 r2. | [1 1 | 1 | 1 :| {each("", "[2 ")}1 | 1")
  expect pages.map(svg => words(svg, "ending")) == [[], ["1."], [], [], ["2."], []]
  expect pages.map(svg => brackets(svg)) == [
    ([], []),
    ([(10_200, 50_000)], [10_200]),
    ([(10_000, 50_000)], []),
    ([(10_000, 49_400)], [49_400]),
    ([(10_200, 49_400)], [10_200]),
    ([], []),
  ]
}

test "signs and brackets keep clear of the words, however tight the lines" (seed: u32) {
  var rng = random.new(seed)
  pool = ["1", "1", "R*2", "R*12", "8*8", "partial 1/8\n8", "tempo 4 = {60 + rng.below(9)}\n1"]
  var music: Text = ["", "R*120\n"][rng.below(2)]
  for _ in 0..8 {
    for (before, after) in [("|: ", ""), ("[1 ", ""), ("", " :|"), ("", "")] {
      (setting, bar) = pool[rng.below(pool.size)].cut_last('\n')
      music.add(if bar is some(notes) { "{setting}\n{before}{notes}" } else { "{before}{setting}" })
      music.add("{after}\n")
    }
  }

  // With no rests long enough, lines are squeezed to save turns.
  width = 80 + rng.below(100)
  setup =
    "paper {width}x80\nmargin 10\nstaves {1 + rng.below(2)}\ntightest 0\nturn 600\nopening single"
  for svg in drawn("{setup}\n{music}") {
    expect_clear(svg, width, 80, ["ending", "bracket", "repeat"])
  }
}

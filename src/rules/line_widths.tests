// How much a line may hold. How its width is shared among the notes is in spacing.tests.
import random
import ../part { Refusal }
import ../sheet { millimetres }
import ../testing/parts {
  line_of, narrow, one_line_pages, page_ends, pages_of, rooms, sheet_with, turns_of,
}
import ../testing/svg { drawn, position, shapes }
import ../turns { Turn }

// --- The minimum spacing ---

test "a bar that can't keep the minimum spacing is refused, and one that just can is set" {
  expect pages_of("paper 95.362x297\n16*16").size == 1
  _ = pages_of("paper 95.361x297\n16*16") catch refusal {
    expect refusal.messages
      == ["bar 1: it needs 53.112 mm at the minimum spacing, but a line has 53.111 mm"]
    return
  }

  panic("the bar was squeezed")
}

test "a bar that only just fits is set at the minimum" {
  // The clef, the margins, the time signature and the lead take 48.812 mm, and the notes 44.8 mm.
  line = line_of("paper 93.612x297\n16*16 | 1", 1)
  expect rooms(line.bars[0]).all(room => room == 2800) and line.end == 51_362
  last = line_of("paper 95.362x297\n16*16", 1)
  expect rooms(last.bars[0]).all(room => room == 2800) and last.end == 53_112
}

test "a bar alone on a line goes down to the minimum spacing at any setting" {
  expect one_line_pages("93.5", "{each(0, 50, 100)}", "16*16").size == 1
}

// --- The closing double bar ---

test "the closing double bar counts against the width of the last bar, and of no other" {
  expect pages_of("{narrow}\n16*18") fails Refusal {
    messages: ["bar 1: it needs 81.5 mm at the minimum spacing, but a line has 80 mm"],
  }

  pages = pages_of("{narrow}\n16*18 | R")
  expect pages.size == 1 and pages[0].lines.map(line => line.last_bar_number()) == [1, 2]
}

test "the closing double bar has one staff space of a justified line, and other lines keep none" {
  last = line_of("16*16 | 16*16", 2)
  expect last.end - last.bars[1].right == 1750 and 167_750 - 32 <= last.end <= 167_750
  other = line_of("16*16 | 16*16 | 1", 2)
  expect other.end == other.bars[1].right and 167_750 - 32 <= other.end <= 167_750
}

test "the closing double bar keeps clear of the last tick and of the margin" (seed: u32) {
  var rng = random.new(seed)

  // The paper has little or nothing to spare for a line of sixteen notes.
  space = 500 + rng.below(4000)
  minimum = 500 + rng.below(4000)
  width = 20_000 + space * 5 / 4 + space * 5 / 2 + 16 * minimum + space + rng.below(3) * space
  setup = "paper {millimetres(width)}x297\nmargin 10\nclef 0\nstaff {millimetres(4 * space)}\nspacing {millimetres(minimum)}"
  music = each("16*16\n", "4*4\n").repeat(1 + rng.below(20))
  pages = drawn("{setup}\ntightest {each(0, 25, 100)}\n{music}")
  svg = pages[pages.size - 1]
  tick = position(shapes(svg, "note").last() else panic("it has notes"), "x1")
  staff_end = position(shapes(svg, "staff").last() else panic("it has a staff"), "x2")
  expect pages.sum(page => shapes(page, "final").size) == 2 and staff_end <= width - 10_000
  for line in shapes(svg, "final") {
    half = position(line, "stroke-width").ceil_div(2)
    expect tick + minimum + half <= position(line, "x1") <= staff_end - half
  }
}

// --- The setting `tightest` ---

test "tightest is a whole percentage, and 50 by default" {
  percentage = each(0..101)
  expect sheet_with([(:tightest, "{percentage}{each("", "%", " %")}")]).tightest == percentage
  expect sheet_with([]).tightest == 50
}

test "any other tightest is refused with the range" {
  value =
    each("", "%", "101", "101%", "-1", "+5", "12.5", "25.0", "25%%", "2 5", "half", "9".repeat(30))
  _ = sheet_with([(:tightest, value)]) catch mistake {
    expect mistake.message == "expected a whole number from 0 to 100, but found '{value}'"
    return
  }

  panic("it was accepted")
}

test "a line with exactly the tightest share may reach a rest, and a tighter one may not" {
  music = "4*4 | 4*4 | 4 4 4 r4 | 4 r4 r4 r4 | 1"
  exact = one_line_pages("118.2", "25%", music)
  expect page_ends(exact) == [4, 5]
  expect turns_of(exact) == [Turn { available: 3s, verdict: :in_time }]
  for pages in [one_line_pages("118.199", "25%", music), one_line_pages("118.2", "26", music)] {
    expect page_ends(pages) == [3, 5]
    expect turns_of(pages) == [Turn { available: 1s, verdict: :hurried }]
  }
}

test "at tightest 0 a line goes down to the minimum spacing, with room for the double bar" {
  expect one_line_pages("119.5", "0", "4*4\n".repeat(5)).size == 1
  expect one_line_pages("119.499", "0", "4*4\n".repeat(5)).size == 2
}

test "a hundred bars of quarters reach their rest on A4 if lines may be tight enough" {
  music = "tempo 4 = 120\n" + "4*4\n".repeat(100) + "R*4\n" + "4*4\n".repeat(100)
  expect turns_of(pages_of(music)) == [Turn { available: 0s, verdict: :hurried }]

  // The rest goes overleaf, since the first page's lines are tight enough without it.
  expect turns_of(pages_of("tightest 25\n{music}")) == [Turn { available: 8s, verdict: :at_once }]
}

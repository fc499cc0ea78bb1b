// Bars that a `keep` groups are on one line. That the best such breaks are chosen for looks is
// tested with the search's own scores, in breaks.tests.
import random
import server/scenarios { CommandResult, run_command }
import ../main { run_with_one_bar_lines, saved_pages, with_tool }
import ../part { Refusal, read_part }
import ../plan { cast_off }
import ../testing/model
import ../testing/parts {
  common_time, one_bar_lines, one_line_pages, page_ends, refusals, three_four,
}
import ../testing/slow_search { least_missing_after, longest_line, part_with_repeats, turned_after }
import ../testing/svg { drawn, words }

// --- Which bars are grouped ---

// The bars' numbers, with a + between those that are kept together.
fn grouped(music: Str) -> Text {
  bars = read_part(three_four + music).bars
  bars.map(bar => "{bar.numbers()}{if bar.is_kept_with_next { "+" } else { " " }}").join("").trim()
}

test "a keep counts the bars as they're written" {
  expect grouped("R\nkeep 3 # a run\nR | R*8\nR | R") == "1 2+3-10+11 12"
  expect grouped("partial 1/4\nkeep 2\nstaff 6\n4 | R | R") == "0+1 2"
  expect grouped("R\nkeep 2\npartial 2/4\n2 :|\npartial 1/4\n4 | R") == "1 2+2 3"
  expect grouped("R\nkeep 3\n[1 R\nmeter 2/4\ntempo 4 = 90\n:| [2 R |: R | R :|") == "1 2+3+4 5"
  expect grouped("keep 9999\n" + "R\n".repeat(10_000)).ends_with("+9998+9999 10000")
}

test "keeps that share a bar make one group, and those that only follow each other don't" {
  expect grouped("keep 2\nR\nkeep 2\nR | R | R") == "1+2+3 4"
  expect grouped("keep 2\nR | R\nkeep 2\nR | R") == "1+2 3+4"
  expect grouped("keep 4\nR\nkeep 2\nR | R | R | R") == "1+2+3+4 5"
  expect grouped("{each("keep 3\nkeep 2", "keep 2\nkeep 3")}\nR | R | R | R") == "1+2+3 4"
}

// --- Mistakes ---

test "a wrong count is reported with the keep's line" {
  count = each("", "0", "1", "10000", "-2", "+2", "2.5", "two", "2 | R", "9".repeat(30))
  expect refusals("{three_four}keep {count}\nR | R")
    == ["line 3: expected a count of bars from 2 to 9999, but found '{count}'"]
}

test "each keep with too few bars after it is reported with its line" {
  expect refusals(three_four + "R\nkeep 3\nR\nR*8") == ["line 4: 'keep 3' has 2 bars after it"]
  expect refusals(three_four + "keep 2") == ["line 3: 'keep 2' has 0 bars after it"]
  expect refusals(three_four + "keep 9\nkeep 2\nR\nkeep 2\nR :|")
    == ["line 3: 'keep 9' has 2 bars after it", "line 6: 'keep 2' has 1 bar after it"]
}

test "a wrong bar still counts for a keep" {
  wrong_bar = "line 4: bar 1: it adds up to 1/4, but its meter is 3/4"
  expect refusals(three_four + "keep 2\n4 | R") == [wrong_bar]
  expect refusals(three_four + "keep 3\n4 | R")
    == [wrong_bar, "line 3: 'keep 3' has 2 bars after it"]
}

// The setup of these takes lines 1 to 9. A bar of quarters needs 18.5 mm, and a meter 5 mm.
test "a group that can't keep the minimum spacing is refused, with what ends its line" {
  music = "keep 2\n4*4 | 4*4"
  expect one_line_pages("63.999", "0", music) fails Refusal {
    messages: [
      "line 10: bars 1-2: the group needs 44 mm at the minimum spacing, but a line has 43.999 mm",
    ],
  }

  expect page_ends(one_line_pages("62", "0", "{music} | 1")) == [2, 3]
  expect one_line_pages("66.999", "0", "{music}\nmeter 1/4\n4") fails Refusal { .. }
  expect one_line_pages("65.999", "0", "{music} :| 1") fails Refusal { .. }
}

test "each group that's too wide is named by its first keep, as is each bar that's too wide" {
  music = "keep 2\n1 | 1\nkeep 2\n4*4\nkeep 2\n4*4 | R*8\nkeep 2\n16*16 | 1 | 1"
  expect one_line_pages("60", "0", music) fails Refusal {
    messages: [
      "line 12: bars 3-12: the group needs 43.5 mm at the minimum spacing, but a line has 40 mm",
      "bar 13: it needs 66.5 mm at the minimum spacing, but a line has 40 mm",
      "line 16: bars 13-14: the group needs 73 mm at the minimum spacing, but a line has 40 mm",
    ],
  }
}

test "a keep that can't be followed is a mistake in the part" with scenarios {
  with_tool(() => {
    expect run_command("-", input: "{common_time}1\nkeep 3\n1\nR*8\n")
      == CommandResult { exit_code: 1, stderr: "castoff: line 4: 'keep 3' has 2 bars after it\n" }
    expect run_command("-", input: "{common_time}keep 1\n1 | 1\n") == CommandResult {
      exit_code: 1,
      stderr: "castoff: line 3: expected a count of bars from 2 to 9999, but found '1'\n",
    }

    expect run_with_one_bar_lines("staves 1", "keep 2\n4*4 | 4*4") == CommandResult {
      exit_code: 1,
      stderr: "castoff: line 10: bars 1-2: the group needs 44 mm at the minimum spacing, "
        + "but a line has 40 mm\n",
    }

    expect run_command("- -o out", input: "{common_time}keep 4\n" + "16*16\n".repeat(4))
      == CommandResult {
        exit_code: 1,
        stderr: "castoff: line 3: bars 1-4: the group needs 194.073 mm at the minimum spacing, "
          + "but a line has 167.75 mm\n",
      }

    expect saved_pages().is_empty()
  })
}

// --- A group's line ---

test "a group alone on a line goes down to the minimum spacing at any setting" {
  expect page_ends(one_line_pages("64", "{each(0, 50, 100)}", "keep 2\n4*4 | 4*4")) == [2]
}

test "another bar shares a group's line only if the whole line keeps the tightest share" {
  music = "{each("keep 3\n4*4 | 4*4", "4*4\nkeep 2\n4*4")} | 4 4 4 r4 | 4 r4 r4 r4 | 1"
  expect page_ends(one_line_pages("118.2", "25", music)) == [4, 5]
  expect page_ends(one_line_pages("118.199", "25", music)) == [3, 5]
}

test "a group that's too tight gets a line to itself" with scenarios {
  with_tool(() => {
    stdout = """
      Page 1: bar 1
        line  1: bar 1
        Turn: 3 s of rest
      Page 2: bars 2-3
        line  1: bars 2-3
      Page 3: bar 4
        line  1: bar 4
      3 pages, 1 turn, 0 hurried

      """
    music = "4 r4 r2\nkeep 2\n1 | 1\n1"
    expect run_with_one_bar_lines("staves 1", music) == CommandResult { stdout }
  })
}

test "a partial bar and a multi-bar rest each count as one bar of a group" with scenarios {
  with_tool(() => {
    stdout = """
      Page 1: bars 0-9
        line  1: bars 0-9
        Turn: 32 s of rest
      Page 2: bar 10
        line  1: bar 10
      Page 3: bar 11
        line  1: bar 11
      3 pages, 1 turn, 0 hurried

      """
    music = "keep 3\npartial 1/4\n4 | 1\nR*8 | 1 | 1"
    expect run_with_one_bar_lines("staves 1", music) == CommandResult { stdout }
  })
}

test "keeps that share a bar are one line, and those that follow each other may be two"
    with scenarios {
  with_tool(() => {
    stdout = """
      Page 1: bars 1-3
        line  1: bars 1-3
        Turn: 3 s of rest
      Page 2: bars 4-5
        line  1: bars 4-5
      Page 3: bars 6-7
        line  1: bars 6-7
      3 pages, 1 turn, 0 hurried

      """
    music = "keep 2\n1\nkeep 2\n1\n4 r4 r2\nkeep 2\n1 | 1\nkeep 2\n1\ntempo 4 = 120\nmeter 3/4\n2."
    expect run_with_one_bar_lines("staves 1", music) == CommandResult { stdout }
  })
}

test "other bars may share a group's line" with scenarios {
  with_tool(() => {
    stdout = """
      Page 1: bars 1-3
        line  1: bars 1-3
        Turn: 3 s of rest
      Page 2: bars 4-5
        line  1: bars 4-5
      2 pages, 1 turn, 0 hurried

      """
    music = "keep 2\n1 | 1 | 4 r4 r2 | 4*4 | 4*4"
    expect run_with_one_bar_lines("paper 100x100\nstaves 1\nopening single", music)
      == CommandResult { stdout }
  })
}

test "kept bars are drawn on one staff, and the keep itself draws nothing" {
  music = "partial 1/4\n4 | 1 | 1 | 1"
  numbers = drawn("{one_bar_lines}staves 1\nkeep 3\n{music}").map(svg => words(svg, "number"))
  expect numbers == [["0", "1", "2"], ["3"]]
  expect drawn("keep 3\n{music}") == drawn(music)
}

// --- Groups and turns ---

test "a turn is hurried rather than a group parted" with scenarios {
  with_tool(() => {
    stdout = """
      Page 1: bars 1-2
        line  1: bars 1-2
        HURRIED TURN: 0 s available, 3 s needed
      Page 2: bar 3
        line  1: bar 3
      2 pages, 1 turn, 1 hurried

      """
    stderr = """
      castoff: page 1, after bar 2: HURRIED TURN: 0 s available, 3 s needed

      """
    music = "keep 2\n4 r4 r2 | 1 | 1"
    expect run_with_one_bar_lines("staves 1", music) == CommandResult { stdout, stderr }
  })
}

test "a group may hold both endings, and the turn back" with scenarios {
  with_tool(() => {
    stdout = """
      Page 1: bar 1
        line  1: bar 1
        Turn: 3 s of rest
      Page 2: bar 2
        line  1: bar 2
      Page 3: bars 3-5
        line  1: bars 3-5
        After bar 4, back to page 1. HURRIED TURN: 0 s available, 3 s needed
      3 pages, 2 turns, 1 hurried

      """
    stderr = """
      castoff: page 3: After bar 4, back to page 1. HURRIED TURN: 0 s available, 3 s needed

      """
    music = "|: 4 r4 r2 | 1\nkeep 3\n[1 1 | 1 :| [2 1"
    expect run_with_one_bar_lines("staves 1", music) == CommandResult { stdout, stderr }
  })
}

test "groups are kept, with the least time missing, unless one has no room" (seed: u32) {
  var rng = random.new(seed)
  var piece = model.draw_piece(edit rng, 2 + rng.below(11))
  piece.draw_keeps(edit rng)
  music = part_with_repeats(edit rng, piece, wider_by: rng.below(40))
  for at in 0..music.bars.size {
    if not piece.is_kept_across(at) and longest_line(music, at, piece) == at {
      expect cast_off(music) fails Refusal { .. }
      return
    }
  }

  pages = cast_off(music)
  for line in pages.flat_map(page => page.lines) {
    (from, to) = (line.bars[0].bar.number - 1, line.last_bar_number())
    expect not piece.is_kept_across(to) and to <= longest_line(music, from, piece)
  }

  missing = piece.missing(turned_after(music, page_ends(pages)), music.sheet.turn_time.ms())
  expect missing == least_missing_after(music, piece, [])
}

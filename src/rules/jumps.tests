// A jump back, or over a first ending, may be a turn. The playing order itself is in playing.tests.
import random
import server/scenarios { CommandResult }
import ../drawing { draw }
import ../drawing/lettering { Ink }
import ../main { run_with_one_bar_lines, with_tool }
import ../plan { Jump, cast_off }
import ../report
import ../sheet { millimetres }
import ../testing/model
import ../testing/parts { page_ends, part_of }
import ../testing/slow_search { least_missing_after, part_with_repeats, turned_after }
import ../testing/svg { drawn, expect_clear, position, shapes, words }
import ../turns { Turn }

// --- In the printed plan ---

test "a turn back is listed under the page that she leaves, and a turn made twice is shown once"
    with scenarios {
  with_tool(() => {
    stdout = """
      Page 1: bar 1
        line  1: bar 1
        Turn: 3 s of rest
      Page 2: bar 2
        line  1: bar 2
      Page 3: bar 3
        line  1: bar 3
        Turn: 3 s of rest
      Page 4: bar 4
        line  1: bar 4
        After bar 4, back to page 1. HURRIED TURN: 1 s available, 3 s needed
      Page 5: bar 5
        line  1: bar 5
        HURRIED TURN: 0 s available, 3 s needed
      Page 6: bar 6
        line  1: bar 6
        After bar 6, back to page 5. HURRIED TURN: 0 s available, 3 s needed
      6 pages, 5 turns, 3 hurried

      """
    stderr = """
      castoff: page 4: After bar 4, back to page 1. HURRIED TURN: 1 s available, 3 s needed
      castoff: page 5, after bar 5: HURRIED TURN: 0 s available, 3 s needed
      castoff: page 6: After bar 6, back to page 5. HURRIED TURN: 0 s available, 3 s needed

      """
    music = "4 r4 r2 | 1 | 4 r4 r2 | 2. r4 :|: 1 | 1 :|"
    expect run_with_one_bar_lines("staves 1", music) == CommandResult { stdout, stderr }
  })
}

test "a turn back from a facing page counts the rest at the repeat's start" with scenarios {
  with_tool(() => {
    stdout = """
      Page 2: bar 1
        line  1: bar 1
      Page 3: bar 2
        line  1: bar 2
        HURRIED TURN: 0 s available, 3 s needed
      Page 4: bar 3
        line  1: bar 3
      Page 5: bar 4
        line  1: bar 4
        HURRIED TURN: 2 s available, 3 s needed
      Page 6: bar 5
        line  1: bar 5
      Page 7: bar 6
        line  1: bar 6
        After bar 6, back to page 5. V.S. Turn at once: 3 s of rest, counting the next page
      6 pages, 3 turns, 2 hurried

      """
    stderr = """
      castoff: page 3, after bar 2: HURRIED TURN: 0 s available, 3 s needed
      castoff: page 5, after bar 4: HURRIED TURN: 2 s available, 3 s needed

      """
    music = "|: r4 2. | 1 :| 4 r4 r2 |: r2 2 | r2 2 | 2. r4 :|"
    expect run_with_one_bar_lines("staves 1\nopening left", music)
      == CommandResult { stdout, stderr }
  })
}

test "a jump over a first ending is a turn, and the turn at its end isn't made" with scenarios {
  with_tool(() => {
    stdout = """
      Page 1: bar 1
        line  1: bar 1
        HURRIED TURN: 0 s available, 3 s needed
      Page 2: bar 2
        line  1: bar 2
      Page 3: bar 3
        line  1: bar 3
        After bar 3, on to page 6. Turn: 4 s of rest
        Turn: 3 s of rest
      Page 4: bar 4
        line  1: bar 4
      Page 5: bar 5
        line  1: bar 5
        After bar 5, back to page 1. V.S. Turn at once: 3 s of rest, counting the next page
      Page 6: bar 6
        line  1: bar 6
      6 pages, 4 turns, 1 hurried

      """
    stderr = """
      castoff: page 1, after bar 1: HURRIED TURN: 0 s available, 3 s needed

      """
    music = "|: r2 2 | 1 | 4 r4 r2 | [1 1 | 2. r4 :| [2 r4 2."
    expect run_with_one_bar_lines("staves 1", music) == CommandResult { stdout, stderr }
  })
}

test "a turn back leaves less of its rest for the turn that follows" with scenarios {
  with_tool(() => {
    stdout = """
      Page 1: bar 1
        line  1: bar 1
        Turn: 7 s of rest
      Page 2: bar 2
        line  1: bar 2
        HURRIED TURN: 1 s available, 3 s needed
      Page 3: bar 3
        line  1: bar 3
        After bar 3, back to page 2. V.S. Turn at once: 4 s of rest, counting the next page
      3 pages, 3 turns, 1 hurried

      """
    stderr = """
      castoff: page 2, after bar 2: HURRIED TURN: 1 s available, 3 s needed

      """
    music = "4 r4 r2 |: R | 1 :|"
    expect run_with_one_bar_lines("staves 1\nopening single", music)
      == CommandResult { stdout, stderr }
  })
}

// --- Against the slow model ---

// The one note for these turns, which are all from the same bar to the same bar.
fn note_for(made: [model.Made], needed: Int) -> Turn? {
  available = try made.map(turn => turn.available).min()
  verdict: turns.Verdict = if available < needed {
    :hurried
  } else if made.any(turn => max(turn.before_turn, 0) < needed) {
    :at_once
  } else {
    :in_time
  }

  Turn { available: available * 1ms, verdict }
}

test "each page shows the turns that are made from it as the part is played" (seed: u32) {
  var rng = random.new(seed)
  piece = model.draw_piece(edit rng, 1 + rng.below(30))
  music = part_with_repeats(edit rng, piece)
  needed = music.sheet.turn_time.ms()
  pages = cast_off(music)
  ends = page_ends(pages)
  made = piece.turns(turned_after(music, ends), needed)
  for index, page in pages {
    from_page = made.filter(turn => ends.count(end => end <= turn.from) == index)
    expect page.turn == note_for(from_page.filter(turn => turn.to == turn.from + 1), needed)
    jumps = from_page.filter(turn => turn.to != turn.from + 1).sorted_by(turn => turn.from)
    expect page.jumps == jumps.map(jump => Jump {
      after_bar: jump.from + 1,
      is_back: jump.to < jump.from,
      to_page: pages[ends.count(end => end <= jump.to)].number,
      turn: note_for([jump], needed) else panic("it's made"),
    })
  }
}

test "no other breaks leave less time missing as a part with repeats is played" (seed: u32) {
  var rng = random.new(seed)
  piece = model.draw_piece(edit rng, 1 + rng.below(11))
  music = part_with_repeats(edit rng, piece)
  missing =
    piece.missing(turned_after(music, page_ends(cast_off(music))), music.sheet.turn_time.ms())
  expect missing == least_missing_after(music, piece, [])
}

// --- On the page ---

test "a jump's note goes above the page's own, and is red if it's hurried" {
  pages = drawn("staves 1\nopening single\ntightest 100\n|: 32*32 | 128*32 r2. | [1 32*32 :| 32*32")
  expect pages.map(svg => words(svg, "jump") + words(svg, "turn")) == [
    ["HURRIED TURN: 0 s available, 3 s needed"],
    ["After bar 2, on to page 4. Turn: 3 s of rest", "Turn: 3 s of rest"],
    ["After bar 3, back to page 1. HURRIED TURN: 0 s available, 3 s needed"],
    [],
  ]

  [on, back] = [shapes(pages[1], "jump")[0], shapes(pages[2], "jump")[0]]
  expect back.contains(Ink.alarm.color) and not on.contains(Ink.alarm.color)
  expect position(on, "y") < position(shapes(pages[1], "turn")[0], "y")
}

test "a page's jumps are legible and clear of all else, however full or narrow it is" (seed: u32) {
  var rng = random.new(seed)

  // The paper has from nothing to three spaces to spare below its staves, and a bar fills a line.
  space = 1 + rng.below(2)
  staves = 4 + rng.below(5)
  width = 20 + (45 + rng.below(60)) * space
  height = 20 + (6 + 10 * staves + rng.below(4)) * space
  setup = "paper {width}x{height}\nmargin 10\nstaff {4 * space}\nstaves {staves}\nopening single"
  spacing_line = "spacing {millimetres((width - 20 - 17 * space) * 1000 / 8)}\n"
  var music = "8*8\n"
  for _ in 0..4 {
    for start in ["|: ", "[1 "] {
      music.add("{start}8*8\n")
      for _ in 0..rng.below(2 * staves) {
        music.add(["8*8\n", "8*8\n", "r2. 32*6 r16\n"][rng.below(3)])
      }
    }

    music.add("8*8 :| R*2\n")
  }

  part = part_of("{setup}\n{spacing_line}{music}")
  pages = plan.cast_off(part)
  for index, page in pages {
    if page.jumps.is_empty() { continue }
    svg = draw(part.sheet, pages, index)
    notes = page.jumps.map(jump => report.jump_note(jump, part.sheet))
    expect words(svg, "jump").join(" ") == notes.join(" ")
    expect words(svg, "turn").join(" ")
      == (page.turn.map(turn => report.turn_note(turn, part.sheet)) else "")
    expect_clear(svg, width, height, ["jump", "turn", "ending", "bracket", "tempo", "number"])
    for row in shapes(svg, "jump") + shapes(svg, "turn") {
      expect position(row, "font-size") >= 1000 * space
      expect shapes(svg, "staff")
        .all(line => position(line, "y1") < position(row, "y") - 2500 * space)
    }
  }
}

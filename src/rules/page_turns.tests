// Turns fall on rests where they can, and are flagged where they can't. How a rest is timed is in
// turns.tests, and turns in repeats are in jumps.tests.
import random
import server/scenarios { CommandResult }
import ../drawing/lettering { Ink }
import ../main { run_with_one_bar_lines, with_tool }
import ../notation
import ../plan { cast_off }
import ../sheet
import ../testing/model { Sample, music_of }
import ../testing/parts { pages_of, part_of, small_pages, turns_of }
import ../testing/slow_search { least_missing, seconds_free }
import ../testing/svg { drawn, foot, position, shapes, words }
import ../turns { Turn }

// --- The time that a turn has ---

test "a turn is flagged just when its rest is short" (
  samples: [Sample; 30],
  opening: sheet.Opening,
) {
  pages = small_pages(samples, "opening {opening.name}")
  var end = 0, earlier_turns = 0
  for index, page in pages {
    from = end
    end += page.lines.sum(line => line.bars.size)
    if samples[from..end].any(sample => not sample.is_silent) { earlier_turns = 0 }
    is_right_hand = (index % 2 == 0) == (opening is :right)
    expect (page.turn is not none)
      == (index < pages.size - 1 and (opening is :single or is_right_hand))
    turn = page.turn else continue
    seconds = max(seconds_free(samples, end) - 3 * earlier_turns, 0)
    expect turn.available == seconds * 1s
    expect (turn.verdict is :hurried) == (seconds < 3)
    earlier_turns += 1
  }
}

// Each run of eighths just fills the pages that she can see at once, with no room for the rest.
test "two turns in one rest don't both have all of it" {
  full_page = "8*8\n".repeat(60)
  music = each(
    "opening single\n{full_page}R\n{full_page}",
    "tempo 4 = 120\n{full_page}R | R\n{full_page}{full_page}",
  )

  expect turns_of(pages_of(music))
    == [Turn { available: 4s, verdict: :at_once }, Turn { available: 1s, verdict: :hurried }]
}

test "the rest overleaf is timed at its own tempo, and exactly enough is in time" with scenarios {
  with_tool(() => {
    stdout = """
      Page 1: bar 1
        line  1: bar 1
        V.S. Turn at once: 2.5 s of rest, counting the next page
      Page 2: bar 2
        line  1: bar 2
      2 pages, 1 turn, 0 hurried

      """
    expect run_with_one_bar_lines("staves 1\nturn 2.5", "2. r4\ntempo 4 = 80\nr2 2")
      == CommandResult { stdout }
  })
}

// --- The least hurried breaks ---

// Any two bars fit on one of these pages, so there's always a way to turn in time.
test "no turn is hurried if there are rests enough" (bars: [Sample; 20]) {
  samples = bars.flat_map(sample => [sample, Sample.long_rest])
  expect small_pages(samples, "opening single").all(page => page.turn?.verdict != :hurried)
}

type Staves = Int where 1 <= it <= 4

fn expect_least_missing(samples: [Sample], setup: Str) {
  music = part_of("{setup}\n{music_of(samples)}")
  missing = turns_of(cast_off(music)).sum(turn => {
    max((music.sheet.turn_time - turn.available).ms(), 0).ceil_div(500)
  })

  expect missing == least_missing(music, samples)
}

test "no other breaks leave less time missing at the turns" (seed: u32, staves: Staves) {
  var rng = random.new(seed)

  // Most bars have no rest, so that there's a choice to get wrong.
  pool = Sample.all[..] + [Sample.running, :mixed, :held].flat_map(sample => List.filled(4, sample))
  samples = List.filled_by(1 + rng.below(60), _ => pool[rng.below(pool.size)])
  setup = [
    ["", "title Trio"][rng.below(2)],
    "paper {110 + rng.below(70)}x120",
    "staves {staves}",
    "opening {sheet.Opening.all[rng.below(3)].name}",
    "turn {notation.thousandths_text(250 * rng.below(24))}",
    ["", "tightest 0", "tightest 100", "tightest {rng.below(101)}"][rng.below(4)],
  ]

  expect_least_missing(samples, setup.join("\n"))
}

test "nor when a rest is long enough for only some of its turns" (
  seed: u32,
  opening: sheet.Opening,
) {
  var rng = random.new(seed)
  pool =
    [Sample.running, :running, :short_rest, :late_entry][..] + List.filled(4, Sample.two_silent)
  samples = List.filled_by(1 + rng.below(24), _ => pool[rng.below(pool.size)])
  setup = "paper {100 + rng.below(30)}x80\nopening {opening.name}\nturn {1 + rng.below(16)}"
  expect_least_missing(samples, setup)
}

// --- On the page ---

test "a hurried turn is flagged in red on its page" {
  pages = drawn("paper 110x80\nstaves 1\n16*14 r8 | 16*16")
  expect words(pages[0], "turn") == ["HURRIED TURN: 0.5 s available, 3 s needed"]
  expect shapes(pages[0], "turn")[0].contains(Ink.alarm.color)
  expect shapes(pages[0], "final").is_empty() and shapes(pages[1], "turn").is_empty()
}

test "a turn's flag stays between the margins, however large the staff" {
  staff = each(7, 20, 40)
  flag = shapes(drawn("staff {staff}\nspacing 3\nstaves 1\n" + "16*16\n".repeat(9))[0], "turn")[0]
  letters = "HURRIED TURN: 0 s available, 3 s needed".size
  expect position(flag, "x") == 195_000 and flag.contains(`text-anchor="end"`)
  expect position(flag, "font-size") * letters * 6 / 10 <= 180_000
}

test "a turn's flag stays on the paper under the most staves that fit" {
  svg = drawn("paper 110x80.5\nmargin 0\nstaves 4\n" + "16*16\n".repeat(12))[0]
  expect foot(shapes(svg, "turn")[0]) <= 80_500
}

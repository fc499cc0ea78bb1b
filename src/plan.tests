import random
import ./notation
import ./testing/model { Sample, music_of }
import ./testing/parts {
  narrow, one_line_pages, page_ends, pages_of, part_of, round_setup, turns_of,
}
import ./testing/slow_search {
  least_missing, least_missing_after, part_with_repeats, seconds_free, turned_after,
}

test "a bar that can't keep the minimum spacing is refused, and one that just can is set" {
  expect pages_of("paper 95.362x297\n16*16").size == 1
  _ = pages_of("paper 95.361x297\n16*16") catch refusal {
    expect refusal.messages
      == ["bar 1: it needs 53.112 mm at the minimum spacing, but a line has 53.111 mm"]
    return
  }

  panic("the bar was squeezed")
}

test "the time signature that ends a line counts against its width" {
  expect pages_of("paper 93.612x297\n16*16\nmeter 1/4\n4") fails Refusal { .. }
}

test "the closing double bar counts against the width of the last bar, and of no other" {
  expect pages_of("{narrow}\n16*18") fails Refusal {
    messages: ["bar 1: it needs 81.5 mm at the minimum spacing, but a line has 80 mm"],
  }

  pages = pages_of("{narrow}\n16*18 | R")
  expect pages.size == 1 and pages[0].lines.map(line => line.last_bar_number()) == [1, 2]
}

test "a title that starts with # takes its room on the first page" {
  expect page_ends(pages_of("title #2\n{narrow}\n16*18 | R # there's room for both")) == [2]
  pages = pages_of("title #2\n{narrow}\npaper 100x90\n16*18 | R # there's room for one staff")
  expect page_ends(pages) == [1, 2]
  expect turns_of(pages) == [Turn { available: 3s, verdict: :at_once }]
}

test "a line with exactly the tightest share may reach a rest, and a tighter one may not" {
  music = "4*4 | 4*4 | 4 4 4 r4 | 4 r4 r4 r4 | 1"
  exact = one_line_pages("118.2", "25%", music)
  expect page_ends(exact) == [4, 5]
  expect turns_of(exact) == [Turn { available: 3s, verdict: :in_time }]
  for pages in [one_line_pages("118.199", "25%", music), one_line_pages("118.2", "26", music)] {
    expect page_ends(pages) == [3, 5]
    expect turns_of(pages) == [Turn { available: 1s, verdict: :hurried }]
  }
}

test "at tightest 0 a line goes down to the minimum spacing, with room for the double bar" {
  expect one_line_pages("119.5", "0", "4*4\n".repeat(5)).size == 1
  expect one_line_pages("119.499", "0", "4*4\n".repeat(5)).size == 2
}

test "a bar alone on a line goes down to the minimum spacing at any setting" {
  expect one_line_pages("93.5", "{each(0, 50, 100)}", "16*16").size == 1
}

test "a hundred bars of quarters reach their rest on A4 if lines may be tight enough" {
  music = "tempo 4 = 120\n" + "4*4\n".repeat(100) + "R*4\n" + "4*4\n".repeat(100)
  expect turns_of(pages_of(music)) == [Turn { available: 0s, verdict: :hurried }]

  // The rest goes overleaf, since the first page's lines are tight enough without it.
  expect turns_of(pages_of("tightest 25\n{music}")) == [Turn { available: 8s, verdict: :at_once }]
}

fn small_pages(samples: [Sample], setup: Str) -> List<Page> {
  pages_of("paper 120x90\n{setup}\n{music_of(samples)}")
}

test "bars are numbered in order, and longer notes get more room" (samples: [Sample; 30]) {
  var next_number = 1
  for page in small_pages(samples, "") {
    expect 1 <= page.lines.size <= 2
    for line in page.lines {
      var rooms = List<(F64, Int)>()
      for placed in line.bars {
        expect placed.bar.number == next_number
        next_number += placed.bar.count
        if placed.bar.count > 1 { continue }
        for i, note in placed.bar.rhythm.notes {
          end = placed.ticks.get(i + 1) else placed.right
          rooms.push(
            (F64(note.length.numerator) / F64(note.length.denominator), end - placed.ticks[i])
          )
        }
      }

      for (length, room) in rooms {
        expect room >= 2800 and rooms.all(other => (other.0 < length) == (other.1 < room))
      }
    }
  }

  expect next_number == 1 + samples.sum(sample => sample.bars)
}

test "a turn is flagged just when its rest is short" (
  samples: [Sample; 30],
  opening: sheet.Opening,
) {
  pages = small_pages(samples, "opening {opening.name}")
  var end = 0, earlier_turns = 0
  for index, page in pages {
    from = end
    end += page.lines.sum(line => line.bars.size)
    if samples[from..end].any(sample => not sample.is_silent) { earlier_turns = 0 }
    is_right_hand = (index % 2 == 0) == (opening is :right)
    expect (page.turn is not none)
      == (index < pages.size - 1 and (opening is :single or is_right_hand))
    turn = page.turn else continue
    seconds = max(seconds_free(samples, end) - 3 * earlier_turns, 0)
    expect turn.available == seconds * 1s
    expect (turn.verdict is :hurried) == (seconds < 3)
    earlier_turns += 1
  }
}

// Any two bars fit on one of these pages, so there's always a way to turn in time.
test "no turn is hurried if there are rests enough" (bars: [Sample; 20]) {
  samples = bars.flat_map(sample => [sample, Sample.long_rest])
  expect small_pages(samples, "opening single").all(page => page.turn?.verdict != :hurried)
}

type Staves = Int where 1 <= it <= 4

test "no other breaks leave less time missing at the turns" (seed: u32, staves: Staves) {
  var rng = random.new(seed)

  // Most bars have no rest, so that there's a choice to get wrong.
  pool = Sample.all[..] + [Sample.running, :mixed, :held].flat_map(sample => List.filled(4, sample))
  samples = List.filled_by(1 + rng.below(60), _ => pool[rng.below(pool.size)])
  setup = [
    ["", "title Trio"][rng.below(2)],
    "paper {110 + rng.below(70)}x120",
    "staves {staves}",
    "opening {sheet.Opening.all[rng.below(3)].name}",
    "turn {notation.thousandths_text(250 * rng.below(24))}",
    ["", "tightest 0", "tightest 100", "tightest {rng.below(101)}"][rng.below(4)],
  ]

  expect_least_missing(samples, setup.join("\n"))
}

test "nor when a rest is long enough for only some of its turns" (
  seed: u32,
  opening: sheet.Opening,
) {
  var rng = random.new(seed)
  pool =
    [Sample.running, :running, :short_rest, :late_entry][..] + List.filled(4, Sample.two_silent)
  samples = List.filled_by(1 + rng.below(24), _ => pool[rng.below(pool.size)])
  setup = "paper {100 + rng.below(30)}x80\nopening {opening.name}\nturn {1 + rng.below(16)}"
  expect_least_missing(samples, setup)
}

fn expect_least_missing(samples: [Sample], setup: Str) {
  music = part_of("{setup}\n{music_of(samples)}")
  missing = turns_of(cast_off(music)).sum(turn => {
    max((music.sheet.turn_time - turn.available).ms(), 0).ceil_div(500)
  })

  expect missing == least_missing(music, samples)
}

// Each run of eighths just fills the pages that she can see at once, with no room for the rest.
test "two turns in one rest don't both have all of it" {
  full_page = "8*8\n".repeat(60)
  music = each(
    "opening single\n{full_page}R\n{full_page}",
    "tempo 4 = 120\n{full_page}R | R\n{full_page}{full_page}",
  )

  expect turns_of(pages_of(music))
    == [Turn { available: 4s, verdict: :at_once }, Turn { available: 1s, verdict: :hurried }]
}

test "a second ending's signature counts in the width that it needs" {
  setup = round_setup("77x200") + "tempo 4 = 120"
  expect pages_of("{setup}\n|: 1\nmeter 3/4\n[1 2. :| [2 16*12") fails Refusal {
    messages: ["bar 3: it needs 57.5 mm at the minimum spacing, but a line has 57 mm"],
  }
}

test "no other breaks leave less time missing when endings change the meter" (seed: u32) {
  var rng = random.new(seed)
  var piece = model.draw_piece(edit rng, 3 + rng.below(9))
  piece.draw_changes(edit rng)
  music = part_with_repeats(edit rng, piece, wider_by: 9)
  missing =
    piece.missing(turned_after(music, page_ends(cast_off(music))), music.sheet.turn_time.ms())
  expect missing == least_missing_after(music, piece, [])
}

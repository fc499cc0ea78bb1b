import random
import ./part { read_part }
import ./plan
import ./testing/model { Sample, music_of }
import ./testing/parts { one_bar_lines, part_of }
import ./turns

// --- Where the breaks fall ---

fn layout_of(part: Part) -> List<List<Size>> { choose(part, playing.course_of(part.bars)) }

// How many bars the first page gets, where a multi-bar rest is one.
fn first_page_size(text: Str) -> Size {
  layout_of(part_of(text))[0].last() else panic("it's blank")
}

const busy = "8*8\n"

test "even bars make even lines" { expect layout_of(part_of(busy.repeat(12))) == [[4, 8, 12]] }

test "a page ends early, or is set tighter, to turn at a rest" {
  before = each(1, 20, 37, 48, 53)
  expect first_page_size(busy.repeat(before) + "R*2\n" + busy.repeat(80)) == before + 1
}

test "a facing page needs no rest" {
  expect first_page_size("opening left\n" + busy.repeat(20) + "R\n" + busy.repeat(74)) > 40
}

test "with no rest long enough, the turn goes to the longest" {
  music = busy.repeat(30) + "2 r2\n" + busy.repeat(16) + "2. r4\n" + busy.repeat(50)
  expect first_page_size(music) == 31
}

test "a rest before the turn is preferred to one overleaf" {
  music = busy.repeat(46) + "4 r2.\n" + busy + "r2. 4\n" + busy.repeat(50)
  expect first_page_size(music) == 47
}

test "a page ends early so that a repeat needs no turn back" {
  music = part_of("{one_bar_lines}staves 2\n2. r4 |: 4 r4 r2 | 1 | 1 | 1 :|")
  expect layout_of(music) == [[1], [2, 3], [4, 5]]
}

// --- The cost of a line ---

test "a line that's too tight costs more than one that's as much too loose" {
  demand = Demand { least: 10_000, weight: 99_999 }
  scores =
    [59_999, 109_999, 209_999].map(width => line_cost(width + 1, demand, false, false, 50)?.looks)
  expect scores == [1441, 0, 480]
}

test "bars on one line keep the tightest share of their weight, and one alone needs none" {
  demand = Demand { least: 1000, weight: 600 }
  tightest = each(0..101)
  for (may_be_parted, narrowest) in [(true, 1000 + 6 * tightest), (false, 1000)] {
    expect line_cost(narrowest, demand, may_be_parted, false, tightest) is not none
    expect line_cost(narrowest - 1, demand, may_be_parted, false, tightest) is none
  }
}

// --- Against trying all the breaks ---

// The cost of some breaks, with the turns in playing order, or none if they don't fit.
fn cost_of(part: Part, visits: [Visit], pages: [List<Size>]) -> Cost? {
  var cost = Cost {}, from = 0, turned = List<Bool>()
  for page, line_ends in pages {
    if line_ends.size > part.sheet.ruling_of(page).staves { return none }
    for to in line_ends {
      is_last = to == part.bars.size
      next = part.bars.get(to)?.meter
      courtesy = if next == part.bars[to - 1].meter {
        0
      } else {
        spacing.signature_room(part.sheet, next)
      }

      has_double_bar = is_last and not part.bars[to - 1].marks.closes
      var demand = Demand { least: courtesy + if has_double_bar { part.sheet.space() } else { 0 } }
      for bar in part.bars[from..to] { demand = demand.plus(spacing.demand(part.sheet, bar)) }
      width = part.sheet.line_width()
      if part.bars[to - 1].is_kept_with_next { return none }
      may_be_parted = part.bars[from..to - 1].any(bar => not bar.is_kept_with_next)
      cost = cost.plus(try line_cost(width, demand, may_be_parted, is_last, part.sheet.tightest))
      from = to
    }

    place = Place { page, line: line_ends.size }
    cost = cost.plus(page_cost(part.sheet, place, is_last: from == part.bars.size))
    turned.grow_to(from - 1, false)
    turned.push(from < part.bars.size and part.sheet.turns_after(page))
  }

  for time, judged in playing.judge_turns(part, visits, turned) {
    turn = judged else continue
    is_overleaf = turns.judge(visits[time].rest, part.sheet.turn_time).verdict is :at_once
    cost = cost.plus(Cost {
      hurry: tally.hurry_at(part.sheet, turn),
      looks: if is_overleaf { 1000 } else { 0 },
    })
  }

  cost
}

// Each digit of `choice` in base 3 says what follows a bar: nothing, a new line or a new page.
fn numbered_breaks(bar_count: Size, choice: Int) -> List<List<Size>> {
  var pages = List<List<Size>>(), line_ends = List<Size>()
  for to in 1..=bar_count {
    digit = if to == bar_count { 2 } else { choice / Int(3).pow(to - 1) % 3 }
    if digit > 0 { line_ends.push(to) }
    if digit == 2 { pages.push(replace(edit line_ends, [])) }
  }

  pages
}

fn expect_cheapest(music: Part) {
  visits = playing.course_of(music.bars).visits
  chosen = cost_of(music, visits, layout_of(music)) else panic("the chosen breaks don't fit")
  for choice in 0..Int(3).pow(music.bars.size - 1) {
    if cost_of(music, visits, numbered_breaks(music.bars.size, choice)) is some(other) {
      expect not other.is_below(chosen)
    }
  }
}

test "no other breaks are cheaper" (
  samples: [Sample; 7],
  opening: sheet.Opening,
  staves: u8,
  has_title: Bool,
  tightest: Percentage,
) {
  title = if has_title { "title Trio" } else { "" }
  setup = "{title}\npaper 115x110\nstaves {staves % 3 + 1}\nopening {opening.name}"
  expect_cheapest(part_of("{setup}\ntightest {tightest}\n{music_of(samples)}"))
}

test "nor are any in a part with repeats" (seed: u32, opening: sheet.Opening) {
  var rng = random.new(seed)
  piece = model.draw_piece(edit rng, 1 + rng.below(7))
  setup = "paper {103 + rng.below(30)}x110\nstaves {1 + rng.below(3)}\nopening {opening.name}"
  expect_cheapest(read_part("{setup}\nturn {rng.below(12)}\n{piece.text()}"))
}

fn has_room(music: Part) -> Bool {
  _ = plan.cast_off(music) catch _ { return false }
  true
}

test "nor are any that keep the groups" (seed: u32, opening: sheet.Opening) {
  var rng = random.new(seed)
  var piece = model.draw_piece(edit rng, 2 + rng.below(6))
  piece.draw_keeps(edit rng)
  setup = "staves {1 + rng.below(3)}\nopening {opening.name}\nturn {rng.below(12)}\n{piece.text()}"

  // The paper is as narrow as the groups allow, to within 10 mm.
  var width = 103
  while not has_room(read_part("paper {width}x110\n{setup}")) { width += 10 }
  expect_cheapest(read_part("paper {width}x110\n{setup}"))
}

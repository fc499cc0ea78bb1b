// Casts off a part: sets the lines at the chosen breaks, and judges each page turn.
part proofs/plan

import ./breaks
import ./part { Bar, Keep, Part, Refusal, name_bars }
import ./playing { Visit, is_judged, order_of, turns_after }
import ./sheet { millimetres }
import ./spacing { Line }
import ./turns { Turn }

// A turn back for a repeat, or on over a first ending. These are the numbers that are printed.
pub data Jump { after_bar: Int, is_back: Bool, to_page: Int, turn: Turn }

// `turn` is none on the last page, on one that faces the next, and at the end of a first ending.
pub data Page { number: Int, lines: List<Line>, jumps: List<Jump>, turn: Turn? }

spec fn bars_in(lines: [Line]) -> [Bar] {
  lines.flat_map(line => line.bars.map(placed => placed.bar))
}

spec fn bars_on(pages: [Page]) -> [Bar] { pages.flat_map(page => bars_in(page.lines)) }

// Whether a turn follows each bar of these pages.
spec fn turned_on(part: Part, pages: [Page]) -> [Bool] {
  if pages.is_empty() { return [] }
  earlier = pages[..pages.size - 1]
  turned_on(part, earlier)
    + breaks.turned_on_page(part, earlier.size, bars_on(earlier).size, bars_on(pages).size)
}

// Whether she turns after `time`, when she has just played one of `bars[from..to]`.
spec fn leaves(part: Part, turned: [Bool], time: Int, from: Int, to: Int) -> Bool {
  turns_after(part.bars, turned, time) and from <= order_of(part.bars)[time] < to
}

// Whether the bar that she plays after `time` is the next that's written.
spec fn goes_on(part: Part, time: Int) -> Bool {
  order = order_of(part.bars)
  0 <= time < order.size - 1 and order[time + 1] == order[time] + 1
}

// Whether `jump` is the note for a jump that she makes after `time`.
spec fn is_jump(part: Part, turned: [Bool], time: Int, jump: Jump) -> Bool {
  order = order_of(part.bars)
  0 <= time < order.size - 1
    and not goes_on(part, time)
    and is_judged(part, turned, time, jump.turn)
    and jump.after_bar == part.bars[order[time]].number + part.bars[order[time]].count - 1
    and jump.is_back == (order[time + 1] < order[time])
}

// What's shown of the turns from some bars: the jumps, and the turn after the last of them.
data ShownTurns { jumps: List<Jump> = [], turn: Turn? = none }

// Whether the turn after `time` has a note, which shows no more time than she has.
spec fn shows(part: Part, turned: [Bool], time: Int, shown: ShownTurns) -> Bool {
  if not goes_on(part, time) {
    return any jump in shown.jumps { is_jump(part, turned, time, jump) }
  }

  shown.turn is some(turn)
    and turn.available.micros() <= playing.micros_available(part, turned, time)
}

// That's so of each turn that she makes from `bars[from..to]`, before `until`.
spec fn misses_no_turn(
  part: Part,
  turned: [Bool],
  from: Int,
  to: Int,
  until: Int,
  shown: ShownTurns,
) -> Bool {
  every time in 0..until {
    if leaves(part, turned, time, from, to) { shows(part, turned, time, shown) }
  }
}

// Each note has the time for one of those turns, and is flagged just when that's too short.
spec fn invents_no_turn(part: Part, turned: [Bool], from: Int, to: Int, shown: ShownTurns) -> Bool {
  times = order_of(part.bars).size
  (every jump in shown.jumps {
    any time in 0..times {
      leaves(part, turned, time, from, to) and is_jump(part, turned, time, jump)
    }
  })
    and (shown.turn is none or any time in 0..times {
      leaves(part, turned, time, to - 1, to)
        and goes_on(part, time)
        and is_judged(part, turned, time, shown.turn)
    })
}

// Whether the last of these pages shows just the turns that she makes from it.
spec fn shows_its_turns(part: Part, turned: [Bool], pages: [Page]) -> Bool {
  page = pages.last() else return true
  (from, to) = (bars_on(pages[..pages.size - 1]).size, bars_on(pages).size)
  shown = ShownTurns { jumps: page.jumps, turn: page.turn }
  misses_no_turn(part, turned, from, to, order_of(part.bars).size, shown)
    and invents_no_turn(part, turned, from, to, shown)
}

spec fn has_warning(page: Page) -> Bool {
  page.turn?.verdict == :hurried or any jump in page.jumps { jump.turn.verdict is :hurried }
}

// Unless the last of these pages warns her, each rest that she turns from it in is long enough for
// that turn and all the earlier ones in the same rest.
spec fn warns_if_short(part: Part, turned: [Bool], pages: [Page]) -> Bool {
  page = pages.last() else return true
  (from, to) = (bars_on(pages[..pages.size - 1]).size, bars_on(pages).size)
  has_warning(page) or every time in 0..order_of(part.bars).size {
    if leaves(part, turned, time, from, to) {
      (playing.turns_since_note(part.bars, turned, time) + 1) * part.sheet.turn_time.micros()
        <= playing.micros_free_after(part.bars, time)
    }
  }
}

spec fn ends_the_part(part: Part, lines: [Line]) -> Bool {
  lines.last() is some(line) and spacing.has_room_to_close(line, part.sheet)
}

spec fn every_bar_fits(part: Part) -> Bool {
  every at in 0..part.bars.size { spacing.spare_for(part.sheet, part.bars, at, at + 1) >= 0 }
}

// Whether each group that ends by `until` has room on a line of its own, at the minimum spacing.
spec fn every_group_fits(part: Part, until: Int) -> Bool {
  every to in 1..min(until, part.bars.size) + 1 {
    every from in 0..to {
      if spacing.is_group(part.bars, from, to) {
        spacing.spare_for(part.sheet, part.bars, from, to) >= 0
      }
    }
  }
}

spec fn ends_a_group(line: Line) -> Bool { line.bars.last()?.bar.is_kept_with_next == false }

// The number of bars as far as the end of this line of this page.
spec fn line_end(pages: [Page], page: Int, line: Int) -> Int {
  require 0 <= page < pages.size and 0 <= line < pages[page].lines.size

  bars_on(pages[..page]).size + bars_in(pages[page].lines[..line + 1]).size
}

spec fn is_on_one_line(keep: Keep, pages: [Page]) -> Bool {
  every page in 0..pages.size {
    every line in 0..pages[page].lines.size {
      not (keep.from < line_end(pages, page, line) < keep.to)
    }
  }
}

pub fn cast_off(part: Part) -> List<Page> {
  // A part is refused only if it has a bar or a group that's too wide for a line of its own.
  claim succeeds == (every_bar_fits(part) and every_group_fits(part, part.bars.size))

  // No line ends among the bars of a `keep`.
  claim if succeeds {
    every keep in part.keeps { is_on_one_line(keep, result) }
  }

  // Every bar appears once, in order.
  claim if succeeds { bars_on(result) == part.bars }
  claim if succeeds {
    every page in result {
      every line in page.lines {
        spacing.is_well_set(line, part.sheet) and spacing.is_proportioned(line)
      }
    }
  }

  // No note is crowded by the closing double bar.
  claim if succeeds {
    result.last() is some(page) and ends_the_part(part, page.lines)
  }

  claim if succeeds {
    every index, page in result { page.number == result[0].number + index }
  }

  // No page is blank, and no line is left without a staff.
  claim if succeeds {
    every index, page in result { 1 <= page.lines.size <= sheet.staves_on(part.sheet, index) }
  }

  // As in a book, a right-hand page has an odd number.
  claim if succeeds and result.first() is some(page) {
    page.number == if part.sheet.opening is :left { 2 } else { 1 }
  }

  claim if succeeds {
    every index in 0..result.size {
      shows_its_turns(part, turned_on(part, result), result[..index + 1])
    }
  }

  // Unless she's warned, the player can make all her turns between one note and the next.
  claim if succeeds {
    every index in 0..result.size {
      warns_if_short(part, turned_on(part, result), result[..index + 1])
    }
  }

  // No other breaks leave less time missing.
  claim if succeeds {
    every other: List<List<Size>> {
      if breaks.is_layout(part, 0, 0, other) {
        playing.hurry(part, turned_on(part, result)) <= breaks.hurry_in(part, other)
      }
    }
  }

  // So she's never hurried if any breaks would have left her time at every turn.
  claim if succeeds and result.any(page => has_warning(page)) {
    every other: List<List<Size>> {
      if breaks.is_layout(part, 0, 0, other) { breaks.hurry_in(part, other) > 0 }
    }
  }

  refuse_too_wide(part)
  course = playing.course_of(part.bars)
  layout = breaks.choose(part, course)
  turned = breaks.turned_bars(part, layout)
  shown = turns_by_bar(part, course.visits, turned, page_numbers(part, layout))
  var pages = List<Page>(), from: Size = 0
  for index, line_ends in layout {
    invariant breaks.is_layout(part, index, from, layout[index..])
    invariant pages.size == index and from <= part.bars.size and bars_on(pages) == part.bars[..from]
    invariant turned[from..] == breaks.turned_in(part, index, from, layout[index..])
    invariant every page in pages {
      every line in page.lines { ends_a_group(line) }
    }

    // The pages so far have the layout's turns, and show them all.
    invariant turned_on(part, pages) == turned[..from] and show_their_turns(part, turned, pages)

    start = from
    spec earlier = pages
    lines = set_lines(part, edit from, line_ends)
    proof breaks.no_page_after_the_end(part, index + 1, from, layout[index + 1..])
    jumps = shown[start..from].flat_map(bar => bar.jumps)
    pages.push(Page {
      number: part.sheet.page_number(index),
      lines,
      jumps,
      turn: shown[from - 1].turn,
    })

    proof one_more_page(part, turned, shown, earlier, pages, start, from)
  }

  prove turned_on(part, pages) == turned
  proof pages_warn(part, turned, pages)
  proof keeps_stay_whole(part, pages)
  pages
}

// The number of the page that each bar is on.
fn page_numbers(part: Part, layout: [List<Size>]) -> List<Int> {
  var numbers = List<Int>()
  for index, line_ends in layout {
    numbers.grow_to(line_ends[line_ends.size - 1], part.sheet.page_number(index))
  }

  numbers
}

// Returns what's shown of the turns from each bar.
fn turns_by_bar(part: Part, visits: [Visit], turned: [Bool], page_of: [Int]) -> List<ShownTurns> {
  proved require playing.are_visits(part.bars, visits) and turned.size == part.bars.size
  claim are_shown_by_bar(part, turned, visits.size, result)

  var shown = List.filled(part.bars.size, ShownTurns {})
  for time, judged in playing.judge_turns(part, visits, turned) {
    invariant are_shown_by_bar(part, turned, time, shown)

    turn = judged else continue
    (from, to) = (visits[time].bar, visits[time + 1].bar)
    if to == from + 1 {
      shown[from].turn = turn.worse(shown[from].turn else turn)
    } else {
      after_bar = part.bars[from].last_number()
      jump = Jump { after_bar, is_back: to < from, to_page: page_of[to], turn }
      shown[from].jumps.push(jump)
    }
  }

  shown
}

// Sets one page's lines, and moves `from` past their bars.
fn set_lines(part: Part, edit from: Size, line_ends: [Size]) -> List<Line> {
  proved require from <= part.bars.size and breaks.lines_fit(part, from, line_ends)
  claim result.size == line_ends.size and from == (line_ends.last() else old from)
  claim old from <= from <= part.bars.size and bars_in(result) == part.bars[old from..from]
  claim every line in result {
    spacing.is_well_set(line, part.sheet) and spacing.is_proportioned(line)
  }

  claim every line in result { ends_a_group(line) }
  claim if line_ends.last() == part.bars.size { ends_the_part(part, result) }

  var lines = List<Line>()
  for to in line_ends {
    lines.push(spacing.set_line(part.sheet, part.bars, from, to))
    from = to
  }

  lines
}

// A bar or a group has to fit on a line of its own, at the minimum spacing.
fn refuse_too_wide(part: Part) {
  claim succeeds == (every_bar_fits(part) and every_group_fits(part, part.bars.size))

  var messages = List<Text>(), group_start: Size = 0, group_width = 0
  width = part.sheet.line_width()
  for index, bar in part.bars {
    invariant group_start <= index and spacing.may_break(part.bars, group_start)
    invariant not spacing.may_be_parted(part.bars, group_start, index + 1)
    invariant group_width == spacing.least_for(part.sheet, part.bars[group_start..index])
    invariant messages.is_empty()
      == (every_group_fits(part, index)
        and every at in 0..index { spacing.spare_for(part.sheet, part.bars, at, at + 1) >= 0 })

    end_room = spacing.end_room(part.sheet, part.bars, index + 1)
    bar_width = spacing.least_width(part.sheet, bar)
    if bar_width + end_room > width {
      messages.push("bar {bar.numbers()}: it {needs(bar_width + end_room, width)}")
    }

    group_width += bar_width
    if bar.is_kept_with_next { continue }
    if group_start < index and group_width + end_room > width {
      group = name_group(part, group_start, index + 1)
      messages.push("{group}: the group {needs(group_width + end_room, width)}")
    }

    group_start = index + 1
    group_width = 0
  }

  if not messages.is_empty() { fail Refusal { messages } }
}

fn needs(least: Int, width: Int) -> Text {
  "needs {millimetres(least)} mm at the minimum spacing, but a line has {millimetres(width)} mm"
}

// Names `bars[from..to]` by the line of their first `keep`, and by their numbers.
fn name_group(part: Part, from: Size, to: Size) -> Text {
  keep = part.keeps[part.keeps.partition_point(earlier => earlier.from < from)]
  "line {keep.line}: {name_bars(part.bars[from].number, part.bars[to - 1].last_number())}"
}

pub fn Page.last_bar_number(self) -> Int { @lines[@lines.size - 1].last_bar_number() }

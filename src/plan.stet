// Casts off a part: sets the lines at the chosen breaks, and judges each page turn.
import ./breaks
import ./part { Bar, Part, Refusal }
import ./sheet { millimetres }
import ./spacing { Line }
import ./turns { Silence, Turn }

// `turn` is none on the last page, and on one that faces the next.
pub data Page { number: Int, lines: List<Line>, turn: Turn? }

spec fn bars_in(lines: [Line]) -> [Bar] {
  lines.flat_map(line => line.bars.map(placed => placed.bar))
}

spec fn bars_on(pages: [Page]) -> [Bar] { pages.flat_map(page => bars_in(page.lines)) }

// The turns that the player has made since her last note, once she has left these pages.
spec fn turns_since_note(pages: [Page]) -> Int {
  claim result >= 0

  last = pages.last() else return 0
  earlier = if turns.has_notes(bars_in(last.lines)) {
    0
  } else {
    turns_since_note(pages[..pages.size - 1])
  }

  earlier + if last.turn is none { 0 } else { 1 }
}

// Whether the rest at the end of these pages is long enough for all the turns made in it so far.
spec fn has_time_for_turns(part: Part, pages: [Page]) -> Bool {
  turns_since_note(pages) * part.sheet.turn_time.micros()
    <= turns.micros_free(part.bars, bars_on(pages).size)
}

// Whether page `page`, which is the last of these, is followed by a turn just when it should be,
// with the time that earlier turns have left of the rest there, and flagged just when that's too
// short.
spec fn is_judged(part: Part, page: Int, pages: [Page]) -> Bool {
  end = bars_on(pages).size
  is_turned = end < part.bars.size and sheet.needs_turn(part.sheet.opening, page)
  judged = pages.last()?.turn else return not is_turned
  needed = part.sheet.turn_time
  left = turns.micros_left(turns.micros_free(part.bars, end), needed, turns_since_note(pages) - 1)
  is_turned
    and judged.available.micros() == left
    and (judged.verdict is :hurried) == (left < needed.micros())
}

// The half seconds that the turns of these pages are short by.
spec fn hurry_on(part: Part, pages: [Page]) -> Int {
  pages.sum(page => {
    if page.turn is some(turn) {
      breaks.half_seconds_short(part.sheet, turn.available.micros())
    } else {
      0
    }
  })
}

spec fn ends_the_part(part: Part, lines: [Line]) -> Bool {
  lines.last() is some(line) and spacing.has_room_to_close(line, part.sheet)
}

spec fn every_bar_fits(part: Part) -> Bool {
  every at in 0..part.bars.size { spacing.fits(part.sheet, part.bars, at, at + 1) }
}

pub fn cast_off(part: Part) -> List<Page> {
  // A part is refused only if it has a bar that's too wide for a line of its own.
  claim succeeds == every_bar_fits(part)

  // Every bar appears once, in order.
  claim if succeeds { bars_on(result) == part.bars }
  claim if succeeds {
    every page in result {
      every line in page.lines {
        spacing.is_well_set(line, part.sheet) and spacing.is_proportioned(line)
      }
    }
  }

  // No note is crowded by the closing double bar.
  claim if succeeds {
    result.last() is some(page) and ends_the_part(part, page.lines)
  }

  claim if succeeds {
    every index, page in result { page.number == result[0].number + index }
  }

  // No page is blank, and no line is left without a staff.
  claim if succeeds {
    every index, page in result { 1 <= page.lines.size <= sheet.staves_on(part.sheet, index) }
  }

  // As in a book, a right-hand page has an odd number.
  claim if succeeds and result.first() is some(page) {
    page.number == if part.sheet.opening is :left { 2 } else { 1 }
  }

  claim if succeeds {
    every index in 0..result.size { is_judged(part, index, result[..index + 1]) }
  }

  // Unless she's warned, the player can make all her turns between one note and the next.
  claim if succeeds {
    every index, page in result {
      if page.turn is some(turn) and turn.verdict is not :hurried {
        has_time_for_turns(part, result[..index + 1])
      }
    }
  }

  // No other breaks leave less time missing.
  claim if succeeds {
    every other: List<List<Size>> {
      if breaks.is_layout(part, 0, 0, other) {
        hurry_on(part, result) <= breaks.hurry_in(part, 0, 0, 0, other)
      }
    }
  }

  // So she's never hurried if any breaks would have left her time at every turn.
  claim if succeeds and result.any(page => page.turn?.verdict == :hurried) {
    every other: List<List<Size>> {
      if breaks.is_layout(part, 0, 0, other) { breaks.hurry_in(part, 0, 0, 0, other) > 0 }
    }
  }

  refuse_wide_bars(part)
  silences = turns.silences(part.bars)
  var pages = List<Page>(), from: Size = 0, made: Size = 0
  layout = breaks.choose(part, silences)
  for index, line_ends in layout {
    invariant breaks.is_layout(part, index, from, layout[index..])
    invariant hurry_on(part, pages) + breaks.hurry_in(part, index, from, made, layout[index..])
      == breaks.hurry_in(part, 0, 0, 0, layout)
    invariant made == turns_since_note(pages)
    invariant pages.size == index and from <= part.bars.size and bars_on(pages) == part.bars[..from]

    start = from
    lines = set_lines(part, edit from, line_ends)
    if turns.is_played(part.bars, start, from) { made = 0 }
    is_turned = from < part.bars.size and part.sheet.turns_after(index)
    turn = if is_turned { turns.judge(silences[from], part.sheet.turn_time, made) } else { none }
    if is_turned { made += 1 }
    proof breaks.no_page_after_the_end(part, index + 1, from, layout[index + 1..])
    pages.push(Page { number: part.sheet.page_number(index), lines, turn })
  }

  pages
}

// Sets one page's lines, and moves `from` past their bars.
fn set_lines(part: Part, edit from: Size, line_ends: [Size]) -> List<Line> {
  proved require from <= part.bars.size and breaks.lines_fit(part, from, line_ends)
  claim result.size == line_ends.size and from == (line_ends.last() else old from)
  claim old from <= from <= part.bars.size and bars_in(result) == part.bars[old from..from]
  claim every line in result {
    spacing.is_well_set(line, part.sheet) and spacing.is_proportioned(line)
  }

  claim if line_ends.last() == part.bars.size { ends_the_part(part, result) }

  var lines = List<Line>()
  for at, to in line_ends {
    invariant lines.size == at and from == if at == 0 { old from } else { line_ends[at - 1] }

    lines.push(spacing.set_line(part.sheet, part.bars, from, to))
    from = to
  }

  lines
}

fn refuse_wide_bars(part: Part) {
  claim succeeds == every_bar_fits(part)

  var messages = List<Text>()
  width = part.sheet.line_width()
  for index, bar in part.bars {
    invariant messages.is_empty()
      == every at in 0..index { spacing.fits(part.sheet, part.bars, at, at + 1) }

    end_room = spacing.end_room(part.sheet, part.bars, index + 1)
    least = spacing.least_width(part.sheet, bar) + end_room
    if least > width {
      needs = "needs {millimetres(least)} mm at the minimum spacing"
      messages.push("bar {bar.numbers()}: it {needs}, but a line has {millimetres(width)} mm")
    }
  }

  if not messages.is_empty() { fail Refusal { messages } }
}

pub fn Page.last_bar_number(self) -> Int { @lines[@lines.size - 1].last_bar_number() }

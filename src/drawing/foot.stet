// Lays out the notes about turns at the foot of a page, and decides how far its staves move up to
// make room for them. It draws nothing.
import ./heights
import ./lettering { Kind, Label, Lettering, ascent, descent, number_style }
import ../plan { Page }
import ../report
import ../sheet { Sheet, spaces_above_staff }
import ../spacing { Line }
import ../turns { Turn }

// `lifts` has the micrometres that each of the page's staves goes up by.
pub data Foot { labels: List<Label>, lifts: List<Int> }

// A note is this large if it has room, in hundredths of a staff space.
const full_size = 180

// A note that's alone has its baseline this far under the staff, if it has room.
const lone_baseline = heights.under_figures + 130

// In a stack, these are the height of a row, the part of that under its baseline, and the gap
// between two notes. They're in hundredths of the letters' size.
const row_height = 120
const row_descent = 30
const note_gap = 30

// The note about one turn. If it's too long for one row, each of its parts starts another.
data TurnNote { kind: Kind, parts: List<Text>, style: Lettering }

// `height` is in micrometres, and includes any gap above.
data Row { kind: Kind, words: Text, style: Lettering, height: Int }

// The page's last staff ends at `top`, before it's lifted, and the foot margin starts at `bottom`.
data Area { top: Int, bottom: Int, right: Int }

pub fn lay_out(sheet: Sheet, index: Size, page: Page) -> Foot {
  notes = turn_notes(sheet, page)
  area = Area {
    top: sheet.staff_top(index, page.lines.size - 1) + sheet.staff,
    bottom: sheet.height - sheet.margin,
    right: sheet.width - sheet.margin,
  }

  // Every page keeps room for its own turn's note, but not for jumps.
  if page.jumps.is_empty() {
    labels = notes.map(note => place_alone(sheet, area, note))
    return Foot { labels, lifts: List.filled(page.lines.size, 0) }
  }

  last_line = page.lines[page.lines.size - 1]
  room = area.bottom - area.top - heights.room_below(sheet, last_line)
  slack = slack_of(sheet, index, page.lines)
  most_lift = slack[slack.size - 1]
  rows = largest_rows(sheet, notes, room, most_lift)
  lift = max(height_of(rows) - room, 0)
  Foot {
    labels: place_stack(sheet, area, rows),
    lifts: slack.map(most => if lift == 0 { 0 } else { most * lift / most_lift }),
  }
}

// The page's jumps, and then its own turn.
fn turn_notes(sheet: Sheet, page: Page) -> List<TurnNote> {
  var notes = page.jumps.map(jump => TurnNote {
    kind: :jump,
    parts: [report.jump_heading(jump), report.turn_note(jump.turn, sheet)],
    style: style_for(jump.turn),
  })

  if page.turn is some(turn) {
    parts: List<Text> = [report.turn_note(turn, sheet)]
    notes.push(TurnNote { kind: :turn, parts, style: style_for(turn) })
  }

  notes
}

fn style_for(turn: Turn) -> Lettering {
  is_hurried = turn.verdict is :hurried
  Lettering {
    size: full_size,
    anchor: :end,
    ink: if is_hurried { :alarm } else { :black },
    is_bold: is_hurried,
  }
}

// A note that's alone has one row under the figures, and is made smaller if a margin is close.
fn place_alone(sheet: Sheet, area: Area, note: TurnNote) -> Label {
  words = note.parts.join(" ")
  depth = sheet.in_hundredths(area.bottom - area.top)
  style = note.style.fitted(ascent + descent, depth - heights.just_under_figures)
    .fitted_to_words(sheet, words, sheet.inner_width())
  baseline = min(lone_baseline, depth - (descent * style.size).ceil_div(100))
  Label { kind: note.kind, at: (area.right, area.top + sheet.scaled(baseline)), words, style }
}

fn place_stack(sheet: Sheet, area: Area, rows: [Row]) -> List<Label> {
  var labels = List<Label>()
  var y = min(area.top + sheet.scaled(heights.under_figures), area.bottom - height_of(rows))
  for row in rows {
    y += row.height
    baseline = y - sheet.scaled(row.style.size * row_descent / 100)
    at = (area.right, baseline)
    labels.push(Label { kind: row.kind, at, words: row.words, style: row.style })
  }

  labels
}

// How far each staff could go up, if it and those above it were as close as their figures allow.
fn slack_of(sheet: Sheet, index: Size, lines: [Line]) -> List<Int> {
  var slack = List<Int>(), total = 0
  for row, line in lines {
    gap = if row == 0 {
      spaces_above_staff * sheet.space()
    } else {
      sheet.ruling_of(index).pitch - sheet.staff - heights.room_below(sheet, lines[row - 1])
    }

    total += max(gap - heights.room_above(sheet, line), 0)
    slack.push(total)
  }

  slack
}

// The notes as large as they fit in `room`. Rather than be smaller than a bar number, they also
// take what lifting the staves would give.
fn largest_rows(sheet: Sheet, notes: [TurnNote], room: Int, most_lift: Int) -> List<Row> {
  for size in reverse 0..=full_size {
    rows = rows_at(sheet, notes, size)
    most_height = room + if size > number_style.size { 0 } else { most_lift }
    if height_of(rows) <= most_height and rows.all(row => fits_across(sheet, row.words, size)) {
      return rows
    }
  }

  panic("a page keeps room for a turn's note")
}

fn height_of(rows: [Row]) -> Int { rows.sum(row => row.height) }

fn rows_at(sheet: Sheet, notes: [TurnNote], size: Int) -> List<Row> {
  var rows = List<Row>()
  for note in notes {
    style = Lettering { ..note.style, size }
    for at, words in broken_into_rows(sheet, note, size) {
      gap = if at == 0 and not rows.is_empty() { note_gap } else { 0 }
      height = sheet.scaled(size * (gap + row_height) / 100)
      rows.push(Row { kind: note.kind, words, style, height })
    }
  }

  rows
}

fn broken_into_rows(sheet: Sheet, note: TurnNote, size: Int) -> List<Text> {
  whole = note.parts.join(" ")
  if fits_across(sheet, whole, size) { return [whole] }
  note.parts.flat_map(part => wrapped(sheet, part, size))
}

// Breaks a sentence between its words, into rows that fit across the page where they can.
fn wrapped(sheet: Sheet, sentence: Str, size: Int) -> List<Text> {
  var rows = List<Text>()
  for word in sentence.words() {
    if edit rows.last() is some(row) and fits_across(sheet, "{row} {word}", size) {
      row.add(" {word}")
    } else {
      rows.push(word)
    }
  }

  rows
}

fn fits_across(sheet: Sheet, words: Str, size: Int) -> Bool {
  Lettering { size }.fitted_to_words(sheet, words, sheet.inner_width()).size == size
}

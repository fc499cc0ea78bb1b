// Places a bar's figures, so that they keep clear of each other: its number, its width, a multi-bar
// rest's count and an ending's number. It draws nothing.
import ./heights
import ./lettering { Label, Lettering, figures_width, number_style }
import ./staff { Span, Staff }
import ../sheet { Sheet }
import ../spacing { PlacedBar }

const count_style = Lettering { size: 220, anchor: :middle, is_bold: true }
const width_style = Lettering { size: 105, anchor: :middle, ink: :figure }
const ending_style = Lettering { size: 150, is_bold: true }

// The distances that follow are in hundredths of a staff space. Figures keep this far inside their
// room, so that two never read as one.
const figure_margin = 20

// A number over the staff starts this far into its bar.
const number_indent = 10

// An ending's bracket starts and stops this far inside its bars.
pub const bracket_indent = 10
pub const bracket_end_gap = 30

// The ending's own number follows the hook and stops short of the bar line, and any other figures
// come well after it.
const ending_indent = bracket_indent + 25
const ending_end_gap = 5
const after_ending = ending_indent + ending_style.size + 35

pub fn ending(staff: Staff, placed: PlacedBar) -> Label {
  words: Text = if placed.bar.marks.ending == :second { "2." } else { "1." }
  bar = staff.span_of(placed)
  room = staff.sheet.in_hundredths(bar.width()) - ending_indent - ending_end_gap
  at = (bar.from + staff.sheet.scaled(ending_indent), staff.up(heights.number_baseline))
  Label { kind: :ending, at, style: ending_style.fitted(figures_width(words), room), words }
}

// The room for other figures under a bar's part of a bracket, if it has one.
fn under_bracket(staff: Staff, placed: PlacedBar) -> Span? {
  indent = if (try placed.bar.marks.ending) is :rest_of_first {
    number_indent
  } else {
    after_ending
  }

  bar = staff.span_of(placed)
  Span {
    from: bar.from + staff.sheet.scaled(indent),
    to: bar.to - staff.sheet.scaled(bracket_end_gap + figure_margin),
  }
}

// Moves a centred label aside to stay in `room`, and makes it smaller if that isn't enough.
fn confined(sheet: Sheet, take label: Label, room: Span) -> Label {
  (from, to) = (room.from + sheet.scaled(figure_margin), room.to - sheet.scaled(figure_margin))
  style = label.style.fitted_to_figures(sheet, label.words, to - from)
  half = style.measure(sheet, label.words) / 2
  x = min(max(label.at.0, from + half), to - half)
  Label { ..label, at: (x, label.at.1), style }
}

// A multi-bar rest's count goes over `middle`, and keeps to its bar. Under a bracket it keeps to
// the room there, and if that's too little, it goes on the staff, as small as a bar number.
pub fn count(staff: Staff, placed: PlacedBar, middle: Int) -> Label {
  baseline = staff.up(heights.count_baseline)
  words = "{placed.bar.count}"
  label = Label { kind: :count, at: (middle, baseline), words, style: count_style }
  room =
    under_bracket(staff, placed) else return confined(staff.sheet, label, staff.span_of(placed))
  half = count_style.measure(staff.sheet, label.words) / 2
  if room.from + half <= room.to - half {
    return Label { ..label, at: (middle.clamp(room.from + half, room.to - half), baseline) }
  }

  style = Lettering { ..count_style, size: number_style.size }
  Label { ..label, at: (middle, staff.down(95)), style }
}

// A multi-bar rest's numbers go under the staff, as does one that has no room under a bracket.
fn is_numbered_below(staff: Staff, placed: PlacedBar) -> Bool {
  placed.bar.count > 1
    or (under_bracket(staff, placed) is some(room)
      and number_style.measure(staff.sheet, placed.bar.numbers()) > room.width())
}

// The number of the line's bar at `index`.
pub fn number(staff: Staff, index: Size) -> Label {
  placed = staff.line.bars[index]
  if not is_numbered_below(staff, placed) { return number_above(staff, placed) }
  at = (staff.span_of(placed).middle(), first_row(staff))
  label = Label { kind: :number, at, words: placed.bar.numbers(), style: number_style }
  confined(staff.sheet, label, room_for_number(staff, index))
}

// A number over the staff is made smaller rather than leave its bar.
fn number_above(staff: Staff, placed: PlacedBar) -> Label {
  bar = staff.span_of(placed)
  room = under_bracket(staff, placed) else Span {
    from: bar.from + staff.sheet.scaled(number_indent),
    to: bar.to - staff.sheet.scaled(figure_margin),
  }

  words = placed.bar.numbers()
  style =
    Lettering { ..number_style, anchor: :start }.fitted_to_figures(staff.sheet, words, room.width())
  Label { kind: :number, at: (room.from, staff.up(heights.number_baseline)), words, style }
}

// A number under the staff has its own bar, and what the bars beside it leave free.
fn room_for_number(staff: Staff, index: Size) -> Span {
  var room = Span { from: staff.sheet.margin, to: staff.sheet.width - staff.sheet.margin }
  if staff.line.bars.get(index - 1) is some(before) {
    room.from = staff.x(before.right) - free_beside(staff, before)
  }

  if staff.line.bars.get(index + 1) is some(after) {
    room.to = staff.x(after.left) + free_beside(staff, after)
  }

  room
}

// What a bar's figures in the first row under the staff leave free on each side, inside the bar.
fn free_beside(staff: Staff, placed: PlacedBar) -> Int {
  taken = if is_numbered_below(staff, placed) {
    number_style.measure(staff.sheet, placed.bar.numbers())
  } else {
    width_style.measure(staff.sheet, width_text(placed))
  }

  max((placed.right - placed.left - taken) / 2 - staff.sheet.scaled(figure_margin), 0)
}

// A bar's width in millimetres goes under its middle, and under its number if that's there too.
pub fn width(staff: Staff, placed: PlacedBar) -> Label {
  bar = staff.span_of(placed)
  drop = if is_numbered_below(staff, placed) { staff.sheet.scaled(heights.row_pitch) } else { 0 }
  at = (bar.middle(), first_row(staff) + drop)
  label = Label { kind: :width, at, words: width_text(placed), style: width_style }
  confined(staff.sheet, label, bar)
}

fn width_text(placed: PlacedBar) -> Text { (F64(placed.right - placed.left) / 1000.0).to_fixed(1) }

fn first_row(staff: Staff) -> Int { staff.bottom() + staff.sheet.scaled(heights.first_row) }

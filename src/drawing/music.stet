// Draws a staff and the bars on it. Bare numbers are in hundredths of a staff space.
import ./canvas { Canvas }
import ./figures
import ./heights
import ./lettering { Label, Lettering }
import ./staff { Staff }
import ../notation
import ../part { Tempo }
import ../rhythm { Meter }
import ../spacing { PlacedBar }

// The thicknesses of lines.
const hairline = 10
const bracket_weight = 12
const thin = 16
const thick = 50

const tempo_style = Lettering { size: 180, is_bold: true }
const meter_style = Lettering { size: 280, anchor: :middle, is_bold: true }

// Half the width of a tempo mark's note head, which is where its stem is.
const head_radius = 42

pub fn draw_staff(edit canvas: Canvas, staff: Staff, ends_part: Bool) {
  (sheet, line) = (staff.sheet, staff.line)
  middle = staff.top + sheet.staff / 2
  canvas.line("clef", (sheet.margin, middle), (staff.x(0), middle), 400, :wash)
  last = line.bars.size - 1
  for index in 0..=last {
    draw_bar(edit canvas, staff, index, ends_part and index == last)
  }

  if line.courtesy is some(meter) {
    draw_signature(edit canvas, staff, staff.x(line.bars[last].right), meter)
  }

  for index in 0..5 {
    y = staff.top + sheet.staff * index / 4
    canvas.line("staff", (sheet.margin, y), (staff.x(line.end), y), hairline)
  }
}

fn draw_bar(edit canvas: Canvas, staff: Staff, index: Size, ends_part: Bool) {
  placed = staff.line.bars[index]
  is_multi_bar = placed.bar.count > 1
  draw_instructions(edit canvas, staff, placed)
  if is_multi_bar { draw_multi_bar_rest(edit canvas, staff, placed) }
  canvas.text(figures.number(staff, index))
  if not is_multi_bar { draw_ticks(edit canvas, staff, placed) }
  draw_bar_lines(edit canvas, staff, placed, ends_part)
  canvas.text(figures.width(staff, placed))
}

// What the player is told at the start of a bar: its tempo, its meter and its ending.
fn draw_instructions(edit canvas: Canvas, staff: Staff, placed: PlacedBar) {
  (bar, left) = (placed.bar, staff.x(placed.left))
  if bar.shows_tempo { draw_tempo(edit canvas, staff, left, bar.tempo) }
  if bar.signature is some(meter) { draw_signature(edit canvas, staff, left, meter) }
  if bar.marks.ending is not none { draw_bracket(edit canvas, staff, placed) }
}

// The beat is drawn and not typed, since few fonts have notes.
fn draw_tempo(edit canvas: Canvas, staff: Staff, left: Int, tempo: Tempo) {
  (sheet, value) = (staff.sheet, tempo.beat.value)
  baseline = staff.up(heights.tempo_baseline)
  (x, y) = (left + sheet.scaled(45), baseline - sheet.scaled(heights.head_rise))
  stem = x + sheet.scaled(head_radius)
  canvas.oval((x, y), (head_radius, heights.head_rise), hairline, is_filled: value.denominator >= 4)
  if value.denominator >= 2 {
    canvas.line("stem", (stem, y), (stem, y - sheet.scaled(heights.stem_length)), hairline)
  }

  if value is :breve {
    for side in [x - sheet.scaled(55), x + sheet.scaled(55)] {
      canvas.line("stem", (side, y - sheet.scaled(45)), (side, y + sheet.scaled(45)), hairline)
    }
  }

  for flag in 0..value.flags {
    root = y - sheet.scaled(heights.stem_length - 5 - 33 * flag)
    canvas.line("flag", (stem, root), (stem + sheet.scaled(55), root + sheet.scaled(55)), thin)
  }

  words = "{".".repeat(tempo.beat.dots)} = {notation.thousandths_text(tempo.millibeats_per_minute)}"
  at = (stem + sheet.scaled(if tempo.beat.dots > 0 { 20 } else { 80 }), baseline)
  canvas.text(Label { kind: :tempo, at, words, style: tempo_style })
}

fn draw_signature(edit canvas: Canvas, staff: Staff, left: Int, meter: Meter) {
  x = left + spacing.signature_room(staff.sheet, meter) / 2 + staff.sheet.scaled(20)
  for (number, y) in [(Int(meter.beats), staff.down(196)), (Int(meter.unit), staff.down(396))] {
    canvas.text(Label { kind: :meter, at: (x, y), words: "{number}", style: meter_style })
  }
}

// Draws one bar's part of an ending's bracket.
fn draw_bracket(edit canvas: Canvas, staff: Staff, placed: PlacedBar) {
  (bar, marks) = (staff.span_of(placed), placed.bar.marks)
  (y, hook) = (staff.up(heights.bracket_line), staff.up(heights.hook_end))
  is_start = marks.ending != :rest_of_first
  is_closed = marks.closes and marks.ending != :second
  is_end = is_closed or marks.ending == :second
  start = bar.from + if is_start { staff.sheet.scaled(figures.bracket_indent) } else { 0 }
  end = bar.to - if is_end { staff.sheet.scaled(figures.bracket_end_gap) } else { 0 }
  canvas.line("bracket", (start, y), (end, y), bracket_weight)
  if is_closed {
    canvas.line("bracket", (end, y), (end, hook), bracket_weight)
  }

  if is_start {
    canvas.line("bracket", (start, y), (start, hook), bracket_weight)
    canvas.text(figures.ending(staff, placed))
  }
}

fn draw_multi_bar_rest(edit canvas: Canvas, staff: Staff, placed: PlacedBar) {
  from = staff.x(placed.ticks[0])
  to = staff.x(placed.notes_end) - staff.sheet.scaled(125)
  canvas.line("multi-rest", (from, staff.down(200)), (to, staff.down(200)), 70)
  for x in [from, to] {
    canvas.line("multi-rest", (x, staff.down(100)), (x, staff.down(300)), thin)
  }

  canvas.text(figures.count(staff, placed, (from + to) / 2))
}

// A note's tick crosses the staff, and a rest's is a stub in the middle of it.
fn draw_ticks(edit canvas: Canvas, staff: Staff, placed: PlacedBar) {
  for index, tick in placed.ticks {
    x = staff.x(tick)
    if placed.bar.rhythm.notes[index].is_rest {
      canvas.line("rest", (x, staff.down(150)), (x, staff.down(250)), 55, :guide)
    } else {
      canvas.line("note", (x, staff.up(40)), (x, staff.down(440)), 18, :guide)
    }
  }
}

// Draws any `|:`, which follows the time signature, and whatever ends the bar.
fn draw_bar_lines(edit canvas: Canvas, staff: Staff, placed: PlacedBar, ends_part: Bool) {
  bar = staff.span_of(placed)
  if placed.bar.marks.opens {
    after_signature = bar.from + spacing.signature_room(staff.sheet, placed.bar.signature)
    draw_repeat_sign(edit canvas, staff, after_signature, inward: 1)
  }

  if placed.bar.marks.closes {
    draw_repeat_sign(edit canvas, staff, bar.to, inward: -1)
  } else if ends_part {
    // The whole thickness of both lines is inside the staff space that follows the bar.
    draw_upright(edit canvas, staff, "final", bar.to + staff.sheet.scaled(10), thin)
    draw_upright(edit canvas, staff, "final", bar.to + staff.sheet.scaled(75), thick)
  } else {
    draw_upright(edit canvas, staff, "bar", bar.to, thin)
  }
}

// The lines and the dots are all within two staff spaces of `edge`. They're to its right if
// `inward` is 1, and to its left if that's -1.
fn draw_repeat_sign(edit canvas: Canvas, staff: Staff, edge: Int, inward: Int) {
  draw_upright(edit canvas, staff, "repeat", edge + inward * staff.sheet.scaled(26), thick)
  draw_upright(edit canvas, staff, "repeat", edge + inward * staff.sheet.scaled(95), thin)
  x = edge + inward * staff.sheet.scaled(155)
  for y in [staff.down(150), staff.down(250)] { canvas.dot("repeat-dot", (x, y), 24) }
}

fn draw_upright(edit canvas: Canvas, staff: Staff, kind: Str, x: Int, weight: Int) {
  canvas.line(kind, (x, staff.top), (x, staff.bottom()), weight)
}

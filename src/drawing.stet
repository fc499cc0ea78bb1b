// Draws a page as SVG, at full size.
import markup
import ./drawing/foot
import ./drawing/heights
import ./drawing/lettering {
  Anchor, Ink, Kind, Label, Lettering, figures_width, number_style, words_width,
}
import ./notation
import ./part { Tempo }
import ./plan { Page }
import ./repeats { Marks }
import ./rhythm { Meter }
import ./sheet { Sheet, millimetres }
import ./spacing { Line, PlacedBar }

type Canvas { sheet: read Sheet, shapes: List<Html> = [] }

// The picture's unit is the millimetre.
fn mm(distance: Int) -> Text { millimetres(distance) }

fn Canvas.scaled(self, hundredths: Int) -> Int { @sheet.scaled(hundredths) }

fn Canvas.line(
  edit self,
  kind: Str,
  from: (Int, Int),
  to: (Int, Int),
  weight: Int,
  ink: Ink = :black,
) {
  width = mm(@scaled(weight))
  @shapes.push("""
    <line class="{kind}" x1="{mm(from.0)}" y1="{mm(from.1)}" x2="{mm(to.0)}" y2="{mm(to.1)}" stroke="{ink.color}" stroke-width="{width}"/>

    """)
}

fn Canvas.text(edit self, kind: Kind, at: (Int, Int), words: Str, style: Lettering) {
  size = mm(@scaled(style.size))
  weight = if style.is_bold { "bold" } else { "normal" }
  @shapes.push("""
    <text class="{kind.name}" x="{mm(at.0)}" y="{mm(at.1)}" font-size="{size}" font-weight="{weight}" text-anchor="{style.anchor.name}" fill="{style.ink.color}">{words}</text>

    """)
}

fn Canvas.labels(edit self, labels: [Label]) {
  for label in labels { @text(label.kind, label.at, label.words, label.style) }
}

fn Canvas.note_head(edit self, at: (Int, Int), is_filled: Bool) {
  fill = if is_filled { "#000" } else { "none" }
  @shapes.push("""
    <ellipse cx="{mm(at.0)}" cy="{mm(at.1)}" rx="{mm(@scaled(42))}" ry="{mm(@scaled(30))}" fill="{fill}" stroke="#000" stroke-width="{mm(@scaled(10))}"/>

    """)
}

// The beat is drawn and not typed, since few fonts have notes.
fn Canvas.tempo(edit self, left: Int, baseline: Int, tempo: Tempo) {
  value = tempo.beat.value
  head = (left + @scaled(45), baseline - @scaled(heights.head_rise))
  stem = head.0 + @scaled(42)
  @note_head(head, is_filled: value.denominator >= 4)
  if value.denominator >= 2 {
    @line("stem", (stem, head.1), (stem, head.1 - @scaled(heights.stem_length)), 10)
  }

  if value is :breve {
    for x in [head.0 - @scaled(55), head.0 + @scaled(55)] {
      @line("stem", (x, head.1 - @scaled(45)), (x, head.1 + @scaled(45)), 10)
    }
  }

  for flag in 0..value.flags {
    y = head.1 - @scaled(heights.stem_length - 5 - 33 * flag)
    @line("flag", (stem, y), (stem + @scaled(55), y + @scaled(55)), 16)
  }

  words = "{".".repeat(tempo.beat.dots)} = {notation.thousandths_text(tempo.per_minute)}"
  x = stem + @scaled(if tempo.beat.dots > 0 { 20 } else { 80 })
  @text(:tempo, (x, baseline), words, Lettering { size: 180, is_bold: true })
}

fn Canvas.signature(edit self, sheet: Sheet, left: Int, top: Int, meter: Meter) {
  x = left + spacing.signature_room(sheet, meter) / 2 + @scaled(20)
  style = Lettering { size: 280, anchor: :middle, is_bold: true }
  @text(:meter, (x, top + @scaled(196)), "{meter.beats}", style)
  @text(:meter, (x, top + @scaled(396)), "{meter.unit}", style)
}

fn Canvas.multi_bar_rest(edit self, from: Int, to: Int, top: Int) {
  middle = top + 2 * @sheet.space()
  @line("multi-rest", (from, middle), (to, middle), 70)
  for x in [from, to] {
    @line("multi-rest", (x, middle - @sheet.space()), (x, middle + @sheet.space()), 16)
  }
}

const ending_style = Lettering { size: 150, is_bold: true }

// An ending's bracket runs between the bar numbers and the tempo marks. This draws one bar's part
// of it.
fn Canvas.bracket(edit self, left: Int, right: Int, top: Int, marks: Marks) {
  (y, hook) = (top - @scaled(heights.bracket_line), top - @scaled(heights.hook_end))
  is_start = marks.ending != :rest_of_first
  is_closed = marks.closes and marks.ending != :second
  start = if is_start { left + @scaled(10) } else { left }
  end = if is_closed or marks.ending == :second { right - @scaled(30) } else { right }
  @line("bracket", (start, y), (end, y), 12)
  if is_closed { @line("bracket", (end, y), (end, hook), 12) }
  if not is_start { return }

  label = if marks.ending == :second { "2." } else { "1." }
  style = ending_style.fitted(figures_width(label), @sheet.in_hundredths(right - left) - 40)
  @line("bracket", (start, y), (start, hook), 12)
  @text(:ending, (left + @scaled(35), top - @scaled(heights.number_baseline)), label, style)
}

// Where the room under a bar's part of a bracket starts and ends, if it has one.
fn Canvas.bracket_room(self, origin: Int, placed: PlacedBar) -> (Int, Int)? {
  ending = try placed.bar.marks.ending
  indent = if ending is :rest_of_first { 10 } else { 220 }
  (origin + placed.left + @scaled(indent), origin + placed.right - @scaled(50))
}

// Figures keep this far inside their room, so that two never read as one.
const figure_margin = 20

// Draws figures centred at `at`, but moves them aside to stay in `room`, and makes them smaller if
// that isn't enough.
fn Canvas.figures(
  edit self,
  kind: Kind,
  at: (Int, Int),
  figures: Str,
  style: Lettering,
  room: (Int, Int),
) {
  (from, to) = (room.0 + @scaled(figure_margin), room.1 - @scaled(figure_margin))
  fitted = style.fitted_to_figures(@sheet, figures, to - from)
  half = fitted.measure(@sheet, figures) / 2
  x = min(max(at.0, from + half), to - half)
  @text(kind, (x, at.1), figures, fitted)
}

const count_style = Lettering { size: 220, anchor: :middle, is_bold: true }
const width_style = Lettering { size: 105, anchor: :middle, ink: :figure }

// A multi-bar rest's count goes over its middle, and keeps to its bar. Under a bracket it keeps to
// the room there, and if that's too little, it goes on the staff.
fn Canvas.count(edit self, origin: Int, middle: Int, top: Int, placed: PlacedBar) {
  count = "{placed.bar.count}"
  baseline = top - @scaled(heights.count_baseline)
  half = count_style.measure(@sheet, count) / 2
  match @bracket_room(origin, placed) {
    none => {
      room = (origin + placed.left, origin + placed.right)
      @figures(:count, (middle, baseline), count, count_style, room)
    }
    some((from, to)) if from + half <= to - half => {
      @text(:count, (middle.clamp(from + half, to - half), baseline), count, count_style)
    }
    else =>
      @text(:count, (middle, top + @scaled(95)), count, Lettering { ..count_style, size: 130 })
  }
}

fn width_figure(placed: PlacedBar) -> Text {
  (F64(placed.right - placed.left) / 1000.0).to_fixed(1)
}

// A multi-bar rest's numbers go under the staff, as does one that has no room under a bracket.
fn Canvas.is_numbered_below(self, placed: PlacedBar) -> Bool {
  placed.bar.count > 1
    or (@bracket_room(0, placed) is some((from, to))
      and from + number_style.measure(@sheet, placed.bar.numbers()) > to)
}

// What a bar's figures in the first row under the staff leave free on each side, inside the bar.
fn Canvas.free_beside(self, placed: PlacedBar) -> Int {
  taken = if @is_numbered_below(placed) {
    number_style.measure(@sheet, placed.bar.numbers())
  } else {
    width_style.measure(@sheet, width_figure(placed))
  }

  max((placed.right - placed.left - taken) / 2 - @scaled(figure_margin), 0)
}

// A number under the staff has its own bar, and what the bars beside it leave free.
fn Canvas.number_room(self, sheet: Sheet, origin: Int, line: Line, index: Size) -> (Int, Int) {
  var from: Int = sheet.margin, to = sheet.width - sheet.margin
  if line.bars.get(index - 1) is some(before) {
    from = origin + before.right - @free_beside(before)
  }

  if line.bars.get(index + 1) is some(after) { to = origin + after.left + @free_beside(after) }
  (from, to)
}

// A number over the staff is made smaller rather than leave its bar.
fn Canvas.number_above(edit self, origin: Int, top: Int, placed: PlacedBar) {
  number = placed.bar.numbers()
  (from, to) = @bracket_room(origin, placed)
    else (origin + placed.left + @scaled(10), origin + placed.right - @scaled(figure_margin))
  style = Lettering { ..number_style, anchor: :start }.fitted_to_figures(@sheet, number, to - from)
  @text(:number, (from, top - @scaled(heights.number_baseline)), number, style)
}

// A note's tick crosses the staff, and a rest's is a stub in the middle of it.
fn Canvas.ticks(edit self, origin: Int, top: Int, placed: PlacedBar) {
  for index, tick in placed.ticks {
    x = origin + tick
    if placed.bar.rhythm.notes[index].is_rest {
      @line("rest", (x, top + @scaled(150)), (x, top + @scaled(250)), 55, :guide)
    } else {
      @line("note", (x, top - @scaled(40)), (x, top + @scaled(440)), 18, :guide)
    }
  }
}

fn Canvas.bar(
  edit self,
  sheet: Sheet,
  origin: Int,
  top: Int,
  line: Line,
  index: Size,
  is_last: Bool,
) {
  placed = line.bars[index]
  bar = placed.bar
  left = origin + placed.left
  notes_end = origin + placed.notes_end
  right = origin + placed.right
  bottom = top + sheet.staff
  centre = (left + right) / 2
  var below = bottom + @scaled(heights.first_row)
  if bar.is_tempo_marked {
    @tempo(left, top - @scaled(heights.tempo_baseline), bar.tempo)
  }

  if bar.signature is some(meter) { @signature(sheet, left, top, meter) }
  if bar.marks.ending is not none { @bracket(left, right, top, bar.marks) }
  if bar.count > 1 {
    (from, to) = (origin + placed.ticks[0], notes_end - @scaled(125))
    @multi_bar_rest(from, to, top)
    @count(origin, (from + to) / 2, top, placed)
  }

  if @is_numbered_below(placed) {
    room = @number_room(sheet, origin, line, index)
    @figures(:number, (centre, below), bar.numbers(), number_style, room)
    below += @scaled(heights.row_pitch)
  } else {
    @number_above(origin, top, placed)
  }

  if bar.count == 1 { @ticks(origin, top, placed) }
  if bar.marks.opens {
    @repeat_sign(
      left + spacing.signature_room(sheet, bar.signature),
      top,
      bottom,
      is_closing: false,
    )
  }

  if bar.marks.closes {
    @repeat_sign(notes_end, top, bottom, is_closing: true)
  } else if is_last {
    @final_bar_line(right, top, bottom)
  } else {
    @line("bar", (right, top), (right, bottom), 16)
  }

  @figures(:width, (centre, below), width_figure(placed), width_style, (left, right))
}

fn Canvas.staff(edit self, sheet: Sheet, top: Int, line: Line, is_last: Bool) {
  origin = sheet.margin + sheet.clef_room
  middle = top + sheet.staff / 2
  @line("clef", (sheet.margin, middle), (origin, middle), 400, :wash)
  for index in 0..line.bars.size {
    @bar(sheet, origin, top, line, index, is_last: is_last and index == line.bars.size - 1)
  }

  if line.courtesy is some(meter) {
    @signature(sheet, origin + line.bars[line.bars.size - 1].right, top, meter)
  }

  for index in 0..5 {
    y = top + sheet.staff * index / 4
    @line("staff", (sheet.margin, y), (origin + line.end, y), 10)
  }
}

// The whole thickness of both lines is inside the staff space that starts at `left`.
fn Canvas.final_bar_line(edit self, left: Int, top: Int, bottom: Int) {
  for (offset, weight) in [(10, 16), (75, 50)] {
    x = left + @scaled(offset)
    @line("final", (x, top), (x, bottom), weight)
  }
}

// The lines and the dots are all inside the two staff spaces that start at `left`.
fn Canvas.repeat_sign(edit self, left: Int, top: Int, bottom: Int, is_closing: Bool) {
  (outer_edge, inward) = if is_closing { (left + 2 * @sheet.space(), -1) } else { (left, 1) }
  for (offset, weight) in [(26, 50), (95, 16)] {
    x = outer_edge + inward * @scaled(offset)
    @line("repeat", (x, top), (x, bottom), weight)
  }

  dots = outer_edge + inward * @scaled(155)
  for y in [top + @scaled(150), top + @scaled(250)] {
    @shapes.push("""
      <circle class="repeat-dot" cx="{mm(dots)}" cy="{mm(y)}" r="{mm(@scaled(24))}" fill="#000"/>

      """)
  }
}

fn Canvas.heading(edit self, sheet: Sheet, index: Size, number: Int) {
  baseline = sheet.margin + @scaled(200)
  centre = sheet.width / 2

  // The page number is at the outer edge.
  outer = (sheet.width - sheet.margin, Anchor.end)
  inner = (sheet.margin, Anchor.start)
  (number_at, player_at) = if number % 2 == 0 { (inner, outer) } else { (outer, inner) }
  @text(:page, (number_at.0, baseline), "{number}", Lettering { size: 200, anchor: number_at.1 })
  beside_number = sheet.inner_width() - @scaled(2 * words_width("{number}") + 200)
  player_style =
    Lettering { size: 200, anchor: player_at.1 }.fitted_to_words(sheet, sheet.player, beside_number)
  @text(:player, (player_at.0, baseline), sheet.player, player_style)

  if index == 0 and not sheet.title.is_empty() {
    style = Lettering { size: 400, anchor: :middle, is_bold: true }.fitted_to_words(
      sheet,
      sheet.title,
      sheet.inner_width(),
    )
    @text(:title, (centre, sheet.margin + @scaled(750)), sheet.title, style)
  }
}

// Draws `pages[index]`.
pub fn draw(sheet: Sheet, pages: [Page], index: Size) -> Text {
  page = pages[index]
  var canvas = Canvas { sheet }
  canvas.heading(sheet, index, page.number)
  page_foot = foot.lay_out(sheet, index, page)

  // The file has a page's notes before its staves if it has jumps, and otherwise after them.
  has_jumps = not page.jumps.is_empty()
  if has_jumps { canvas.labels(page_foot.labels) }
  last_row = page.lines.size - 1
  for row, line in page.lines {
    is_last = index == pages.size - 1 and row == last_row
    canvas.staff(sheet, sheet.staff_top(index, row) - page_foot.lifts[row], line, is_last)
  }

  if not has_jumps { canvas.labels(page_foot.labels) }

  width = mm(sheet.width)
  height = mm(sheet.height)
  svg: Html = """
    <svg xmlns="http://www.w3.org/2000/svg" class="castoff-page" width="{width}mm" height="{height}mm" viewBox="0 0 {width} {height}" font-family="'Times New Roman', 'Liberation Serif', serif" text-rendering="geometricPrecision">
    <rect width="100%" height="100%" fill="#fff"/>
    {canvas.shapes}</svg>

    """
  svg.xml()
}

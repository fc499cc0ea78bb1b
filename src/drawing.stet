// Draws a page as SVG, at full size.
import markup
import ./drawing/figures
import ./drawing/foot
import ./drawing/heights
import ./drawing/lettering { Anchor, Ink, Kind, Label, Lettering, words_width }
import ./drawing/staff { Staff }
import ./notation
import ./part { Tempo }
import ./plan { Page }
import ./rhythm { Meter }
import ./sheet { Sheet, millimetres }
import ./spacing { Line, PlacedBar }

type Canvas { sheet: read Sheet, shapes: List<Html> = [] }

// The picture's unit is the millimetre.
fn mm(distance: Int) -> Text { millimetres(distance) }

fn Canvas.scaled(self, hundredths: Int) -> Int { @sheet.scaled(hundredths) }

fn Canvas.line(
  edit self,
  kind: Str,
  from: (Int, Int),
  to: (Int, Int),
  weight: Int,
  ink: Ink = :black,
) {
  width = mm(@scaled(weight))
  @shapes.push("""
    <line class="{kind}" x1="{mm(from.0)}" y1="{mm(from.1)}" x2="{mm(to.0)}" y2="{mm(to.1)}" stroke="{ink.color}" stroke-width="{width}"/>

    """)
}

fn Canvas.text(edit self, kind: Kind, at: (Int, Int), words: Str, style: Lettering) {
  size = mm(@scaled(style.size))
  weight = if style.is_bold { "bold" } else { "normal" }
  @shapes.push("""
    <text class="{kind.name}" x="{mm(at.0)}" y="{mm(at.1)}" font-size="{size}" font-weight="{weight}" text-anchor="{style.anchor.name}" fill="{style.ink.color}">{words}</text>

    """)
}

fn Canvas.label(edit self, label: Label) { @text(label.kind, label.at, label.words, label.style) }

fn Canvas.labels(edit self, labels: [Label]) {
  for label in labels { @label(label) }
}

fn Canvas.note_head(edit self, at: (Int, Int), is_filled: Bool) {
  fill = if is_filled { "#000" } else { "none" }
  @shapes.push("""
    <ellipse cx="{mm(at.0)}" cy="{mm(at.1)}" rx="{mm(@scaled(42))}" ry="{mm(@scaled(30))}" fill="{fill}" stroke="#000" stroke-width="{mm(@scaled(10))}"/>

    """)
}

// The beat is drawn and not typed, since few fonts have notes.
fn Canvas.tempo(edit self, left: Int, baseline: Int, tempo: Tempo) {
  value = tempo.beat.value
  head = (left + @scaled(45), baseline - @scaled(heights.head_rise))
  stem = head.0 + @scaled(42)
  @note_head(head, is_filled: value.denominator >= 4)
  if value.denominator >= 2 {
    @line("stem", (stem, head.1), (stem, head.1 - @scaled(heights.stem_length)), 10)
  }

  if value is :breve {
    for x in [head.0 - @scaled(55), head.0 + @scaled(55)] {
      @line("stem", (x, head.1 - @scaled(45)), (x, head.1 + @scaled(45)), 10)
    }
  }

  for flag in 0..value.flags {
    y = head.1 - @scaled(heights.stem_length - 5 - 33 * flag)
    @line("flag", (stem, y), (stem + @scaled(55), y + @scaled(55)), 16)
  }

  words = "{".".repeat(tempo.beat.dots)} = {notation.thousandths_text(tempo.per_minute)}"
  x = stem + @scaled(if tempo.beat.dots > 0 { 20 } else { 80 })
  @text(:tempo, (x, baseline), words, Lettering { size: 180, is_bold: true })
}

fn Canvas.signature(edit self, sheet: Sheet, left: Int, top: Int, meter: Meter) {
  x = left + spacing.signature_room(sheet, meter) / 2 + @scaled(20)
  style = Lettering { size: 280, anchor: :middle, is_bold: true }
  @text(:meter, (x, top + @scaled(196)), "{meter.beats}", style)
  @text(:meter, (x, top + @scaled(396)), "{meter.unit}", style)
}

fn Canvas.multi_bar_rest(edit self, from: Int, to: Int, top: Int) {
  middle = top + 2 * @sheet.space()
  @line("multi-rest", (from, middle), (to, middle), 70)
  for x in [from, to] {
    @line("multi-rest", (x, middle - @sheet.space()), (x, middle + @sheet.space()), 16)
  }
}

// Draws one bar's part of an ending's bracket.
fn Canvas.bracket(edit self, staff: Staff, placed: PlacedBar) {
  (bar, marks) = (staff.span_of(placed), placed.bar.marks)
  (y, hook) = (staff.up(heights.bracket_line), staff.up(heights.hook_end))
  is_start = marks.ending != :rest_of_first
  is_closed = marks.closes and marks.ending != :second
  is_end = is_closed or marks.ending == :second
  start = if is_start { bar.from + @scaled(figures.bracket_indent) } else { bar.from }
  end = if is_end { bar.to - @scaled(figures.bracket_end_gap) } else { bar.to }
  @line("bracket", (start, y), (end, y), 12)
  if is_closed { @line("bracket", (end, y), (end, hook), 12) }
  if is_start {
    @line("bracket", (start, y), (start, hook), 12)
    @label(figures.ending(staff, placed))
  }
}

// A note's tick crosses the staff, and a rest's is a stub in the middle of it.
fn Canvas.ticks(edit self, origin: Int, top: Int, placed: PlacedBar) {
  for index, tick in placed.ticks {
    x = origin + tick
    if placed.bar.rhythm.notes[index].is_rest {
      @line("rest", (x, top + @scaled(150)), (x, top + @scaled(250)), 55, :guide)
    } else {
      @line("note", (x, top - @scaled(40)), (x, top + @scaled(440)), 18, :guide)
    }
  }
}

fn Canvas.bar(edit self, staff: Staff, index: Size, is_last: Bool) {
  (sheet, origin, top) = (staff.sheet, staff.x(0), staff.top)
  placed = staff.line.bars[index]
  bar = placed.bar
  left = origin + placed.left
  notes_end = origin + placed.notes_end
  right = origin + placed.right
  bottom = top + sheet.staff
  if bar.is_tempo_marked {
    @tempo(left, top - @scaled(heights.tempo_baseline), bar.tempo)
  }

  if bar.signature is some(meter) { @signature(sheet, left, top, meter) }
  if bar.marks.ending is not none { @bracket(staff, placed) }
  if bar.count > 1 {
    (from, to) = (origin + placed.ticks[0], notes_end - @scaled(125))
    @multi_bar_rest(from, to, top)
    @label(figures.count(staff, placed, (from + to) / 2))
  }

  @label(figures.number(staff, index))
  if bar.count == 1 { @ticks(origin, top, placed) }
  if bar.marks.opens {
    @repeat_sign(
      left + spacing.signature_room(sheet, bar.signature),
      top,
      bottom,
      is_closing: false,
    )
  }

  if bar.marks.closes {
    @repeat_sign(notes_end, top, bottom, is_closing: true)
  } else if is_last {
    @final_bar_line(right, top, bottom)
  } else {
    @line("bar", (right, top), (right, bottom), 16)
  }

  @label(figures.width(staff, placed))
}

fn Canvas.staff(edit self, sheet: Sheet, top: Int, line: Line, is_last: Bool) {
  origin = sheet.margin + sheet.clef_room
  middle = top + sheet.staff / 2
  @line("clef", (sheet.margin, middle), (origin, middle), 400, :wash)
  for index in 0..line.bars.size {
    @bar(Staff { sheet, line, top }, index, is_last: is_last and index == line.bars.size - 1)
  }

  if line.courtesy is some(meter) {
    @signature(sheet, origin + line.bars[line.bars.size - 1].right, top, meter)
  }

  for index in 0..5 {
    y = top + sheet.staff * index / 4
    @line("staff", (sheet.margin, y), (origin + line.end, y), 10)
  }
}

// The whole thickness of both lines is inside the staff space that starts at `left`.
fn Canvas.final_bar_line(edit self, left: Int, top: Int, bottom: Int) {
  for (offset, weight) in [(10, 16), (75, 50)] {
    x = left + @scaled(offset)
    @line("final", (x, top), (x, bottom), weight)
  }
}

// The lines and the dots are all inside the two staff spaces that start at `left`.
fn Canvas.repeat_sign(edit self, left: Int, top: Int, bottom: Int, is_closing: Bool) {
  (outer_edge, inward) = if is_closing { (left + 2 * @sheet.space(), -1) } else { (left, 1) }
  for (offset, weight) in [(26, 50), (95, 16)] {
    x = outer_edge + inward * @scaled(offset)
    @line("repeat", (x, top), (x, bottom), weight)
  }

  dots = outer_edge + inward * @scaled(155)
  for y in [top + @scaled(150), top + @scaled(250)] {
    @shapes.push("""
      <circle class="repeat-dot" cx="{mm(dots)}" cy="{mm(y)}" r="{mm(@scaled(24))}" fill="#000"/>

      """)
  }
}

fn Canvas.heading(edit self, sheet: Sheet, index: Size, number: Int) {
  baseline = sheet.margin + @scaled(200)
  centre = sheet.width / 2

  // The page number is at the outer edge.
  outer = (sheet.width - sheet.margin, Anchor.end)
  inner = (sheet.margin, Anchor.start)
  (number_at, player_at) = if number % 2 == 0 { (inner, outer) } else { (outer, inner) }
  @text(:page, (number_at.0, baseline), "{number}", Lettering { size: 200, anchor: number_at.1 })
  beside_number = sheet.inner_width() - @scaled(2 * words_width("{number}") + 200)
  player_style =
    Lettering { size: 200, anchor: player_at.1 }.fitted_to_words(sheet, sheet.player, beside_number)
  @text(:player, (player_at.0, baseline), sheet.player, player_style)

  if index == 0 and not sheet.title.is_empty() {
    style = Lettering { size: 400, anchor: :middle, is_bold: true }.fitted_to_words(
      sheet,
      sheet.title,
      sheet.inner_width(),
    )
    @text(:title, (centre, sheet.margin + @scaled(750)), sheet.title, style)
  }
}

// Draws `pages[index]`.
pub fn draw(sheet: Sheet, pages: [Page], index: Size) -> Text {
  page = pages[index]
  var canvas = Canvas { sheet }
  canvas.heading(sheet, index, page.number)
  page_foot = foot.lay_out(sheet, index, page)

  // The file has a page's notes before its staves if it has jumps, and otherwise after them.
  has_jumps = not page.jumps.is_empty()
  if has_jumps { canvas.labels(page_foot.labels) }
  last_row = page.lines.size - 1
  for row, line in page.lines {
    is_last = index == pages.size - 1 and row == last_row
    canvas.staff(sheet, sheet.staff_top(index, row) - page_foot.lifts[row], line, is_last)
  }

  if not has_jumps { canvas.labels(page_foot.labels) }

  width = mm(sheet.width)
  height = mm(sheet.height)
  svg: Html = """
    <svg xmlns="http://www.w3.org/2000/svg" class="castoff-page" width="{width}mm" height="{height}mm" viewBox="0 0 {width} {height}" font-family="'Times New Roman', 'Liberation Serif', serif" text-rendering="geometricPrecision">
    <rect width="100%" height="100%" fill="#fff"/>
    {canvas.shapes}</svg>

    """
  svg.xml()
}

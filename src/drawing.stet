// Draws a page as SVG, from its headings, its staves and the notes at its foot.
import ./drawing/canvas { Canvas }
import ./drawing/foot
import ./drawing/lettering { Anchor, Label, Lettering, words_width }
import ./drawing/music
import ./drawing/staff { Staff }
import ./plan { Page }
import ./sheet { Sheet }

// These are in hundredths of a staff space. The baselines are measured from the top margin, and lie
// in the room that Setup.sheet keeps for the running head and the title.
const head_size = 200
const head_baseline = 200
const head_gap = 200
const title_style = Lettering { size: 400, anchor: :middle, is_bold: true }
const title_baseline = 750

// Draws `pages[index]`.
pub fn draw(sheet: Sheet, pages: [Page], index: Size) -> Text {
  page = pages[index]
  page_foot = foot.lay_out(sheet, index, page)
  var canvas = Canvas(sheet)
  draw_running_head(edit canvas, sheet, page.number)
  if index == 0 and not sheet.title.is_empty() { canvas.text(title(sheet)) }

  // The file has a page's notes before its staves if it has jumps, and otherwise after them.
  has_jumps = not page.jumps.is_empty()
  if has_jumps { draw_labels(edit canvas, page_foot.labels) }
  for row, line in page.lines {
    staff = Staff { sheet, line, top: sheet.staff_top(index, row) - page_foot.lifts[row] }
    ends_part = index == pages.size - 1 and row == page.lines.size - 1
    music.draw_staff(edit canvas, staff, ends_part)
  }

  if not has_jumps { draw_labels(edit canvas, page_foot.labels) }
  canvas.svg()
}

fn draw_labels(edit canvas: Canvas, labels: [Label]) {
  for label in labels { canvas.text(label) }
}

// The page number is at the outer edge, and the player's name at the inner one.
fn draw_running_head(edit canvas: Canvas, sheet: Sheet, number: Int) {
  baseline = sheet.margin + sheet.scaled(head_baseline)
  left = ((sheet.margin, baseline), Anchor.start)
  right = ((sheet.width - sheet.margin, baseline), Anchor.end)
  (outer, inner) = if number % 2 == 0 { (left, right) } else { (right, left) }
  page_style = Lettering { size: head_size, anchor: outer.1 }
  canvas.text(Label { kind: :page, at: outer.0, words: "{number}", style: page_style })

  taken = sheet.scaled(words_width("{number}") * head_size / 100 + head_gap)
  style = Lettering { size: head_size, anchor: inner.1 }.fitted_to_words(
    sheet,
    sheet.player,
    sheet.inner_width() - taken,
  )
  canvas.text(Label { kind: :player, at: inner.0, words: sheet.player, style })
}

fn title(sheet: Sheet) -> Label {
  Label {
    kind: :title,
    at: (sheet.width / 2, sheet.margin + sheet.scaled(title_baseline)),
    words: sheet.title,
    style: title_style.fitted_to_words(sheet, sheet.title, sheet.inner_width()),
  }
}

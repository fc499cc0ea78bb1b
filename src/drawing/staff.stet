// A line of the plan, at its place on the page.
import ../sheet { Sheet }
import ../spacing { Line, PlacedBar }

// `top` is the staff's top line.
pub data Staff { sheet: read Sheet, line: read Line, top: Int }

// Some of the page's width, in micrometres from its left edge.
pub data Span { from: Int, to: Int }

pub fn Span.width(self) -> Int { @to - @from }

pub fn Span.middle(self) -> Int { (@from + @to) / 2 }

// Where a position in the line is on the page.
pub fn Staff.x(self, position: Int) -> Int { @sheet.margin + @sheet.clef_room + position }

pub fn Staff.span_of(self, placed: PlacedBar) -> Span {
  Span { from: @x(placed.left), to: @x(placed.right) }
}

pub fn Staff.bottom(self) -> Int { @top + @sheet.staff }

// These two are so many hundredths of a staff space from the top line.
pub fn Staff.up(self, hundredths: Int) -> Int { @top - @sheet.scaled(hundredths) }

pub fn Staff.down(self, hundredths: Int) -> Int { @top + @sheet.scaled(hundredths) }

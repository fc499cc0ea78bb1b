// Writes shapes as SVG, at full size. Points are in micrometres, and the thickness of a line and
// the radius of a dot are in hundredths of a staff space. `kind` is a shape's class.
import markup
import ./lettering { Ink, Label }
import ../sheet { Sheet, millimetres }

pub type Canvas { sheet: read Sheet, shapes: List<Html> = [] }

pub fn Canvas.new(sheet: Sheet) -> Canvas { Canvas { sheet } }

// The picture's unit is the millimetre.
fn mm(distance: Int) -> Text { millimetres(distance) }

fn Canvas.scaled_mm(self, hundredths: Int) -> Text { mm(@sheet.scaled(hundredths)) }

pub fn Canvas.line(
  edit self,
  kind: Str,
  from: (Int, Int),
  to: (Int, Int),
  weight: Int,
  ink: Ink = :black,
) {
  @shapes.push("""
    <line class="{kind}" x1="{mm(from.0)}" y1="{mm(from.1)}" x2="{mm(to.0)}" y2="{mm(to.1)}" stroke="{ink.color}" stroke-width="{@scaled_mm(weight)}"/>

    """)
}

pub fn Canvas.text(edit self, label: Label) {
  (at, style) = (label.at, label.style)
  weight = if style.is_bold { "bold" } else { "normal" }
  @shapes.push("""
    <text class="{label.kind.name}" x="{mm(at.0)}" y="{mm(at.1)}" font-size="{@scaled_mm(style.size)}" font-weight="{weight}" text-anchor="{style.anchor.name}" fill="{style.ink.color}">{label.words}</text>

    """)
}

pub fn Canvas.oval(edit self, at: (Int, Int), radii: (Int, Int), weight: Int, is_filled: Bool) {
  fill = if is_filled { "#000" } else { "none" }
  @shapes.push("""
    <ellipse cx="{mm(at.0)}" cy="{mm(at.1)}" rx="{@scaled_mm(radii.0)}" ry="{@scaled_mm(radii.1)}" fill="{fill}" stroke="#000" stroke-width="{@scaled_mm(weight)}"/>

    """)
}

pub fn Canvas.dot(edit self, kind: Str, at: (Int, Int), radius: Int) {
  @shapes.push("""
    <circle class="{kind}" cx="{mm(at.0)}" cy="{mm(at.1)}" r="{@scaled_mm(radius)}" fill="#000"/>

    """)
}

// The whole page, with the shapes in the order that they were drawn.
pub fn Canvas.svg(self) -> Text {
  width = mm(@sheet.width)
  height = mm(@sheet.height)
  svg: Html = """
    <svg xmlns="http://www.w3.org/2000/svg" class="castoff-page" width="{width}mm" height="{height}mm" viewBox="0 0 {width} {height}" font-family="'Times New Roman', 'Liberation Serif', serif" text-rendering="geometricPrecision">
    <rect width="100%" height="100%" fill="#fff"/>
    {@shapes}</svg>

    """
  svg.xml()
}

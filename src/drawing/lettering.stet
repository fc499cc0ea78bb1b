// Measures text as it's set in Times, and makes it smaller where it doesn't fit.
import ../sheet { Sheet }

// Guides that won't be on the finished page are in pale blue, like an engraver's pencil.
pub table Ink | color: Str {
  black       | "#000"
  wash        | "#eaf3fa"
  guide       | "#9cc7e8"
  figure      | "#4f8fc0"
  alarm       | "#c8102e"
}

pub type Anchor = start | middle | end

// Sizes are in hundredths of a staff space.
pub data Lettering { size: Int, anchor: Anchor = :start, ink: Ink = :black, is_bold: Bool = false }

// What some text is for. Its name is its class in the SVG.
pub type Kind =
  | page
  | player
  | title
  | tempo
  | meter
  | ending
  | count
  | number
  | width
  | jump
  | turn

// Text that has its place on the page.
pub data Label { kind: Kind, at: (Int, Int), words: Text, style: Lettering }

pub const number_style = Lettering { size: 130, anchor: :middle }

// How far letters reach above and below their baseline. These and the widths that follow are in
// hundredths of the letters' size.
pub const ascent = 68
pub const descent = 22

table figure_width(figure: u8) -> Int {
  '.'  => 25
  '-'  => 34
  else => 50
}

pub fn figures_width(figures: Str) -> Int { figures.bytes.sum(figure => figure_width(figure)) }

// Figures are measured exactly, but this is only the most that a letter takes.
table letter_width(letter: Char) -> Int {
  'M' or 'W' or 'm' or '&' or '@' or '%' => 100
  'A'..='Z' or 'w'                       => 80
  ' '..='~'                              => 60
  else                                   => 115
}

pub fn words_width(words: Str) -> Int { words.char_list().sum(letter => letter_width(letter)) }

// The micrometres that these figures take.
pub fn Lettering.measure(self, sheet: Sheet, figures: Str) -> Int {
  sheet.scaled((figures_width(figures) * @size).ceil_div(100))
}

// The one rule for shrinking text. `extent` is what the text takes when its size is one staff
// space, in the same unit as `room`.
pub fn Lettering.fitted(self, extent: Int, room: Int) -> Lettering {
  if extent == 0 { return self }
  Lettering { ..self, size: (room * 100 / extent).clamp(0, @size) }
}

// Here and for words, `room` is in micrometres.
pub fn Lettering.fitted_to_figures(self, sheet: Sheet, figures: Str, room: Int) -> Lettering {
  @fitted(sheet.scaled(figures_width(figures)), room)
}

pub fn Lettering.fitted_to_words(self, sheet: Sheet, words: Str, room: Int) -> Lettering {
  @fitted(words_width(words) * sheet.space(), room * 100)
}

// The paper, the staff size and the rest of a part's setup, and where they put the staves.
// Every distance is in micrometres.
import ./notation { Mistake, read_thousandths, thousandths_text }

pub type Distance = Int where 0 <= it <= 2_000_000
pub type Percentage = Int where 0 <= it <= 100

table Paper | width: Distance | height: Distance {
  a3        | 297_000         | 420_000
  a4        | 210_000         | 297_000
  a5        | 148_000         | 210_000
  b4        | 250_000         | 353_000
  letter    | 215_900         | 279_400
  concert   | 228_600         | 304_800
}

// The side that the music starts on, or `single` if the player sees one page at a time.
pub type Opening = right | left | single

// The settings that a part gives. Those that are none follow from the staff size.
pub type Setup {
  title: Text = "",
  player: Text = "",
  width: Distance = Paper.a4.width,
  height: Distance = Paper.a4.height,
  staff: Distance = 7000,
  margin: Distance = 15_000,
  clef_room: Distance? = none,
  min_spacing: Distance? = none,
  tightest: Percentage = 50,
  staves: Int? = none,
  turn_time: Duration = 3s,
  opening: Opening = :right,
}
  claim @staff >= 2000
  claim @turn_time >= 0s

pub type Key =
  | title
  | player
  | paper
  | staff
  | margin
  | clef
  | spacing
  | tightest
  | staves
  | turn
  | opening

pub fn Setup.new() -> Setup { Setup {} }

pub fn Setup.set(edit self, key: Key, value: Str) {
  match key {
    :title => @title = value
    :player => @player = value
    :paper => {
      (width, height) = read_paper(value.lower_ascii())
      @width = width
      @height = height
    }
    :staff => @staff = read_amount(value, "mm", 2000, 50_000)
    :margin => @margin = read_amount(value, "mm", 0, 1_000_000)
    :clef => @clef_room = read_amount(value, "mm", 0, 1_000_000)
    :spacing => @min_spacing = read_amount(value, "mm", 500, 100_000)
    :tightest => @tightest = read_percentage(value)
    :turn => @turn_time = Duration.from_ms(read_amount(value, "s", 0, 600_000))
    :staves => {
      if value.parse_digits(10) is some(count) and count >= 1 {
        @staves = count
      } else {
        fail Mistake { message: "expected a number of staves, but found '{value}'" }
      }
    }
    :opening => {
      @opening = Opening.from_name(value)
        else fail Mistake { message: "expected right, left or single, but found '{value}'" }
    }
  }
}

// Reads `6.5` or `6.5 mm` as thousandths of the unit.
fn read_amount(value: Str, unit: Str, low: Distance, high: Distance) -> Distance {
  if read_thousandths(value.trim_suffix(unit).trim()) is some(amount) and low <= amount <= high {
    return amount
  }

  range = "{thousandths_text(low)} to {thousandths_text(high)} {unit}"
  fail Mistake { message: "expected {range}, but found '{value}'" }
}

// Reads `25` or `25%`.
fn read_percentage(value: Str) -> Percentage {
  if value.trim_suffix("%").trim().parse_digits(10) is some(number) and number <= 100 {
    return number
  }

  fail Mistake { message: "expected a whole number from 0 to 100, but found '{value}'" }
}

fn read_paper(value: Str) -> (Distance, Distance) {
  if Paper.from_name(value.trim_suffix("landscape").trim()) is some(paper) {
    if value.ends_with("landscape") { return (paper.height, paper.width) }
    return (paper.width, paper.height)
  }

  (width, some(height)) = value.cut('x') else {
    names = Paper.all.map(paper => paper.name).join(", ")
    fail Mistake { message: "expected {names} or a size such as 235x310, but found '{value}'" }
  }

  (read_amount(width, "mm", 1000, 2_000_000), read_amount(height, "mm", 1000, 2_000_000))
}

// Each staff's share of the page starts this many staff spaces above its top line.
pub const spaces_above_staff = 5

// Where a page's staves go. `top` is the first staff's top line.
pub data Ruling { staves: Int, top: Int, pitch: Int } where staves >= 1

// The staves have more than a staff's height between them, and lie between the margins.
spec fn is_on_paper(ruling: Ruling, staff: Int, margin: Int, height: Int) -> Bool {
  last_top = ruling.top + (ruling.staves - 1) * ruling.pitch
  margin <= ruling.top and ruling.pitch > 2 * staff and last_top + staff <= height - margin
}

pub type Sheet {
  pub readonly title: Text,
  pub readonly player: Text,
  pub readonly width: Distance,
  pub readonly height: Distance,
  pub readonly margin: Distance,
  pub readonly staff: Distance,
  pub readonly clef_room: Distance,  // This is left empty on each line, for the clef and the key.
  pub readonly min_spacing: Distance,
  pub readonly tightest: Percentage,  // Bars on one line keep this much of their natural share.
  pub readonly turn_time: Duration,
  pub readonly opening: Opening,
  pub readonly first_ruling: Ruling,
  pub readonly ruling: Ruling,
}
  claim is_on_paper(@first_ruling, @staff, @margin, @height)
  claim is_on_paper(@ruling, @staff, @margin, @height)
  claim @turn_time >= 0s

pub fn Setup.sheet(self) -> Sheet {
  claim if succeeds and @staves is some(most) {
    result.ruling.staves == most and result.first_ruling.staves <= most
  }

  // A title takes one staff's place, and only if the staves would otherwise have less than 12
  // spaces each. It has 7 of its own, and the running head and the note about the turn have 6.
  claim if succeeds {
    staves = result.ruling.staves
    has_room = @title.is_empty() or (13 + 12 * staves) * (@staff / 4) <= @height - 2 * @margin
    result.first_ruling.staves == if has_room or staves == 1 { staves } else { staves - 1 }
  }

  space = @staff / 4
  clef_room = @clef_room else (7 * space)
  if @width - 2 * @margin <= clef_room {
    fail Mistake { message: "the margins and the clef leave no room across the paper" }
  }

  // The running head and the note about the turn each take 3 spaces inside the margins.
  top = @margin + 3 * space
  bottom = @height - @margin - 3 * space
  first_top = if @title.is_empty() { top } else { top + 7 * space }
  closest_pitch = 10 * space
  usual_pitch = 12 * space
  if bottom - first_top < closest_pitch {
    fail Mistake { message: "the margins leave no room for a staff down the paper" }
  }

  most = (bottom - top) / closest_pitch
  staves = @staves else max((bottom - top) / usual_pitch, 1)
  if staves > most {
    fail Mistake { message: "{staves} staves don't fit on this paper, which has room for {most}" }
  }

  has_full_count = @title.is_empty() or bottom - first_top >= staves * usual_pitch
  first_staves = if has_full_count { staves } else { max(staves - 1, 1) }
  above_staff = spaces_above_staff * space
  Sheet {
    title: @title,
    player: @player,
    width: @width,
    height: @height,
    margin: @margin,
    staff: @staff,
    clef_room,
    min_spacing: @min_spacing else (space * 8 / 5),
    tightest: @tightest,
    turn_time: @turn_time,
    opening: @opening,
    first_ruling: Ruling {
      staves: first_staves,
      top: first_top + above_staff,
      pitch: (bottom - first_top) / first_staves,
    },
    ruling: Ruling { staves, top: top + above_staff, pitch: (bottom - top) / staves },
  }
}

// The distance between two lines of a staff.
pub fn Sheet.space(self) -> Distance { @staff / 4 }

// Converts hundredths of a staff space to micrometres.
pub fn Sheet.scaled(self, hundredths: Int) -> Int { @space() * hundredths / 100 }

// Converts micrometres to hundredths of a staff space.
pub fn Sheet.in_hundredths(self, distance: Int) -> Int { distance * 100 / @space() }

// The distance between the margins.
pub fn Sheet.inner_width(self) -> Int { @width - 2 * @margin }

// The room for bars on each line.
pub fn Sheet.line_width(self) -> Int { @inner_width() - @clef_room }

// Pages are indexed from 0.
pub spec fn staves_on(sheet: Sheet, page: Int) -> Int {
  if page == 0 { sheet.first_ruling.staves } else { sheet.ruling.staves }
}

pub fn Sheet.ruling_of(self, page: Size) -> Ruling {
  claim result.staves == staves_on(self, page)

  if page == 0 { @first_ruling } else { @ruling }
}

// Where a staff's top line goes. Rows are indexed from 0.
pub fn Sheet.staff_top(self, page: Size, row: Size) -> Int {
  require row < @ruling_of(page).staves
  claim @margin <= result and result + @staff <= @height - @margin

  ruling = @ruling_of(page)
  ruling.top + row * ruling.pitch
}

// As in a book, left-hand pages have even numbers.
pub fn Sheet.page_number(self, page: Size) -> Int {
  page + if @opening is :left { 2 } else { 1 }
}

// Whether the player has to turn to get from this page to the next. Sides alternate from the one
// that the music opens on, and she can already see the page that follows a left-hand one.
pub spec fn needs_turn(opening: Opening, page: Int) -> Bool {
  match opening {
    :right => page % 2 == 0
    :left => page % 2 == 1
    :single => true
  }
}

pub fn Sheet.turns_after(self, page: Size) -> Bool {
  claim result == needs_turn(@opening, page)

  @opening is :single or @page_number(page) % 2 == 1
}

pub fn millimetres(distance: Int) -> Text { thousandths_text(distance) }

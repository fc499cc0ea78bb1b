// Makes the parts and the plans that tests look at.
import ./model { Sample, music_of }
import ../part { Part, read_part }
import ../plan { Page }
import ../sheet { Key, Setup, Sheet }
import ../spacing { Line, PlacedBar, set_line }
import ../turns { Turn }

// With this, a quarter lasts a second.
pub const common_time = "meter 4/4\ntempo 4 = 60\n"

// Five lines of setup that make widths easy to work out. A line has all but 20 mm of the paper, a
// staff space is 2 mm, and a note needs 4 mm.
pub fn round_setup(paper: Str) -> Text { "paper {paper}\nmargin 10\nclef 0\nstaff 8\nspacing 4\n" }

// Each line has room for one bar.
pub const one_bar_lines: Text = round_setup("60x100") + "tightest 100\n"

pub fn part_of(text: Str) -> Part { read_part(common_time + text) }

pub fn pages_of(text: Str) -> List<Page> { plan.cast_off(part_of(text)) }

// Pages of one line each. The music starts on line 10 of the text.
pub fn one_line_pages(width: Str, tightest: Str, music: Str) -> List<Page> {
  pages_of(round_setup("{width}x100") + "staves 1\ntightest {tightest}\n{music}")
}

// The number of each page's last bar.
pub fn page_ends(pages: [Page]) -> List<Int> { pages.map(page => page.last_bar_number()) }

pub fn turns_of(pages: [Page]) -> List<Turn> { pages.filter_map(page => page.turn) }

// A line has 80 mm, and a first bar of sixteenths takes 79.5 mm of it.
pub const narrow: Text = round_setup("100x100") + "meter 9/8\ntempo 4. = 60"

pub const three_four = "meter 3/4\ntempo 4 = 60\n"

pub fn refusals(text: Str) -> List<Text> {
  _ = read_part(text) catch refusal { return refusal.messages }
  []
}

pub fn numbers_of(music: Str) -> List<Text> {
  read_part(three_four + music).bars.map(bar => bar.numbers())
}

// Each bar's number, with its signs and its ending.
pub fn signs_of(music: Str) -> Text {
  read_part(three_four + music).bars
    .map(bar => {
      opening = if bar.marks.opens { "|:" } else { "" }
      ending = bar.marks.ending.map(kind => "({kind.name})") else ""
      "{opening}{bar.numbers()}{ending}{if bar.marks.closes { ":|" } else { "" }}"
    })
    .join(" ")
}

pub fn sheet_with(settings: [(Key, Str)]) -> Sheet {
  var setup = Setup()
  for (key, value) in settings { setup.set(key, value) }
  setup.sheet()
}

pub fn line_of(text: Str, to: Size) -> Line {
  music = part_of(text)
  set_line(music.sheet, music.bars, 0, to)
}

pub fn rooms(placed: PlacedBar) -> List<Int> {
  edges = placed.ticks + [placed.right]
  List.filled_by(placed.ticks.size, i => edges[i + 1] - edges[i])
}

pub fn small_pages(samples: [Sample], setup: Str) -> List<Page> {
  pages_of("paper 120x90\n{setup}\n{music_of(samples)}")
}

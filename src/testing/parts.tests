// Makes the parts and the plans that tests look at.
import ../part { Part, read_part }
import ../plan { Page }
import ../turns { Turn }

// With this, a quarter lasts a second.
pub const common_time = "meter 4/4\ntempo 4 = 60\n"

// Five lines of setup that make widths easy to work out. A line has all but 20 mm of the paper, a
// staff space is 2 mm, and a note needs 4 mm.
pub fn round_setup(paper: Str) -> Text { "paper {paper}\nmargin 10\nclef 0\nstaff 8\nspacing 4\n" }

// Each line has room for one bar.
pub const one_bar_lines: Text = round_setup("60x100") + "tightest 100\n"

pub fn part_of(text: Str) -> Part { read_part(common_time + text) }

pub fn pages_of(text: Str) -> List<Page> { plan.cast_off(part_of(text)) }

// Pages of one line each. The music starts on line 10 of the text.
pub fn one_line_pages(width: Str, tightest: Str, music: Str) -> List<Page> {
  pages_of(round_setup("{width}x100") + "staves 1\ntightest {tightest}\n{music}")
}

// The number of each page's last bar.
pub fn page_ends(pages: [Page]) -> List<Int> { pages.map(page => page.last_bar_number()) }

pub fn turns_of(pages: [Page]) -> List<Turn> { pages.filter_map(page => page.turn) }

// How the title and the player's name are read, given room and drawn.
import random
import server/scenarios { CommandResult, run_command }
import ../main { run_with_one_bar_lines, with_tool }
import ../part { read_part }
import ../sheet
import ../testing/parts { narrow, page_ends, pages_of, sheet_with, three_four, turns_of }
import ../testing/svg { drawn, extent, foot, measured, shapes, words }
import ../turns { Turn }

// --- Reading ---

test "a title keeps its sharps" {
  title = "Trio in C# minor # draft"
  expect read_part("title {title}\n{three_four}R").sheet.title == title
}

test "a heading keeps a word that starts with #" {
  sheet = read_part("title Sonata #2\nplayer Horn #3\n{three_four}R").sheet
  expect sheet.title == "Sonata #2" and sheet.player == "Horn #3"
  expect read_part("title #2\n{three_four}R").sheet.title == "#2"
}

table Scrap | text: Str {
  word      | "Trio"
  hash      | "#"
  space     | " "
  tab       | "\t"
  bar_line  | "|"
  note      | "4"
  setting   | "title"
  accented  | "Flöte"
}

test "a heading is all that follows its word, which on another line could be a comment" (
  scraps: List<Scrap>,
  is_indented: Bool,
) {
  words = scraps.map(scrap => scrap.text).join("")
  indent = if is_indented { " \t" } else { "" }
  headings = "{indent}title {words}\n{indent}player\t{words}\n"
  comments = "{indent}#title {words}\n{indent}staff 6 #{words}\n{three_four}R #{words}"
  music = read_part(headings + comments)
  heading = words.replace("\t", " ")
  expect music.sheet.title == heading.trim() and music.sheet.player == heading.trim()
  expect music.sheet.staff == 6000 and music.bars.size == 1
}

// --- The staves under a title ---

test "the default is twelve 7 mm staves on A4, and a title takes the place of one" {
  sheet = sheet_with([(:title, "Trio")])
  expect sheet.ruling.staves == 12 and sheet.first_ruling.staves == 11
  expect sheet.min_spacing == 2800 and sheet.line_width() == 167_750
  expect sheet_with([]).first_ruling == sheet.ruling
}

test "a title that starts with # takes its room on the first page" {
  expect page_ends(pages_of("title #2\n{narrow}\n16*18 | R # there's room for both")) == [2]
  pages = pages_of("title #2\n{narrow}\npaper 100x90\n16*18 | R # there's room for one staff")
  expect page_ends(pages) == [1, 2]
  expect turns_of(pages) == [Turn { available: 3s, verdict: :at_once }]
}

test "a title costs no staff if there's room for both" with scenarios {
  with_tool(() => {
    stdout = """
      Page 1: bars 1-42
        line  1: bars 1-4
        line  2: bars 5-9
        line  3: bars 10-14
        line  4: bars 15-19
        line  5: bars 20-24
        line  6: bars 25-29
        line  7: bars 30-34
        line  8: bars 35-42
        Turn: 8 s of rest
      Page 2: bars 43-62
        line  1: bars 43-46
        line  2: bars 47-50
        line  3: bars 51-54
        line  4: bars 55-58
        line  5: bars 59-62
      2 pages, 1 turn, 0 hurried

      """
    setup = "{each("title Sonata\n", "")}staves 8\nmeter 4/4\ntempo 4 = 120\n"
    music = "8*8\n".repeat(38) + "R*4\n" + "8*8\n".repeat(20)
    expect run_command("-", input: setup + music) == CommandResult { stdout }
  })
}

test "exactly twelve spaces for each staff are enough under a title" with scenarios {
  with_tool(() => {
    music = "1 | 4 r4 r2 | 1"
    stdout = """
      Page 1: bars 1-2
        line  1: bar 1
        line  2: bar 2
        Turn: 3 s of rest
      Page 2: bar 3
        line  1: bar 3
      2 pages, 1 turn, 0 hurried

      """
    expect run_with_one_bar_lines("title #2\npaper 60x94\nstaves 2", music)
      == CommandResult { stdout }

    with_one_less = """
      Page 1: bar 1
        line  1: bar 1
        HURRIED TURN: 0 s available, 3 s needed
      Page 2: bars 2-3
        line  1: bar 2
        line  2: bar 3
      2 pages, 1 turn, 1 hurried

      """
    expect run_with_one_bar_lines("title #2\npaper 60x93.9\nstaves 2", music) == CommandResult {
      stdout: with_one_less,
      stderr: "castoff: page 1, after bar 1: HURRIED TURN: 0 s available, 3 s needed\n",
    }
  })
}

// --- On the page ---

test "the page shows the whole headings" {
  svg = drawn("title Sonata #2\nplayer Horn #3\n1")[0]
  expect words(svg, "title") == ["Sonata #2"] and words(svg, "player") == ["Horn #3"]
}

test "a title can't break the picture" {
  expect words(drawn("title <b> & \u{1}\n1")[0], "title") == ["&lt;b&gt; &amp; \u{fffd}"]
}

test "a title in capitals stays between the margins" {
  (left, right) = extent(drawn("paper A5\ntitle KAMMERSYMPHONIE NUMMER ZWEI\n1")[0], "title")
  expect 15_000 <= left and right <= 133_000
}

test "a long player's name stops short of the page number" {
  player = "Klarinette 2 in B und A (auch Bassklarinette in B und Kleine Klarinette in Es)"
  svg = drawn("paper A5\nplayer {player}\n1")[0]
  expect extent(svg, "player").1 < extent(svg, "page").0
}

test "headings and a turn's flag keep to their room on any page" (seed: u32) {
  var rng = random.new(seed)
  [title, player] = List.filled_by(2, _ => {
    letters = measured[1 + rng.below(measured.size - 1)].0.char_list()
    List.filled_by(1 + rng.below(120), _ => "{letters[rng.below(letters.size)]}").join("")
  }) else panic("two were made")

  // The paper has from nothing to three spaces to spare below its staves.
  space = 1 + rng.below(3)
  margin = rng.below(16)
  staves = 2 + rng.below(3)
  width = 2 * margin + 50 * space
  height = 2 * margin + (6 + 10 * staves + rng.below(4)) * space
  setup = "paper {width}x{height}\nmargin {margin}\nstaff {4 * space}\nstaves {staves}"
  pages = drawn("{setup}\nopening single\ntitle {title}\nplayer {player}\n" + "16*16\n".repeat(9))
  for index, svg in pages[..2] {
    for kind in ["title", "player", "page", "turn"] {
      if kind == "title" and index > 0 { continue }
      (left, right) = extent(svg, kind)
      expect 1000 * margin <= left and right <= 1000 * (width - margin)
      expect foot(shapes(svg, kind)[0]) <= 1000 * (height - margin)
    }

    (first, second) = if index == 0 { ("player", "page") } else { ("page", "player") }
    expect extent(svg, first).1 < extent(svg, second).0
  }
}

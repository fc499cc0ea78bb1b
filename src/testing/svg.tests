// Draws pages and reads them back. It measures their text by itself, and not as the program does.
import ./parts { part_of }
import ../drawing { draw }
import ../notation
import ../plan

// --- Shapes ---

pub fn drawn(text: Str) -> List<Text> {
  music = part_of(text)
  pages = plan.cast_off(music)
  List.filled_by(pages.size, index => draw(music.sheet, pages, index))
}

pub fn shapes(svg: Str, kind: Str) -> List<Text> {
  svg.lines().filter(line => line.contains("class=\"{kind}\"")).map(line => "{line}")
}

pub fn words(svg: Str, kind: Str) -> List<Text> {
  shapes(svg, kind).map(shape => "{(shape.cut('>').1 else "").cut('<').0}")
}

pub fn position(shape: Str, name: Str) -> Int {
  value = shape.cut_text(" {name}=\"").1 else panic("no {name} in {shape}")
  notation.read_thousandths(value.cut('"').0) else panic("{name} isn't a position")
}

// --- Where the ink is ---

// Letters in Liberation Serif, which has the widths of Times, by the widest in each row as a
// browser measured it, in thousandths of the size.
pub const measured: List<(Text, Int)> = [
  (" ,.", 250),
  ("il:-()fjt", 333),
  ("Iscerz", 444),
  ("0123456789Jagovxyäö", 500),
  ("Sbdhknpquü", 556),
  ("=", 570),
  ("FPBELTZ", 667),
  ("ACDNRUVXYw", 722),
  ("GHKOQÖ", 778),
  ("m", 833),
  ("M", 944),
  ("W交", 1000),
  ("Ю", 1126),
]

// Where the first words of this kind start and end across the page.
pub fn extent(svg: Str, kind: Str) -> (Int, Int) {
  shape = shapes(svg, kind)[0]
  thousandths = words(svg, kind)[0].char_list().sum(letter => {
    measured.first_where(row => row.0.contains("{letter}"))?.1 else panic("not measured")
  })

  width = thousandths * position(shape, "font-size") / 1000
  x = position(shape, "x")
  if shape.contains(`text-anchor="start"`) { return (x, x + width) }
  if shape.contains(`text-anchor="end"`) { return (x - width, x) }
  (x - width / 2, x + width / 2)
}

// The tails of letters such as g reach 0.22 of their size below the line.
pub fn foot(shape: Str) -> Int {
  position(shape, "y") + position(shape, "font-size") * 22 / 100
}

// The edges of some ink.
pub data Box { kind: Text, left: Int, right: Int, top: Int, bottom: Int }

fn Box.meets(self, other: Box) -> Bool {
  @left < other.right and other.left < @right and @top < other.bottom and other.top < @bottom
}

// Letters reach 0.68 of their size above the line, and only some go below it.
pub fn word_boxes(svg: Str, kind: Str) -> List<Box> {
  shapes(svg, kind).map(shape => {
    (left, right) = extent(shape, kind)
    baseline = position(shape, "y")
    has_tails = words(shape, kind)[0].char_list().any(letter => letter is 'g' | 'p' | 'y' | ',')
    top = baseline - position(shape, "font-size") * 68 / 100
    Box { kind, left, right, top, bottom: if has_tails { foot(shape) } else { baseline } }
  })
}

fn line_boxes(svg: Str, kind: Str) -> List<Box> {
  shapes(svg, kind).map(shape => {
    half = position(shape, "stroke-width") / 2
    (x1, x2) = (position(shape, "x1"), position(shape, "x2"))
    (y1, y2) = (position(shape, "y1"), position(shape, "y2"))
    (across, down) = if x1 == x2 { (half, 0) } else { (0, half) }
    Box {
      kind,
      left: x1 - across,
      right: x2 + across,
      top: min(y1, y2) - down,
      bottom: max(y1, y2) + down,
    }
  })
}

// What's drawn of these kinds is inside margins of 10 mm, and clear of all the other words.
pub fn expect_clear(svg: Str, width: Int, height: Int, kinds: [Str]) {
  word_kinds = [
    "ending", "jump", "turn", "number", "count", "width", "tempo", "meter", "page", "title",
  ]
  all_words = word_kinds.flat_map(kind => word_boxes(svg, kind))
  for index, box in all_words + line_boxes(svg, "bracket") + line_boxes(svg, "repeat") {
    if not kinds.has(box.kind) { continue }
    expect 10_000 <= box.left and box.right <= 1000 * width - 10_000
    expect 10_000 <= box.top and box.bottom <= 1000 * height - 10_000
    for other_index, other in all_words { expect index == other_index or not box.meets(other) }
  }
}

// --- What the player reads ---

// Where the brackets' long lines start and end, and where their hooks are.
pub fn brackets(svg: Str) -> (List<(Int, Int)>, List<Int>) {
  lines = shapes(svg, "bracket").map(line => (position(line, "x1"), position(line, "x2")))
  (
    lines.filter(line => line.0 != line.1),
    lines.filter(line => line.0 == line.1).map(line => line.0),
  )
}

// What's drawn at the start of a bar, and after it if it ends a line.
pub data Signs { meter: List<Text> = [], tempo: List<Text> = [], line_end: List<Text>? = none }

// A bar's width is drawn last, and a line's staff after its bars.
pub fn signs_by_bar(pages: [Text]) -> List<Signs> {
  var bars = List<Signs>(), next = Signs {}
  for shape in pages.flat_map(svg => svg.lines()) {
    next.meter.append(words(shape, "meter"))
    next.tempo.append(words(shape, "tempo"))
    if shape.contains(`class="width"`) { bars.push(replace(edit next, Signs {})) }
    if shape.contains(`class="staff"`)
        and edit bars.last() is some(last)
        and last.line_end is none {
      last.line_end = replace(edit next.meter, [])
    }
  }

  bars
}

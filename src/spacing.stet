// Shares out a line's width. Every note gets the minimum spacing, and what's left over goes to the
// notes by their weights, which grow with their lengths.
part proofs/spacing

import ./part { Bar }
import ./rhythm { Length, Meter, Note }
import ./sheet { Distance, Sheet }

// A last line is left short if filling it would stretch the weights more than this many times.
pub const ragged_above = 3

// What some bars ask of a line. They can't be set in less than `least`, and they look best in
// `least + weight`.
pub data Demand { least: Int = 0, weight: Int = 0 }

pub fn Demand.plus(self, other: Demand) -> Demand {
  Demand { least: @least + other.least, weight: @weight + other.weight }
}

// Powers of a length are counted in these parts of one. Floats could round a longer note down and a
// shorter one up.
const unit = 1 << 24

type Quarters = Int where 1 <= it <= 4 * 999 * unit

fn in_quarters(length: Length) -> Quarters {
  proved require length.is_within_a_bar()
  claim (result - 1) * length.denominator
    < 4 * unit * length.numerator
    <= result * length.denominator

  Int((i128(length.numerator) * 4 * unit - 1) / length.denominator) + 1
}

fn square_root(parts: Quarters) -> Int { (parts * unit).isqrt() }

// The extra room that a note gets when it's neither squeezed nor stretched, which is 1.2 times the
// minimum for a quarter and grows with the length to the power of 3/4. With the default minimum
// this gives the traditional 3.5 staff spaces to a quarter, about 5 to a half and 7 to a whole
// note.
fn note_weight(min_spacing: Distance, quarters: Quarters) -> Size {
  root = square_root(quarters)
  power = root * square_root(root) / unit
  (6 * min_spacing * power).ceil_div(5 * unit)
}

// A multi-bar rest is wider than one bar's rest, the more so the longer it is.
fn count_weight(sheet: Sheet, bar: Bar) -> Size {
  if bar.count == 1 { return 0 }
  (F64(sheet.space()) * (6.0 + F64(bar.count).log2())).ceil().to_int_clamped(0, 1 << 32)
}

fn weight(sheet: Sheet, bar: Bar, note: Note) -> Size {
  proved require note.length.is_within_a_bar()

  note_weight(sheet.min_spacing, in_quarters(note.length)) + count_weight(sheet, bar)
}

pub fn signature_room(sheet: Sheet, signature: Meter?) -> Size {
  meter = signature else return 0
  digits = "{max(meter.beats, meter.unit)}".size
  sheet.space() * (2 + 3 * digits) / 2
}

// A repeat sign takes two staff spaces.
fn sign_room(sheet: Sheet, has_sign: Bool) -> Size {
  if has_sign { 2 * sheet.space() } else { 0 }
}

// The room between a bar line and the first note.
fn lead(sheet: Sheet, bar: Bar) -> Size {
  sheet.space() * 5 / 4 + signature_room(sheet, bar.signature) + sign_room(sheet, bar.marks.opens)
}

// The width of some bars with every note at the minimum spacing.
pub spec fn least_for(sheet: Sheet, bars: [Bar]) -> Int {
  bars.sum(bar => {
    lead(sheet, bar)
      + bar.rhythm.notes.size * sheet.min_spacing
      + sign_room(sheet, bar.marks.closes)
  })
}

// What their natural spacing adds to that.
pub spec fn weight_for(sheet: Sheet, bars: [Bar]) -> Int {
  bars.sum(bar => bar.rhythm.notes.sum(note => weight(sheet, bar, note)))
}

// What follows the last bar of a line that ends at `to`. That's one staff space for the closing
// double bar, unless a repeat sign takes its place, and on other lines just any change of meter.
pub spec fn room_after(sheet: Sheet, bars: [Bar], to: Int) -> Int {
  if to == bars.size {
    return if bars.last()?.marks.closes == true { 0 } else { sheet.staff / 4 }
  }

  is_change = bars.get(to - 1)?.meter != bars.get(to)?.meter
  if is_change { signature_room(sheet, bars.get(to)?.signature) } else { 0 }
}

// What's left of a line that has `bars[from..to]` at the minimum spacing.
pub spec fn spare_for(sheet: Sheet, bars: [Bar], from: Int, to: Int) -> Int {
  require 0 <= from <= to <= bars.size

  room = sheet.width - 2 * sheet.margin - sheet.clef_room
  room - least_for(sheet, bars[from..to]) - room_after(sheet, bars, to)
}

// Whether a line may end before `bars[at]`, which it may not inside a group.
pub spec fn may_break(bars: [Bar], at: Int) -> Bool { bars.get(at - 1)?.is_kept_with_next != true }

// Whether `bars[from..to]` are more than one bar or group.
pub spec fn may_be_parted(bars: [Bar], from: Int, to: Int) -> Bool {
  any at in from + 1..to { may_break(bars, at) }
}

// Whether they're the whole of one group, or one bar that's in none.
pub spec fn is_group(bars: [Bar], from: Int, to: Int) -> Bool {
  may_break(bars, from) and may_break(bars, to) and not may_be_parted(bars, from, to)
}

// Whether `bars[from..to]` may be a line. Unless they're just one bar or one group, they have to
// keep the percentage of their natural share that `tightest` gives.
pub spec fn fits(sheet: Sheet, bars: [Bar], from: Int, to: Int) -> Bool {
  if not (0 <= from < to <= bars.size) { return false }
  spare = spare_for(sheet, bars, from, to)
  has_its_share = 100 * spare >= sheet.tightest * weight_for(sheet, bars[from..to])
  may_break(bars, from)
    and may_break(bars, to)
    and spare >= 0
    and (has_its_share or not may_be_parted(bars, from, to))
}

pub fn least_width(sheet: Sheet, bar: Bar) -> Int {
  lead(sheet, bar) + bar.rhythm.notes.size * sheet.min_spacing + sign_room(sheet, bar.marks.closes)
}

pub fn demand(sheet: Sheet, bar: Bar) -> Demand {
  claim result.least == least_for(sheet, [bar]) and result.weight == weight_for(sheet, [bar])

  // Notes mostly come in runs of one length, and a weight is slow to work out.
  notes = bar.rhythm.notes
  var total = 0, share = 0
  for at, note in notes {
    invariant total == notes[..at].sum(done => weight(sheet, bar, done))
    invariant at == 0 or share == weight(sheet, bar, notes[at - 1])

    if at == 0 or note.length != notes[at - 1].length { share = weight(sheet, bar, note) }
    total += share
  }

  Demand { least: least_width(sheet, bar), weight: total }
}

// A change of meter at the start of a line is announced at the end of the line before. A second
// ending may have a signature just for the jump to it, which is no change there.
fn courtesy(bars: [Bar], line_end: Size) -> Meter? {
  next = try bars.get(line_end)
  if bars.get(line_end - 1)?.meter == next.meter { none } else { next.signature }
}

// The room at the end of a line, for the closing double bar or a change of meter.
pub fn end_room(sheet: Sheet, bars: [Bar], line_end: Size) -> Size {
  claim result == room_after(sheet, bars, line_end)

  if line_end != bars.size { return signature_room(sheet, courtesy(bars, line_end)) }
  if bars.last() is some(last) and last.marks.closes { 0 } else { sheet.space() }
}

// Positions are measured from the end of the clef's room. Any `:|` goes from `notes_end` to
// `right`.
pub data PlacedBar { bar: Bar, left: Int, ticks: List<Int>, notes_end: Int, right: Int }

pub data Line { bars: List<PlacedBar>, courtesy: Meter?, end: Int }

// Every note and rest has a tick inside its bar, and at least the minimum spacing before the next
// tick, the bar line or the repeat sign. Each repeat sign has two staff spaces to itself.
pub spec fn is_spaced(placed: PlacedBar, sheet: Sheet) -> Bool {
  minimum = sheet.min_spacing
  sign = 2 * (sheet.staff / 4)
  start = placed.left + if placed.bar.marks.opens { sign } else { 0 }
  placed.ticks.size == placed.bar.rhythm.notes.size
    and placed.right == placed.notes_end + (if placed.bar.marks.closes { sign } else { 0 })
    and (every tick in placed.ticks { start <= tick and tick + minimum <= placed.notes_end })
    and (every i in 1..placed.ticks.size { placed.ticks[i - 1] + minimum <= placed.ticks[i] })
}

// The line has bars, which are spaced, follow one another with no overlap, and end inside the
// margin.
pub spec fn is_well_set(line: Line, sheet: Sheet) -> Bool {
  line.bars.size > 0
    and (every placed in line.bars { is_spaced(placed, sheet) })
    and (every placed in line.bars { 0 <= placed.left and placed.right <= line.end })
    and (every i in 1..line.bars.size { line.bars[i - 1].right == line.bars[i].left })
    and line.end <= sheet.width - 2 * sheet.margin - sheet.clef_room
}

// The line ends with a staff space for the closing double bar, which no tick comes closer to than
// the minimum spacing. A repeat sign takes its place, with its own two.
pub spec fn has_room_to_close(line: Line, sheet: Sheet) -> Bool {
  last = line.bars.last() else return false
  double_bar = line.end - (if last.bar.marks.closes { 2 } else { 1 }) * (sheet.staff / 4)
  last.notes_end == double_bar and every placed in line.bars {
    every tick in placed.ticks { tick + sheet.min_spacing <= double_bar }
  }
}

// The room from a note's tick to the next one, or to the bar line or the repeat sign.
spec fn room(placed: PlacedBar, note: Int) -> Int {
  (placed.ticks.get(note + 1) else placed.notes_end) - (placed.ticks.get(note) else 0)
}

// No note or rest of `bar` has more room than one of `other` that's at least as long.
spec fn takes_no_more_room(bar: PlacedBar, other: PlacedBar) -> Bool {
  every i, note in bar.bar.rhythm.notes {
    every j, longer in other.bar.rhythm.notes {
      if note.length.is_at_most(longer.length) { room(bar, i) <= room(other, j) }
    }
  }
}

// A longer note never gets less room than a shorter one, so equal ones get the same. A multi-bar
// rest is a block that may be wider than any note.
pub spec fn is_proportioned(line: Line) -> Bool {
  every placed in line.bars {
    every other in line.bars { placed.bar.count > 1 or takes_no_more_room(placed, other) }
  }
}

// Each note gets `spare / weight` times its weight, on top of the minimum.
data Stretch { spare: Size, weight: Int } where weight >= 1

spec fn is_stretched(sheet: Sheet, placed: PlacedBar, stretch: Stretch) -> Bool {
  every i, note in placed.bar.rhythm.notes {
    room(placed, i)
      == sheet.min_spacing + weight(sheet, placed.bar, note) * stretch.spare / stretch.weight
  }
}

fn place_bar(sheet: Sheet, bar: Bar, left: Int, stretch: Stretch) -> PlacedBar {
  claim result.bar == bar and result.left == left and left <= result.notes_end <= result.right
  claim is_spaced(result, sheet)
  claim is_stretched(sheet, result, stretch)
  claim (result.right - left - least_for(sheet, [bar])) * stretch.weight
    <= weight_for(sheet, [bar]) * stretch.spare

  var ticks = List<Int>(), x = left + lead(sheet, bar)
  for at, note in bar.rhythm.notes {
    invariant ticks.size == at
    invariant (x - left - lead(sheet, bar) - at * sheet.min_spacing) * stretch.weight
      <= bar.rhythm.notes[..at].sum(done => weight(sheet, bar, done)) * stretch.spare
    invariant every i in 0..at {
      (ticks.get(i + 1) else x) - ticks[i]
        == sheet.min_spacing
          + weight(sheet, bar, bar.rhythm.notes[i]) * stretch.spare / stretch.weight
    }

    ticks.push(x)
    x += sheet.min_spacing + weight(sheet, bar, note) * stretch.spare / stretch.weight
  }

  PlacedBar { bar, left, ticks, notes_end: x, right: x + sign_room(sheet, bar.marks.closes) }
}

// Sets `bars[from..to]` as one line.
pub fn set_line(sheet: Sheet, bars: [Bar], from: Size, to: Size) -> Line {
  proved require fits(sheet, bars, from, to)
  claim result.bars.map(placed => placed.bar) == bars[from..to]
  claim is_well_set(result, sheet)
  claim is_proportioned(result)
  claim if to == bars.size { has_room_to_close(result, sheet) }

  after_bars = end_room(sheet, bars, to)
  var total = Demand { least: after_bars }
  for at, bar in bars[from..to] {
    invariant total.least == after_bars + least_for(sheet, bars[from..to][..at])
    invariant total.weight == weight_for(sheet, bars[from..to][..at])

    total = total.plus(demand(sheet, bar))
  }

  spare = Size(sheet.line_width() - total.least)
  is_ragged = to == bars.size and spare > ragged_above * total.weight
  stretch = Stretch { spare: if is_ragged { total.weight } else { spare }, weight: total.weight }
  var placed_bars = List<PlacedBar>(), x = 0
  for at, bar in bars[from..to] {
    invariant (x - least_for(sheet, bars[from..to][..at])) * stretch.weight
      <= weight_for(sheet, bars[from..to][..at]) * stretch.spare
    invariant every placed in placed_bars { is_stretched(sheet, placed, stretch) }
    invariant if placed_bars.last() is some(last) {
      last.right == x and every placed in placed_bars { placed.notes_end <= last.notes_end <= x }
    }

    placed = place_bar(sheet, bar, x, stretch)
    x = placed.right
    placed_bars.push(placed)
  }

  prove x - least_for(sheet, bars[from..to]) <= stretch.spare
  prove every placed in placed_bars {
    placed.notes_end <= placed_bars[placed_bars.size - 1].notes_end
  }

  line = Line { bars: placed_bars, courtesy: courtesy(bars, to), end: x + after_bars }
  proof stretching_keeps_order(sheet, line, stretch)
  line
}

pub fn Line.last_bar_number(self) -> Int { @bars[@bars.size - 1].bar.last_number() }

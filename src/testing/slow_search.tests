// Finds the least time that can be missing at the turns by trying every end for every page, to
// check the search against.
import random
import ./model { Sample }
import ../notation
import ../part { Part, read_part }
import ../sheet
import ../spacing

// Returns `from` if no line fits.
pub fn longest_line(music: Part, from: Size, piece: model.Piece = model.Piece {}) -> Size {
  var end = from, least = 0, weight = 0, is_alone = true
  for at in from..music.bars.size {
    demand = spacing.demand(music.sheet, music.bars[at])
    least += demand.least
    weight += demand.weight
    if piece.is_kept_across(at + 1) { continue }
    next = music.bars.get(at + 1)?.meter
    courtesy = if next == music.bars[at].meter {
      0
    } else {
      spacing.signature_room(music.sheet, next)
    }

    has_double_bar = at == music.bars.size - 1 and not music.bars[at].marks.closes
    double_bar = if has_double_bar { music.sheet.space() } else { 0 }
    spare = music.sheet.line_width() - least - courtesy - double_bar
    if spare >= 0 and (is_alone or 100 * spare / weight >= music.sheet.tightest) { end = at + 1 }
    is_alone = false
  }

  end
}

// --- Without repeats ---

pub fn seconds_free(samples: [Sample], at: Size) -> Int {
  var seconds = 0
  for sample in samples[at..] {
    seconds += sample.rest_before
    if not sample.is_silent { break }
  }

  for sample in reverse samples[..at] {
    seconds += sample.rest_after
    if not sample.is_silent { break }
  }

  seconds
}

// The fewest half seconds that turns can be short by, over all the breaks that README.md allows. It
// uses nothing from the search or from the timing of rests.
pub fn least_missing(music: Part, samples: [Sample]) -> Int? {
  count = samples.size
  needed = music.sheet.turn_time.ms()

  // A page starts at some bar, after some number of turns since the last note.
  var page_starts = Map<(Size, Int), Int>.of_pairs([((0, 0), 0)]), totals = List<Int>()
  for page in 0..count {
    ruling = if page == 0 { music.sheet.first_ruling } else { music.sheet.ruling }
    is_turned = music.sheet.opening is :single or (page % 2 == 0) == (music.sheet.opening is :right)
    var next_starts = Map<(Size, Int), Int>()
    for (from, made), missing in page_starts {
      // A line that fits still does without its last bar, so a page can end at any bar up to here.
      var furthest = from
      for _ in 0..ruling.staves { furthest = longest_line(music, furthest) }

      if furthest == count { totals.push(missing) }
      for end in from + 1..=min(furthest, count - 1) {
        earlier = if samples[from..end].all(sample => sample.is_silent) { made } else { 0 }
        short = ((earlier + 1) * needed - 1000 * seconds_free(samples, end)).clamp(0, needed)
        total = missing + if is_turned { short.ceil_div(500) } else { 0 }
        next = (end, earlier + if is_turned { 1 } else { 0 })
        next_starts[next] = min(next_starts.get(next) else total, total)
      }
    }

    page_starts = next_starts
  }

  totals.min()
}

// --- With repeats and groups ---

// A line has room for one bar of sixteenths, or a few others, unless the paper is made wider.
pub fn part_with_repeats(edit rng: random.Rng, piece: model.Piece, wider_by: Int = 0) -> Part {
  setup = [
    "paper {103 + wider_by + rng.below(30)}x110",
    "staves {1 + rng.below(2)}",
    "opening {sheet.Opening.all[rng.below(3)].name}",
    "turn {notation.thousandths_text(250 * rng.below([16, 64][rng.below(2)]))}",
    "tightest {[0, 50, 100, 100][rng.below(4)]}",
  ]

  read_part("{setup.join("\n")}\n{piece.text()}")
}

pub fn turned_after(music: Part, ends: [Int]) -> List<Bool> {
  var turned = List.filled(music.bars.size, false)
  for page, end in ends[..ends.size - 1] {
    opening = music.sheet.opening
    turned[end - 1] = opening is :single or (page % 2 == 0) == (opening is :right)
  }

  turned
}

// Tries every way to go on from pages that end at these bars.
pub fn least_missing_after(music: Part, piece: model.Piece, ends: [Int]) -> Int {
  from = ends.last() else 0
  if from == music.bars.size {
    return piece.missing(turned_after(music, ends), music.sheet.turn_time.ms())
  }

  var furthest = from, least = Int.max_value()
  for _ in 0..music.sheet.ruling.staves { furthest = longest_line(music, furthest, piece) }
  for end in from + 1..=furthest {
    if piece.is_kept_across(end) { continue }
    least = min(least, least_missing_after(music, piece, ends + [end]))
  }

  least
}

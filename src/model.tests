// Draws parts with repeats and groups, and works out their turns slowly, from the rules alone. It
// uses nothing from the program.
import random

// Each sample's rests are counted by hand, in quarters, which are seconds here.
pub table Sample | music: Str | rest_before: Int | rest_after: Int {
  running        | "16*16"    | 0                | 0
  held           | "1"        | 0                | 0
  short_rest     | "8*6 r4"   | 0                | 1
  long_rest      | "4 r2."    | 0                | 3
  late_entry     | "r2 8*4"   | 2                | 0
  framed         | "r4 4 r2"  | 1                | 2
  silent         | "R"        | 4                | 4
}

// A part's bars, the order that they're played in, and how it's written.
pub data Piece {
  bars: List<Sample> = [],
  order: List<Size> = [],
  music: Text = "",
  keeps: List<(Int, Int)> = [],  // each one's first bar and count
  meters: List<Text> = [],
  tempos: List<Int> = [],
}

pub fn draw_piece(edit rng: random.Rng, bar_count: Size) -> Piece {
  pool = Sample.all[..] + List.filled([0, 3, 12][rng.below(3)], Sample.silent)
  var piece = Piece { music: "meter 4/4\ntempo 4 = 60\n" }
  var needs_opening = false
  while piece.bars.size < bar_count {
    from = piece.bars.size
    to = from + 1 + rng.below(bar_count - from)
    is_repeated = rng.below(4) > 0
    ending = if is_repeated and to < bar_count { from + 1 + rng.below(to - from) } else { to }
    if is_repeated and (needs_opening or rng.below(2) == 0) { piece.music.add("|: ") }
    for at in from..to {
      sample = pool[rng.below(pool.size)]
      piece.bars.push(sample)
      piece.order.push(at)
      piece.music.add("{if at == ending { "[1 " } else { "" }}{sample.music}")
      piece.music.add(if is_repeated and at == to - 1 { " :|\n" } else { "\n" })
    }

    if is_repeated {
      piece.order.append(List.filled_by(ending - from, at => from + at))
    }

    needs_opening = not is_repeated
  }

  piece
}

// Writes `keep` before some of the bars, which each have a line of the text after the first two.
pub fn Piece.draw_keeps(edit self, edit rng: random.Rng) {
  var music = ""
  for index, line in @music.lines() {
    at = index - 2
    while 0 <= at < @bars.size - 1 and rng.below(4) == 0 {
      count = min(2 + rng.below(4) / 3, @bars.size - at)
      @keeps.push((at, count))
      music.add("keep {count}\n")
    }

    music.add("{line}\n")
  }

  @music = music
}

// Gives each bar a meter and a tempo, which change now and then, but never change how long it is.
pub fn Piece.draw_changes(edit self, edit rng: random.Rng) {
  var music = "", beats = 4, beat = 4
  for index, line in @music.lines() {
    if index >= 2 and not line.starts_with("keep") {
      if rng.below(3) == 0 { beats = [2, 4, 16][rng.below(3)] }
      if rng.below(3) == 0 { beat = [2, 4, 8][rng.below(3)] }
      @meters.push("{beats}/{beats}")
      @tempos.push(15 * beat)
      music.add("meter {beats}/{beats}\ntempo {beat} = {15 * beat}\n")
    }

    music.add("{line}\n")
  }

  @music = music
}

// The bar that she jumps from to reach `bars[at]`, if that's a second ending.
pub fn Piece.jump_to(self, at: Int) -> Size? {
  from = @order.get((try @order.find(at)) - 1)
  if from == at - 1 { none } else { from }
}

// Whether a break before `bars[at]` would part the bars of some `keep`.
pub fn Piece.is_kept_across(self, at: Int) -> Bool {
  @keeps.any(((first, count)) => first < at < first + count)
}

// A turn from one bar to another, with the milliseconds that it has in all, and before the turn.
pub data Made { from: Size, to: Size, available: Int, before_turn: Int }

// `turned` says which bars a page turn follows.
pub fn Piece.turns(self, turned: [Bool], needed: Int) -> List<Made> {
  var made = List<Made>(), since_note = 0, used = 0
  for time in 0..@order.size - 1 {
    (from, to) = (@order[time], @order[time + 1])
    if @bars[from] is not :silent {
      since_note = 0
      used = 0
    }

    since_note += 1000 * @bars[from].rest_after
    if turned[..from].count(is_turned => is_turned) == turned[..to].count(is_turned => is_turned) {
      continue
    }

    var until_note = 0
    for at in @order[time + 1..] {
      until_note += 1000 * @bars[at].rest_before
      if @bars[at] is not :silent { break }
    }

    before_turn = since_note - used
    made.push(Made { from, to, available: max(before_turn + until_note, 0), before_turn })
    used += needed
  }

  made
}

// The half seconds that she lacks in all.
pub fn Piece.missing(self, turned: [Bool], needed: Int) -> Int {
  @turns(turned, needed).sum(turn => max(needed - turn.available, 0).ceil_div(500))
}

// Draws parts with repeats and groups, and works out their turns slowly, from the rules alone. It
// uses nothing from the program.
import random

// Each sample's rests are counted by hand, in quarters, which are seconds here.
pub table Sample  | music: Str                      | bars: Int | rest_before: Int | rest_after: Int | is_silent: Bool {
  running         | "16*16"                         | 1         | 0                | 0               | false
  walking         | "4*4"                           | 1         | 0                | 0               | false
  mixed           | "2 3:2(8 8 8) 8. 32 32"         | 1         | 0                | 0               | false
  held            | "1"                             | 1         | 0                | 0               | false
  short_rest      | "8*6 r4"                        | 1         | 0                | 1               | false
  long_rest       | "4 r2."                         | 1         | 0                | 3               | false
  late_entry      | "r2 8*4"                        | 1         | 2                | 0               | false
  framed          | "r4 4 r2"                       | 1         | 1                | 2               | false
  silent          | "R"                             | 1         | 4                | 4               | true
  two_silent      | "R*2"                           | 2         | 8                | 8               | true
  three_silent    | "R*3"                           | 3         | 12               | 12              | true
  in_three        | "meter 3/4\n4 4 r4\nmeter 4/4"  | 1         | 0                | 1               | false
  framed_in_three | "meter 3/4\nr4 4 r4\nmeter 4/4" | 1         | 1                | 1               | false
}

pub fn music_of(samples: [Sample]) -> Text { samples.map(sample => sample.music).join("\n") }

// A piece has only these, which are each one bar in the meter that's in force.
const single_bars: List<Sample> = [
  :running,
  :held,
  :short_rest,
  :long_rest,
  :late_entry,
  :framed,
  :silent,
]

// One bar of a piece, and all that's written with it. Its meter and its tempo never change how long
// it is.
pub data PieceBar {
  sample: Sample,
  opens: Bool = false,
  starts_ending: Bool = false,
  closes: Bool = false,
  keeps: List<Int> = [],  // the count of each `keep` that starts here
  meter: Text = "4/4",
  beat: Int = 4,
  gives_meter_and_tempo: Bool = false,
  is_half: Bool = false,
}

pub fn PieceBar.tempo(self) -> Int { 15 * @beat }

fn PieceBar.text(self) -> Text {
  var text = @keeps.map(count => "keep {count}\n").join("")
  if @gives_meter_and_tempo { text.add("meter {@meter}\ntempo {@beat} = {@tempo()}\n") }
  if @is_half { text.add("partial 1/2\n") }
  if @opens { text.add("|: ") }
  if @starts_ending { text.add("[1 ") }
  text + "{@sample.music}{if @closes { " :|" } else { "" }}\n"
}

// A part's bars, and the order that they're played in.
pub data Piece { bars: List<PieceBar> = [], order: List<Size> = [] }

pub fn Piece.text(self) -> Text { @bars.map(bar => bar.text()).join("") }

pub fn draw_piece(edit rng: random.Rng, bar_count: Size) -> Piece {
  pool = single_bars + List.filled([0, 3, 12][rng.below(3)], Sample.silent)
  var piece = Piece {}, needs_opening = false
  while piece.bars.size < bar_count {
    from = piece.bars.size
    to = from + 1 + rng.below(bar_count - from)
    is_repeated = rng.below(4) > 0
    ending = if is_repeated and to < bar_count { from + 1 + rng.below(to - from) } else { to }
    is_opened = is_repeated and (needs_opening or rng.below(2) == 0)
    for at in from..to {
      piece.order.push(at)
      piece.bars.push(PieceBar {
        sample: pool[rng.below(pool.size)],
        opens: is_opened and at == from,
        starts_ending: at == ending,
        closes: is_repeated and at == to - 1,
        gives_meter_and_tempo: at == 0,
      })
    }

    if is_repeated {
      piece.order.append(List.filled_by(ending - from, at => from + at))
    }

    needs_opening = not is_repeated
  }

  piece
}

// Puts a `keep`, or several, before some of the bars.
pub fn Piece.draw_keeps(edit self, edit rng: random.Rng) {
  for at in 0..@bars.size - 1 {
    while rng.below(4) == 0 {
      count = min(2 + rng.below(4) / 3, @bars.size - at)
      @bars[at].keeps.push(count)
    }
  }
}

// Gives each bar a meter and a tempo, which change now and then.
pub fn Piece.draw_changes(edit self, edit rng: random.Rng) {
  var beats = 4, beat = 4
  for edit bar in @bars {
    if rng.below(3) == 0 { beats = [2, 4, 16][rng.below(3)] }
    if rng.below(3) == 0 { beat = [2, 4, 8][rng.below(3)] }
    bar.meter = "{beats}/{beats}"
    bar.beat = beat
    bar.gives_meter_and_tempo = true
  }
}

// Makes every bar a rest, and most of them half bars. This is for numbering, since `turns` would
// still time them as whole bars.
pub fn Piece.draw_halves(edit self, edit rng: random.Rng) {
  for edit bar in @bars {
    bar.sample = :silent
    bar.is_half = rng.below(4) > 0
  }
}

// The bar that she jumps from to reach `bars[at]`, if that's a second ending.
pub fn Piece.jump_to(self, at: Int) -> Size? {
  from = @order.get((try @order.find(at)) - 1)
  if from == at - 1 { none } else { from }
}

// Whether a break before `bars[at]` would part the bars of some `keep`.
pub fn Piece.is_kept_across(self, at: Int) -> Bool {
  any first, bar in @bars { bar.keeps.any(count => first < at < first + count) }
}

// A turn from one bar to another, with the milliseconds that it has in all, and before the turn.
pub data Made { from: Size, to: Size, available: Int, before_turn: Int }

// `turned` says which bars a page turn follows.
pub fn Piece.turns(self, turned: [Bool], needed: Int) -> List<Made> {
  var made = List<Made>(), since_note = 0, used = 0
  for time in 0..@order.size - 1 {
    (from, to) = (@order[time], @order[time + 1])
    if not @bars[from].sample.is_silent {
      since_note = 0
      used = 0
    }

    since_note += 1000 * @bars[from].sample.rest_after
    if turned[..from].count(is_turned => is_turned) == turned[..to].count(is_turned => is_turned) {
      continue
    }

    var until_note = 0
    for at in @order[time + 1..] {
      until_note += 1000 * @bars[at].sample.rest_before
      if not @bars[at].sample.is_silent { break }
    }

    before_turn = since_note - used
    made.push(Made { from, to, available: max(before_turn + until_note, 0), before_turn })
    used += needed
  }

  made
}

// The half seconds that she lacks in all.
pub fn Piece.missing(self, turned: [Bool], needed: Int) -> Int {
  @turns(turned, needed).sum(turn => max(needed - turn.available, 0).ceil_div(500))
}

// Follows the player through a part's repeats, and times each turn that she makes.
//
// A `time` is a position in the playing order. `turned` says, for each bar as it's written, whether
// a page turn comes after it.
part proofs/playing

import ./part { Bar, Part }
import ./sheet { Sheet }
import ./turns { Silence, Turn }

// The bar that a `:|` after `bars[at]` would go back to.
spec fn repeat_start(bars: [Bar], at: Int) -> Int {
  require 0 <= at < bars.size
  claim 0 <= result <= at

  if at == 0 or bars[at].marks.opens or bars[at - 1].marks.closes { return at }
  repeat_start(bars, at - 1)
}

// Where she would leave that repeat the second time, which is before any first ending.
spec fn ending_start(bars: [Bar], at: Int) -> Int {
  require 0 <= at < bars.size
  claim repeat_start(bars, at) < result <= at + 1

  is_skipped = bars[at].marks.ending is some(:first | :rest_of_first)
  if is_skipped and repeat_start(bars, at) < at { ending_start(bars, at - 1) } else { at + 1 }
}

// The indexes of the bars that she plays before she first reaches `bars[end]`.
spec fn order_until(bars: [Bar], end: Int) -> [Int] {
  claim every at in result { 0 <= at < end }

  if not (0 < end <= bars.size) { return [] }
  at = end - 1
  first_time = order_until(bars, at) + [at]
  if not bars[at].marks.closes { return first_time }
  first_time + range_list(repeat_start(bars, at), ending_start(bars, at))
}

pub spec fn order_of(bars: [Bar]) -> [Int] { order_until(bars, bars.size) }

pub spec fn as_played(bars: [Bar]) -> [Bar] { order_of(bars).map(at => bars[at]) }

// So without repeats, all that's claimed of the playing order is true of the bars as they stand.
pub proof fn played_as_written(bars: [Bar]) {
  require every bar in bars { not bar.marks.closes }
  claim order_of(bars) == range_list(0, bars.size) and as_played(bars) == bars

  prove every end in 0..=bars.size { order_until(bars, end) == range_list(0, end) }
}

// Whether she turns on leaving the bar that she plays at `time`. A jump is one turn, however many
// lie between its two bars.
pub spec fn turns_after(bars: [Bar], turned: [Bool], time: Int) -> Bool {
  order = order_of(bars)
  0 <= time < order.size - 1
    and has_turn(turned, min(order[time], order[time + 1]), max(order[time], order[time + 1]))
}

pub spec fn has_turn(turned: [Bool], from: Int, to: Int) -> Bool {
  any at in from..to { turned.get(at) == true }
}

// The turns that she has made since her last note, by the end of the bar that she plays at `time`.
pub spec fn turns_since_note(bars: [Bar], turned: [Bool], time: Int) -> Int {
  claim result >= 0

  if time <= 0 or turns.plays(as_played(bars), time, time + 1) { return 0 }
  turns_since_note(bars, turned, time - 1) + if turns_after(bars, turned, time - 1) { 1 } else { 0 }
}

// The whole rest that a turn after `time` falls in.
pub spec fn micros_free_after(bars: [Bar], time: Int) -> Int {
  turns.micros_free(as_played(bars), time + 1)
}

// What earlier turns have left of it.
pub spec fn micros_available(part: Part, turned: [Bool], time: Int) -> Int {
  earlier = turns_since_note(part.bars, turned, time)
  turns.micros_left(micros_free_after(part.bars, time), part.sheet.turn_time, earlier)
}

// The half seconds, rounded up, that a rest is short of the time that a turn needs.
pub spec fn half_seconds_short(sheet: Sheet, free_micros: Int) -> Int {
  claim result >= 0

  (max(sheet.turn_time.micros() - free_micros, 0) + 499_999) / 500_000
}

// The half seconds that she lacks in all the turns that she has made by `time`.
pub spec fn hurry_until(part: Part, turned: [Bool], time: Int) -> Int {
  claim result >= 0

  if time <= 0 { return 0 }
  earlier = hurry_until(part, turned, time - 1)
  if not turns_after(part.bars, turned, time - 1) { return earlier }
  earlier + half_seconds_short(part.sheet, micros_available(part, turned, time - 1))
}

pub spec fn hurry(part: Part, turned: [Bool]) -> Int {
  hurry_until(part, turned, order_of(part.bars).size)
}

// A bar as it's played once, and the rest at its end.
pub data Visit { bar: Size, has_note: Bool, rest: Silence }

// The bars `from..to` are played, and then `from..ending`. The first of those with a note is
// `first_note`, which is `ending` if they're all rests.
pub data Repeat { from: Size, first_note: Size, ending: Size, to: Size }

// When a bar is first played, and the repeat that it's in.
pub data Passage { time: Size, repeat: Repeat? }

// There's a visit for each time, and a passage for each bar.
pub data Course { visits: List<Visit>, passages: List<Passage> }

pub spec fn are_visits(bars: [Bar], visits: [Visit]) -> Bool {
  visits.size == order_of(bars).size and every time, visit in visits {
    visit.bar == order_of(bars)[time]
      and visit.has_note == turns.plays(as_played(bars), time, time + 1)
      and visit.rest.total().micros() == micros_free_after(bars, time)
  }
}

pub spec fn is_course(bars: [Bar], course: Course) -> Bool {
  are_visits(bars, course.visits)
    and course.passages.size == bars.size
    and are_passages(bars, order_of(bars), course.passages)
}

pub fn course_of(bars: [Bar]) -> Course {
  claim is_course(bars, result)

  var order = List<Size>(), passages = List<Passage>(), from: Size = 0, ending: Size = 0
  for at, bar in bars {
    // So far, this is the playing order that the claims speak of.
    invariant order == order_until(bars, at) and passages.size == at
    invariant from
      == if at == 0 or bars[at - 1].marks.closes { at } else { repeat_start(bars, at - 1) }
    invariant at == 0 or ending == ending_start(bars, at - 1)
    invariant are_passages(bars, order, passages) and are_played_once(order, passages, from)

    if bar.marks.opens { from = at }
    if at == from or bar.marks.ending is not some(:first | :rest_of_first) { ending = at + 1 }
    passages.push(Passage { time: order.size, repeat: none })
    order.push(at)
    if bar.marks.closes {
      add_repeat(bars, edit order, edit passages, from, ending)
      from = at + 1
    }
  }

  Course { visits: visits_in(bars, order), passages }
}

// Plays again the bars `from..ending`, which began the repeat that has just closed.
fn add_repeat(
  bars: [Bar],
  edit order: List<Size>,
  edit passages: List<Passage>,
  from: Size,
  ending: Size,
) {
  proved require from < ending <= passages.size <= bars.size
  proved require are_passages(bars, order, passages) and are_played_once(order, passages, from)
  claim order == old order + range_list(from, ending) and passages.size == (old passages).size
  claim are_passages(bars, order, passages)

  rests = bars[from..ending].find_where(bar => not bar.rhythm.is_silent()) else (ending - from)
  repeat = Repeat { from, first_note: from + rests, ending, to: passages.size }
  for at in from..repeat.to {
    invariant is_put_in_repeat(old passages, passages, repeat, at)

    passages[at].repeat = repeat
  }

  for at in from..ending { order.push(at) }

  proof one_more_repeat(bars, old order, old passages, passages, repeat)
}

fn visits_in(bars: [Bar], order: [Size]) -> List<Visit> {
  proved require order == order_of(bars)
  claim are_visits(bars, result)

  // Bars are slow to copy, and without a repeat there's no need.
  has_repeat = bars.any(bar => bar.marks.closes)
  silences = if has_repeat {
    turns.silences(order.map(at => bars[at]))
  } else {
    turns.silences(bars)
  }

  proof if not has_repeat { played_as_written(bars) }
  prove every at in 0..=order.size {
    silences[at].total().micros() == turns.micros_free(as_played(bars), at)
  }

  List.filled_by(order.size, time => Visit {
    bar: order[time],
    has_note: not bars[order[time]].rhythm.is_silent(),
    rest: silences[time + 1],
  })
}

// Whether `turn` is none just if she makes none after `time`, and otherwise has the time that's
// available, and is flagged just when that's too short.
pub spec fn is_judged(part: Part, turned: [Bool], time: Int, turn: Turn?) -> Bool {
  judged = turn else return not turns_after(part.bars, turned, time)
  turns_after(part.bars, turned, time)
    and judged.available.micros() == micros_available(part, turned, time)
    and (judged.verdict is :hurried) == (judged.available < part.sheet.turn_time)
}

// Returns the turn, if any, that she makes after each visit.
pub fn judge_turns(part: Part, visits: [Visit], turned: [Bool]) -> List<Turn?> {
  proved require are_visits(part.bars, visits) and turned.size == part.bars.size
  claim result.size == visits.size
  claim every time, turn in result { is_judged(part, turned, time, turn) }

  var judged = List<Turn?>(), made: Size = 0
  for time, visit in visits {
    invariant made
      == if time == 0 {
        0
      } else {
        turns_since_note(part.bars, turned, time - 1)
          + if turns_after(part.bars, turned, time - 1) { 1 } else { 0 }
      }

    if visit.has_note { made = 0 }
    next = visits.get(time + 1)?.bar else visit.bar
    if turned[min(visit.bar, next)..max(visit.bar, next)].has(true) {
      judged.push(turns.judge(visit.rest, part.sheet.turn_time, made))
      made += 1
    } else {
      judged.push(none)
    }
  }

  judged
}

// Why counting as the part is written never finds more hurry than there is as it's played.
part of tally

// Any choice of the bars that page turns follow. The search's answer is compared with each.
pub spec data Rival { turned: [Bool] }

spec fn turns_in(turned: [Bool], from: Int, to: Int) -> Int {
  claim result >= 0
  decreases max(to - from, 0)

  if to <= from { return 0 }
  turns_in(turned, from, to - 1) + if turned.get(to - 1) == true { 1 } else { 0 }
}

// When she plays bar `other` of a repeat again, if she first plays `bar` at `time`.
spec fn second_time(repeat: Repeat, time: Int, bar: Int, other: Int) -> Int {
  time - bar + repeat.to + other - repeat.from
}

// What a tally would hold if every turn were counted.
pub spec data Count { turns: Int, turns_again: Int, leading: Int, turns_back: Bool, turns_on: Bool }

pub spec fn is_within_count(tally: Tally, count: Count) -> Bool {
  tally.turns <= count.turns
    and tally.turns_again <= count.turns_again
    and tally.leading <= count.leading
    and (count.turns_back or not tally.turns_back)
    and (count.turns_on or not tally.turns_on)
}

// The count, taken from the playing order, once she has first played `bars[..at]`.
pub spec fn true_count(part: Part, course: Course, turned: [Bool], at: Int) -> Count {
  bar = at - 1
  nothing = Count { turns: 0, turns_again: 0, leading: 0, turns_back: false, turns_on: false }
  passage = course.passages.get(bar) else return nothing
  made = turns_since_note(part.bars, turned, passage.time)
  repeat = passage.repeat else return Count { ..nothing, turns: made }
  again = min(bar, repeat.ending - 1)
  made_again = turns_since_note(part.bars, turned, second_time(repeat, passage.time, bar, again))
  Count {
    turns: made,
    turns_again: if repeat.first_note <= again { made_again } else { 0 },
    leading: turns_in(turned, repeat.from, min(again, repeat.first_note)),
    turns_back: has_turn(turned, repeat.from, bar),
    turns_on: has_turn(turned, repeat.ending - 1, bar),
  }
}

pub spec fn is_true_or_less(
  part: Part,
  course: Course,
  turned: [Bool],
  at: Int,
  tally: Tally,
) -> Bool {
  at > course.passages.size or is_within_count(tally, true_count(part, course, turned, at))
}

// The true hurry of the turns that have been paid for by then. In a repeat, that includes those of
// the second time through, from its first note on. Past the last bar line, it's all of them.
pub spec fn hurry_paid(part: Part, course: Course, turned: [Bool], at: Int) -> Int {
  if at <= 0 { return 0 }
  bar = at - 1
  passage = course.passages.get(bar) else return playing.hurry(part, turned)
  first_time = hurry_until(part, turned, passage.time)
  repeat = passage.repeat else return first_time
  again = min(bar, repeat.ending - 1)
  first_time
    + hurry_until(part, turned, second_time(repeat, passage.time, bar, again))
    - hurry_until(
      part,
      turned,
      second_time(repeat, passage.time, bar, min(again, repeat.first_note)),
    )
}

// Whether crossing bar line `at` keeps the tally true or less, and pays no more than is due.
pub spec fn is_fair(part: Part, course: Course, turned: [Bool], at: Int, step: Step) -> Bool {
  is_true_or_less(part, course, turned, at + 1, step.tally)
    and hurry_paid(part, course, turned, at) + step.cost.hurry
      <= hurry_paid(part, course, turned, at + 1)
}

// Whether the rival has this turn at bar line `at`, and has counted at least as much before it.
pub spec fn agrees(
  part: Part,
  course: Course,
  rival: Rival,
  before: Tally,
  at: Int,
  is_turned: Bool,
) -> Bool {
  is_true_or_less(part, course, rival.turned, at, before)
    and is_turned == (rival.turned.get(at - 1) == true and at < part.bars.size)
}

pub spec fn is_fair_to(
  part: Part,
  course: Course,
  rival: Rival,
  before: Tally,
  at: Int,
  is_turned: Bool,
  step: Step,
) -> Bool {
  not agrees(part, course, rival, before, at, is_turned)
    or is_fair(part, course, rival.turned, at, step)
}

pub spec fn is_crossing(
  part: Part,
  course: Course,
  before: Tally,
  at: Int,
  is_turned: Bool,
  step: Step,
) -> Bool {
  every rival: Rival { is_fair_to(part, course, rival, before, at, is_turned, step) }
}

// The half seconds that a turn is short by, in a rest of `free` microseconds.
spec fn short_by(sheet: Sheet, free: Int, earlier: Int) -> Int {
  claim result >= 0

  half_seconds_short(sheet, turns.micros_left(free, sheet.turn_time, earlier))
}

spec fn run_short_by(sheet: Sheet, free: Int, earlier: Int, count: Int) -> Int {
  claim result >= 0

  if count <= 0 { return 0 }
  run_short_by(sheet, free, earlier, count - 1) + short_by(sheet, free, earlier + count - 1)
}

proof fn shorter_runs_hurry_less(
  sheet: Sheet,
  free: Int,
  counted: Int,
  made: Int,
  few: Int,
  many: Int,
) {
  require counted <= made, few <= many
  claim run_short_by(sheet, free, counted, few) <= run_short_by(sheet, free, made, many)
  decreases max(many, 0)

  if many > 0 {
    shorter_runs_hurry_less(sheet, free, counted, made, min(few, many - 1), many - 1)
  }
}

// What going from bar `from` to bar `to` does to the true counts, if she does that after `time`.
// A turn that has `counted` before it in the tally costs no more than it truly does.
proof fn one_move(
  part: Part,
  course: Course,
  turned: [Bool],
  time: Int,
  from: Int,
  to: Int,
  counted: Int,
) {
  require is_course(part.bars, course), 0 <= time < course.visits.size - 1
  require order_of(part.bars)[time] == from, order_of(part.bars)[time + 1] == to

  spec is_turn = has_turn(turned, min(from, to), max(from, to))
  spec made = turns_since_note(part.bars, turned, time)
  spec free = playing.micros_free_after(part.bars, time)
  claim course.visits[time].rest.total().micros() == free
  claim if to == from + 1 { is_turn == (turned.get(from) == true) }
  claim hurry_until(part, turned, time + 1)
    == hurry_until(part, turned, time) + if is_turn { short_by(part.sheet, free, made) } else { 0 }
  claim turns_since_note(part.bars, turned, time + 1)
    == if turns.has_note(part.bars[to]) { 0 } else if is_turn { made + 1 } else { made }
  claim if counted <= made {
    short_by(part.sheet, free, counted) <= short_by(part.sheet, free, made)
  }
}

// The turns among the rests that a repeat starts with, up to bar `end`, come in the same rest as
// the jump back after `time`.
proof fn leading_turns(
  part: Part,
  course: Course,
  turned: [Bool],
  repeat: Repeat,
  time: Int,
  end: Int,
) {
  require is_course(part.bars, course), repeat.from <= end <= repeat.first_note, end < repeat.ending
  require playing.is_repeat(
    part.bars,
    order_of(part.bars),
    repeat,
    time + 1 - (repeat.to - repeat.from),
  )

  spec free = playing.micros_free_after(part.bars, time)
  spec made = turns_since_note(part.bars, turned, time + 1)
  spec count = turns_in(turned, repeat.from, end)
  spec now = time + 1 + end - repeat.from
  claim hurry_until(part, turned, now)
    == hurry_until(part, turned, time + 1) + run_short_by(part.sheet, free, made, count)
  claim if end < repeat.first_note {
    turns_since_note(part.bars, turned, now) == made + count
      and playing.micros_free_after(part.bars, now) == free
  }

  decreases end

  if end > repeat.from { leading_turns(part, course, turned, repeat, time, end - 1) }

  if end < repeat.first_note { turns.same_rest(playing.as_played(part.bars), now) }
}

// Whether the course has `bar`'s passage, and the next one's.
spec fn is_charted(part: Part, course: Course, bar: Int) -> Bool {
  playing.is_passage(part.bars, order_of(part.bars), course.passages, bar)
    and (bar + 1 == part.bars.size
      or playing.is_passage(part.bars, order_of(part.bars), course.passages, bar + 1))
}

proof fn has_its_note(part: Part, course: Course, bar: Size) {
  require is_course(part.bars, course), bar < part.bars.size

  spec time = course.passages[bar].time
  claim time < course.visits.size and course.visits[time].has_note == turns.has_note(part.bars[bar])

  prove is_charted(part, course, bar)
}

// The crossing between two bars of a repeat.
proof fn inside_is_fair(
  part: Part,
  course: Course,
  turned: [Bool],
  bar: Size,
  repeat: Repeat,
  before: Tally,
  is_turned: Bool,
) {
  require is_course(part.bars, course), bar < part.bars.size
  require course.passages[bar].repeat == repeat, bar + 1 < repeat.to
  require is_true_or_less(part, course, turned, bar + 1, before)
  require is_turned == (turned.get(bar) == true)
  claim if before.pass(part.sheet, course, bar, is_turned) returns step {
    is_fair(part, course, turned, bar + 1, step)
  }

  prove is_charted(part, course, bar)

  spec time = course.passages[bar].time
  one_move(part, course, turned, time, bar, bar + 1, before.turns)
  has_its_note(part, course, bar + 1)
  if bar + 1 < repeat.ending {
    one_move(
      part,
      course,
      turned,
      second_time(repeat, time, bar, bar),
      bar,
      bar + 1,
      before.turns_again,
    )
  }
}

// The crossing after a `:|`.
proof fn closing_is_fair(
  part: Part,
  course: Course,
  turned: [Bool],
  bar: Size,
  repeat: Repeat,
  before: Tally,
  is_turned: Bool,
) {
  require is_course(part.bars, course), bar < part.bars.size
  require course.passages[bar].repeat == repeat, bar + 1 == repeat.to
  require is_true_or_less(part, course, turned, bar + 1, before)
  require not is_turned or turned.get(bar) == true
  claim if before.pass(part.sheet, course, bar, is_turned) returns step {
    is_fair(part, course, turned, bar + 1, step)
  }

  prove is_charted(part, course, bar)

  spec time = course.passages[bar].time
  spec last = repeat.ending - 1
  spec last_time = second_time(repeat, time, bar, last)
  spec lead_end = min(last, repeat.first_note)
  spec back = before.turns + if before.turns_back { 1 } else { 0 }
  spec onward = if repeat.first_note < repeat.ending {
    before.turns_again
  } else {
    back + before.leading
  }

  one_move(part, course, turned, time, bar, repeat.from, before.turns)
  leading_turns(part, course, turned, repeat, time, lead_end)
  if before.leading > 0 {
    shorter_runs_hurry_less(
      part.sheet,
      playing.micros_free_after(part.bars, time),
      back,
      turns_since_note(part.bars, turned, time + 1),
      before.leading,
      turns_in(turned, repeat.from, lead_end),
    )
  }

  if bar + 1 < part.bars.size {
    one_move(part, course, turned, last_time, last, bar + 1, onward)
  }
}

proof fn passing_is_fair(
  part: Part,
  course: Course,
  turned: [Bool],
  bar: Size,
  before: Tally,
  is_turned: Bool,
) {
  require is_course(part.bars, course), bar < part.bars.size
  require is_true_or_less(part, course, turned, bar + 1, before)
  require is_turned == (turned.get(bar) == true and bar + 1 < part.bars.size)
  claim if before.pass(part.sheet, course, bar, is_turned) returns step {
    is_fair(part, course, turned, bar + 1, step)
  }

  if course.passages[bar].repeat is some(repeat) {
    if bar + 1 < repeat.to {
      inside_is_fair(part, course, turned, bar, repeat, before, is_turned)
    } else {
      closing_is_fair(part, course, turned, bar, repeat, before, is_turned)
    }
  }
}

// Adds up what the turns cost, going through the bars once as they're written, as the search does.
// So it follows both times through a repeat side by side, and settles the jumps at the `:|`.
part proofs/tally

import ./looks
import ./part { Part }
import ./playing {
  Course, Repeat, half_seconds_short, has_turn, hurry_until, is_course, order_of, turns_since_note,
}
import ./sheet { Sheet }
import ./turns { Silence, Turn }

// Time to turn comes first, and looks only decide between ways that are equally hurried.
pub data Cost {
  hurry: Int = 0,  // The half seconds that turns are short by, each rounded up.
  looks: Int = 0,
}

pub fn Cost.plus(self, other: Cost) -> Cost {
  Cost { hurry: @hurry + other.hurry, looks: @looks + other.looks }
}

pub fn Cost.is_below(self, other: Cost) -> Bool { (@hurry, @looks) < (other.hurry, other.looks) }

// All that later turns depend on, of the page turns so far. Outside a repeat, that's just `turns`.
pub data Tally {
  turns: Size = 0,        // since her last note, the first time through
  turns_again: Size = 0,  // since her last note, the second time, once the repeat has had one

  // The turns before the repeat's first note. The second time, they share a rest with the turns at
  // the repeat's end, so their cost isn't known until then.
  leading: Size = 0,
  turns_back: Bool = false,  // The jump back will be a turn.
  turns_on: Bool = false,    // The jump over the first ending will be a turn.
}

pub Tally is Ordered

// If so, no way to go on costs more after this tally than after the other.
pub fn Tally.is_at_most(self, other: Tally) -> Bool {
  @turns <= other.turns
    and @turns_again <= other.turns_again
    and @leading <= other.leading
    and (other.turns_back or not @turns_back)
    and (other.turns_on or not @turns_on)
}

// The half seconds that a turn is short by.
pub fn hurry_at(sheet: Sheet, turn: Turn) -> Int {
  max(sheet.turn_time - turn.available, 0s).micros().ceil_div(500_000)
}

// The same, after `earlier` others in this rest.
fn turn_hurry(sheet: Sheet, rest: Silence, earlier: Size) -> Int {
  claim result == short_by(sheet, rest.total().micros(), earlier)

  hurry_at(sheet, turns.judge(rest, sheet.turn_time, earlier))
}

// Looks don't depend on earlier turns, so counting too few of those only makes the hurry too low.
fn turn_looks(sheet: Sheet, rest: Silence) -> Int {
  looks.of_turn(turns.judge(rest, sheet.turn_time).verdict)
}

// Makes a turn in a rest that has had `made` already.
fn make_turn(sheet: Sheet, rest: Silence, edit made: Size) -> Cost {
  cost = Cost { hurry: turn_hurry(sheet, rest, made), looks: turn_looks(sheet, rest) }
  made += 1
  cost
}

fn hurry_of_run(sheet: Sheet, rest: Silence, earlier: Size, count: Size) -> Int {
  claim result == run_short_by(sheet, rest.total().micros(), earlier, count)

  var hurry = 0
  for done in 0..count { hurry += turn_hurry(sheet, rest, earlier + done) }

  hurry
}

// A tally, and what it cost to get there from the one before.
pub data Step { tally: Tally, cost: Cost }

// Turns the page after a bar that has no `:|`.
fn Tally.turn_page(self, sheet: Sheet, course: Course, bar: Size) -> Step {
  passage = course.passages[bar]
  var tally = self
  var cost = make_turn(sheet, course.visits[passage.time].rest, edit tally.turns)
  repeat = passage.repeat else return Step { tally, cost }
  tally.turns_back = true
  if bar + 1 >= repeat.ending {
    tally.turns_on = true
    return Step { tally, cost }
  }

  second_rest = course.visits[passage.time + repeat.to - repeat.from].rest
  if bar < repeat.first_note {
    tally.leading += 1
    cost.looks += turn_looks(sheet, second_rest)
  } else {
    cost = cost.plus(make_turn(sheet, second_rest, edit tally.turns_again))
  }

  Step { tally, cost }
}

// Goes back from the `:|` at `time`, and leaves the repeat after the second time through.
fn Tally.close(
  self,
  sheet: Sheet,
  course: Course,
  time: Size,
  repeat: Repeat,
  is_turned: Bool,
) -> Step {
  rest = course.visits[time].rest
  var made = @turns, cost = Cost {}
  if @turns_back { cost = make_turn(sheet, rest, edit made) }
  cost.hurry += hurry_of_run(sheet, rest, made, @leading)
  made = if repeat.first_note < repeat.ending { @turns_again } else { made + @leading }
  if (is_turned or @turns_on) and repeat.to < course.passages.size {
    cost =
      cost.plus(make_turn(sheet, course.visits[time + repeat.ending - repeat.from].rest, edit made))
  }

  Step { tally: Tally { turns: made }, cost }
}

fn Tally.leave(self, sheet: Sheet, course: Course, bar: Size, is_turned: Bool) -> Step {
  passage = course.passages[bar]
  if passage.repeat is some(repeat) and repeat.to == bar + 1 {
    return @close(sheet, course, passage.time, repeat, is_turned)
  }

  if is_turned { @turn_page(sheet, course, bar) } else { Step { tally: self, cost: Cost {} } }
}

fn Tally.play(self, course: Course, bar: Size) -> Tally {
  passage = course.passages[bar]
  if not course.visits[passage.time].has_note { return self }
  is_skipped = passage.repeat is some(repeat) and bar >= repeat.ending
  Tally { ..self, turns: 0, turns_again: if is_skipped { @turns_again } else { 0 } }
}

// Leaves a bar, and plays any that's written next.
fn Tally.pass(self, sheet: Sheet, course: Course, bar: Size, is_turned: Bool) -> Step {
  step = @leave(sheet, course, bar, is_turned)
  if bar + 1 == course.passages.size { return step }
  Step { ..step, tally: step.tally.play(course, bar + 1) }
}

// A part's course, and how many turns in one rest are counted. Any more are taken to be that many.
pub data Counter { course: read Course, most_turns: Size }

// Crosses the bar line before `bars[at]`, with or without a page turn, and plays any bar after it.
pub fn Counter.cross(self, part: Part, before: Tally, at: Size, is_turned: Bool) -> Step {
  proved require is_course(part.bars, @course) and 0 < at <= part.bars.size
  claim is_crossing(part, @course, before, at, is_turned, result)

  step = before.pass(part.sheet, @course, at - 1, is_turned)
  prove every rival: Rival {
    is_fair_to(part, @course, rival, before, at, is_turned, step)
  } by {
    if agrees(part, @course, rival, before, at, is_turned) {
      passing_is_fair(part, @course, rival.turned, at - 1, before, is_turned)
    }
  }

  after = step.tally
  tally = Tally {
    ..after,
    turns: min(after.turns, @most_turns),
    turns_again: min(after.turns_again, @most_turns),
    leading: min(after.leading, @most_turns),
  }

  Step { tally, cost: step.cost }
}

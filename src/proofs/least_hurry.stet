// Why the search misses no breaks that are less hurried. Take any rival layout. At the end of each
// of its lines, the search has a route in the same slot, with no more turns counted and no more
// hurry.
part of breaks

spec fn is_within(route: Route?, hurry: Int) -> Bool {
  route is some(found) and found.cost.hurry <= hurry
}

spec fn is_no_worse(route: Route?, other: Route?) -> Bool {
  known = other else return true
  is_within(route, known.cost.hurry)
}

spec fn improves_on(before: [Route?], after: [Route?]) -> Bool {
  after.size == before.size and every slot, route in before { is_no_worse(after[slot], route) }
}

// What a route has to match.
spec data Goal { slot: Int, count: Count, hurry: Int }

spec fn goal_at(part: Part, course: Course, turned: [Bool], at: Int, slot: Int) -> Goal {
  Goal {
    slot,
    count: true_count(part, course, turned, at),
    hurry: hurry_paid(part, course, turned, at),
  }
}

spec fn meets(layer: Layer, goal: Goal) -> Bool {
  is_within_count(layer.tally, goal.count)
    and 0 <= goal.slot < layer.routes.size
    and is_within(layer.routes[goal.slot], goal.hurry)
}

spec fn reaches(layers: [Layer], goal: Goal) -> Bool {
  any layer in layers { meets(layer, goal) }
}

spec fn loses_no_goal(before: [Layer], after: [Layer]) -> Bool {
  every goal: Goal {
    if reaches(before, goal) { reaches(after, goal) }
  }
}

// Whether the layers reach every goal that a route with this tally and hurry would.
spec fn has_route(layers: [Layer], slot: Int, counted: Tally, hurry: Int) -> Bool {
  every goal: Goal {
    if goal.slot == slot and is_within_count(counted, goal.count) and hurry <= goal.hurry {
      reaches(layers, goal)
    }
  }
}

spec fn has_routes(layers: [Layer], starts: [Route?], line: Step) -> Bool {
  every slot, start in starts {
    if start is some(route) {
      has_route(layers, slot, line.tally, route.cost.hurry + line.cost.hurry)
    }
  }
}

// Whether `after[at]` has this tally, and at most an empty layer has been added.
spec fn has_layer(
  before: [Layer],
  after: [Layer],
  slot_count: Int,
  counted: Tally,
  at: Int,
) -> Bool {
  after.get(at)?.tally == counted and loses_no_goal(before, after) and every layer in after {
    before.has(layer)
      or (layer.routes.size == slot_count and every route in layer.routes { route is none })
  }
}

// A rival's turns, and the slots of two of its lines that follow one another.
spec data Move { turned: [Bool], from_slot: Int, to_slot: Int }

// Whether the second line can start at bar `at`, with just the turn that the rival has there.
spec fn is_allowed(part: Part, slots: [Slot], at: Int, move: Move) -> Bool {
  slot = slots.get(move.from_slot) else return false
  is_turned = move.turned.get(at - 1) == true
  (slot.below == move.to_slot and not is_turned)
    or (slot.overleaf == move.to_slot
      and is_turned == needs_turn(part.sheet.opening, slot.place.page))
}

// Whether the search has kept up with the rival as far as bar `at`, where its second line starts.
spec fn is_open(
  part: Part,
  course: Course,
  slots: [Slot],
  ended: [Layer],
  at: Int,
  move: Move,
) -> Bool {
  if at == 0 { return move.to_slot == 0 }
  is_allowed(part, slots, at, move)
    and reaches(ended, goal_at(part, course, move.turned, at, move.from_slot))
}

// Whether `next` keeps up with every such rival whose second line is `bars[from..to]`.
spec fn covers(
  part: Part,
  course: Course,
  slots: [Slot],
  ended: [Layer],
  from: Int,
  next: [Layer],
  to: Int,
) -> Bool {
  every move: Move {
    if is_open(part, course, slots, ended, from, move) and not has_turn(move.turned, from, to - 1) {
      reaches(next, goal_at(part, course, move.turned, to, move.to_slot))
    }
  }
}

// Whether `starts` has both ways to go on from one slot of a layer.
spec fn is_offered(
  part: Part,
  slots: [Slot],
  layer: Layer,
  index: Int,
  straight_on: Step,
  with_turn: Step,
  starts: [Layer],
) -> Bool {
  slot = slots.get(index) else return true
  some(some(route)) = layer.routes.get(index) else return true
  step = if needs_turn(part.sheet.opening, slot.place.page) { with_turn } else { straight_on }
  has_route(starts, slot.overleaf, step.tally, route.cost.hurry + step.cost.hurry)
    and if slot.below is some(below) {
      has_route(starts, below, straight_on.tally, route.cost.hurry + straight_on.cost.hurry)
    }
}

// Whether `starts` keeps up with every rival that one layer has kept up with.
spec fn carries_on(
  part: Part,
  course: Course,
  slots: [Slot],
  layer: Layer,
  at: Int,
  starts: [Layer],
) -> Bool {
  every move: Move {
    if is_allowed(part, slots, at, move)
        and meets(layer, goal_at(part, course, move.turned, at, move.from_slot)) {
      reaches(starts, goal_at(part, course, move.turned, at + 1, move.to_slot))
    }
  }
}

proof fn offers_carry_on(
  part: Part,
  course: Course,
  slots: [Slot],
  layer: Layer,
  at: Int,
  straight_on: Step,
  with_turn: Step,
  starts: [Layer],
) {
  require 0 < at < part.bars.size, course.passages.size == part.bars.size
  require tally.is_crossing(part, course, layer.tally, at, false, straight_on)
  require tally.is_crossing(part, course, layer.tally, at, true, with_turn)
  require every i in 0..slots.size {
    is_offered(part, slots, layer, i, straight_on, with_turn, starts)
  }

  claim carries_on(part, course, slots, layer, at, starts)
}

// Whether `line` has no more than any rival counts and pays after the first bar of a line, which is
// `bars[from..to]` and had the tally `first` after that bar.
spec fn is_line(part: Part, course: Course, first: Tally, from: Int, to: Int, line: Step) -> Bool {
  every rival: Rival {
    if is_within_count(first, true_count(part, course, rival.turned, from + 1))
        and not has_turn(rival.turned, from, to - 1) {
      is_within_count(line.tally, true_count(part, course, rival.turned, to))
        and hurry_paid(part, course, rival.turned, from + 1) + line.cost.hurry
          <= hurry_paid(part, course, rival.turned, to)
    }
  }
}

// Whether `after` is the line `before` with the bar `at` too.
spec fn is_longer(part: Part, course: Course, before: Step, at: Int, after: Step) -> Bool {
  every rival: Rival {
    if is_within_count(before.tally, true_count(part, course, rival.turned, at))
        and rival.turned.get(at - 1) != true {
      is_within_count(after.tally, true_count(part, course, rival.turned, at + 1))
        and hurry_paid(part, course, rival.turned, at) + after.cost.hurry - before.cost.hurry
          <= hurry_paid(part, course, rival.turned, at + 1)
    }
  }
}

// Whether `ended` keeps up with every rival that `start` has, as far as the line's end at bar `to`.
spec fn extends(
  part: Part,
  course: Course,
  start: Layer,
  from: Int,
  ended: [Layer],
  to: Int,
) -> Bool {
  every move: Move {
    if meets(start, goal_at(part, course, move.turned, from + 1, move.to_slot))
        and not has_turn(move.turned, from, to - 1) {
      reaches(ended, goal_at(part, course, move.turned, to, move.to_slot))
    }
  }
}

// Nothing has changed as far as bar `from`, and nothing after it has been lost.
spec fn only_gains(before: [List<Layer>], after: [List<Layer>], from: Int) -> Bool {
  after.size == before.size and every at in 0..before.size {
    loses_no_goal(before[at], after[at]) and (at > from or after[at] == before[at])
  }
}

// Whether the first `done` of `starts` have been tried with each of `lines` that fits.
spec fn are_tried(
  part: Part,
  course: Course,
  starts: [Layer],
  done: Int,
  from: Size,
  lines: [Cost?],
  table: [List<Layer>],
) -> Bool {
  done <= starts.size and from + lines.size < table.size and every i in 0..done {
    every to in from + 1..from + lines.size + 1 {
      lines[to - from - 1] is none or extends(part, course, starts[i], from, table[to], to)
    }
  }
}

// Every line from bar `from` that fits has been tried after every route.
spec fn is_complete(
  part: Part,
  course: Course,
  slots: [Slot],
  table: [List<Layer>],
  from: Int,
) -> Bool {
  0 <= from < table.size and every to in 0..table.size {
    if spacing.fits(part.sheet, part.bars, from, to) {
      covers(part, course, slots, table[from], from, table[to], to)
    }
  }
}

// Whether `best` is no more hurried than any rival that this layer has kept up with to the last
// bar.
spec fn is_finished(
  part: Part,
  course: Course,
  layer: Layer,
  slot_count: Int,
  best: Route?,
) -> Bool {
  every rival: Rival {
    every slot in 0..slot_count {
      if meets(layer, goal_at(part, course, rival.turned, part.bars.size, slot)) {
        is_within(best, playing.hurry(part, rival.turned))
      }
    }
  }
}

// The search is over, and `best` is the end of its route.
spec fn is_searched(
  part: Part,
  course: Course,
  slots: [Slot],
  table: [List<Layer>],
  best: Route,
) -> Bool {
  are_slots(part.sheet, part.bars.size, slots)
    and table.size == part.bars.size + 1
    and (every from in 0..part.bars.size { is_complete(part, course, slots, table, from) })
    and every layer in table[part.bars.size] { is_finished(part, course, layer, slots.size, best) }
}

// Whether these lines, which finish page `page`, and the pages after it have the turns in `turned`.
spec fn is_rest_of(
  part: Part,
  turned: [Bool],
  page: Int,
  from: Int,
  line_ends: [Size],
  pages: [List<Size>],
) -> Bool {
  end = line_ends.last() else return false
  0 <= from < end <= turned.size
    and lines_fit(part, from, line_ends)
    and is_layout(part, page + 1, end, pages)
    and not has_turn(turned, from, end - 1)
    and turned[end - 1] == (end < part.bars.size and needs_turn(part.sheet.opening, page))
    and turned[end..] == turned_in(part, page + 1, end, pages)
}

proof fn top_of_page(part: Part, turned: [Bool], page: Int, from: Int, pages: [List<Size>]) {
  require 0 <= from <= turned.size, pages.size > 0, is_layout(part, page, from, pages)
  require turned[from..] == turned_in(part, page, from, pages)
  claim is_rest_of(part, turned, page, from, pages[0], pages[1..])
  claim pages[0].size <= staves_on(part.sheet, page)

  lines_run_on(part, from, pages[0])
}

proof fn one_line_later(
  part: Part,
  turned: [Bool],
  page: Int,
  from: Int,
  line_ends: [Size],
  pages: [List<Size>],
) {
  require is_rest_of(part, turned, page, from, line_ends, pages)

  spec to = line_ends[0]
  claim spacing.fits(part.sheet, part.bars, from, to) and not has_turn(turned, from, to - 1)
  claim if line_ends.size > 1 {
    is_rest_of(part, turned, page, to, line_ends[1..], pages)
      and turned.get(to - 1) != true
      and to < part.bars.size
  }
}

proof fn follows_one_line(
  part: Part,
  course: Course,
  slots: [Slot],
  table: [List<Layer>],
  from: Int,
  to: Int,
  move: Move,
) {
  require is_complete(part, course, slots, table, from), table.size == part.bars.size + 1
  require spacing.fits(part.sheet, part.bars, from, to), not has_turn(move.turned, from, to - 1)
  require is_open(part, course, slots, table[from], from, move)
  claim reaches(table[to], goal_at(part, course, move.turned, to, move.to_slot))
}

// If the search has kept up with a rival as far as bar `from`, it ends up no more hurried.
proof fn no_tail_is_missed(
  part: Part,
  course: Course,
  slots: [Slot],
  table: [List<Layer>],
  best: Route,
  move: Move,
  page: Int,
  from: Int,
  line_ends: [Size],
  pages: [List<Size>],
) {
  require is_searched(part, course, slots, table, best), 0 <= move.to_slot < slots.size
  require is_rest_of(part, move.turned, page, from, line_ends, pages), from < part.bars.size
  require is_open(part, course, slots, table[from], from, move)

  spec slot = slots[move.to_slot]

  require page >= 0, slot.place.page == if page == 0 { 0 } else { 2 - page % 2 }
  require slot.place.line <= from + 1,
    slot.place.line + line_ends.size - 1 <= staves_on(part.sheet, page)

  claim best.cost.hurry <= playing.hurry(part, move.turned)

  decreases part.bars.size - from

  spec to = line_ends[0]
  one_line_later(part, move.turned, page, from, line_ends, pages)
  follows_one_line(part, course, slots, table, from, to, move)
  if line_ends.size > 1 {
    spec next = Move { ..move, from_slot: move.to_slot, to_slot: slot.below else 0 }
    no_tail_is_missed(part, course, slots, table, best, next, page, to, line_ends[1..], pages)
  } else if pages.size > 0 {
    spec next = Move { ..move, from_slot: move.to_slot, to_slot: slot.overleaf }
    top_of_page(part, move.turned, page + 1, to, pages)
    no_tail_is_missed(part, course, slots, table, best, next, page + 1, to, pages[0], pages[1..])
  }
}

proof fn no_layout_is_missed(
  part: Part,
  course: Course,
  slots: [Slot],
  table: [List<Layer>],
  best: Route,
  pages: [List<Size>],
) {
  require is_searched(part, course, slots, table, best), is_layout(part, 0, 0, pages)
  claim best.cost.hurry <= hurry_in(part, pages)

  // The first line always starts in slot 0.
  spec move = Move { turned: turned_in(part, 0, 0, pages), from_slot: 0, to_slot: 0 }
  no_tail_is_missed(part, course, slots, table, best, move, 0, 0, pages[0], pages[1..])
}

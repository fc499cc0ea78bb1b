// Chooses the line breaks and the page breaks together, as the cheapest of all ways to set the
// part.
part proofs/breaks

import ./part { Bar, Part }
import ./sheet { Sheet, needs_turn, staves_on }
import ./spacing { Demand }
import ./turns { Silence }

// Whether these lines, given by their ends, take up at `from` and each have room for their bars.
pub spec fn lines_fit(part: Part, from: Int, line_ends: [Size]) -> Bool {
  every i, to in line_ends {
    spacing.fits(part.sheet, part.bars, if i == 0 { from } else { line_ends[i - 1] }, to)
  }
}

// Whether `pages` is a way to set the bars from `from` on, starting on page `page`. Each has at
// least one line, and no more lines than staves.
pub spec fn is_layout(part: Part, page: Int, from: Int, pages: [List<Size>]) -> Bool {
  line_ends = pages.first() else return from == part.bars.size
  end = line_ends.last() else return false
  line_ends.size <= staves_on(part.sheet, page)
    and lines_fit(part, from, line_ends)
    and is_layout(part, page + 1, end, pages[1..])
}

// The half seconds, rounded up, that a rest is short of the time that a turn needs.
pub spec fn half_seconds_short(sheet: Sheet, free_micros: Int) -> Int {
  claim result >= 0

  (max(sheet.turn_time.micros() - free_micros, 0) + 499_999) / 500_000
}

// The half seconds that the player lacks if this page ends `end` bars into the part.
pub spec fn hurry_after(part: Part, page: Int, end: Int) -> Int {
  is_turned = end < part.bars.size and needs_turn(part.sheet.opening, page)
  if is_turned {
    half_seconds_short(part.sheet, turns.micros_free(part.bars, end))
  } else {
    0
  }
}

// The same for all the turns of a layout that starts on page `page`.
pub spec fn hurry_in(part: Part, page: Int, pages: [List<Size>]) -> Int {
  line_ends = pages.first() else return 0
  hurry_after(part, page, line_ends.last() else 0) + hurry_in(part, page + 1, pages[1..])
}

// Whether `silences` has the time that's free at each bar line.
pub spec fn are_timed(part: Part, silences: [Silence]) -> Bool {
  silences.size == part.bars.size + 1 and every at, silence in silences {
    silence.total().micros() == turns.micros_free(part.bars, at)
  }
}

// Time to turn comes first, and looks only decide between ways that are equally hurried.
data Cost {
  hurry: Int = 0,  // The half seconds that turns are short by, each rounded up.
  looks: Int = 0,
}

fn Cost.plus(self, other: Cost) -> Cost {
  Cost { hurry: @hurry + other.hurry, looks: @looks + other.looks }
}

fn Cost.is_below(self, other: Cost) -> Bool { (@hurry, @looks) < (other.hurry, other.looks) }

// Returns none if the bars can't share a line. Several bars have to keep half their weight, so that
// long notes still look long. A single bar can't be split, so it may go down to the minimum.
fn line_cost(width: Int, demand: Demand, bar_count: Int, is_last: Bool) -> Cost? {
  claim (result is not none)
    == (width >= demand.least and (bar_count <= 1 or 2 * (width - demand.least) >= demand.weight))
  claim if result is some(cost) { cost.hurry == 0 }

  spare = width - demand.least
  if spare < 0 or (bar_count > 1 and 2 * spare < demand.weight) { return none }
  shared_out = if is_last { min(spare, spacing.ragged_above * demand.weight) } else { spare }

  // Halving and doubling are equally far from ideal, but a tight line is harder to read.
  distance = (F64(shared_out + 1) / F64(demand.weight + 1)).ln()
  severity = if distance < 0.0 { 3000.0 } else { 1000.0 }
  Cost { looks: (severity * distance * distance).to_int() else panic("a logarithm is small") }
}

// What it costs to end a page with this many lines. `silence` is none at the end of the part.
fn page_cost(sheet: Sheet, page: Size, lines: Int, silence: Silence?) -> Cost {
  proved require (silence?.total() else 0s) >= 0s
  claim result.hurry
    == if silence is some(rest) and needs_turn(sheet.opening, page) {
      half_seconds_short(sheet, rest.total().micros())
    } else {
      0
    }

  staves = sheet.ruling_of(page).staves
  empty = staves - lines
  for_emptiness = if silence is none { 1500 } else { 5000 }
  paper = Cost { looks: 1500 + for_emptiness * empty * empty / (staves * staves) }
  rest = silence else return paper
  if not sheet.turns_after(page) { return paper }
  turn = turns.judge(rest, sheet.turn_time)
  paper.plus(match turn.verdict {
    :in_time => Cost {}
    :at_once => Cost { looks: 1000 }
    :hurried => Cost { hurry: (sheet.turn_time - turn.available).micros().ceil_div(500_000) }
  })
}

// Every page is ruled and turned like page 0, 1 or 2, so the search needs only those three.
fn page_after(page: Size) -> Size {
  if page == 1 { 2 } else { 1 }
}

// A place that a line can have on a page. Lines count from 1.
data Slot { page: Size, line: Int }

// The cheapest way found to reach some point, and the line that it came by: the slot that the line
// before was in, and the bar that that one ended at.
data Route { cost: Cost, from_bar: Size, from_slot: Size }

fn keep_cheaper(edit best: Route?, route: Route) {
  if best is some(known) and not route.cost.is_below(known.cost) { return }
  best = route
}

fn slots_on(sheet: Sheet, page: Size, bar_count: Size) -> List<Slot> {
  claim result.size == min(staves_on(sheet, page), bar_count)
  claim every index, slot in result { slot.page == page and slot.line == index + 1 }

  lines = min(sheet.ruling_of(page).staves, bar_count)
  List.filled_by(lines, index => Slot { page, line: index + 1 })
}

fn slots_for(sheet: Sheet, bar_count: Size) -> List<Slot> {
  proved require bar_count > 0
  claim are_slots(sheet, bar_count, result)

  slots_on(sheet, 0, bar_count) + slots_on(sheet, 1, bar_count) + slots_on(sheet, 2, bar_count)
}

// Given the routes that end a line at bar `at` in each slot, returns those that start one there.
fn start_lines(
  part: Part,
  slots: [Slot],
  ended: [Route?],
  at: Size,
  silence: Silence,
) -> List<Route?> {
  proved require are_slots(part.sheet, part.bars.size, slots) and ended.size == slots.size
  proved require at < part.bars.size
    and silence.total().micros() == turns.micros_free(part.bars, at)
  claim result.size == slots.size
  claim every index, start in result {
    if start is some(route) {
      route.from_bar == at and follows(part, slots, ended, index, route)
    }
  }

  claim carries_on(part, slots, ended, at, result, slots.size)

  var starts = List<Route?>.filled(slots.size, none)
  tops = List.filled_by(3, page => {
    slots.find(Slot { page, line: 1 }) else panic("every page has a first line")
  })

  for index, slot in slots {
    invariant every i, start in starts {
      if start is some(known) {
        known.from_bar == at and follows(part, slots, ended, i, known)
      }
    }

    invariant carries_on(part, slots, ended, at, starts, index)

    route = ended[index] else continue
    same_page = Route { cost: route.cost, from_bar: at, from_slot: index }
    if slots.get(index + 1)?.page == slot.page { keep_cheaper(edit starts[index + 1], same_page) }
    cost = route.cost.plus(page_cost(part.sheet, slot.page, slot.line, silence))
    keep_cheaper(edit starts[tops[page_after(slot.page)]], Route { ..same_page, cost })
  }

  starts
}

// Offers each slot the route that starts a line in it, with that line's cost added.
fn end_line(edit ended: List<Route?>, starts: [Route?], line: Cost) {
  proved require ended.size == starts.size and line.hurry == 0
  claim takes_from(old ended, starts, ended)
  claim improves_on(old ended, ended) and improves_on(starts, ended)

  for index, start in starts {
    route = start else continue
    keep_cheaper(edit ended[index], Route { ..route, cost: route.cost.plus(line) })
  }
}

// What each bar asks of a line, and the room for a change of meter at each bar line.
data Widths { demands: List<Demand>, courtesy_rooms: List<Size> }

fn measure(part: Part) -> Widths {
  claim are_measured(part, result)

  Widths {
    demands: part.bars.map(bar => spacing.demand(part.sheet, bar)),
    courtesy_rooms: List.filled_by(part.bars.size + 1, at => {
      spacing.signature_room(part.sheet, spacing.courtesy(part.bars, at))
    }),
  }
}

// Tries every line that starts at bar `from`, after each of the routes in `starts`.
fn try_lines(
  part: Part,
  widths: Widths,
  edit routes: List<List<Route?>>,
  from: Size,
  starts: [Route?],
) {
  proved require are_measured(part, widths) and from < part.bars.size
  proved require is_table(part, routes, starts.size)
  claim are_tried(part, old routes, from, starts, routes, routes.size)

  bars = part.bars
  var demand = Demand {}
  for to in from + 1..routes.size {
    invariant demand.least == spacing.least_for(part.sheet, bars[from..to - 1])
    invariant demand.weight == spacing.weight_for(part.sheet, bars[from..to - 1])
    invariant are_tried(part, old routes, from, starts, routes, to)

    prove bars[from..to] == bars[from..to - 1] + [bars[to - 1]]
    demand = demand.plus(widths.demands[to - 1])
    width = part.sheet.line_width() - widths.courtesy_rooms[to]
    line = line_cost(width, demand, to - from, to == bars.size) else {
      // A signature takes as much room inside a line as at its end, so no longer line fits either.
      prove not spacing.fits(part.sheet, bars, from, to)
      proof longer_lines_fit_worse(part.sheet, bars, from, to)
      return
    }

    prove spacing.fits(part.sheet, bars, from, to)
    end_line(edit routes[to], starts, line)
  }
}

// Returns `routes[at][slot]`, the cheapest way to set `bars[..at]` with the last line in `slot`.
fn search(part: Part, slots: [Slot], silences: [Silence]) -> List<List<Route?>> {
  proved require are_slots(part.sheet, part.bars.size, slots) and are_timed(part, silences)
  claim are_traced(part, slots, result, part.bars.size)
  claim are_complete(part, slots, result, part.bars.size)

  widths = measure(part)
  var routes = List.filled(part.bars.size + 1, List<Route?>.filled(slots.size, none))
  for from in 0..part.bars.size {
    invariant are_traced(part, slots, routes, from) and are_complete(part, slots, routes, from)

    var starts = start_lines(part, slots, routes[from], from, silences[from])
    if from == 0 {
      starts[0] = Route { cost: Cost {}, from_bar: 0, from_slot: 0 }
    }

    spec before = routes
    prove are_starts(part, slots, before[from], from, starts)
    try_lines(part, widths, edit routes, from, starts)
    proof stays_traced(part, slots, before, routes, from, starts)
    proof stays_complete(part, slots, before, routes, from, starts)
  }

  routes
}

// Returns the pages, each as the ends of its lines, which are indexes into the part's bars.
// Every bar has to fit on a line by itself.
pub fn choose(part: Part, silences: [Silence]) -> List<List<Size>> {
  proved require are_timed(part, silences)
  claim is_layout(part, 0, 0, result)
  claim every other: List<List<Size>> {
    if is_layout(part, 0, 0, other) { hurry_in(part, 0, result) <= hurry_in(part, 0, other) }
  }

  slots = slots_for(part.sheet, part.bars.size)
  routes = search(part, slots, silences)
  var best: Route? = none
  for index, slot in slots {
    invariant if best is some(known) {
      known.from_slot < slots.size
        and routes[part.bars.size][known.from_slot]?.cost.hurry == known.cost.hurry
    }

    invariant every i in 0..index { is_no_worse(best, routes[part.bars.size][i]) }

    route = routes[part.bars.size][index] else continue
    cost = route.cost.plus(page_cost(part.sheet, slot.page, slot.line, none))
    keep_cheaper(edit best, Route { cost, from_bar: part.bars.size, from_slot: index })
  }

  last = best else panic("one bar on each line is always a way")
  prove every other: List<List<Size>> {
    if is_layout(part, 0, 0, other) { last.cost.hurry <= hurry_in(part, 0, other) }
  } by {
    no_layout_is_missed(part, slots, routes, last.cost.hurry, other)
  }

  trace_back(part, slots, routes, last.from_slot)
}

// Follows the routes back from the part's last line, which is in `last_slot`.
fn trace_back(
  part: Part,
  slots: [Slot],
  routes: [List<Route?>],
  last_slot: Size,
) -> List<List<Size>> {
  proved require are_slots(part.sheet, part.bars.size, slots)
  proved require are_traced(part, slots, routes, part.bars.size)
  proved require last_slot < slots.size and routes[part.bars.size][last_slot] is not none
  claim is_layout(part, 0, 0, result)
  claim hurry_in(part, 0, result) == routes[part.bars.size][last_slot]?.cost.hurry

  spec total = routes[part.bars.size][last_slot]?.cost.hurry else 0
  var pages = List<List<Size>>(), line_ends = List<Size>()
  var at: Size = part.bars.size, slot = last_slot
  while at > 0 {
    invariant if at > 0 {
      slot < slots.size
        and is_tail(part, slots[slot], at, line_ends.reversed(), pages.reversed())
        and routes[at][slot] is some(found)
        and total
          == found.cost.hurry
            + hurry_in_tail(part, slots[slot], at, line_ends.reversed(), pages.reversed())
    } else {
      is_layout(part, 0, 0, pages.reversed()) and total == hurry_in(part, 0, pages.reversed())
    }

    route = routes[at][slot] else panic("a route only comes from another")
    prove is_traced(part, slots, routes, at, slot, route)
    proof one_line_earlier(
      part,
      slots[slot],
      route.from_bar,
      at,
      line_ends.reversed(),
      pages.reversed(),
    )
    spec later_lines = line_ends.reversed()
    spec later_pages = pages.reversed()
    line_ends.push(at)
    prove line_ends.reversed() == [at] + later_lines
    if slots[slot].line == 1 {
      pages.push(replace(edit line_ends, []).reversed())
      prove pages.reversed() == [[at] + later_lines] + later_pages
    }

    at = route.from_bar
    slot = route.from_slot
  }

  pages.reversed()
}

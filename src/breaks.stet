// Chooses the line breaks and the page breaks together, as the cheapest of all ways to set the
// part.
part proofs/breaks

import ./part { Bar, Part }
import ./playing { half_seconds_short }
import ./sheet { Percentage, Sheet, needs_turn, staves_on }
import ./spacing { Demand }
import ./turns { Silence }

// Whether these lines, given by their ends, take up at `from` and each have room for their bars.
pub spec fn lines_fit(part: Part, from: Int, line_ends: [Size]) -> Bool {
  every i, to in line_ends {
    spacing.fits(part.sheet, part.bars, if i == 0 { from } else { line_ends[i - 1] }, to)
  }
}

// Whether `pages` is a way to set the bars from `from` on, starting on page `page`. Each has at
// least one line, and no more lines than staves.
pub spec fn is_layout(part: Part, page: Int, from: Int, pages: [List<Size>]) -> Bool {
  line_ends = pages.first() else return from == part.bars.size
  end = line_ends.last() else return false
  line_ends.size <= staves_on(part.sheet, page)
    and lines_fit(part, from, line_ends)
    and is_layout(part, page + 1, end, pages[1..])
}

// Whether a turn follows each of `bars[from..end]`, if they're page `page`.
pub spec fn turned_on_page(part: Part, page: Int, from: Int, end: Int) -> [Bool] {
  is_turned = end < part.bars.size and needs_turn(part.sheet.opening, page)
  range_list(from, end).map(at => is_turned and at == end - 1)
}

// The same for a layout that starts at bar `from` on page `page`.
pub spec fn turned_in(part: Part, page: Int, from: Int, pages: [List<Size>]) -> [Bool] {
  line_ends = pages.first() else return []
  end = line_ends.last() else from
  turned_on_page(part, page, from, end) + turned_in(part, page + 1, end, pages[1..])
}

pub fn turned_bars(part: Part, pages: [List<Size>]) -> List<Bool> {
  proved require is_layout(part, 0, 0, pages)
  claim result == turned_in(part, 0, 0, pages) and result.size == part.bars.size

  var turned = List<Bool>()
  for page, line_ends in pages {
    end = line_ends[line_ends.size - 1]
    turned.grow_to(end - 1, false)
    turned.push(end < part.bars.size and part.sheet.turns_after(page))
  }

  turned
}

// The half seconds that the player lacks if this page ends `end` bars into the part, and she has
// already made `earlier` turns since her last note.
pub spec fn hurry_after(part: Part, page: Int, end: Int, earlier: Int) -> Int {
  is_turned = end < part.bars.size and needs_turn(part.sheet.opening, page)
  if not is_turned { return 0 }
  free = turns.micros_free(part.bars, end)
  half_seconds_short(part.sheet, turns.micros_left(free, part.sheet.turn_time, earlier))
}

// Her turns since her last note when she reaches bar `to`, if they were `made` at bar `from` and
// there's no turn between.
pub spec fn turns_kept(part: Part, from: Int, to: Int, made: Int) -> Int {
  if turns.plays(part.bars, from, to) { 0 } else { made }
}

pub spec fn turns_added(sheet: Sheet, page: Int) -> Int {
  if needs_turn(sheet.opening, page) { 1 } else { 0 }
}

// The half seconds that she lacks in all the turns of a layout. It starts at bar `from` on page
// `page`, when she has `made` turns since her last note.
pub spec fn hurry_in(part: Part, page: Int, from: Int, made: Int, pages: [List<Size>]) -> Int {
  line_ends = pages.first() else return 0
  end = line_ends.last() else from
  earlier = turns_kept(part, from, end, made)
  hurry_after(part, page, end, earlier)
    + hurry_in(part, page + 1, end, earlier + turns_added(part.sheet, page), pages[1..])
}

// No breaks leave less time missing than this.
pub spec fn is_least_hurry(part: Part, hurry: Int) -> Bool {
  every other: List<List<Size>> {
    if is_layout(part, 0, 0, other) { hurry <= hurry_in(part, 0, 0, 0, other) }
  }
}

// Whether `silences` has the time that's free at each bar line.
pub spec fn are_timed(part: Part, silences: [Silence]) -> Bool {
  silences.size == part.bars.size + 1 and every at, silence in silences {
    silence.total().micros() == turns.micros_free(part.bars, at)
  }
}

// Time to turn comes first, and looks only decide between ways that are equally hurried.
data Cost {
  hurry: Int = 0,  // The half seconds that turns are short by, each rounded up.
  looks: Int = 0,
}

fn Cost.plus(self, other: Cost) -> Cost {
  Cost { hurry: @hurry + other.hurry, looks: @looks + other.looks }
}

fn Cost.is_below(self, other: Cost) -> Bool { (@hurry, @looks) < (other.hurry, other.looks) }

// Returns none if the bars can't share a line. Several bars have to keep `tightest` percent of
// their weight, so that long notes still look long. A single bar can't be split, so it may go down
// to the minimum.
fn line_cost(
  width: Int,
  demand: Demand,
  bar_count: Int,
  is_last: Bool,
  tightest: Percentage,
) -> Cost? {
  claim (result is not none)
    == (width >= demand.least
      and (bar_count <= 1 or 100 * (width - demand.least) >= tightest * demand.weight))
  claim if result is some(cost) { cost.hurry == 0 }

  spare = width - demand.least
  if spare < 0 or (bar_count > 1 and 100 * spare < tightest * demand.weight) { return none }
  shared_out = if is_last { min(spare, spacing.ragged_above * demand.weight) } else { spare }

  // Halving and doubling are equally far from ideal, but a tight line is harder to read.
  distance = (F64(shared_out + 1) / F64(demand.weight + 1)).ln()
  severity = if distance < 0.0 { 3000.0 } else { 1000.0 }
  Cost { looks: (severity * distance * distance).to_int() else panic("a logarithm is small") }
}

// The half seconds that a turn is short by, after `earlier` others in the same rest.
fn turn_hurry(sheet: Sheet, rest: Silence, earlier: Size) -> Int {
  claim result
    == half_seconds_short(sheet, turns.micros_left(rest.total().micros(), sheet.turn_time, earlier))

  available = turns.judge(rest, sheet.turn_time, earlier).available
  max(sheet.turn_time - available, 0s).micros().ceil_div(500_000)
}

// What it costs to end a page at this place. `silence` is none at the end of the part.
fn page_cost(sheet: Sheet, place: Place, silence: Silence?) -> Cost {
  claim result.hurry
    == if silence is some(rest) and needs_turn(sheet.opening, place.page) {
      left = turns.micros_left(rest.total().micros(), sheet.turn_time, place.turns)
      half_seconds_short(sheet, left)
    } else {
      0
    }

  staves = sheet.ruling_of(place.page).staves
  empty = staves - place.line
  for_emptiness = if silence is none { 1500 } else { 5000 }
  paper = Cost { looks: 1500 + for_emptiness * empty * empty / (staves * staves) }
  rest = silence else return paper
  if not sheet.turns_after(place.page) { return paper }

  // Looks don't depend on earlier turns, so `choose` only has to check the hurry.
  is_rest_overleaf = turns.judge(rest, sheet.turn_time).verdict is :at_once
  paper.plus(Cost {
    hurry: turn_hurry(sheet, rest, place.turns),
    looks: if is_rest_overleaf { 1000 } else { 0 },
  })
}

// Every page is ruled and turned like page 0, 1 or 2, so the search needs only those three.
fn page_after(page: Size) -> Size {
  if page == 1 { 2 } else { 1 }
}

// Where a line is on a page, counting from 1, and the turns that the player has made since her last
// note.
data Place { page: Size, line: Int, turns: Size }

// A place, and the indexes of the slots that it leads to.
data Slot {
  place: Place,
  below: Size?,    // the next staff
  overleaf: Size,  // the top of the next page
  played: Size,    // the same staff, once she has played a note
}

// The cheapest way found to reach some point, and the line that it came by: the slot that the line
// before was in, and the bar that that one ended at.
data Route { cost: Cost, from_bar: Size, from_slot: Size }

fn keep_cheaper(edit best: Route?, route: Route) {
  if best is some(known) and not route.cost.is_below(known.cost) { return }
  best = route
}

fn places_on(sheet: Sheet, page: Size, bar_count: Size, most_turns: Size) -> List<Place> {
  proved require bar_count > 0
  claim result.first() == Place { page, line: 1, turns: 0 }
  claim every place in result {
    place.page == page and 1 <= place.line <= staves_on(sheet, page)
  }

  lines = min(sheet.ruling_of(page).staves, bar_count)
  List.filled_by(lines * (most_turns + 1), index => {
    Place { page, line: index % lines + 1, turns: index / lines }
  })
}

fn index_of(places: [Place], place: Place) -> Size {
  places.find(place) else panic("every place has a slot")
}

// The slots count the turns in one rest up to `most_turns`, and take any more to be that many.
fn slots_for(sheet: Sheet, bar_count: Size, most_turns: Size) -> List<Slot> {
  proved require bar_count > 0
  claim are_slots(sheet, bar_count, result)

  places = places_on(sheet, 0, bar_count, most_turns)
    + places_on(sheet, 1, bar_count, most_turns)
    + places_on(sheet, 2, bar_count, most_turns)

  var slots = List<Slot>()
  for at, place in places {
    invariant slots.size == at and every i, slot in slots {
      slot.place == places[i] and is_linked(sheet, bar_count, places, slot)
    }

    is_lowest = place.line >= min(sheet.ruling_of(place.page).staves, bar_count)
    turned = min(place.turns + if sheet.turns_after(place.page) { 1 } else { 0 }, most_turns)
    slots.push(Slot {
      place,
      below: if is_lowest {
        none
      } else {
        index_of(places, Place { ..place, line: place.line + 1 })
      },
      overleaf: index_of(places, Place { page: page_after(place.page), line: 1, turns: turned }),
      played: index_of(places, Place { ..place, turns: 0 }),
    })
  }

  prove slots.map(slot => slot.place) == places
  slots
}

// Given the routes that end a line at bar `at` in each slot, returns those that start one there.
fn start_lines(
  part: Part,
  slots: [Slot],
  ended: [Route?],
  at: Size,
  silence: Silence,
) -> List<Route?> {
  proved require are_slots(part.sheet, part.bars.size, slots) and ended.size == slots.size
  proved require at < part.bars.size
    and silence.total().micros() == turns.micros_free(part.bars, at)
  claim are_starts(slots, ended, at, result)
  claim covers(part, slots, ended, at, result, false)

  var starts = List<Route?>.filled(slots.size, none)
  if at == 0 {
    starts[0] = Route { cost: Cost {}, from_bar: 0, from_slot: 0 }
    return starts
  }

  for index, slot in slots {
    invariant carries_on(part, slots, ended, at, starts, false, index)

    route = ended[index] else continue
    same_page = Route { cost: route.cost, from_bar: at, from_slot: index }
    if slot.below is some(below) { keep_cheaper(edit starts[below], same_page) }
    cost = route.cost.plus(page_cost(part.sheet, slot.place, silence))
    keep_cheaper(edit starts[slot.overleaf], Route { ..same_page, cost })
  }

  starts
}

// The routes that start a line, in the slots that it ends in if it's all rests, and if it isn't.
data Starts { silent: List<Route?>, played: List<Route?> }

// A note ends the rest, so routes that differ only in their turns since the last one meet again.
fn after_a_note(slots: [Slot], starts: [Route?]) -> List<Route?> {
  proved require starts.size == slots.size and every slot in slots { slot.played < slots.size }
  claim are_merged(slots, starts, result, slots.size)

  var merged = List<Route?>.filled(slots.size, none)
  for index, start in starts {
    route = start else continue
    keep_cheaper(edit merged[slots[index].played], route)
  }

  merged
}

// Offers each slot the route that starts a line in it, with that line's cost added.
fn end_line(edit ended: List<Route?>, starts: [Route?], line: Cost) {
  proved require ended.size == starts.size and line.hurry == 0
  claim takes_from(old ended, starts, ended)
  claim improves_on(old ended, ended) and improves_on(starts, ended)

  for index, start in starts {
    route = start else continue
    keep_cheaper(edit ended[index], Route { ..route, cost: route.cost.plus(line) })
  }
}

// What each bar asks of a line, and the room that a line needs to end at each bar line.
data Widths { demands: List<Demand>, end_rooms: List<Size> }

fn measure(part: Part) -> Widths {
  claim are_measured(part, result)

  Widths {
    demands: part.bars.map(bar => spacing.demand(part.sheet, bar)),
    end_rooms: List.filled_by(part.bars.size + 1, at => {
      spacing.end_room(part.sheet, part.bars, at)
    }),
  }
}

// Tries every line that starts at bar `from`, after each of the routes in `starts`.
fn try_lines(
  part: Part,
  widths: Widths,
  edit routes: List<List<Route?>>,
  from: Size,
  starts: Starts,
) {
  proved require are_measured(part, widths) and from < part.bars.size
  proved require is_table(part, routes, starts.silent.size)
    and starts.played.size == starts.silent.size
  claim are_tried(part, old routes, from, starts, routes, routes.size)

  bars = part.bars
  var demand = Demand {}, is_played = false
  for to in from + 1..routes.size {
    invariant demand.least == spacing.least_for(part.sheet, bars[from..to - 1])
    invariant demand.weight == spacing.weight_for(part.sheet, bars[from..to - 1])
    invariant is_played == turns.plays(bars, from, to - 1)
    invariant are_tried(part, old routes, from, starts, routes, to)

    prove bars[from..to] == bars[from..to - 1] + [bars[to - 1]]
    demand = demand.plus(widths.demands[to - 1])
    width = part.sheet.line_width() - widths.end_rooms[to]
    line = line_cost(width, demand, to - from, to == bars.size, part.sheet.tightest) else {
      // A signature takes as much room inside a line as at its end, so no longer line fits either.
      prove not spacing.fits(part.sheet, bars, from, to)
      proof longer_lines_fit_worse(part.sheet, bars, from, to)
      return
    }

    prove spacing.fits(part.sheet, bars, from, to)
    is_played = is_played or not bars[to - 1].rhythm.is_silent()
    prove is_played == turns.plays(bars, from, to)
    end_line(edit routes[to], if is_played { starts.played } else { starts.silent }, line)
  }
}

// Returns `routes[at][slot]`, the cheapest way to set `bars[..at]` with the last line in `slot`.
fn search(part: Part, slots: [Slot], silences: [Silence]) -> List<List<Route?>> {
  proved require are_slots(part.sheet, part.bars.size, slots) and are_timed(part, silences)
  claim are_traced(part, slots, result, part.bars.size)
  claim are_complete(part, slots, result, part.bars.size)

  widths = measure(part)
  var routes = List.filled(part.bars.size + 1, List<Route?>.filled(slots.size, none))
  for from in 0..part.bars.size {
    invariant are_traced(part, slots, routes, from) and are_complete(part, slots, routes, from)

    silent = start_lines(part, slots, routes[from], from, silences[from])
    starts = Starts { played: after_a_note(slots, silent), silent }
    spec before = routes
    proof merging_keeps_starts(part, slots, before[from], from, starts)
    try_lines(part, widths, edit routes, from, starts)
    proof stays_traced(part, slots, before, routes, from, starts)
    proof stays_complete(part, slots, before, routes, from, starts)
  }

  routes
}

// Returns the pages, each as the ends of its lines, which are indexes into the part's bars.
// Every bar has to fit on a line by itself.
pub fn choose(part: Part, silences: [Silence]) -> List<List<Size>> {
  proved require are_timed(part, silences)
  claim is_layout(part, 0, 0, result)
  claim is_least_hurry(part, hurry_in(part, 0, 0, 0, result))

  // Counting the turns that share a rest multiplies the search's work, and seldom matters. So it
  // counts more of them only while its answer is more hurried than it took it to be.
  var most_turns: Size = 0
  loop {
    proposal = propose(part, silences, most_turns)
    if hurry_of(part, silences, proposal.pages) <= proposal.hurry { return proposal.pages }
    if most_turns >= part.bars.size { panic("every turn has been counted") }
    most_turns = 2 * most_turns + 1
  }
}

fn hurry_of(part: Part, silences: [Silence], pages: [List<Size>]) -> Int {
  proved require are_timed(part, silences) and is_layout(part, 0, 0, pages)
  claim result == hurry_in(part, 0, 0, 0, pages)

  var hurry = 0, from: Size = 0, made: Size = 0
  for page, line_ends in pages {
    invariant hurry + hurry_in(part, page, from, made, pages[page..])
      == hurry_in(part, 0, 0, 0, pages)

    end = line_ends[line_ends.size - 1]
    if turns.is_played(part.bars, from, end) { made = 0 }
    if part.sheet.turns_after(page) {
      if end < part.bars.size { hurry += turn_hurry(part.sheet, silences[end], made) }
      made += 1
    }

    from = end
  }

  hurry
}

// The cheapest pages, and their hurry, as far as the turns that share a rest were counted.
data Proposal { pages: List<List<Size>>, hurry: Int }

fn propose(part: Part, silences: [Silence], most_turns: Size) -> Proposal {
  proved require are_timed(part, silences)
  claim is_layout(part, 0, 0, result.pages)
  claim is_least_hurry(part, result.hurry)

  slots = slots_for(part.sheet, part.bars.size, most_turns)
  routes = search(part, slots, silences)
  var best: Route? = none
  for index, slot in slots {
    invariant every i in 0..index { is_no_worse(best, routes[part.bars.size][i]) }

    route = routes[part.bars.size][index] else continue
    cost = route.cost.plus(page_cost(part.sheet, slot.place, none))
    keep_cheaper(edit best, Route { cost, from_bar: part.bars.size, from_slot: index })
  }

  last = best else panic("one bar on each line is always a way")
  prove every other: List<List<Size>> {
    if is_layout(part, 0, 0, other) { last.cost.hurry <= hurry_in(part, 0, 0, 0, other) }
  } by {
    no_layout_is_missed(part, slots, routes, last.cost.hurry, other)
  }

  Proposal { pages: trace_back(part, slots, routes, last.from_slot), hurry: last.cost.hurry }
}

// Follows the routes back from the part's last line, which is in `last_slot`.
fn trace_back(
  part: Part,
  slots: [Slot],
  routes: [List<Route?>],
  last_slot: Size,
) -> List<List<Size>> {
  proved require are_slots(part.sheet, part.bars.size, slots)
  proved require are_traced(part, slots, routes, part.bars.size)
  proved require last_slot < slots.size and routes[part.bars.size][last_slot] is not none
  claim is_layout(part, 0, 0, result)

  var pages = List<List<Size>>(), line_ends = List<Size>()
  var at: Size = part.bars.size, slot = last_slot
  while at > 0 {
    invariant if at > 0 {
      slot < slots.size
        and is_tail(part, slots[slot].place, at, line_ends.reversed(), pages.reversed())
        and routes[at][slot] is not none
    } else {
      is_layout(part, 0, 0, pages.reversed())
    }

    route = routes[at][slot] else panic("a route only comes from another")
    prove is_traced(part, slots, routes, at, slot, route)
    proof one_line_earlier(
      part,
      slots[slot].place,
      route.from_bar,
      at,
      line_ends.reversed(),
      pages.reversed(),
    )
    spec later_lines = line_ends.reversed()
    spec later_pages = pages.reversed()
    line_ends.push(at)
    prove line_ends.reversed() == [at] + later_lines
    if slots[slot].place.line == 1 {
      pages.push(replace(edit line_ends, []).reversed())
      prove pages.reversed() == [[at] + later_lines] + later_pages
    }

    at = route.from_bar
    slot = route.from_slot
  }

  pages.reversed()
}

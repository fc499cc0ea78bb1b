// Chooses the line breaks and the page breaks together, as the cheapest of all ways to set the
// part.
part proofs/breaks, proofs/least_hurry

import ./looks
import ./part { Bar, Part }
import ./playing { Course, Visit, has_turn, is_course }
import ./sheet { Percentage, Sheet, needs_turn, staves_on }
import ./spacing { Demand }
import ./tally { Cost, Count, Counter, Rival, Step, Tally, hurry_paid, is_within_count, true_count }

// Whether these lines, given by their ends, take up at `from` and each have room for their bars.
pub spec fn lines_fit(part: Part, from: Int, line_ends: [Size]) -> Bool {
  every i, to in line_ends {
    spacing.fits(part.sheet, part.bars, if i == 0 { from } else { line_ends[i - 1] }, to)
  }
}

// Whether `pages` is a way to set the bars from `from` on, starting on page `page`. Each has at
// least one line, and no more lines than staves.
pub spec fn is_layout(part: Part, page: Int, from: Int, pages: [List<Size>]) -> Bool {
  line_ends = pages.first() else return from == part.bars.size
  end = line_ends.last() else return false
  line_ends.size <= staves_on(part.sheet, page)
    and lines_fit(part, from, line_ends)
    and is_layout(part, page + 1, end, pages[1..])
}

// Whether a turn follows each of `bars[from..end]`, if they're page `page`.
pub spec fn turned_on_page(part: Part, page: Int, from: Int, end: Int) -> [Bool] {
  is_turned = end < part.bars.size and needs_turn(part.sheet.opening, page)
  range_list(from, end).map(at => is_turned and at == end - 1)
}

// The same for a layout that starts at bar `from` on page `page`.
pub spec fn turned_in(part: Part, page: Int, from: Int, pages: [List<Size>]) -> [Bool] {
  line_ends = pages.first() else return []
  end = line_ends.last() else from
  turned_on_page(part, page, from, end) + turned_in(part, page + 1, end, pages[1..])
}

pub fn turned_bars(part: Part, pages: [List<Size>]) -> List<Bool> {
  proved require is_layout(part, 0, 0, pages)
  claim result == turned_in(part, 0, 0, pages) and result.size == part.bars.size

  var turned = List<Bool>()
  for page, line_ends in pages {
    invariant is_layout(part, page, turned.size, pages[page..])
    invariant turned + turned_in(part, page, turned.size, pages[page..])
      == turned_in(part, 0, 0, pages)

    end = line_ends[line_ends.size - 1]
    proof lines_run_on(part, turned.size, line_ends)
    turned.grow_to(end - 1, false)
    turned.push(end < part.bars.size and part.sheet.turns_after(page))
  }

  turned
}

// The half seconds that the player lacks in all the turns that she makes, with these breaks.
pub spec fn hurry_in(part: Part, pages: [List<Size>]) -> Int {
  playing.hurry(part, turned_in(part, 0, 0, pages))
}

// No breaks leave less time missing than this.
pub spec fn is_least_hurry(part: Part, hurry: Int) -> Bool {
  every other: List<List<Size>> {
    if is_layout(part, 0, 0, other) { hurry <= hurry_in(part, other) }
  }
}

// Returns none if the bars can't share a line. Those that may be parted have to keep `tightest`
// percent of their weight, so that long notes still look long. A single bar or group can't be
// split, so it may go down to the minimum.
fn line_cost(
  width: Int,
  demand: Demand,
  may_be_parted: Bool,
  is_last: Bool,
  tightest: Percentage,
) -> Cost? {
  claim (result is not none)
    == (width >= demand.least
      and (not may_be_parted or 100 * (width - demand.least) >= tightest * demand.weight))
  claim if result is some(cost) { cost.hurry == 0 }

  spare = width - demand.least
  if spare < 0 or (may_be_parted and 100 * spare < tightest * demand.weight) { return none }
  shared_out = if is_last { min(spare, spacing.ragged_above * demand.weight) } else { spare }
  Cost { looks: looks.of_line(shared_out, demand.weight) }
}

// What it costs to end a page at this place, apart from any turn.
fn page_cost(sheet: Sheet, place: Place, is_last: Bool) -> Cost {
  Cost { looks: looks.of_page(sheet.ruling_of(place.page).staves, place.line, is_last) }
}

// Every page is ruled and turned like page 0, 1 or 2, so the search needs only those three.
fn page_after(page: Size) -> Size {
  if page == 1 { 2 } else { 1 }
}

// Where a line is on a page, counting from 1.
data Place { page: Size, line: Int }

// A place, and the indexes of the slots that it leads to.
data Slot {
  place: Place,
  below: Size?,       // the next staff
  overleaf: Size,     // the top of the next page
  ending_page: Cost,  // what it costs to go there
}

// The cheapest way found to reach some point, and the line that it came by: the bar that the line
// before ended at, and that one's layer and slot.
data Route { cost: Cost, from_bar: Size, from_layer: u32, from_slot: u32 }

// The routes with one tally, by slot. Most bar lines are reached with just one tally.
data Layer { tally: Tally, routes: List<Route?> }

fn take_if_cheaper(edit best: Route?, route: Route) {
  if best is some(known) and not route.cost.is_below(known.cost) { return }
  best = route
}

fn places_on(sheet: Sheet, page: Size, bar_count: Size) -> List<Place> {
  proved require bar_count > 0
  claim result.first() == Place { page, line: 1 }
  claim every place in result {
    place.page == page and 1 <= place.line <= staves_on(sheet, page)
  }

  lines = min(sheet.ruling_of(page).staves, bar_count)
  List.filled_by(lines, index => Place { page, line: index + 1 })
}

fn index_of(places: [Place], place: Place) -> Size {
  places.find(place) else panic("every place has a slot")
}

fn slots_for(sheet: Sheet, bar_count: Size) -> List<Slot> {
  proved require bar_count > 0
  claim are_slots(sheet, bar_count, result)

  places =
    places_on(sheet, 0, bar_count) + places_on(sheet, 1, bar_count) + places_on(sheet, 2, bar_count)

  var slots = List<Slot>()
  for at, place in places {
    invariant slots.size == at and every i, slot in slots {
      slot.place == places[i] and is_linked(sheet, bar_count, places, slot)
    }

    is_lowest = place.line >= min(sheet.ruling_of(place.page).staves, bar_count)
    slots.push(Slot {
      place,
      below: if is_lowest {
        none
      } else {
        index_of(places, Place { ..place, line: place.line + 1 })
      },
      overleaf: index_of(places, Place { page: page_after(place.page), line: 1 }),
      ending_page: page_cost(sheet, place, is_last: false),
    })
  }

  prove slots.map(slot => slot.place) == places
  slots
}

// Returns the index of the layer with this tally, which is added if it's new. Layers are kept in
// order, so that routes with fewer turns are tried first.
inline fn layer_for(edit layers: List<Layer>, tally: Tally, slot_count: Size) -> Size {
  claim has_layer(old layers, layers, slot_count, tally, result)

  if layers.first()?.tally == tally { 0 } else { find_or_add_layer(edit layers, tally, slot_count) }
}

fn find_or_add_layer(edit layers: List<Layer>, tally: Tally, slot_count: Size) -> Size {
  claim has_layer(old layers, layers, slot_count, tally, result)

  at = layers.partition_point(layer => layer.tally < tally)
  if at == layers.size or layers[at].tally != tally {
    layers.insert(at, Layer { tally, routes: List.filled(slot_count, none) })
  }

  at
}

// Keeps a route unless another is as cheap with no more turns, so that the layers stay few.
fn offer(edit layers: List<Layer>, slots: [Slot], slot: Size, tally: Tally, route: Route) {
  proved require is_start(slots, slot, route) and are_starts(slots, layers, route.from_bar)
  claim are_starts(slots, layers, route.from_bar)
  claim loses_no_goal(old layers, layers) and has_route(layers, slot, tally, route.cost.hurry)

  for layer in layers {
    if layer.routes[slot] is some(known)
        and not route.cost.is_below(known.cost)
        and layer.tally.is_at_most(tally) {
      return
    }
  }

  at = layer_for(edit layers, tally, slots.size)
  take_if_cheaper(edit layers[at].routes[slot], route)
}

// Given the routes that end a line at bar `at`, returns those that start one there, with the
// tallies that they have after its first bar.
fn start_lines(
  part: Part,
  counter: Counter,
  slots: [Slot],
  ended: [Layer],
  at: Size,
) -> List<Layer> {
  proved require is_ready(part, counter.course, slots) and at < part.bars.size
  claim are_starts(slots, result, at)
  claim covers(part, counter.course, slots, ended, at, result, at + 1)

  var starts = List<Layer>()
  if at == 0 {
    first = Route { cost: Cost {}, from_bar: 0, from_layer: 0, from_slot: 0 }
    offer(edit starts, slots, 0, Tally {}, first)
    return starts
  }

  for index, layer in ended {
    start_after(part, counter, slots, layer, u32(index), at, edit starts)
  }

  starts
}

// Offers `starts` each way to go on from a route in `layer`: on the next staff, and overleaf.
fn start_after(
  part: Part,
  counter: Counter,
  slots: [Slot],
  layer: Layer,
  from_layer: u32,
  at: Size,
  edit starts: List<Layer>,
) {
  proved require is_ready(part, counter.course, slots) and 0 < at < part.bars.size
  proved require are_starts(slots, starts, at)
  claim are_starts(slots, starts, at) and loses_no_goal(old starts, starts)
  claim carries_on(part, counter.course, slots, layer, at, starts)

  straight_on = counter.cross(part, layer.tally, at, is_turned: false)
  with_turn = counter.cross(part, layer.tally, at, is_turned: true)
  for index, slot in slots {
    invariant every i in 0..index {
      is_offered(part, slots, layer, i, straight_on, with_turn, starts)
    }

    so_far = layer.routes[index]?.cost else continue
    cost = so_far.plus(straight_on.cost)
    route = Route { cost, from_bar: at, from_layer, from_slot: u32(index) }
    if slot.below is some(below) { offer(edit starts, slots, below, straight_on.tally, route) }
    step = if part.sheet.turns_after(slot.place.page) { with_turn } else { straight_on }
    overleaf = Route { ..route, cost: so_far.plus(step.cost).plus(slot.ending_page) }
    offer(edit starts, slots, slot.overleaf, step.tally, overleaf)
  }

  proof offers_carry_on(part, counter.course, slots, layer, at, straight_on, with_turn, starts)
}

// Offers each slot the route that starts a line in it, with that line's cost and tally.
fn end_line(edit ended: List<Layer>, starts: [Route?], line: Step) {
  proved require every layer in ended { layer.routes.size == starts.size }
  claim loses_no_goal(old ended, ended) and takes_from(old ended, starts, ended)
  claim has_routes(ended, starts, line)

  at = layer_for(edit ended, line.tally, starts.size)
  offer_all(edit ended[at].routes, starts, line.cost)
}

fn offer_all(edit routes: List<Route?>, starts: [Route?], line: Cost) {
  proved require routes.size == starts.size
  claim improves_on(old routes, routes)
  claim every slot, route in routes {
    route == (old routes)[slot] or is_same_way(route, starts[slot])
  }

  claim every slot, start in starts {
    if start is some(route) { is_within(routes[slot], route.cost.hurry + line.hurry) }
  }

  for index, start in starts {
    route = start else continue
    take_if_cheaper(edit routes[index], Route { ..route, cost: route.cost.plus(line) })
  }
}

// What each bar asks of a line, and the room that a line needs to end at each bar line.
data Widths { demands: List<Demand>, end_rooms: List<Size> }

fn measure(part: Part) -> Widths {
  claim are_measured(part, result)

  Widths {
    demands: part.bars.map(bar => spacing.demand(part.sheet, bar)),
    end_rooms: List.filled_by(part.bars.size + 1, at => {
      spacing.end_room(part.sheet, part.bars, at)
    }),
  }
}

// Returns the cost of each line that can start at bar `from`, shortest first, with none for those
// that would end inside a group.
fn line_costs(part: Part, widths: Widths, from: Size) -> List<Cost?> {
  proved require are_measured(part, widths) and from < part.bars.size
  claim are_lines(part, from, result)
  claim every to in from + result.size + 1..part.bars.size + 1 {
    not spacing.fits(part.sheet, part.bars, from, to)
  }

  bars = part.bars
  if from > 0 and bars[from - 1].is_kept_with_next { return [] }
  var demand = Demand {}, costs = List<Cost?>(), may_be_parted = false
  for to in from + 1..bars.size + 1 {
    invariant demand.least == spacing.least_for(part.sheet, bars[from..to - 1])
    invariant demand.weight == spacing.weight_for(part.sheet, bars[from..to - 1])
    invariant costs.size == to - from - 1 and are_lines(part, from, costs)
    invariant may_be_parted == spacing.may_be_parted(bars, from, to)

    prove bars[from..to] == bars[from..to - 1] + [bars[to - 1]]
    demand = demand.plus(widths.demands[to - 1])
    if bars[to - 1].is_kept_with_next {
      costs.push(none)
      continue
    }

    width = part.sheet.line_width() - widths.end_rooms[to]
    proof fits_by_demand(part.sheet, bars, from, to, width, demand, may_be_parted)
    cost = line_cost(width, demand, may_be_parted, to == bars.size, part.sheet.tightest) else {
      // A signature takes no less room inside a line than at its end, so no longer line fits.
      prove not spacing.fits(part.sheet, bars, from, to)
      proof longer_lines_fit_worse(part.sheet, bars, from, to)
      return costs
    }

    prove spacing.fits(part.sheet, bars, from, to)
    costs.push(cost)
    may_be_parted = true
  }

  costs
}

// Takes a line on across the bar line before `bars[at]`.
inline fn lengthen(part: Part, counter: Counter, so_far: Step, at: Size) -> Step {
  proved require is_course(part.bars, counter.course) and 0 < at < part.bars.size
  claim is_longer(part, counter.course, so_far, at, result)

  // There's no page turn inside a line, so an empty tally stays empty and costs nothing.
  if so_far.tally == Tally {} { return so_far }

  step = counter.cross(part, so_far.tally, at, is_turned: false)
  Step { ..step, cost: so_far.cost.plus(step.cost) }
}

// Tries each of `lines`, which start at bar `from`, after each of the routes in `start`.
fn try_lines(
  part: Part,
  counter: Counter,
  slots: [Slot],
  edit table: List<List<Layer>>,
  from: Size,
  lines: [Cost?],
  start: Layer,
) {
  proved require is_course(part.bars, counter.course) and are_lines(part, from, lines)
  proved require are_traced(part, slots, table) and are_starts(slots, [start], from)
  claim are_traced(part, slots, table) and only_gains(old table, table, from)
  claim every to in from + 1..from + lines.size + 1 {
    lines[to - from - 1] is none or extends(part, counter.course, start, from, table[to], to)
  }

  var so_far = Step { tally: start.tally, cost: Cost {} }
  for index, line in lines {
    invariant every to in from + 1..from + index + 1 {
      lines[to - from - 1] is none or extends(part, counter.course, start, from, table[to], to)
    }

    invariant is_line(part, counter.course, start.tally, from, from + max(index, 1), so_far)

    end = from + index + 1
    if index > 0 { so_far = lengthen(part, counter, so_far, end - 1) }
    cost = line else continue
    step = Step { ..so_far, cost: so_far.cost.plus(cost) }
    spec before = table
    end_line(edit table[end], start.routes, step)
    proof stays_traced(part, slots, before[end], start, from, table[end], end)
  }
}

// Tries every line that starts at bar `from`, after each of the routes that end there.
fn try_bar(
  part: Part,
  counter: Counter,
  slots: [Slot],
  widths: Widths,
  edit table: List<List<Layer>>,
  from: Size,
) {
  proved require is_ready(part, counter.course, slots) and are_measured(part, widths)
  proved require from < part.bars.size and are_traced(part, slots, table)
  claim are_traced(part, slots, table) and only_gains(old table, table, from)
  claim is_complete(part, counter.course, slots, table, from)

  lines = line_costs(part, widths, from)
  starts = start_lines(part, counter, slots, table[from], from)
  for index, start in starts {
    invariant are_tried(part, counter.course, starts, index, from, lines, table)

    try_lines(part, counter, slots, edit table, from, lines, start)
  }
}

// Returns, for each `at`, the cheapest ways to set `bars[..at]`, by tally and by the last line's
// slot.
fn search(part: Part, counter: Counter, slots: [Slot]) -> List<List<Layer>> {
  proved require is_ready(part, counter.course, slots)
  claim are_traced(part, slots, result)
  claim every from in 0..part.bars.size { is_complete(part, counter.course, slots, result, from) }

  widths = measure(part)
  var table = List.filled(part.bars.size + 1, List<Layer>())
  for from in 0..part.bars.size {
    invariant are_traced(part, slots, table)

    // Later bars only add to the table, so what has been tried stays tried.
    invariant every done in 0..from { is_complete(part, counter.course, slots, table, done) }

    try_bar(part, counter, slots, widths, edit table, from)
  }

  table
}

// Returns the pages, each as the ends of its lines, which are indexes into the part's bars.
// Every bar and every group has to fit on a line by itself.
pub fn choose(part: Part, course: Course) -> List<List<Size>> {
  proved require is_course(part.bars, course)
  claim is_layout(part, 0, 0, result)
  claim is_least_hurry(part, hurry_in(part, result))

  // Counting the turns that share a rest multiplies the search's work, and seldom matters. So it
  // counts more of them only while its answer is more hurried than it took it to be.
  var counter = Counter { course, most_turns: 0 }
  loop {
    proposal = propose(part, counter)
    if hurry_of(part, course.visits, proposal.pages) <= proposal.hurry { return proposal.pages }
    if counter.most_turns >= course.visits.size { panic("every turn has been counted") }
    counter.most_turns = 2 * counter.most_turns + 1
  }
}

fn hurry_of(part: Part, visits: [Visit], pages: [List<Size>]) -> Int {
  proved require playing.are_visits(part.bars, visits) and is_layout(part, 0, 0, pages)
  claim result == hurry_in(part, pages)

  var hurry = 0
  for judged in playing.judge_turns(part, visits, turned_bars(part, pages)) {
    if judged is some(turn) { hurry += tally.hurry_at(part.sheet, turn) }
  }

  hurry
}

// The cheapest pages, and their hurry, as far as the turns that share a rest were counted.
data Proposal { pages: List<List<Size>>, hurry: Int }

fn propose(part: Part, counter: Counter) -> Proposal {
  proved require is_course(part.bars, counter.course)
  claim is_layout(part, 0, 0, result.pages)
  claim is_least_hurry(part, result.hurry)

  slots = slots_for(part.sheet, part.bars.size)
  table = search(part, counter, slots)
  last = finish(part, counter, slots, table[part.bars.size]) else {
    panic("one bar or group on each line is always a way")
  }

  prove every other: List<List<Size>> {
    if is_layout(part, 0, 0, other) { last.cost.hurry <= hurry_in(part, other) }
  } by {
    no_layout_is_missed(part, counter.course, slots, table, last, other)
  }

  Proposal { pages: trace_back(part, slots, table, last), hurry: last.cost.hurry }
}

// Returns the cheapest way to end the part, after the routes that end its last line.
fn finish(part: Part, counter: Counter, slots: [Slot], ended: [Layer]) -> Route? {
  proved require is_course(part.bars, counter.course)
  claim if result is some(last) {
    last.from_bar == part.bars.size and last.from_slot < slots.size
  }

  claim every layer in ended { is_finished(part, counter.course, layer, slots.size, result) }

  var best: Route? = none
  for from_layer, layer in ended {
    turn_back = counter.cross(part, layer.tally, part.bars.size, is_turned: false).cost
    spec earlier = best
    for from_slot, slot in slots {
      invariant is_no_worse(best, earlier) and every i in 0..from_slot {
        if layer.routes.get(i) is some(some(route)) {
          is_within(best, route.cost.hurry + turn_back.hurry)
        }
      }

      so_far = layer.routes[from_slot]?.cost else continue
      cost = so_far.plus(turn_back).plus(page_cost(part.sheet, slot.place, is_last: true))

      // A tie goes to the earlier kind of page, and then to the fewer turns.
      if best is some(known) and not cost.is_below(known.cost) {
        if cost != known.cost or slots[known.from_slot].place.page <= slot.place.page { continue }
      }

      best = Route {
        cost,
        from_bar: part.bars.size,
        from_layer: u32(from_layer),
        from_slot: u32(from_slot),
      }
    }
  }

  best
}

// Follows the routes back from the end of the part.
fn trace_back(part: Part, slots: [Slot], table: [List<Layer>], last: Route) -> List<List<Size>> {
  proved require are_slots(part.sheet, part.bars.size, slots) and are_traced(part, slots, table)
  proved require last.from_bar == part.bars.size and last.from_slot < slots.size
  claim is_layout(part, 0, 0, result)

  var pages = List<List<Size>>(), line_ends = List<Size>(), next = last
  while next.from_bar > 0 {
    invariant if next.from_bar > 0 {
      next.from_slot < slots.size
        and is_tail(
          part,
          slots[next.from_slot].place,
          next.from_bar,
          line_ends.reversed(),
          pages.reversed(),
        )
    } else {
      is_layout(part, 0, 0, pages.reversed())
    }

    (at, slot) = (next.from_bar, next.from_slot)
    next = table[at][next.from_layer].routes[slot] else panic("a route only comes from another")
    prove spacing.fits(part.sheet, part.bars, next.from_bar, at) and is_start(slots, slot, next)
    proof one_line_earlier(
      part,
      slots[slot].place,
      next.from_bar,
      at,
      line_ends.reversed(),
      pages.reversed(),
    )
    spec later_lines = line_ends.reversed()
    spec later_pages = pages.reversed()
    line_ends.push(at)
    if slots[slot].place.line == 1 {
      pages.push(replace(edit line_ends, []).reversed())
      prove pages.reversed() == [[at] + later_lines] + later_pages
    }
  }

  pages.reversed()
}

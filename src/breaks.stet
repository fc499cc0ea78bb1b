// Chooses the line breaks and the page breaks together, as the cheapest of all ways to set the
// part.
import ./part { Part }
import ./sheet { Sheet }
import ./spacing { Demand }
import ./turns { Silence }

// Time to turn comes first, and looks only decide between ways that are equally hurried.
data Cost {
  hurry: Int = 0,  // The half seconds that turns are short by, each rounded up.
  looks: Int = 0,
}

fn Cost.plus(self, other: Cost) -> Cost {
  Cost { hurry: @hurry + other.hurry, looks: @looks + other.looks }
}

fn Cost.is_below(self, other: Cost) -> Bool { (@hurry, @looks) < (other.hurry, other.looks) }

// Returns none if the bars can't share a line. Several bars have to keep half their weight, so that
// long notes still look long. A single bar can't be split, so it may go down to the minimum.
fn line_cost(width: Int, demand: Demand, bar_count: Int, is_last: Bool) -> Cost? {
  spare = width - demand.least
  if spare < 0 or (bar_count > 1 and 2 * spare < demand.weight) { return none }
  shared_out = if is_last { min(spare, spacing.ragged_above * demand.weight) } else { spare }

  // Halving and doubling are equally far from ideal, but a tight line is harder to read.
  distance = (F64(shared_out + 1) / F64(demand.weight + 1)).ln()
  severity = if distance < 0.0 { 3000.0 } else { 1000.0 }
  Cost { looks: (severity * distance * distance).to_int() else panic("a logarithm is small") }
}

// What it costs to end a page with this many lines. `silence` is none at the end of the part.
fn page_cost(sheet: Sheet, page: Size, lines: Int, silence: Silence?) -> Cost {
  staves = sheet.ruling_of(page).staves
  empty = staves - lines
  for_emptiness = if silence is none { 1500 } else { 5000 }
  paper = Cost { looks: 1500 + for_emptiness * empty * empty / (staves * staves) }
  rest = silence else return paper
  if not sheet.turns_after(page) { return paper }
  turn = turns.judge(rest, sheet.turn_time)
  paper.plus(match turn.verdict {
    :in_time => Cost {}
    :at_once => Cost { looks: 1000 }
    :hurried => Cost { hurry: (sheet.turn_time - turn.available).ms().ceil_div(500) }
  })
}

// Every page is ruled and turned like page 0, 1 or 2, so the search needs only those three.
fn page_after(page: Size) -> Size {
  if page == 1 { 2 } else { 1 }
}

// A place that a line can have on a page. Lines count from 1.
data Slot { page: Size, line: Int }

// The cheapest way found to reach some point, and the line that it came by: the slot that the line
// before was in, and the bar that that one ended at.
data Route { cost: Cost, from_bar: Size, from_slot: Size }

fn keep_cheaper(edit best: Route?, route: Route) {
  if best is some(known) and not route.cost.is_below(known.cost) { return }
  best = route
}

fn slots_for(sheet: Sheet, bar_count: Size) -> List<Slot> {
  var slots = List<Slot>()
  for page in 0..3 {
    for line in 1..=min(sheet.ruling_of(page).staves, bar_count) { slots.push(Slot { page, line }) }
  }

  slots
}

// Given the routes that end a line at bar `at` in each slot, returns those that start one there.
fn start_lines(
  sheet: Sheet,
  slots: [Slot],
  ended: [Route?],
  at: Size,
  silence: Silence,
) -> List<Route?> {
  var starts = List<Route?>.filled(slots.size, none)
  tops = List.filled_by(3, page => {
    slots.find(Slot { page, line: 1 }) else panic("every page has a first line")
  })

  for index, slot in slots {
    route = ended[index] else continue
    same_page = Route { cost: route.cost, from_bar: at, from_slot: index }
    if slots.get(index + 1)?.page == slot.page { starts[index + 1] = same_page }
    cost = route.cost.plus(page_cost(sheet, slot.page, slot.line, silence))
    keep_cheaper(edit starts[tops[page_after(slot.page)]], Route { ..same_page, cost })
  }

  starts
}

// Returns `routes[at][slot]`, the cheapest way to set `bars[..at]` with the last line in `slot`.
fn search(part: Part, slots: [Slot], silences: [Silence]) -> List<List<Route?>> {
  sheet = part.sheet
  bars = part.bars
  demands = bars.map(bar => spacing.demand(sheet, bar))
  courtesy_rooms = List.filled_by(bars.size + 1, at => {
    spacing.signature_room(sheet, spacing.courtesy(bars, at))
  })

  var routes = List.filled(bars.size + 1, List<Route?>.filled(slots.size, none))
  for from in 0..bars.size {
    var starts = start_lines(sheet, slots, routes[from], from, silences[from])
    if from == 0 {
      starts[0] = Route { cost: Cost {}, from_bar: 0, from_slot: 0 }
    }

    var demand = Demand {}
    for to in from + 1..=bars.size {
      demand = demand.plus(demands[to - 1])

      // A signature takes as much room inside a line as at its end, so no longer line fits either.
      width = sheet.line_width() - courtesy_rooms[to]
      line = line_cost(width, demand, to - from, to == bars.size) else break
      edit ended = routes[to]
      for index, start in starts {
        route = start else continue
        keep_cheaper(edit ended[index], Route { ..route, cost: route.cost.plus(line) })
      }
    }
  }

  routes
}

// Returns the pages, each as the ends of its lines, which are indexes into the part's bars.
// Every bar has to fit on a line by itself.
pub fn choose(part: Part, silences: [Silence]) -> List<List<Size>> {
  slots = slots_for(part.sheet, part.bars.size)
  routes = search(part, slots, silences)
  var best: Route? = none
  for index, slot in slots {
    route = routes[part.bars.size][index] else continue
    cost = route.cost.plus(page_cost(part.sheet, slot.page, slot.line, none))
    keep_cheaper(edit best, Route { cost, from_bar: part.bars.size, from_slot: index })
  }

  var pages = List<List<Size>>(), line_ends = List<Size>()
  var route = best else panic("one bar on each line is always a way")
  while route.from_bar > 0 {
    line_ends.push(route.from_bar)
    if slots[route.from_slot].line == 1 { pages.push(replace(edit line_ends, []).reversed()) }
    route = routes[route.from_bar][route.from_slot] else panic("a route only comes from another")
  }

  pages.reversed()
}

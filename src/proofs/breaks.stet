// Why the search only finds breaks that are allowed, and misses none that are less hurried.
part of breaks

// A slot leads to the places that it says.
spec fn is_linked(sheet: Sheet, bar_count: Int, places: [Place], slot: Slot) -> Bool {
  here = slot.place
  here.page < 3
    and slot.ending_page.hurry == 0
    and 1 <= here.line <= staves_on(sheet, here.page)
    and places.get(slot.overleaf) == Place { page: page_after(here.page), line: 1 }
    and if slot.below is some(below) {
      places.get(below) is some(next) and next.page == here.page and next.line == here.line + 1
    } else {
      here.line >= min(staves_on(sheet, here.page), bar_count)
    }
}

spec fn are_slots(sheet: Sheet, bar_count: Int, slots: [Slot]) -> Bool {
  slots.first()?.place == Place { page: 0, line: 1 } and every slot in slots {
    is_linked(sheet, bar_count, slots.map(each_one => each_one.place), slot)
  }
}

spec fn are_measured(part: Part, widths: Widths) -> Bool {
  widths.demands.size == part.bars.size
    and widths.end_rooms.size == part.bars.size + 1
    and (every at, demand in widths.demands {
      demand.least == spacing.least_for(part.sheet, [part.bars[at]])
        and demand.weight == spacing.weight_for(part.sheet, [part.bars[at]])
    })
    and every at, room in widths.end_rooms { room == spacing.room_after(part.sheet, part.bars, at) }
}

pub proof fn lines_run_on(part: Part, from: Int, line_ends: [Size]) {
  require lines_fit(part, from, line_ends)
  claim every i in 0..line_ends.size { 0 <= from < line_ends[i] <= part.bars.size }
}

pub proof fn no_page_after_the_end(part: Part, page: Int, from: Int, pages: [List<Size>]) {
  require is_layout(part, page, from, pages)
  claim from < part.bars.size or pages.is_empty()
}

spec fn is_ready(part: Part, course: Course, slots: [Slot]) -> Bool {
  is_course(part.bars, course) and are_slots(part.sheet, part.bars.size, slots)
}

// Whether these are the shortest lines from bar `from`, with a cost for just those that fit.
spec fn are_lines(part: Part, from: Int, costs: [Cost?]) -> Bool {
  0 <= from and from + costs.size <= part.bars.size and every index, cost in costs {
    cost?.hurry
      == if spacing.fits(part.sheet, part.bars, from, from + index + 1) { 0 } else { none }
  }
}

// A line that parts no group fits just when `line_cost` says so.
proof fn fits_by_demand(
  sheet: Sheet,
  bars: [Bar],
  from: Int,
  to: Int,
  width: Int,
  demand: Demand,
  may_be_parted: Bool,
) {
  require 0 <= from < to <= bars.size, spacing.may_break(bars, from), spacing.may_break(bars, to)
  require width == sheet.line_width() - spacing.room_after(sheet, bars, to)
  require demand.least == spacing.least_for(sheet, bars[from..to])
  require demand.weight == spacing.weight_for(sheet, bars[from..to])
  require may_be_parted == spacing.may_be_parted(bars, from, to)
  claim spacing.fits(sheet, bars, from, to)
    == (width >= demand.least
      and (not may_be_parted or 100 * (width - demand.least) >= sheet.tightest * demand.weight))
}

proof fn longer_lines_fit_worse(sheet: Sheet, bars: [Bar], from: Int, to: Int) {
  require 0 <= from < to, spacing.may_break(bars, to)
  claim every later in to..bars.size + 1 {
    if spacing.fits(sheet, bars, from, later) { spacing.fits(sheet, bars, from, to) }
  } by {
    spacing.shorter_line_fits(sheet, bars, from, to, later)
  }
}

// The line after one at place `a` goes on the next staff, or at the top of the next page.
spec fn is_next(a: Place, b: Place) -> Bool {
  (b.page == a.page and b.line == a.line + 1) or (b.page == page_after(a.page) and b.line == 1)
}

// Whether a route for `slot` is the first line's, or comes from a slot that leads there.
spec fn is_start(slots: [Slot], slot: Int, route: Route) -> Bool {
  if not (0 <= slot < slots.size) { return false }
  place = slots[slot].place
  if route.from_bar == 0 { return place.page == 0 and place.line == 1 }
  route.from_slot < slots.size and is_next(slots[route.from_slot].place, place)
}

spec fn are_starts(slots: [Slot], starts: [Layer], from: Int) -> Bool {
  every layer in starts {
    layer.routes.size == slots.size and every slot, start in layer.routes {
      if start is some(route) { route.from_bar == from and is_start(slots, slot, route) }
    }
  }
}

// Every route that ends at bar `at` came by a line that fits.
spec fn are_ends(part: Part, slots: [Slot], ended: [Layer], at: Int) -> Bool {
  every layer in ended {
    layer.routes.size == slots.size and every slot, found in layer.routes {
      if found is some(route) {
        spacing.fits(part.sheet, part.bars, route.from_bar, at) and is_start(slots, slot, route)
      }
    }
  }
}

spec fn are_traced(part: Part, slots: [Slot], table: [List<Layer>]) -> Bool {
  table.size == part.bars.size + 1 and every at, ended in table { are_ends(part, slots, ended, at) }
}

spec fn is_same_way(a: Route?, b: Route?) -> Bool {
  a is some(one)
    and b is some(other)
    and one.from_bar == other.from_bar
    and one.from_slot == other.from_slot
}

// Each route of `after` is one that was there before, or the one that was offered.
spec fn takes_from(before: [Layer], offered: [Route?], after: [Layer]) -> Bool {
  every layer in after {
    layer.routes.size == offered.size and every slot, route in layer.routes {
      route is none
        or is_same_way(route, offered[slot])
        or any earlier in before { slot < earlier.routes.size and earlier.routes[slot] == route }
    }
  }
}

proof fn stays_traced(
  part: Part,
  slots: [Slot],
  before: [Layer],
  start: Layer,
  from: Int,
  after: [Layer],
  to: Int,
) {
  require are_ends(part, slots, before, to), are_starts(slots, [start], from)
  require takes_from(before, start.routes, after), spacing.fits(part.sheet, part.bars, from, to)
  claim are_ends(part, slots, after, to)
}

// Whether these lines and pages are a way to go on from a line that ends at bar `at` in `place`.
spec fn is_tail(part: Part, place: Place, at: Int, line_ends: [Size], pages: [List<Size>]) -> Bool {
  place.line + line_ends.size <= staves_on(part.sheet, place.page)
    and lines_fit(part, at, line_ends)
    and is_layout(part, page_after(place.page), line_ends.last() else at, pages)
}

// Pages after the first have the same staves.
proof fn same_staves(part: Part, a: Int, b: Int, from: Int, pages: [List<Size>]) {
  require a >= 1, b >= 1
  claim is_layout(part, a, from, pages) == is_layout(part, b, from, pages)

  if pages.size > 0 {
    same_staves(part, a + 1, b + 1, pages[0].last() else from, pages[1..])
  }
}

proof fn one_line_earlier(
  part: Part,
  place: Place,
  from: Size,
  at: Size,
  line_ends: [Size],
  pages: [List<Size>],
) {
  require place.page < 3, is_tail(part, place, at, line_ends, pages)
  require spacing.fits(part.sheet, part.bars, from, at)
  claim lines_fit(part, from, [at] + line_ends)
  claim if place.line == 1 {
    is_layout(part, place.page, from, [[at] + line_ends] + pages)
  }

  same_staves(part, place.page + 1, page_after(place.page), line_ends.last() else at, pages)
}

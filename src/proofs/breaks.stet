// Why the search only finds breaks that are allowed, and misses none that are less hurried.
part of breaks

// The slots run down each of the three pages, as far as its staves or the part's bars go.
spec fn are_slots(sheet: Sheet, bar_count: Int, slots: [Slot]) -> Bool {
  slots.first() == Slot { page: 0, line: 1 }
    and slots.has(Slot { page: 1, line: 1 })
    and slots.has(Slot { page: 2, line: 1 })
    and (every slot in slots {
      slot.page < 3 and 1 <= slot.line <= staves_on(sheet, slot.page)
    })
    and (every i, a in slots {
      every j, b in slots {
        if a == b { i == j }
      }
    })
    and every i, slot in slots {
      if slot.line < min(staves_on(sheet, slot.page), bar_count) {
        slots.get(i + 1) is some(next) and next.page == slot.page and next.line == slot.line + 1
      } else {
        slots.get(i + 1)?.page != slot.page and slot.line <= bar_count
      }
    }
}

// The line after one in slot `a` goes on the next staff, or at the top of the next page.
spec fn is_next(a: Slot, b: Slot) -> Bool {
  (b.page == a.page and b.line == a.line + 1) or (b.page == page_after(a.page) and b.line == 1)
}

// What that step costs in half seconds, if it's taken at bar `at`.
spec fn hurry_between(part: Part, a: Slot, b: Slot, at: Int) -> Int {
  if b.line == 1 { hurry_after(part, a.page, at) } else { 0 }
}

// Whether a route for `slot` carries on from one of those that end where its line starts.
spec fn follows(part: Part, slots: [Slot], ended: [Route?], slot: Int, route: Route) -> Bool {
  0 <= slot < slots.size
    and route.from_slot < slots.size
    and route.from_slot < ended.size
    and ended[route.from_slot] is some(earlier)
    and is_next(slots[route.from_slot], slots[slot])
    and route.cost.hurry
      == earlier.cost.hurry
        + hurry_between(part, slots[route.from_slot], slots[slot], route.from_bar)
}

spec fn is_start(part: Part, slots: [Slot], ended: [Route?], slot: Int, route: Route) -> Bool {
  if route.from_bar == 0 {
    slot == 0 and route.cost.hurry == 0
  } else {
    follows(part, slots, ended, slot, route)
  }
}

spec fn are_starts(
  part: Part,
  slots: [Slot],
  ended: [Route?],
  from: Int,
  starts: [Route?],
) -> Bool {
  starts.size == slots.size and every slot, start in starts {
    if start is some(route) {
      route.from_bar == from and is_start(part, slots, ended, slot, route)
    }
  }
}

spec fn is_traced(
  part: Part,
  slots: [Slot],
  routes: [List<Route?>],
  at: Int,
  slot: Int,
  route: Route,
) -> Bool {
  route.from_bar < routes.size
    and spacing.fits(part.sheet, part.bars, route.from_bar, at)
    and is_start(part, slots, routes[route.from_bar], slot, route)
}

spec fn is_table(part: Part, routes: [List<Route?>], slot_count: Int) -> Bool {
  routes.size == part.bars.size + 1 and every ended in routes { ended.size == slot_count }
}

// Every route came by a line that fits, and that starts before bar `done`.
spec fn are_traced(part: Part, slots: [Slot], routes: [List<Route?>], done: Int) -> Bool {
  is_table(part, routes, slots.size) and every at, ended in routes {
    every slot, found in ended {
      if found is some(route) {
        route.from_bar < done and is_traced(part, slots, routes, at, slot, route)
      }
    }
  }
}

spec fn is_same_way(a: Route?, b: Route?) -> Bool {
  a is some(one)
    and b is some(other)
    and one.from_bar == other.from_bar
    and one.from_slot == other.from_slot
    and one.cost.hurry == other.cost.hurry
}

// Each route of `after` is the one that was there before, or the one that was offered.
spec fn takes_from(before: [Route?], offered: [Route?], after: [Route?]) -> Bool {
  after.size == before.size
    and after.size == offered.size
    and every slot, route in after { route == before[slot] or is_same_way(route, offered[slot]) }
}

// Whether `starts` has been offered to the end of each line from bar `from` that fits and ends
// before bar `limit`, and nothing else has changed.
spec fn are_tried(
  part: Part,
  before: [List<Route?>],
  from: Int,
  starts: [Route?],
  after: [List<Route?>],
  limit: Int,
) -> Bool {
  after.size == before.size and every at in 0..after.size {
    if at < limit and spacing.fits(part.sheet, part.bars, from, at) {
      takes_from(before[at], starts, after[at])
        and improves_on(before[at], after[at])
        and improves_on(starts, after[at])
    } else {
      after[at] == before[at]
    }
  }
}

spec fn are_measured(part: Part, widths: Widths) -> Bool {
  widths.demands.size == part.bars.size
    and widths.courtesy_rooms.size == part.bars.size + 1
    and (every at, demand in widths.demands {
      demand.least == spacing.least_for(part.sheet, [part.bars[at]])
        and demand.weight == spacing.weight_for(part.sheet, [part.bars[at]])
    })
    and every at, room in widths.courtesy_rooms {
      room == spacing.signature_room(part.sheet, part.bars.get(at)?.signature)
    }
}

proof fn stays_traced(
  part: Part,
  slots: [Slot],
  before: [List<Route?>],
  after: [List<Route?>],
  from: Int,
  starts: [Route?],
) {
  require 0 <= from < part.bars.size, are_traced(part, slots, before, from)
  require are_starts(part, slots, before[from], from, starts)
  require are_tried(part, before, from, starts, after, after.size)
  claim are_traced(part, slots, after, from + 1)
}

// Whether these lines and pages are a way to go on from a line that ends at bar `at` in `slot`.
spec fn is_tail(part: Part, slot: Slot, at: Int, line_ends: [Size], pages: [List<Size>]) -> Bool {
  slot.line + line_ends.size <= staves_on(part.sheet, slot.page)
    and lines_fit(part, at, line_ends)
    and is_layout(part, page_after(slot.page), line_ends.last() else at, pages)
}

spec fn hurry_in_tail(
  part: Part,
  slot: Slot,
  at: Int,
  line_ends: [Size],
  pages: [List<Size>],
) -> Int {
  hurry_after(part, slot.page, line_ends.last() else at)
    + hurry_in(part, page_after(slot.page), pages)
}

// Pages after the first are alike if they're on the same side.
proof fn same_side(part: Part, a: Int, b: Int, from: Int, pages: [List<Size>]) {
  require a >= 1, b >= 1, a % 2 == b % 2
  claim is_layout(part, a, from, pages) == is_layout(part, b, from, pages)
  claim hurry_in(part, a, pages) == hurry_in(part, b, pages)

  if pages.size > 0 {
    same_side(part, a + 1, b + 1, pages[0].last() else 0, pages[1..])
  }
}

proof fn one_line_earlier(
  part: Part,
  slot: Slot,
  from: Size,
  at: Size,
  line_ends: [Size],
  pages: [List<Size>],
) {
  require slot.page < 3, is_tail(part, slot, at, line_ends, pages)
  require spacing.fits(part.sheet, part.bars, from, at)
  claim lines_fit(part, from, [at] + line_ends)
  claim if slot.line == 1 { is_layout(part, slot.page, from, [[at] + line_ends] + pages) }
  claim hurry_in(part, slot.page, [[at] + line_ends] + pages)
    == hurry_in_tail(part, slot, at, line_ends, pages)

  same_side(part, slot.page + 1, page_after(slot.page), line_ends.last() else at, pages)
}

spec fn is_within(route: Route?, hurry: Int) -> Bool {
  route is some(found) and found.cost.hurry <= hurry
}

spec fn is_no_worse(route: Route?, other: Route?) -> Bool {
  known = other else return true
  is_within(route, known.cost.hurry)
}

spec fn improves_on(before: [Route?], after: [Route?]) -> Bool {
  after.size == before.size and every slot, route in before { is_no_worse(after[slot], route) }
}

// Whether `next` is as good as each way to carry on from the first `count` routes that end at `at`.
spec fn carries_on(
  part: Part,
  slots: [Slot],
  ended: [Route?],
  at: Int,
  next: [Route?],
  count: Int,
) -> Bool {
  count <= slots.size
    and ended.size == slots.size
    and next.size == slots.size
    and every a in 0..count {
      every b in 0..slots.size {
        if ended[a] is some(route) and is_next(slots[a], slots[b]) {
          is_within(next[b], route.cost.hurry + hurry_between(part, slots[a], slots[b], at))
        }
      }
    }
}

spec fn covers(part: Part, slots: [Slot], ended: [Route?], from: Int, next: [Route?]) -> Bool {
  if from == 0 {
    next.size > 0 and is_within(next[0], 0)
  } else {
    carries_on(part, slots, ended, from, next, slots.size)
  }
}

// Every line that fits, and that starts before bar `done`, has been tried after every route.
spec fn are_complete(part: Part, slots: [Slot], routes: [List<Route?>], done: Int) -> Bool {
  done <= routes.size and every from in 0..done {
    every to in 0..routes.size {
      if spacing.fits(part.sheet, part.bars, from, to) {
        covers(part, slots, routes[from], from, routes[to])
      }
    }
  }
}

proof fn longer_lines_fit_worse(sheet: Sheet, bars: [Bar], from: Int, to: Int) {
  require 0 <= from < to
  claim every later in to..bars.size + 1 {
    if spacing.fits(sheet, bars, from, later) { spacing.fits(sheet, bars, from, to) }
  } by {
    spacing.shorter_line_fits(sheet, bars, from, to, later)
  }
}

proof fn still_covers(
  part: Part,
  slots: [Slot],
  ended: [Route?],
  from: Int,
  next: [Route?],
  better: [Route?],
) {
  claim if covers(part, slots, ended, from, next) and improves_on(next, better) {
    covers(part, slots, ended, from, better)
  }
}

proof fn stays_complete(
  part: Part,
  slots: [Slot],
  before: [List<Route?>],
  after: [List<Route?>],
  done: Int,
  starts: [Route?],
) {
  require 0 <= done < before.size, after.size == before.size
  require are_complete(part, slots, before, done), covers(part, slots, before[done], done, starts)
  require are_tried(part, before, done, starts, after, after.size)
  claim are_complete(part, slots, after, done + 1)

  prove every from in 0..done + 1 {
    every to in 0..after.size {
      if spacing.fits(part.sheet, part.bars, from, to) {
        covers(part, slots, after[from], from, after[to])
      }
    }
  } by {
    still_covers(
      part,
      slots,
      before[from],
      from,
      if from == done { starts } else { before[to] },
      after[to],
    )
  }
}

// If no route to the end has less hurry than `least`, then nor has any way to go on from a route.
proof fn no_tail_is_missed(
  part: Part,
  slots: [Slot],
  routes: [List<Route?>],
  least: Int,
  at: Int,
  slot: Int,
  hurry: Int,
  line_ends: [Size],
  pages: [List<Size>],
) {
  require is_searched(part, slots, routes, least)
  require 0 <= slot < slots.size, slots[slot].line <= at <= part.bars.size
  require is_within(routes[at][slot], hurry), is_tail(part, slots[slot], at, line_ends, pages)
  claim least <= hurry + hurry_in_tail(part, slots[slot], at, line_ends, pages)
  decreases part.bars.size - at

  if line_ends.first() is some(to) {
    prove covers(part, slots, routes[at], at, routes[to])
    no_tail_is_missed(part, slots, routes, least, to, slot + 1, hurry, line_ends[1..], pages)
  } else if pages.first() is some(lines) {
    spec page = page_after(slots[slot].page)
    spec top = slots.find(Slot { page, line: 1 }) else 0
    spec to = lines[0]
    spec turned = hurry + hurry_after(part, slots[slot].page, at)
    top_of_page(part, slots[top], at, pages)
    prove covers(part, slots, routes[at], at, routes[to])
    prove is_next(slots[slot], slots[top])
    no_tail_is_missed(part, slots, routes, least, to, top, turned, lines[1..], pages[1..])
  }
}

// A layout is its first line, and a way to go on from that.
proof fn top_of_page(part: Part, slot: Slot, from: Int, pages: [List<Size>]) {
  require slot.page < 3, slot.line == 1, pages.size > 0, is_layout(part, slot.page, from, pages)
  claim pages[0].size > 0 and spacing.fits(part.sheet, part.bars, from, pages[0][0])
  claim is_tail(part, slot, pages[0][0], pages[0][1..], pages[1..])
  claim hurry_in(part, slot.page, pages)
    == hurry_in_tail(part, slot, pages[0][0], pages[0][1..], pages[1..])

  same_side(part, slot.page + 1, page_after(slot.page), pages[0].last() else 0, pages[1..])
}

// The search is over, and no route to the last bar has less hurry than `least`.
spec fn is_searched(part: Part, slots: [Slot], routes: [List<Route?>], least: Int) -> Bool {
  are_slots(part.sheet, part.bars.size, slots)
    and is_table(part, routes, slots.size)
    and are_complete(part, slots, routes, part.bars.size)
    and every route in routes[part.bars.size] { not is_within(route, least - 1) }
}

proof fn no_layout_is_missed(
  part: Part,
  slots: [Slot],
  routes: [List<Route?>],
  least: Int,
  pages: [List<Size>],
) {
  require is_searched(part, slots, routes, least), is_layout(part, 0, 0, pages)
  claim least <= hurry_in(part, 0, pages)

  // The first line is always in slot 0, and the rest is a way to go on from it.
  top_of_page(part, slots[0], 0, pages)
  no_tail_is_missed(part, slots, routes, least, pages[0][0], 0, 0, pages[0][1..], pages[1..])
}

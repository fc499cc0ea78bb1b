// Why the search only finds breaks that are allowed.
part of breaks

spec fn are_in_order(slots: [Slot]) -> Bool {
  every i in 1..slots.size {
    if slots[i].page == slots[i - 1].page { slots[i].line == slots[i - 1].line + 1 }
  }
}

spec fn are_slots(sheet: Sheet, bar_count: Int, slots: [Slot]) -> Bool {
  are_in_order(slots)
    and (bar_count == 0 or slots.first() == Slot { page: 0, line: 1 })
    and every slot in slots {
      slot.page < 3 and 1 <= slot.line <= staves_on(sheet, slot.page)
    }
}

// The line after one in slot `a` goes on the next staff, or at the top of the next page.
spec fn is_next(a: Slot, b: Slot) -> Bool {
  (b.page == a.page and b.line == a.line + 1) or (b.page == page_after(a.page) and b.line == 1)
}

// Whether a route for `slot` carries on from one of those that end where its line starts.
spec fn follows(slots: [Slot], ended: [Route?], slot: Int, route: Route) -> Bool {
  0 <= slot < slots.size
    and route.from_slot < slots.size
    and route.from_slot < ended.size
    and ended[route.from_slot] is not none
    and is_next(slots[route.from_slot], slots[slot])
}

spec fn is_start(slots: [Slot], ended: [Route?], slot: Int, route: Route) -> Bool {
  if route.from_bar == 0 { slot == 0 } else { follows(slots, ended, slot, route) }
}

spec fn are_starts(slots: [Slot], ended: [Route?], from: Int, starts: [Route?]) -> Bool {
  starts.size == slots.size and every slot, start in starts {
    if start is some(route) {
      route.from_bar == from and is_start(slots, ended, slot, route)
    }
  }
}

spec fn is_traced(
  part: Part,
  slots: [Slot],
  routes: [List<Route?>],
  at: Int,
  slot: Int,
  route: Route,
) -> Bool {
  route.from_bar < routes.size
    and spacing.fits(part.sheet, part.bars, route.from_bar, at)
    and is_start(slots, routes[route.from_bar], slot, route)
}

// Every route came by a line that fits, and that starts before bar `done`.
spec fn are_traced(part: Part, slots: [Slot], routes: [List<Route?>], done: Int) -> Bool {
  routes.size == part.bars.size + 1
    and (every ended in routes { ended.size == slots.size })
    and every at, ended in routes {
      every slot, found in ended {
        if found is some(route) {
          route.from_bar < done and is_traced(part, slots, routes, at, slot, route)
        }
      }
    }
}

spec fn is_same_way(a: Route?, b: Route?) -> Bool {
  a is some(one)
    and b is some(other)
    and one.from_bar == other.from_bar
    and one.from_slot == other.from_slot
}

// Each route of `after` is the one that was there before, or the one that was offered.
spec fn takes_from(before: [Route?], offered: [Route?], after: [Route?]) -> Bool {
  after.size == before.size
    and after.size == offered.size
    and every slot, route in after { route == before[slot] or is_same_way(route, offered[slot]) }
}

proof fn stays_traced(
  part: Part,
  slots: [Slot],
  before: [List<Route?>],
  after: [List<Route?>],
  from: Int,
  starts: [Route?],
) {
  require 0 <= from < part.bars.size, are_traced(part, slots, before, from)
  require are_starts(slots, before[from], from, starts), after.size == before.size
  require every at in 0..after.size {
    after[at] == before[at]
      or (spacing.fits(part.sheet, part.bars, from, at)
        and takes_from(before[at], starts, after[at]))
  }

  claim are_traced(part, slots, after, from + 1)
}

// Whether these lines and pages are a way to go on from a line that ends at bar `at` in `slot`.
spec fn is_tail(part: Part, slot: Slot, at: Int, line_ends: [Size], pages: [List<Size>]) -> Bool {
  slot.line + line_ends.size <= staves_on(part.sheet, slot.page)
    and lines_fit(part, at, line_ends)
    and is_layout(part, page_after(slot.page), line_ends.last() else at, pages)
}

// Pages after the first are alike if they're on the same side.
proof fn same_side(part: Part, a: Int, b: Int, from: Int, pages: [List<Size>]) {
  require a >= 1, b >= 1, a % 2 == b % 2
  claim is_layout(part, a, from, pages) == is_layout(part, b, from, pages)

  if pages.first()?.last() is some(end) { same_side(part, a + 1, b + 1, end, pages[1..]) }
}

proof fn one_line_earlier(
  part: Part,
  slot: Slot,
  from: Size,
  at: Size,
  line_ends: [Size],
  pages: [List<Size>],
) {
  require slot.page < 3, is_tail(part, slot, at, line_ends, pages)
  require spacing.fits(part.sheet, part.bars, from, at)
  claim lines_fit(part, from, [at] + line_ends)
  claim if slot.line == 1 { is_layout(part, slot.page, from, [[at] + line_ends] + pages) }

  same_side(part, slot.page + 1, page_after(slot.page), line_ends.last() else at, pages)
}

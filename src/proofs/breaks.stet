// Why the search only finds breaks that are allowed, and misses none that are less hurried.
part of breaks

// A slot leads to the places that it says, with no more turns than the player would have made.
spec fn is_linked(sheet: Sheet, bar_count: Int, places: [Place], slot: Slot) -> Bool {
  here = slot.place
  here.page < 3
    and 1 <= here.line <= staves_on(sheet, here.page)
    and places.get(slot.played) == Place { ..here, turns: 0 }
    and places.get(slot.overleaf) is some(top)
    and top.page == page_after(here.page)
    and top.line == 1
    and top.turns <= here.turns + turns_added(sheet, here.page)
    and if slot.below is some(below) {
      places.get(below) is some(next)
        and next.page == here.page
        and next.line == here.line + 1
        and next.turns == here.turns
    } else {
      here.line >= min(staves_on(sheet, here.page), bar_count)
    }
}

spec fn are_slots(sheet: Sheet, bar_count: Int, slots: [Slot]) -> Bool {
  slots.first()?.place == Place { page: 0, line: 1, turns: 0 } and every slot in slots {
    is_linked(sheet, bar_count, slots.map(each_one => each_one.place), slot)
  }
}

// The line after one at place `a` goes on the next staff, or at the top of the next page.
spec fn is_next(a: Place, b: Place) -> Bool {
  (b.page == a.page and b.line == a.line + 1) or (b.page == page_after(a.page) and b.line == 1)
}

// Whether a route for `slot` is the first line's, or carries on from one of those that end where
// its line starts.
spec fn is_start(slots: [Slot], ended: [Route?], slot: Int, route: Route) -> Bool {
  if not (0 <= slot < slots.size) { return false }
  place = slots[slot].place
  if route.from_bar == 0 { return place.page == 0 and place.line == 1 }
  route.from_slot < slots.size
    and route.from_slot < ended.size
    and ended[route.from_slot] is not none
    and is_next(slots[route.from_slot].place, place)
}

spec fn are_starts(slots: [Slot], ended: [Route?], from: Int, starts: [Route?]) -> Bool {
  starts.size == slots.size and every slot, start in starts {
    if start is some(route) {
      route.from_bar == from and is_start(slots, ended, slot, route)
    }
  }
}

// Whether `merged` has the best of the first `count` starts for each staff, and nothing else.
spec fn are_merged(slots: [Slot], starts: [Route?], merged: [Route?], count: Int) -> Bool {
  count <= slots.size
    and starts.size == slots.size
    and merged.size == slots.size
    and (every i in 0..count {
      slots[i].played < slots.size and is_no_worse(merged[slots[i].played], starts[i])
    })
    and every slot, route in merged {
      route is none or any i in 0..count { slots[i].played == slot and starts[i] == route }
    }
}

proof fn merging_keeps_starts(
  part: Part,
  slots: [Slot],
  ended: [Route?],
  from: Int,
  starts: Starts,
) {
  require are_slots(part.sheet, part.bars.size, slots)
  require are_merged(slots, starts.silent, starts.played, slots.size)
  require are_starts(slots, ended, from, starts.silent)
  require covers(part, slots, ended, from, starts.silent, false)
  claim are_starts(slots, ended, from, starts.played)
  claim covers(part, slots, ended, from, starts.played, true)
}

spec fn is_traced(
  part: Part,
  slots: [Slot],
  routes: [List<Route?>],
  at: Int,
  slot: Int,
  route: Route,
) -> Bool {
  route.from_bar < routes.size
    and spacing.fits(part.sheet, part.bars, route.from_bar, at)
    and is_start(slots, routes[route.from_bar], slot, route)
}

spec fn is_table(part: Part, routes: [List<Route?>], slot_count: Int) -> Bool {
  routes.size == part.bars.size + 1 and every ended in routes { ended.size == slot_count }
}

// Every route came by a line that fits, and that starts before bar `done`.
spec fn are_traced(part: Part, slots: [Slot], routes: [List<Route?>], done: Int) -> Bool {
  is_table(part, routes, slots.size) and every at, ended in routes {
    every slot, found in ended {
      if found is some(route) {
        route.from_bar < done and is_traced(part, slots, routes, at, slot, route)
      }
    }
  }
}

spec fn is_same_way(a: Route?, b: Route?) -> Bool {
  a is some(one)
    and b is some(other)
    and one.from_bar == other.from_bar
    and one.from_slot == other.from_slot
}

// Each route of `after` is the one that was there before, or the one that was offered.
spec fn takes_from(before: [Route?], offered: [Route?], after: [Route?]) -> Bool {
  after.size == before.size
    and after.size == offered.size
    and every slot, route in after { route == before[slot] or is_same_way(route, offered[slot]) }
}

// Whether `starts` has been offered to the end of each line from bar `from` that fits and ends
// before bar `limit`, and nothing else has changed.
spec fn are_tried(
  part: Part,
  before: [List<Route?>],
  from: Int,
  starts: Starts,
  after: [List<Route?>],
  limit: Int,
) -> Bool {
  after.size == before.size and every at in 0..after.size {
    if at < limit and spacing.fits(part.sheet, part.bars, from, at) {
      offered = if turns.plays(part.bars, from, at) { starts.played } else { starts.silent }
      takes_from(before[at], offered, after[at])
        and improves_on(before[at], after[at])
        and improves_on(offered, after[at])
    } else {
      after[at] == before[at]
    }
  }
}

spec fn are_measured(part: Part, widths: Widths) -> Bool {
  widths.demands.size == part.bars.size
    and widths.end_rooms.size == part.bars.size + 1
    and (every at, demand in widths.demands {
      demand.least == spacing.least_for(part.sheet, [part.bars[at]])
        and demand.weight == spacing.weight_for(part.sheet, [part.bars[at]])
    })
    and every at, room in widths.end_rooms { room == spacing.room_after(part.sheet, part.bars, at) }
}

proof fn stays_traced(
  part: Part,
  slots: [Slot],
  before: [List<Route?>],
  after: [List<Route?>],
  from: Int,
  starts: Starts,
) {
  require 0 <= from < part.bars.size, are_traced(part, slots, before, from)
  require are_starts(slots, before[from], from, starts.silent)
  require are_starts(slots, before[from], from, starts.played)
  require are_tried(part, before, from, starts, after, after.size)
  claim are_traced(part, slots, after, from + 1)
}

// Whether these lines and pages are a way to go on from a line that ends at bar `at` in `place`.
spec fn is_tail(part: Part, place: Place, at: Int, line_ends: [Size], pages: [List<Size>]) -> Bool {
  place.line + line_ends.size <= staves_on(part.sheet, place.page)
    and lines_fit(part, at, line_ends)
    and is_layout(part, page_after(place.page), line_ends.last() else at, pages)
}

spec fn hurry_in_tail(
  part: Part,
  page: Size,
  at: Int,
  made: Int,
  line_ends: [Size],
  pages: [List<Size>],
) -> Int {
  end = line_ends.last() else at
  earlier = turns_kept(part, at, end, made)
  hurry_after(part, page, end, earlier)
    + hurry_in(part, page_after(page), end, earlier + turns_added(part.sheet, page), pages)
}

// Pages after the first are alike if they're on the same side.
proof fn same_side(part: Part, a: Int, b: Int, from: Int, made: Int, pages: [List<Size>]) {
  require a >= 1, b >= 1, a % 2 == b % 2
  claim is_layout(part, a, from, pages) == is_layout(part, b, from, pages)
  claim hurry_in(part, a, from, made, pages) == hurry_in(part, b, from, made, pages)

  if pages.size > 0 {
    spec end = pages[0].last() else from
    spec turned = turns_kept(part, from, end, made) + turns_added(part.sheet, a)
    same_side(part, a + 1, b + 1, end, turned, pages[1..])
  }
}

proof fn one_line_earlier(
  part: Part,
  place: Place,
  from: Size,
  at: Size,
  line_ends: [Size],
  pages: [List<Size>],
) {
  require place.page < 3, is_tail(part, place, at, line_ends, pages)
  require spacing.fits(part.sheet, part.bars, from, at)
  claim lines_fit(part, from, [at] + line_ends)
  claim if place.line == 1 {
    is_layout(part, place.page, from, [[at] + line_ends] + pages)
  }

  same_side(part, place.page + 1, page_after(place.page), line_ends.last() else at, 0, pages)
}

spec fn is_within(route: Route?, hurry: Int) -> Bool {
  route is some(found) and found.cost.hurry <= hurry
}

spec fn is_no_worse(route: Route?, other: Route?) -> Bool {
  known = other else return true
  is_within(route, known.cost.hurry)
}

spec fn improves_on(before: [Route?], after: [Route?]) -> Bool {
  after.size == before.size and every slot, route in before { is_no_worse(after[slot], route) }
}

// The slot that a line ends in if it starts in `slot`.
spec fn landing(slots: [Slot], slot: Int, is_played: Bool) -> Int {
  if is_played { slots.get(slot)?.played else slot } else { slot }
}

spec fn reaches(slots: [Slot], next: [Route?], slot: Int, is_played: Bool, hurry: Int) -> Bool {
  end = landing(slots, slot, is_played)
  0 <= end < next.size and is_within(next[end], hurry)
}

// Whether `next` is as good as each way to carry on from the first `count` routes that end at `at`.
spec fn carries_on(
  part: Part,
  slots: [Slot],
  ended: [Route?],
  at: Int,
  next: [Route?],
  is_played: Bool,
  count: Int,
) -> Bool {
  count <= slots.size and ended.size == slots.size and every a in 0..count {
    if ended[a] is some(route) {
      slot = slots[a]
      turned = route.cost.hurry + hurry_after(part, slot.place.page, at, slot.place.turns)
      reaches(slots, next, slot.overleaf, is_played, turned)
        and if slot.below is some(below) {
          reaches(slots, next, below, is_played, route.cost.hurry)
        }
    }
  }
}

spec fn covers(
  part: Part,
  slots: [Slot],
  ended: [Route?],
  from: Int,
  next: [Route?],
  is_played: Bool,
) -> Bool {
  if from == 0 {
    reaches(slots, next, 0, is_played, 0)
  } else {
    carries_on(part, slots, ended, from, next, is_played, slots.size)
  }
}

// Every line that fits, and that starts before bar `done`, has been tried after every route.
spec fn are_complete(part: Part, slots: [Slot], routes: [List<Route?>], done: Int) -> Bool {
  done <= routes.size and every from in 0..done {
    every to in 0..routes.size {
      if spacing.fits(part.sheet, part.bars, from, to) {
        covers(part, slots, routes[from], from, routes[to], turns.plays(part.bars, from, to))
      }
    }
  }
}

proof fn longer_lines_fit_worse(sheet: Sheet, bars: [Bar], from: Int, to: Int) {
  require 0 <= from < to
  claim every later in to..bars.size + 1 {
    if spacing.fits(sheet, bars, from, later) { spacing.fits(sheet, bars, from, to) }
  } by {
    spacing.shorter_line_fits(sheet, bars, from, to, later)
  }
}

proof fn still_covers(
  part: Part,
  slots: [Slot],
  ended: [Route?],
  from: Int,
  next: [Route?],
  better: [Route?],
  is_played: Bool,
) {
  claim if covers(part, slots, ended, from, next, is_played) and improves_on(next, better) {
    covers(part, slots, ended, from, better, is_played)
  }
}

proof fn stays_complete(
  part: Part,
  slots: [Slot],
  before: [List<Route?>],
  after: [List<Route?>],
  done: Int,
  starts: Starts,
) {
  require 0 <= done < before.size, after.size == before.size
  require are_complete(part, slots, before, done)
  require covers(part, slots, before[done], done, starts.silent, false)
  require covers(part, slots, before[done], done, starts.played, true)
  require are_tried(part, before, done, starts, after, after.size)
  claim are_complete(part, slots, after, done + 1)

  prove every from in 0..done + 1 {
    every to in 0..after.size {
      if spacing.fits(part.sheet, part.bars, from, to) {
        covers(part, slots, after[from], from, after[to], turns.plays(part.bars, from, to))
      }
    }
  } by {
    spec is_played = turns.plays(part.bars, from, to)
    spec offered = if is_played { starts.played } else { starts.silent }
    spec known = if from == done { offered } else { before[to] }
    still_covers(part, slots, before[from], from, known, after[to], is_played)
  }
}

// The search may have counted too few turns, and that can only make a turn seem less hurried.
proof fn fewer_turns_hurry_less(part: Part, page: Int, end: Int, counted: Int, made: Int) {
  require counted <= made
  claim hurry_after(part, page, end, counted) <= hurry_after(part, page, end, made)
}

// A way to go on is its first line, and a way to go on from that.
proof fn one_line_later(
  part: Part,
  page: Size,
  at: Int,
  made: Int,
  line_ends: [Size],
  pages: [List<Size>],
) {
  require line_ends.size > 0, lines_fit(part, at, line_ends)

  spec to = line_ends[0]
  claim spacing.fits(part.sheet, part.bars, at, to) and lines_fit(part, to, line_ends[1..])
  claim hurry_in_tail(part, page, at, made, line_ends, pages)
    == hurry_in_tail(part, page, to, turns_kept(part, at, to, made), line_ends[1..], pages)
}

// If no route to the end has less hurry than `least`, then nor has any way to go on from a route.
proof fn no_tail_is_missed(
  part: Part,
  slots: [Slot],
  routes: [List<Route?>],
  least: Int,
  at: Int,
  slot: Int,
  made: Int,
  hurry: Int,
  line_ends: [Size],
  pages: [List<Size>],
) {
  require is_searched(part, slots, routes, least), 0 <= slot < slots.size

  spec place = slots[slot].place

  require place.line <= at <= part.bars.size, place.turns <= made
  require is_within(routes[at][slot], hurry), is_tail(part, place, at, line_ends, pages)

  claim least <= hurry + hurry_in_tail(part, place.page, at, made, line_ends, pages)

  decreases part.bars.size - at

  if line_ends.first() is some(to) {
    one_line_later(part, place.page, at, made, line_ends, pages)
    spec is_played = turns.plays(part.bars, at, to)
    spec next = landing(slots, slots[slot].below else 0, is_played)
    spec kept = turns_kept(part, at, to, made)
    prove covers(part, slots, routes[at], at, routes[to], is_played)
    no_tail_is_missed(part, slots, routes, least, to, next, kept, hurry, line_ends[1..], pages)
  } else if pages.first() is some(lines) {
    spec turned = made + turns_added(part.sheet, place.page)
    top_of_page(part, page_after(place.page), at, turned, pages)
    fewer_turns_hurry_less(part, place.page, at, place.turns, made)
    spec to = lines[0]
    spec is_played = turns.plays(part.bars, at, to)
    spec next = landing(slots, slots[slot].overleaf, is_played)
    spec kept = turns_kept(part, at, to, turned)
    spec total = hurry + hurry_after(part, place.page, at, made)
    prove covers(part, slots, routes[at], at, routes[to], is_played)
    no_tail_is_missed(part, slots, routes, least, to, next, kept, total, lines[1..], pages[1..])
  }
}

// A layout is its first line, and a way to go on from that.
proof fn top_of_page(part: Part, page: Size, from: Int, made: Int, pages: [List<Size>]) {
  require page < 3, pages.size > 0, is_layout(part, page, from, pages)

  spec lines = pages[0]
  claim lines.size > 0 and spacing.fits(part.sheet, part.bars, from, lines[0])
  claim is_tail(part, Place { page, line: 1, turns: 0 }, lines[0], lines[1..], pages[1..])
  claim hurry_in(part, page, from, made, pages) == hurry_in_tail(
    part,
    page,
    lines[0],
    turns_kept(part, from, lines[0], made),
    lines[1..],
    pages[1..],
  )

  spec end = lines.last() else from
  spec turned = turns_kept(part, from, end, made) + turns_added(part.sheet, page)
  one_line_later(part, page, from, made, lines, pages[1..])
  same_side(part, page + 1, page_after(page), end, turned, pages[1..])
}

pub proof fn no_page_after_the_end(part: Part, page: Int, from: Int, pages: [List<Size>]) {
  require is_layout(part, page, from, pages)
  claim from < part.bars.size or pages.is_empty()
}

// The search is over, and no route to the last bar has less hurry than `least`.
spec fn is_searched(part: Part, slots: [Slot], routes: [List<Route?>], least: Int) -> Bool {
  are_slots(part.sheet, part.bars.size, slots)
    and is_table(part, routes, slots.size)
    and are_complete(part, slots, routes, part.bars.size)
    and every route in routes[part.bars.size] { not is_within(route, least - 1) }
}

proof fn no_layout_is_missed(
  part: Part,
  slots: [Slot],
  routes: [List<Route?>],
  least: Int,
  pages: [List<Size>],
) {
  require is_searched(part, slots, routes, least), is_layout(part, 0, 0, pages)
  claim least <= hurry_in(part, 0, 0, 0, pages)

  // The first line always starts in slot 0, and the rest is a way to go on from it.
  top_of_page(part, 0, 0, 0, pages)
  spec to = pages[0][0]
  spec slot = landing(slots, 0, turns.plays(part.bars, 0, to))
  no_tail_is_missed(part, slots, routes, least, to, slot, 0, 0, pages[0][1..], pages[1..])
}

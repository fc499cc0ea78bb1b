// Why the search only finds breaks that are allowed, and misses none that are less hurried.
part of breaks

// A slot leads to the places that it says.
spec fn is_linked(sheet: Sheet, bar_count: Int, places: [Place], slot: Slot) -> Bool {
  here = slot.place
  here.page < 3
    and slot.ending_page.hurry == 0
    and 1 <= here.line <= staves_on(sheet, here.page)
    and places.get(slot.overleaf) == Place { page: page_after(here.page), line: 1 }
    and if slot.below is some(below) {
      places.get(below) is some(next) and next.page == here.page and next.line == here.line + 1
    } else {
      here.line >= min(staves_on(sheet, here.page), bar_count)
    }
}

spec fn are_slots(sheet: Sheet, bar_count: Int, slots: [Slot]) -> Bool {
  slots.first()?.place == Place { page: 0, line: 1 } and every slot in slots {
    is_linked(sheet, bar_count, slots.map(each_one => each_one.place), slot)
  }
}

spec fn are_measured(part: Part, widths: Widths) -> Bool {
  widths.demands.size == part.bars.size
    and widths.end_rooms.size == part.bars.size + 1
    and (every at, demand in widths.demands {
      demand.least == spacing.least_for(part.sheet, [part.bars[at]])
        and demand.weight == spacing.weight_for(part.sheet, [part.bars[at]])
    })
    and every at, room in widths.end_rooms { room == spacing.room_after(part.sheet, part.bars, at) }
}

pub proof fn lines_run_on(part: Part, from: Int, line_ends: [Size]) {
  require lines_fit(part, from, line_ends)
  claim every i in 0..line_ends.size { 0 <= from < line_ends[i] <= part.bars.size }
}

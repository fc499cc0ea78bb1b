// Why the pages show just the turns that the player makes, warn of each that's hurried, and part no
// bars that are kept together.
part of plan

spec fn is_shown_for_bar(
  part: Part,
  turned: [Bool],
  at: Int,
  until: Int,
  shown: ShownTurns,
) -> Bool {
  misses_no_turn(part, turned, at, at + 1, until, shown)
    and invents_no_turn(part, turned, at, at + 1, shown)
}

spec fn are_shown_by_bar(part: Part, turned: [Bool], until: Int, shown: [ShownTurns]) -> Bool {
  shown.size == part.bars.size
    and every at in 0..shown.size { is_shown_for_bar(part, turned, at, until, shown[at]) }
}

// Only a page's last bar can have a page turn after it, so the page shows what all its bars do.
proof fn page_shows_its_turns(
  part: Part,
  turned: [Bool],
  shown: [ShownTurns],
  from: Int,
  to: Int,
  page: ShownTurns,
) {
  spec times = order_of(part.bars).size

  require are_shown_by_bar(part, turned, times, shown), 0 <= from < to <= shown.size
  require not playing.has_turn(turned, from, to - 1), page.turn == shown[to - 1].turn
  require page.jumps == shown[from..to].flat_map(bar => bar.jumps)

  claim misses_no_turn(part, turned, from, to, times, page)
  claim invents_no_turn(part, turned, from, to, page)

  prove every time in 0..times {
    if leaves(part, turned, time, from, to) { shows(part, turned, time, page) }
  } by {
    spec at = order_of(part.bars)[time]
    prove shows(part, turned, time, shown[at])
    prove every jump in shown[at].jumps { page.jumps.has(jump) }
  }

  prove every jump in page.jumps {
    any time in 0..times {
      leaves(part, turned, time, from, to) and is_jump(part, turned, time, jump)
    }
  }
}

spec fn show_their_turns(part: Part, turned: [Bool], pages: [Page]) -> Bool {
  every index in 0..pages.size { shows_its_turns(part, turned, pages[..index + 1]) }
}

proof fn one_more_page(
  part: Part,
  turned: [Bool],
  shown: [ShownTurns],
  earlier: [Page],
  pages: [Page],
  from: Int,
  to: Int,
) {
  require are_shown_by_bar(part, turned, order_of(part.bars).size, shown),
    show_their_turns(part, turned, earlier)
  require pages.size == earlier.size + 1, pages[..earlier.size] == earlier
  require from == bars_on(earlier).size,
    to == bars_on(pages).size,
    from < to <= shown.size,
    to <= turned.size
  require turned_on(part, earlier) == turned[..from]
  require turned[from..to] == breaks.turned_on_page(part, earlier.size, from, to)

  spec page = pages[earlier.size]

  require page.turn == shown[to - 1].turn, page.jumps == shown[from..to].flat_map(bar => bar.jumps)

  claim show_their_turns(part, turned, pages) and turned_on(part, pages) == turned[..to]

  page_shows_its_turns(part, turned, shown, from, to, ShownTurns {
    jumps: page.jumps,
    turn: page.turn,
  })
}

proof fn short_turn_counts(part: Part, turned: [Bool], time: Int, later: Int) {
  require turns_after(part.bars, turned, time), time < later
  require playing.micros_available(part, turned, time) < part.sheet.turn_time.micros()
  claim playing.hurry_until(part, turned, later) > 0
  decreases later - time

  if later > time + 1 { short_turn_counts(part, turned, time, later - 1) }
}

proof fn page_warns(part: Part, turned: [Bool], pages: [Page]) {
  require pages.size > 0, shows_its_turns(part, turned, pages)

  spec page = pages[pages.size - 1]
  claim warns_if_short(part, turned, pages)
  claim if has_warning(page) { playing.hurry(part, turned) > 0 }

  spec times = order_of(part.bars).size
  spec needed = part.sheet.turn_time.micros()
  prove every time in 0..times {
    if turns_after(part.bars, turned, time)
        and playing.micros_available(part, turned, time) < needed {
      playing.hurry(part, turned) > 0
    }
  } by {
    short_turn_counts(part, turned, time, times)
  }
}

proof fn pages_warn(part: Part, turned: [Bool], pages: [Page]) {
  require show_their_turns(part, turned, pages)
  claim every index in 0..pages.size {
    warns_if_short(part, turned, pages[..index + 1])
      and (not has_warning(pages[index]) or playing.hurry(part, turned) > 0)
  } by {
    page_warns(part, turned, pages[..index + 1])
  }
}

proof fn line_parts_no_keep(part: Part, pages: [Page], page: Int, line: Int) {
  require bars_on(pages) == part.bars, 0 <= page < pages.size, 0 <= line < pages[page].lines.size
  require ends_a_group(pages[page].lines[line])

  spec end = line_end(pages, page, line)
  claim every keep in part.keeps { not (keep.from < end < keep.to) }

  spec lines = pages[page].lines
  prove pages == pages[..page] + [pages[page]] + pages[page + 1..]
  prove part.bars == bars_on(pages[..page]) + bars_in(lines) + bars_on(pages[page + 1..])
  prove lines == lines[..line + 1] + lines[line + 1..]
  prove bars_in(lines[..line + 1])
    == bars_in(lines[..line]) + lines[line].bars.map(placed => placed.bar)
  prove part.bars.get(end - 1) == lines[line].bars.last()?.bar
}

proof fn keeps_stay_whole(part: Part, pages: [Page]) {
  require bars_on(pages) == part.bars
  require every page in pages {
    every line in page.lines { ends_a_group(line) }
  }

  claim every keep in part.keeps { is_on_one_line(keep, pages) }

  prove every page in 0..pages.size {
    every line in 0..pages[page].lines.size {
      every keep in part.keeps { not (keep.from < line_end(pages, page, line) < keep.to) }
    }
  } by {
    line_parts_no_keep(part, pages, page, line)
  }
}

// Why a longer note never gets less room: each step from a length to its room keeps their order.
part of spacing

proof fn root_keeps_order(a: Quarters, b: Quarters) {
  require a <= b
  claim 1 <= square_root(a) <= square_root(b) <= 1 << 30
}

proof fn weight_keeps_order(min_spacing: Distance, a: Length, b: Length) {
  require a.is_within_a_bar(), b.is_within_a_bar(), a.is_at_most(b)
  claim note_weight(min_spacing, in_quarters(a)) <= note_weight(min_spacing, in_quarters(b))

  prove (in_quarters(a) - 1) * a.denominator * b.denominator
    < 4 * unit * a.numerator * b.denominator

  // The weight is a product of the square root and the fourth root, and both keep the order.
  root_keeps_order(in_quarters(a), in_quarters(b))
  root_keeps_order(square_root(in_quarters(a)), square_root(in_quarters(b)))
}

proof fn stretching_keeps_order(sheet: Sheet, line: Line, stretch: Stretch) {
  require every placed in line.bars { is_stretched(sheet, placed, stretch) }
  claim is_proportioned(line)

  prove every placed in line.bars {
    every other in line.bars { placed.bar.count > 1 or takes_no_more_room(placed, other) }
  } by {
    bars_keep_order(sheet, placed, other, stretch)
  }
}

proof fn bars_keep_order(sheet: Sheet, bar: PlacedBar, other: PlacedBar, stretch: Stretch) {
  require is_stretched(sheet, bar, stretch), is_stretched(sheet, other, stretch)
  claim bar.bar.count > 1 or takes_no_more_room(bar, other)

  prove every i, note in bar.bar.rhythm.notes {
    every j, longer in other.bar.rhythm.notes {
      if bar.bar.count == 1 and note.length.is_at_most(longer.length) {
        room(bar, i) <= room(other, j)
      }
    }
  } by {
    weight_keeps_order(sheet.min_spacing, note.length, longer.length)
  }
}

// A signature takes no less room inside a line than at its end, so a line fits without its last
// bars or groups.
pub proof fn shorter_line_fits(sheet: Sheet, bars: [Bar], from: Int, to: Int, later: Int) {
  require from < to <= later, may_break(bars, to)
  claim if fits(sheet, bars, from, later) { fits(sheet, bars, from, to) }

  if 0 <= from and to < later <= bars.size { prove weight_for(sheet, bars[to..later]) >= 0 }
}

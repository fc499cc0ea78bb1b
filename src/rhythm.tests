const common_time = Meter { beats: 4, unit: 4 }

fn notes(lengths: [(Positive, Positive)]) -> List<Note> {
  lengths.map(((numerator, denominator)) => Note {
    length: Length(numerator, denominator),
    is_rest: false,
  })
}

test "thirds, fifths and sevenths fill a bar exactly" {
  mixed = notes([(1, 12), (1, 6), (1, 20), (1, 5), (1, 14), (3, 7)])
  expect Rhythm(common_time, mixed).notes == mixed
}

test "a bar that's out by any amount is refused, with its total" {
  expect Rhythm(common_time, notes([(1, 2), (3, 8)])) fails :wrong_total(Length {
    numerator: 7,
    denominator: 8,
  })

  expect Rhythm(common_time, notes([(1, 1), (1, 1 << 60)])) fails :wrong_total(_)
  expect Rhythm(common_time, []) fails :empty
}

test "fractions that overflow are refused and not rounded" {
  expect Rhythm(common_time, notes([(1, 1 << 62), (1, 3)])) fails :too_fine
  expect Length(1, 1 << 62).times(Length(2, 3)) fails :too_fine
}

type Small = Int where 1 <= it <= 13

test "any way of dividing each beat fills the bar" (first: Small, others: List<Small>) {
  var lengths = List<(Positive, Positive)>()
  beats = [first] + others.first_items(998)
  for parts in beats { lengths.grow_by(parts, (1, 8 * parts)) }

  meter = Meter { beats: beats.size, unit: 8 }
  expect Rhythm(meter, notes(lengths)).meter == meter
  expect Rhythm(meter, notes(lengths + [(1, 128)])) fails :wrong_total(_)
}

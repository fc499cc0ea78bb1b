import random
import ./testing/model
import ./notation
import ./part { read_part }

fn hurry_counted(part: Part, turned: [Bool], most_turns: Size) -> Int {
  course = playing.course_of(part.bars)
  counter = Counter { course, most_turns }
  var tally = Tally {}, hurry = 0
  for at in 1..=part.bars.size {
    step = counter.cross(part, tally, at, turned[at - 1])
    tally = step.tally
    hurry += step.cost.hurry
  }

  hurry
}

test "counting as it's written gives the time that's missing as it's played" (seed: u32) {
  var rng = random.new(seed)
  piece = model.draw_piece(edit rng, 1 + rng.below(24))
  needed = 250 * rng.below(64)
  part = read_part("turn {notation.thousandths_text(needed)}\n{piece.text()}")
  for odds in 1..8 {
    turned =
      List.filled_by(piece.bars.size, at => at < piece.bars.size - 1 and rng.below(odds) == 0)
    missing = piece.missing(turned, needed)
    expect hurry_counted(part, turned, piece.order.size) == missing

    // Counting fewer of the turns in a rest never makes them seem more hurried.
    expect hurry_counted(part, turned, rng.below(4)) <= missing
  }
}

import ./testing/model { Sample }
import ./testing/parts { small_pages }

test "bars are numbered in order, and longer notes get more room" (samples: [Sample; 30]) {
  var next_number = 1
  for page in small_pages(samples, "") {
    expect 1 <= page.lines.size <= 2
    for line in page.lines {
      var rooms = List<(F64, Int)>()
      for placed in line.bars {
        expect placed.bar.number == next_number
        next_number += placed.bar.count
        if placed.bar.count > 1 { continue }
        for i, note in placed.bar.rhythm.notes {
          end = placed.ticks.get(i + 1) else placed.right
          rooms.push(
            (F64(note.length.numerator) / F64(note.length.denominator), end - placed.ticks[i])
          )
        }
      }

      for (length, room) in rooms {
        expect room >= 2800 and rooms.all(other => (other.0 < length) == (other.1 < room))
      }
    }
  }

  expect next_number == 1 + samples.sum(sample => sample.bars)
}

import ./testing/model { Sample }
import ./testing/parts { narrow, one_line_pages, page_ends, pages_of, small_pages, turns_of }

test "a bar that can't keep the minimum spacing is refused, and one that just can is set" {
  expect pages_of("paper 95.362x297\n16*16").size == 1
  _ = pages_of("paper 95.361x297\n16*16") catch refusal {
    expect refusal.messages
      == ["bar 1: it needs 53.112 mm at the minimum spacing, but a line has 53.111 mm"]
    return
  }

  panic("the bar was squeezed")
}

test "the closing double bar counts against the width of the last bar, and of no other" {
  expect pages_of("{narrow}\n16*18") fails Refusal {
    messages: ["bar 1: it needs 81.5 mm at the minimum spacing, but a line has 80 mm"],
  }

  pages = pages_of("{narrow}\n16*18 | R")
  expect pages.size == 1 and pages[0].lines.map(line => line.last_bar_number()) == [1, 2]
}

test "a line with exactly the tightest share may reach a rest, and a tighter one may not" {
  music = "4*4 | 4*4 | 4 4 4 r4 | 4 r4 r4 r4 | 1"
  exact = one_line_pages("118.2", "25%", music)
  expect page_ends(exact) == [4, 5]
  expect turns_of(exact) == [Turn { available: 3s, verdict: :in_time }]
  for pages in [one_line_pages("118.199", "25%", music), one_line_pages("118.2", "26", music)] {
    expect page_ends(pages) == [3, 5]
    expect turns_of(pages) == [Turn { available: 1s, verdict: :hurried }]
  }
}

test "at tightest 0 a line goes down to the minimum spacing, with room for the double bar" {
  expect one_line_pages("119.5", "0", "4*4\n".repeat(5)).size == 1
  expect one_line_pages("119.499", "0", "4*4\n".repeat(5)).size == 2
}

test "a bar alone on a line goes down to the minimum spacing at any setting" {
  expect one_line_pages("93.5", "{each(0, 50, 100)}", "16*16").size == 1
}

test "a hundred bars of quarters reach their rest on A4 if lines may be tight enough" {
  music = "tempo 4 = 120\n" + "4*4\n".repeat(100) + "R*4\n" + "4*4\n".repeat(100)
  expect turns_of(pages_of(music)) == [Turn { available: 0s, verdict: :hurried }]

  // The rest goes overleaf, since the first page's lines are tight enough without it.
  expect turns_of(pages_of("tightest 25\n{music}")) == [Turn { available: 8s, verdict: :at_once }]
}

test "bars are numbered in order, and longer notes get more room" (samples: [Sample; 30]) {
  var next_number = 1
  for page in small_pages(samples, "") {
    expect 1 <= page.lines.size <= 2
    for line in page.lines {
      var rooms = List<(F64, Int)>()
      for placed in line.bars {
        expect placed.bar.number == next_number
        next_number += placed.bar.count
        if placed.bar.count > 1 { continue }
        for i, note in placed.bar.rhythm.notes {
          end = placed.ticks.get(i + 1) else placed.right
          rooms.push(
            (F64(note.length.numerator) / F64(note.length.denominator), end - placed.ticks[i])
          )
        }
      }

      for (length, room) in rooms {
        expect room >= 2800 and rooms.all(other => (other.0 < length) == (other.1 < room))
      }
    }
  }

  expect next_number == 1 + samples.sum(sample => sample.bars)
}

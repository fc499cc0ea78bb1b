import ./part { read_part }

fn pages_of(text: Str) -> List<Page> { cast_off(read_part("meter 4/4\ntempo 4 = 60\n{text}")) }

test "a bar that can't keep the minimum spacing is refused, and one that just can is set" {
  expect pages_of("paper 93.612x297\n16*16").size == 1
  _ = pages_of("paper 93.611x297\n16*16") catch refusal {
    expect refusal.messages
      == ["bar 1: it needs 51.362 mm at the minimum spacing, but a line has 51.361 mm"]
    return
  }

  panic("the bar was squeezed")
}

test "the time signature that ends a line counts against its width" {
  expect pages_of("paper 93.612x297\n16*16\nmeter 1/4\n4") fails Refusal { .. }
}

// Each sample's rests are counted by hand, in quarters, which are seconds here.
table Sample | music: Str                      | bars: Int | rest_before: Int | rest_after: Int {
  running    | "16*16"                         | 1         | 0                | 0
  mixed      | "2 3:2(8 8 8) 8. 32 32"         | 1         | 0                | 0
  held       | "1"                             | 1         | 0                | 0
  short_rest | "8*6 r4"                        | 1         | 0                | 1
  long_rest  | "4 r2."                         | 1         | 0                | 3
  late_entry | "r2 8*4"                        | 1         | 2                | 0
  silent     | "R*2"                           | 2         | 8                | 8
  in_three   | "meter 3/4\nr4 4 r4\nmeter 4/4" | 1         | 1                | 1
}

fn seconds_free(samples: [Sample], at: Size) -> Int {
  var seconds = 0
  for sample in samples[at..] {
    seconds += sample.rest_before
    if sample is not :silent { break }
  }

  for sample in reverse samples[..at] {
    seconds += sample.rest_after
    if sample is not :silent { break }
  }

  seconds
}

fn small_pages(samples: [Sample], setup: Str) -> List<Page> {
  pages_of("paper 120x90\n{setup}\n{samples.map(sample => sample.music).join("\n")}")
}

test "bars are numbered in order, and longer notes get more room" (samples: [Sample; 30]) {
  var next_number = 1
  for page in small_pages(samples, "") {
    expect 1 <= page.lines.size <= 2
    for line in page.lines {
      var rooms = List<(F64, Int)>()
      for placed in line.bars {
        expect placed.bar.number == next_number
        next_number += placed.bar.count
        if placed.bar.count > 1 { continue }
        for i, note in placed.bar.rhythm.notes {
          end = placed.ticks.get(i + 1) else placed.right
          rooms.push(
            (F64(note.length.numerator) / F64(note.length.denominator), end - placed.ticks[i])
          )
        }
      }

      for (length, room) in rooms {
        expect room >= 2800 and rooms.all(other => (other.0 < length) == (other.1 < room))
      }
    }
  }

  expect next_number == 1 + samples.sum(sample => sample.bars)
}

test "a turn is flagged just when its rest is short" (
  samples: [Sample; 30],
  opening: sheet.Opening,
) {
  pages = small_pages(samples, "opening {opening.name}")
  var end = 0
  for index, page in pages {
    end += page.lines.sum(line => line.bars.size)
    is_right_hand = (index % 2 == 0) == (opening is :right)
    expect (page.turn is not none)
      == (index < pages.size - 1 and (opening is :single or is_right_hand))
    turn = page.turn else continue
    expect turn.available == seconds_free(samples, end) * 1s
    expect (turn.verdict is :hurried) == (seconds_free(samples, end) < 3)
  }
}

// Any two bars fit on one of these pages, so there's always a way to turn in time.
test "no turn is hurried if there are rests enough" (bars: [Sample; 20]) {
  samples = bars.flat_map(sample => [sample, Sample.long_rest])
  expect small_pages(samples, "opening single").all(page => page.turn?.verdict != :hurried)
}

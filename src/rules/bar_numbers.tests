// How bars are numbered, and that their numbers can be read.
import random
import server/scenarios { CommandResult, run_command }
import ../main { with_tool }
import ../notation
import ../part { read_part }
import ../sheet { millimetres }
import ../spacing
import ../testing/model
import ../testing/parts { numbers_of, part_of, refusals, round_setup, signs_of, three_four }
import ../testing/svg { drawn, expect_clear, position, shapes, word_boxes, words }

// --- Counting ---

test "an upbeat is bar 0, and shows the meter that follows it" {
  bars = read_part(three_four + "partial 1/8\n8 | 2.\npartial 5/8\n2 8").bars
  expect bars.map(bar => bar.number) == [0, 1, 2]
  expect bars.map(bar => bar.signature?.beats) == [3, none, none]
  expect refusals(three_four + "partial 1/8\n4")
    == ["line 4: bar 0: it adds up to 1/4, but its meter is 1/8"]
}

type Quarters = Int where 1 <= it <= 3

// A line of a part. Its bars are full unless it says otherwise.
type Entry = meter(Quarters) | bars(Quarters) | rest(Quarters) | partial(Quarters) | overfull

test "bars get the numbers and the meters that a reader would count" (entries: List<Entry>) {
  var text = "{three_four}", quarters = 3, wrong_bars = List<Text>(), expected = List<(Int, Int)>()
  var number = if entries.first_where(entry => entry is not :meter(_)) is some(:partial(_)) {
    0
  } else {
    1
  }

  for entry in entries + [Entry.bars(1)] {
    match entry {
      :meter(beats) => {
        text.add("meter {beats}/4\n")
        quarters = beats
      }
      :bars(count) => {
        text.add("4*{quarters} |".repeat(count) + "\n")
        for i in 0..count { expected.push((number + i, quarters)) }
        number += count
      }
      :rest(count) => {
        text.add("R*{count}\n")
        expected.push((number, quarters))
        number += count
      }
      :partial(beats) => {
        text.add("partial {beats}/4\n4*{beats}\n")
        expected.push((number, beats))
        number += 1
      }
      :overfull => {
        text.add("4*{quarters} 128\n")
        wrong_bars.push("bar {number}")
        number += 1
      }
    }
  }

  expect refusals(text).map(message => "{message.split(':').get(1)?.trim() else ""}") == wrong_bars
  if wrong_bars.is_empty() {
    expect read_part(text).bars.map(bar => (bar.number, Int(bar.rhythm.meter.beats))) == expected
  }
}

// --- Two partial bars that make one ---

test "two partial bars share a number if a repeat sign divides them and they make the meter" {
  expect signs_of(
    "partial 1/4\n4 | 2.\npartial 2/4\n2 :|\npartial 1/4\n|: 4 | 2.\npartial 2/4\n2 :|"
  ) == "0 1 2:| |:2 3 4:|"
  expect signs_of("R\npartial 5/8\nR\npartial 1/8\n:| R | R") == "1 2:| 2 3"
  expect signs_of("R\npartial 1/2\nR |:\nmeter 6/8\npartial 2/8\nR | R :|") == "1 2 |:2 3:|"
}

test "other partial bars have a number each" {
  music = each(
    "partial 2/4\nR\npartial 1/4\nR",
    "partial 2/4\nR :|\npartial 1/8\nR",
    "partial 2/4\nR :|\nmeter 1/4\nR",
    "meter 2/4\nR :|\nmeter 3/4\npartial 1/4\nR",
    "partial 2/4\nR :|\nmeter 4/4\npartial {each(1, 2)}/4\nR",
  )

  expect numbers_of("R\n{music}") == ["1", "2", "3"]
}

test "a second ending doesn't share its number with the first, but may with the bar after it" {
  half = "partial 1/2\n"
  gavotte = "meter 2/2\n{half}|: 2 | 1\n{half}[1 2 :|\n{half}[2 2\n{half}|: 2 | 1 :|"
  expect numbers_of(gavotte) == ["0", "1", "2", "3", "3", "4"]
}

test "two halves share a number just if she plays them in a row across a repeat sign" (seed: u32) {
  var rng = random.new(seed)
  var piece = model.draw_piece(edit rng, 2 + rng.below(12))
  piece.draw_halves(edit rng)
  bars = read_part(piece.text()).bars
  for at in 1..bars.size {
    (before, bar) = (piece.bars[at - 1], piece.bars[at])
    is_divided = before.closes or bar.opens
    is_one_bar = before.is_half and bar.is_half and is_divided and piece.jump_to(at) is none
    expect bars[at].number == bars[at - 1].number + if is_one_bar { 0 } else { 1 }
  }
}

test "a bar that a repeat sign divides is counted once in the plan" with scenarios {
  with_tool(() => {
    setup = round_setup("200x70") + "meter 3/4\ntempo 4 = 60"
    music = "partial 1/4\n4 | 2.\npartial 2/4\n2 :|\npartial 1/4\n|: 4 | 2.\npartial 2/4\n2 :|"
    expect run_command("-", input: "{setup}\n{music}\n") == CommandResult {
      stdout: "Page 1: bars 0-4\n  line  1: bars 0-4\n1 page, 0 turns, 0 hurried\n",
    }
  })
}

// --- Wrong bars ---

test "a wrong bar is reported by the number that it shares" {
  expect refusals(three_four + "R\npartial 2/4\n4 :|\npartial 1/4\n8 | 1") == [
    "line 5: bar 2: it adds up to 1/4, but its meter is 2/4",
    "line 7: bar 2: it adds up to 1/8, but its meter is 1/4",
    "line 7: bar 3: it adds up to 1/1, but its meter is 3/4",
  ]
}

test "a wrong bar is numbered on from a multi-bar rest and a divided bar" {
  expect refusals(three_four + "R*3\npartial 2/4\n4 :|\npartial 1/4\n4 | 2 4.") == [
    "line 5: bar 4: it adds up to 1/4, but its meter is 2/4",
    "line 7: bar 5: it adds up to 7/8, but its meter is 3/4",
  ]
}

test "a wrong multi-bar rest takes its numbers, or one if its count is what's wrong" {
  expect refusals(three_four + "R\npartial 1/4\nR*3 | R*0 | 4") == [
    "line 5: bar 2: a multi-bar rest can't be a partial bar",
    "line 5: bar 5: the count in 'R*0' has to be from 1 to 9999",
    "line 5: bar 6: it adds up to 1/4, but its meter is 3/4",
  ]
}

// --- On the page ---

test "the ranges under two squeezed multi-bar rests can both be read" {
  music = "tempo 4 = 120\nR*120\nkeep 6\n16*16 | 16*16 | R*12 | R*16 | 16*16 | 4*4"
  [svg] = drawn(music) else panic("it's one page")
  expect words(svg, "number") == ["1-120", "121", "122", "123-134", "135-150", "151", "152"]
  expect words(svg, "width")[3..5] == ["5.3", "5.4"]
  expect_clear(svg, 210, 297, ["number", "width", "count"])
  expect shapes(svg, "number").all(number => position(number, "font-size") == 2275)
}

test "every bar's number is by its bar, and clear of all other figures, however narrow the bars" (
  seed: u32,
) {
  var rng = random.new(seed)
  pool = ["1", "1", "R*2", "R*12", "R*120", "R*9999", "8*8"]
  var music = ["", "R*120\n", "R*9999\n"][rng.below(3)] + "keep 15\n"
  for _ in 0..3 {
    for (before, after) in [("|: ", ""), ("", ""), ("[1 ", ""), ("", " :|"), ("", "")] {
      music.add("{before}{pool[rng.below(pool.size)]}{after}\n")
    }
  }

  // The group's line has little or nothing to spare at the minimum spacing.
  setup =
    "margin 10\nclef 0\nstaff {4 + rng.below(12)}\nspacing {millimetres(500 + rng.below(3000))}"
  part = part_of("{setup}\n{music}")
  least = part.bars.sum(bar => spacing.least_width(part.sheet, bar)) + part.sheet.space()
  width = 20 + least.ceil_div(1000) + rng.below(3) * rng.below(20)
  [svg] = drawn("paper {width}x297\n{setup}\n{music}") else panic("it's one page")
  expect words(svg, "number") == part.bars.map(bar => bar.numbers())
  expect_clear(svg, width, 297, ["number"])

  // A bar's width is printed under its middle.
  for at, box in word_boxes(svg, "number") {
    middle = position(shapes(svg, "width")[at], "x")
    half = (notation.read_thousandths(words(svg, "width")[at]) else panic("it's a width")) / 2
    expect box.left < middle + half and middle - half < box.right
    expect box.right - box.left >= min(half, part.sheet.space() / 2)
  }
}

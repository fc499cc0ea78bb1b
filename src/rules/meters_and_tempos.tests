// Where a meter or a tempo is shown.
import random
import ../part { Refusal, read_part }
import ../plan { cast_off }
import ../rhythm { Meter }
import ../testing/model
import ../testing/parts { line_of, page_ends, pages_of, round_setup, three_four }
import ../testing/slow_search { least_missing_after, part_with_repeats, turned_after }
import ../testing/svg { drawn, position, shapes, signs_by_bar, words }

// --- At a change ---

test "a meter or a tempo is marked only where it changes" {
  bars = read_part(three_four + "R\n" + three_four + "R\nmeter 6/8\nR\ntempo 4. = 52.5\nR").bars
  expect bars.map(bar => bar.signature?.beats) == [3, none, 6, none]
  expect bars.map(bar => bar.shows_tempo) == [true, false, false, true]
  expect bars[3].tempo.millibeats_per_minute == 52_500
}

test "a change of meter is announced at the end of the line before" {
  line = line_of("1\nmeter 12/8\n1.", 1)
  expect line.courtesy == Meter { beats: 12, unit: 8 }
  expect line.end - line.bars[0].right == 7000 and line.end == 167_750
}

test "the time signature that ends a line counts against its width" {
  expect pages_of("paper 93.612x297\n16*16\nmeter 1/4\n4") fails Refusal { .. }
}

test "a change of meter is drawn where it happens, and at the end of the line before" {
  svg = drawn("paper 110x110\n16*16\nmeter 6/8\n32*12 16*6")[0]
  expect words(svg, "meter") == ["4", "4", "6", "8", "6", "8"]
  line_end = position(shapes(svg, "bar")[0], "x1")
  expect line_end < position(shapes(svg, "meter")[2], "x") < 95_000
}

// --- At a second ending ---

test "a second ending shows a meter and a tempo that changed in the first" {
  setup = round_setup("79.5x200") + "tempo 4 = 120"
  change = "meter 3/4\ntempo 4 = 60\n"
  [svg] = drawn("{setup}\n|: 1\n{change}[1 16*12 :|{each(" ", "\n{change}")}[2 16*12")
    else panic("it's one page")
  expect words(svg, "tempo") == [" = 120", " = 60", " = 60"]

  // Only the first of the three lines ends with a signature.
  expect shapes(svg, "staff").size == 15
  expect words(svg, "meter") == ["4", "4", "3", "4", "3", "4", "3", "4"]
  expect shapes(svg, "meter").map(digit => position(digit, "x") > 60_000)
    == [false, false, true, true, false, false, false, false]
}

test "after a jump over a first ending, the last meter and tempo that she has seen are in force" (
  seed: u32,
) {
  var rng = random.new(seed)
  var piece = model.draw_piece(edit rng, 3 + rng.below(12))
  piece.draw_changes(edit rng)
  signs = signs_by_bar(drawn("paper {112 + rng.below(60)}x150\n{piece.text()}"))
  var meter = "", tempo = ""
  for time, at in piece.order {
    if not signs[at].meter.is_empty() { meter = signs[at].meter.join("/") }
    if signs[at].tempo is [mark] { tempo = mark }

    // A second ending may also start a repeat, but a jump back shows nothing new.
    if time > 0 and at > piece.order[time - 1] + 1 {
      expect meter == piece.bars[at].meter and tempo == " = {piece.bars[at].tempo()}"
    }
  }

  // Nothing is shown needlessly, and a line's end only announces a change from its last bar.
  for at, shown in signs {
    bar = piece.bars[at]
    sources = [at - 1, piece.jump_to(at) else (at - 1)]
    expect shown.meter.is_empty() == sources.all(from => piece.bars.get(from)?.meter == bar.meter)
    expect shown.tempo.is_empty() == sources.all(from => piece.bars.get(from)?.beat == bar.beat)
    if shown.line_end is some(digits) {
      next = piece.bars.get(at + 1)?.meter else bar.meter
      expect digits.join("/") == if next == bar.meter { "" } else { next }
    }
  }
}

test "a second ending's signature counts in the width that it needs" {
  setup = round_setup("77x200") + "tempo 4 = 120"
  expect pages_of("{setup}\n|: 1\nmeter 3/4\n[1 2. :| [2 16*12") fails Refusal {
    messages: ["bar 3: it needs 57.5 mm at the minimum spacing, but a line has 57 mm"],
  }
}

test "no other breaks leave less time missing when endings change the meter" (seed: u32) {
  var rng = random.new(seed)
  var piece = model.draw_piece(edit rng, 3 + rng.below(9))
  piece.draw_changes(edit rng)
  music = part_with_repeats(edit rng, piece, wider_by: 9)
  missing =
    piece.missing(turned_after(music, page_ends(cast_off(music))), music.sheet.turn_time.ms())
  expect missing == least_missing_after(music, piece, [])
}

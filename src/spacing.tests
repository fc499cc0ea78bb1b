import ./part { read_part }
import ./rhythm { BeatUnit, Beats }
import ./testing/parts { line_of, part_of, rooms }

test "longer notes get more room, equal ones the same, and the line is filled" {
  line = line_of("2 4 8 16 32 64 r64 | 3:2(4 4 4) 4 r4 | 1", 2)
  falling = rooms(line.bars[0])
  triplets = rooms(line.bars[1])
  for i in 1..6 { expect falling[i - 1] > falling[i] }
  expect falling[5] == falling[6] and falling[6] > 2800
  expect falling[1] > triplets[0] > falling[2] and triplets[3] == falling[1]
  expect 167_750 - 12 <= line.end <= 167_750
}

test "notes that floats would put in the wrong order get the same room" {
  shorter = "196522517655675380:39318997625565869(1) 196522517655675380:157203520030109511(1)"
  longer = "263182407558767314:52655891962592307(1) 263182407558767314:210526515596175007(1)"
  line = line_of("{shorter} | {longer}", 2)
  expect rooms(line.bars[0]) == rooms(line.bars[1])
}

test "natural room grows with the length to the power of 3/4" (beats: Beats, unit: BeatUnit) {
  bar = read_part("meter {beats}/{unit}\ntempo 4 = 60\nR")
  exact = 1.2 * 2800.0 * (4.0 * F64(beats) / F64(unit)).pow(0.75)
  expect (F64(demand(bar.sheet, bar.bars[0]).weight) - exact - 0.5).abs() < 0.6
}

test "a multi-bar rest is wider the more bars it has" {
  rests = part_of("R | R*2 | R*16")
  expect rests.bars.map(bar => demand(rests.sheet, bar).weight) == [9504, 21_754, 27_004]
}

test "a short last line keeps its natural spacing" {
  expect rooms(line_of("4*4", 1).bars[0]) == [6160, 6160, 6160, 6160]
}

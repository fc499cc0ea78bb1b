import ./part { read_part }

fn line_of(text: Str, to: Size) -> Line {
  music = read_part("meter 4/4\ntempo 4 = 60\n{text}")
  set_line(music.sheet, music.bars, 0, to)
}

fn rooms(placed: PlacedBar) -> List<Int> {
  edges = placed.ticks + [placed.right]
  List.filled_by(placed.ticks.size, i => edges[i + 1] - edges[i])
}

test "longer notes get more room, equal ones the same, and the line is filled" {
  line = line_of("2 4 8 16 32 64 r64 | 3:2(4 4 4) 4 r4 | 1", 2)
  falling = rooms(line.bars[0])
  triplets = rooms(line.bars[1])
  for i in 1..6 { expect falling[i - 1] > falling[i] }
  expect falling[5] == falling[6] and falling[6] > 2800
  expect falling[1] > triplets[0] > falling[2] and triplets[3] == falling[1]
  expect 167_750 - 12 <= line.end <= 167_750
}

test "a short last line keeps its natural spacing" {
  expect rooms(line_of("4*4", 1).bars[0]) == [6160, 6160, 6160, 6160]
}

test "a bar that only just fits is set at the minimum" {
  // The clef, the margins, the time signature and the lead take 48.812 mm, and the notes 44.8 mm.
  line = line_of("paper 93.612x297\n16*16", 1)
  expect rooms(line.bars[0]).all(room => room == 2800) and line.end == 51_362
}

test "a change of meter is announced at the end of the line before" {
  line = line_of("1\nmeter 12/8\n1.", 1)
  expect line.courtesy == Meter { beats: 12, unit: 8 }
  expect line.end - line.bars[0].right == 7000 and line.end == 167_750
}

fn lengths(bar: Str) -> Text {
  read_notes(bar).map(note => (if note.is_rest { "r" } else { "" }) + note.length.text()).join(" ")
}

test "values, dots, rests and multipliers" {
  expect lengths("breve 1 2 4 8 16 32 64 128") == "2/1 1/1 1/2 1/4 1/8 1/16 1/32 1/64 1/128"
  expect lengths("4. r2.. 8...") == "3/8 r7/8 15/64"
  expect lengths("16*3 r8*2") == "1/16 1/16 1/16 r1/8 r1/8"
}

test "tuplets nest, and end at their bracket" {
  expect lengths("3:2(8 r8 8) 8") == "1/12 r1/12 1/12 1/8"
  expect lengths("3:2(4 5:4(16*2) 4)2:3(8)") == "1/6 1/30 1/30 1/6 3/16"
}

test "what isn't notation is refused" {
  bar = each("3", "4.4", "4.4.", ".", "r", "rr4", "4.....", "4*0", "4*", "4*10000", "é")
  expect read_notes(bar) fails Mistake { .. }
}

test "a broken tuplet is refused" {
  expect read_notes(each("3(8)", "(8)", "0:2(8)", "3:0(8)", "3:2(8", "8)")) fails Mistake { .. }
}

test "meters" {
  expect read_meter("12/8") == Meter { beats: 12, unit: 8 }
  expect read_meter(each("4", "0/4", "4/0", "-3/4", "3/4/4", "1000/4")) fails Mistake { .. }
}

test "a number reads back as it's shown" (thousandths: u32) {
  expect read_thousandths(thousandths_text(thousandths)) == Int(thousandths)
}

test "numbers" {
  expect read_thousandths("6.5") == 6500 and thousandths_text(10_000) == "10"
  expect read_thousandths(each("", "1.", ".5", "-1", "1.2345", "1e3", "9223372036854776")) is none
}

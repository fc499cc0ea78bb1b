import ./testing/parts { numbers_of, refusals, three_four }

// --- Lines and comments ---

test "bars end at a bar line or at the end of a line" {
  expect numbers_of("| 2. | 4 4 4 ||\n\n# a comment\nR | R*8 |\t2 r4 # another\r\n")
    == ["1", "2", "3", "4-11", "12"]
}

test "any note or rest may start a line" {
  written = Written { value: each(notation.Value.all), dots: each(0..5) }
  word = each("", "r") + written.value.word + ".".repeat(written.dots) + each("", "*1")

  // With 16 of them, even the finest adds up to a meter.
  bar = word + " {word}".repeat(15)
  total = written.length().times(rhythm.Length(16, 1))
  expect refusals("meter {total.text()}\ntempo 4 = 60\n{bar}").is_empty()
}

test "a line may start with a breve's rest" {
  expect refusals("meter 4/2\ntempo 2 = 60\nrbreve | breve").is_empty()
}

test "a comment ends at a lone carriage return" {
  expect numbers_of("2. # first\r2. | 2.\n2.") == ["1", "2", "3", "4"]
}

table LineEnd | text: Str {
  unix        | "\n"
  windows     | "\r\n"
  old_mac     | "\r"
  line        | "\u{2028}"
  paragraph   | "\u{2029}"
}

test "a part reads the same however each of its lines ends" (ends: [LineEnd; 6]) {
  lines = ["\u{feff}title Trio", "meter 3/4", "tempo 4 = 60 # slow", "# A", "2. | R*2 # B", "4 2"]
  text = List.filled_by(6, at => "{lines[at]}{ends[at].text}").join("")
  music = read_part(text)
  expect music.sheet.title == "Trio" and music.bars.map(bar => bar.numbers()) == ["1", "2-3", "4"]
  expect refusals(text + "2") == ["line 7: bar 5: it adds up to 1/2, but its meter is 3/4"]
}

// --- Mistakes ---

test "every wrong bar is reported" {
  expect refusals(three_four + "4 4 | R*3 | 1\n2. | | 2.") == [
    "line 3: bar 1: it adds up to 1/2, but its meter is 3/4",
    "line 3: bar 5: it adds up to 1/1, but its meter is 3/4",
    "line 4: bar 7: it's empty (write R for a bar's rest)",
  ]
}

test "a bar is checked against the latest meter, and only the next bar against a partial one" {
  expect refusals(three_four + "2.\nmeter 2/4\n2. | 2\npartial 1/4\n4 | 4") == [
    "line 5: bar 2: it adds up to 3/4, but its meter is 2/4",
    "line 7: bar 5: it adds up to 1/4, but its meter is 2/4",
  ]
}

test "tuplets that can't be added exactly, and paper with no room, are refused" {
  fine = "{1 << 62}"
  bar = each("{fine}:1(4)", "1:{fine}(breve)", "1:{fine}(1 1)", "1:{fine}(1) 4")
  expect refusals(three_four + bar) == ["line 3: bar 1: its tuplets are too fine to add up exactly"]
  expect refusals("margin 100\n{three_four}R")
    == ["the margins and the clef leave no room across the paper"]
}

test "a part that's incomplete or out of order is refused" {
  expect refusals(three_four) == ["the part has no bars"]
  expect refusals("4") == ["line 1: give a meter first, as in 'meter 3/4'"]
  expect refusals("meter 1/4\n4") == ["line 2: give a tempo first, as in 'tempo 4 = 96'"]
  expect refusals("papier a4") == ["line 1: there's no setting called 'papier'"]
  expect refusals(three_four + "R\nstaff 6") == ["line 4: 'staff' has to come before the first bar"]
  expect refusals(three_four + "R\ntightest 25")
    == ["line 4: 'tightest' has to come before the first bar"]
  expect refusals("tightest 101\n{three_four}R")
    == ["line 1: expected a whole number from 0 to 100, but found '101'"]
  expect refusals(three_four + "R\npartial 1/4") == ["no bar follows the last 'partial'"]
  expect refusals(three_four + "partial 1/4\nR*2").size == 1
  expect refusals(three_four + "tempo " + each("96", "4 = 0", "3 = 60", "4 = fast") + "\nR").size
    == 1
}

test "a setting is too late even after a bar that's wrong" {
  expect refusals(three_four + "4 4\nstaff 6\n2.") == [
    "line 3: bar 1: it adds up to 1/2, but its meter is 3/4",
    "line 4: 'staff' has to come before the first bar",
  ]
}

// Reads a player's part: its setup, and then its bars with their meters and tempos.
import ./notation { Mistake, Repeats, Written }
import ./rhythm { Meter, Note, Rhythm, RhythmError }
import ./sheet { Key, Setup, Sheet }

pub type MilliBeats = Int where 1000 <= it <= 9_999_000
pub data Tempo { beat: Written, per_minute: MilliBeats }

// One bar, or a multi-bar rest, which stands for `count` bars and is never split.
pub data Bar {
  number: Int,
  count: Repeats = 1,
  rhythm: Rhythm,
  tempo: Tempo,
  signature: Meter? = none,  // This is printed before the first note.
  is_tempo_marked: Bool = false,
}

pub data Part { sheet: Sheet, bars: List<Bar> }

// Why a part can't be cast off, with one message for each thing to correct.
pub data Refusal { messages: List<Text> }

pub fn Bar.last_number(self) -> Int { @number + @count - 1 }

pub fn Bar.numbers(self) -> Text { number_range(@number, @last_number()) }

pub fn number_range(first: Int, last: Int) -> Text {
  if first == last { "{first}" } else { "{first}-{last}" }
}

type Reader {
  setup: Setup = Setup(),
  meter: Meter? = none,
  tempo: Tempo? = none,
  partial: Meter? = none,  // The next bar's own meter, which isn't printed.
  printed_meter: Meter? = none,
  has_music: Bool = false,
  next_number: Int = 1,
  bars: List<Bar> = [],
  messages: List<Text> = [],
}

pub fn read_part(text: Str) -> Part {
  var reader = Reader {}
  for index, line in text.lines() {
    // Every wrong bar is reported. But after a wrong setting, the bars that follow would only
    // mislead.
    reader.read_line(index + 1, without_comment(line.replace("\t", " "))) catch mistake {
      fail Refusal { messages: reader.messages + ["line {index + 1}: {mistake.message}"] }
    }
  }

  if not reader.messages.is_empty() { fail Refusal { messages: reader.messages } }
  if reader.bars.is_empty() { fail Refusal { messages: ["the part has no bars"] } }
  if reader.partial is not none {
    fail Refusal { messages: ["no bar follows the last 'partial'"] }
  }

  sheet = reader.setup.sheet() catch mistake { fail Refusal { messages: [mistake.message] } }
  Part { sheet, bars: reader.bars }
}

// A # inside a word, as in "C# minor", doesn't start a comment.
fn without_comment(line: Str) -> Str {
  if line.starts_with("#") { "" } else { line.cut_text(" #").0.trim() }
}

fn Reader.read_line(edit self, line_number: Int, line: Str) {
  if line.is_empty() { return }
  (word, rest) = line.cut(' ')
  value = (rest else "").trim()
  if Key.from_name(word) is some(key) {
    if @has_music {
      fail Mistake { message: "'{word}' has to come before the first bar" }
    }

    @setup.set(key, value)
  } else if word == "meter" {
    @meter = notation.read_meter(value)
  } else if word == "tempo" {
    @tempo = read_tempo(value)
  } else if word == "partial" {
    @partial = notation.read_meter(value)
    if not @has_music { @next_number = 0 }
  } else if word.size > 2 and word != "breve" and word.bytes.all(byte => byte.is_letter()) {
    fail Mistake { message: "there's no setting called '{word}'" }
  } else {
    @read_bars(line_number, line)
  }
}

fn read_tempo(value: Str) -> Tempo {
  if value.cut('=') is (left, some(right))
      and notation.read_written(left.trim()) is some(beat)
      and notation.read_thousandths(right.trim()) is some(thousandths)
      and MilliBeats.of(thousandths) is some(per_minute) {
    return Tempo { beat, per_minute }
  }

  fail Mistake {
    message: "expected a tempo such as 4 = 96, at 1 to 9999 beats a minute, but found '{value}'",
  }
}

fn Reader.read_bars(edit self, line_number: Int, line: Str) {
  meter = @meter else fail Mistake { message: "give a meter first, as in 'meter 3/4'" }
  tempo = @tempo else fail Mistake { message: "give a tempo first, as in 'tempo 4 = 96'" }
  @has_music = true
  with_single_bar_lines = line.replace("||", "|")
  for text in with_single_bar_lines.trim_prefix("|").trim_suffix("|").split('|') {
    number = @next_number
    @read_bar(text.trim(), meter, tempo) catch mistake {
      @messages.push("line {line_number}: bar {number}: {mistake.message}")
    }
  }
}

fn Reader.read_bar(edit self, text: Str, meter: Meter, tempo: Tempo) {
  partial = @partial.take()
  own_meter = partial else meter
  number = @next_number
  @next_number += 1
  var count: Repeats = 1, notes: List<Note> = [Note { length: own_meter.length(), is_rest: true }]
  if text.cut('*').0 == "R" {
    count = notation.read_repeated(text).1
    @next_number += count - 1
    if partial is not none and count > 1 {
      fail Mistake { message: "a multi-bar rest can't be a partial bar" }
    }
  } else {
    notes = notation.read_notes(text) catch RhythmError(e) { fail explain(e, own_meter) }
  }

  rhythm = Rhythm(own_meter, notes) catch e { fail explain(e, own_meter) }
  signature = if @printed_meter == meter { none } else { meter }
  is_tempo_marked = @bars.last()?.tempo != tempo
  @printed_meter = meter
  @bars.push(Bar { number, count, rhythm, tempo, signature, is_tempo_marked })
}

fn explain(error: RhythmError, meter: Meter) -> Mistake {
  message: Text = match error {
    :empty => "it's empty (write R for a bar's rest)"
    :wrong_total(total) => "it adds up to {total.text()}, but its meter is {meter.text()}"
    :too_fine => "its tuplets are too fine to add up exactly"
  }

  Mistake { message }
}

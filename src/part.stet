// Reads a player's part: its setup, and then its bars with their meters and tempos.
import ./notation { Mistake, Multiplier, Written }
import ./repeats { Progress, RepeatMarks }
import ./rhythm { Meter, Note, Rhythm, RhythmError }
import ./sheet { Key, Setup, Sheet }

pub type MilliBeats = Int where 1000 <= it <= 9_999_000
pub data Tempo { beat: Written, millibeats_per_minute: MilliBeats }

// One bar, or a multi-bar rest, which stands for `count` bars and is never split.
pub data Bar {
  number: Int,
  count: Multiplier = 1,
  rhythm: Rhythm,
  meter: Meter,  // This is the one in force, which isn't a partial bar's own.
  tempo: Tempo,
  signature: Meter? = none,  // This is printed before the first note.
  shows_tempo: Bool = false,
  is_partial: Bool = false,  // It was given a meter of its own, as an upbeat is.
  marks: RepeatMarks = RepeatMarks {},
  is_kept_with_next: Bool = false,
}

// A `keep`, on this line of the text, which puts `bars[from..to]` on one line.
pub data Keep { line: Int, from: Size, to: Int }

// Whether `bars[at]` and the bar before are two parts of one, which a repeat sign divides. The
// two endings aren't, since they're never played in a row.
spec fn shares_number(bars: [Bar], at: Int) -> Bool {
  require 0 < at < bars.size

  (before, bar) = (bars[at - 1], bars[at])
  before.is_partial
    and bar.is_partial
    and (before.marks.closes or bar.marks.opens)
    and bar.marks.ending != :second
    and before.meter.is_made_of(before.rhythm.meter, bar.rhythm.meter)
    and bar.meter.is_made_of(before.rhythm.meter, bar.rhythm.meter)
}

// Numbers start at 1, or at 0 with an upbeat, and run on by each bar's count.
spec fn are_numbered(bars: [Bar]) -> Bool {
  first = bars.first() else return true
  first.number == (if first.is_partial { 0 } else { 1 }) and every i in 1..bars.size {
    bars[i].number
      == bars[i - 1].number + if shares_number(bars, i) { 0 } else { bars[i - 1].count }
  }
}

// The last time signature that the player has passed.
spec fn meter_after(bars: [Bar]) -> Meter? {
  last = bars.last() else return none
  last.signature else meter_after(bars[..bars.size - 1])
}

// Each bar adds up to the time signature that's in force there, unless it's a single partial bar.
spec fn are_in_meter(bars: [Bar]) -> Bool {
  every i, bar in bars {
    meter_after(bars[..i + 1]) == bar.meter
      and if bar.is_partial { bar.count == 1 } else { bar.rhythm.meter == bar.meter }
  }
}

// Whether `bars[from]` is the bar before `bars[to]`, or the one that she jumps from to reach it
// over a first ending.
spec fn leads_to(bars: [Bar], from: Int, to: Int) -> Bool {
  require 0 <= from < to < bars.size

  from == to - 1
    or (bars[to].marks.ending == :second
      and bars[from].marks.ending is not some(:first | :rest_of_first)
      and every at in from + 1..to { bars[at].marks.ending is some(:first | :rest_of_first) })
}

// The first bar shows its meter and its tempo. Another shows each just if it differs from that of
// a bar that leads there.
spec fn shows_its_changes(bars: [Bar], at: Int) -> Bool {
  require 0 <= at < bars.size

  bar = bars[at]
  has_new_meter = any from in 0..at { leads_to(bars, from, at) and bars[from].meter != bar.meter }
  has_new_tempo = any from in 0..at { leads_to(bars, from, at) and bars[from].tempo != bar.tempo }
  bar.signature == (if at == 0 or has_new_meter { bar.meter } else { none })
    and bar.shows_tempo == (at == 0 or has_new_tempo)
}

spec fn show_their_changes(bars: [Bar]) -> Bool {
  every at in 0..bars.size { shows_its_changes(bars, at) }
}

// A bar is kept with the next just when some `keep` has them both.
spec fn are_grouped(bars: [Bar], keeps: [Keep]) -> Bool {
  every i, bar in bars {
    bar.is_kept_with_next == any keep in keeps { keep.from <= i and i + 1 < keep.to }
  }
}

pub type Part {
  pub readonly sheet: Sheet,
  pub readonly bars: List<Bar>,
  pub readonly keeps: List<Keep>,
}
  claim @bars.size > 0
  claim are_numbered(@bars)
  claim are_in_meter(@bars)
  claim show_their_changes(@bars)
  claim are_grouped(@bars, @keeps)
  claim every keep in @keeps { keep.to <= @bars.size }

// Why a part can't be cast off, with one message for each thing to correct.
pub data Refusal { messages: List<Text> }

pub fn Bar.last_number(self) -> Int { @number + @count - 1 }

pub fn Bar.numbers(self) -> Text { number_range(@number, @last_number()) }

fn number_range(first: Int, last: Int) -> Text {
  if first == last { "{first}" } else { "{first}-{last}" }
}

pub fn name_bars(first: Int, last: Int) -> Text {
  "{if first == last { "bar" } else { "bars" }} {number_range(first, last)}"
}

// What's known of a bar without reading its notes, and so is known of a wrong bar too.
data Outline {
  number: Int,
  count: Multiplier = 1,
  meter: Meter,     // This is the one in force.
  partial: Meter?,  // This is its own, if it was given one.
  marks: RepeatMarks,
}

type Reader {
  setup: Setup = Setup(),
  meter: Meter? = none,
  tempo: Tempo? = none,
  partial: Meter? = none,  // The next bar's own meter, which isn't printed.
  repeat: Progress = Progress(),
  keeps: List<Keep> = [],
  kept_until: Int = 0,  // Where the furthest of them ends.
  bars: List<Bar> = [],
  messages: List<Text> = [],

  // A wrong bar isn't added to `bars`, but it's still counted for a `keep`, and later mistakes are
  // still reported by the right numbers. So these two cover the wrong bars as well.
  written: Size = 0,
  last_written: Outline? = none,
}

spec fn outline_of(bar: Bar) -> Outline {
  Outline {
    number: bar.number,
    count: bar.count,
    meter: bar.meter,
    partial: if bar.is_partial { bar.rhythm.meter } else { none },
    marks: bar.marks,
  }
}

// This holds until a bar is reported as wrong, and then the part will be refused.
spec fn Reader.is_in_step(self) -> Bool {
  are_numbered(@bars)
    and are_in_meter(@bars)
    and show_their_changes(@bars)
    and are_grouped(@bars, @keeps)
    and @written == @bars.size
    and (every keep in @keeps { keep.from <= @written and keep.to <= @kept_until })
    and (@kept_until == 0 or any keep in @keeps { keep.to == @kept_until })
    and @last_written == if @bars.last() is some(bar) { outline_of(bar) } else { none }
}

spec fn Reader.is_sound(self) -> Bool { @messages.size > 0 or @is_in_step() }

// A `:|` can start a line, so a bar may be given one after it has been read.
spec fn starts_with_bars(before: [Bar], after: [Bar]) -> Bool {
  before.size <= after.size and every i, bar in before {
    after[i] == Bar { ..bar, marks: RepeatMarks { ..bar.marks, closes: after[i].marks.closes } }
  }
}

// Whether `after` is `before` with more bars, which have the meter and the tempo that it had been
// given. A `partial` applies to just the first of them.
spec fn adds_bars(before: Reader, after: Reader) -> Bool {
  starts_with_bars(before.bars, after.bars) and every i in before.bars.size..after.bars.size {
    partial = if i == before.bars.size { before.partial } else { none }
    after.bars[i].rhythm.meter == (partial else before.meter)
      and after.bars[i].is_partial == (partial is not none)
      and after.bars[i].meter == before.meter
      and after.bars[i].tempo == before.tempo
  }
}

pub fn read_part(text: Str) -> Part {
  var reader = Reader {}
  for index, line in with_plain_line_ends(text).lines() {
    invariant reader.is_sound()

    // Every wrong bar is reported. But after a wrong setting, the bars that follow would only
    // mislead.
    reader.read_line(index + 1, without_comment(line.replace("\t", " "))) catch mistake {
      fail Refusal { messages: reader.messages + ["line {index + 1}: {mistake.message}"] }
    }
  }

  messages = reader.messages + reader.repeat.left_open() + reader.unfilled_keeps()
  if not messages.is_empty() { fail Refusal { messages } }
  if reader.bars.is_empty() { fail Refusal { messages: ["the part has no bars"] } }
  if reader.partial is not none {
    fail Refusal { messages: ["no bar follows the last 'partial'"] }
  }

  sheet = reader.setup.sheet() catch mistake { fail Refusal { messages: [mistake.message] } }
  Part { sheet, bars: reader.bars, keeps: reader.keeps }
}

// Reports each `keep` that's short of bars if the part ends here.
fn Reader.unfilled_keeps(self) -> List<Text> {
  @keeps.filter(keep => keep.to > @written).map(keep => {
    found = (@written - keep.from).with_noun("bar", "bars")
    "line {keep.line}: 'keep {keep.to - keep.from}' has {found} after it"
  })
}

// A line has to end wherever an editor shows it ending, or a comment would hide the bars after it.
fn with_plain_line_ends(text: Str) -> Text {
  text.replace("\r\n", "\n").replace("\r", "\n").replace("\u{2028}", "\n").replace("\u{2029}", "\n")
}

// A heading has no comment, since it may be "Sonata #2". On other lines, one starts at a #
// that begins a word.
fn without_comment(line: Str) -> Str {
  if split_setting(line.trim()).0 is "title" | "player" { return line.trim() }
  if line.starts_with("#") { "" } else { line.cut_text(" #").0.trim() }
}

// Returns a line's first word, and the rest.
fn split_setting(line: Str) -> (Str, Str) {
  (word, rest) = line.cut(' ')
  (word, (rest else "").trim())
}

fn Reader.read_line(edit self, line_number: Int, line: Str) {
  claim if succeeds and (old self).is_sound() { @is_sound() }
  claim if succeeds and @messages.is_empty() { adds_bars(old self, self) }

  // A meter or a tempo stays in force until the next line that gives one.
  claim if succeeds {
    (word, value) = split_setting(line)
    @meter == (if word == "meter" { notation.read_meter(value) } else { old @meter })
      and @tempo == (if word == "tempo" { read_tempo(value) } else { old @tempo })
  }

  // A `keep` starts at the next bar, and no other line adds or removes one.
  claim if succeeds {
    (word, value) = split_setting(line)
    if word == "keep" {
      @keeps.last() is some(keep)
        and @keeps == old @keeps + [keep]
        and keep.from == old @written
        and keep.to == keep.from + read_keep_count(value)
    } else {
      @keeps == old @keeps
    }
  }

  if line.is_empty() { return }
  (word, value) = split_setting(line)
  if Key.from_name(word) is some(key) {
    if @written > 0 {
      fail Mistake { message: "'{word}' has to come before the first bar" }
    }

    @setup.set(key, value)
  } else if word == "meter" {
    @meter = notation.read_meter(value)
  } else if word == "tempo" {
    @tempo = read_tempo(value)
  } else if word == "partial" {
    @partial = notation.read_meter(value)
  } else if word == "keep" {
    keep = Keep { line: line_number, from: @written, to: @written + read_keep_count(value) }
    @kept_until = max(@kept_until, keep.to)
    @keeps.push(keep)
  } else if looks_like_a_setting(word) {
    fail Mistake { message: "there's no setting called '{word}'" }
  } else {
    @read_bars(line_number, line)
  }
}

fn looks_like_a_setting(word: Str) -> Bool {
  word.size > 2 and word.bytes.all(byte => byte.is_letter()) and notation.read_note(word) is none
}

fn read_keep_count(value: Str) -> Int {
  if value.parse_digits(10) is some(count) and 2 <= count <= 9999 { return count }
  fail Mistake { message: "expected a count of bars from 2 to 9999, but found '{value}'" }
}

fn read_tempo(value: Str) -> Tempo {
  if value.cut('=') is (left, some(right))
      and notation.read_written(left.trim()) is some(beat)
      and notation.read_thousandths(right.trim()) is some(thousandths)
      and MilliBeats.of(thousandths) is some(millibeats_per_minute) {
    return Tempo { beat, millibeats_per_minute }
  }

  fail Mistake {
    message: "expected a tempo such as 4 = 96, at 1 to 9999 beats a minute, but found '{value}'",
  }
}

fn Reader.read_bars(edit self, line_number: Int, line: Str) {
  claim if (old self).is_sound() { @is_sound() }
  claim if @messages.is_empty() { adds_bars(old self, self) }
  claim @meter == old @meter and @tempo == old @tempo and @keeps == old @keeps

  meter = @meter else fail Mistake { message: "give a meter first, as in 'meter 3/4'" }
  tempo = @tempo else fail Mistake { message: "give a tempo first, as in 'tempo 4 = 96'" }
  for item in repeats.split_line(line) {
    invariant if @messages.is_empty() {
      adds_bars(old self, self)
        and @partial == if @bars.size == (old @bars).size { old @partial } else { none }
    }

    {
      match item {
        :opening => @repeat.open(line_number)
        :closing => @close_repeat(line_number)
        :bar(text) => {
          (ending, notes) = repeats.split_ending(text)
          @read_bar(line_number, notes, meter, tempo, @repeat.marks(ending))
          @repeat.pass_bar(line_number, ending)
        }
      }
    } catch mistake {
      @messages.push("line {line_number}: {mistake.message}")
    }
  }
}

fn Reader.close_repeat(edit self, line_number: Int) {
  claim if (old self).is_in_step() { @is_in_step() }
  claim starts_with_bars(old @bars, @bars) and @bars.size == (old @bars).size
  claim @meter == old @meter and @tempo == old @tempo and @partial == old @partial
  claim @messages == old @messages and @keeps == old @keeps

  @repeat.close(line_number)
  if edit @last_written is some(outline) { outline.marks.closes = true }

  // There's no bar only if those before were all wrong.
  if edit @bars.last() is some(bar) { bar.marks.closes = true }
  proof closing_changes_no_meter(old @bars, @bars)
}

proof fn closing_changes_no_meter(before: [Bar], after: [Bar]) {
  require starts_with_bars(before, after), before.size == after.size
  claim every end in 0..=before.size { meter_after(after[..end]) == meter_after(before[..end]) }
}

// Adds the bar, or reports what's wrong with it.
fn Reader.read_bar(
  edit self,
  line_number: Int,
  text: Str,
  meter: Meter,
  tempo: Tempo,
  marks: RepeatMarks,
) {
  claim if (old self).is_sound() { @is_sound() }
  claim @meter == old @meter and @tempo == old @tempo
  claim @partial is none and @keeps == old @keeps
  claim if @messages != old @messages {
    @messages.size == (old @messages).size + 1 and @bars == old @bars
  } else {
    @bars.last() is some(bar)
      and @bars == old @bars + [bar]
      and bar.rhythm.meter == (old @partial else meter)
      and bar.is_partial == (old @partial is not none)
      and bar.meter == meter
      and bar.tempo == tempo
  }

  partial = @partial.take()
  number = number_after(@last_written, meter, partial, marks)
  var outline = Outline { number, meter, partial, marks }
  @written += 1
  {
    if is_whole_bar_rest(text) { outline.count = notation.split_multiplier(text).1 }
    @add_bar(outline, read_rhythm(text, outline), tempo)
  } catch mistake {
    @messages.push("line {line_number}: bar {number}: {mistake.message}")
  }

  @last_written = outline
}

// The number of the bar that follows `last`. An upbeat is bar 0, and a partial bar has the last
// one's number if it completes it, across a repeat sign.
fn number_after(last: Outline?, meter: Meter, partial: Meter?, marks: RepeatMarks) -> Int {
  before = last else return if partial is none { 1 } else { 0 }
  completes_it = before.partial is some(begun)
    and partial is some(remainder)
    and (before.marks.closes or marks.opens)
    and marks.ending != :second
    and before.meter.is_made_of(begun, remainder)
    and meter.is_made_of(begun, remainder)
  before.number + before.count - if completes_it { 1 } else { 0 }
}

fn is_whole_bar_rest(text: Str) -> Bool { text.cut('*').0 == "R" }

fn read_rhythm(text: Str, outline: Outline) -> Rhythm {
  claim if succeeds {
    result.meter == (outline.partial else outline.meter)
      and (outline.partial is none or outline.count == 1)
  }

  if outline.partial is not none and outline.count > 1 {
    fail Mistake { message: "a multi-bar rest can't be a partial bar" }
  }

  meter = outline.partial else outline.meter
  {
    if is_whole_bar_rest(text) {
      Rhythm(meter, [Note { length: meter.length(), is_rest: true }])
    } else {
      Rhythm(meter, notation.read_notes(text))
    }
  } catch RhythmError(e) {
    fail explain(e, meter)
  }
}

fn Reader.add_bar(edit self, outline: Outline, take rhythm: Rhythm, tempo: Tempo) {
  proved require rhythm.meter == (outline.partial else outline.meter)
  proved require outline.partial is none or outline.count == 1
  claim self == Reader { ..old self, bars: @bars }
  claim @bars.last() is some(bar)
    and @bars == old @bars + [bar]
    and outline_of(bar) == outline
    and bar.rhythm.meter == rhythm.meter
    and bar.tempo == tempo
    and bar.is_kept_with_next == (@written < @kept_until)
  claim if show_their_changes(old @bars) { show_their_changes(@bars) }
  claim if show_their_changes(old @bars) and are_in_meter(old @bars) { are_in_meter(@bars) }

  changes = changes_at(@bars, outline, tempo)
  @bars.push(Bar {
    number: outline.number,
    count: outline.count,
    rhythm,
    meter: outline.meter,
    tempo,
    signature: if changes.meter { outline.meter } else { none },
    shows_tempo: changes.tempo,
    is_partial: outline.partial is not none,
    marks: outline.marks,
    is_kept_with_next: @written < @kept_until,
  })
}

// Whether a bar has to show its meter, and its tempo.
data Changes { meter: Bool, tempo: Bool }

// She comes to the bar after `bars` from the last of them. To a second ending, she comes from the
// last one before the first ending, so both are compared.
fn changes_at(bars: [Bar], outline: Outline, tempo: Tempo) -> Changes {
  before = bars.last()
  played_before = if outline.marks.ending == :second {
    bars.last_where(bar => not bar.marks.is_in_first_ending()) else before
  } else {
    before
  }

  Changes {
    meter: before?.meter != outline.meter or played_before?.meter != outline.meter,
    tempo: before?.tempo != tempo or played_before?.tempo != tempo,
  }
}

fn explain(error: RhythmError, meter: Meter) -> Mistake {
  message: Text = match error {
    :empty => "it's empty (write R for a bar's rest)"
    :wrong_total(total) => "it adds up to {total.text()}, but its meter is {meter.text()}"
    :too_fine => "its tuplets are too fine to add up exactly"
  }

  Mistake { message }
}

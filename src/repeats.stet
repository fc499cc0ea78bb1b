// Follows the repeat signs and endings as a part is read, and finds those that are misplaced.
import ./notation { Mistake }

pub type Ending = first | rest_of_first | second

// The repeat signs on each side of a bar, and the ending that it's in.
pub data RepeatMarks { opens: Bool = false, closes: Bool = false, ending: Ending? = none }

pub fn RepeatMarks.is_in_first_ending(self) -> Bool { @ending is some(:first | :rest_of_first) }

// What a line of music is made of. A bar's text includes any `[1` or `[2`.
pub type Item = opening | closing | bar(Text)

// A line may start or end with a bar line, but it has to have a bar.
pub fn split_line(line: Str) -> List<Item> {
  with_single_bar_lines = line.replace("||", "|")
  pieces = with_single_bar_lines.split('|').list()
  var items = List<Item>(), has_bar = false
  for index, piece in pieces {
    is_last = index == pieces.size - 1
    opens = index > 0 and piece.starts_with(":")
    after_sign = if opens { piece[1..] } else { piece }
    closes = not is_last and after_sign.ends_with(":")
    text = (if closes { after_sign.trim_suffix(":") } else { after_sign }).trim()
    if opens { items.push(:opening) }
    if not text.is_empty() or not (index == 0 or (is_last and has_bar)) {
      has_bar = true

      // An empty repeat has a message of its own.
      if not (text.is_empty() and opens and closes) { items.push(:bar(text)) }
    }

    if closes { items.push(:closing) }
  }

  items
}

// Returns the ending that's written before a bar's notes, and the notes.
pub fn split_ending(bar: Str) -> (Ending?, Str) {
  (word, notes) = bar.cut(' ')
  match word {
    "[1" => (:first, (notes else "").trim())
    "[2" => (:second, (notes else "").trim())
    else => (none, bar)
  }
}

// Where the reader is in a repeat. Each number is a line of the text. After a mistake it carries on
// as best it can, so that later ones are found too.
pub type Progress {
  opened_on: Int? = none,
  ending_on: Int? = none,
  has_bars: Bool = false,              // since the start of the repeat
  awaited_ending: (Int, Int)? = none,  // the `[1` and the `:|` that no bar has followed yet
}

pub fn Progress.new() -> Progress { Progress {} }

pub fn Progress.open(edit self, line: Int) {
  if @opened_on is some(outer) {
    fail Mistake { message: "'|:' is inside the repeat that opens on line {outer}" }
  }

  if @ending_on is some(ending) {
    fail Mistake { message: "'|:' comes before the first ending on line {ending} has its ':|'" }
  }

  @opened_on = line
  @has_bars = false
}

pub fn Progress.close(edit self, line: Int) {
  opened_on = @opened_on.take()
  if @ending_on.take() is some(ending) { @awaited_ending = (ending, line) }
  if not replace(edit @has_bars, false) {
    repeat = if opened_on is some(start) { "the repeat from line {start}" } else { "a repeat" }
    fail Mistake { message: "':|' closes {repeat} with no bars" }
  }
}

// The marks of the next bar, as far as they're known before it.
pub fn Progress.marks(self, written: Ending?) -> RepeatMarks {
  ending: Ending? = if @awaited_ending is not none {
    :second
  } else if @ending_on is not none {
    :rest_of_first
  } else {
    written
  }

  RepeatMarks { opens: @opened_on is not none and not @has_bars, ending }
}

pub fn Progress.pass_bar(edit self, line: Int, written: Ending?) {
  had_bars = replace(edit @has_bars, true)
  is_second_ending = @awaited_ending.take() is not none
  if written == :second and not is_second_ending {
    fail Mistake { message: "'[2' has to be the bar after a first ending's ':|'" }
  }

  if written != :first { return }
  if @ending_on is some(earlier) {
    fail Mistake { message: "this repeat already has a first ending, on line {earlier}" }
  }

  @ending_on = line
  if not had_bars {
    fail Mistake { message: "the repeat has no bars before its first ending" }
  }
}

// What's wrong if the part ends here.
pub fn Progress.left_open(self) -> List<Text> {
  var messages = List<Text>()
  if @awaited_ending is some((ending, line)) {
    messages.push("line {line}: no bar follows the first ending that starts on line {ending}")
  }

  if @opened_on is some(line) { messages.push("line {line}: '|:' is never closed") }
  if @ending_on is some(line) { messages.push("line {line}: the first ending has no ':|'") }
  messages
}

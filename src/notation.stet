// Reads the words of a part: note values, tuplets, meters and numbers.
import ./rhythm { BeatUnit, Beats, Length, Meter, Note, Positive }

// Something that the engraver has to correct, in her words.
pub data Mistake { message: Text }

// The count after a `*`, as in `16*4` or `R*8`.
pub type Multiplier = Int where 1 <= it <= 9999

pub table Value         | word: Str | numerator: Positive | denominator: Positive | flags: Int {
  breve                 | "breve"   | 2                   | 1                     | 0
  whole                 | "1"       | 1                   | 1                     | 0
  half                  | "2"       | 1                   | 2                     | 0
  quarter               | "4"       | 1                   | 4                     | 0
  eighth                | "8"       | 1                   | 8                     | 1
  sixteenth             | "16"      | 1                   | 16                    | 2
  thirty_second         | "32"      | 1                   | 32                    | 3
  sixty_fourth          | "64"      | 1                   | 64                    | 4
  hundred_twenty_eighth | "128"     | 1                   | 128                   | 5
}

pub type Dots = Int where 0 <= it <= 4

// A note value as it's written, such as `4.` for a dotted quarter.
pub data Written { value: Value, dots: Dots }

// How long a note with these dots is, in sixteenths of the plain note. Each dot adds half as much
// as the one before.
pub spec fn dotted_sixteenths(dots: Dots) -> Int { [16, 24, 28, 30, 31][dots] }

pub fn Written.length(self) -> Length {
  claim result.numerator * @value.denominator * 16
    == @value.numerator * dotted_sixteenths(@dots) * result.denominator

  Length(@value.numerator * ((2 << @dots) - 1), @value.denominator << @dots)
}

pub fn read_written(word: Str) -> Written? {
  plain = word[..word.find_or_end('.')]
  dots = try Dots.of(word.size - plain.size)
  if not word.ends_with(".".repeat(dots)) { return none }
  Written { value: try Value.all.first_where(value => value.word == plain), dots }
}

// Reads a note such as `4.`, or a rest such as `r4.`.
pub fn read_note(word: Str) -> Note? {
  written = try read_written(word.trim_prefix("r"))
  Note { length: written.length(), is_rest: word.starts_with("r") }
}

pub fn read_meter(word: Str) -> Meter {
  if word.cut('/') is (top, some(bottom))
      and Beats.of(top.parse_digits(10) else 0) is some(beats)
      and BeatUnit.of(bottom.parse_digits(10) else 0) is some(unit) {
    return Meter { beats, unit }
  }

  fail Mistake { message: "expected a meter such as 3/4, up to 999/128, but found '{word}'" }
}

// Reads a number with up to three decimal places, as a count of thousandths.
pub fn read_thousandths(word: Str) -> Int? {
  (whole, after_point) = word.cut('.')
  decimals = after_point else "0"
  if not (1 <= decimals.size <= 3) { return none }
  thousands = try (try whole.parse_digits(10)).checked_mul(1000)
  thousands.checked_add(try decimals.pad_end(3, '0').parse_digits(10))
}

// Shows a count of thousandths as it would be typed.
pub fn thousandths_text(thousandths: Int) -> Text {
  (F64(thousandths) / 1000.0).to_fixed(3).without_trailing_zeros()
}

// Splits `16*4` into `16` and 4. A word with no star stands once.
pub fn split_multiplier(word: Str) -> (Str, Multiplier) {
  (item, some(digits)) = word.cut('*') else return (word, 1)
  count = Multiplier.of(digits.parse_digits(10) else 0)
    else fail Mistake { message: "the count in '{word}' has to be from 1 to 9999" }
  (item, count)
}

// Reads the `3:2` of a triplet, and returns the factor for its notes, which is 2/3.
fn read_tuplet(ratio: Str) -> Length {
  if ratio.cut(':') is (left, some(right))
      and Positive.of(left.parse_digits(10) else 0) is some(played)
      and Positive.of(right.parse_digits(10) else 0) is some(in_time_of) {
    return Length(in_time_of, played)
  }

  fail Mistake { message: "expected a tuplet such as 3:2(8 8 8), but found '{ratio}('" }
}

// Reads one bar, such as `4. r8 16*4 3:2(8 8 8)`.
pub fn read_notes(bar: Str) -> List<Note> {
  var notes = List<Note>(), scale = Length(1, 1), outer_scales = List<Length>()
  spaced = bar.replace("(", "( ").replace(")", " ) ")
  for word in spaced.words() {
    if word.strip_suffix("(") is some(ratio) {
      outer_scales.push(scale)
      scale = scale.times(read_tuplet(ratio))
    } else if word == ")" {
      scale = outer_scales.pop() else fail Mistake { message: "')' closes no tuplet" }
    } else {
      (item, count) = split_multiplier(word)
      note = read_note(item) else fail Mistake {
        message: "expected a note such as 4 or 8., or a rest such as r4, but found '{word}'",
      }

      notes.grow_by(count, Note { ..note, length: note.length.times(scale) })
    }
  }

  if not outer_scales.is_empty() { fail Mistake { message: "a tuplet isn't closed" } }
  notes
}

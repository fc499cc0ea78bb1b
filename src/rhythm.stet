// Note lengths as exact fractions of a whole note, and the rule that they fill their bar.

pub type Positive = Int where it >= 1

// A length of time in whole notes, so that a dotted quarter is 3/8.
pub data Length { numerator: Positive, denominator: Positive }

pub data Note { length: Length, is_rest: Bool }

pub type Beats = Int where 1 <= it <= 999
pub type BeatUnit = Int where 1 <= it <= 128
pub data Meter { beats: Beats, unit: BeatUnit }

pub type RhythmError =
  | empty
  | wrong_total(Length)
  | too_fine  // The exact fractions don't fit in 64 bits.

pub fn Length.new(numerator: Positive, denominator: Positive) -> Length {
  claim result.numerator * denominator == numerator * result.denominator

  common = numerator.gcd(denominator)
  Length { numerator: numerator / common, denominator: denominator / common }
}

pub fn Length.times(self, factor: Length) -> Length {
  claim if succeeds {
    result.numerator * @denominator * factor.denominator
      == @numerator * factor.numerator * result.denominator
  }

  numerator = @numerator.checked_mul(factor.numerator) else fail RhythmError.too_fine
  denominator = @denominator.checked_mul(factor.denominator) else fail RhythmError.too_fine
  Length(numerator, denominator)
}

pub spec fn Length.is_at_most(self, other: Length) -> Bool {
  @numerator * other.denominator <= other.numerator * @denominator
}

// The longest meter is 999/1.
pub spec fn Length.is_within_a_bar(self) -> Bool { @numerator <= 999 * @denominator }

pub fn Length.text(self) -> Text { "{@numerator}/{@denominator}" }

pub fn Meter.length(self) -> Length { Length(@beats, @unit) }

// Whether bars in these two meters are together as long as one in this.
pub fn Meter.is_made_of(self, a: Meter, b: Meter) -> Bool {
  (a.beats * b.unit + b.beats * a.unit) * @unit == @beats * a.unit * b.unit
}

pub fn Meter.text(self) -> Text { "{@beats}/{@unit}" }

// The notes' total in ticks, where a whole note has `division` of them.
pub spec fn ticks_in(notes: [Note], division: Int) -> Int {
  notes.sum(note => note.length.numerator * (division / note.length.denominator))
}

spec fn divides_exactly(notes: [Note], division: Int) -> Bool {
  every note in notes { division % note.length.denominator == 0 }
}

// The notes and rests of one bar.
pub type Rhythm {
  pub readonly meter: Meter,
  pub readonly notes: List<Note>,
  pub readonly division: Positive,
}
  // Each note is a whole number of ticks, and those add up exactly to the meter.
  claim divides_exactly(@notes, @division)
  claim ticks_in(@notes, @division) * @meter.unit == @meter.beats * @division
  claim @notes.size > 0
  claim every note in @notes { note.length.is_within_a_bar() }

pub fn Rhythm.new(meter: Meter, notes: [Note]) -> Rhythm {
  claim if succeeds { result.meter == meter and result.notes == notes }

  // A bar is never said to have the wrong total when that total is its meter.
  claim if fails RhythmError.wrong_total(total) {
    total.numerator * meter.unit != meter.beats * total.denominator
  }

  if notes.is_empty() { fail RhythmError.empty }
  division = common_denominator(notes)
  ticks = count_ticks(notes, division)
  if i128(ticks) * meter.unit != i128(division) * meter.beats {
    fail RhythmError.wrong_total(Length(ticks, division))
  }

  Rhythm { meter, notes, division }
}

fn common_denominator(notes: [Note]) -> Positive {
  var division: Positive = 1
  for note in notes {
    missing = note.length.denominator / division.gcd(note.length.denominator)
    division = division.checked_mul(missing) else fail RhythmError.too_fine
  }

  division
}

fn count_ticks(notes: [Note], division: Positive) -> Int {
  require notes.all(note => division % note.length.denominator == 0)
  claim if succeeds { result == ticks_in(notes, division) and result >= 0 }

  var total = 0
  for note in notes {
    ticks = note.length.numerator.checked_mul(division / note.length.denominator)
      else fail RhythmError.too_fine
    total = total.checked_add(ticks) else fail RhythmError.too_fine
  }

  total
}

pub fn Rhythm.is_silent(self) -> Bool { @notes.all(note => note.is_rest) }

// The ticks that `notes[from..to]` take.
pub fn Rhythm.ticks(self, from: Size, to: Size) -> Int {
  require from <= to <= @notes.size
  claim result == ticks_in(@notes[from..to], @division) and result >= 0

  count_ticks(@notes[from..to], @division) catch _ { panic("the whole bar has been counted") }
}

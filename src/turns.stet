// How long the player's hands are free at each bar line.
import ./notation
import ./part { Bar }
import ./rhythm { Note }

// The microseconds, to the nearest, that these notes of a bar take at its tempo. A multi-bar rest's
// count is included.
spec fn micros_for(bar: Bar, notes: [Note]) -> Int {
  claim result >= 0

  // A tempo counts thousandths of a beat.
  beat = bar.tempo.beat.length()
  ticks = bar.count * rhythm.ticks_in(notes, bar.rhythm.division)
  dividend = ticks * beat.denominator * 1000 * 60_000_000
  divisor = bar.rhythm.division * beat.numerator * bar.tempo.millibeats_per_minute
  (2 * dividend + divisor) / (2 * divisor)
}

spec fn micros_for_bars(bars: [Bar]) -> Int { bars.sum(bar => micros_for(bar, bar.rhythm.notes)) }

pub spec fn has_note(bar: Bar) -> Bool { bar.rhythm.notes.any(note => not note.is_rest) }

// Whether the player has a note in `bars[from..to]`.
pub spec fn plays(bars: [Bar], from: Int, to: Int) -> Bool {
  any at in from..to { 0 <= at < bars.size and has_note(bars[at]) }
}

// From the end of the player's last note in these bars, or their start if she has none, to their
// end.
spec fn micros_since_note(bars: [Bar]) -> Int {
  at = bars.find_last_where(bar => has_note(bar)) else return micros_for_bars(bars)
  notes = bars[at].rhythm.notes
  last = notes.find_last_where(note => not note.is_rest) else -1
  micros_for(bars[at], notes[last + 1..]) + micros_for_bars(bars[at + 1..])
}

// From the start of these bars to the player's first note in them, or their end if she has none.
spec fn micros_until_note(bars: [Bar]) -> Int {
  at = bars.find_where(bar => has_note(bar)) else return micros_for_bars(bars)
  notes = bars[at].rhythm.notes
  first = notes.find_where(note => not note.is_rest) else notes.size
  micros_for_bars(bars[..at]) + micros_for(bars[at], notes[..first])
}

// A Duration stops at this many microseconds, which is some 36,000 years.
const longest = 1 << 60

// The time from the player's last note before `bars[at]` to her next, in microseconds that are
// rounded to the millisecond.
pub spec fn micros_free(bars: [Bar], at: Int) -> Int {
  claim result >= 0

  if not (0 <= at <= bars.size) { return 0 }
  min(micros_since_note(bars[..at]) + micros_until_note(bars[at..]) + 500, longest) / 1000 * 1000
}

// The player is never told that she has time between two notes.
pub proof fn no_time_between_notes(bars: [Bar], at: Int) {
  require 0 < at < bars.size
  require bars[at - 1].rhythm.notes.last()?.is_rest == false
  require bars[at].rhythm.notes.first()?.is_rest == false
  claim micros_free(bars, at) == 0

  one_bar_later(bars, at - 1)
  one_bar_earlier(bars, at)
}

// Both ends of a silent bar are in the same rest.
pub proof fn same_rest(bars: [Bar], at: Int) {
  require 0 <= at < bars.size, not has_note(bars[at])
  claim micros_free(bars, at + 1) == micros_free(bars, at)

  one_bar_later(bars, at)
  one_bar_earlier(bars, at)
}

// The unbroken rest on each side of a bar line.
pub data Silence { before: Duration, after: Duration }

// This is rounded to the millisecond, so that three rests of a third of a second make a second.
pub fn Silence.total(self) -> Duration { (@before + @after + 500us).round_down(1ms) }

// How long `notes[from..to]` of a bar take.
fn time_for(bar: Bar, from: Size, to: Size) -> Duration {
  require from <= to <= bar.rhythm.notes.size
  claim result.micros() == min(micros_for(bar, bar.rhythm.notes[from..to]), longest)

  beat = bar.tempo.beat.length()
  dividend = i128(bar.rhythm.ticks(from, to)) * bar.count * beat.denominator * 60_000_000_000
  divisor = i128(bar.rhythm.division) * beat.numerator * bar.tempo.millibeats_per_minute
  Int((2 * dividend + divisor) / (2 * divisor)) * 1us
}

fn opening_rest(bar: Bar) -> Duration {
  notes = bar.rhythm.notes
  time_for(bar, 0, notes.find_where(note => not note.is_rest) else notes.size)
}

fn closing_rest(bar: Bar) -> Duration {
  notes = bar.rhythm.notes
  last_played = notes.find_last_where(note => not note.is_rest) else -1
  time_for(bar, last_played + 1, notes.size)
}

// Returns the silence at the start of each bar, and last at the final bar line.
pub fn silences(bars: [Bar]) -> List<Silence> {
  claim result.size == bars.size + 1
  claim every at in 0..=bars.size { result[at].total().micros() == micros_free(bars, at) }

  var found = List.filled(bars.size + 1, Silence { before: 0s, after: 0s })
  for at, bar in bars {
    invariant found.size == bars.size + 1 and found[bars.size].after == 0s
    invariant every i in 0..=at {
      found[i].before.micros() == min(micros_since_note(bars[..i]), longest)
    }

    proof one_bar_later(bars, at)
    earlier = if bar.rhythm.is_silent() { found[at].before } else { 0s }
    found[at + 1].before = earlier + closing_rest(bar)
  }

  for at, bar in reverse bars {
    invariant found.size == bars.size + 1
    invariant every i in 0..=bars.size {
      found[i].before.micros() == min(micros_since_note(bars[..i]), longest)
    }

    invariant every i in at..=bars.size {
      found[i].after.micros() == min(micros_until_note(bars[i..]), longest)
    }

    proof one_bar_earlier(bars, at)
    later = if bar.rhythm.is_silent() { found[at + 1].after } else { 0s }
    found[at].after = opening_rest(bar) + later
  }

  found
}

proof fn one_bar_later(bars: [Bar], at: Int) {
  require 0 <= at < bars.size

  spec notes = bars[at].rhythm.notes
  claim micros_since_note(bars[..at + 1])
    == (if has_note(bars[at]) { 0 } else { micros_since_note(bars[..at]) })
      + micros_for(bars[at], notes[(notes.find_last_where(note => not note.is_rest) else -1) + 1..])
}

proof fn one_bar_earlier(bars: [Bar], at: Int) {
  require 0 <= at < bars.size

  spec notes = bars[at].rhythm.notes
  claim micros_until_note(bars[at..])
    == micros_for(bars[at], notes[..notes.find_where(note => not note.is_rest) else notes.size])
      + (if has_note(bars[at]) { 0 } else { micros_until_note(bars[at + 1..]) })
}

pub type Verdict =
  | in_time
  | at_once  // There's time, but only with the rest that's overleaf.
  | hurried

pub data Turn { available: Duration, verdict: Verdict }

// What's left of a rest once each of the turns that came earlier in it has taken its time.
pub spec fn micros_left(free_micros: Int, needed: Duration, earlier_turns: Int) -> Int {
  max(free_micros - earlier_turns * needed.micros(), 0)
}

pub fn judge(silence: Silence, needed: Duration, earlier_turns: Size = 0) -> Turn {
  proved require needed >= 0s
  claim result.available.micros() == micros_left(silence.total().micros(), needed, earlier_turns)
  claim (result.verdict is :hurried) == (result.available < needed)

  used = needed * earlier_turns
  available = max(silence.total() - used, 0s)
  verdict: Verdict = if available < needed {
    :hurried
  } else if Silence { ..silence, after: 0s }.total() - used < needed {
    :at_once
  } else {
    :in_time
  }

  Turn { available, verdict }
}

// A turn that's made twice is shown once, with the lesser time and the stronger warning.
pub fn Turn.worse(self, other: Turn) -> Turn {
  is_milder = Int(@verdict) < Int(other.verdict)
  Turn {
    available: min(@available, other.available),
    verdict: if is_milder { other.verdict } else { @verdict },
  }
}

// Shows a time such as "2.5 s". It's exact, so a turn that's flagged never seems long enough.
pub fn seconds(time: Duration) -> Text { "{notation.thousandths_text(time.ms())} s" }

// How long the player's hands are free at each bar line.
import ./notation
import ./part { Bar }
import ./rhythm { Note }

// The unbroken rest on each side of a bar line.
pub data Silence { before: Duration, after: Duration }

// This is rounded to the millisecond, so that three rests of a third of a second make a second.
pub fn Silence.total(self) -> Duration { (@before + @after + 500us).round_down(1ms) }

// How long these notes of a bar take. A multi-bar rest's count is included.
fn time_for(bar: Bar, notes: [Note]) -> Duration {
  var whole_notes = 0.0
  for note in notes { whole_notes += note.length.whole_notes() }

  beats = whole_notes * F64(bar.count) / bar.tempo.beat.length().whole_notes()
  micros = (beats * 60e9 / F64(bar.tempo.per_minute)).round().to_int()
    else panic("the meter, the count and the tempo are bounded")
  micros * 1us
}

fn opening_rest(bar: Bar) -> Duration {
  notes = bar.rhythm.notes
  time_for(bar, notes[..notes.find_where(note => not note.is_rest) else notes.size])
}

fn closing_rest(bar: Bar) -> Duration {
  notes = bar.rhythm.notes
  last_played = notes.find_last_where(note => not note.is_rest) else -1
  time_for(bar, notes[last_played + 1..])
}

// Returns the silence at the start of each bar, and last at the final bar line.
pub fn silences(bars: [Bar]) -> List<Silence> {
  claim result.size == bars.size + 1

  var found = List.filled(bars.size + 1, Silence { before: 0s, after: 0s })
  for at, bar in bars {
    earlier = if bar.rhythm.is_silent() { found[at].before } else { 0s }
    found[at + 1].before = earlier + closing_rest(bar)
  }

  for at, bar in reverse bars {
    later = if bar.rhythm.is_silent() { found[at + 1].after } else { 0s }
    found[at].after = opening_rest(bar) + later
  }

  found
}

pub type Verdict =
  | in_time
  | at_once  // There's time, but only with the rest that's overleaf.
  | hurried

pub data Turn { available: Duration, verdict: Verdict }

pub fn judge(silence: Silence, needed: Duration) -> Turn {
  claim result.available == silence.total()
  claim (result.verdict is :hurried) == (result.available < needed)

  available = silence.total()
  verdict: Verdict = if available < needed {
    :hurried
  } else if Silence { ..silence, after: 0s }.total() < needed {
    :at_once
  } else {
    :in_time
  }

  Turn { available, verdict }
}

// Shows a time such as "2.5 s". It's exact, so a turn that's flagged never seems long enough.
pub fn seconds(time: Duration) -> Text { "{notation.thousandths_text(time.ms())} s" }

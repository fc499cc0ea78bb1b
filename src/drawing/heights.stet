// The heights at which things are drawn over and under a staff, and so the room that it needs. They
// are in hundredths of a staff space.
import ../sheet { Sheet }
import ../spacing { Line }

// These are measured up from the top line. An ending's bracket runs between the numbers and the
// tempo marks, and all else stays under a tempo mark's baseline.
pub const count_baseline = 50
pub const number_baseline = 80
pub const hook_end = number_baseline - 20
pub const bracket_line = 220
pub const tempo_baseline = bracket_line + 30

// A tempo mark's note has its head this far over the baseline, and then its stem.
pub const head_rise = 30
pub const stem_length = 210

// Under the staff are one or two rows of figures. These are their baselines, measured down from the
// bottom line.
pub const first_row = 150
pub const row_pitch = 110
const second_row = first_row + row_pitch

// Other text starts this far down, or at a pinch this far, to be clear of both rows.
const gap_below = 30
const least_gap = 10
pub const under_figures = second_row + gap_below
pub const just_under_figures = second_row + least_gap

// The micrometres that a line's figures and marks take above its staff.
pub fn room_above(sheet: Sheet, line: Line) -> Int {
  has_tempo = line.bars.any(placed => placed.bar.shows_tempo)
  sheet.scaled(tempo_baseline + if has_tempo { head_rise + stem_length + least_gap } else { 0 })
}

// The same below it. A multi-bar rest is numbered there, and a bar under a bracket may be.
pub fn room_below(sheet: Sheet, line: Line) -> Int {
  has_two_rows =
    line.bars.any(placed => placed.bar.count > 1 or placed.bar.marks.ending is not none)
  sheet.scaled(gap_below + if has_two_rows { second_row } else { first_row })
}

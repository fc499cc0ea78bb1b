// Scores how a way of setting the part looks. The lowest total wins, but only among the ways that
// are equally hurried.
//
// For comparison, on pages of 12 staves:
//
//   one empty staff, on a page that isn't the last       34
//   a line with twice its natural share                 480
//   a turn that's marked V.S.                          1000
//   six empty staves, on a page that isn't the last    1250
//   a line with half its natural share                 1441
//   one more page                                      1500
import ./turns { Verdict }

// These multiply the square of the logarithm of a line's stretch. So halving and doubling are
// equally far from ideal, but a tight line is harder to read.
const loose_line = 1000.0
const tight_line = 3000.0

const each_page = 1500

// These multiply the square of the fraction of a page's staves that are empty.
const empty_page = 5000
const empty_last_page = 1500

const turn_at_once = 1000

// For a line whose notes get `share` above the minimum spacing, and would look best with `weight`.
pub fn of_line(share: Int, weight: Int) -> Int {
  distance = (F64(share + 1) / F64(weight + 1)).ln()
  severity = if distance < 0.0 { tight_line } else { loose_line }
  (severity * distance * distance).to_int() else panic("a logarithm is small")
}

pub fn of_page(staves: Int, lines: Int, is_last: Bool) -> Int {
  empty = staves - lines
  severity = if is_last { empty_last_page } else { empty_page }
  each_page + severity * empty * empty / (staves * staves)
}

// A hurried turn is paid for in time, and not in looks.
pub fn of_turn(verdict: Verdict) -> Int {
  if verdict is :at_once { turn_at_once } else { 0 }
}

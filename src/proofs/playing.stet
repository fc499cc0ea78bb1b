// Why the passages say where each bar comes in the playing order.
part of playing

// Whether the repeat's bars are played again at the times that follow its first `start`.
pub spec fn is_repeat(bars: [Bar], order: [Int], repeat: Repeat, start: Int) -> Bool {
  again = start + repeat.to - repeat.from
  repeat.from <= repeat.first_note <= repeat.ending <= repeat.to <= bars.size
    and repeat.from < repeat.ending
    and 0 <= start
    and again + repeat.ending - repeat.from <= order.size
    and (every time in again..again + repeat.ending - repeat.from {
      order[time] == repeat.from + time - again
    })
    and (every at in repeat.from..repeat.first_note { not turns.has_note(bars[at]) })
    and (repeat.first_note == repeat.ending or turns.has_note(bars[repeat.first_note]))
}

// Whether a passage has its bar's first time and its repeat, and leads on to the next passage.
pub spec fn is_passage(bars: [Bar], order: [Int], passages: [Passage], at: Int) -> Bool {
  passage = passages.get(at) else return false
  next_time = passages.get(at + 1)?.time else order.size
  next_repeat = passages.get(at + 1)?.repeat
  is_before_a_start = next_repeat is none or next_repeat?.from == at + 1
  order.get(passage.time) == at
    and (at > 0 or passage.time == 0)
    and if passage.repeat is some(repeat) {
      repeat.from <= at < repeat.to <= passages.size
        and is_repeat(bars, order, repeat, passage.time - (at - repeat.from))
        and if at + 1 < repeat.to {
          next_time == passage.time + 1 and next_repeat == repeat
        } else {
          next_time == passage.time + 1 + repeat.ending - repeat.from and is_before_a_start
        }
    } else {
      next_time == passage.time + 1 and is_before_a_start
    }
}

pub spec fn are_passages(bars: [Bar], order: [Int], passages: [Passage]) -> Bool {
  (order.is_empty() or not passages.is_empty())
    and every at in 0..passages.size { is_passage(bars, order, passages, at) }
}

// Whether the bars from `from` on are the last in the order, and in no repeat so far.
spec fn are_played_once(order: [Int], passages: [Passage], from: Int) -> Bool {
  0 <= from <= passages.size and every at in from..passages.size {
    passages[at].repeat is none and passages[at].time == order.size - (passages.size - at)
  }
}

// Whether `after` is `before` with the repeat's bars put in it, up to `end`.
spec fn is_put_in_repeat(before: [Passage], after: [Passage], repeat: Repeat, end: Int) -> Bool {
  after.size == before.size and every at in 0..before.size {
    after[at].time == before[at].time
      and after[at].repeat == if repeat.from <= at < end { repeat } else { before[at].repeat }
  }
}

proof fn one_more_repeat(
  bars: [Bar],
  order: [Int],
  before: [Passage],
  after: [Passage],
  repeat: Repeat,
) {
  require are_passages(bars, order, before), are_played_once(order, before, repeat.from)
  require is_put_in_repeat(before, after, repeat, repeat.to), repeat.to == before.size

  spec longer = order + range_list(repeat.from, repeat.ending)

  require is_repeat(bars, longer, repeat, order.size - (repeat.to - repeat.from))

  claim are_passages(bars, longer, after)
}

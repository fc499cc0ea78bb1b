import ./testing/parts { part_of }

fn order(music: Str) -> List<Int> {
  course_of(part_of(music).bars).visits.map(visit => visit.bar + 1)
}

test "the bars between the signs are played twice" {
  expect order("1 | 1") == [1, 2]
  expect order("1 |: 1 | 1 :| 1") == [1, 2, 3, 2, 3, 4]
  expect order("|: 1 :|: 1 :|") == [1, 1, 2, 2]
}

test "a repeat that isn't opened goes back to the last one's end, or else to the start" {
  expect order("1 | 1 :| 1 | 1 :|") == [1, 2, 1, 2, 3, 4, 3, 4]
  expect order("1 :| 1 |: 1 :| 1 :|") == [1, 1, 2, 3, 3, 4, 4]
}

test "a first ending is skipped the second time" {
  expect order("1 |: 1 | [1 1 | 1 :| 1") == [1, 2, 3, 4, 2, 5]
  expect order("1 | [1 1 :| [2 1 | [1 1 :| 1") == [1, 2, 1, 3, 4, 3, 5]
}

// The seconds that she has for each turn, in playing order, if the page is turned after these bars.
fn seconds_for_turns(music: Str, page_ends: [Int]) -> List<Int> {
  part = part_of(music)
  turned = List.filled_by(part.bars.size, at => page_ends.has(at + 1))
  judged = judge_turns(part, course_of(part.bars).visits, turned)
  judged.filter_map(turn => (try turn).available.seconds())
}

test "a rest runs from her last note to her next as played, each bar at its own tempo" {
  music = "|: r4 2. |\ntempo 4 = 30\n2 r2 :| r2 2"
  expect seconds_for_turns(music, [1]) == [0, 5, 0]
  expect seconds_for_turns(music, [2]) == [8]
}

test "a jump is one turn however many pages it crosses, and none if it crosses none" {
  music = "4 r2. | [1 1 | 1 | 2 r2 :| 1 | 1"
  expect seconds_for_turns(music, [1, 2, 3, 4]) == [3, 0, 0, 2, 3]
  expect seconds_for_turns(music, [4]) == [3]
  expect seconds_for_turns(music, [5]) == [0]
}

test "the turns in one rest take their time in playing order" {
  expect seconds_for_turns("4 r2. |: R | 1 :|", [1, 2]) == [7, 4, 4, 1]
  expect seconds_for_turns("1 |: R | R :| 1", [1, 2, 3]) == [16, 13, 10, 7, 4]
}

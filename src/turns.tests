import ./part { read_part }

fn totals(music: Str) -> List<Duration> {
  silences(read_part("meter 2/4\ntempo 4 = 60\n{music}").bars).map(silence => silence.total())
}

test "a rest runs from the last note to the next, across any number of bars" {
  expect totals("4 r4 | R*2 | r4 r4 | r8 8 r8 8 | 2") == [0s, 7.5s, 7.5s, 7.5s, 0s, 0s]
}

test "each bar is timed at its own tempo" {
  expect totals("4 r4\nmeter 6/8\ntempo 4. = 120\nR\ntempo 8 = 30\nr8 8 2")[1] == 4s
}

test "thirds of a second add up to a whole one" {
  expect totals("tempo 2 = 180\n2 | R | R | R | 2")[1] == 1s
}

test "the longest rest that can be written doesn't overflow" {
  expect totals("meter 999/1\ntempo 128 = 1\nR*9999")[0] == 999 * 9999 * 128 * 1m
}

test "a rest of more than 36,000 years is still long enough" {
  free = totals("2\nmeter 999/1\ntempo 128 = 1\n" + "R*9999\n".repeat(20))[10]
  expect free > 36_000 * 365 * 24h
}

test "the finest tuplet at the slowest tempo doesn't overflow" {
  parts = 1 << 60
  bar = "{parts}:1(2) {parts}:{parts - 1}(r2)"
  expect totals("tempo 128.... = 1\n{bar} | 2")[1] == 1_981_935ms
}

test "dotted beats, tuplets and upbeats are timed as they're written" {
  expect totals("tempo 4.. = 52.5\n4 3:2(8 r8 r8)\npartial 1/8\nr16. 32")[1] == 680ms
}

test "a turn is hurried only below the time needed" {
  expect judge(Silence { before: 3s, after: 0s }, 3s).verdict == :in_time
  expect judge(Silence { before: 1s, after: 2s }, 3s).verdict == :at_once
  expect judge(Silence { before: 1s, after: 1999ms }, 3s)
    == Turn { available: 2999ms, verdict: :hurried }
  expect seconds(2999ms) == "2.999 s" and seconds(0s) == "0 s"
}

test "earlier turns take their time from the start of the rest" {
  rest = Silence { before: 7s, after: 3s }
  expect [1, 2, 3, 4].map(earlier => judge(rest, 3s, earlier)) == [
    Turn { available: 7s, verdict: :in_time },
    Turn { available: 4s, verdict: :at_once },
    Turn { available: 1s, verdict: :hurried },
    Turn { available: 0s, verdict: :hurried },
  ]
}

test "the silence matches a count of resting eighths" (bars: List<[Bool; 4]>) {
  eighths = [false] + bars.flat_map(bar => copy bar[..]) + [false]
  music = bars.map(bar => bar.map(is_rest => if is_rest { "r8" } else { "8" }).join(" "))
  found = totals("2\n{music.join("\n")}\n2")
  for at in 0..=bars.size {
    var first = 1 + 4 * at, end = 1 + 4 * at
    while eighths[first - 1] { first -= 1 }
    while eighths[end] { end += 1 }
    expect found[at + 1] == (end - first) * 500ms
  }
}

test "a turn that's made twice has the lesser time, and is V.S. if either time needs that" {
  in_time = Turn { available: 3s, verdict: :in_time }
  at_once = Turn { available: 5s, verdict: :at_once }
  hurried = Turn { available: 1s, verdict: :hurried }
  expect in_time.worse(at_once) == Turn { available: 3s, verdict: :at_once }
  expect at_once.worse(in_time) == in_time.worse(at_once)
  expect at_once.worse(hurried) == hurried and hurried.worse(in_time) == hurried
}

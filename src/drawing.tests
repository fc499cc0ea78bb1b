import ./testing/svg { drawn, position, shapes, words }

test "a page is the size of its paper, and a staff the size asked for" {
  svg = drawn("paper letter\nstaff 6.5\n1")[0]
  expect svg.contains(`width="215.9mm" height="279.4mm" viewBox="0 0 215.9 279.4"`)
  lines = shapes(svg, "staff").map(line => position(line, "y1"))
  expect lines.map(y => y - lines[0]) == [0, 1625, 3250, 4875, 6500]
}

test "every bar has its number, width and bar line, and every note its tick" {
  svg = drawn("4 4 r2 | R*7 | 3:2(2 2 2) | R")[0]
  expect words(svg, "number") == ["1", "2-8", "9", "10"] and words(svg, "count") == ["7"]
  expect shapes(svg, "note").size == 5 and shapes(svg, "rest").size == 2
  expect shapes(svg, "bar").size == 3 and shapes(svg, "final").size == 2
  expect shapes(svg, "width").size == 4
  expect words(svg, "meter") == ["4", "4"] and words(svg, "tempo") == [" = 60"]
}

test "ticks and bar lines are drawn where they were set" {
  svg = drawn("4*4 | R")[0]
  expect shapes(svg, "note").map(tick => position(tick, "x1")) == [33_812, 39_972, 46_132, 52_292]
  expect position(shapes(svg, "bar")[0], "x1") == 58_452 and words(svg, "width") == ["31.2", "14.5"]
  expect shapes(svg, "final").map(line => position(line, "x1")) == [73_118, 74_255]
}

test "each line is drawn on a staff of its own, below the title on the first page" {
  pages = drawn("title Trio\npaper 110x110\nopening left\n" + "16*16\n".repeat(5))
  bar_lines = pages.map(svg => shapes(svg, "bar") + shapes(svg, "final"))
  tops = bar_lines.map(lines => lines.map(line => position(line, "y1")))
  expect tops == [[41_250, 69_875], [29_000, 52_166, 75_332, 75_332]]
}

import ./testing/parts { sheet_with }

test "paper is named or measured" {
  sheet = sheet_with([(:paper, each("A4 landscape", "297x210", "297 x 210 mm"))])
  expect sheet.width == 297_000 and sheet.height == 210_000
}

test "a value that makes no sense is refused" {
  expect sheet_with([
    (each(Key.paper, :staff, :spacing, :staves, :opening), each("", "0", "big")),
  ]) fails Mistake { .. }
}

test "a page with no room for music is refused" {
  expect sheet_with([(:margin, "100")]) fails Mistake { .. }
  expect sheet_with([(:paper, "210x50")]) fails Mistake { .. }
  expect sheet_with([(:staves, "15")]) fails Mistake { .. }
  expect sheet_with([(:staves, "14")]).ruling.staves == 14
}

test "turns follow right-hand pages, or every single page" {
  for (opening, turns) in [("right", [0, 2]), ("left", [1, 3]), ("single", [0, 1, 2, 3])] {
    sheet = sheet_with([(:opening, opening)])
    expect [0, 1, 2, 3].filter(page => sheet.turns_after(page)) == turns
  }
}

test "staves stay apart and inside the margins" (height: u8, staff: u8, staves: u8?, title: Bool) {
  var setup = Setup { height: 2000 * Int(height), staff: 2000 + 40 * Int(staff) }
  if staves is some(count) { setup.set(:staves, "{count % 16 + 1}") }
  if title { setup.set(:title, "Trio") }
  sheet = setup.sheet() catch _ { return }
  for ruling in [sheet.first_ruling, sheet.ruling] {
    expect ruling.top > sheet.margin and ruling.pitch > 2 * sheet.staff
    last_top = ruling.top + (ruling.staves - 1) * ruling.pitch
    expect last_top + sheet.staff < sheet.height - sheet.margin
  }
}

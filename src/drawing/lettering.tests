test "text keeps its size if it fits, and otherwise gets the largest that does" (
  size: u8,
  extent: u16,
  room: u16,
) {
  style = Lettering { size: Int(size), ink: :alarm }
  fitted = style.fitted(Int(extent), Int(room))
  expect fitted == Lettering { ..style, size: fitted.size } and 0 <= fitted.size <= style.size
  expect fitted.size * Int(extent) <= 100 * Int(room)
  expect fitted == style or (fitted.size + 1) * Int(extent) > 100 * Int(room)
}

test "text with less than no room has no size" {
  expect Lettering { size: 200 }.fitted(60, -500).size == 0
}

test "the scores are those that the module's comment compares" {
  full_page = of_page(12, 12, is_last: false)
  expect full_page == 1500 and of_turn(:at_once) == 1000
  expect [11, 6].map(lines => of_page(12, lines, is_last: false) - full_page) == [34, 1250]
  expect [199_999, 49_999].map(share => of_line(share, 99_999)) == [480, 1441]
}

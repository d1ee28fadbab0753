test "a window is cut to the month" {
  month = months.month_of(Date { year: 2028, month: 1, day: 1 })
  first = 32 * month
  expect Window { first: first + 1, last: first + 2 }.mask(month) == 0b110
  expect Window { first: first - 99, last: first + 99 }.mask(month) == (1 << 31) - 1
  expect Window { first: first - 99, last: first - 1 }.mask(month) == 0
  expect Window { first: first + 31, last: first + 99 }.mask(month) == 0
}

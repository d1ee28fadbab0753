test "each month starts where the one before it ends, from the first date to the last" {
  var day: Int = first_date.day_number()
  for number in 0..=last_month {
    month = Month(number)
    first = Date.from_day_number(day)
    expect month.first_day == day and first.day == 1 and month_of(first) == number
    expect month.first_weekday + 1 == first.weekday()
    day += month.size
  }

  expect day - 1 == last_date.day_number()
}

test "the weekends of January 2027" {
  january = Month(number_of(YearMonth { year: 2027, month: 1 }))
  expect january.on_weekdays(week_of([:saturday, :sunday])) == 0b110_0000110_0000110_0000110_0000110
}

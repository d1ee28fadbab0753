test "each month starts where the one before it ends, from the first date to the last" {
  var day: Int = first_date.day_number()
  for number in 0..=last_month {
    month = Month(number)
    first = Date.from_day_number(day)
    expect month.first_day() == first and month_of(first) == number
    expect month.phase == phase_of(i32(day)) and month.phase % 7 + 1 == first.weekday()
    day += 31 - month.lacks
  }

  expect day - 1 == last_date.day_number()
}

test "the weekends of January 2027" {
  january = Month(number_of(YearMonth { year: 2027, month: 1 }))
  weekends = january.on_beat(beat_of([:saturday, :sunday])) & january.all_days()
  expect weekends == 0b110_0000110_0000110_0000110_0000110
}

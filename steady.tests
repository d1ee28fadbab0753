import ./months { Month }

test "any run of that many years has every kind of year" {
  (period, years) = each((14, years_for_two_weeks), (28, years_for_four_weeks))
  kinds = List.filled_by(9998, before => {
    leap = [0, 1, 2].find_where(offset => months.size_of(12 * (before + offset) + 1) == 29) else 3
    4 * (Month(12 * (before + 1)).phase % period) + leap
  })

  var last_seen = List.filled(4 * period, -1)
  for at, kind in kinds {
    expect at - last_seen[kind] <= years
    last_seen[kind] = at
  }

  expect last_seen.all(at => kinds.size - at <= years)
}

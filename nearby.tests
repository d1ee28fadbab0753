import ./meetmask { Pattern }
import ./tests/dates { date }
import ./tests/helpers { series_of }

// Giving up is always right, since the caller then goes a month at a time. So no claim says this.
test "the usual series are answered from one block" {
  pattern = each(
    Pattern { weekdays: [:tuesday], nth: :in_month(2) },
    Pattern { weekdays: [:friday], interval: :weeks(2, date("2027-01-01")) },
    Pattern { weekdays: [:thursday], working_days_only: true, nth: :in_month(-1) },
    Pattern { working_days_only: true, nth: :in_quarter(-1) },
    Pattern { weekdays: [:monday], nth: :in_year(1), year_starts_in: 3 },
  )

  (series, calendar) = (series_of(pattern, :later), Calendar())
  expect first(series, calendar, date("2027-02-20"), 20) is not none
  expect last(series, calendar, date("2027-04-01"), 1) is not none
}

// Short ways to write dates and masks in tests.

import time { Date, YearMonth }

pub fn date(text: Str) -> Date { Date.parse(text) else panic("{text} isn't a date") }

pub fn month(text: Str) -> YearMonth { YearMonth.parse(text) else panic("{text} isn't a month") }

// Lists the days of the month that a mask holds.
pub fn days(mask: u32) -> List<Int> {
  List.filled_by(32, bit => bit + 1).filter(day => (mask >> (day - 1)) & 1 == 1)
}

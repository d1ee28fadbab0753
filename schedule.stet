// Answers questions about when a series meets.

import time { Date, YearMonth }
import ./calendar { Calendar }
import ./masks { Mask }
import ./months { Month, MonthNumber }
import ./series { Series }

// A series as it falls on one calendar. It only borrows the two, so it costs nothing to make.
pub type Schedule { series: read Series, calendar: read Calendar }

pub fn Schedule.new(series: Series, calendar: Calendar) -> Schedule {
  Schedule { series, calendar }
}

// Returns the days of the month when the series meets.
pub fn Schedule.mask(self, month: YearMonth) -> Mask { @meeting_days(months.number_of(month)) }

pub fn Schedule.meets_on(self, date: Date) -> Bool {
  masks.has(@meeting_days(months.month_of(date)), date.day - 1)
}

fn Schedule.meeting_days(self, month: MonthNumber) -> Mask {
  @series.meeting_days(@calendar, Month(month))
}

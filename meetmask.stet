// Repeating meetings, worked out a month at a time as masks of days.

pub module

import ./calendar
import ./masks
import ./months

pub type Calendar = calendar.Calendar
pub type Mask = masks.Mask
pub type Weekday = months.Weekday

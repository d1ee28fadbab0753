// Repeating meetings, worked out a month at a time as masks of days.

pub module

must not panic

import ./calendar
import ./called_off
import ./cycle
import ./masks
import ./months
import ./moves
import ./position
import ./rule
import ./schedule
import ./series

pub type Absence = called_off.Absence  // Only claims use this.
pub type Calendar = calendar.Calendar
pub type Interval = cycle.Interval
pub type Mask = masks.Mask
pub type Meeting = series.Meeting
pub type Move = moves.Move  // Only claims use this.
pub type MoveOutcome = series.MoveOutcome
pub type Nth = position.Nth
pub type Pattern = rule.Pattern
pub type PatternError = rule.PatternError
pub type Rule = rule.Rule
pub type Schedule = schedule.Schedule
pub type Search = schedule.Search
pub type Series = series.Series
pub type Shift = series.Shift
pub type Weekday = months.Weekday

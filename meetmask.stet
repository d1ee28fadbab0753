// Repeating meetings, worked out a month at a time as masks of days.

pub module

must not panic

part naming, proofs/counting, values

import time { Date, YearMonth }
import ./absences
import ./calendar
import ./masks
import ./months
import ./moves
import ./rule
import ./scan { slot_of }
import ./schedule
import ./series

pub type Absence = absences.Absence  // Only claims use this.
pub type Calendar = calendar.Calendar
pub type Mask = masks.Mask
pub type Move = moves.Move  // Only claims use this.
pub type Rule = rule.Rule
pub type Schedule = schedule.Schedule
pub type Series = series.Series

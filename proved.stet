// Laws that span several calls. Nothing imports this file, which is only here for its proofs.

import time { Date }
import ./schedule { Schedule }

// Stepping forward and stepping back go through the same meetings.
pub proof fn previous_undoes_next(schedule: Schedule, one: Date, other: Date) {
  require schedule.meets_on(one), schedule.meets_on(other)

  claim (schedule.next(one) == :found(other)) == (schedule.previous(other) == :found(one))
}

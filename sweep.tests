import ./scan { slot_of }
import ./tests/samples { Era, Sampler }

// Returns a window of up to `most` months on each side of one of the sampler's days.
fn any_window(edit sampler: Sampler, most: Int) -> Window {
  slot = slot_of(sampler.day())
  Window {
    first: max(slot - sampler.below(32 * most), 0),
    last: min(slot + sampler.below(32 * most), scan.last_slot),
  }
}

test "blocks find what a month at a time does" (seed: u32, era: Era) {
  var sampler = Sampler(seed, era)
  (calendar, other_calendar) = (sampler.calendar().0, sampler.calendar().0)
  (series, other_series) = (sampler.series().0, sampler.series().0)
  both = [Schedule(series, calendar), Schedule(other_series, other_calendar)]
  for _ in 0..8 {
    window = any_window(edit sampler, 70)
    for direction in Direction.all {
      expect nearest(both, window, direction) == nearest_by_month(both, window, direction)
      expect nearest(both[..1], window, direction) == nearest_by_month(both[..1], window, direction)
    }
  }
}

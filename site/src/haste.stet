// Presses that come too quickly to be meant. They're timed by when they were made, and never by a
// timer, since a slow phone may get to them much later, or to several at once.

pub type PageTime { since_opening: Duration }

pub fn time_of(time_stamp: F64) -> PageTime {
  since_opening = Duration.from_float_seconds(time_stamp / 1000.0) else panic("that isn't a time")
  PageTime { since_opening }
}

// A press that was made before the other, but is handled after it, is too soon as well.
pub fn PageTime.is_too_soon(self, after: PageTime?, gap: Duration = 300ms) -> Bool {
  earlier = after else return false
  @since_opening - earlier.since_opening < gap
}

expect not time_of(0.0).is_too_soon(none)
expect time_of(1300.0).is_too_soon(time_of(1000.1)) and time_of(0.0).is_too_soon(time_of(1000.1))
expect not time_of(1300.1).is_too_soon(time_of(1000.1))

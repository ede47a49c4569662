// How quickly visitors come. A mistake buys time, at the price of a harder directory.

pub const first_gap = 2s
pub const longest_gap = 5.5s

// Nobody comes in for this long after a mistake, which leaves time to read the memorandum.
pub const building_work = 6s

// An empty lobby stays empty for no longer than this.
pub const longest_lull = 500ms

// The day gets busier as it goes on, and word gets around about a clerk who is on a streak.
pub fn gap_between_visitors(time_open: Duration, streak: Int) -> Duration {
  rush = 1.0 + F64(time_open.ms()) / 150_000.0
  fame = 1.0 + F64(streak) / 15.0
  Duration.from_ms((F64(longest_gap.ms()) / rush / fame).to_int_clamped(300, longest_gap.ms()))
}

expect gap_between_visitors(0s, 0) == 5.5s
expect gap_between_visitors(150s, 0) == 2.75s
expect gap_between_visitors(150s, 15) == 1375ms
expect gap_between_visitors(24h, 1000) == 300ms

// How well an evening has gone. Times are in ticks.
import ./program { ticks_per_second }

// A wait runs from reaching the counter to getting the coat, so it includes the time in line.
pub const long_wait = 30 * ticks_per_second

// `kept` counts the guests who had to keep their coats on, `overdue` those whose tickets were
// served late, and `long_waits` those who waited for `long_wait` or more.
pub type Tally {
  pub readonly checked_in: Int = 0,
  pub readonly kept: Int = 0,
  pub readonly served: Int = 0,
  pub readonly overdue: Int = 0,
  pub readonly long_waits: Int = 0,
  pub readonly longest_wait: Int = 0,
  total_wait: Int = 0,
}

pub fn Tally.new() -> Tally { Tally {} }

pub fn Tally.count_check_in(edit self) { @checked_in += 1 }

pub fn Tally.count_kept(edit self) { @kept += 1 }

pub fn Tally.count_served(edit self, wait: Int, was_overdue: Bool) {
  @served += 1
  @total_wait += wait
  @longest_wait = max(@longest_wait, wait)
  if was_overdue { @overdue += 1 }
  if wait >= long_wait { @long_waits += 1 }
}

pub fn Tally.average_wait(self) -> Int? {
  if @served == 0 { none } else { @total_wait / @served }
}

// How well an evening has gone. Times are in ticks.

// `kept` counts the guests who had to keep their coats on, and `overdue` those who were served
// late.
pub type Tally {
  pub readonly checked_in: Int = 0,
  pub readonly kept: Int = 0,
  pub readonly served: Int = 0,
  pub readonly overdue: Int = 0,
  pub readonly longest_wait: Int = 0,
  total_wait: Int = 0,
}

pub fn Tally.new() -> Tally { Tally {} }

pub fn Tally.count_check_in(edit self) { @checked_in += 1 }

pub fn Tally.count_kept(edit self) { @kept += 1 }

pub fn Tally.count_served(edit self, wait: Int, was_overdue: Bool) {
  @served += 1
  @total_wait += wait
  @longest_wait = max(@longest_wait, wait)
  if was_overdue { @overdue += 1 }
}

pub fn Tally.average_wait(self) -> Int? {
  if @served == 0 { none } else { @total_wait / @served }
}

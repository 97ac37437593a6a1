// How well an evening has gone. Times are in ticks.
import json { Json }
import ../rules/cloakroom { Ticket }
import ./program { ticks_per_second }

// A wait runs from reaching the counter to getting the coat, so it includes the time in line.
pub const long_wait = 30 * ticks_per_second

// Some guests, and the time that they spent between them.
pub data Share { guests: Int = 0, ticks: Int = 0 }
pub Share is Json

pub fn Share.plus(self, other: Share) -> Share {
  Share { guests: @guests + other.guests, ticks: @ticks + other.ticks }
}

// Compares the averages exactly.
pub fn Share.is_quicker_than(self, other: Share) -> Bool {
  @ticks * other.guests < other.ticks * @guests
}

// `kept` counts the guests who had to keep their coats on, `overdue` those whose tickets were
// served late, and `long_waits` those who waited for `long_wait` or more.
//
// A wait has two parts. `counters` has the time in line at each counter, and `loops` has the fetch
// time, by the loop that the coat was on when its ticket was taken. One with no guests is left out.
pub type Tally {
  pub readonly checked_in: Int = 0,
  pub readonly kept: Int = 0,
  pub readonly served: Int = 0,
  pub readonly overdue: Int = 0,
  pub readonly long_waits: Int = 0,
  pub readonly longest_wait: Int = 0,
  pub readonly total_wait: Int = 0,
  pub readonly counters: Map<Size, Share> = Map(),
  pub readonly loops: Map<Size, Share> = Map(),
}
  // Each guest who's served counts at one counter and one loop, and the parts add up to the waits.
  claim all_guests(@counters) == @served and all_guests(@loops) == @served
  claim all_ticks(@counters) + all_ticks(@loops) == @total_wait
  claim every _, share in @loops { share.guests > 0 }
  claim every _, share in @counters { share.guests > 0 }

pub Tally is Json

spec fn all_guests(shares: Map<Size, Share>) -> Int { shares.values().sum(it => it.guests) }

spec fn all_ticks(shares: Map<Size, Share>) -> Int { shares.values().sum(it => it.ticks) }

pub spec fn guests_at(place: Size, shares: Map<Size, Share>) -> Int {
  shares.get(place)?.guests else 0
}

pub spec fn ticks_at(place: Size, shares: Map<Size, Share>) -> Int {
  shares.get(place)?.ticks else 0
}

pub fn Tally.new() -> Tally { Tally {} }

pub fn Tally.count_check_in(edit self) { @checked_in += 1 }

pub fn Tally.count_kept(edit self) { @kept += 1 }

// The guest got to the counter at the tick `reached`, and is handed their coat `now`.
pub fn Tally.count_served(edit self, ticket: Ticket, reached: Int, now: Int, was_overdue: Bool) {
  add_share(edit @counters, ticket.counter, Share { guests: 1, ticks: ticket.since - reached })
  add_share(edit @loops, ticket.hung_on, Share { guests: 1, ticks: now - ticket.since })
  wait = now - reached
  @served += 1
  @total_wait += wait
  @longest_wait = max(@longest_wait, wait)
  if was_overdue { @overdue += 1 }
  if wait >= long_wait { @long_waits += 1 }
}

// Takes in another evening on the same plan.
pub fn Tally.add(edit self, other: Tally) {
  claim every rail: Size {
    guests_at(rail, @loops) == guests_at(rail, old @loops) + guests_at(rail, other.loops)
      and ticks_at(rail, @loops) == ticks_at(rail, old @loops) + ticks_at(rail, other.loops)
  }

  claim every at: Size {
    guests_at(at, @counters) == guests_at(at, old @counters) + guests_at(at, other.counters)
      and ticks_at(at, @counters) == ticks_at(at, old @counters) + ticks_at(at, other.counters)
  }

  add_shares(edit @counters, other.counters)
  add_shares(edit @loops, other.loops)
  @checked_in += other.checked_in
  @kept += other.kept
  @served += other.served
  @overdue += other.overdue
  @long_waits += other.long_waits
  @longest_wait = max(@longest_wait, other.longest_wait)
  @total_wait += other.total_wait
}

fn add_shares(edit shares: Map<Size, Share>, more: Map<Size, Share>) {
  proved require every _, share in shares { share.guests > 0 }
  proved require every _, share in more { share.guests > 0 }
  claim every _, share in shares { share.guests > 0 }
  claim all_guests(shares) == all_guests(old shares) + all_guests(more)
  claim all_ticks(shares) == all_ticks(old shares) + all_ticks(more)
  claim every at: Size {
    guests_at(at, shares) == guests_at(at, old shares) + guests_at(at, more)
      and ticks_at(at, shares) == ticks_at(at, old shares) + ticks_at(at, more)
  }

  for place, share in more { add_share(edit shares, place, share) }
}

fn add_share(edit shares: Map<Size, Share>, place: Size, more: Share) {
  shares[place] = (shares.get(place) else Share {}).plus(more)
}

pub fn Tally.average_wait(self) -> Int? {
  if @served == 0 { none } else { @total_wait / @served }
}

pub fn Tally.waits(self) -> Share { Share { guests: @served, ticks: @total_wait } }

pub fn Tally.time_in_line(self) -> Share {
  Share { guests: @served, ticks: @counters.values().sum(it => it.ticks) }
}

pub fn Tally.fetch_time(self) -> Share {
  Share { guests: @served, ticks: @loops.values().sum(it => it.ticks) }
}

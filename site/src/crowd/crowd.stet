// The guests, and their lines at the counters. What they do is in this module's parts, and the
// definitions that its claims use are in agreement.stet.
import ../control/errand { Errand, accounts_for }
import ../control/routes { Routes }
import ../control/steering { has_room, keeps_spare_hooks, percent_full }
import ../control/stowing
import ../rules/cloakroom { Cloakroom, Guest, is_next_moment }
import ./agreement {
  agrees, agrees_once_seated, counts_everyone_waiting, has_counted, has_counted_delays,
  has_no_repeats, have_gone_home, is_in_order, is_orderly, is_partway_through_round,
  is_partway_through_serving, is_round_due, is_round_over, nobody_comes_back, nobody_has_pushed_in,
  reaches, takes_nothing_down, takes_tickets_from_those_present,
}
import ./program { Party, ticks_per_second }
import ./tally { Tally }

part arriving, rounds, leaving

pub const walk_ticks = 5 * ticks_per_second

// `reached` is the tick at which the guest gets to the counter.
pub data Visit { counter: Size, reached: Int }

pub type Stage = expected | checking_in(Visit) | seated | collecting(Visit) | gone

// The guests who are at one counter or on their way to it, in the order that they reach it. Those
// who've handed in their tickets have left the line, and are only counted.
pub data Lines {
  checking_in: Deque<Guest> = Deque(),
  collecting: Deque<Guest> = Deque(),
  tickets_held: Int = 0,
}

// `admitted` counts the arrivals who were told that there was room for their coats.
pub type Crowd {
  pub readonly stages: List<Stage>,
  pub readonly is_told_to_go: List<Bool>,
  pub readonly lines: List<Lines> = [],
  pub readonly tally: Tally = Tally.new(),
  pub readonly gone_count: Int = 0,
  arrived: Int = 0,
  admitted: Int = 0,
}
  // 300 is written out, and isn't `tickets_per_counter`, so that a slip in that fails the proof.
  claim every lines in @lines { lines.tickets_held <= 300 }
  claim @is_told_to_go.size == @stages.size
  // Nobody who has been told to go is left sitting, and nobody forgets that they were told.
  claim every guest, stage in @stages { not (stage == :seated and @is_told_to_go[guest]) }
  claim every pub method {
    every guest, was_told in old @is_told_to_go {
      if was_told { @is_told_to_go[guest] }
    }
  }
  claim every pub method { nobody_comes_back(old self, self) }

pub fn Crowd.new(guests: Size) -> Crowd {
  Crowd { stages: List.filled(guests, Stage.expected), is_told_to_go: List.filled(guests, false) }
}

pub fn Crowd.open_counter(edit self) { @lines.push(Lines {}) }

pub fn Crowd.is_checking_in(self) -> Bool { @lines.any(lines => not lines.checking_in.is_empty()) }

pub fn Crowd.collecting_count(self) -> Int {
  @lines.sum(lines => lines.collecting.size + lines.tickets_held)
}

// A guest is in line from when they reach the counter to collect their coat, until a clerk takes
// their ticket.
pub fn Crowd.is_in_line(self, guest: Guest, room: Cloakroom) -> Bool {
  @stages[guest] is :collecting(visit) and visit.reached <= room.now and room.tickets[guest] is none
}

pub fn Crowd.in_line_count(self, room: Cloakroom) -> Int {
  List.filled_by(@stages.size, guest => guest).count(guest => @is_in_line(guest, room))
}

// How many guests are in line ahead of one who's in line at this counter.
pub fn Crowd.ahead_of(self, guest: Guest, counter: Size) -> Size {
  claim @lines[counter].collecting.get(result) == guest

  for ahead, other in @lines[counter].collecting {
    if other == guest { return ahead }
  }

  panic("a guest who's in line has a place in it")
}

// ## What the parts share

fn Crowd.counters(self) -> List<Size> { List.filled_by(@lines.size, counter => counter) }

// The first guest leaves the line, and everyone else keeps their order.
fn move_up(edit line: Deque<Guest>) {
  proved require line.size > 0 and has_no_repeats(line)
  claim line.size == old line.size - 1
    and every at in 0..line.size { line[at] == (old line)[at + 1] }
  claim has_no_repeats(line)
  claim every guest in line { (old line).has(guest) and guest != (old line)[0] }
  claim every guest in old line { guest == (old line)[0] or line.has(guest) }

  line.pop_front()
}

fn Crowd.visit_of(self, guest: Guest) -> Visit {
  match @stages[guest] {
    :checking_in(visit) | :collecting(visit) => visit
    else => panic("a guest who's in a line is visiting a counter")
  }
}

// One evening, from the first arrival to the last goodbye: a crowd, a cloakroom and its controller.
import ./control/controller { Chore, Controller }
import ./crowd/agreement { agrees, nobody_comes_back }
import ./crowd/crowd { Crowd }
import ./crowd/program {
  Delegation, Party, Program, keynote_ends, keynote_starts, ticks_per_second,
}
import ./plan/plan { Piece, Plan }
import ./rules/cloakroom {
  Cloakroom, Guest, differs_only_in_hurry, has_overdue_ticket, hurries_until_handed_back,
  is_next_moment, tickets_at,
}
import ./rules/rails { stands_still }

// How long a ticket can be in before it's overdue.
pub const patience = 30 * ticks_per_second

// A few guests at the counters don't end a quiet spell.
const quiet_crowd = 20

pub table Phase | title: Str {
  check_in      | "Check-in"
  keynote       | "Keynote"
  rush          | "The rush"
  closed        | "Closed"
}

pub type Evening {
  pub readonly delegations: List<Delegation>,
  pub readonly room: Cloakroom,
  pub readonly controller: Controller,
  pub readonly crowd: Crowd,
  arrivals: Deque<Party>,
  departures: Deque<Party>,
}
  claim agrees(@crowd, @room)
  // Nobody goes home and leaves a coat behind.
  claim every guest, stage in @crowd.stages {
    if stage == :gone { @room.rails.places[guest] is none }
  }
  // 30 and 300 are written out, so that a slip in `patience` or the clerks' limit fails the proof.
  claim @room.patience == 30 * ticks_per_second
  claim every counter in 0..@room.counters.size { tickets_at(counter, @room) <= 300 }
  // No clerk has taken a ticket from behind someone who's still in line.
  claim takes_tickets_in_turn(@crowd, @room)
  // No clerk takes a ticket while one is overdue.
  claim every method {
    if has_overdue_ticket(old @room) {
      every guest, held in @room.tickets { held is none or held == (old @room).tickets[guest] }
    }
  }
  claim every method { guests_leave_with_their_coats(old self, self) }
  claim every method except [hurry] { hurries_until_handed_back(old @room, @room) }
  claim every method except [step] {
    @room.now == old @room.now and stands_still(old @room.rails, @room.rails)
  }

spec fn takes_tickets_in_turn(crowd: Crowd, room: Cloakroom) -> Bool {
  every guest, held in room.tickets {
    if held is some(ticket) {
      crowd.stages[guest] is :collecting(visit)
        and visit.reached <= ticket.since
        and every other, stage in crowd.stages {
          if stage is :collecting(passed)
              and passed.counter == ticket.counter
              and passed.reached < visit.reached {
            room.tickets[other] is not none
          }
        }
    }
  }
}

proof fn lines_keep_their_order(crowd: Crowd, room: Cloakroom) {
  require agrees(crowd, room)
  claim takes_tickets_in_turn(crowd, room)
}

// A guest whose coat is on the rails goes home just when it comes off them, and nobody comes back.
spec fn guests_leave_with_their_coats(before: Evening, after: Evening) -> Bool {
  after.crowd.stages.size == before.crowd.stages.size
    and every guest, stage in before.crowd.stages {
      has_gone = after.crowd.stages[guest] == :gone
      if before.room.rails.places[guest] is none {
        has_gone or stage != :gone
      } else {
        has_gone == (after.room.rails.places[guest] is none)
      }
    }
}

pub fn Evening.new(plan: Plan, take program: Program) -> Evening {
  claim result.room.hurried is none

  room = Cloakroom.new(program.delegations.size, patience)
  var evening = Evening {
    crowd: Crowd.new(program.delegations.size),
    controller: Controller.new(room, program.delegations),
    room,
    delegations: program.delegations,
    arrivals: Deque.of(program.arrivals),
    departures: Deque.of(program.departures),
  }

  evening.build(plan.pieces())
  evening
}

// New pieces go into use at once, even in the middle of the rush.
pub fn Evening.build(edit self, pieces: [Piece]) {
  for piece in pieces {
    match piece {
      :rail(track) => @room.add_rail(track.hook_count())
      :transfer(transfer) => @room.add_transfer(transfer.one_end, transfer.other_end)
      :counter(station) => {
        @room.add_counter(station)
        @crowd.open_counter()
      }
    }
  }

  @controller.survey(@room)
}

// Sends a guest for their coat ahead of time. One who's still arriving checks in first.
pub fn Evening.send_home(edit self, guest: Guest) {
  claim @crowd.is_told_to_go[guest]

  @crowd.leave(guest, @room, @controller.routes)
}

// Hurries a guest's coat, or with none stops hurrying.
pub fn Evening.hurry(edit self, guest: Guest?) {
  spec is_hanging = guest is some(coat) and (old @room).rails.places[coat] is not none
  claim @room.hurried == if is_hanging { guest } else { none }

  // Nothing else changes, so hurrying that ends before the next tick leaves no trace.
  claim identical(self, Evening { ..old self, room: @room })
  claim differs_only_in_hurry(old @room, @room)

  @room.hurry(guest)
}

pub fn Evening.phase(self) -> Phase {
  claim (result == :closed) == @crowd.stages.all(stage => stage == :gone)
  claim if result == :closed { @room.rails.places.all(place => place is none) }

  if @crowd.gone_count == @crowd.stages.size { return :closed }
  if @room.now < keynote_starts {
    :check_in
  } else if @room.now < keynote_ends {
    :keynote
  } else {
    :rush
  }
}

pub fn Evening.step(edit self) {
  claim is_next_moment(old @room, @room)

  while next_due(edit @arrivals, @room.now) is some(party) {
    @crowd.arrive(party, @room, @controller.routes)
  }

  while next_due(edit @departures, @room.now) is some(party) {
    invariant nobody_comes_back(old @crowd, @crowd)

    for guest in party.first..party.first + party.size { @send_home(guest) }
  }

  @crowd.check_in(edit @room, @controller.routes)
  @crowd.hand_in_tickets(edit @room)
  spec before = @room
  served = @controller.step(edit @room, @chore())
  @crowd.take_coats(served, proof_only(before), @room)
  proof lines_keep_their_order(@crowd, @room)
}

pub fn Evening.chore(self) -> Chore {
  if @crowd.is_checking_in() { return :stow }
  if @phase() == :keynote and @crowd.collecting_count() <= quiet_crowd { :tidy } else { :rest }
}

fn next_due(edit parties: Deque<Party>, now: Int) -> Party? {
  if (try parties.first()).sets_off <= now { parties.pop_front() } else { none }
}

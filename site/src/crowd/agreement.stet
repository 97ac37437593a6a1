// The crowd's proof code. First is what it means for its record of each guest to agree with what
// the cloakroom holds. An Evening claims that, and each of the Crowd's moves keeps it. Then comes
// what a round of tickets and a handing back of coats each have to do.
//
// The 300 tickets, 4 seconds and 30 seconds here are the rules' own numbers, written out on
// purpose. If they named the code's constants, a slip in one would change its claim too, and still
// be proved.
import ../control/errand { Errand }
import ../rules/cloakroom { Cloakroom, Guest, Ticket, has_overdue_ticket, tickets_at }
import ./crowd { Crowd, Lines, Stage, walk_ticks }
import ./program { ticks_per_second }
import ./tally { Tally, guests_at, ticks_at }

// ## The crowd and the cloakroom

pub spec fn agrees(crowd: Crowd, room: Cloakroom) -> Bool {
  adds_up(crowd, room)
    and every guest, stage in crowd.stages { is_in_place(guest, stage, crowd.lines, room) }
}

// The same, but for one guest who's in no line, and about to sit down or get up.
pub spec fn agrees_once_seated(walking: Guest, crowd: Crowd, room: Cloakroom) -> Bool {
  adds_up(crowd, room)
    and crowd.stages.get(walking) is some(:expected | :checking_in(_) | :seated)
    and room.tickets[walking] is none
    and every lines in crowd.lines { not lines.checking_in.has(walking) }
    and every guest, stage in crowd.stages {
      guest == walking or is_in_place(guest, stage, crowd.lines, room)
    }
}

spec fn adds_up(crowd: Crowd, room: Cloakroom) -> Bool {
  crowd.stages.size == room.tickets.size
    and crowd.lines.size == room.counters.size
    and crowd.gone_count == crowd.stages.count(stage => stage == :gone)
    and counts_everyone_waiting(crowd.lines, crowd.stages)
    and every counter, lines in crowd.lines { is_orderly(lines, counter, crowd.stages) }
    and every counter, lines in crowd.lines { lines.tickets_held == tickets_at(counter, room) }
    and every lines in crowd.lines { is_in_order(lines.collecting, crowd.stages, room.now) }
    and nobody_has_pushed_in(crowd, room)
}

pub spec fn counts_everyone_waiting(counters: [Lines], stages: [Stage]) -> Bool {
  counters.sum(lines => lines.collecting.size + lines.tickets_held)
    == stages.count(stage => stage is :collecting(_))
}

// A line is in the order that its guests reach the counter. Nobody in it is more than one walk
// away, so a newcomer belongs at the back.
pub spec fn is_in_order(line: Deque<Guest>, stages: [Stage], now: Int) -> Bool {
  every later in 0..line.size {
    reaches(line[later], stages) <= now + walk_ticks and every earlier in 0..later {
      reaches(line[earlier], stages) <= reaches(line[later], stages)
    }
  }
}

// Whoever has handed in a ticket had got to the counter, and no later than anyone in its line.
pub spec fn nobody_has_pushed_in(crowd: Crowd, room: Cloakroom) -> Bool {
  every guest, held in room.tickets {
    if held is some(ticket) {
      reaches(guest, crowd.stages) <= ticket.since
        and every other in crowd.lines[ticket.counter].collecting {
          reaches(guest, crowd.stages) <= reaches(other, crowd.stages)
        }
    }
  }
}

// The tick at which a guest who's collecting their coat gets to the counter.
pub spec fn reaches(guest: Guest, stages: [Stage]) -> Int {
  if stages.get(guest) is some(:collecting(visit)) { visit.reached } else { 0 }
}

// A guest's coat is on the rails only between checking in and going home, and nobody drops out of a
// line.
spec fn is_in_place(guest: Guest, stage: Stage, lines: [Lines], room: Cloakroom) -> Bool {
  require guest < room.tickets.size

  is_hanging = room.rails.places[guest] is not none
  match stage {
    :expected | :gone => not is_hanging
    :checking_in(visit) =>
      not is_hanging and visit.counter < lines.size and lines[visit.counter].checking_in.has(guest)
    :seated => room.tickets[guest] is none
    :collecting(visit) => {
      is_hanging and visit.counter < lines.size and match room.tickets[guest] {
        some(ticket) =>
          ticket.counter == visit.counter and not lines[visit.counter].collecting.has(guest)
        none => lines[visit.counter].collecting.has(guest)
      }
    }
  }
}

// Everyone in a line came to this counter for that purpose, and is in it once.
pub spec fn is_orderly(lines: Lines, counter: Size, stages: [Stage]) -> Bool {
  has_no_repeats(lines.checking_in)
    and has_no_repeats(lines.collecting)
    and every guest in lines.checking_in {
      guest < stages.size and stages[guest] is :checking_in(visit) and visit.counter == counter
    }
    and every guest in lines.collecting {
      guest < stages.size and stages[guest] is :collecting(visit) and visit.counter == counter
    }
}

pub spec fn has_no_repeats(line: Deque<Guest>) -> Bool {
  every later in 0..line.size {
    every earlier in 0..later { line[earlier] != line[later] }
  }
}

pub spec fn nobody_comes_back(before: Crowd, after: Crowd) -> Bool {
  after.stages.size == before.stages.size and every guest, stage in before.stages {
    if stage == :gone { after.stages[guest] == :gone }
  }
}

pub spec fn takes_nothing_down(before: Cloakroom, after: Cloakroom) -> Bool {
  after.tickets.size == before.tickets.size and every coat, place in before.rails.places {
    if place is not none { after.rails.places[coat] is not none }
  }
}

// ## The clerks' rounds

// No ticket is overdue, and none is less than four seconds old.
pub spec fn is_round_due(room: Cloakroom) -> Bool {
  not has_overdue_ticket(room) and every held in room.tickets {
    if held is some(ticket) { room.now - ticket.since >= 4 * ticks_per_second }
  }
}

pub spec fn is_round_over(lines: Lines, stages: [Stage], now: Int) -> Bool {
  lines.tickets_held == 300
    or if lines.collecting.first() is some(guest) {
      stages.get(guest) is some(:collecting(visit)) and visit.reached > now
    }
}

pub spec fn takes_tickets_from_those_present(
  crowd: Crowd,
  before: Cloakroom,
  after: Cloakroom,
) -> Bool {
  after.now == before.now
    and after.tickets.size == before.tickets.size
    and every guest, held in after.tickets {
      if held != before.tickets[guest] {
        crowd.stages.get(guest) is some(:collecting(visit))
          and visit.reached <= before.now
          and before.rails.places[guest] is some(hook)
          and held == Ticket { counter: visit.counter, since: before.now, hung_on: hook.rail }
      }
    }
}

// The clerks before this counter have finished the round, which began with `before` and `was`.
pub spec fn is_partway_through_round(
  counter: Size,
  before: Crowd,
  was: Cloakroom,
  crowd: Crowd,
  room: Cloakroom,
) -> Bool {
  agrees(crowd, room)
    and crowd.lines.size == before.lines.size
    and takes_tickets_from_those_present(before, was, room)
    and every done, lines in crowd.lines {
      done >= counter or is_round_over(lines, crowd.stages, room.now)
    }
}

// ## Going home

// Those who were served have gone, and everyone else is as they were.
pub spec fn have_gone_home(served: [Errand], before: [Stage], after: [Stage]) -> Bool {
  every guest, stage in before {
    after.get(guest) == if served.any(it => it.guest == guest) { Stage.gone } else { stage }
  }
}

pub spec fn has_counted_delays(
  served: [Errand],
  before: Tally,
  after: Tally,
  stages: [Stage],
  room: Cloakroom,
) -> Bool {
  after.overdue == before.overdue + served.count(it => was_overdue(it, room))
    and after.long_waits == before.long_waits + served.count(it => waited_long(it, stages, room))
}

// Time in line runs from reaching the counter until the ticket is taken, and fetch time from then.
pub spec fn has_counted(
  served: [Errand],
  before: Tally,
  after: Tally,
  stages: [Stage],
  now: Int,
) -> Bool {
  every place: Size {
    guests_at(place, after.loops)
        == guests_at(place, before.loops) + served.count(it => it.ticket.hung_on == place)
      and ticks_at(place, after.loops)
        == ticks_at(place, before.loops)
          + served.sum(it => if it.ticket.hung_on == place { now - it.ticket.since } else { 0 })
      and guests_at(place, after.counters)
        == guests_at(place, before.counters) + served.count(it => it.ticket.counter == place)
      and ticks_at(place, after.counters)
        == ticks_at(place, before.counters) + served.sum(it => if it.ticket.counter == place {
          it.ticket.since - reaches(it.guest, stages)
        } else {
          0
        })
  }
}

spec fn was_overdue(errand: Errand, room: Cloakroom) -> Bool {
  room.now - errand.ticket.since >= room.patience
}

spec fn waited_long(errand: Errand, stages: [Stage], room: Cloakroom) -> Bool {
  room.now - reaches(errand.guest, stages) >= 30 * ticks_per_second
}

// Just these guests have gone home so far, and each count has changed by its share of them.
pub spec fn is_partway_through_serving(
  served: [Errand],
  before: Crowd,
  crowd: Crowd,
  room: Cloakroom,
) -> Bool {
  have_gone_home(served, before.stages, crowd.stages)
    and has_counted_delays(served, before.tally, crowd.tally, before.stages, room)
    and has_counted(served, before.tally, crowd.tally, before.stages, room.now)
    and crowd.gone_count == crowd.stages.count(stage => stage == :gone)
    and counts_everyone_waiting(crowd.lines, crowd.stages)
    and crowd.lines.size == before.lines.size
    and every counter, lines in before.lines {
      crowd.lines[counter].tickets_held
        == lines.tickets_held - served.count(it => it.ticket.counter == counter)
    }
}

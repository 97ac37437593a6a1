// The rails, with the counters that take coats in and give them back. A controller can ask for any
// of these moves at any time, and one that would break a rule is refused.
import ./rails {
  Coat, Direction, Rails, Station, has_station, has_turned_by, is_unturned, is_within_one_hook,
  only_moves, only_moves_at_transfers, stands_still,
}

// A guest has the same number as their coat.
pub type Guest = Size

// A request for a coat. Times are in ticks, and in one tick a rail can turn by one hook. `hung_on`
// is the rail that the coat was on when the ticket was taken.
pub data Ticket { counter: Size, since: Size, hung_on: Size }

// `tickets` has a place for each guest. `waiting` lists those who've handed one in, oldest first.
// A ticket is overdue once it has been in for `patience` ticks. `hurried` is a coat that the
// controller has been asked to put first, which excuses it from none of these rules.
pub type Cloakroom {
  pub readonly rails: Rails,
  pub readonly counters: List<Station> = [],
  pub readonly tickets: List<Ticket?>,
  pub readonly waiting: List<Guest> = [],
  pub readonly patience: Size,
  pub readonly now: Size = 0,
  pub readonly hurried: Coat? = none,
}
  claim @tickets.size == @rails.places.size
  claim every counter in @counters { has_station(@rails.all, counter) }
  // Whoever is waiting has a coat on the rails.
  claim every guest, held in @tickets {
    if held is some(ticket) {
      @rails.places[guest] is not none
        and ticket.counter < @counters.size
        and ticket.since <= @now
        and @waiting.has(guest)
    }
  }
  claim every guest in @waiting { guest < @tickets.size and @tickets[guest] is not none }
  claim every later in 0..@waiting.size {
    every earlier in 0..later {
      @waiting[earlier] != @waiting[later]
        and since(@tickets[@waiting[earlier]]) <= since(@tickets[@waiting[later]])
    }
  }
  claim if @hurried is some(coat) { @rails.places.get(coat) is some(some(_)) }
  claim every method except [hurry] { hurries_until_handed_back(old self, self) }
  claim every method { @patience == old @patience and @now >= old @now }
  claim every method except [tick] { @now == old @now }
  claim every method except [turn] { stands_still(old @rails, @rails) }
  claim every method { only_moves_at_transfers(old @rails, @rails) }
  claim every method { coats_leave_with_their_owners(old self, self) }
  claim every method { tickets_stand_until_served(old self, self) }
  claim every method { overdue_tickets_go_first(old self, self) }

spec fn since(ticket: Ticket?) -> Int { ticket?.since else 0 }

// A coat comes off the rails only at the counter where its owner is waiting, and that ends the
// wait.
spec fn coats_leave_with_their_owners(before: Cloakroom, after: Cloakroom) -> Bool {
  after.tickets.size == before.tickets.size and every coat, place in before.rails.places {
    if place is not none and after.rails.places[coat] is none {
      before.tickets[coat] is some(ticket)
        and before.rails.coat_at(before.counters[ticket.counter]) == some(coat)
        and after.tickets[coat] is none
    }
  }
}

// Nobody is sent away without their coat, moved to another counter, or made to start waiting again.
spec fn tickets_stand_until_served(before: Cloakroom, after: Cloakroom) -> Bool {
  every guest, ticket in before.tickets {
    if ticket is not none and after.tickets[guest] != ticket {
      after.tickets[guest] is none and after.rails.places[guest] is none
    }
  }
}

// Nobody is served, at any counter, while someone who asked before them is overdue.
spec fn overdue_tickets_go_first(before: Cloakroom, after: Cloakroom) -> Bool {
  every guest, held in before.tickets {
    if held is some(served) and after.tickets[guest] is none { not is_held_up(before, served) }
  }
}

// No coat has begun to be hurried, and one that was still is, unless it has left the rails.
pub spec fn hurries_until_handed_back(before: Cloakroom, after: Cloakroom) -> Bool {
  if before.hurried is some(coat) and after.rails.places.get(coat) is some(some(_)) {
    after.hurried == coat
  } else {
    after.hurried is none
  }
}

pub spec fn differs_only_in_hurry(before: Cloakroom, after: Cloakroom) -> Bool {
  identical(after, Cloakroom { ..before, hurried: after.hurried })
}

spec fn is_held_up(room: Cloakroom, ticket: Ticket) -> Bool {
  any held in room.tickets {
    held is some(other) and other.since < ticket.since and room.now - other.since >= room.patience
  }
}

pub spec fn has_overdue_ticket(room: Cloakroom) -> Bool {
  any held in room.tickets {
    held is some(ticket) and room.now - ticket.since >= room.patience
  }
}

pub spec fn tickets_at(counter: Size, room: Cloakroom) -> Int {
  room.tickets.count(held => held is some(ticket) and ticket.counter == counter)
}

// Nothing has been built or taken away.
pub spec fn has_same_fixtures(before: Cloakroom, after: Cloakroom) -> Bool {
  after.rails.all.size == before.rails.all.size
    and after.rails.crossings == before.rails.crossings
    and after.counters == before.counters
}

// No time has passed, so no rail has turned.
pub spec fn is_same_moment(before: Cloakroom, after: Cloakroom) -> Bool {
  after.now == before.now
    and after.patience == before.patience
    and has_same_fixtures(before, after)
    and stands_still(before.rails, after.rails)
}

// One tick has passed, and each rail has turned by at most one hook.
pub spec fn is_next_moment(before: Cloakroom, after: Cloakroom) -> Bool {
  after.now == before.now + 1
    and after.patience == before.patience
    and has_same_fixtures(before, after)
    and every index, rail in before.rails.all { is_within_one_hook(rail, after.rails.all[index]) }
}

// Coats may have changed hooks, but no coat or ticket has changed hands.
pub spec fn holds_the_same(before: Cloakroom, after: Cloakroom) -> Bool {
  after.tickets == before.tickets and every coat, place in before.rails.places {
    (after.rails.places[coat] is none) == (place is none)
  }
}

pub fn Cloakroom.new(guest_count: Size, patience: Size) -> Cloakroom {
  claim result.patience == patience and result.hurried is none

  Cloakroom { rails: Rails.new(guest_count), tickets: List.filled(guest_count, none), patience }
}

pub fn Cloakroom.is_overdue(self, ticket: Ticket) -> Bool {
  claim result == (ticket.since + @patience <= @now)

  @now - ticket.since >= @patience
}

// The oldest ticket, if it's overdue.
pub fn Cloakroom.most_overdue(self) -> Ticket? {
  claim (result is not none) == has_overdue_ticket(self)
  claim if result is some(oldest) {
    @tickets.has(oldest) and every held in @tickets {
      if held is some(other) { oldest.since <= other.since }
    }
  }

  oldest = try @tickets[try @waiting.first()]
  if @is_overdue(oldest) { oldest } else { none }
}

// True if this ticket has to wait for an older one that's overdue.
pub fn Cloakroom.must_give_way(self, ticket: Ticket) -> Bool {
  claim result == is_held_up(self, ticket)

  @most_overdue() is some(oldest) and oldest.since < ticket.since
}

// ## Building

pub fn Cloakroom.add_rail(edit self, hook_count: Size) {
  require hook_count > 0

  @rails.add_rail(hook_count)
}

pub fn Cloakroom.add_transfer(edit self, one_end: Station, other_end: Station) {
  require has_station(@rails.all, one_end) and has_station(@rails.all, other_end)

  @rails.add_transfer(one_end, other_end)
}

pub fn Cloakroom.add_counter(edit self, station: Station) {
  require has_station(@rails.all, station)

  @counters.push(station)
}

// ## Moving

pub fn Cloakroom.tick(edit self) {
  claim identical(self, Cloakroom { ..old self, now: old @now + 1 })

  @now += 1
}

pub fn Cloakroom.turn(edit self, rail: Size, direction: Direction) {
  require rail < @rails.all.size
  spec hooks = if direction == :forward { 1 } else { -1 }
  claim @rails.all.size == old @rails.all.size and @rails.places == old @rails.places
  claim every index, before in old @rails.all {
    if index == rail {
      has_turned_by(hooks, before, @rails.all[index])
    } else {
      is_unturned(before, @rails.all[index])
    }
  }

  @rails.turn(rail, direction)
}

pub fn Cloakroom.cross(edit self, crossing: Size) -> Coat? {
  require crossing < @rails.crossings.size
  spec ends = old @rails.crossings[crossing]
  claim if old @rails.coat_at(ends.from) is some(coat) and old @rails.coat_at(ends.to) is none {
    result == some(coat)
      and @rails.coat_at(ends.to) == some(coat)
      and only_moves(coat, old @rails, @rails)
  } else {
    result is none and identical(self, old self)
  }

  @rails.cross(crossing)
}

// ## Serving

// Hangs a guest's coat on the hook at a counter. Returns false if that hook is taken, or if the
// coat is hanging already.
pub fn Cloakroom.check_in(edit self, guest: Guest, counter: Size) -> Bool {
  require guest < @tickets.size and counter < @counters.size
  claim result
    == (old @rails.coat_at(@counters[counter]) is none and old @rails.places[guest] is none)
  claim if result {
    @rails.coat_at(@counters[counter]) == some(guest) and only_moves(guest, old @rails, @rails)
  } else {
    identical(self, old self)
  }

  @rails.hang(guest, @counters[counter])
}

// Returns false if the guest has no coat here, or has asked for it already.
pub fn Cloakroom.ask(edit self, guest: Guest, counter: Size) -> Bool {
  require guest < @tickets.size and counter < @counters.size
  claim result == (old @rails.places[guest] is not none and old @tickets[guest] is none)
  claim if result {
    @rails.places[guest] is some(place)
      and @tickets[guest] == Ticket { counter, since: @now, hung_on: place.rail }
  }

  hook = @rails.places[guest] else return false
  if @tickets[guest] is not none { return false }
  @tickets[guest] = Ticket { counter, since: @now, hung_on: hook.rail }
  @waiting.push(guest)
  true
}

// Hurries this coat in place of any other. A coat that isn't on the rails can't be hurried.
pub fn Cloakroom.hurry(edit self, coat: Coat?) {
  @hurried = if coat is some(it) and @rails.places[it] is not none { coat } else { none }
}

// Returns the coat that the guest is handed, or none if they have to go on waiting.
pub fn Cloakroom.hand_back(edit self, guest: Guest) -> Coat? {
  require guest < @tickets.size
  spec is_due = old @tickets[guest] is some(ticket)
    and old @rails.coat_at(@counters[ticket.counter]) == some(guest)
    and not is_held_up(old self, ticket)
  claim if is_due {
    result == some(guest) and @tickets[guest] is none and only_moves(guest, old @rails, @rails)
  } else {
    result is none and identical(self, old self)
  }

  ticket = try @tickets[guest]
  station = @counters[ticket.counter]
  if @rails.coat_at(station) != some(guest) or @must_give_way(ticket) { return none }
  @tickets[guest] = none
  @waiting.retain(other => other != guest)
  if @hurried == guest { @hurried = none }
  @rails.take_down(station)
}

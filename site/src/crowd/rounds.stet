// The clerks take the tickets of the guests who are in line.
part of crowd

// The clerks collect tickets together, in rounds, and each can hold only so many. Tickets from one
// round are the same age, so they can still be served in one sweep when they're overdue.
const round_ticks = 4 * ticks_per_second
const tickets_per_counter = 300

// Takes a round of tickets at every counter, if it's time for one.
pub fn Crowd.hand_in_tickets(edit self, edit room: Cloakroom) {
  proved require agrees(self, room)
  claim agrees(self, room)
  claim @stages == old @stages and room.rails == old room.rails

  // A round's tickets are all the same age, and come from guests who have got to their counters.
  claim takes_tickets_from_those_present(old self, old room, room)

  // When a round is due, a clerk only stops at 300 tickets, or when there's nobody at the counter.
  claim if is_round_due(old room) {
    every lines in @lines { is_round_over(lines, @stages, room.now) }
  } else {
    room.tickets == old room.tickets
  }

  if not is_time_for_a_round(room) { return }
  for counter in 0..@lines.size {
    invariant is_partway_through_round(counter, old self, old room, self, room)

    while @lines[counter].tickets_held < tickets_per_counter {
      invariant is_partway_through_round(counter, old self, old room, self, room)

      guest = @lines[counter].collecting.first() else break
      if @visit_of(guest).reached > room.now { break }
      @take_ticket(guest, counter, edit room)
    }
  }
}

// Clerks take no new tickets while one is overdue. Otherwise the new ones would go overdue in their
// turn, and the hall would never catch up.
fn is_time_for_a_round(room: Cloakroom) -> Bool {
  if room.most_overdue() is not none { return false }
  newest = room.waiting.last() else return true
  ticket = room.tickets[newest] else return true
  room.now - ticket.since >= round_ticks
}

// The guest at the head of a line hands in their ticket, and leaves the line.
fn Crowd.take_ticket(edit self, guest: Guest, counter: Size, edit room: Cloakroom) {
  proved require agrees(self, room) and counter < @lines.size
  proved require @lines[counter].tickets_held < tickets_per_counter
  proved require @lines[counter].collecting.first() == guest and reaches(guest, @stages) <= room.now
  claim agrees(self, room)

  prove every other in @lines[counter].collecting {
    reaches(guest, @stages) <= reaches(other, @stages)
  }

  if not room.ask(guest, counter) { panic("a guest in this line has a coat, and hasn't asked") }
  move_up(edit @lines[counter].collecting)
  @lines[counter].tickets_held += 1
  prove is_in_order(@lines[counter].collecting, @stages, room.now)
  prove nobody_has_pushed_in(self, room)
}

// The clerks take the tickets of the guests who are in line.
part of crowd

// The clerks collect tickets together, in rounds, and each can hold only so many. Tickets from one
// round are the same age, so they can still be served in one sweep when they're overdue.
const round_ticks = 4 * ticks_per_second
const tickets_per_counter = 300

// Clerks take no new tickets while one is overdue. Otherwise the new ones would go overdue in their
// turn, and the hall would never catch up.
pub fn Crowd.hand_in_tickets(edit self, edit room: Cloakroom) {
  proved require agrees(self, room)
  claim agrees(self, room)
  claim @stages == old @stages and room.rails == old room.rails

  // A round's tickets are all the same age, and come from guests who have got to their counters.
  claim takes_tickets_from_those_present(old self, old room, room)

  // When a round is due, a clerk only stops at 300 tickets, or when there's nobody at the counter.
  claim if is_round_due(old room) {
    every lines in @lines { is_round_over(lines, @stages, room.now) }
  } else {
    room.tickets == old room.tickets
  }

  if room.most_overdue() is not none { return }
  if room.waiting.last() is some(newest) and room.tickets[newest] is some(ticket) {
    if room.now - ticket.since < round_ticks { return }
  }

  for counter in 0..@lines.size {
    // What holds after each ticket holds after each counter.
    invariant agrees(self, room) and @lines.size == old @lines.size
    invariant takes_tickets_from_those_present(old self, old room, room)
    invariant every done in 0..counter { is_round_over(@lines[done], @stages, room.now) }

    while @lines[counter].tickets_held < tickets_per_counter {
      invariant agrees(self, room) and @lines.size == old @lines.size
      invariant takes_tickets_from_those_present(old self, old room, room)
      invariant every done in 0..counter { is_round_over(@lines[done], @stages, room.now) }

      guest = @lines[counter].collecting.first() else break
      if @visit_of(guest).reached > room.now { break }
      prove every other in @lines[counter].collecting {
        reaches(guest, @stages) <= reaches(other, @stages)
      }

      if not room.ask(guest, counter) { panic("a guest in this line has a coat, and hasn't asked") }
      move_up(edit @lines[counter].collecting)
      @lines[counter].tickets_held += 1
      prove is_in_order(@lines[counter].collecting, @stages, room.now)
      prove nobody_has_pushed_in(self, room)
    }
  }
}

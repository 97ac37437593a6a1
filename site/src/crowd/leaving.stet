// Guests get up and walk to a counter, and go home when they're handed their coats.
part of crowd

// A guest who hasn't yet sat down goes as soon as they would have.
pub fn Crowd.leave(edit self, guest: Guest, room: Cloakroom, routes: Routes) {
  proved require agrees(self, room)
  claim agrees(self, room) and @is_told_to_go[guest]

  if @stages[guest] == :seated { @set_off(guest, room, routes) }
  @is_told_to_go[guest] = true
}

fn Crowd.set_off(edit self, guest: Guest, room: Cloakroom, routes: Routes) {
  proved require agrees_once_seated(guest, self, room)
  claim agrees(self, room) and @stages[guest] is :collecting(_) | :gone
  claim every other, stage in old @stages { other == guest or @stages[other] == stage }

  hook = room.rails.places[guest] else return @go_home(guest)
  counter = @best_counter(hook.rail, routes)
  @stages[guest] = :collecting(Visit { counter, reached: room.now + walk_ticks })
  prove not @lines[counter].collecting.has(guest)
  @lines[counter].collecting.push_back(guest)
  prove counts_everyone_waiting(@lines, @stages)
  prove every index, lines in @lines { is_orderly(lines, index, @stages) }
  prove every lines in @lines { is_in_order(lines.collecting, @stages, room.now) }
  prove nobody_has_pushed_in(self, room)
}

// The signs send a guest to the counter that's nearest their coat, unless its line is far longer.
fn Crowd.best_counter(self, rail: Size, routes: Routes) -> Size {
  best = @counters()
    .filter_map(counter => {
      transfers = try routes.transfers[counter][rail]
      lines = @lines[counter]
      (transfers * tickets_per_counter + lines.collecting.size + lines.tickets_held, counter)
    })
    .min()
  best?.1 else panic("a coat can go back the way that it came")
}

// The guests who were served in the tick that has just ended go home.
pub fn Crowd.take_coats(
  edit self,
  served: [Errand],
  before: ProofOnly<Cloakroom>,
  room: Cloakroom,
) {
  proved require agrees(self, before)
  proved require is_next_moment(before, room) and accounts_for(served, before, room)
  claim agrees(self, room)
  claim have_gone_home(served, old @stages, @stages)
  claim has_counted_delays(served, old @tally, @tally, old @stages, before)

  // Each counts at the loop that their ticket names, and at the counter that served them.
  claim has_counted(served, old @tally, @tally, old @stages, before.now)

  now = room.now - 1
  for at, errand in served {
    invariant is_partway_through_serving(served[..at], old self, self, before)

    visit = @visit_of(errand.guest)
    @lines[visit.counter].tickets_held -= 1
    is_late = now - errand.ticket.since >= room.patience
    @tally.count_served(errand.ticket, visit.reached, now, is_late)
    @go_home(errand.guest)
  }
}

fn Crowd.go_home(edit self, guest: Guest) {
  @stages[guest] = :gone
  @gone_count += 1
}

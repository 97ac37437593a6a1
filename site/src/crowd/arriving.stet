// Guests arrive, check their coats in and sit down.
part of crowd

// A guest who has stood this long without being able to check in gives up.
const check_in_patience = 20 * ticks_per_second

// A cloakroom that's too small takes the same share of every party's coats, so that the last
// delegation fares no worse than the first.
pub fn Crowd.arrive(edit self, party: Party, room: Cloakroom, routes: Routes) {
  proved require agrees(self, room)
  claim agrees(self, room)

  capacity = stowing.capacity(room, routes)
  quickest = @quickest_check_in(room, routes)
  for guest in party.first..party.first + party.size {
    invariant agrees(self, room) and nobody_comes_back(old self, self)

    if @stages[guest] != :expected { panic("the program has each guest arrive once") }
    @arrived += 1
    if quickest is some(counter) and @admitted * @stages.size < capacity * @arrived {
      @admitted += 1
      @stages[guest] = :checking_in(Visit { counter, reached: room.now + walk_ticks })
      prove not @lines[counter].checking_in.has(guest)
      @lines[counter].checking_in.push_back(guest)
      prove has_no_repeats(@lines[counter].checking_in)
      prove counts_everyone_waiting(@lines, @stages)
    } else {
      @tally.count_kept()
      @take_seat(guest, room, routes)
    }
  }
}

// A short line is no use if the rail behind it is full, so both count. A counter is left out once
// the guests who are in line will fill all the rails that it can reach.
fn Crowd.quickest_check_in(self, room: Cloakroom, routes: Routes) -> Size? {
  open = @counters().filter(
    counter => stowing.has_room_behind(counter, @coats_coming(counter, room, routes), room, routes)
  )
  open.min_by(
    counter => @lines[counter].checking_in.size
      + percent_full(room.rails.all[room.counters[counter].rail])
  )
}

// How many guests are in line to check in, at this counter and those that share its rails.
fn Crowd.coats_coming(self, counter: Size, room: Cloakroom, routes: Routes) -> Int {
  @counters()
    .filter(other => routes.transfers[counter][room.counters[other].rail] is not none)
    .sum(other => @lines[other].checking_in.size)
}

// Each counter hangs up one coat, if there's a guest there and an empty hook.
pub fn Crowd.check_in(edit self, edit room: Cloakroom, routes: Routes) {
  proved require agrees(self, room)
  claim agrees(self, room) and takes_nothing_down(old room, room)
  claim keeps_spare_hooks(old room.rails, room.rails)

  for counter in 0..@lines.size {
    invariant agrees(self, room) and @lines.size == old @lines.size
    invariant nobody_comes_back(old self, self) and takes_nothing_down(old room, room)

    guest = @lines[counter].checking_in.first() else continue
    waited = room.now - @visit_of(guest).reached
    if waited < 0 { continue }
    if hang_up(edit room, guest, counter) {
      @tally.count_check_in()
    } else if waited >= check_in_patience {
      @tally.count_kept()
    } else {
      continue
    }

    move_up(edit @lines[counter].checking_in)
    @take_seat(guest, room, routes)
  }
}

fn hang_up(edit room: Cloakroom, guest: Guest, counter: Size) -> Bool {
  claim keeps_spare_hooks(old room.rails, room.rails)

  has_room(room.rails.all[room.counters[counter].rail]) and room.check_in(guest, counter)
}

// A guest who has already been told to go leaves instead.
fn Crowd.take_seat(edit self, guest: Guest, room: Cloakroom, routes: Routes) {
  proved require agrees_once_seated(guest, self, room)
  claim agrees(self, room) and nobody_comes_back(old self, self)

  if @is_told_to_go[guest] { @set_off(guest, room, routes) } else { @stages[guest] = :seated }
}

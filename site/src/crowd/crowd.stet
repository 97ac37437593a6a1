// The guests, and their lines at the counters.
import ../control/errand { Errand, accounts_for }
import ../control/routes { Routes }
import ../control/steering { has_room, keeps_spare_hooks, percent_full }
import ../control/stowing
import ../rules/cloakroom { Cloakroom, Guest, Ticket, has_overdue_ticket, is_next_moment }
import ./agreement {
  agrees, agrees_once_seated, counts_everyone_waiting, has_no_repeats, is_in_order, is_orderly,
  nobody_comes_back, nobody_has_pushed_in, reaches, takes_nothing_down,
}
import ./program { Party, ticks_per_second }
import ./tally { Tally, guests_at, ticks_at }

pub const walk_ticks = 5 * ticks_per_second

// A guest who has stood this long without being able to check in gives up.
const check_in_patience = 20 * ticks_per_second

// The clerks collect tickets together, in rounds, and each can hold only so many. Tickets from one
// round are the same age, so they can still be served in one sweep when they're overdue.
const round_ticks = 4 * ticks_per_second
const tickets_per_counter = 300

// `reached` is the tick at which the guest gets to the counter.
pub data Visit { counter: Size, reached: Int }

pub type Stage = expected | checking_in(Visit) | seated | collecting(Visit) | gone

// The guests who are at one counter or on their way to it, in the order that they reach it. Those
// who've handed in their tickets have left the line, and are only counted.
pub data Lines {
  checking_in: Deque<Guest> = Deque(),
  collecting: Deque<Guest> = Deque(),
  tickets_held: Int = 0,
}

// `admitted` counts the arrivals who were told that there was room for their coats.
pub type Crowd {
  pub readonly stages: List<Stage>,
  pub readonly is_told_to_go: List<Bool>,
  pub readonly lines: List<Lines> = [],
  pub readonly tally: Tally = Tally.new(),
  pub readonly gone_count: Int = 0,
  arrived: Int = 0,
  admitted: Int = 0,
}
  claim every lines in @lines { lines.tickets_held <= 300 }
  claim @is_told_to_go.size == @stages.size
  // Nobody who has been told to go is left sitting, and nobody forgets that they were told.
  claim every guest, stage in @stages { not (stage == :seated and @is_told_to_go[guest]) }
  claim every pub method {
    every guest, was_told in old @is_told_to_go {
      if was_told { @is_told_to_go[guest] }
    }
  }
  claim every pub method { nobody_comes_back(old self, self) }

pub fn Crowd.new(guests: Size) -> Crowd {
  Crowd { stages: List.filled(guests, Stage.expected), is_told_to_go: List.filled(guests, false) }
}

pub fn Crowd.open_counter(edit self) { @lines.push(Lines {}) }

pub fn Crowd.is_checking_in(self) -> Bool { @lines.any(lines => not lines.checking_in.is_empty()) }

pub fn Crowd.collecting_count(self) -> Int {
  @lines.sum(lines => lines.collecting.size + lines.tickets_held)
}

// A guest is in line from when they reach the counter to collect their coat, until a clerk takes
// their ticket.
pub fn Crowd.is_in_line(self, guest: Guest, room: Cloakroom) -> Bool {
  @stages[guest] is :collecting(visit) and visit.reached <= room.now and room.tickets[guest] is none
}

pub fn Crowd.in_line_count(self, room: Cloakroom) -> Int {
  List.filled_by(@stages.size, guest => guest).count(guest => @is_in_line(guest, room))
}

// How many guests are in line ahead of one who's in line at this counter.
pub fn Crowd.ahead_of(self, guest: Guest, counter: Size) -> Size {
  claim @lines[counter].collecting.get(result) == guest

  for ahead, other in @lines[counter].collecting {
    if other == guest { return ahead }
  }

  panic("a guest who's in line has a place in it")
}

// ## Arriving

// A cloakroom that's too small takes the same share of every party's coats, so that the last
// delegation fares no worse than the first.
pub fn Crowd.arrive(edit self, party: Party, room: Cloakroom, routes: Routes) {
  proved require agrees(self, room)
  claim agrees(self, room)

  capacity = stowing.capacity(room, routes)
  quickest = @quickest_check_in(room, routes)
  for guest in party.first..party.first + party.size {
    invariant agrees(self, room) and nobody_comes_back(old self, self)

    if @stages[guest] != :expected { panic("the program has each guest arrive once") }
    @arrived += 1
    if quickest is some(counter) and @admitted * @stages.size < capacity * @arrived {
      @admitted += 1
      @stages[guest] = :checking_in(Visit { counter, reached: room.now + walk_ticks })
      prove not @lines[counter].checking_in.has(guest)
      @lines[counter].checking_in.push_back(guest)
      prove has_no_repeats(@lines[counter].checking_in)
      prove counts_everyone_waiting(@lines, @stages)
    } else {
      @tally.count_kept()
      @take_seat(guest, room, routes)
    }
  }
}

// A short line is no use if the rail behind it is full, so both count. A counter is left out once
// the guests who are in line will fill all the rails that it can reach.
fn Crowd.quickest_check_in(self, room: Cloakroom, routes: Routes) -> Size? {
  open = @counters().filter(
    counter => stowing.has_room_behind(counter, @coats_coming(counter, room, routes), room, routes)
  )
  open.min_by(
    counter => @lines[counter].checking_in.size
      + percent_full(room.rails.all[room.counters[counter].rail])
  )
}

// How many guests are in line to check in, at this counter and those that share its rails.
fn Crowd.coats_coming(self, counter: Size, room: Cloakroom, routes: Routes) -> Int {
  @counters()
    .filter(other => routes.transfers[counter][room.counters[other].rail] is not none)
    .sum(other => @lines[other].checking_in.size)
}

fn Crowd.counters(self) -> List<Size> { List.filled_by(@lines.size, counter => counter) }

// Each counter hangs up one coat, if there's a guest there and an empty hook.
pub fn Crowd.check_in(edit self, edit room: Cloakroom, routes: Routes) {
  proved require agrees(self, room)
  claim agrees(self, room) and takes_nothing_down(old room, room)
  claim keeps_spare_hooks(old room.rails, room.rails)

  for counter in 0..@lines.size {
    invariant agrees(self, room) and @lines.size == old @lines.size
    invariant nobody_comes_back(old self, self) and takes_nothing_down(old room, room)

    guest = @lines[counter].checking_in.first() else continue
    waited = room.now - @visit_of(guest).reached
    if waited < 0 { continue }
    if hang_up(edit room, guest, counter) {
      @tally.count_check_in()
    } else if waited >= check_in_patience {
      @tally.count_kept()
    } else {
      continue
    }

    move_up(edit @lines[counter].checking_in)
    @take_seat(guest, room, routes)
  }
}

fn hang_up(edit room: Cloakroom, guest: Guest, counter: Size) -> Bool {
  claim keeps_spare_hooks(old room.rails, room.rails)

  has_room(room.rails.all[room.counters[counter].rail]) and room.check_in(guest, counter)
}

// A guest who has already been told to go leaves instead.
fn Crowd.take_seat(edit self, guest: Guest, room: Cloakroom, routes: Routes) {
  proved require agrees_once_seated(guest, self, room)
  claim agrees(self, room) and nobody_comes_back(old self, self)

  if @is_told_to_go[guest] { @set_off(guest, room, routes) } else { @stages[guest] = :seated }
}

// The first guest leaves the line, and everyone else keeps their order.
fn move_up(edit line: Deque<Guest>) {
  proved require line.size > 0 and has_no_repeats(line)
  claim line.size == old line.size - 1
    and every at in 0..line.size { line[at] == (old line)[at + 1] }
  claim has_no_repeats(line)
  claim every guest in line { (old line).has(guest) and guest != (old line)[0] }
  claim every guest in old line { guest == (old line)[0] or line.has(guest) }

  line.pop_front()
}

fn Crowd.visit_of(self, guest: Guest) -> Visit {
  match @stages[guest] {
    :checking_in(visit) | :collecting(visit) => visit
    else => panic("a guest who's in a line is visiting a counter")
  }
}

// ## Leaving

// A guest who hasn't yet sat down goes as soon as they would have.
pub fn Crowd.leave(edit self, guest: Guest, room: Cloakroom, routes: Routes) {
  proved require agrees(self, room)
  claim agrees(self, room) and @is_told_to_go[guest]

  if @stages[guest] == :seated { @set_off(guest, room, routes) }
  @is_told_to_go[guest] = true
}

fn Crowd.set_off(edit self, guest: Guest, room: Cloakroom, routes: Routes) {
  proved require agrees_once_seated(guest, self, room)
  claim agrees(self, room) and @stages[guest] is :collecting(_) | :gone
  claim every other, stage in old @stages { other == guest or @stages[other] == stage }

  hook = room.rails.places[guest] else return @go_home(guest)
  counter = @best_counter(hook.rail, routes)
  @stages[guest] = :collecting(Visit { counter, reached: room.now + walk_ticks })
  prove not @lines[counter].collecting.has(guest)
  @lines[counter].collecting.push_back(guest)
  prove counts_everyone_waiting(@lines, @stages)
  prove every index, lines in @lines { is_orderly(lines, index, @stages) }
  prove every lines in @lines { is_in_order(lines.collecting, @stages, room.now) }
  prove nobody_has_pushed_in(self, room)
}

// The signs send a guest to the counter that's nearest their coat, unless its line is far longer.
fn Crowd.best_counter(self, rail: Size, routes: Routes) -> Size {
  best = @counters()
    .filter_map(counter => {
      transfers = try routes.transfers[counter][rail]
      lines = @lines[counter]
      (transfers * tickets_per_counter + lines.collecting.size + lines.tickets_held, counter)
    })
    .min()
  best?.1 else panic("a coat can go back the way that it came")
}

// No ticket is overdue, and none is less than four seconds old.
spec fn is_round_due(room: Cloakroom) -> Bool {
  not has_overdue_ticket(room) and every held in room.tickets {
    if held is some(ticket) { room.now - ticket.since >= 4 * ticks_per_second }
  }
}

spec fn is_round_over(lines: Lines, stages: [Stage], now: Int) -> Bool {
  lines.tickets_held == 300
    or if lines.collecting.first() is some(guest) {
      stages.get(guest) is some(:collecting(visit)) and visit.reached > now
    }
}

spec fn takes_tickets_from_those_present(
  crowd: Crowd,
  before: Cloakroom,
  after: Cloakroom,
) -> Bool {
  after.now == before.now
    and after.tickets.size == before.tickets.size
    and every guest, held in after.tickets {
      if held != before.tickets[guest] {
        crowd.stages.get(guest) is some(:collecting(visit))
          and visit.reached <= before.now
          and before.rails.places[guest] is some(hook)
          and held == Ticket { counter: visit.counter, since: before.now, hung_on: hook.rail }
      }
    }
}

// Clerks take no new tickets while one is overdue. Otherwise the new ones would go overdue in their
// turn, and the hall would never catch up.
pub fn Crowd.hand_in_tickets(edit self, edit room: Cloakroom) {
  proved require agrees(self, room)
  claim agrees(self, room)
  claim @stages == old @stages and room.rails == old room.rails

  // A round's tickets are all the same age, and come from guests who have got to their counters.
  claim takes_tickets_from_those_present(old self, old room, room)

  // When a round is due, a clerk only stops at 300 tickets, or when there's nobody at the counter.
  claim if is_round_due(old room) {
    every lines in @lines { is_round_over(lines, @stages, room.now) }
  } else {
    room.tickets == old room.tickets
  }

  if room.most_overdue() is not none { return }
  if room.waiting.last() is some(newest) and room.tickets[newest] is some(ticket) {
    if room.now - ticket.since < round_ticks { return }
  }

  for counter in 0..@lines.size {
    // What holds after each ticket holds after each counter.
    invariant agrees(self, room) and @lines.size == old @lines.size
    invariant takes_tickets_from_those_present(old self, old room, room)
    invariant every done in 0..counter { is_round_over(@lines[done], @stages, room.now) }

    while @lines[counter].tickets_held < tickets_per_counter {
      invariant agrees(self, room) and @lines.size == old @lines.size
      invariant takes_tickets_from_those_present(old self, old room, room)
      invariant every done in 0..counter { is_round_over(@lines[done], @stages, room.now) }

      guest = @lines[counter].collecting.first() else break
      if @visit_of(guest).reached > room.now { break }
      prove every other in @lines[counter].collecting {
        reaches(guest, @stages) <= reaches(other, @stages)
      }

      if not room.ask(guest, counter) { panic("a guest in this line has a coat, and hasn't asked") }
      move_up(edit @lines[counter].collecting)
      @lines[counter].tickets_held += 1
      prove is_in_order(@lines[counter].collecting, @stages, room.now)
      prove nobody_has_pushed_in(self, room)
    }
  }
}

// The guests who were served in the tick that has just ended go home.
pub fn Crowd.take_coats(
  edit self,
  served: [Errand],
  before: ProofOnly<Cloakroom>,
  room: Cloakroom,
) {
  proved require agrees(self, before)
  proved require is_next_moment(before, room) and accounts_for(served, before, room)
  claim agrees(self, room)
  claim every guest, stage in old @stages {
    @stages[guest] == if served.any(errand => errand.guest == guest) { Stage.gone } else { stage }
  }

  claim @tally.overdue == old @tally.overdue + served.count(errand => was_overdue(errand, before))
  claim @tally.long_waits
    == old @tally.long_waits + served.count(errand => waited_long(errand, old @stages, before))

  // Each counts at the loop that their ticket names, and at the counter that served them.
  claim has_counted(served, old @tally, @tally, old @stages, before.now)

  now = room.now - 1
  for at, errand in served {
    // Each count has gone up by its share of those who've been served so far.
    invariant @tally.overdue
      == old @tally.overdue + served[..at].count(it => was_overdue(it, before))
    invariant @tally.long_waits
      == old @tally.long_waits + served[..at].count(it => waited_long(it, old @stages, before))
    invariant has_counted(served[..at], old @tally, @tally, old @stages, before.now)
    invariant @gone_count == @stages.count(stage => stage == :gone)
    invariant counts_everyone_waiting(@lines, @stages)

    invariant every counter, lines in old @lines {
      @lines[counter].tickets_held
        == lines.tickets_held - served[..at].count(it => it.ticket.counter == counter)
    }

    invariant every guest, stage in old @stages {
      @stages[guest] == if served[..at].any(it => it.guest == guest) { Stage.gone } else { stage }
    }

    visit = @visit_of(errand.guest)
    @lines[visit.counter].tickets_held -= 1
    @tally.count_served(
      errand.ticket,
      visit.reached,
      now,
      now - errand.ticket.since >= room.patience,
    )
    @go_home(errand.guest)
  }
}

// Time in line runs from reaching the counter until the ticket is taken, and fetch time from then.
spec fn has_counted(
  served: [Errand],
  before: Tally,
  after: Tally,
  stages: [Stage],
  now: Int,
) -> Bool {
  every place: Size {
    guests_at(place, after.loops)
        == guests_at(place, before.loops) + served.count(it => it.ticket.hung_on == place)
      and ticks_at(place, after.loops)
        == ticks_at(place, before.loops)
          + served.sum(it => if it.ticket.hung_on == place { now - it.ticket.since } else { 0 })
      and guests_at(place, after.counters)
        == guests_at(place, before.counters) + served.count(it => it.ticket.counter == place)
      and ticks_at(place, after.counters)
        == ticks_at(place, before.counters) + served.sum(it => if it.ticket.counter == place {
          it.ticket.since - reaches(it.guest, stages)
        } else {
          0
        })
  }
}

spec fn was_overdue(errand: Errand, room: Cloakroom) -> Bool {
  room.now - errand.ticket.since >= room.patience
}

spec fn waited_long(errand: Errand, stages: [Stage], room: Cloakroom) -> Bool {
  room.now - reaches(errand.guest, stages) >= 30 * ticks_per_second
}

fn Crowd.go_home(edit self, guest: Guest) {
  @stages[guest] = :gone
  @gone_count += 1
}

// Bringing coats to the guests who've asked for them. A rail serves its requests in sweeps, in the
// order that they come round, until one is overdue. It then goes straight for that one.
import ../rules/cloakroom { Cloakroom, Guest, Ticket }
import ../rules/rails { Hook, Station }
import ./routes { Routes }
import ./steering { Order, Orders, bring_nearest, has_room }
import ./sweep { Stop, Sweep }

// A coat that has been asked for.
pub data Errand { guest: Guest, ticket: Ticket, hook: Hook }

pub fn errand_for(guest: Guest, room: Cloakroom) -> Errand? {
  Errand { guest, ticket: try room.tickets[guest], hook: try room.rails.places[guest] }
}

// True if this crossing would take the coat nearer to its counter, and the next rail has room.
fn Errand.can_use(self, crossing: Size, room: Cloakroom, routes: Routes) -> Bool {
  next = room.rails.crossings[crossing].to.rail
  routes.leads_toward(@ticket.counter, @hook.rail, next)
    and (has_room(room.rails.all[next]) or room.waiting[0] == @guest)
}

// How far the coat is from its next transfer, or from its counter if that's on this rail. It's none
// while every rail that the coat could go on to is full.
pub fn Errand.stop(self, room: Cloakroom, routes: Routes) -> Stop? {
  counter = room.counters[@ticket.counter]
  if counter.rail == @hook.rail { return @stop_at(counter.position, room) }

  var nearest: Stop? = none
  for exit in routes.exits[@hook.rail] {
    if not @can_use(exit, room, routes) { continue }
    stop = @stop_at(room.rails.crossings[exit].from.position, room)
    other = nearest else stop
    nearest = Stop { ahead: min(stop.ahead, other.ahead), behind: min(stop.behind, other.behind) }
  }

  nearest
}

fn Errand.stop_at(self, position: Size, room: Cloakroom) -> Stop {
  rail = room.rails.all[@hook.rail]
  ahead = rail.wrap(position - rail.position_of(@hook.number))
  Stop { ahead, behind: rail.wrap(-ahead) }
}

// The errand of the coat that's at this crossing, if it should cross here.
fn errand_at(crossing: Size, room: Cloakroom, routes: Routes) -> Errand? {
  errand = try errand_for(try room.rails.coat_at(room.rails.crossings[crossing].from), room)
  if errand.can_use(crossing, room, routes) { errand } else { none }
}

// Passes on every wanted coat that's lined up, and returns the errands that are done.
pub fn hand_on(edit room: Cloakroom, routes: Routes) -> List<Errand> {
  for crossing in 0..room.rails.crossings.size {
    if errand_at(crossing, room, routes) is not none { _ = room.cross(crossing) }
  }

  var served = List<Errand>()
  for counter in 0..room.counters.size {
    owner = room.rails.coat_at(room.counters[counter]) else continue
    errand = errand_for(owner, room) else continue
    if room.hand_back(owner) is not none { served.push(errand) }
  }

  served
}

// Orders the rails that have wanted coats, and plans a new sweep for each that has finished one.
pub fn steer(edit orders: Orders, edit sweeps: List<Sweep>, room: Cloakroom, routes: Routes) {
  plan_sweeps(edit sweeps, room, routes)
  for errand in most_overdue_by_rail(room, routes) { hurry(errand, edit orders, room, routes) }

  for (errand, far_end) in stuck_at_transfers(room, routes) {
    if not orders.is_free(errand.hook.rail) { continue }
    orders.give(errand.hook.rail, :hold)

    // A rail that's on a sweep of its own will bring an empty hook by soon enough.
    order = follow(sweeps[far_end.rail]) else bring_empty_hook(far_end, room)
    orders.give(far_end.rail, order)
  }

  for rail, planned in sweeps {
    if follow(planned) is some(order) { orders.give(rail, order) }
  }
}

fn follow(planned: Sweep) -> Order? { :turn(try planned.direction()) }

fn bring_empty_hook(station: Station, room: Cloakroom) -> Order {
  bring_nearest(room.rails.all[station.rail], station.position, load => load is none) else :hold
}

// Each rail's oldest overdue errand, or the nearest of those that tie. The oldest comes first.
fn most_overdue_by_rail(room: Cloakroom, routes: Routes) -> List<Errand> {
  var chosen = Map<Size, (Errand, Int)>()
  for guest in room.waiting {
    errand = errand_for(guest, room) else panic("a waiting guest has a ticket and a coat")
    if not room.is_overdue(errand.ticket) { break }
    stop = errand.stop(room, routes) else continue
    distance = min(stop.ahead, stop.behind)
    if chosen.get(errand.hook.rail) is some((rival, rival_distance)) {
      if rival.ticket.since < errand.ticket.since or rival_distance <= distance { continue }
    }

    chosen[errand.hook.rail] = (errand, distance)
  }

  chosen.map((_, choice) => choice.0)
}

// The wanted coats that are facing a full hook, and where that hook is. Those that are nearest to
// their counters come first, so that a rail passes its coats on before it takes more.
fn stuck_at_transfers(room: Cloakroom, routes: Routes) -> List<(Errand, Station)> {
  var stuck = List<(Errand, Station)>()
  for index, crossing in room.rails.crossings {
    if errand_at(index, room, routes) is some(errand) { stuck.push((errand, crossing.to)) }
  }

  stuck.sorted_by(((errand, _)) => routes.transfers[errand.ticket.counter][errand.hook.rail] else 0)
}

// Turns a coat straight toward its way out. Once it's there, the next rail brings an empty hook.
fn hurry(errand: Errand, edit orders: Orders, room: Cloakroom, routes: Routes) {
  rail = errand.hook.rail
  if not orders.is_free(rail) { return }
  stop = errand.stop(room, routes) else return
  if stop.ahead > 0 {
    orders.give(rail, :turn(if stop.ahead <= stop.behind { :forward } else { :backward }))
    return
  }

  orders.give(rail, :hold)
  exit = routes.exits[rail].first_where(crossing => errand_at(crossing, room, routes) == errand)
  far_end = room.rails.crossings[exit else return].to
  orders.give(far_end.rail, bring_empty_hook(far_end, room))
}

fn plan_sweeps(edit sweeps: List<Sweep>, room: Cloakroom, routes: Routes) {
  var stops = Map<Size, List<Stop>>()
  for guest in room.waiting {
    hook = room.rails.places[guest] else panic("a waiting guest has a coat")
    if sweeps[hook.rail].direction() is not none { continue }
    if errand_for(guest, room)?.stop(room, routes) is some(stop) {
      stops.get_or_insert(hook.rail, []).push(stop)
    }
  }

  for rail, wanted in stops { sweeps[rail] = sweep.shortest(wanted) }
}

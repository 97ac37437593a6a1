// Bringing coats to the guests who've asked for them. A rail works in hauls: it sweeps all the
// coats that want one exit past it, in the order that they come round, while the next rail holds
// out empty hooks. Once a request is overdue, the rails that it needs drop whatever they're doing.
import ../rules/cloakroom { Cloakroom }
import ./errand { Errand, Exit }
import ./routes { Routes }
import ./steering { Order, Orders, bring_nearest }
import ./sweep { Stop, Sweep }

const ticks_between_plans = 20

// `since` is when the oldest of its requests was made, and `transfers_left` is how many more that
// coat needs.
pub data Haul { exit: Exit, sweep: Sweep, since: Int, transfers_left: Int, is_overdue: Bool }

// Passes on every wanted coat that's lined up, and returns the errands that are done.
pub fn hand_on(edit room: Cloakroom, routes: Routes) -> List<Errand> {
  for index in 0..room.rails.crossings.size {
    if Errand.at(:crossing(index), room, routes) is not none { _ = room.cross(index) }
  }

  var served = List<Errand>()
  for index in 0..room.counters.size {
    errand = Errand.at(:counter(index), room, routes) else continue
    if room.hand_back(errand.guest) is not none { served.push(errand) }
  }

  served
}

pub fn steer(edit hauls: List<Haul>, edit orders: Orders, room: Cloakroom, routes: Routes) {
  is_stale = hauls.is_empty() or hauls.any(haul => haul.is_finished(room, routes))
  if is_stale or room.now % ticks_between_plans == 0 { hauls = choose_hauls(hauls, room, routes) }

  for edit haul in hauls {
    orders.give(haul.exit.station(room).rail, haul.advance(room, routes))
    if haul.exit is :crossing(index) {
      far_end = room.rails.crossings[index].to
      order = bring_nearest(room.rails.all[far_end.rail], far_end.position, load => load is none)
      orders.give(far_end.rail, order else :hold)
    }
  }
}

// The sweep pauses while a coat is waiting at the exit for an empty hook.
fn Haul.advance(edit self, room: Cloakroom, routes: Routes) -> Order {
  if Errand.at(@exit, room, routes) is not none { return :hold }
  direction = @sweep.direction() else return :hold
  @sweep = @sweep.after(direction)
  :turn(direction)
}

fn Haul.is_finished(self, room: Cloakroom, routes: Routes) -> Bool {
  @sweep.direction() is none and Errand.at(@exit, room, routes) is none
}

fn Haul.rails(self, room: Cloakroom) -> List<Size> {
  match @exit {
    :counter(index) => [room.counters[index].rail]
    :crossing(index) => [room.rails.crossings[index].from.rail, room.rails.crossings[index].to.rail]
  }
}

// A rail can take part in one haul at a time. Overdue hauls come first, oldest first. Next come
// those that are under way, or a rail would run back and forth with one coat at a time.
fn choose_hauls(under_way: [Haul], room: Cloakroom, routes: Routes) -> List<Haul> {
  ranked = possible_hauls(room, routes).sorted_by(
    haul => (
      if haul.is_overdue { haul.since } else { room.now },
      not under_way.any(other => other.exit == haul.exit),
      haul.transfers_left,
      haul.sweep.steps(),
    )
  )

  var chosen = List<Haul>(), is_taken = List.filled(room.rails.all.size, false)
  for haul in ranked {
    rails = haul.rails(room)
    if rails.any(rail => is_taken[rail]) { continue }
    for rail in rails { is_taken[rail] = true }
    chosen.push(haul)
  }

  chosen
}

// A haul for each exit that some coat could use. If the oldest of those is overdue, the sweep
// leaves out all the newer ones.
fn possible_hauls(room: Cloakroom, routes: Routes) -> List<Haul> {
  var wanted = Map<Exit, (Errand, List<Stop>)>()
  for guest in room.waiting {
    errand = Errand.of(guest, room) else panic("a waiting guest has a ticket and a coat")
    for exit in errand.exits(room, routes) {
      edit entry = wanted.get_or_insert(exit, (errand, []))
      oldest = entry.0.ticket
      if errand.ticket.since == oldest.since or not room.is_overdue(oldest) {
        entry.1.push(errand.stop_at(exit, room))
      }
    }
  }

  wanted.map((exit, (oldest, stops)) => Haul {
    exit,
    sweep: sweep.shortest(stops),
    since: oldest.ticket.since,
    transfers_left: routes.transfers[oldest.ticket.counter][oldest.hook.rail] else 0,
    is_overdue: room.is_overdue(oldest.ticket),
  })
}

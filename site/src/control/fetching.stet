// Bringing coats to the guests who've asked for them. A rail works in hauls: it sweeps all the
// coats that want one exit past it, in the order that they come round. Once a request is overdue,
// the rails that it needs drop whatever they're doing.
import ../rules/cloakroom { Cloakroom, is_same_moment }
import ./errand { Errand, Exit, accounts_for }
import ./hurrying { Dash }
import ./routes { Routes }
import ./steering { Order, Orders, bring_empty_hook }
import ./sweep { Stop, Sweep }

const ticks_between_plans = 20

// `since` is when the oldest of its requests was made, and `transfers_left` is how many more that
// coat needs.
pub data Haul {
  rail: Size,
  exit: Exit,
  sweep: Sweep,
  since: Int,
  transfers_left: Int,
  is_overdue: Bool,
}

// Passes on every wanted coat that's lined up, and returns the errands that are done.
pub fn hand_on(edit room: Cloakroom, routes: Routes) -> List<Errand> {
  claim is_same_moment(old room, room) and accounts_for(result, old room, room)

  dash = Dash.of(room, routes)
  for index in 0..room.rails.crossings.size {
    errand = Errand.at(:crossing(index), room, routes) else continue
    next = room.rails.crossings[index].to.rail
    if dash is some(hurried) and hurried.keeps_off(errand, next, room) { continue }
    _ = room.cross(index)
  }

  var served = List<Errand>()
  for index in 0..room.counters.size {
    errand = Errand.at(:counter(index), room, routes) else continue
    if room.hand_back(errand.guest) is not none { served.push(errand) }
  }

  served
}

pub fn steer(edit hauls: List<Haul>, edit orders: Orders, room: Cloakroom, routes: Routes) {
  is_stale = hauls.is_empty() or hauls.any(haul => haul.is_finished(room, routes))
  if is_stale or room.now % ticks_between_plans == 0 { hauls = choose_hauls(hauls, room, routes) }

  // A hurried coat can't be served before an older one that's overdue, so it would wait forever if
  // it took that coat's rails.
  if Dash.of(room, routes) is some(dash) {
    for haul in hauls {
      if haul.is_overdue and haul.since < dash.errand.ticket.since {
        haul.give_orders(edit orders, hauls, room, routes)
      }
    }

    dash.give_orders(edit orders, room)
  }

  for haul in hauls { haul.give_orders(edit orders, hauls, room, routes) }

  for edit haul in hauls {
    if orders.by_rail[haul.rail] is some(:turn(direction)) {
      haul.sweep = haul.sweep.after(direction)
    }
  }
}

fn Haul.give_orders(self, edit orders: Orders, hauls: [Haul], room: Cloakroom, routes: Routes) {
  if not orders.is_free(@rail) { return }
  is_stuck = @is_stuck(room, routes)
  orders.give(@rail, if is_stuck { :hold } else { @onward() else :hold })
  :crossing(index) = @exit else return

  // The next rail holds out an empty hook, unless it has a haul of its own. That will bring one by
  // soon enough, as long as it doesn't stop to wait too.
  far_end = room.rails.crossings[index].to
  own_haul = if @is_overdue { none } else { hauls.first_where(haul => haul.rail == far_end.rail) }
  if own_haul is none or is_stuck {
    orders.give(far_end.rail, own_haul?.onward() else bring_empty_hook(far_end, room))
  }
}

fn Haul.onward(self) -> Order? { :turn(try @sweep.direction()) }

// True if a coat is waiting at the exit for an empty hook.
fn Haul.is_stuck(self, room: Cloakroom, routes: Routes) -> Bool {
  Errand.at(@exit, room, routes) is not none
}

fn Haul.is_finished(self, room: Cloakroom, routes: Routes) -> Bool {
  @onward() is none and not @is_stuck(room, routes)
}

// The rails that a haul has to itself. An overdue one commands the next rail too.
fn Haul.rails(self, room: Cloakroom) -> List<Size> {
  if @is_overdue and @exit is :crossing(index) {
    return [@rail, room.rails.crossings[index].to.rail]
  }

  [@rail]
}

// The oldest overdue hauls rank first, and all that aren't overdue rank the same.
fn Haul.urgency(self, now: Int) -> Int {
  if @is_overdue { @since } else { now }
}

// A haul that's under way is finished before another begins, or its rail would dither between
// exits. In the result, those nearest their counters come first, so that a rail passes its own
// coats on before it makes way for more.
fn choose_hauls(under_way: [Haul], room: Cloakroom, routes: Routes) -> List<Haul> {
  ranked = possible_hauls(room, routes).sorted_by(
    haul => (
      haul.urgency(room.now),
      not under_way.any(other => other.exit == haul.exit),
      haul.transfers_left,
      haul.sweep.steps(),
    )
  )

  var chosen = List<Haul>(), is_taken = List.filled(room.rails.all.size, false)
  for haul in ranked {
    rails = haul.rails(room)
    if rails.any(rail => is_taken[rail]) { continue }
    for rail in rails { is_taken[rail] = true }
    chosen.push(haul)
  }

  chosen.sorted_by(haul => (haul.urgency(room.now), haul.transfers_left))
}

// A haul for each exit that some coat could use. If the oldest of those is overdue, the sweep
// leaves out all the newer ones.
fn possible_hauls(room: Cloakroom, routes: Routes) -> List<Haul> {
  var wanted = Map<Exit, (Errand, List<Stop>)>()
  for guest in room.waiting {
    errand = Errand.of(guest, room) else panic("a waiting guest has a ticket and a coat")
    for exit in errand.exits(room, routes) {
      edit entry = wanted.get_or_insert(exit, (errand, []))
      oldest = entry.0.ticket
      if errand.ticket.since == oldest.since or not room.is_overdue(oldest) {
        entry.1.push(errand.stop_at(exit, room))
      }
    }
  }

  wanted.map((exit, (oldest, stops)) => Haul {
    rail: oldest.hook.rail,
    exit,
    sweep: sweep.shortest(stops),
    since: oldest.ticket.since,
    transfers_left: routes.transfers[oldest.ticket.counter][oldest.hook.rail] else 0,
    is_overdue: room.is_overdue(oldest.ticket),
  })
}

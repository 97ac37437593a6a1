// A coat that has been asked for, and the ways that it can get nearer to its counter.
import ../rules/cloakroom { Cloakroom, Guest, Ticket, tickets_at }
import ../rules/rails { Hook, Rail, Station }
import ./routes { Routes }
import ./steering { has_room }
import ./sweep { Stop }

pub data Errand { guest: Guest, ticket: Ticket, hook: Hook }

// These errands, each listed once, are just those whose guests have been handed their coats. No
// other coat or ticket has changed hands.
pub spec fn accounts_for(served: [Errand], before: Cloakroom, after: Cloakroom) -> Bool {
  after.tickets.size == before.tickets.size
    and every index, errand in served {
      errand.guest < before.tickets.size
        and before.tickets[errand.guest] == errand.ticket
        and after.rails.places[errand.guest] is none
        and every earlier in 0..index { served[earlier].guest != errand.guest }
    }
    and every counter in 0..before.counters.size {
      tickets_at(counter, before)
        == tickets_at(counter, after) + served.count(errand => errand.ticket.counter == counter)
    }
    and every guest, ticket in before.tickets {
      if not served.any(errand => errand.guest == guest) {
        after.tickets[guest] == ticket
          and (after.rails.places[guest] is none) == (before.rails.places[guest] is none)
      }
    }
}

// A way for a coat to leave its rail.
pub type Exit = counter(Size) | crossing(Size)

pub fn Exit.station(self, room: Cloakroom) -> Station {
  match self {
    :counter(index) => room.counters[index]
    :crossing(index) => room.rails.crossings[index].from
  }
}

pub fn Errand.of(guest: Guest, room: Cloakroom) -> Errand? {
  Errand { guest, ticket: try room.tickets[guest], hook: try room.rails.places[guest] }
}

// The errand whose coat is lined up with this exit, if it should leave by it.
pub fn Errand.at(exit: Exit, room: Cloakroom, routes: Routes) -> Errand? {
  errand = try Errand.of(try room.rails.coat_at(exit.station(room)), room)
  if errand.can_use(exit, room, routes) { errand } else { none }
}

// The exits that the coat could use now.
pub fn Errand.exits(self, room: Cloakroom, routes: Routes) -> List<Exit> {
  var exits: List<Exit> = routes.exits[@hook.rail].map(index => Exit.crossing(index))
  exits.push(:counter(@ticket.counter))
  exits.retain(exit => @can_use(exit, room, routes))
  exits
}

fn Errand.can_use(self, exit: Exit, room: Cloakroom, routes: Routes) -> Bool {
  match exit {
    :counter(index) => {
      index == @ticket.counter
        and room.counters[index].rail == @hook.rail
        and not room.must_give_way(@ticket)
    }
    :crossing(index) => {
      next = room.rails.crossings[index].to.rail
      routes.leads_toward(@ticket.counter, @hook.rail, next)
        and @fits_on(room.rails.all[next], room)
    }
  }
}

// The last few hooks of a rail are kept for the oldest requests. Newer ones would otherwise fill
// the way to the counter, and then have to wait there for the very coats that they're blocking.
// A hurried coat may have any of those hooks but the very last.
fn Errand.fits_on(self, rail: Rail, room: Cloakroom) -> Bool {
  claim if result and @guest != room.waiting[0] { rail.room() > 1 }

  oldest = room.waiting[0]
  if @guest == oldest { return true }
  is_as_old = room.tickets[oldest]?.since == @ticket.since
  has_room(rail) and (is_as_old or room.hurried == @guest or rail.room() * 8 > rail.size())
}

// How far the coat's rail has to turn, each way, to bring it to this exit.
pub fn Errand.stop_at(self, exit: Exit, room: Cloakroom) -> Stop {
  spec size = room.rails.all[@hook.rail].size()
  spec gap = exit.station(room).position - room.rails.all[@hook.rail].position_of(@hook.number)
  claim result.ahead == gap.floor_mod(size) and result.behind == (-gap).floor_mod(size)

  rail = room.rails.all[@hook.rail]
  ahead = rail.wrap(exit.station(room).position - rail.position_of(@hook.number))
  Stop { ahead, behind: rail.wrap(-ahead) }
}

// The same for whichever exit is nearest, or none while the coat has to stay on its rail.
pub fn Errand.nearest_stop(self, room: Cloakroom, routes: Routes) -> Stop? {
  @exits(room, routes).map(exit => @stop_at(exit, room)).min_by(stop => stop.distance())
}

// Bringing the hurried coat straight to its counter, once its ticket has been taken.
import ../rules/cloakroom { Cloakroom }
import ./errand { Errand, Exit }
import ./routes { Routes }
import ./steering { Orders, bring, bring_empty_hook }

// The hurried coat, and the exit that it's making for.
pub data Dash { errand: Errand, exit: Exit }

// There's none while the coat has no room on any next rail. Its rails can only make some by going
// on with their usual work.
pub fn Dash.of(room: Cloakroom, routes: Routes) -> Dash? {
  claim if result is some(dash) {
    room.hurried == dash.errand.guest and room.tickets[dash.errand.guest] is not none
  }

  errand = try Errand.of(try room.hurried, room)

  // It's brought to the counter even if it will have to wait there for an overdue ticket.
  counter = errand.ticket.counter
  if room.counters[counter].rail == errand.hook.rail {
    return Dash { errand, exit: :counter(counter) }
  }

  exits = errand.exits(room, routes)
  Dash { errand, exit: try exits.min_by(exit => errand.stop_at(exit, room).distance()) }
}

pub fn Dash.give_orders(self, edit orders: Orders, room: Cloakroom) {
  hook = @errand.hook
  if not orders.is_free(hook.rail) { return }
  orders.give(
    hook.rail,
    bring(room.rails.all[hook.rail], hook.number, @exit.station(room).position),
  )
  :crossing(index) = @exit else return
  far_end = room.rails.crossings[index].to
  orders.give(far_end.rail, bring_empty_hook(far_end, room))
}

// True if another coat has to keep off this rail, or it would take the hook that's being held out.
// Nothing is kept from an overdue haul, which may have to pass a newer coat on to get by.
pub fn Dash.keeps_off(self, other: Errand, rail: Size, room: Cloakroom) -> Bool {
  @exit is :crossing(index)
    and room.rails.crossings[index].to.rail == rail
    and other.guest != @errand.guest
    and not room.must_give_way(@errand.ticket)
}

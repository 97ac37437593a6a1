// Making room at the counters while guests check in. Every rail keeps turning, and new coats are
// passed back from rail to rail, so the farthest fill first.
import ../rules/cloakroom { Cloakroom, holds_the_same, is_same_moment }
import ./routes { Routes }
import ./steering { Orders, keeps_spare_hooks, has_room, percent_full }

// A rail that's any fuller than this is slow to take a coat from its neighbors.
pub const comfortable_percent = 66

// How many coats the rails that can be reached from a counter hold in comfort.
pub fn capacity(room: Cloakroom, routes: Routes) -> Int {
  var hooks = 0
  for index, rail in room.rails.all {
    if routes.depths[index] is not none { hooks += rail.size() }
  }

  hooks * comfortable_percent / 100
}

// True if the rails that can be reached from this counter would still have room in comfort, with
// this many more coats on them.
pub fn has_room_behind(counter: Size, coming: Int, room: Cloakroom, routes: Routes) -> Bool {
  var hooks = 0, coats = coming
  for index, rail in room.rails.all {
    if routes.transfers[counter][index] is none { continue }
    hooks += rail.size()
    coats += rail.coat_count
  }

  coats * 100 < hooks * comfortable_percent
}

pub fn pass_back(edit room: Cloakroom, routes: Routes) {
  claim is_same_moment(old room, room) and holds_the_same(old room, room)
  claim keeps_spare_hooks(old room.rails, room.rails)

  for index in 0..room.rails.crossings.size {
    crossing = room.rails.crossings[index]
    coat = room.rails.coat_at(crossing.from) else continue
    if room.tickets[coat] is none
        and should_pass(crossing.from.rail, crossing.to.rail, room, routes) {
      _ = room.cross(index)
    }
  }
}

fn should_pass(from: Size, to: Size, room: Cloakroom, routes: Routes) -> Bool {
  if not has_room(room.rails.all[to]) { return false }
  (here, there) = (percent_full(room.rails.all[from]), percent_full(room.rails.all[to]))
  is_deeper = (routes.depths[to] else 0) > (routes.depths[from] else 0)
  (is_deeper and there < comfortable_percent) or (here > comfortable_percent and there < here - 2)
}

// Neighbors turn opposite ways. Each rail also pauses now and then, at its own interval, since two
// rails of one size would otherwise line up the same pairs of hooks on every lap.
pub fn keep_turning(edit orders: Orders, room: Cloakroom, routes: Routes) {
  for rail, known_depth in routes.depths {
    depth = known_depth else continue
    if room.now % (20 + rail % 7) != 0 {
      orders.give(rail, :turn(if depth % 2 == 0 { :forward } else { :backward }))
    }
  }
}

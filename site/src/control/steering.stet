// What each rail is told to do in one tick, and the sums that help to decide it.
import ../rules/cloakroom { Cloakroom }
import ../rules/rails { Coat, Direction, Rail, Rails, Station }

pub type Order = hold | turn(Direction)

// The most pressing work gives its orders first, and a rail keeps the first that it's given.
pub type Orders { pub readonly by_rail: List<Order?> }

pub fn Orders.new(rail_count: Size) -> Orders { Orders { by_rail: List.filled(rail_count, none) } }

pub fn Orders.is_free(self, rail: Size) -> Bool { @by_rail[rail] is none }

pub fn Orders.give(edit self, rail: Size, order: Order) {
  if @is_free(rail) { @by_rail[rail] = order }
}

// Every rail keeps one hook empty, which only the oldest request may use. So a full rail can never
// stand between that coat and its counter.
pub fn has_room(rail: Rail) -> Bool { rail.room() > 1 }

// No rail's last empty hook has been filled.
pub spec fn keeps_spare_hooks(before: Rails, after: Rails) -> Bool {
  after.all.size == before.all.size and every index, rail in before.all {
    if rail.room() > 0 { after.all[index].room() > 0 }
  }
}

pub fn percent_full(rail: Rail) -> Int { rail.coat_count * 100 / rail.size() }

spec fn hooks_between(one: Int, other: Int, rail: Rail) -> Int {
  min((one - other).abs(), rail.size() - (one - other).abs())
}

// The order that brings a hook to a position by the shorter way round.
pub fn bring(rail: Rail, hook: Size, position: Size) -> Order {
  require hook < rail.size() and position < rail.size()
  spec at = rail.position_of(hook)
  claim match result {
    :hold => at == position
    :turn(direction) => hooks_between(rail.wrap(at + direction.step), position, rail)
      == hooks_between(at, position, rail) - 1
  }

  ahead = rail.wrap(position - rail.position_of(hook))
  if ahead == 0 { return :hold }
  :turn(if ahead * 2 <= rail.size() { :forward } else { :backward })
}

// The same for the nearest hook whose load passes the test, or none if there isn't one.
pub fn bring_nearest(rail: Rail, position: Size, is_wanted: fn(Coat?) -> Bool) -> Order? {
  here = rail.hook_at(position)
  for distance in 0..=rail.size() / 2 {
    for direction in Direction.all {
      hook = rail.wrap(here - distance * direction.step)
      if is_wanted(rail.hooks[hook]) { return bring(rail, hook, position) }
    }
  }

  none
}

pub fn bring_empty_hook(station: Station, room: Cloakroom) -> Order {
  bring_nearest(room.rails.all[station.rail], station.position, load => load is none) else :hold
}

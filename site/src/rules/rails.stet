// The overhead rails and the coats on them. Each rail is a closed loop of hooks that turns as a
// whole. Other modules can only change the rails through these methods, so the claims here hold
// whatever a controller tries.
import json { Json }

// A coat has the same number as the guest who owns it.
pub type Coat = Size

// One of the hooks that ride round a rail.
pub data Hook { rail: Size, number: Size }

// A fixed place beside a rail, which the hooks pass as it turns. A rail has as many positions as it
// has hooks.
pub data Station { rail: Size, position: Size }
pub Station is Json

// One direction of a transfer point.
pub data Crossing { from: Station, to: Station }

pub table Direction | step: Int {
  forward           | 1
  backward          | -1
}

// `turned` is the position of hook number 0.
pub type Rail {
  pub readonly hooks: List<Coat?>,
  pub readonly turned: Size = 0,
  pub readonly coat_count: Size = 0,
}
  claim @turned < @hooks.size
  claim @coat_count == @hooks.count(hook => hook is not none)

pub fn Rail.size(self) -> Size { @hooks.size }

pub fn Rail.room(self) -> Int {
  claim result == @hooks.count(hook => hook is none)

  @hooks.size - @coat_count
}

// Brings a number that's less than one lap out of range back onto the rail.
pub fn Rail.wrap(self, number: Int) -> Size {
  require -@size() <= number < 2 * @size()
  claim result == number.floor_mod(@size())

  if number < 0 { number + @size() } else if number >= @size() { number - @size() } else { number }
}

pub fn Rail.hook_at(self, position: Size) -> Size {
  require position < @size()
  claim result < @size() and @position_of(result) == position

  @wrap(position - @turned)
}

pub fn Rail.position_of(self, hook: Size) -> Size {
  require hook < @size()
  claim result == (hook + @turned).floor_mod(@hooks.size)

  @wrap(hook + @turned)
}

// `places` says where each coat hangs, and is none while its owner has it.
pub type Rails {
  pub readonly all: List<Rail> = [],
  pub readonly crossings: List<Crossing> = [],
  pub readonly places: List<Hook?>,
}
  // A coat that was hung up is on the hook that's recorded for it. A hook has room for one coat, so
  // no two coats share one.
  claim every coat, place in @places {
    if place is some(hook) {
      has_hook(@all, hook) and @all[hook.rail].hooks[hook.number] == some(coat)
    }
  }
  // A coat is on no other hook.
  claim every index, rail in @all {
    every number, held in rail.hooks {
      if held is some(coat) {
        coat < @places.size and @places[coat] == Hook { rail: index, number }
      }
    }
  }
  claim every crossing in @crossings {
    has_station(@all, crossing.from) and has_station(@all, crossing.to)
  }
  claim every method { only_moves_at_transfers(old self, self) }

spec fn has_hook(all: [Rail], hook: Hook) -> Bool {
  hook.rail < all.size and hook.number < all[hook.rail].hooks.size
}

pub fn has_station(all: [Rail], station: Station) -> Bool {
  station.rail < all.size and station.position < all[station.rail].hooks.size
}

spec fn is_beside(station: Station, hook: Hook, all: [Rail]) -> Bool {
  has_hook(all, hook)
    and hook.rail == station.rail
    and all[hook.rail].position_of(hook.number) == station.position
}

// A coat changes hooks only where a transfer point lines it up with an empty one.
pub spec fn only_moves_at_transfers(before: Rails, after: Rails) -> Bool {
  after.places.size == before.places.size and every coat, place in before.places {
    if place is some(from) and after.places[coat] is some(to) and from != to {
      any crossing in before.crossings {
        before.hook_at(crossing.from) == from
          and before.hook_at(crossing.to) == to
          and before.coat_at(crossing.to) is none
      }
    }
  }
}

// True if every coat but this one is where it was.
pub spec fn only_moves(coat: Coat, before: Rails, after: Rails) -> Bool {
  every other, place in before.places { other == coat or after.places[other] == place }
}

// No rail has turned, changed its size or been taken away.
pub spec fn stands_still(before: Rails, after: Rails) -> Bool {
  after.all.size >= before.all.size
    and every index, rail in before.all { is_unturned(rail, after.all[index]) }
}

pub spec fn is_unturned(before: Rail, after: Rail) -> Bool {
  after.hooks.size == before.hooks.size and after.turned == before.turned
}

// Every hook of the rail, and so every coat on it, is this many positions farther forward.
pub spec fn has_turned_by(hooks: Int, before: Rail, after: Rail) -> Bool {
  after.hooks.size == before.hooks.size
    and after.turned == (before.turned + hooks).floor_mod(before.hooks.size)
}

pub spec fn is_within_one_hook(before: Rail, after: Rail) -> Bool {
  has_turned_by(-1, before, after) or is_unturned(before, after) or has_turned_by(1, before, after)
}

pub fn Rails.new(coat_count: Size) -> Rails {
  claim result.places.size == coat_count and result.places.all(place => place is none)

  Rails { places: List.filled(coat_count, none) }
}

// ## Looking

// The rules say "lined up" by these two, so each claims what that means.
pub fn Rails.hook_at(self, station: Station) -> Hook {
  require has_station(@all, station)
  claim is_beside(station, result, @all)

  Hook { rail: station.rail, number: @all[station.rail].hook_at(station.position) }
}

pub fn Rails.coat_at(self, station: Station) -> Coat? {
  require has_station(@all, station)
  claim if result is some(coat) {
    @places.get(coat) is some(some(hook)) and is_beside(station, hook, @all)
  } else {
    every place in @places { not (place is some(hook) and is_beside(station, hook, @all)) }
  }

  @all[station.rail].hooks[@hook_at(station).number]
}

// ## Building

pub fn Rails.add_rail(edit self, hook_count: Size) {
  require hook_count > 0

  @all.push(Rail { hooks: List.filled(hook_count, none) })
}

pub fn Rails.add_transfer(edit self, one_end: Station, other_end: Station) {
  require has_station(@all, one_end) and has_station(@all, other_end)

  @crossings.push(Crossing { from: one_end, to: other_end })
  @crossings.push(Crossing { from: other_end, to: one_end })
}

// ## Moving

pub fn Rails.turn(edit self, rail: Size, direction: Direction) {
  require rail < @all.size

  // Every hook of this rail moves one position the same way, with its coat.
  claim every hook in 0..@all[rail].size() {
    @all[rail].position_of(hook)
      == @all[rail].wrap((old @all)[rail].position_of(hook) + direction.step)
  }

  claim @places == old @places
  claim every index, other in old @all { index == rail or @all[index] == other }

  @all[rail].turned = @all[rail].wrap(@all[rail].turned + direction.step)
}

// Passes the coat at one end of a crossing to the hook at the other, if that's empty.
pub fn Rails.cross(edit self, index: Size) -> Coat? {
  require index < @crossings.size
  spec crossing = old @crossings[index]
  claim if old @coat_at(crossing.to) is none {
    result == old @coat_at(crossing.from)
  } else {
    result is none
  }

  claim if result is some(coat) {
    @places[coat] == old @hook_at(crossing.to) and only_moves(coat, old self, self)
  } else {
    identical(self, old self)
  }

  Crossing { from, to } = @crossings[index]
  coat = try @coat_at(from)
  if @coat_at(to) is not none { return none }
  (leaving, arriving) = (@hook_at(from), @hook_at(to))
  @all[leaving.rail].clear(leaving.number)
  @all[arriving.rail].fill(arriving.number, coat)
  @places[coat] = arriving
  coat
}

// Returns false if the hook at the station is taken, or the coat is already hanging.
pub fn Rails.hang(edit self, coat: Coat, station: Station) -> Bool {
  require coat < @places.size and has_station(@all, station)
  claim result == (old @coat_at(station) is none and old @places[coat] is none)
  claim if result {
    @coat_at(station) == some(coat) and only_moves(coat, old self, self)
  } else {
    identical(self, old self)
  }

  if @coat_at(station) is not none or @places[coat] is not none { return false }
  hook = @hook_at(station)
  @all[hook.rail].fill(hook.number, coat)
  @places[coat] = hook
  true
}

pub fn Rails.take_down(edit self, station: Station) -> Coat? {
  require has_station(@all, station)
  claim result == old @coat_at(station)
  claim if result is some(coat) {
    @places[coat] is none and only_moves(coat, old self, self)
  } else {
    identical(self, old self)
  }

  coat = try @coat_at(station)
  hook = @hook_at(station)
  @all[hook.rail].clear(hook.number)
  @places[coat] = none
  coat
}

fn Rail.fill(edit self, hook: Size, coat: Coat) {
  proved require hook < @size() and @hooks[hook] is none

  @hooks[hook] = coat
  @coat_count += 1
}

fn Rail.clear(edit self, hook: Size) {
  proved require hook < @size() and @hooks[hook] is not none

  @hooks[hook] = none
  @coat_count -= 1
}

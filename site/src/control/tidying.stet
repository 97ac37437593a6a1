// What the rails do in a quiet spell: they pair off and comb each other's coats into bands.
import ../crowd/program { Delegation }
import ../rules/cloakroom { Cloakroom, holds_the_same, is_same_moment }
import ../rules/rails { Rail }
import ./bands { Bands }
import ./comb { Comb }
import ./routes { Routes }
import ./steering { Orders, keeps_spare_hooks }

// It isn't worth a lap to tidy fewer coats than this.
const fewest_loose_coats = 4

const ticks_between_pairings = 30

pub type Tidying { bands: Bands, pub readonly combs: List<Comb> = [] }

pub fn Tidying.new(take delegations: List<Delegation>) -> Tidying {
  Tidying { bands: Bands.new(delegations) }
}

pub fn Tidying.work(edit self, edit room: Cloakroom, routes: Routes, edit orders: Orders) {
  claim is_same_moment(old room, room) and holds_the_same(old room, room)
  claim keeps_spare_hooks(old room.rails, room.rails)

  if room.now % ticks_between_pairings == 0 { @pair_off(room, routes) }
  for edit comb in @combs { comb.work(edit room, edit @bands, edit orders) }
  @combs.retain(comb => not comb.is_finished())
}

// The farthest rails go first, so that they can use their neighbors before those are tidy.
fn Tidying.pair_off(edit self, room: Cloakroom, routes: Routes) {
  rails = List.filled_by(room.rails.all.size, rail => rail)
  for rail in rails.sorted_by(it => -(routes.depths[it] else 0)) {
    if @is_busy(rail) or @bands.loose_count(room.rails.all[rail]) < fewest_loose_coats { continue }
    best_exit = routes.exits[rail]
      .filter(exit => not @is_busy(room.rails.crossings[exit].to.rail))
      .max_by(exit => @usefulness(room.rails.all[room.rails.crossings[exit].to.rail]))
    if best_exit is some(exit) { @combs.push(Comb.new(exit, room)) }
  }
}

// A helper's loose coats and its empty hooks both give a comb more to choose from.
fn Tidying.usefulness(self, helper: Rail) -> Int { @bands.loose_count(helper) + helper.room() }

fn Tidying.is_busy(self, rail: Size) -> Bool {
  @combs.any(comb => comb.ends.from.rail == rail or comb.ends.to.rail == rail)
}

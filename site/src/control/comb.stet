// Sorting one rail into bands, with a neighbor's help. The rail creeps past a transfer point, a
// hook at a time. A coat of the wrong color goes across to the helper, which then spins to bring
// one of the right color back. When the helper runs out of that color, the next band begins.
import ../crowd/program { Delegation }
import ../rules/cloakroom { Cloakroom, holds_the_same, is_same_moment }
import ../rules/rails { Crossing, Rail }
import ./bands { Bands }
import ./steering { Orders, bring, bring_nearest, has_room, keeps_spare_hooks, percent_full }

// A rail that's left too full would be slow in the rush. So the helper takes only so many coats,
// and the combed rail only borrows so many to finish a band.
const helper_ready_percent = 88
const helper_limit_percent = 95
const rail_limit_percent = 75
const plenty_of_coats = 150

// `out` is the crossing to the helper, and `back` is its reverse. `hook` is the one that's being
// worked on, and `lent` is how many more coats have gone out than have come back.
pub type Comb {
  pub readonly ends: Crossing,
  out: Size,
  back: Size,
  hook: Size,
  hooks_left: Int,
  color: Delegation? = none,
  lent: Int = 0,
}

type Need = give | take_back(Delegation) | nothing

pub fn Comb.new(out: Size, room: Cloakroom) -> Comb {
  ends = room.rails.crossings[out]
  back = room.rails.crossings.find(Crossing { from: ends.to, to: ends.from })
  rail = room.rails.all[ends.from.rail]

  // The coats that are still out after one lap go into the gap that was left at its start.
  Comb {
    ends,
    out,
    back: back else panic("a transfer point works both ways"),
    hook: rail.hook_at(ends.from.position),
    hooks_left: rail.size() * 2,
  }
}

pub fn Comb.is_finished(self) -> Bool { @hooks_left <= 0 }

fn Comb.is_part_of(self, room: Cloakroom) -> Bool {
  room.rails.crossings.get(@out) == @ends
    and room.rails.crossings.get(@back) == Crossing { from: @ends.to, to: @ends.from }
}

// The rail that's to take a coat has more than one empty hook.
spec fn has_room_for(need: Need, ends: Crossing, room: Cloakroom) -> Bool {
  match need {
    :give => room.rails.all.get(ends.to.rail) is some(helper) and helper.room() > 1
    :take_back(_) => room.rails.all.get(ends.from.rail) is some(rail) and rail.room() > 1
    :nothing => true
  }
}

// A fetch may take either rail away at any time. The comb then waits, and turns back afterward.
pub fn Comb.work(edit self, edit room: Cloakroom, edit bands: Bands, edit orders: Orders) {
  require @is_part_of(room)
  claim is_same_moment(old room, room) and holds_the_same(old room, room)
  claim keeps_spare_hooks(old room.rails, room.rails)

  if not orders.is_free(@ends.from.rail) or not orders.is_free(@ends.to.rail) { return }
  if room.rails.hook_at(@ends.from).number == @hook {
    @exchange(@need(room, edit bands), edit room, edit bands)
    if @need(room, edit bands) == :nothing { @move_on(room, bands) }
  }

  (rail, helper) = (room.rails.all[@ends.from.rail], room.rails.all[@ends.to.rail])
  orders.give(@ends.from.rail, bring(rail, @hook, @ends.from.position))
  order = match @need(room, edit bands) {
    :give => bring_nearest(helper, @ends.to.position, load => load is none)
    :take_back(color) =>
      bring_nearest(helper, @ends.to.position, load => bands.loose_color(load) == color)
    :nothing => none
  }

  orders.give(@ends.to.rail, order else :hold)
}

fn Comb.exchange(edit self, need: Need, edit room: Cloakroom, edit bands: Bands) {
  proved require @is_part_of(room) and has_room_for(need, @ends, room)
  claim keeps_spare_hooks(old room.rails, room.rails)

  match need {
    :give => if room.cross(@out) is not none { @lent += 1 }
    :take_back(color) => {
      if bands.loose_color(room.rails.coat_at(@ends.to)) != color { return }
      bands.add(room.cross(@back) else return)
      @lent -= 1
    }
    :nothing => {}
  }
}

// What the current hook needs from the helper. A loose coat that can stay joins the band.
fn Comb.need(edit self, room: Cloakroom, edit bands: Bands) -> Need {
  claim has_room_for(result, @ends, room)

  (rail, helper) = (room.rails.all[@ends.from.rail], room.rails.all[@ends.to.rail])
  if rail.hooks[@hook] is some(coat) {
    color = bands.loose_color(coat) else return :nothing
    if color != @color and has_room(helper) and percent_full(helper) < helper_limit_percent {
      return :give
    }

    bands.add(coat)
    return :nothing
  }

  @color = @next_color(rail, helper, bands)
  :take_back(@color else return :nothing)
}

// The color for an empty hook, or none to leave it empty.
fn Comb.next_color(self, rail: Rail, helper: Rail, bands: Bands) -> Delegation? {
  if not has_room(rail) or (@lent <= 0 and percent_full(rail) >= rail_limit_percent) { return none }
  if @color is not none and helper.hooks.any(load => bands.loose_color(load) == @color) {
    return @color
  }

  // The more coats the helper has to choose from, the longer a band will be. So hooks are left
  // empty until it has plenty, or all that it's going to get. That also gathers them into one gap.
  is_ready = percent_full(helper) >= helper_ready_percent
    or not has_room(helper)
    or bands.loose_count(helper) >= plenty_of_coats
    or bands.loose_count(rail) == 0
  if @lent > 0 and is_ready { bands.commonest_loose_color(helper) } else { none }
}

fn Comb.move_on(edit self, room: Cloakroom, bands: Bands) {
  (rail, helper) = (room.rails.all[@ends.from.rail], room.rails.all[@ends.to.rail])
  @hook = rail.wrap(@hook + (if @ends.from.rail % 2 == 0 { 1 } else { -1 }))
  @hooks_left -= 1
  is_settled = @color is none and (@lent <= 0 or bands.loose_count(helper) == 0)
  if is_settled and bands.loose_count(rail) == 0 { @hooks_left = 0 }
}

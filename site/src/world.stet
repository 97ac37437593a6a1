// Everything that runs from frame to frame: a floor plan, an evening in it, and the picture of
// that.
import shading { Vec2 }
import ./crowd/program { Delegation, Program, keynote_ends, ticks_per_second }
import ./crowd/tally { Tally }
import ./evening { Evening }
import ./plan/plan { Piece, Plan }
import ./rules/cloakroom { Guest }
import ./scene/scene { Scene }

// Skipping ahead is spread over frames, so that the page stays alive and shows a time lapse.
const skipped_ticks_per_frame = 120

const ticks_between_evenings = 8 * ticks_per_second

// `pick` follows the coat or the guest that's nearest to a place, and sends for the coat.
// `hurry` names its coat, since the page may be a moment behind on which is being followed.
pub type Command =
  | skip_to(tick: Int)
  | pick(Vec2)
  | hurry(Guest)
  | stop_hurrying
  | send_home(Delegation)
  | highlight(Delegation?)
  | build(Piece)
  | switch_to(Plan)

// `number` counts the evenings, and picks the crowd. `earlier_result` is from the latest that
// closed before this one opened. `unspent` is the part of a tick that's left over from the last
// frame.
pub type World {
  plan: Plan,
  pub readonly evening: Evening,
  pub readonly scene: Scene,
  pub readonly number: Int = 1,
  earlier_result: Tally? = none,
  skipping_to: Int? = none,
  ticks_closed: Int = 0,
  unspent: F32 = 0,
}
  // Only the followed coat is ever hurried.
  claim @evening.room.hurried is none or @evening.room.hurried == @scene.followed

// The first evening starts `head_start` ticks in.
pub fn World.new(take plan: Plan, head_start: Int = 0) -> World {
  var evening = Evening.new(plan, Program.new(1))
  for _ in 0..head_start { evening.step() }
  World { scene: Scene.new(evening, plan), plan, evening }
}

// The result of the latest evening to close. That can happen in a tick, a skip or a command, so
// it's read from the evening for as long as that's on show.
pub fn World.last_result(self) -> Tally? {
  if @evening.phase() == :closed { @evening.crowd.tally } else { @earlier_result }
}

pub fn World.obey(edit self, take command: Command) {
  match take command {
    :skip_to(tick) => {
      if tick <= @evening.room.now or @evening.phase() == :closed { @open_doors() }
      @skipping_to = tick
    }
    :pick(place) => {
      @scene.followed = @scene.guest_near(place)
      if @scene.followed != @evening.room.hurried { @evening.hurry(none) }
      if @scene.followed is some(guest) { @evening.send_home(guest) }
    }
    :hurry(guest) => if @scene.followed == guest { @evening.hurry(guest) }
    :stop_hurrying => @evening.hurry(none)
    :send_home(delegation) => {
      for guest in 0..@evening.delegations.size {
        if @evening.delegations[guest] == delegation { @evening.send_home(guest) }
      }
    }
    :highlight(delegation) => @scene.highlighted = delegation
    :build(piece) => @build(piece)
    :switch_to(plan) => {
      @plan = plan
      @replay()
    }
  }
}

fn World.build(edit self, piece: Piece) {
  @plan.add(piece) catch _ {
    panic("the page's copy of the plan has already taken this piece")
  }

  // With the first counter, the guests who were turned away get another chance.
  if piece is :counter(_) and @plan.counters.size == 1 { return @replay() }
  @evening.build([piece])
  @scene.survey(@plan)
}

// Coats can't be lifted off a rail that's taken away. So the evening is run again on the new plan,
// up to the time that it had reached or the start of the rush.
fn World.replay(edit self) {
  reached = min(@skipping_to else @evening.room.now, keynote_ends)
  @open_doors()
  @skipping_to = reached
}

// Starts this evening again, with the same crowd.
fn World.open_doors(edit self) {
  @earlier_result = @last_result()
  @evening = Evening.new(@plan, Program.new(@number))
  highlighted = @scene.highlighted
  @scene = Scene.new(@evening, @plan)
  @scene.highlighted = highlighted
  (@skipping_to, @ticks_closed) = (none, 0)
}

// `seconds` are real ones, and `pace` is how many of the evening's should pass in each.
pub fn World.advance(edit self, seconds: F32, pace: F32) {
  if @skipping_to is some(tick) { return @skip_toward(tick, seconds) }
  @unspent += seconds * pace * F32(ticks_per_second)
  while @unspent >= 1 {
    @tick()
    @unspent -= 1
  }

  @scene.follow(@evening, @plan, seconds, pace)
}

fn World.skip_toward(edit self, tick: Int, seconds: F32) {
  for _ in 0..min(skipped_ticks_per_frame, tick - @evening.room.now) { @evening.step() }
  if @evening.room.now >= tick { @skipping_to = none }

  pace = F32(skipped_ticks_per_frame) / F32(ticks_per_second) / max(seconds, 0.001)
  @scene.follow(@evening, @plan, seconds, pace)
}

fn World.tick(edit self) {
  @evening.step()
  if @evening.phase() != :closed { return }
  @ticks_closed += 1
  if @ticks_closed == ticks_between_evenings {
    @number += 1
    @open_doors()
  }
}

// Everything that runs from frame to frame: a floor plan, an evening in it, and the picture of
// that.
import shading { Vec2 }
import ./crowd/program { Delegation, Program, ticks_per_second }
import ./crowd/tally { Tally }
import ./evening { Evening, Phase }
import ./plan/plan { Piece, Plan }
import ./scene/scene { Scene }

// Skipping ahead is spread over frames, so that the page stays alive and shows a time lapse.
const skipped_ticks_per_frame = 120

const ticks_between_evenings = 8 * ticks_per_second

// `pick` follows the coat or the guest that's nearest to a place, and sends for the coat.
pub type Command =
  | skip_to(Phase)
  | pick(Vec2)
  | send_home(Delegation)
  | highlight(Delegation?)
  | build(Piece)

// `number` counts the evenings, and picks the crowd. `last_result` is from the latest that ended.
// `unspent` is the part of a tick that's left over from the last frame.
pub type World {
  plan: Plan,
  pub readonly evening: Evening,
  pub readonly scene: Scene,
  pub readonly number: Int = 1,
  pub readonly last_result: Tally? = none,
  skipping_to: Phase? = none,
  ticks_closed: Int = 0,
  unspent: F32 = 0,
}

// The first evening starts `head_start` ticks in.
pub fn World.new(take plan: Plan, head_start: Int = 0) -> World {
  var evening = Evening.new(plan, Program.new(1))
  for _ in 0..head_start { evening.step() }
  World { scene: Scene.new(evening, plan), plan, evening }
}

pub fn World.obey(edit self, take command: Command) {
  match take command {
    :skip_to(phase) => {
      if Int(phase) <= Int(@evening.phase()) { @open_doors() }
      @skipping_to = phase
    }
    :pick(place) => {
      @scene.followed = @scene.guest_near(place)
      if @scene.followed is some(guest) { @evening.send_home(guest) }
    }
    :send_home(delegation) => {
      for guest in 0..@evening.delegations.size {
        if @evening.delegations[guest] == delegation { @evening.send_home(guest) }
      }
    }
    :highlight(delegation) => @scene.highlighted = delegation
    :build(piece) => @build(piece)
  }
}

fn World.build(edit self, piece: Piece) {
  @plan.add(piece) catch _ {
    panic("the page's copy of the plan has already taken this piece")
  }

  @evening.build([piece])
  @scene.survey(@plan)
}

// Starts this evening again, with the same crowd.
fn World.open_doors(edit self) {
  @evening = Evening.new(@plan, Program.new(@number))
  @scene = Scene.new(@evening, @plan)
  (@skipping_to, @ticks_closed) = (none, 0)
}

// `seconds` are real ones, and `pace` is how many of the evening's should pass in each.
pub fn World.advance(edit self, seconds: F32, pace: F32) {
  if @skipping_to is some(phase) { return @skip_toward(phase, seconds) }
  @unspent += seconds * pace * F32(ticks_per_second)
  while @unspent >= 1 {
    @tick()
    @unspent -= 1
  }

  @scene.follow(@evening, @plan, seconds, pace)
}

fn World.skip_toward(edit self, phase: Phase, seconds: F32) {
  for _ in 0..skipped_ticks_per_frame {
    if Int(@evening.phase()) < Int(phase) { @tick() } else { @skipping_to = none }
  }

  pace = F32(skipped_ticks_per_frame) / F32(ticks_per_second) / max(seconds, 0.001)
  @scene.follow(@evening, @plan, seconds, pace)
}

fn World.tick(edit self) {
  @evening.step()
  if @evening.phase() != :closed { return }
  @last_result = @evening.crowd.tally
  @ticks_closed += 1
  if @ticks_closed == ticks_between_evenings {
    @number += 1
    @open_doors()
  }
}

// Everything that runs from frame to frame: a floor plan, an evening in it, and the picture of
// that.
import ./crowd/program { Program, ticks_per_second }
import ./evening { Evening }
import ./plan/plan { Plan }
import ./scene/scene { Scene }

// `unspent` is the part of a tick that's left over from the last frame.
pub type World {
  plan: Plan,
  pub readonly evening: Evening,
  pub readonly scene: Scene,
  unspent: F32 = 0,
}

pub fn World.new(take plan: Plan, seed: Int, head_start: Int = 0) -> World {
  var evening = Evening.new(plan, Program.new(seed))
  for _ in 0..head_start { evening.step() }
  World { scene: Scene.new(evening, plan), plan, evening }
}

pub fn World.advance(edit self, seconds: F32) {
  @unspent += seconds * F32(ticks_per_second)
  while @unspent >= 1 {
    @evening.step()
    @unspent -= 1
  }

  @scene.follow(@evening, @plan, seconds, 1)
}

// Plans and evenings that several files' tests start from.
import shading { Vec2, vec2 }
import ./crowd/program { Program }
import ./evening { Evening }
import ./plan/outline
import ./plan/plan { Plan }
import ./plan/presets { Preset }
import ./plan/sketch
import ./plan/track { Pose, Track }
import ./rules/cloakroom { Guest }
import ./rules/rails { Hook }

// ## Plans

pub fn round_loop(center: Vec2, radius: F32) -> Track {
  Track.around(outline.circle(center, radius)) else panic("it fits")
}

pub const left_ring = vec2(-45, -55)
pub const middle_ring = vec2(0, -55)
pub const right_ring = vec2(33, -55)

// The middle ring has a counter at the bottom, and is joined to the right one. The left one isn't
// joined to anything. Each has 340 hooks.
pub fn three_rings() -> Plan {
  var plan = Plan.empty()
  for center in [middle_ring, right_ring, left_ring] { plan.add(:rail(round_loop(center, 13))) }
  plan.add(sketch.drawn_transfer(middle_ring + vec2(13, 0), right_ring - vec2(13, 0), plan))
  plan.add(sketch.tapped_counter(middle_ring + vec2(0, 14), plan))
  plan
}

// Clockwork with one counter, where guests are still checking in long after the keynote has begun.
pub fn jammed_plan() -> Plan {
  var plan = Preset.clockwork.plan()
  while plan.counters.size > 1 { plan.remove(:counter(plan.counters[1])) }
  plan
}

// ## Evenings

// An evening that has been played up to a tick, untouched. Its crowd is the page's first, unless
// another is given.
pub fn evening_at(tick: Int, plan: Plan, take program: Program = Program.new(1)) -> Evening {
  var evening = Evening.new(plan, program)
  for _ in 0..tick { evening.step() }
  evening
}

// Where a hook has got to on its track. This is worked out from the rails, and not from the scene.
pub fn pose_of(hook: Hook, evening: Evening, plan: Plan) -> Pose {
  plan.tracks[hook.rail].pose(F32(evening.room.rails.all[hook.rail].position_of(hook.number)))
}

// Where a guest's coat should be drawn.
pub fn coat_place(guest: Guest, evening: Evening, plan: Plan) -> Vec2 {
  hook = evening.room.rails.places[guest] else panic("it's on the rails")
  pose_of(hook, evening, plan).hook_place()
}

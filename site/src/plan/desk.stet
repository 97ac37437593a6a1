// A counter's desk. Whatever draws one or aims at one takes its measures from here, in meters.
import shading { Vec2, vec2 }
import ./outline { distance_to_segment }
import ./track { Pose }

// A desk's middle is this far out from its track, which is just clear of the coats' hems.
const setback: F32 = 2

// A desk is all that's within `half_depth` of its spine, which bows round the rail.
const half_spine: F32 = 1.9
const half_depth: F32 = 0.5
const bow: F32 = 0.09

pub const half_length: F32 = half_spine + half_depth

// `along` is one meter long, and points the way that the track runs.
pub data Desk { middle: Vec2, along: Vec2, outward: Vec2 }

pub fn Desk.beside(pose: Pose) -> Desk {
  Desk { middle: pose.at + pose.outward() * setback, along: pose.along, outward: pose.outward() }
}

// ## As it's drawn

// How far a place is along the spine, and out from it.
fn Desk.bowed(self, place: Vec2) -> Vec2 {
  offset = place - @middle
  along = offset.dot(@along)
  vec2(along, offset.dot(@outward) + along * along * bow)
}

// How far a place is from the desk's edge, which is negative on the desk.
pub fn Desk.outside(self, place: Vec2) -> F32 {
  distance_to_segment(@bowed(place), vec2(-half_spine, 0), vec2(half_spine, 0)) - half_depth
}

// How far a place is from the nearer of the lamps that stand at the desk's ends.
pub fn Desk.distance_to_lamp(self, place: Vec2) -> F32 {
  bowed = @bowed(place)
  vec2(bowed.x.abs() - (half_spine - 0.2), bowed.y).length()
}

// ## As the tools see it

// Erase forgives a near miss, which would otherwise take the whole loop. That's anywhere just off
// the edge, and, as a desk is thin, anywhere in a circle that reaches from its middle to the track.
pub fn Desk.is_barely_missed(self, place: Vec2) -> Bool {
  @outside(place) < 0.5 or (@middle - place).length() < setback
}

// Look picks whichever is nearest, and measures to the line down the middle of a loop's lane. So it
// measures to a line down the desk too, and not to its edge. That line leaves out the bow, and
// bending it would move the border between a counter and its loop.
pub fn Desk.distance_for_look(self, place: Vec2) -> F32 {
  distance_to_segment(place, @middle - @along * half_spine, @middle + @along * half_spine)
}

// The corners of the ghost that Counter and Erase show. No click depends on that, so it's only a
// box, of the desk's length and a little more than its depth.
pub fn Desk.box(self) -> List<Vec2> {
  (along, out) = (@along * half_length, @outward * (half_depth + 0.1))
  [@middle - along - out, @middle + along - out, @middle + along + out, @middle - along + out]
}

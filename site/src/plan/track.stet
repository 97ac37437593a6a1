// The path that a rail follows. It runs clockwise, and positions along it are counted in hooks.
import json { Json }
import shading { Vec2, modulo, vec2 }
import ./outline

pub const hook_spacing: F32 = 0.24
pub const hooks_per_point = 5
pub const point_spacing: F32 = hook_spacing * F32(hooks_per_point)

// A rail and its coats take up a lane this wide, with the track down its middle.
pub const lane_width: F32 = 2.3

const tightest_bend: F32 = 2
const fewest_points = 14

pub type Track { pub readonly points: List<Vec2> } where points.size >= fewest_points
pub Track is Json

// A place on a track. `along` is one meter long, and points forward.
pub data Pose { at: Vec2, along: Vec2 }

pub fn Pose.outward(self) -> Vec2 { @along.perpendicular() * -1 }

// A rail runs along the inside of its lane, and its coats hang outward across the rest.
pub fn Pose.hook_place(self) -> Vec2 { @at - @outward() * 0.85 }

// The track that follows a shape, or none if that's too small to hang coats on.
pub fn Track.around(shape: [Vec2]) -> Track? {
  points = outline.rounded(outline.clockwise(shape), point_spacing, tightest_bend)
  if points.size < fewest_points { return none }
  Track { points }
}

pub fn Track.hook_count(self) -> Size { @points.size * hooks_per_point }

// The track is a quadratic B-spline, so it bends smoothly past its points. The position may be
// between two hooks, or more than a lap from the start.
pub fn Track.pose(self, position: F32) -> Pose {
  spans = modulo(position / F32(hooks_per_point) + 0.5, F32(@points.size))
  index = spans.to_int_clamped(0, @points.size - 1)
  t = spans - F32(index)
  point = @points[index]
  (incoming, outgoing) =
    (point - outline.before(@points, index), outline.after(@points, index) - point)
  Pose {
    at: point + (outgoing * (t * t) - incoming * ((1 - t) * (1 - t))) * 0.5,
    along: incoming.mix(outgoing, t).normalize_or_zero(),
  }
}

// The position that's nearest to a place, and how far away its nearest point is.
pub fn Track.nearest(self, place: Vec2) -> (Size, F32) {
  var nearest: Size = 0
  for index, point in @points {
    if (point - place).length_squared() < (@points[nearest] - place).length_squared() {
      nearest = index
    }
  }

  past_point = (place - @points[nearest]).dot(@pose(F32(nearest * hooks_per_point)).along)
  hooks_past = (past_point / hook_spacing).round().to_int_clamped(-2, 2)
  (
    (nearest * hooks_per_point + hooks_past).floor_mod(@hook_count()),
    (@points[nearest] - place).length(),
  )
}

// The track for the next lane in, if there's room for one.
pub fn Track.next_inside(self) -> Track? { Track.around(outline.inset(@points, lane_width)) }

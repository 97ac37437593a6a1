// Closed shapes, as lists of points. The last point joins the first.
import math { tau }
import shading { Vec2, direction, saturate }

pub fn circle(center: Vec2, radius: F32) -> List<Vec2> {
  List.filled_by(64, k => center + direction(F32(k) / 64 * tau) * radius)
}

pub fn after(points: [Vec2], index: Int) -> Vec2 { points[(index + 1) % points.size] }

pub fn before(points: [Vec2], index: Int) -> Vec2 {
  points[(index + points.size - 1) % points.size]
}

pub fn distance_to_segment(place: Vec2, from: Vec2, to: Vec2) -> F32 {
  along = saturate((place - from).dot(to - from) / max((to - from).length_squared(), 1e-6))
  (place - from.mix(to, along)).length()
}

pub fn length(points: [Vec2]) -> F32 {
  var total: F32 = 0
  for index, point in points { total += (after(points, index) - point).length() }
  total
}

// The same shape, running clockwise on the screen.
pub fn clockwise(points: [Vec2]) -> List<Vec2> {
  var area: F32 = 0
  for index, point in points { area += point.cross(after(points, index)) }
  if area >= 0 { points.map(point => point) } else { points.reversed() }
}

// The same shape, with its points equally far apart and as near to `spacing` as will fit.
pub fn evenly_spaced(points: [Vec2], spacing: F32) -> List<Vec2> {
  count = (length(points) / spacing).round().to_int_clamped(0, 100_000)
  step = length(points) / F32(max(count, 1))
  var spaced = List<Vec2>(), walked: F32 = 0
  for index, from in points {
    to = after(points, index)
    side = (to - from).length()
    while spaced.size < count and F32(spaced.size) * step < walked + side {
      spaced.push(from.mix(to, (F32(spaced.size) * step - walked) / side))
    }

    walked += side
  }

  spaced
}

// Rounds the corners a little.
pub fn smoothed(points: [Vec2]) -> List<Vec2> {
  List.filled_by(
    points.size,
    index => points[index] * 0.5 + (before(points, index) + after(points, index)) * 0.25,
  )
}

// Eases the corners of a shape, until none is tighter than a circle of this radius.
pub fn rounded(points: [Vec2], spacing: F32, radius: F32) -> List<Vec2> {
  var shape = evenly_spaced(points, spacing)
  for _ in 0..100 {
    eased = smoothed(shape)

    // On a circle of that radius, smoothing would move a point by this much.
    limit = spacing * spacing / (4 * radius)
    var has_corner = false
    for index, edit point in shape {
      if (eased[index] - point).length() > limit { (point, has_corner) = (eased[index], true) }
    }

    if not has_corner { break }
    shape = evenly_spaced(shape, spacing)
  }

  shape
}

// True if the place is inside the shape, which is when a line from it crosses an odd number of
// sides.
pub fn surrounds(points: [Vec2], place: Vec2) -> Bool {
  var is_inside = false
  for index, from in points {
    to = after(points, index)
    if (from.y > place.y) == (to.y > place.y) { continue }
    if from.mix(to, (place.y - from.y) / (to.y - from.y)).x > place.x { is_inside = not is_inside }
  }

  is_inside
}

// A clockwise shape's sides, moved inward. A corner that's too tight to follow is cut off.
pub fn inset(points: [Vec2], distance: F32) -> List<Vec2> {
  moved = List.filled_by(points.size, index => {
    along = (after(points, index) - before(points, index)).normalize_or_zero()
    points[index] + along.perpendicular() * distance
  })

  moved.filter(place => points.all(point => (point - place).length() > distance * 0.97))
}

import shading { vec2 }
import ../samples { round_loop }

const center = vec2(10, -40)

test "hooks are evenly spaced all the way round, and a lap ends where it began" {
  track = round_loop(center, 12)
  expect track.hook_count() == 315
  for hook in 0..track.hook_count() {
    gap = (track.pose(F32(hook) + 1).at - track.pose(F32(hook)).at).length()
    expect (gap - hook_spacing).abs() < 0.01
  }
}

test "a track runs clockwise, whichever way it was drawn" {
  shape = outline.circle(center, 12)
  track = Track.around(each(shape, shape.reversed())) else panic("it fits")
  (top, _) = track.nearest(center + vec2(0, -20))
  expect track.pose(F32(top)).along.x > 0.99 and track.pose(F32(top)).outward().y < -0.99
}

test "the next track in is one lane away" {
  inner = round_loop(center, 12).next_inside() else panic("it fits")
  expect inner.points.all(point => ((point - center).length() - (12 - lane_width)).abs() < 0.15)
}

expect round_loop(center, 4).next_inside() is none
expect Track.around([]) is none and Track.around([center, center]) is none
expect outline.surrounds(round_loop(center, 12).points, center + vec2(11, 0))
expect not outline.surrounds(round_loop(center, 12).points, center + vec2(-13, 0))

test "a sharp corner is rounded off" {
  track = Track.around([vec2(0, 0), vec2(40, 0), vec2(40, 12)]) else panic("it fits")
  for hook in 0..track.hook_count() {
    bend = track.pose(F32(hook)).along.cross(track.pose(F32(hook) + 1).along)
    expect bend.abs() < hook_spacing / tightest_bend * 1.2
  }
}

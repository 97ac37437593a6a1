// How one guest walks about. The hall is laid out round the lectern, so places are kept as an angle
// and a distance from it, and a steady walk follows a curve.
import math { pi }
import shading { Vec2, direction, mix, random, sign, smoothstep, vec2 }
import ../plan/hall { auditorium_radius, door_distance }
import ../rules/cloakroom { Guest }

// The evening is a time lapse, so this is many times a real walking pace, in meters a second.
const walking_speed: F32 = 14

const front_row: F32 = 4.2
const row_spacing: F32 = 0.35

// `angle` runs from 0 at the left wall to pi at the right.
pub data Spot { angle: F32, radius: F32 }

pub fn Spot.of(place: Vec2) -> Spot {
  Spot { angle: max(-place.y, 0.3).atan2(-place.x), radius: place.length() }
}

pub fn Spot.place(self) -> Vec2 { direction(pi + @angle) * @radius }

// A number from 0 to 1. Guests with nearby numbers get values that are spread evenly, which seats
// and stands them without clumps.
pub fn scatter(guest: Guest) -> F32 { F32(guest * 6_765 % 10_946) / 10_946 }

// Each delegation has a wedge of the auditorium.
pub fn seat(guest: Guest, guest_count: Size) -> Spot {
  back_row = auditorium_radius - 0.2
  radius = mix(front_row * front_row, back_row * back_row, scatter(guest)).sqrt()
  Spot {
    angle: (F32(guest) + 0.5) / F32(guest_count) * pi,
    radius: (radius / row_spacing).round() * row_spacing,
  }
}

// A spot just outside whichever door is nearer.
pub fn doorstep(guest: Guest, near: Spot) -> Spot {
  Spot {
    angle: if near.angle < pi / 2 { -0.11 } else { pi + 0.11 },
    radius: door_distance + (random(guest + 20_000) - 0.5) * 7,
  }
}

// Takes a step toward the goal. Someone with far to go keeps to the promenade round the auditorium,
// which is clear of both the seats and the counters.
pub fn Spot.walk_toward(edit self, goal: Spot, guest: Guest, seconds: F32) {
  around = ((goal.angle - @angle) * @radius).abs()
  promenade = auditorium_radius + 1.2 + random(guest + 30_000) * 5.5
  detour = smoothstep(3, 18, around) * smoothstep(-0.05, 0.2, min(@angle, pi - @angle))
  outward = mix(goal.radius, promenade, detour) - @radius

  // Getting onto the promenade comes before going along it.
  way = vec2(min(around, 9), outward)

  // Guests hurry across the open floor to a counter that's far away, and slow down as they arrive.
  speed = walking_speed * (0.8 + 0.45 * random(guest + 40_000)) * max(@radius / 35, 1)
  share = min(seconds * min(speed / max(way.length(), 0.001), 5), 1)
  @angle += sign(goal.angle - @angle) * way.x * share / @radius
  @radius += way.y * share
}

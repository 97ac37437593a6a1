// The hall's floor: dark stone with a brass sunburst, a carpeted foyer, and the auditorium's steps.
import math { pi }
import shading { Rgb, Vec2, exp, fract, noise, smoothstep, srgb, vec2 }
import ../plan/hall { auditorium_radius, depth, door_distance, half_width }
import ./ink { brass, cover, lamplight, line, night }

const stone: Rgb = srgb(0x131829)
const carpet: Rgb = srgb(0x2a1c2b)
const steps: Rgb = srgb(0x0c0d18)

const foyer_radius: F32 = 35
const stage_radius: F32 = 3.4

// `glow` is the colored light that the coats cast on the floor here.
pub fn color_at(place: Vec2, grain: F32, glow: Rgb) -> Rgb {
  outside = max(place.x.abs() - half_width, max(place.y - 1, -depth - place.y))
  in_doorway = cover((place.x.abs() - door_distance).abs() - 4.5, grain) * cover(-place.y, grain)
  lit = surface(place, grain) * (0.75 + 1.3 * exp(place.length() * -0.02)) + glow
  street = night + lamplight * (0.16 * door_light(place))
  lit
      .mix(street, cover(-outside, grain))
      .mix(brass * 0.35, line(outside, 0.14, grain) * (1 - in_doorway))
    + lamplight * (0.05 * door_light(place))
}

fn door_light(place: Vec2) -> F32 {
  exp(vec2((place.x.abs() - door_distance) * 0.24, (place.y - 1) * 0.42).length_squared() * -1)
}

fn surface(place: Vec2, grain: F32) -> Rgb {
  radius = place.length()
  angle = (-place.y).atan2(place.x)
  sunburst(place, radius, angle, grain)
    .mix(foyer(radius, angle, grain), cover(radius - foyer_radius, grain))
    .mix(auditorium(radius, grain), cover(radius - auditorium_radius - 0.5, grain))
    .mix(
      brass * 0.2,
      line(radius - foyer_radius, 0.07, grain)
        + line(radius - auditorium_radius - 0.5, 0.09, grain),
    )
}

fn sunburst(place: Vec2, radius: F32, angle: F32, grain: F32) -> Rgb {
  rays = angle / pi * 36
  from_ray = (fract(rays + 0.5) - 0.5) * pi / 36 * radius
  from_ring = (fract(radius / 17.5 + 0.5) - 0.5) * 17.5
  shade: F32 = if fract(rays * 0.5) < 0.5 { 0.9 } else { 1.1 }
  inlay = max(line(from_ray, 0.025, grain), line(from_ring, 0.025, grain))
  (stone * (shade * (0.85 + 0.3 * noise(place * 0.3)))).mix(brass * 0.07, inlay)
}

// The carpet is woven with rows of scallops.
fn foyer(radius: F32, angle: F32, grain: F32) -> Rgb {
  row = radius / 2.25
  across = fract(angle / pi * 30 + row.floor() * 0.5) - 0.5
  from_scallop = (fract(row) - 0.95 + across * across * 3.6) * 1.6
  carpet * (0.8 + 0.25 * fract(row) + 0.8 * line(from_scallop, 0.05, grain))
}

fn auditorium(radius: F32, grain: F32) -> Rgb {
  tiers = steps * (1 + 1.4 * line((fract(radius / 1.4) - 0.5) * 1.4, 0.12, grain))
  stage = lamplight * (0.1 + 0.45 * smoothstep(stage_radius, 0, radius))
  tiers.mix(stage, cover(radius - stage_radius, grain))
}

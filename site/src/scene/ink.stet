// Colors, and the small formulas that every shader shares.
import shading { Rgb, Vec2, saturate, srgb }
import ../crowd/program { Delegation }

pub const brass: Rgb = srgb(0xc9a15a)
pub const lamplight: Rgb = srgb(0xffd9a0)
pub const night: Rgb = srgb(0x07080f)

const cloth_colors: List<Rgb> = Delegation.all.map(delegation => srgb(delegation.color))

pub fn cloth(delegation: Delegation) -> Rgb { cloth_colors[Int(delegation)] }

// How much of a pixel a shape covers, from the distance to its edge, which is negative inside it.
// `grain` is the width of a pixel, in the same units.
pub fn cover(distance: F32, grain: F32) -> F32 { saturate(0.5 - distance / grain) }

// The same for a line, which fades as it gets thinner than a pixel.
pub fn line(distance: F32, half_width: F32, grain: F32) -> F32 {
  cover(distance.abs() - max(half_width, grain * 0.5), grain) * saturate(half_width * 2 / grain)
}

pub fn distance_to_segment(place: Vec2, from: Vec2, to: Vec2) -> F32 {
  along = saturate((place - from).dot(to - from) / max((to - from).length_squared(), 1e-6))
  (place - from.mix(to, along)).length()
}

// Colors, and the small formulas that every shader shares.
import shading { Rgb, saturate, srgb }
import ../crowd/program { Delegation }

pub const brass: Rgb = srgb(0xc9a15a)
pub const lamplight: Rgb = srgb(0xffd9a0)
pub const night: Rgb = srgb(0x07080f)

// The red, green and blue of a color such as 0xc9a15a, for the page to show it too.
pub fn channels(color: u32) -> (u32, u32, u32) { (color >> 16, (color >> 8) & 255, color & 255) }

// The color of each delegation's coats.
pub type Cloths { colors: List<Rgb> }

// While one delegation is highlighted, the rest are dimmed.
pub fn Cloths.new(highlighted: Delegation?) -> Cloths {
  Cloths {
    colors: Delegation.all.map(delegation => {
      is_dimmed = highlighted is not none and highlighted != delegation
      srgb(delegation.color) * (if is_dimmed { 0.07 } else { 1 })
    }),
  }
}

pub fn Cloths.worn_by(self, delegation: Delegation) -> Rgb { @colors[Int(delegation)] }

// How much of a pixel a shape covers, from the distance to its edge, which is negative inside it.
// `grain` is the width of a pixel, in the same units.
pub fn cover(distance: F32, grain: F32) -> F32 { saturate(0.5 - distance / grain) }

// The same for a line, which fades as it gets thinner than a pixel.
pub fn line(distance: F32, half_width: F32, grain: F32) -> F32 {
  cover(distance.abs() - max(half_width, grain * 0.5), grain) * saturate(half_width * 2 / grain)
}

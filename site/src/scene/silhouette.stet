// What a guest looks like from above: a head, and shoulders in their delegation's color.
import gpu
import graphics { Fragment, RenderPass }
import shading { Quad, Rgb, Rgba, Vec2, mix, smoothstep, srgb, vec2 }
import ../plan/hall { auditorium_radius }
import ./ink { cover }

const hair: Rgb = srgb(0x5a3a26)

pub data Silhouette { at: Vec2, color: Rgb, has_coat: Bool }

// A coat makes its wearer broader. Everyone shrinks to fit their seat, as there are so many.
fn Silhouette.radius(self) -> F32 {
  standing: F32 = if @has_coat { 0.31 } else { 0.25 }
  mix(0.17, standing, @in_foyer())
}

// This goes from 0 to 1 as a guest comes out of the auditorium, where the lights are down.
fn Silhouette.in_foyer(self) -> F32 {
  smoothstep(auditorium_radius - 0.5, auditorium_radius + 1.5, @at.length())
}

pub fn draw(edit pass: RenderPass, silhouettes: [Silhouette], grain: F32) {
  pass.draw_quads(
    gpu.Buffer.of(silhouettes),
    :alpha,
    silhouette => Quad.square(silhouette.at, silhouette.radius() + grain),
    (pixel, silhouette) => silhouette.color_at(pixel, grain),
  )
}

fn Silhouette.color_at(self, pixel: Fragment, grain: F32) -> Rgba {
  offset = pixel.position_2d() - @at
  facing = @at.normalize_or_zero()
  shoulders = vec2(offset.dot(facing) * 1.3, offset.cross(facing)).length() - @radius()
  head = cover(offset.length() - @radius() * 0.42, grain) * smoothstep(0.5, 0.2, grain / @radius())

  // Guests fade into the dark of the street.
  indoors = smoothstep(3.2, 0.8, @at.y)
  (@color.mix(hair, head * 0.7) * mix(0.6, 1, @in_foyer())).with_alpha(
    cover(shoulders, grain) * indoors
  )
}

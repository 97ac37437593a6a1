// Thin lines that are drawn over the hall. They're the same width on the screen at any zoom.
import gpu
import graphics { RenderPass }
import shading { Quad, Rgba, Vec2 }
import ../plan/outline { distance_to_segment }
import ./ink { cover }

pub data Stroke { from: Vec2, to: Vec2, color: Rgba }

pub fn around(shape: [Vec2], color: Rgba) -> List<Stroke> {
  List.filled_by(shape.size, k => Stroke { from: shape[k], to: outline.after(shape, k), color })
}

pub fn ring(center: Vec2, radius: F32, color: Rgba) -> List<Stroke> {
  around(outline.circle(center, radius), color)
}

pub fn draw(edit pass: RenderPass, strokes: [Stroke], grain: F32) {
  pass.draw_quads(
    gpu.Buffer.of(strokes),
    :alpha,
    stroke => Quad.stroke(stroke.from, stroke.to, grain * 2.5),
    (pixel, stroke) => {
      distance = distance_to_segment(pixel.position_2d(), stroke.from, stroke.to)
      stroke.color.rgb().with_alpha(stroke.color.a * cover(distance - grain * 1.2, grain))
    },
  )
}

// A lamp on the hook of every coat that has been asked for. It shows what the turning of the rail
// is doing for that guest: white while the coat gets nearer, blue while it gets farther away, and
// red once it's overdue.
import gpu
import graphics { RenderPass }
import shading { Quad, Rgb, Vec2, rgb, saturate }
import ../control/errand { Errand }
import ../evening { Evening }
import ./ink { cover }
import ./spin { Spin }
import ./wardrobe { Wardrobe }

const standing: Rgb = rgb(0.35, 0.35, 0.4)
const nearer: Rgb = rgb(1, 1, 0.85)
const farther: Rgb = rgb(0.04, 0.25, 1)
const overdue: Rgb = rgb(1, 0.03, 0.02)

pub data Lamp { at: Vec2, color: Rgb }

pub fn light(evening: Evening, wardrobe: Wardrobe, spins: [Spin]) -> List<Lamp> {
  evening.room.waiting.filter_map(guest => {
    errand = try Errand.of(guest, evening.room)
    Lamp {
      at: try wardrobe.place_of(guest),
      color: color_of(errand, evening, spins[errand.hook.rail]),
    }
  })
}

fn color_of(errand: Errand, evening: Evening, spin: Spin) -> Rgb {
  if evening.room.is_overdue(errand.ticket) { return overdue }
  stop = errand.nearest_stop(evening.room, evening.controller.routes) else return standing
  progress = if stop.ahead <= stop.behind { spin.speed } else { -spin.speed }
  standing.mix(if progress > 0 { nearer } else { farther }, saturate(progress.abs() * 4))
}

pub fn draw(edit pass: RenderPass, lamps: [Lamp], grain: F32) {
  // A lamp never gets smaller than a few pixels.
  bulb = max(0.12, grain * 1.5)
  pass.draw_quads(
    gpu.Buffer.of(lamps),
    :alpha,
    lamp => Quad.square(lamp.at, bulb * 3),
    (pixel, lamp) => {
      distance = (pixel.position_2d() - lamp.at).length()
      halo = 0.08 * saturate(1 - distance / (bulb * 3))
      lamp.color.with_alpha(max(cover(distance - bulb, grain), halo))
    },
  )
}

// A lamp on the hook of every coat that has been asked for. It shows what the turning of the rail
// is doing for that guest.
import gpu
import graphics { RenderPass }
import shading { Quad, Rgb, Vec2, black, srgb }
import ../control/errand { Errand }
import ../evening { Evening }
import ./ink { cover }
import ./spin { Spin }
import ./wardrobe { Wardrobe }

// The coats have taken nearly every hue, so a lamp has two colors, and a black collar that parts it
// from the cloth. The page's key is drawn from this table too.
pub table Signal | label: Str       | core: u32 | rim: u32 {
  nearer         | "getting nearer" | 0x8cff8c  | 0x00d832
  farther        | "farther"        | 0x000000  | 0x00e5ff
  standing       | "held up"        | 0xb4b8c4  | 0x3a3d4a
  overdue        | "overdue"        | 0xff0000  | 0xffffff
}

// A rail that's turning slower than this is as good as still.
const least_speed: F32 = 0.125

pub data Lamp { at: Vec2, signal: Signal }

pub fn light(evening: Evening, wardrobe: Wardrobe, spins: [Spin]) -> List<Lamp> {
  evening.room.waiting.filter_map(guest => {
    errand = try Errand.of(guest, evening.room)
    Lamp {
      at: try wardrobe.place_of(guest),
      signal: signal_of(errand, evening, spins[errand.hook.rail]),
    }
  })
}

fn signal_of(errand: Errand, evening: Evening, spin: Spin) -> Signal {
  if evening.room.is_overdue(errand.ticket) { return :overdue }
  stop = errand.nearest_stop(evening.room, evening.controller.routes) else return :standing
  progress = if stop.ahead <= stop.behind { spin.speed } else { -spin.speed }
  if progress.abs() < least_speed { :standing } else if progress > 0 { :nearer } else { :farther }
}

data Disc { at: Vec2, radius: F32, color: Rgb }

// `css_pixel` is in meters, like `grain`, and is the larger on a sharp screen.
pub fn draw(edit pass: RenderPass, lamps: [Lamp], grain: F32, css_pixel: F32) {
  // A lamp never gets smaller than a few pixels.
  core = max(0.07, css_pixel * 1.5)

  // From afar, neighbors overlap. Drawn a layer at a time, they join into one striped line.
  discs = lamps.map(it => Disc { at: it.at, radius: core * 3.4, color: black })
    + lamps.map(it => Disc { at: it.at, radius: core * 2, color: srgb(it.signal.rim) })
    + lamps.map(it => Disc { at: it.at, radius: core, color: srgb(it.signal.core) })
  pass.draw_quads(
    gpu.Buffer.of(discs),
    :alpha,
    disc => Quad.square(disc.at, disc.radius + grain),
    (pixel, disc) => disc.color.with_alpha(
      cover((pixel.position_2d() - disc.at).length() - disc.radius, grain)
    ),
  )
}

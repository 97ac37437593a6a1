// A report's loops, shaded by their average fetch times. Each is a stripe down the middle of its
// lane, which is drawn over the coats.
import gpu
import graphics { RenderPass }
import shading { Quad, Rgb, Vec2, black, clamp, srgb, vec2, white }
import ../crowd/tally { Share }
import ../plan/desk
import ../plan/hall
import ../plan/outline { distance_to_segment }
import ../plan/plan { Plan }
import ../plan/sketch { Subject }
import ../plan/track { Track, hooks_per_point }
import ../trial/report { Report }
import ./ink { cover }
import ./strokes { Stroke }

// From quick to slow. The page's key is drawn from these too.
pub const colors: List<u32> = [0x2f7bff, 0x4fd0f0, 0xd5f2d0, 0xffdd3c, 0xff8c1a, 0xf51d2c]
pub const unused_color: u32 = 0x8a8d99

// How brightly the coats are lit, or their colors would be taken for shades.
pub const coat_light: F32 = 0.25

const pin_spacing: F32 = 12

// One short piece of a stripe. A `weight` of 1 is the full width.
data Segment { from: Vec2, to: Vec2, color: Rgb, weight: F32 }

// `range` has the quickest loop's figures and the slowest's, unless no loop had a guest. `pins`
// are the places for the numbers of the slowest loops.
pub type Shades {
  segments: List<Segment>,
  pub readonly range: (Share, Share)?,
  pub readonly pins: List<Vec2>,
}

pub fn Shades.of(report: Report) -> Shades {
  loops = report.overall().loops
  by_time = loops.values().sorted_by(mean)
  range = by_time.first().map(quickest => (quickest, by_time[by_time.size - 1]))
  var segments = List<Segment>()
  for rail, track in report.plan.tracks {
    segments.append(match (loops.get(rail), range) {
      (some(share), some((quickest, slowest))) =>
        stripe(track, colors[shade_of(share, quickest, slowest)], 1, 1)
      else => stripe(track, unused_color, 0.6, 2)
    })
  }

  Shades { segments, range, pins: pins_on(report.slowest().map(it => report.plan.tracks[it.0])) }
}

// Each is toward the middle of the hall, which is likeliest to be in view, and away from the
// others.
pub fn pins_on(tracks: [Track]) -> List<Vec2> {
  var pins = List<Vec2>()
  for track in tracks {
    best = track.points.min_by(point => {
      crowding = pins.sum(pin => max(pin_spacing - (pin - point).length(), 0))
      (crowding, (point - vec2(0, -hall.depth / 2)).length())
    })

    pins.push(best else panic("a track has points"))
  }

  pins
}

fn mean(share: Share) -> F64 { F64(share.ticks) / F64(share.guests) }

// The shades divide the range equally.
fn shade_of(share: Share, quickest: Share, slowest: Share) -> Size {
  if not share.is_quicker_than(slowest) { return colors.size - 1 }
  along = (mean(share) - mean(quickest)) / (mean(slowest) - mean(quickest))
  (along * F64(colors.size)).floor().to_int_clamped(0, colors.size - 1)
}

// A segment starts at one point in every `period`, so a period of 1 leaves no gaps.
fn stripe(track: Track, color: u32, weight: F32, period: Size) -> List<Segment> {
  List.filled_by(track.points.size / period, index => {
    position = F32(index * period * hooks_per_point)
    (from, to) = (track.pose(position).at, track.pose(position + F32(hooks_per_point)).at)
    Segment { from, to, color: srgb(color), weight }
  })
}

// A line round the loop or the counter whose figures are being shown.
pub fn outline_of(subject: Subject, plan: Plan) -> List<Stroke> {
  match subject {
    :rail(index) => {
      track = plan.tracks[index]
      poses = List.filled_by(track.points.size, point => track.pose(F32(point * hooks_per_point)))
      strokes.around(poses.map(pose => pose.at + pose.outward() * 1.1), white.opaque())
    }
    :counter(index) => strokes.ring(
      plan.desk_of(plan.counters[index]).middle,
      desk.half_length + 0.8,
      white.opaque(),
    )
  }
}

// `css_pixel` is in meters, like `grain`. From close up, a stripe leaves most of each coat showing.
pub fn Shades.draw(self, edit pass: RenderPass, grain: F32, css_pixel: F32) {
  half_width = clamp(0.34, css_pixel * 1.3, css_pixel * 4)
  segments = gpu.Buffer.of(@segments)
  draw_layer(edit pass, segments, half_width, css_pixel, 0, grain)
  draw_layer(edit pass, segments, half_width, 0, 1, grain)
}

// With no `light`, it's the black edge that parts a stripe from what's under it.
fn draw_layer(
  edit pass: RenderPass,
  segments: gpu.Buffer<Segment>,
  half_width: F32,
  margin: F32,
  light: F32,
  grain: F32,
) {
  pass.draw_quads(
    segments,
    :alpha,
    segment => Quad.stroke(segment.from, segment.to, half_width + margin + grain),
    (pixel, segment) => {
      distance = distance_to_segment(pixel.position_2d(), segment.from, segment.to)
      black.mix(segment.color, light)
        .with_alpha(cover(distance - half_width * segment.weight - margin, grain))
    },
  )
}

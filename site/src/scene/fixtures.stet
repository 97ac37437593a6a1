// The things that the player builds: rails, transfer points and counters.
import gpu
import graphics { Fragment, RenderPass }
import shading { Quad, Rgb, Rgba, Vec2, exp, fract, smoothstep, srgb, vec2 }
import ../plan/desk { Desk, half_length }
import ../plan/outline { distance_to_segment }
import ../plan/plan { Bridge, Plan }
import ../plan/track { Track, hook_spacing }
import ./ink { brass, cover, lamplight, line }
import ./spin { Spin }

const silver: Rgb = srgb(0xcfe2ee)
const blueprint: Rgb = srgb(0x7fb2ff)
const walnut: Rgb = srgb(0x6b3d22)

// A short, straight piece of a rail, which starts at `position`.
pub data Span { from: Vec2, to: Vec2, rail: u32, position: F32 }

const hooks_per_span: F32 = 2.5

pub data Fixtures { spans: List<Span> = [], bridges: List<Bridge> = [], desks: List<Desk> = [] }

pub fn Fixtures.of(plan: Plan) -> Fixtures {
  var spans = List<Span>()
  for rail, track in plan.tracks { spans.append(spans_of(track, rail)) }
  Fixtures {
    spans,
    bridges: plan.transfers.map(transfer => plan.bridge_of(transfer)),
    desks: plan.counters.map(station => plan.desk_of(station)),
  }
}

fn spans_of(track: Track, rail: Size) -> List<Span> {
  List.filled_by(track.points.size * 2, index => {
    position = F32(index) * hooks_per_span
    (from, to) = (track.pose(position), track.pose(position + hooks_per_span))
    Span { from: from.hook_place(), to: to.hook_place(), rail: u32(rail), position }
  })
}

pub fn Fixtures.draw_rails(self, edit pass: RenderPass, spins: [Spin], grain: F32) {
  motions = gpu.Buffer.of(spins)
  pass.draw_quads(
    gpu.Buffer.of(@spans),
    :alpha,
    span => {
      half = (span.to - span.from) * 0.505
      Quad {
        center: span.from.mix(span.to, 0.5),
        across: half,
        down: half.normalize_or_zero().perpendicular() * (0.12 + grain),
      }
    },
    (pixel, span) => span.color_at(pixel, motions.items().get(span.rail) else Spin {}, grain),
  )
}

// A rail is a brass rod, with a bead for each hook. Every fifth is brighter, to be seen from afar.
fn Span.color_at(self, pixel: Fragment, spin: Spin, grain: F32) -> Rgba {
  across = (pixel.uv.y * 2 - 1) * (0.12 + grain)
  hook = @position + pixel.uv.x * hooks_per_span - spin.turned
  bead = cover(vec2((fract(hook + 0.5) - 0.5) * hook_spacing, across).length() - 0.07, grain)
    * smoothstep(0.12, 0.06, grain)
  glint = cover((fract(hook / 5 + 0.5) - 0.5).abs() * 5 * hook_spacing - 0.1, grain)
  rod = max(line(across, 0.07, grain), bead)
  if spin.is_in_use {
    return (brass * (0.42 + bead * 0.4 + glint * 0.5)).with_alpha(rod)
  }

  // A rail that leads nowhere is dashed, like a line on a blueprint.
  blueprint.with_alpha(
    if fract(hook / 10) < 0.6 { line(across, max(0.07, grain * 0.7), grain) } else { 0 }
  )
}

// A transfer point is a silver bar, with a wheel on each rail.
pub fn Fixtures.draw_bridges(self, edit pass: RenderPass, grain: F32) {
  pass.draw_quads(
    gpu.Buffer.of(@bridges),
    :alpha,
    bridge => Quad.stroke(bridge.from, bridge.to, 0.6 + grain),
    (pixel, bridge) => {
      place = pixel.position_2d()
      from_bar = distance_to_segment(place, bridge.from, bridge.to)
      from_wheel = min((place - bridge.from).length(), (place - bridge.to).length())
      metal = max(
        line(from_bar, max(0.06, grain * 0.6), grain) * cover(0.24 - from_wheel, grain),
        line(from_wheel - 0.3, max(0.07, grain * 0.6), grain),
      )
      shadow = cover(min(from_bar - 0.16, from_wheel - 0.44), grain + 0.1)
      (silver * (metal * 0.85)).with_alpha(max(metal, shadow * 0.7))
    },
  )
}

// A counter is a walnut desk that curves round its rail, in a pool of lamplight.
pub fn Fixtures.draw_desks(self, edit pass: RenderPass, grain: F32) {
  desks = gpu.Buffer.of(@desks)
  pass.draw_quads(
    desks,
    :add,
    desk => Quad.square(desk.middle, 9),
    (pixel, desk) => lamplight.with_alpha(
      0.1 * exp((pixel.position_2d() - desk.middle).length_squared() * -0.075)
    ),
  )
  pass.draw_quads(
    desks,
    :alpha,
    desk => Quad.square(desk.middle, half_length + 0.6),
    (pixel, desk) => {
      place = pixel.position_2d()
      outside = desk.outside(place)
      lamp = cover(desk.distance_to_lamp(place) - 0.2, grain)
      walnut
        .mix(brass, line(outside + 0.06, 0.06, grain))
        .mix(lamplight * 1.3, lamp)
        .with_alpha(cover(outside, grain))
    },
  )
}

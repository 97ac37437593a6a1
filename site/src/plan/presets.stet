// Ready-made floor plans. They're built by the same rules as a player's own.
import math { pi, tau }
import shading { Vec2, clamp, direction, sign, vec2 }
import ./outline
import ./plan { Plan, Refusal, Transfer }
import ./track { Track }

pub table Preset | title: Str   | blurb: Str {
  peacock        | "Peacock"    | "No coat is more than one transfer from a counter."
  clockwork      | "Clockwork"  | "The back wheels are a long way from the counters."
  rainbow        | "Rainbow"    | "Handsome, too small, and very slow. Can you mend it?"
  bare_floor     | "Bare floor" | "Find room for all ten thousand, and keep the wait short."
}

pub fn Preset.plan(self) -> Plan {
  var plan = Plan.empty()
  match self {
    :peacock => peacock(edit plan)
    :clockwork => clockwork(edit plan)
    :rainbow => rainbow(edit plan)
    :bare_floor => {}
  } catch reason {
    panic("a preset keeps to the rules, but: {reason.message}")
  }

  plan
}

// The ready-made plan that's exactly this one, if there is one.
pub fn Preset.of(plan: Plan) -> Preset? { Preset.all.first_where(it => it.plan() == plan) }

// The place that's this far from the lectern, at an angle from the left wall to the right.
fn fanned(angle: F32, distance: F32) -> Vec2 { direction(pi + angle) * distance }

// Nine feathers, each with a counter at its tip. Long transfer points join every loop of a feather
// straight to the outermost, so no coat is more than one transfer from a counter.
fn peacock(edit plan: Plan) {
  var last_feather: Size? = none
  for k in 0..9 {
    angle = 0.04 + (F32(k) + 0.5) * 0.34
    feather = add_nest(edit plan, teardrop(angle, 44, 81), 5)
    plan.add(:counter(plan.station_on(feather, Vec2.zero())))
    for layer in 2..5 {
      join(
        edit plan,
        feather + layer,
        feather,
        fanned(angle, 81) + fanned(angle + (F32(layer) - 3) * 0.9, 10),
      )
    }

    if last_feather is some(neighbor) {
      for distance in [F32(52), 72] {
        join(edit plan, neighbor, feather, fanned(angle - 0.17, distance))
      }
    }

    last_feather = feather
  }
}

// A shape with a round end at each of these distances, which fills one feather's wedge of the hall.
fn teardrop(angle: F32, near: F32, far: F32) -> List<Vec2> {
  List.filled_by(96, k => {
    around = F32(k) / 96 * tau
    distance = if around.cos() > -0.17 { far } else { near }
    fanned(angle, distance) + fanned(angle + around, distance * 0.169 - 1.4)
  })
}

// Wheels within wheels. Those at the back can only reach a counter through the ones in front.
fn clockwork(edit plan: Plan) {
  front = List.filled_by(6, k => {
    center = fanned(0.27 + F32(k) * 0.52, 52)
    wheel = add_nest(edit plan, outline.circle(center, 11.8), 4)
    plan.add(:counter(plan.station_on(wheel, Vec2.zero())))
    wheel
  })

  for k in 0..5 {
    angle = 0.53 + F32(k) * 0.52
    center = fanned(angle, 78)
    wheel = add_nest(edit plan, outline.circle(center, 17), 6)
    for layer in [2, 4] {
      join(edit plan, wheel + layer, wheel, center + direction(F32(layer) * 0.4 + 4.6) * 10)
    }

    for side in 0..2 {
      join(edit plan, wheel, front[k + side], fanned(angle + (F32(side) - 0.5) * 0.3, 63))
    }
  }

  for side in [F32(-1), 1] {
    wheel = add_nest(edit plan, outline.circle(vec2(side * 77, -11.8), 10), 4)
    join(edit plan, wheel, front[if side < 0 { 0 } else { 5 }], vec2(side * 64, -13))
  }
}

// Long arcs, one behind another, with all the counters on the nearest. It's handsome, and slow.
fn rainbow(edit plan: Plan) {
  for layer in 0..7 {
    distance = 43 + F32(layer) * 8
    for part in 0..3 {
      middle = (F32(part) + 0.5) * pi / 3
      arc = add_nest(edit plan, sausage(middle, distance), 1)
      for offset in [F32(-0.3), 0, 0.3] {
        if layer == 0 {
          plan.add(:counter(plan.station_on(arc, fanned(middle + offset, distance - 3))))
        } else {
          join(edit plan, arc - 3, arc, fanned(middle + offset, distance - 4))
        }
      }
    }
  }
}

// A third of a half circle, with round ends.
fn sausage(middle: F32, distance: F32) -> List<Vec2> {
  reach = pi / 6 - 4.4 / distance
  List.filled_by(120, k => {
    around = direction(F32(k) / 120 * tau)

    // The sides use up the middle of the cosine's range, and the ends use the rest.
    along = clamp(around.x * 1.25, -1, 1)
    cap = (around.x * 1.25 - along) * 4
    across = sign(around.y) * max(1 - cap * cap, 0).sqrt()
    fanned(middle + along * reach + cap * 2.2 / distance, distance + across * 2.2)
  })
}

// Adds up to `count` loops, one inside another, and joins each to the last in two places. Returns
// the outermost.
fn add_nest(edit plan: Plan, shape: [Vec2], count: Int) -> Size {
  outermost = plan.tracks.size
  plan.add(:rail(Track.around(shape) else fail Refusal.too_small))
  for layer in 1..count {
    inner = plan.tracks[outermost + layer - 1].next_inside() else break
    plan.add(:rail(inner))
    for half in 0..2 {
      place = inner.pose(F32(inner.hook_count()) * (F32(half) * 0.5 + F32(layer) * 0.11)).at
      join(edit plan, outermost + layer - 1, outermost + layer, place)
    }
  }

  outermost
}

fn join(edit plan: Plan, one: Size, other: Size, place: Vec2) {
  one_end = plan.station_on(one, place)
  plan.add(:transfer(Transfer {
    one_end,
    other_end: plan.station_on(other, plan.pose(one_end).at),
  }))
}

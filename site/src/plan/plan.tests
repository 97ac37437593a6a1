import shading { vec2 }
import ../samples { round_loop }
import ./outline

fn ring(x: F32, radius: F32) -> Piece { :rail(round_loop(vec2(x, -60), radius)) }

// Three rings in a row, centered at x = 0, 23 and 70.
fn rings_in_a_row() -> Plan {
  var plan = Plan.empty()
  for x in [F32(0), 23, 70] { plan.add(ring(x, 10)) }
  plan
}

fn transfer(plan: Plan, one: Size, other: Size, x: F32) -> Piece {
  place = vec2(x, -60)
  :transfer(Transfer {
    one_end: plan.station_on(one, place),
    other_end: plan.station_on(other, place),
  })
}

test "a loop can go inside another, but not across one or off the floor" {
  plan = rings_in_a_row()
  expect plan.refusal(ring(0, 7.7)) is none
  expect plan.refusal(ring(0, 9)) == :tangled and plan.refusal(ring(-15, 8)) == :tangled
  expect plan.refusal(ring(-90, 10)) == :off_the_floor
}

test "a figure of eight is refused" {
  eight =
    outline.circle(Vec2.zero(), 1).map(point => vec2(point.x * 20, point.x * point.y * 20 - 60))
  expect Plan.empty().refusal(:rail(Track.around(eight) else panic("it fits"))) == :tangled
}

test "a transfer point joins two loops that are close together" {
  var plan = rings_in_a_row()
  expect plan.refusal(transfer(plan, 0, 0, 11)) == :needs_two_loops
  expect plan.refusal(transfer(plan, 1, 2, 45)) == :too_long
  plan.add(transfer(plan, 0, 1, 11))
  expect plan.add(transfer(plan, 1, 0, 11)) fails Refusal.crowded
  expect plan.transfers.size == 1
}

test "counters keep apart" {
  var plan = rings_in_a_row()
  plan.add(:counter(plan.station_on(0, vec2(0, -50))))
  expect plan.refusal(:counter(plan.station_on(0, vec2(3, -50)))) == :crowded
  expect plan.refusal(:counter(plan.station_on(0, vec2(10, -60)))) is none
}

test "a loop is removed with what's built on it, and everything else stays where it was" {
  var plan = rings_in_a_row()
  plan.add(ring(70, 7))
  plan.add(transfer(plan, 0, 1, 11))
  plan.add(transfer(plan, 2, 3, 80))
  for rail in [1, 2] { plan.add(:counter(plan.station_on(rail, vec2(40, 0)))) }
  (bridge, desk) = (plan.middle_of(plan.transfers[1]), plan.pose(plan.counters[1]))

  plan.remove(ring(23, 10))
  expect plan.tracks.size == 3
  expect plan.transfers.map(it => plan.middle_of(it)) == [bridge]
  expect plan.counters.map(it => plan.pose(it)) == [desk]
}

test "a loop keeps clear of the seats and of every wall" {
  // Each ring is five meters in radius, and fits until it's moved a meter by `nudge`.
  (center, nudge) = each(
    (vec2(0, -28.5), vec2(0, 1)),
    (vec2(0, -91.5), vec2(0, -1)),
    (vec2(50, -6.5), vec2(0, 1)),
    (vec2(-89.5, -50), vec2(-1, 0)),
    (vec2(89.5, -50), vec2(1, 0)),
  )
  refusals =
    [center, center + nudge].map(place => Plan.empty().refusal(:rail(round_loop(place, 5))))

  expect refusals == [none, Refusal.off_the_floor]
}

test "a transfer point reaches 12 meters and no farther" {
  gap = each(F32(11.5), 12.5)
  var plan = Plan.empty()
  for x in [0, 20 + gap] { plan.add(ring(x, 10)) }
  expect plan.refusal(transfer(plan, 0, 1, 16))
    == if gap < 12 { none } else { some(Refusal.too_long) }
}

test "removing a transfer point or a counter leaves the others" {
  var plan = rings_in_a_row()
  plan.add(ring(70, 7))
  plan.add(transfer(plan, 2, 3, 80))
  plan.add(:counter(plan.station_on(0, vec2(0, 0))))
  before = copy plan

  piece = each(transfer(plan, 0, 1, 11), Piece.counter(plan.station_on(1, vec2(23, 0))))
  plan.add(piece)
  plan.remove(piece)
  expect plan == before
}

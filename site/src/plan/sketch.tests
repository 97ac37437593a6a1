import math { tau }
import random
import shading { direction, vec2 }
import ../samples { middle_ring, three_rings }
import ./presets { Preset }

const center = vec2(0, -60)

fn one_ring() -> Plan {
  var plan = Plan.empty()
  plan.add(tapped_loop(center, plan))
  plan
}

// A wobbly circle, drawn for this many turns.
fn by_hand(middle: Vec2, radius: F32, turns: F32) -> List<Vec2> {
  List.filled_by(80, k => {
    angle = F32(k) / 79 * turns * tau
    middle + direction(angle) * (radius + (angle * 7).sin() * 0.6)
  })
}

test "a loop closes itself, whether the hand stops short or goes too far" {
  var plan = Plan.empty()
  plan.add(drawn_loop(by_hand(center, 15, each(F32(0.85), 1, 1.2)), plan))
  expect plan.tracks[0].points.all(point => 12 < (point - center).length() < 16)
}

test "a loop that's drawn too close to another, or to a wall, is eased away" {
  var plan = one_ring()
  plan.add(drawn_loop(by_hand(center, 14.2, 1), plan))
  plan.add(drawn_loop(by_hand(vec2(-88, -90), 12, 1), plan))
  expect plan.tracks.size == 3
}

test "a loop that's drawn right across another is still refused" {
  plan = one_ring()
  expect plan.refusal(drawn_loop(by_hand(center + vec2(13, 0), 13, 1), plan)) == :tangled
}

test "tapping in one place nests loops until there's no room" {
  var plan = one_ring()
  for _ in 0..4 { plan.add(tapped_loop(center + vec2(12, 0), plan)) }
  expect plan.tracks.map(track => (track.points[0] - center).length().round()) == [13, 11, 8, 6, 4]
  expect tapped_loop(center, plan) fails Refusal.no_room
}

test "a tap between two loops joins them, and a tap beside one gives it a counter" {
  var plan = one_ring()
  expect tapped_transfer(center + vec2(12, 0), plan) fails Refusal.needs_two_loops
  plan.add(tapped_loop(center, plan))
  plan.add(tapped_transfer(center + vec2(12, 0), plan))
  expect (plan.middle_of(plan.transfers[0]) - center - vec2(11.85, 0)).length() < 0.3

  expect tapped_counter(center + vec2(0, 20), plan) fails Refusal.no_loop_here
  plan.add(tapped_counter(center + vec2(0, 15), plan))
  expect (plan.pose(plan.counters[0]).at - center - vec2(0, 13)).length() < 0.3
}

test "any scribble makes a loop or is refused" (scribble: List<(i8, i8)>) {
  var plan = one_ring()
  stroke = scribble.map(((x, y)) => vec2(F32(x), F32(y) - 50))
  plan.add(drawn_loop(stroke, plan)) catch _ { return }
  expect plan.tracks[1].points.all(hall.can_build_at)
}

test "the eraser finds a counter or a transfer point before the loop under it" {
  var plan = one_ring()
  plan.add(tapped_loop(center, plan))
  plan.add(tapped_transfer(center + vec2(12, 0), plan))
  plan.add(tapped_counter(center + vec2(0, 15), plan))
  expect piece_at(center + vec2(0, 14.5), plan) is some(:counter(_))
  expect piece_at(center + vec2(each(F32(-2.7), 2.7), 14.4), plan) is some(:counter(_))
  expect piece_at(center + vec2(11, 0), plan) is some(:transfer(_))
  expect piece_at(center + vec2(-10.5, 0), plan) == Piece.rail(plan.tracks[1])
  expect piece_at(center, plan) is none
}

test "Look finds the nearest loop or counter, even at a transfer point, and nothing on bare floor" {
  plan = three_rings()
  expect subject_at(middle_ring + vec2(0, 13), plan) == :rail(0)
  expect subject_at(middle_ring + vec2(each(F32(-2), 0, 2), 15), plan) == :counter(0)
  expect subject_at(middle_ring + vec2(16, 0), plan) == :rail(0)
  expect subject_at(middle_ring + vec2(17, 0), plan) == :rail(1)
  expect subject_at(middle_ring, plan) is none and subject_at(middle_ring, Plan.empty()) is none
}

// More counters are tapped in at random, so desks lie over loops, transfer points and each other.
test "the eraser finds a counter wherever its desk is drawn" {
  set_time_limit(3m)
  var plan = each(Preset.peacock, Preset.clockwork, Preset.rainbow).plan(), rng = random.new(1)
  for _ in 0..200 {
    place = vec2(F32(rng.float()) * 90 - 45, F32(rng.float()) * -60 - 35)
    _ = plan.add(tapped_counter(place, plan)) catch _ {}
  }

  desks = plan.counters.map(station => plan.desk_of(station))
  expect desks.size > 40
  for desk in desks {
    for step in 0..21 * 21 {
      place = desk.middle + vec2(F32(step % 21 - 10), F32(step / 21 - 10)) * 0.26

      // A later desk is drawn over an earlier one.
      seen = desks.find_last_where(it => it.outside(place) <= 0) else continue
      expect piece_at(place, plan) == Piece.counter(plan.counters[seen])
    }
  }
}

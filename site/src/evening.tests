import random
import shading { vec2 }
import ./plan/outline
import ./plan/presets { Preset }
import ./plan/sketch
import ./plan/track { Track }

fn run_until(edit evening: Evening, phase: Phase) {
  while evening.phase() != phase {
    expect evening.room.now < 3_600 * ticks_per_second
    evening.step()
  }
}

// One round loop of 315 hooks, which is enough for 207 coats.
fn one_loop(has_counter: Bool = true) -> Plan {
  var plan = Plan.empty()
  plan.add(:rail(Track.around(outline.circle(vec2(0, -50), 12)) else panic("it fits")))
  if has_counter { plan.add(:counter(plan.station_on(0, vec2(0, 0)))) }
  plan
}

test "everyone checks in, and goes home with their coat" {
  var evening = Evening.new(one_loop(), Program.new(1, guests: 200))
  run_until(edit evening, :keynote)
  expect evening.room.rails.all[0].coat_count == 200

  run_until(edit evening, :closed)
  expect evening.crowd.tally.served == 200 and evening.room.rails.all[0].coat_count == 0
  expect evening.crowd.tally.overdue == 0
}

test "a cloakroom that's too small takes some coats from every delegation" {
  var evening = Evening.new(one_loop(), Program.new(1, guests: 900))
  run_until(edit evening, :keynote)
  expect evening.crowd.tally.checked_in == 207 and evening.crowd.tally.kept == 693
  hanging = evening.room.rails.all[0].hooks.filter_map(hook => evening.delegations[try hook])
  expect Delegation.all.all(delegation => hanging.has(delegation))

  run_until(edit evening, :closed)
  expect evening.crowd.tally.served == 207
}

test "with no counter, everyone keeps their coat and the evening still ends" {
  var evening =
    Evening.new(each(Plan.empty(), one_loop(has_counter: false)), Program.new(1, guests: 50))
  run_until(edit evening, :closed)
  expect evening.crowd.tally.kept == 50 and evening.crowd.tally.average_wait() is none
}

test "a counter that's built during the evening is used at once" {
  plan = one_loop(has_counter: false)
  var evening = Evening.new(plan, Program.new(1, guests: 100))
  for _ in 0..30 * ticks_per_second { evening.step() }
  turned_away = evening.crowd.tally.kept

  evening.build([:counter(plan.station_on(0, vec2(0, 0)))])
  run_until(edit evening, :closed)
  expect turned_away > 0 and evening.crowd.tally.served == 100 - turned_away
}

// The share of coats whose next hook has a coat of the same delegation.
fn percent_in_bands(evening: Evening) -> Int {
  var matched = 0, hanging = 0
  for rail in evening.room.rails.all {
    colors = rail.hooks.map(load => load.map(coat => evening.delegations[coat]))
    for hook, color in colors {
      if color is none { continue }
      hanging += 1
      if color == colors[rail.wrap(hook + 1)] { matched += 1 }
    }
  }

  matched * 100 / hanging
}

test "the peacock takes ten thousand coats, sorts them into bands, and hands them back quickly" {
  set_time_limit(3m)
  var evening = Evening.new(Preset.peacock.plan(), Program.new(1))
  expect evening.controller.routes.depths.all(depth => depth is some(transfers) and transfers <= 1)
  run_until(edit evening, :keynote)
  expect evening.crowd.tally.checked_in == 10_000 and percent_in_bands(evening) < 75

  run_until(edit evening, :rush)
  expect percent_in_bands(evening) > 90

  run_until(edit evening, :closed)
  expect evening.crowd.tally.served == 10_000
  expect (evening.crowd.tally.average_wait() else 0) < 12 * ticks_per_second
}

test "the slower plans make guests overdue, and still give every coat back" {
  set_time_limit(3m)
  var evening = Evening.new(each(Preset.clockwork, Preset.rainbow).plan(), Program.new(1))
  run_until(edit evening, :closed)
  tally = evening.crowd.tally
  expect tally.overdue > 0
    and tally.served == tally.checked_in
    and tally.served + tally.kept == 10_000
  expect evening.room.rails.places.all(place => place is none)
}

// Whatever a click at a random place would build, in a part of the hall that soon gets crowded.
fn random_piece(edit rng: random.Rng, plan: Plan) -> Piece {
  place = vec2(F32(rng.between(-30, 30)), F32(rng.between(-80, -40)))
  match rng.below(7) {
    0..=1 => sketch.tapped_loop(place, plan)
    2..=5 => sketch.tapped_transfer(place, plan)
    else => sketch.tapped_counter(place, plan)
  }
}

test "every coat goes home, whatever the player builds or asks for along the way" {
  set_time_limit(3m)
  var rng = random.new(each(0..16)), plan = one_loop()
  var evening = Evening.new(plan, Program.new(1, guests: 2_000))
  for _ in 0..400 {
    for _ in 0..rng.below(ticks_per_second) { evening.step() }
    for _ in 0..rng.below(6) { evening.send_home(rng.below(2_000)) }
    piece = random_piece(edit rng, plan) catch _ { continue }
    plan.add(piece) catch _ { continue }
    evening.build([piece])
  }

  run_until(edit evening, :closed)
  expect evening.crowd.tally.served == evening.crowd.tally.checked_in
  expect evening.crowd.tally.served > 200
  expect evening.crowd.tally.served + evening.crowd.tally.kept == 2_000
  expect evening.room.rails.places.all(place => place is none)
}

test "a wait is timed from when the guest reaches the counter" {
  var evening = Evening.new(one_loop(), Program.new(1, guests: 10))
  run_until(edit evening, :keynote)
  sent = evening.room.now
  evening.send_home(3)
  while evening.crowd.stages[3] != :gone { evening.step() }

  waited = evening.room.now - 1 - sent - 5 * ticks_per_second
  expect evening.crowd.tally.average_wait() == waited and evening.crowd.tally.longest_wait == waited
  expect 0 <= waited <= 315 / 2
}

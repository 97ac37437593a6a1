import shading { vec2 }
import ./plan/outline
import ./plan/track { Track }

fn run_until(edit evening: Evening, phase: Phase) {
  while evening.phase() != phase {
    expect evening.room.now < 3_600 * ticks_per_second
    evening.step()
  }
}

// One round loop of 315 hooks, which is enough for 207 coats.
fn one_loop(has_counter: Bool = true) -> Plan {
  var plan = Plan.empty()
  plan.add(:rail(Track.around(outline.circle(vec2(0, -50), 12)) else panic("it fits")))
  if has_counter { plan.add(:counter(plan.station_on(0, vec2(0, 0)))) }
  plan
}

test "everyone checks in, and goes home with their coat" {
  var evening = Evening.new(one_loop(), Program.new(1, guests: 200))
  run_until(edit evening, :keynote)
  expect evening.room.rails.all[0].coat_count == 200

  run_until(edit evening, :closed)
  expect evening.crowd.tally.served == 200 and evening.room.rails.all[0].coat_count == 0
  expect evening.crowd.tally.overdue == 0
}

test "a cloakroom that's too small takes some coats from every delegation" {
  var evening = Evening.new(one_loop(), Program.new(1, guests: 900))
  run_until(edit evening, :keynote)
  expect evening.crowd.tally.checked_in == 207 and evening.crowd.tally.kept == 693
  hanging = evening.room.rails.all[0].hooks.filter_map(hook => evening.delegations[try hook])
  expect Delegation.all.all(delegation => hanging.has(delegation))

  run_until(edit evening, :closed)
  expect evening.crowd.tally.served == 207
}

test "with no counter, everyone keeps their coat and the evening still ends" {
  var evening =
    Evening.new(each(Plan.empty(), one_loop(has_counter: false)), Program.new(1, guests: 50))
  run_until(edit evening, :closed)
  expect evening.crowd.tally.kept == 50 and evening.crowd.tally.average_wait() is none
}

test "a counter that's built during the evening is used at once" {
  plan = one_loop(has_counter: false)
  var evening = Evening.new(plan, Program.new(1, guests: 100))
  for _ in 0..30 * ticks_per_second { evening.step() }
  turned_away = evening.crowd.tally.kept

  evening.build([:counter(plan.station_on(0, vec2(0, 0)))])
  run_until(edit evening, :closed)
  expect turned_away > 0 and evening.crowd.tally.served == 100 - turned_away
}

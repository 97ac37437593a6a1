// Hurrying on the ready-made plans. Small rails are tested in controller.tests. A coat's number on
// the page is one more than its guest's.
import random
import ../crowd/program { Program, keynote_ends, ticks_per_second }
import ../evening { Evening }
import ../plan/presets { Preset }
import ../rules/cloakroom { Guest }
import ../samples { evening_at }

fn hurrying(guest: Guest, take evening: Evening) -> Evening {
  evening.hurry(guest)
  evening
}

fn tenths_till_home(guest: Guest, take evening: Evening) -> Int {
  started = evening.room.now
  while evening.crowd.stages[guest] != :gone {
    expect evening.room.now < 3_600 * ticks_per_second
    evening.step()
  }

  expect evening.room.hurried is none
  ((evening.room.now - started) * 10 + ticks_per_second / 2) / ticks_per_second
}

test "a coat at the back of the Rainbow goes home within 20 s, and not in 102.6 s" {
  set_time_limit(3m)
  evening = evening_at(keynote_ends + 10 * ticks_per_second, Preset.rainbow.plan())
  expect tenths_till_home(5_473, evening) == 1_026
  expect tenths_till_home(5_473, hurrying(5_473, evening)) < 200
}

test "a coat on the Clockwork is a hook nearer at every turn, and not 3 s away" {
  set_time_limit(3m)
  var evening = evening_at(keynote_ends + 15 * ticks_per_second, Preset.clockwork.plan())
  expect tenths_till_home(4_910, evening) == 30

  evening.hurry(4_910)
  served = evening.crowd.tally.served
  for hooks in reverse 0..=71 {
    errand = Errand.of(4_910, evening.room) else panic("its ticket has been taken")
    expect errand.stop_at(:counter(errand.ticket.counter), evening.room).distance() == hooks
    evening.step()
  }

  expect evening.crowd.stages[4_910] == :gone and evening.crowd.tally.served > served
}

test "hurrying changes nothing until the owner has had their turn in line" {
  set_time_limit(3m)
  var alone = evening_at(keynote_ends + 15 * ticks_per_second, Preset.rainbow.plan())
  var hurried = hurrying(1_488, alone)
  while alone.room.now < keynote_ends + 21 * ticks_per_second {
    alone.step()
    hurried.step()
  }

  expect hurried.room.rails == alone.room.rails and hurried.crowd == alone.crowd
  expect alone.room.tickets[1_488] is none and hurried.room.tickets[1_488] is none
  expect tenths_till_home(1_488, alone) == 1_977 and tenths_till_home(1_488, hurried) < 130

  alone.step()
  hurried.step()
  expect hurried.room.tickets == alone.room.tickets and alone.room.tickets[1_488] is not none
}

test "with one coat after another hurried all through the rush, every guest is served and counted" {
  set_time_limit(3m)
  preset = each(Preset.peacock, Preset.clockwork, Preset.rainbow)
  var evening = evening_at(keynote_ends, preset.plan())
  var rng = random.new(1), hurried_count = 0
  while evening.phase() != :closed {
    expect evening.room.now < 3_600 * ticks_per_second
    waiting = evening.room.waiting.size
    if evening.room.hurried is none and waiting > 0 {
      evening.hurry(evening.room.waiting[rng.below(waiting)])
      hurried_count += 1
    }

    evening.step()
  }

  expect hurried_count > 10 and evening.crowd.tally.served == evening.crowd.tally.checked_in
}

import random
import shading { vec2 }
import ./crowd/tally { Share }
import ./plan/presets { Preset }
import ./plan/sketch
import ./samples { evening_at, jammed_plan, round_loop }

fn run_until(edit evening: Evening, phase: Phase) {
  while evening.phase() != phase {
    expect evening.room.now < 3_600 * ticks_per_second
    evening.step()
  }
}

// One round loop of 315 hooks, which is enough for 207 coats.
fn one_loop(has_counter: Bool = true) -> Plan {
  var plan = Plan.empty()
  plan.add(:rail(round_loop(vec2(0, -50), 12)))
  if has_counter { plan.add(:counter(plan.station_on(0, vec2(0, 0)))) }
  plan
}

test "everyone checks in, and goes home with their coat" {
  var evening = Evening.new(one_loop(), Program.new(1, guests: 200))
  run_until(edit evening, :keynote)
  expect evening.room.rails.all[0].coat_count == 200

  run_until(edit evening, :closed)
  expect evening.crowd.tally.served == 200 and evening.room.rails.all[0].coat_count == 0
  expect evening.crowd.tally.overdue == 0
}

test "a cloakroom that's too small takes some coats from every delegation" {
  var evening = Evening.new(one_loop(), Program.new(1, guests: 900))
  run_until(edit evening, :keynote)
  expect evening.crowd.tally.checked_in == 207 and evening.crowd.tally.kept == 693
  hanging = evening.room.rails.all[0].hooks.filter_map(hook => evening.delegations[try hook])
  expect Delegation.all.all(delegation => hanging.has(delegation))

  run_until(edit evening, :closed)
  expect evening.crowd.tally.served == 207
}

test "a small loop with its own counter doesn't make the peacock turn guests away" {
  set_time_limit(3m)
  var plan = Preset.peacock.plan()
  plan.add(:rail(round_loop(vec2(-88, -92), 3)))
  plan.add(sketch.tapped_counter(vec2(-88, -88), plan))
  var evening = Evening.new(plan, Program.new(1))
  run_until(edit evening, :rush)
  expect evening.crowd.tally.kept == 0
}

// Up to five rings in a row, small and large. Each has a counter, or is joined to the last, or
// both.
fn islands(edit rng: random.Rng) -> Plan {
  var plan = Plan.empty(), left: F32 = -94
  for ring in 0..rng.between(2, 5) {
    radius = F32(if rng.chance(0.4) { rng.between(3, 5) } else { rng.between(12, 17) })
    center = vec2(left + radius, -50)
    plan.add(:rail(round_loop(center, radius)))
    is_joined = ring > 0 and rng.chance(0.6)
    if is_joined {
      plan.add(sketch.tapped_transfer(vec2(left - 1.5, -50), plan))
    }

    if not is_joined or rng.chance(0.2) {
      plan.add(:counter(plan.station_on(ring, center + vec2(0, 20))))
    }

    left += radius * 2 + 3
  }

  plan
}

// The crowds are too small to jam a counter.
test "the cloakroom takes as many coats as it says that it has room for, however it's laid out" {
  set_time_limit(3m)
  var rng = random.new(each(0..60))
  plan = islands(edit rng)
  room_for = plan.tracks.sum(track => track.hook_count()) * 66 / 100
  guests = rng.between(room_for * 9 / 10, room_for * 2)
  var evening = Evening.new(plan, Program.new(rng.below(1_000), guests: guests))
  run_until(edit evening, :rush)
  expect evening.crowd.tally.checked_in == min(guests, room_for)
}

test "with no counter, everyone keeps their coat and the evening still ends" {
  var evening =
    Evening.new(each(Plan.empty(), one_loop(has_counter: false)), Program.new(1, guests: 50))
  run_until(edit evening, :closed)
  expect evening.crowd.tally.kept == 50 and evening.crowd.tally.average_wait() is none
}

test "a counter that's built during the evening is used at once" {
  plan = one_loop(has_counter: false)
  var evening = evening_at(30 * ticks_per_second, plan, program: Program.new(1, guests: 100))
  turned_away = evening.crowd.tally.kept

  evening.build([:counter(plan.station_on(0, vec2(0, 0)))])
  run_until(edit evening, :closed)
  expect turned_away > 0 and evening.crowd.tally.served == 100 - turned_away
}

// The share of coats whose next hook has a coat of the same delegation.
fn percent_in_bands(evening: Evening) -> Int {
  var matched = 0, hanging = 0
  for rail in evening.room.rails.all {
    colors = rail.hooks.map(load => load.map(coat => evening.delegations[coat]))
    for hook, color in colors {
      if color is none { continue }
      hanging += 1
      if color == colors[rail.wrap(hook + 1)] { matched += 1 }
    }
  }

  matched * 100 / hanging
}

test "the peacock takes ten thousand coats, sorts them into bands, and hands them back quickly" {
  set_time_limit(3m)
  var evening = Evening.new(Preset.peacock.plan(), Program.new(1))
  expect evening.controller.routes.depths.all(depth => depth is some(transfers) and transfers <= 1)
  run_until(edit evening, :keynote)
  expect evening.crowd.tally.checked_in == 10_000 and percent_in_bands(evening) < 75

  run_until(edit evening, :rush)
  expect percent_in_bands(evening) > 90

  run_until(edit evening, :closed)
  expect evening.crowd.tally.served == 10_000
  expect (evening.crowd.tally.average_wait() else 0) < 12 * ticks_per_second
}

test "the slower plans make guests overdue, and still give every coat back" {
  set_time_limit(3m)
  var evening = Evening.new(each(Preset.clockwork, Preset.rainbow).plan(), Program.new(1))
  run_until(edit evening, :closed)
  tally = evening.crowd.tally
  expect tally.overdue > 0
    and tally.served == tally.checked_in
    and tally.served + tally.kept == 10_000
  expect evening.room.rails.places.all(place => place is none)
}

// Whatever a click at a random place would build, in a part of the hall that soon gets crowded.
fn random_piece(edit rng: random.Rng, plan: Plan) -> Piece {
  place = vec2(F32(rng.between(-30, 30)), F32(rng.between(-80, -40)))
  match rng.below(7) {
    0..=1 => sketch.tapped_loop(place, plan)
    2..=5 => sketch.tapped_transfer(place, plan)
    else => sketch.tapped_counter(place, plan)
  }
}

test "every coat goes home, whatever the player builds or asks for along the way" {
  set_time_limit(3m)
  does_hurry = each(false, true)
  var rng = random.new(each(0..16)), plan = one_loop()
  var evening = Evening.new(plan, Program.new(1, guests: 2_000))
  for _ in 0..400 {
    for _ in 0..rng.below(ticks_per_second) { evening.step() }
    for _ in 0..rng.below(6) {
      guest = rng.below(2_000)
      evening.send_home(guest)
      if does_hurry and (evening.room.hurried is none or rng.chance(0.02)) { evening.hurry(guest) }
    }

    piece = random_piece(edit rng, plan) catch _ { continue }
    plan.add(piece) catch _ { continue }
    evening.build([piece])
  }

  run_until(edit evening, :closed)
  expect evening.crowd.tally.served == evening.crowd.tally.checked_in
  expect evening.crowd.tally.served > 200
  expect evening.crowd.tally.served + evening.crowd.tally.kept == 2_000
  expect evening.room.rails.places.all(place => place is none)
}

// A party of one for each guest, at a time that's given in tenths of a second.
fn alone_at(tenths: [u8]) -> List<Party> {
  List
    .filled_by(tenths.size, guest => Party {
      first: guest,
      size: 1,
      sets_off: Int(tenths[guest]) * ticks_per_second / 10,
    })
    .sorted_by(party => party.sets_off)
}

// Each guest has a time at which they arrive, and another at which they're told to go.
test "a guest leaves once they've been told to, and no sooner, whenever that was" (
  times: List<(u8, u8)>,
  is_told_by_player: Bool,
) {
  arrivals = alone_at(times.map(it => it.0))
  departures = alone_at(times.map(it => it.1))
  var evening = Evening.new(one_loop(has_counter: each(true, false)), Program {
    delegations: times.map(_ => Delegation.jugglers),
    arrivals,
    departures: if is_told_by_player { [] } else { copy departures },
  })

  for now in 0..60 * ticks_per_second {
    for party in departures {
      if is_told_by_player and party.sets_off == now { evening.send_home(party.first) }
    }

    evening.step()
    for party in departures {
      match evening.crowd.stages[party.first] {
        :seated => expect now < party.sets_off
        :collecting(_) | :gone => expect now >= party.sets_off
        :expected | :checking_in(_) => {}
      }
    }
  }

  expect evening.phase() == :closed
}

test "a wait is timed from when the guest reaches the counter" {
  var evening = Evening.new(one_loop(), Program.new(1, guests: 10))
  run_until(edit evening, :keynote)
  sent = evening.room.now
  evening.send_home(3)
  while evening.crowd.stages[3] != :gone { evening.step() }

  waited = evening.room.now - 1 - sent - 5 * ticks_per_second
  expect evening.crowd.tally.average_wait() == waited and evening.crowd.tally.longest_wait == waited
  expect 0 <= waited <= 315 / 2
}

// A ticket's age in ticks at the moment when it's served, and its owner's whole wait.
data Service { age: Int, wait: Int }

// Runs one tick, and works out who was served from the tickets that have gone.
fn watch_step(edit evening: Evening) -> List<Service> {
  now = evening.room.now
  due = List.filled_by(evening.delegations.size, guest => {
    :collecting(visit) = evening.crowd.stages[guest] else return none
    since = evening.room.tickets[guest]?.since else now
    some(Service { age: now - since, wait: now - visit.reached })
  })

  evening.step()
  var served = List<Service>()
  for guest, service in due {
    if service is some(done) and evening.room.rails.places[guest] is none { served.push(done) }
  }

  served
}

// Rings of 315 hooks in a row, each joined to the next, with a counter on the first.
fn chain(rings: Size) -> Plan {
  var plan = Plan.empty()
  for ring in 0..rings {
    center = vec2(F32(ring) * 27 - 81, -50)
    plan.add(:rail(round_loop(center, 12)))
    if ring > 0 {
      plan.add(sketch.tapped_transfer(center - vec2(13.5, 0), plan))
    }
  }

  plan.add(:counter(plan.station_on(0, vec2(-81, 0))))
  plan
}

test "the tally of a slow evening matches what an onlooker sees" {
  set_time_limit(3m)
  var evening = Evening.new(chain(7), Program.new(each(1, 2), guests: 1_000))
  var served = List<Service>()
  while evening.phase() != :closed {
    expect evening.room.now < 3_600 * ticks_per_second
    served.append(watch_step(edit evening))
  }

  tally = evening.crowd.tally
  expect tally.served == served.size and tally.checked_in == served.size
  expect tally.kept == 1_000 - served.size
  expect tally.overdue == served.count(it => it.age >= 30 * ticks_per_second)
  expect 0 < tally.overdue < tally.served
  expect tally.long_waits == served.count(it => it.wait >= 30 * ticks_per_second)
  expect tally.overdue < tally.long_waits
  expect tally.longest_wait == served.map(it => it.wait).max()
  expect tally.average_wait() == served.sum(it => it.wait) / served.size
}

// What an onlooker notes as a guest's ticket is taken.
data Handover { rail: Size, counter: Size, reached: Int, taken: Int }

fn note(edit shares: Map<Size, Share>, place: Size, ticks: Int) {
  edit share = shares.get_or_insert(place, Share {})
  share.guests += 1
  share.ticks += ticks
}

test "each loop's fetch time and each counter's time in line match what an onlooker sees" {
  set_time_limit(3m)
  var plan = chain(5)
  plan.add(:counter(plan.station_on(3, vec2(0, 0))))
  var evening = Evening.new(plan, Program.new(each(1, 2), guests: 800))
  var handovers = Map<Guest, Handover>(), loops = Map<Size, Share>(), counters = Map<Size, Share>()
  while evening.phase() != :closed {
    (now, places, stages) =
      (evening.room.now, copy evening.room.rails.places, copy evening.crowd.stages)
    evening.step()
    for guest, stage in stages {
      (:collecting(visit), some(hook)) = (stage, places[guest]) else continue
      has_gone = evening.crowd.stages[guest] == :gone
      if not has_gone and evening.room.tickets[guest] is none { continue }
      first_seen = Handover {
        rail: hook.rail,
        counter: visit.counter,
        reached: visit.reached,
        taken: now,
      }

      handover = handovers.get_or_insert(guest, first_seen)
      if has_gone {
        note(edit counters, handover.counter, handover.taken - handover.reached)
        note(edit loops, handover.rail, now - handover.taken)
      }
    }
  }

  expect evening.crowd.tally.loops == loops and evening.crowd.tally.counters == counters
  expect loops.size == 5 and counters.size == 2 and handovers.size == 800
}

test "guests give up on a jammed counter after 20 seconds, and all sit down before the rush" {
  set_time_limit(3m)
  var evening = Evening.new(jammed_plan(), Program.new(1))
  var gave_up = 0
  while evening.room.now < keynote_ends {
    (now, first) = (evening.room.now, evening.crowd.lines[0].checking_in.first())
    stage = first.map(guest => evening.crowd.stages[guest])
    evening.step()
    (some(guest), some(:checking_in(visit))) = (first, stage) else continue
    is_late = now - visit.reached >= 20 * ticks_per_second
    if evening.room.rails.places[guest] is none {
      expect (evening.crowd.stages[guest] == :seated) == is_late
      if is_late { gave_up += 1 }
    }
  }

  expect gave_up > 1_000 and not evening.crowd.is_checking_in()
  expect evening.crowd.tally.checked_in + evening.crowd.tally.kept == 10_000
}

test "the cloakroom has just the loops, transfer points and counters of its plan" {
  plan = each(Preset.all).plan()
  room = Evening.new(plan, Program.new(1, guests: 10)).room
  expect room.rails.all.map(rail => rail.size()) == plan.tracks.map(track => track.hook_count())
  expect room.counters == plan.counters
  expect room.rails.crossings.map(it => (it.from, it.to))
    == plan.transfers.flat_map(it => [(it.one_end, it.other_end), (it.other_end, it.one_end)])
}

test "the loops only tidy during the keynote, and stop while a delegation is leaving" {
  var evening = Evening.new(chain(2), Program.new(1, guests: 400))
  while evening.phase() == :check_in {
    expect evening.chore() != :tidy
    evening.step()
  }

  for guest in 0..20 { evening.send_home(guest) }
  expect evening.chore() == :tidy
  evening.send_home(20)
  expect evening.chore() == :rest

  for _ in 0..30 * ticks_per_second { evening.step() }
  expect evening.chore() == :tidy
  run_until(edit evening, :rush)
  expect evening.chore() == :rest
}

// A number that changes if any guest gets their coat at a different tick.
fn fingerprint_of_rest(edit evening: Evening) -> Int {
  var went_at: List<Int?> = List.filled(evening.delegations.size, none)
  while evening.phase() != :closed {
    expect evening.room.now < 3_600 * ticks_per_second
    served = evening.crowd.tally.served
    evening.step()
    if evening.crowd.tally.served == served { continue }
    for guest, stage in evening.crowd.stages {
      if stage == :gone and went_at[guest] is none { went_at[guest] = evening.room.now }
    }
  }

  var fingerprint = 0
  for tick in went_at {
    fingerprint = (fingerprint * 65_599 + (tick else 0)) % 1_000_000_007
  }

  fingerprint
}

// These numbers were recorded from the program. Only a change to the crowd or the controller
// should need new ones.
test "on each ready-made plan, the guests get their coats at the moments that were recorded" {
  set_time_limit(3m)
  (preset, recorded) = each(
    (Preset.peacock, 716_461_366),
    (Preset.clockwork, 886_114_154),
    (Preset.rainbow, 57_196_091),
  )
  var evening = Evening.new(preset.plan(), Program.new(1))
  expect fingerprint_of_rest(edit evening) == recorded
}

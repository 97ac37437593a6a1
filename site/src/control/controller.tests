import random
import ../rules/cloakroom { Guest }
import ../rules/rails { Station }
import ./sweep

const plenty_of_patience = 1_000_000

// One rail of 100 hooks, whose coats are these distances short of its counter.
fn one_rail(distances: [Size], patience: Size) -> Cloakroom {
  var room = Cloakroom.new(distances.size, patience)
  room.add_rail(100)
  room.add_counter(Station { rail: 0, position: 0 })
  for distance in 0..100 {
    if distances.find(distance) is some(guest) { expect room.check_in(guest, 0) }
    room.turn(0, :forward)
  }

  room
}

// Runs until nobody is waiting, and returns the guests in the order that they were served.
fn serve_all(edit room: Cloakroom) -> List<Guest> {
  var controller = Controller.new(room, []), served = List<Guest>()
  while not room.waiting.is_empty() {
    expect room.now < 100_000
    served.append(controller.step(edit room).map(errand => errand.guest))
  }

  served
}

test "one sweep serves several requests, in the order that their coats come round" {
  var room = one_rail([30, 10, 97, 20], plenty_of_patience)
  for guest in 0..4 {
    expect room.ask(guest, 0)
    room.tick()
  }

  started = room.now
  expect serve_all(edit room) == [2, 1, 3, 0]
  expect room.now - started == 3 + 3 + 30 + 1
}

test "a rail turns straight to an overdue coat, past newer ones" {
  var room = one_rail([40, 10, 97], 5)
  expect room.ask(0, 0)
  for _ in 0..5 { room.tick() }
  expect room.ask(1, 0) and room.ask(2, 0)
  expect serve_all(edit room) == [0, 1, 2]
  expect room.now == 5 + 40 + 30 + 13 + 1
}

// Small rails that are joined at random, each with a counter, and full but for their spare hooks.
fn packed_tangle(edit rng: random.Rng, patience: Size) -> Cloakroom {
  var room = Cloakroom.new(100, patience), next_guest = 0
  for rail in 0..rng.between(2, 7) {
    room.add_rail(rng.between(2, 12))
    room.add_counter(any_station(edit rng, room, rail))
    for _ in 0..(if rail == 0 { 0 } else { rng.between(1, 2) }) {
      neighbor = rng.below(rail)
      room.add_transfer(any_station(edit rng, room, rail), any_station(edit rng, room, neighbor))
    }

    while steering.has_room(room.rails.all[rail]) {
      if room.check_in(next_guest, rail) { next_guest += 1 }
      room.turn(rail, :forward)
    }
  }

  room
}

fn any_station(edit rng: random.Rng, room: Cloakroom, rail: Size) -> Station {
  Station { rail, position: rng.below(room.rails.all[rail].size()) }
}

test "every coat gets out of a packed tangle of rails, to any counter" (seed: u32, patience: u8) {
  var rng = random.new(seed)
  var room = packed_tangle(edit rng, patience)
  var controller = Controller.new(room, [])
  for guest in 0..100 {
    _ = room.ask(guest, rng.below(room.counters.size))
    if rng.chance(0.3) { _ = controller.step(edit room) }
  }

  _ = serve_all(edit room)
  expect room.rails.places.all(place => place is none)
}

test "stowing and combing leave a hook free on every rail, so the coats can still get out" (
  seed: u32,
) {
  var rng = random.new(seed)
  var room = packed_tangle(edit rng, plenty_of_patience)

  // A few guests leave first, which makes some room to work in.
  for _ in 0..rng.below(30) { _ = room.ask(rng.below(100), 0) }
  _ = serve_all(edit room)

  var controller = Controller.new(room, List.filled_by(100, _ => Delegation.all[rng.below(3)]))
  (chore, has_latecomers) = (each(Chore.stow, Chore.tidy), each(false, true))
  for _ in 0..400 {
    // A latecomer may take a hook that a comb has emptied, and means to fill again.
    rail = rng.below(room.counters.size)
    if has_latecomers and steering.has_room(room.rails.all[rail]) {
      _ = room.check_in(rng.below(100), rail)
    }

    _ = controller.step(edit room, chore)
    expect room.rails.all.all(it => it.hooks.has(none))
  }

  for guest in 0..100 { _ = room.ask(guest, 0) }
  _ = serve_all(edit room)
  expect room.rails.places.all(place => place is none)
}

test "new coats are passed back, so that the farthest rail fills first" {
  var room = Cloakroom.new(100, plenty_of_patience), checked_in = 0
  for _ in 0..3 { room.add_rail(50) }
  room.add_counter(Station { rail: 0, position: 0 })
  for rail in 0..2 {
    room.add_transfer(Station { rail, position: 25 }, Station { rail: rail + 1, position: 0 })
  }

  var controller = Controller.new(room, [])
  for _ in 0..2_000 {
    if checked_in < 80 and room.check_in(checked_in, 0) { checked_in += 1 }
    _ = controller.step(edit room, :stow)
  }

  expect room.rails.all.map(rail => rail.coat_count) == [14, 33, 33]
}

// The number of stretches of neighboring hooks that have coats of one color.
fn band_count(room: Cloakroom, colors: [Delegation]) -> Int {
  var count = 0
  for rail in room.rails.all {
    shown = rail.hooks.map(load => load.map(coat => colors[coat]))
    for hook, color in shown {
      if color is not none and color != shown[rail.wrap(hook - 1)] { count += 1 }
    }
  }

  count
}

test "a quiet spell combs a jumble of four colors into a few long bands" (seed: u8) {
  var rng = random.new(seed)
  colors = List.filled_by(240, _ => Delegation.all[rng.below(4)])
  var room = Cloakroom.new(colors.size, plenty_of_patience)
  for rail in 0..2 {
    room.add_rail(200)
    room.add_counter(Station { rail, position: 0 })
  }

  room.add_transfer(Station { rail: 0, position: 70 }, Station { rail: 1, position: 20 })
  for guest in 0..colors.size {
    while not room.check_in(guest, guest % 2) { room.turn(guest % 2, :forward) }
  }

  var controller = Controller.new(room, colors)
  expect band_count(room, colors) > 140
  for _ in 0..5_000 { _ = controller.step(edit room, :tidy) }
  expect band_count(room, colors) <= 16
  expect controller.tidying.combs.is_empty()
}

test "a back rail doesn't double back for a newer coat while an older one is overdue" {
  var room = one_rail([40, 97], 5)
  room.add_rail(100)
  room.add_transfer(Station { rail: 0, position: 0 }, Station { rail: 1, position: 0 })
  room.add_counter(Station { rail: 1, position: 0 })
  expect room.ask(0, 1)
  for _ in 0..5 { room.tick() }
  expect room.ask(1, 1)

  var controller = Controller.new(room, [])
  for _ in 0..=40 { _ = controller.step(edit room) }
  expect room.waiting == [1]
}

// Adds a rail of 100 hooks, with a counter where it's joined to position 0 of another.
fn add_branch(edit room: Cloakroom, from: Size) {
  room.add_rail(100)
  station = Station { rail: room.rails.all.size - 1, position: 0 }
  room.add_transfer(Station { rail: from, position: 0 }, station)
  room.add_counter(station)
}

// Runs until somebody is served, and returns who that was and in which tick.
fn first_served(edit room: Cloakroom) -> (Guest, Int) {
  var controller = Controller.new(room, [])
  loop {
    now = room.now
    expect now < 1_000
    if controller.step(edit room).first() is some(errand) { return (errand.guest, now) }
  }
}

test "a rail drops a haul that's under way when an older coat goes overdue" {
  (patience, expected) = each((plenty_of_patience, (1, 1 + 25)), (20, (0, 20 + 19 + 26)))
  var room = one_rail([26, 75], patience)
  add_branch(edit room, 0)
  add_branch(edit room, 0)
  expect room.ask(0, 1)
  room.tick()
  expect room.ask(1, 2)
  expect first_served(edit room) == expected
}

test "the next rail drops its own work, and has its last empty hook ready for an overdue coat" {
  var room = Cloakroom.new(100, 1)
  room.add_rail(100)
  room.add_counter(Station { rail: 0, position: 0 })
  add_branch(edit room, 0)
  add_branch(edit room, 1)

  // Each guest's number is how far their coat is short of the transfer point. Guest 30's hook on
  // rail 1 is left empty, since that coat is on rail 0.
  for guest in 0..100 {
    expect room.check_in(guest, if guest == 30 { 0 } else { 1 })
    for rail in 0..2 { room.turn(rail, :forward) }
  }

  expect room.ask(30, 1)
  room.tick()
  expect room.ask(60, 2)
  expect first_served(edit room) == (30, 1 + 30)
}

test "of two ways off its rail, a coat's distance is measured to the nearer" {
  var room = one_rail([45], plenty_of_patience)
  add_branch(edit room, 0)
  room.add_transfer(Station { rail: 0, position: 50 }, Station { rail: 1, position: 50 })
  expect room.ask(0, 1)
  stop = Errand.of(0, room)?.nearest_stop(room, Routes.of(room))
  expect stop == sweep.Stop { ahead: 95, behind: 5 }
}

// ## Hurrying

test "a rail turns the shorter way to a hurried coat, and then goes back to the others" {
  (hurried, expected) = each((0, (0, 40)), (1, (1, 30)))
  var room = one_rail([40, 70, 99, 1], plenty_of_patience)
  room.add_counter(Station { rail: 0, position: 50 })
  expect room.ask(2, 1) and room.ask(3, 1) and room.ask(hurried, 0)
  room.hurry(hurried)
  expect first_served(edit room) == expected
  expect room.hurried is none and serve_all(edit room).sorted() == [2, 3]
}

test "a hurried coat makes for the nearest transfer point that leads to its counter" {
  var room = one_rail([45], plenty_of_patience)
  add_branch(edit room, 0)
  room.add_transfer(Station { rail: 0, position: 40 }, Station { rail: 1, position: 0 })
  room.add_rail(100)
  room.add_transfer(Station { rail: 0, position: 56 }, Station { rail: 2, position: 0 })
  expect room.ask(0, 1)
  room.hurry(0)
  expect first_served(edit room) == (0, 15)
}

// Rail 0 has coats 0 to 9, each that far plus one short of the transfer point. Rail 1 is full but
// for a few hooks, which are just past it. Its counter is on the far side.
fn crowded_branch(empty_hooks: Size, patience: Size) -> Cloakroom {
  var room = Cloakroom.new(110, patience)
  room.add_rail(100)
  room.add_counter(Station { rail: 0, position: 0 })
  add_branch(edit room, 0)
  room.add_counter(Station { rail: 1, position: 50 })
  for at in 0..100 {
    if 1 <= at <= 10 { expect room.check_in(at - 1, 0) }
    if at < 100 - empty_hooks { expect room.check_in(10 + at, 1) }
    for rail in 0..2 { room.turn(rail, :forward) }
  }

  room
}

test "the next rail holds out an empty hook, and no coat that passes first takes it" {
  var room = crowded_branch(2, plenty_of_patience)
  for guest in 0..9 { expect room.ask(guest, 2) }
  room.tick()
  expect room.ask(9, 2)
  room.hurry(9)
  expect first_served(edit room) == (9, 1 + 10 + 50)
  expect serve_all(edit room).size == 9
}

test "a hurried coat waits for room, and doesn't take the last empty hook from the oldest" {
  var room = crowded_branch(1, plenty_of_patience)
  expect room.ask(9, 2) and room.ask(0, 2)
  room.hurry(0)
  expect serve_all(edit room) == [9, 0]
}

test "a hurried coat gives its rail up to an older overdue one, and then takes it back" {
  var room = one_rail([40, 10, 97], 5)
  expect room.ask(0, 0)
  for _ in 0..5 { room.tick() }
  expect room.ask(1, 0) and room.ask(2, 0)
  room.hurry(2)
  var controller = Controller.new(room, [])
  for _ in 0..40 { expect controller.step(edit room).is_empty() }
  expect controller.step(edit room).map(errand => errand.guest) == [0]

  // Coat 1 is on its way to the counter, so it's handed over as it passes.
  for _ in 0..42 { _ = controller.step(edit room) }
  expect room.waiting == [2] and controller.step(edit room).size == 1
}

test "a hurried coat goes ahead of its own round, though that's overdue" {
  var room = one_rail([40, 90], 5)
  expect room.ask(1, 0) and room.ask(0, 0)
  for _ in 0..5 { room.tick() }
  room.hurry(0)
  expect first_served(edit room) == (0, 5 + 40)
}

test "a hurried coat waits at its counter while an overdue one is fetched on another rail" {
  var room = Cloakroom.new(2, 5)
  for rail, distance in [40, 10] {
    room.add_rail(100)
    room.add_counter(Station { rail, position: 0 })
    expect room.check_in(rail, rail)
    for _ in 0..distance { room.turn(rail, :backward) }
  }

  expect room.ask(0, 0)
  for _ in 0..5 { room.tick() }
  expect room.ask(1, 1)
  room.hurry(1)
  expect first_served(edit room) == (0, 5 + 40) and room.waiting.is_empty()
}

test "whatever is hurried, every coat gets out of a packed tangle, and the overdue go first" (
  seed: u32,
  patience: u8,
) {
  var rng = random.new(seed)
  var room = packed_tangle(edit rng, patience)
  var controller = Controller.new(room, []), asked = 0

  // One player is always changing their mind, and the other waits for each coat.
  fickleness = each(0.5, 0.0)
  while asked < 100 or not room.waiting.is_empty() {
    expect room.now < 100_000
    while asked < 100 and rng.chance(0.7) {
      _ = room.ask(asked, rng.below(room.counters.size))
      asked += 1
    }

    if not room.waiting.is_empty() and (room.hurried is none or rng.chance(fickleness)) {
      room.hurry(room.waiting[rng.below(room.waiting.size)])
    }

    served = controller.step(edit room)
    if room.waiting.first() is some(oldest) and room.tickets[oldest] is some(left) {
      was_overdue = room.now - 1 - left.since >= patience
      expect not was_overdue or served.all(errand => errand.ticket.since <= left.since)
    }
  }

  expect room.rails.places.all(place => place is none)
}

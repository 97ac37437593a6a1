const patience = 10

// One rail of four hooks, with a counter on each side. Guests 0, 1 and 2 have checked in, and their
// coats are at positions 2, 1 and 0. So guest 2's is at counter 0, and guest 0's is at counter 1.
fn three_coats() -> Cloakroom {
  var room = Cloakroom.new(4, patience)
  room.add_rail(4)
  room.add_counter(Station { rail: 0, position: 0 })
  room.add_counter(Station { rail: 0, position: 2 })
  for guest in 0..3 {
    room.turn(0, :forward)
    expect room.check_in(guest, 0)
  }

  room
}

fn pass_time(edit room: Cloakroom, ticks: Int) {
  for _ in 0..ticks { room.tick() }
}

test "a guest is handed their own coat, once it has come round to their counter" {
  var room = three_coats()
  expect room.ask(1, 0)
  expect room.hand_back(1) is none

  room.turn(0, :forward)
  expect room.hand_back(1) is none

  room.turn(0, :backward)
  room.turn(0, :backward)
  expect room.hand_back(1) == some(1)
  expect room.waiting.is_empty() and room.rails.all[0].coat_count == 2
}

test "nobody gets a coat without asking, asks twice, or asks for one that isn't here" {
  var room = three_coats()
  expect room.hand_back(2) is none
  expect room.ask(2, 0) and not room.ask(2, 1)
  expect not room.ask(3, 0)
}

test "a newer request goes first until an older one is overdue, even at another counter" {
  waited = each(patience - 1, patience)
  var room = three_coats()
  expect room.ask(1, 1)
  pass_time(edit room, waited)
  expect room.ask(2, 0)
  expect (room.hand_back(2) is none) == (waited == patience)
}

test "of two overdue requests, the older goes first" {
  var room = three_coats()
  expect room.ask(0, 1)
  room.tick()
  expect room.ask(2, 0)
  pass_time(edit room, 1_000)
  expect room.hand_back(2) is none
  expect room.hand_back(0) == some(0) and room.hand_back(2) == some(2)
}

test "requests that were made together don't hold each other up" {
  var room = three_coats()
  expect room.ask(1, 0) and room.ask(2, 0)
  pass_time(edit room, 1_000)
  expect room.hand_back(2) == some(2)
}

test "a coat is hurried only while it's on the rails" {
  var room = three_coats()
  room.hurry(3)
  expect room.hurried is none

  room.hurry(0)
  expect room.ask(0, 1) and room.ask(2, 0)
  expect room.hand_back(2) == some(2) and room.hurried == some(0)
  expect room.hand_back(0) == some(0) and room.hurried is none
}

test "a hurried coat isn't handed over ahead of an older one that's overdue" {
  var room = three_coats()
  expect room.ask(1, 1)
  pass_time(edit room, patience)
  expect room.ask(2, 0)
  room.hurry(2)
  expect room.hand_back(2) is none and room.hurried == some(2)
}

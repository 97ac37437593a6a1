const counter = Station { rail: 0, position: 0 }
const near_end = Station { rail: 0, position: 2 }
const far_end = Station { rail: 1, position: 1 }

// Two rails, of five hooks and three, with one transfer point between them.
fn two_rails() -> Rails {
  var rails = Rails.new(4)
  rails.add_rail(5)
  rails.add_rail(3)
  rails.add_transfer(near_end, far_end)
  rails
}

test "turning a rail moves every coat on it, and wraps round" {
  var rails = two_rails()
  expect rails.hang(0, counter) and rails.hang(1, near_end) and rails.hang(2, far_end)

  rails.turn(0, :backward)
  expect rails.coat_at(Station { rail: 0, position: 4 }) == some(0)
  expect rails.coat_at(Station { rail: 0, position: 1 }) == some(1)
  expect rails.coat_at(far_end) == some(2)
}

test "a hook takes one coat, and a coat takes one hook" {
  var rails = two_rails()
  expect rails.hang(0, counter)
  expect not rails.hang(1, counter)
  expect not rails.hang(0, near_end)
  expect rails.all[0].room() == 4
}

test "a coat crosses only when it's at the transfer point and faces an empty hook" {
  var rails = two_rails()
  expect rails.hang(0, counter) and rails.hang(1, far_end)
  expect rails.cross(0) is none

  rails.turn(0, :forward)
  rails.turn(0, :forward)
  expect rails.cross(0) is none

  rails.turn(1, :forward)
  expect rails.cross(0) == some(0)
  expect rails.coat_at(far_end) == some(0) and rails.coat_at(near_end) is none
  expect rails.all.map(rail => rail.coat_count) == [0, 2]
}

test "a coat that's taken down leaves its hook empty" {
  var rails = two_rails()
  expect rails.hang(3, counter)
  expect rails.take_down(counter) == some(3)
  expect rails.take_down(counter) is none and rails.places[3] is none
}

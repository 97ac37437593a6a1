// Stops on a rail of 100 hooks that has one way out.
fn stops_at(distances: [Size]) -> List<Stop> {
  distances.map(ahead => Stop { ahead, behind: 100 - ahead })
}

expect shortest([]).direction() is none
expect shortest(stops_at([10, 30, 20])) == Sweep { ahead: 30 }
expect shortest(stops_at([90, 70])) == Sweep { behind: 30 }

test "it's worth doubling back for a coat that has only just gone by" {
  var sweep = shortest(stops_at([30, 98]))
  var turns = List<Direction>()
  while sweep.direction() is some(turn) {
    turns.push(turn)
    sweep = sweep.after(turn)
  }

  expect turns == List.filled(2, Direction.backward) + List.filled(32, Direction.forward)
}

test "coats all round the rail are fetched in less than one lap" {
  expect shortest(stops_at([20, 40, 60, 80])).steps() == 80
}

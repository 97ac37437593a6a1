fn times_named(parties: [Party], guests: Size) -> List<Int> {
  var times = List.filled(guests, 0)
  for party in parties {
    for guest in party.first..party.first + party.size { times[guest] += 1 }
  }

  times
}

test "everyone arrives once before the keynote, and is due to leave after it" (
  seed: u8,
  guests: u8,
) {
  program = Program.new(seed, guests)
  expect program.delegations.size == guests
  expect times_named(program.arrivals, guests).all(times => times == 1)
  expect times_named(program.departures, guests).all(times => times == 1)
  expect program.arrivals.all(party => party.sets_off < keynote_starts)
  expect program.departures.all(party => party.sets_off >= keynote_ends)
}

test "a party is all of one delegation" {
  program = Program.new(1)
  expect program.delegations.size == 10_000
  for party in program.arrivals {
    expect program.delegations[party.first] == program.delegations[party.first + party.size - 1]
  }
}

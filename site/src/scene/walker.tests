import ../crowd/crowd { walk_ticks }
import ../crowd/program { ticks_per_second }

test "a guest gets from the street to a counter in the time allowed, without crossing the seats" (
  guest: u16,
) {
  counter = Spot { angle: each(F32(0.2), 1.57, 2.4), radius: 34 }
  var spot = doorstep(guest, counter)
  for _ in 0..walk_ticks {
    spot.walk_toward(counter, guest, 1 / F32(ticks_per_second))
    expect spot.radius > auditorium_radius
  }

  expect (spot.place() - counter.place()).length() < 1
}

test "every seat is in the auditorium" {
  for guest in 0..10_000 {
    place = seat(guest, 10_000).place()
    expect place.length() < auditorium_radius and place.y < 0
  }
}

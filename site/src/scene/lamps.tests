import ../crowd/program { Program }
import ../plan/presets { Preset }

test "a lamp is white while its coat comes nearer, and blue while it goes away" {
  var evening = Evening.new(Preset.peacock.plan(), Program.new(1, guests: 100))
  while evening.room.waiting.is_empty() { evening.step() }
  errand = Errand.of(evening.room.waiting[0], evening.room) else panic("it's waiting")
  stop = errand.nearest_stop(evening.room, evening.controller.routes) else panic("there's room")

  toward: F32 = if stop.ahead < stop.behind { 1 } else { -1 }
  expect color_of(errand, evening, Spin { speed: toward }).r > 0.99
  expect color_of(errand, evening, Spin { speed: -toward }).r < 0.05
}

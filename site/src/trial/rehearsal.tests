import ../samples { three_rings }
import ../world { World }

test "a trial's evenings give what they do when they're watched, however they're sliced" {
  set_time_limit(3m)
  ticks = each(1, 777)
  var world = World.new(three_rings())
  for number in 1..=4 {
    var rehearsal = Rehearsal.new(three_rings(), number), last_percent = 0
    loop {
      match rehearsal.play(ticks) {
        :playing(percent) => {
          expect last_percent <= percent <= 100
          last_percent = percent
        }
        :over(tally) => {
          while world.number == number { world.advance(0.1, 20) }
          expect world.last_result() == tally and tally.served == 448 and last_percent > 50
          break
        }
      }
    }
  }
}

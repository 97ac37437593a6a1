// How each rail is seen to turn. The real rails jump a whole hook in each tick, and can reverse at
// once, so the picture follows them a moment behind.
import shading { clamp, exp, mix, modulo }
import ../crowd/program { ticks_per_second }
import ../rules/rails { Rail }

// `turned` is in hooks. `speed` is 1 for a rail that's going forward flat out, and `lean` is the
// angle that its coats trail at. A rail isn't in use until there's a way from it to a counter.
pub data Spin {
  turned: F32 = 0,
  speed: F32 = 0,
  lean: F32 = 0,
  lean_rate: F32 = 0,
  is_in_use: Bool = true,
}

// `pace` is how many of the evening's seconds pass in a real one.
pub fn Spin.follow(edit self, rail: Rail, seconds: F32, pace: F32) {
  size = F32(rail.size())
  behind = modulo(F32(rail.turned) - @turned + size / 2, size) - size / 2
  step = behind * (1 - exp(seconds * -16 * max(pace, 1)))
  @turned = modulo(@turned + step, size)

  // The speed is averaged over the evening's time, so it holds still while that's paused.
  ticks = seconds * pace * F32(ticks_per_second)
  if ticks > 0 {
    @speed = mix(@speed, clamp(step / ticks, -1, 1), 1 - exp(ticks / -4))
  }

  // The coats swing like pendulums.
  @lean_rate += ((@speed * min(pace, 1) * 0.42 - @lean) * 70 - @lean_rate * 7) * seconds
  @lean += @lean_rate * seconds
}

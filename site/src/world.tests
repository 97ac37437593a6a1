import ./crowd/program { keynote_ends, keynote_starts }

fn run_frames(edit world: World, count: Int, pace: F32) {
  for _ in 0..count { world.advance(0.05, pace) }
}

test "the evening runs at the pace that's asked for" {
  var world = World.new(Plan.empty())
  run_frames(edit world, 20, 0)
  expect world.evening.room.now == 0
  run_frames(edit world, 20, 4)
  expect world.evening.room.now == 4 * ticks_per_second
}

test "skipping stops at the start of a phase, and skipping back replays the same evening" {
  var world = World.new(Plan.empty())
  world.obey(:skip_to(:rush))
  run_frames(edit world, 120, 0)
  expect world.evening.room.now == keynote_ends

  world.obey(:skip_to(:keynote))
  run_frames(edit world, 60, 0)
  expect world.evening.room.now == keynote_starts and world.number == 1
}

test "when everyone has gone, the result is kept and a new crowd comes" {
  var world = World.new(Plan.empty(), head_start: keynote_ends)
  first_crowd = world.evening.delegations
  run_frames(edit world, 80, 12)
  expect world.number == 2 and world.evening.phase() == :check_in
  expect world.last_result?.kept == 10_000 and world.evening.delegations != first_crowd
}

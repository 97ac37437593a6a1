import ./crowd/program { keynote_starts }
import ./plan/presets { Preset }

fn run_frames(edit world: World, count: Int, pace: F32) {
  for _ in 0..count { world.advance(0.05, pace) }
}

test "the evening runs at the pace that's asked for" {
  var world = World.new(Plan.empty())
  run_frames(edit world, 20, 0)
  expect world.evening.room.now == 0
  run_frames(edit world, 20, 4)
  expect world.evening.room.now == 4 * ticks_per_second
}

test "skipping stops on the tick, and skipping back replays the same evening" {
  var world = World.new(Plan.empty())
  world.obey(:skip_to(keynote_ends))
  run_frames(edit world, 120, 0)
  expect world.evening.room.now == keynote_ends

  world.obey(:skip_to(keynote_starts))
  run_frames(edit world, 60, 0)
  expect world.evening.room.now == keynote_starts and world.number == 1
}

test "when everyone has gone, the result is kept and a new crowd comes" {
  var world = World.new(Plan.empty(), head_start: keynote_ends)
  first_crowd = world.evening.delegations
  run_frames(edit world, 80, 12)
  expect world.number == 2 and world.evening.phase() == :check_in
  expect world.last_result?.kept == 10_000 and world.evening.delegations != first_crowd
}

fn peacock_at_the_keynote() -> World {
  var world = World.new(Preset.peacock.plan(), head_start: keynote_starts)
  world.advance(0.05, 0)
  world
}

test "picking a coat sends its owner for it, and picking bare floor lets it go" {
  var world = peacock_at_the_keynote()
  hook = world.evening.room.rails.places[4_000] else panic("it was checked in")
  position = world.evening.room.rails.all[hook.rail].position_of(hook.number)
  world.obey(:pick(world.plan.tracks[hook.rail].pose(F32(position)).hook_place()))
  expect world.scene.followed == some(4_000)

  run_frames(edit world, 30, 10)
  expect world.evening.crowd.stages[4_000] == :gone
    and world.evening.room.rails.places[4_000] is none

  world.obey(:pick(shading.vec2(-90, -90)))
  expect world.scene.followed is none
}

test "a delegation can be sent home early, while the rest stay" {
  var world = peacock_at_the_keynote()
  world.obey(:send_home(:florists))
  for guest, stage in world.evening.crowd.stages {
    expect (stage is :collecting(_)) == (world.evening.delegations[guest] == :florists)
  }
}

test "taking a piece away replays the evening to the same moment, on the new plan" {
  var world = peacock_at_the_keynote()
  var plan = Preset.peacock.plan()
  plan.remove(:rail(plan.tracks[4]))
  world.obey(:switch_to(plan))
  run_frames(edit world, 60, 0)
  expect world.evening.room.now == keynote_starts and world.evening.room.rails.all.size == 44
  expect world.evening.crowd.tally.checked_in == 10_000
}

import ./crowd/program { keynote_starts }
import ./plan/presets { Preset }
import ./rules/rails { Hook }
import ./samples { coat_place, left_ring, pose_of, three_rings }

fn run_frames(edit world: World, count: Int, pace: F32) {
  for _ in 0..count { world.advance(0.05, pace) }
}

test "the evening runs at the pace that's asked for" {
  var world = World.new(Plan.empty())
  run_frames(edit world, 20, 0)
  expect world.evening.room.now == 0
  run_frames(edit world, 20, 4)
  expect world.evening.room.now == 4 * ticks_per_second
}

test "skipping stops on the tick, and skipping back replays the same evening" {
  var world = World.new(Plan.empty())
  world.obey(:skip_to(keynote_ends))
  run_frames(edit world, 120, 0)
  expect world.evening.room.now == keynote_ends

  world.obey(:skip_to(keynote_starts))
  run_frames(edit world, 60, 0)
  expect world.evening.room.now == keynote_starts and world.number == 1
}

test "when everyone has gone, the result is kept and a new crowd comes" {
  var world = World.new(Plan.empty(), head_start: keynote_ends)
  first_crowd = world.evening.delegations
  run_frames(edit world, 80, 12)
  expect world.number == 2 and world.evening.phase() == :check_in
  expect world.last_result()?.kept == 10_000 and world.evening.delegations != first_crowd
}

fn peacock_at_the_keynote() -> World {
  var world = World.new(Preset.peacock.plan(), head_start: keynote_starts)
  world.advance(0.05, 0)
  world
}

test "picking a coat sends its owner for it, and picking bare floor lets it go" {
  var world = peacock_at_the_keynote()
  world.obey(:pick(coat_place(4_000, world.evening, world.plan)))
  expect world.scene.followed == some(4_000)

  run_frames(edit world, 30, 10)
  expect world.evening.crowd.stages[4_000] == :gone
    and world.evening.room.rails.places[4_000] is none

  world.obey(:pick(shading.vec2(-90, -90)))
  expect world.scene.followed is none
}

test "picking a coat by its hem doesn't pick one from the next loop" {
  var world = peacock_at_the_keynote()
  rail = world.evening.room.rails.all[22]
  number = rail.hooks.find_where(load => load is not none) else panic("it has coats")
  pose = pose_of(Hook { rail: 22, number }, world.evening, world.plan)
  world.obey(:pick(pose.hook_place() + pose.outward() * 1.6))
  picked = world.scene.followed else panic("there's a coat there")
  expect world.evening.room.rails.places[picked]?.rail == some(22)
}

test "a delegation can be sent home early, while the rest stay" {
  var world = peacock_at_the_keynote()
  world.obey(:send_home(:florists))
  for guest, stage in world.evening.crowd.stages {
    expect (stage is :collecting(_)) == (world.evening.delegations[guest] == :florists)
  }
}

test "a delegation that's sent home while it's still arriving leaves too" {
  var world = World.new(three_rings(), head_start: 56 * ticks_per_second)
  world.obey(:send_home(:jugglers))
  run_frames(edit world, 100, 12)
  expect world.evening.phase() == :keynote
  stayed = List
    .filled_by(10_000, guest => guest)
    .count(
      guest => world.evening.delegations[guest] == :jugglers
        and world.evening.crowd.stages[guest] != :gone
    )
  expect stayed == 0
}

test "taking a piece away replays the evening to the same moment, on the new plan" {
  var world = peacock_at_the_keynote()
  var plan = Preset.peacock.plan()
  plan.remove(:rail(plan.tracks[4]))
  world.obey(:switch_to(plan))
  run_frames(edit world, 60, 0)
  expect world.evening.room.now == keynote_starts and world.evening.room.rails.all.size == 44
  expect world.evening.crowd.tally.checked_in == 10_000
}

test "changing plans during the rush goes back to its start, with the same crowd" {
  var world = World.new(three_rings(), head_start: keynote_ends + 10 * ticks_per_second)
  crowd = world.evening.delegations
  expect world.evening.crowd.gone_count > 1_000

  world.obey(:switch_to(Plan.empty()))
  run_frames(edit world, 150, 0)
  expect world.evening.room.now == keynote_ends and world.evening.delegations == crowd
  expect world.evening.crowd.gone_count <= 10 and world.evening.crowd.tally.checked_in == 0
}

test "a second change of plan, in the middle of a replay, doesn't lose the time" {
  var world = World.new(Plan.empty(), head_start: keynote_starts)
  world.obey(:switch_to(Plan.empty()))
  run_frames(edit world, 5, 0)
  world.obey(:switch_to(three_rings()))
  run_frames(edit world, 60, 0)
  expect world.evening.room.now == keynote_starts and world.evening.crowd.tally.checked_in == 448
}

test "the first counter replays the evening, and a later one joins it with no coat moved" {
  var plan = three_rings()
  first = Piece.counter(plan.counters[0])
  plan.remove(first)
  var world = World.new(plan, head_start: keynote_starts)
  expect world.evening.crowd.tally.kept == 10_000

  world.obey(:build(first))
  run_frames(edit world, 60, 0)
  expect world.evening.room.now == keynote_starts and world.evening.crowd.tally.checked_in == 448

  rails = copy world.evening.room.rails
  world.obey(:build(:counter(plan.station_on(2, left_ring))))
  expect world.evening.room.counters.size == 2
  expect world.evening.room.now == keynote_starts and world.evening.room.rails == rails
}

test "a delegation that's being pointed at stays picked out when the next evening begins" {
  var world = World.new(Plan.empty(), head_start: keynote_ends)
  world.obey(:highlight(:florists))
  run_frames(edit world, 80, 12)
  expect world.number == 2 and world.scene.highlighted == :florists
}

test "only pointing changes which delegation is picked out" {
  var world = World.new(three_rings(), head_start: 10)
  world.obey(:highlight(:florists))
  world.obey(
    each(
      Command.skip_to(0),
      Command.skip_to(keynote_starts),
      Command.pick(left_ring),
      Command.send_home(:jugglers),
      Command.build(:counter(world.plan.station_on(2, left_ring))),
      Command.switch_to(Plan.empty()),
    )
  )
  run_frames(edit world, 2, 1)
  expect world.scene.highlighted == :florists
}

// ## Hurrying

fn pick_coat(edit world: World, guest: Guest) {
  // A coat that has changed hooks has to land first.
  world.advance(0.3, 0)
  world.obey(:pick(coat_place(guest, world.evening, world.plan)))
  expect world.scene.followed == guest
}

fn coat_on(rail: Size, world: World) -> Guest {
  world.evening.room.rails.all[rail].hooks.filter_map(load => load)[0]
}

test "only the followed coat is hurried, and only until another is followed" {
  var world = World.new(three_rings(), head_start: keynote_starts)
  (one, other) = (coat_on(0, world), coat_on(1, world))
  pick_coat(edit world, one)
  world.obey(:hurry(other))
  expect world.evening.room.hurried is none

  world.obey(:hurry(one))
  pick_coat(edit world, one)
  expect world.evening.room.hurried == one
  pick_coat(edit world, other)
  expect world.evening.room.hurried is none
  pick_coat(edit world, one)
  expect world.evening.room.hurried is none
}

test "hurrying ends when it's stopped, the coat is let go or the evening starts again" {
  var world = World.new(three_rings(), head_start: keynote_starts)
  coat = coat_on(1, world)
  pick_coat(edit world, coat)
  world.obey(:hurry(coat))
  (command, goes_on) = each(
    (Command.stop_hurrying, false),
    (Command.pick(left_ring), false),
    (Command.skip_to(0), false),
    (Command.switch_to(three_rings()), false),
    (Command.skip_to(keynote_starts + 100), true),
    (Command.send_home(:jugglers), true),
    (Command.highlight(:florists), true),
    (Command.build(:counter(world.plan.station_on(2, left_ring))), true),
  )
  world.obey(command)
  run_frames(edit world, 60, 0)
  expect world.evening.room.hurried == if goes_on { some(coat) } else { none }
}

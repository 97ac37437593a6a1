import ../hall_tab { three_rings }
import ../plan/plan { Plan }
import ../plan/presets { Preset }

test "the figures in a slow rush match a count of the guests, one by one" {
  set_time_limit(3m)
  var world = World.new(Preset.rainbow.plan(), head_start: keynote_ends)
  var most_overdue = 0
  for _ in 0..20 {
    world.advance(0.1, 50)
    (status, room, stages) = (Status.of(world), world.evening.room, world.evening.crowd.stages)
    expect status.hanging == room.rails.places.count(place => place is not none)
    expect status.waiting == stages.count(stage => stage is :collecting(_))
    expect status.overdue == room.tickets.count(
      it => it is some(ticket) and room.now - ticket.since >= 30 * ticks_per_second
    )
    expect status.percent_done == stages.count(stage => stage == :gone) / 100
    expect status.caption.starts_with("A ticket is overdue.") == (status.overdue > 0)
    most_overdue = max(most_overdue, status.overdue)
  }

  expect most_overdue > 0
}

test "the gauge shows how far the check-in and the keynote have got" {
  (seconds, phase, percent) =
    each((15, Phase.check_in, 20), (75, Phase.keynote, 0), (138, Phase.keynote, 70))
  status = Status.of(World.new(three_rings(), head_start: seconds * ticks_per_second))
  expect status.phase == phase and status.percent_done == percent
}

test "a followed coat's distance counts down a hook a tick, to the transfer point and the counter" {
  var evening =
    copy World.new(three_rings(), head_start: keynote_ends - 20 * ticks_per_second).evening
  guest = evening.room.rails.all[1].hooks.filter_map(it => it)[0]
  evening.send_home(guest)
  var news = List<Text>()
  while evening.crowd.stages[guest] != :gone {
    expect evening.room.now < keynote_ends
    if evening.room.tickets[guest] is not none { news.push(story_of(guest, evening).news) }
    evening.step()
  }

  expect news[news.size - 3..] == [
    "It's 2 hooks from the counter.",
    "It's 1 hook from the counter.",
    "It's 0 hooks from the counter.",
  ]
  expect news.has("It's 2 hooks from a transfer point, with 1 transfer to go.")
}

test "an evening's result is given in whole seconds" {
  var tally = Tally.new()
  expect summary(tally) == "Nobody could leave a coat."
  tally.count_served(3 * ticks_per_second, false)
  expect summary(tally).ends_with("The average wait was 3 s, and the longest 3 s. None overdue.")
  tally.count_served(44 * ticks_per_second, true)
  tally.count_served(6 * ticks_per_second, false)
  expect summary(tally)
    == "3 coats went home. The average wait was 18 s, and the longest 44 s. 1 overdue."
}

// Clockwork with one counter, where guests are still checking in long after the keynote has begun.
fn jammed_plan() -> Plan {
  var plan = Preset.clockwork.plan()
  while plan.counters.size > 1 { plan.remove(:counter(plan.counters[1])) }
  plan
}

test "the caption doesn't say that all is quiet while thousands are in line" {
  world = World.new(jammed_plan(), head_start: keynote_starts)
  expect world.evening.crowd.lines[0].checking_in.size > 2_000
  expect not caption(world.evening).starts_with("All is quiet")
}

test "all through a keynote, the caption says that it's quiet just when it is" {
  set_time_limit(3m)
  var evening =
    copy World.new(each(jammed_plan(), three_rings()), head_start: keynote_starts).evening
  for second in 0..90 {
    if second == 70 {
      for guest in 0..1_000 { evening.send_home(guest) }
    }

    stages = evening.crowd.stages
    is_quiet = not stages.any(stage => stage is :checking_in(_))
      and stages.count(stage => stage is :collecting(_)) <= 20
      and evening.room.most_overdue() is none
    expect caption(evening).starts_with("All is quiet") == is_quiet
    for _ in 0..ticks_per_second { evening.step() }
  }
}

// ## The line

test "a guest who has stood at the counter for a minute isn't said to be on the way" {
  set_time_limit(3m)
  evening = World.new(Preset.rainbow.plan(), head_start: 20_800).evening
  expect story_of(9_675, evening).title.starts_with("Coat 9,676")
  expect story_of(9_675, evening).news
    == "Its owner is in line with 541 ahead, and has stood there for 63 s."
  expect story_of(2_626, evening).news
    == "Its owner is in line with nobody ahead, and has stood there for 79 s."
}

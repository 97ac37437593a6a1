import random
import ../crowd/program { Delegation, Program }
import ../plan/plan { Plan }
import ../plan/presets { Preset }
import ../rules/cloakroom { Ticket }
import ../samples { evening_at, jammed_plan, three_rings }

test "the figures in a slow rush match a count of the guests, one by one" {
  set_time_limit(3m)
  var world = World.new(Preset.rainbow.plan(), head_start: keynote_ends)
  var most_overdue = 0
  for _ in 0..20 {
    world.advance(0.1, 50)
    (status, room, stages) = (Status.of(world), world.evening.room, world.evening.crowd.stages)
    expect status.hanging == room.rails.places.count(place => place is not none)
    expect status.waiting == stages.count(stage => stage is :collecting(_))
    expect status.in_line == world.evening.crowd.lines.sum(
      lines => lines.collecting.count(
        guest => stages[guest] is :collecting(visit) and visit.reached <= room.now
      )
    )
    expect status.overdue == room.tickets.count(
      it => it is some(ticket) and room.now - ticket.since >= 30 * ticks_per_second
    )
    expect status.percent_done == stages.count(stage => stage == :gone) / 100
    expect status.caption.starts_with("A ticket is overdue.") == (status.overdue > 0)
    most_overdue = max(most_overdue, status.overdue)
  }

  expect most_overdue > 0
}

test "the gauge shows how far the check-in and the keynote have got" {
  (seconds, phase, percent) =
    each((15, Phase.check_in, 20), (75, Phase.keynote, 0), (138, Phase.keynote, 70))
  status = Status.of(World.new(three_rings(), head_start: seconds * ticks_per_second))
  expect status.phase == phase and status.percent_done == percent
}

test "a followed coat's distance counts down a hook a tick, to the transfer point and the counter" {
  var evening = evening_at(keynote_ends - 20 * ticks_per_second, three_rings())
  guest = evening.room.rails.all[1].hooks.filter_map(it => it)[0]
  evening.send_home(guest)
  var news = List<Text>()
  while evening.crowd.stages[guest] != :gone {
    expect evening.room.now < keynote_ends
    if evening.room.tickets[guest] is not none { news.push(story_of(guest, evening).news) }
    evening.step()
  }

  expect news[news.size - 3..] == [
    "It's 2 hooks from the counter.",
    "It's 1 hook from the counter.",
    "It's 0 hooks from the counter.",
  ]
  expect news.has("It's 2 hooks from a transfer point, with 1 transfer to go.")
}

fn serve(edit tally: Tally, wait: Int, was_overdue: Bool) {
  tally.count_served(Ticket { counter: 0, since: 0, hung_on: 0 }, 0, wait, was_overdue)
}

test "an evening's result is given in whole seconds" {
  var tally = Tally.new()
  expect summary(tally) == "Nobody could leave a coat."
  serve(edit tally, 3 * ticks_per_second, false)
  expect summary(tally).ends_with(
    "The average wait was 3 s, and the longest 3 s. None overdue. Nobody waited 30 s or more."
  )
  serve(edit tally, 44 * ticks_per_second, true)
  serve(edit tally, 6 * ticks_per_second, false)
  expect summary(tally)
    == "3 coats went home. The average wait was 18 s, and the longest 44 s. 1 overdue. 1 guest waited 30 s or more."
}

test "a wait is long from 30 seconds on, though the ticket was never overdue" {
  var tally = Tally.new()
  serve(edit tally, 30 * ticks_per_second - 1, false)
  expect tally.long_waits == 0
  serve(edit tally, 30 * ticks_per_second, false)
  expect summary(tally).ends_with("None overdue. 1 guest waited 30 s or more.")
}

test "the caption doesn't say that all is quiet while thousands are in line" {
  evening = evening_at(keynote_starts, jammed_plan())
  expect evening.crowd.lines[0].checking_in.size > 2_000
  expect not caption(evening).starts_with("All is quiet")
}

test "all through a keynote, the caption says that it's quiet just when it is" {
  set_time_limit(3m)
  var evening = evening_at(keynote_starts, each(jammed_plan(), three_rings()))
  for second in 0..90 {
    if second == 70 {
      for guest in 0..1_000 { evening.send_home(guest) }
    }

    stages = evening.crowd.stages
    is_quiet = not stages.any(stage => stage is :checking_in(_))
      and stages.count(stage => stage is :collecting(_)) <= 20
      and evening.room.most_overdue() is none
    expect caption(evening).starts_with("All is quiet") == is_quiet
    for _ in 0..ticks_per_second { evening.step() }
  }
}

// ## The line

test "a guest who has stood at the counter for a minute isn't said to be on the way" {
  set_time_limit(3m)
  evening = evening_at(20_800, Preset.rainbow.plan())
  expect story_of(9_675, evening).title.starts_with("Coat 9,676")
  expect story_of(9_675, evening).news
    == "Its owner is in line with 541 ahead, and has stood there for 63 s."
  expect story_of(2_626, evening).news
    == "Its owner is in line with nobody ahead, and has stood there for 79 s."
}

fn waiting_in_line_and_overdue(world: World) -> (Int, Int, Int) {
  status = Status.of(world)
  (status.waiting, status.in_line, status.overdue)
}

fn skip_to(edit world: World, tick: Int) {
  world.obey(:skip_to(tick))
  while world.evening.room.now < tick { world.advance(0.05, 0) }
}

test "on the rainbow, the figures and the stories agree on who is walking and who is in line" {
  set_time_limit(3m)
  var world = World.new(Preset.rainbow.plan(), head_start: 14_400)
  expect waiting_in_line_and_overdue(world) == (4_312, 585, 0)
  expect world.evening.room.waiting.size == 2_248
  stories = List.filled_by(10_000, guest => story_of(guest, world.evening).news)
  expect stories[7_509] == "Its owner is on the way to hand in the ticket."
  expect stories.count(news => news.contains("in line")) == 585
  expect stories.count(news => news.contains("on the way")) == 4_312 - 585 - 2_248

  skip_to(edit world, 20_800)
  expect waiting_in_line_and_overdue(world) == (7_047, 4_768, 2_279)
}

fn peacock_sent_home_early() -> World {
  var world = World.new(Preset.peacock.plan(), head_start: 6_500)
  for delegation in Delegation.all { world.obey(:send_home(delegation)) }
  world
}

test "guests who are sent home together are in line from the tick at which they reach the counters" {
  var world = peacock_sent_home_early()
  skip_to(edit world, 6_899)
  expect waiting_in_line_and_overdue(world) == (10_000, 0, 0)
  skip_to(edit world, 6_900)
  expect waiting_in_line_and_overdue(world) == (10_000, 10_000, 0)
  skip_to(edit world, 6_901)
  expect waiting_in_line_and_overdue(world) == (10_000, 7_300, 0)
}

fn result_of(take world: World) -> Text {
  while world.last_result() is none {
    expect world.evening.room.now < 3_600 * ticks_per_second
    world.advance(0.1, 50)
  }

  summary(world.last_result() else panic("the evening has closed"))
}

test "an evening's result owns up to the long waits that made nobody overdue" {
  set_time_limit(3m)
  expect result_of(World.new(Preset.rainbow.plan()))
    == "7,900 coats went home. The average wait was 186 s, and the longest 272 s. 3,222 overdue. 7,437 guests waited 30 s or more."
  expect result_of(World.new(Preset.peacock.plan()))
    .ends_with(". 2 overdue. 28 guests waited 30 s or more.")
  expect result_of(peacock_sent_home_early())
    .ends_with("None overdue. 150 guests waited 30 s or more.")
}

type Closing = played_out | skipped_past | sent_home_with_no_coats
type Reopening = next_evening | skipped_back | plan_changed

test "however the hall closes, its result is given at once, and is kept however it opens again" {
  set_time_limit(3m)
  closing = each(Closing.all)
  var world = World.new(
    if closing == :sent_home_with_no_coats { Plan.empty() } else { three_rings() },
    head_start: keynote_starts,
  )
  expect Status.of(world).last_result is none
  for delegation in Delegation.all { world.obey(:send_home(delegation)) }
  match closing {
    :played_out => while world.evening.phase() != :closed { world.advance(0.1, 5) }
    :skipped_past => skip_to(edit world, keynote_ends)
    :sent_home_with_no_coats => {}
  }

  tally = copy world.evening.crowd.tally
  expect Status.of(world).phase == :closed and Status.of(world).last_result == tally
  match each(Reopening.all) {
    :next_evening => world.advance(1, 9)
    :skipped_back => world.obey(:skip_to(0))
    :plan_changed => world.obey(:switch_to(three_rings()))
  }

  expect Status.of(world).phase == :check_in and Status.of(world).last_result == tally

  // An evening that's cut short has no result.
  skip_to(edit world, 100)
  world.obey(:skip_to(0))
  expect Status.of(world).last_result == tally
}

test "guests who are checking in aren't counted as in line" {
  var world = World.new(each(Preset.peacock.plan(), jammed_plan()))
  var most_checking_in = 0
  for tick in ticks_per_second..keynote_starts by ticks_per_second {
    skip_to(edit world, tick)
    expect Status.of(world).in_line == 0
    most_checking_in = max(most_checking_in, world.evening.crowd.lines[0].checking_in.size)
  }

  expect most_checking_in > 0
}

// What an onlooker notes of a guest who gets up to leave. The walk to any counter takes 5 seconds.
data Leaver { guest: Guest, counter: Size, reaches: Int }

fn send_and_watch(edit evening: Evening, guest: Guest) -> Leaver? {
  if evening.crowd.stages[guest] != :seated { return none }
  evening.send_home(guest)
  :collecting(visit) = evening.crowd.stages[guest] else return none
  Leaver { guest, counter: visit.counter, reaches: evening.room.now + 5 * ticks_per_second }
}

// Checks each guest's story. The leavers are in the order that they got up. Returns how many are in
// line.
fn expect_true_stories(leavers: [Leaver], evening: Evening) -> Int {
  room = evening.room
  var in_line = List.filled(room.counters.size, 0)
  for leaver in leavers {
    news = story_of(leaver.guest, evening).news
    if room.rails.places[leaver.guest] is none {
      expect news == "It has gone home with its owner."
    } else if room.tickets[leaver.guest] is not none {
      expect news.starts_with("It's ") or news.starts_with("It has to wait")
    } else if room.now < leaver.reaches {
      expect news == "Its owner is on the way to hand in the ticket."
    } else {
      ahead = if in_line[leaver.counter] == 0 { "nobody" } else { "{in_line[leaver.counter]}" }
      seconds = (room.now - leaver.reaches) / ticks_per_second
      expect news == "Its owner is in line with {ahead} ahead, and has stood there for {seconds} s."
      in_line[leaver.counter] += 1
    }
  }

  in_line.sum()
}

// Guests are sent home at random, faster than either plan can serve them.
test "from their seat to the door, every guest's story is what an onlooker sees" {
  set_time_limit(3m)
  plan = each(three_rings(), Preset.rainbow.plan())
  var rng = random.new(each(0..3))
  program = Program { ..Program.new(rng.below(1_000), guests: 900), departures: [] }
  var evening = evening_at(keynote_starts, plan, program: program)

  var leavers = List<Leaver>(), most_in_line = 0
  for _ in 0..400 {
    for _ in 0..rng.below(30) {
      leavers.push(send_and_watch(edit evening, rng.below(900)) else continue)
    }

    for _ in 0..rng.below(30) { evening.step() }
    in_line = expect_true_stories(leavers, evening)
    expect evening.crowd.in_line_count(evening.room) == in_line
    most_in_line = max(most_in_line, in_line)
  }

  expect most_in_line > 50
}

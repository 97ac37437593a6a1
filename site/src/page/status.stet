// The figures and words that the page shows about the world.
import ../control/errand { Errand }
import ../control/stowing
import ../crowd/crowd { Visit }
import ../crowd/program { keynote_ends, keynote_starts, ticks_per_second }
import ../crowd/tally { Tally, long_wait }
import ../evening { Evening, Phase }
import ../rules/cloakroom { Cloakroom, Guest }
import ../world { World }

// `percent_done` is how far the current phase has got. `capacity` is in coats.
pub data Status {
  evening_number: Int = 1,
  phase: Phase = :check_in,
  percent_done: Int = 0,
  caption: Text = "",
  advice: Text? = none,
  hanging: Int = 0,
  capacity: Int = 0,
  waiting: Int = 0,
  in_line: Int = 0,
  overdue: Int = 0,
  tally: Tally = Tally.new(),
  last_result: Tally? = none,
  followed: Story? = none,
}

// What's happening to one coat.
pub data Story { guest: Guest, title: Text, news: Text, haste: Haste }

// A coat that isn't on the rails can't be hurried.
pub type Haste = off_the_rails | unhurried | hurried

// The three things that a waiting guest can be doing.
spec fn is_walking(guest: Guest, evening: Evening) -> Bool {
  evening.crowd.stages.get(guest) is some(:collecting(visit)) and evening.room.now < visit.reached
}

spec fn is_standing_in_line(guest: Guest, evening: Evening) -> Bool {
  evening.crowd.stages.get(guest) is some(:collecting(visit))
    and evening.crowd.lines[visit.counter].collecting.has(guest)
    and not is_walking(guest, evening)
}

spec fn has_handed_in(guest: Guest, evening: Evening) -> Bool {
  evening.room.tickets.get(guest) is some(some(_))
}

// A waiting guest is doing exactly one of them, and nobody else is doing any.
pub proof fn waits_in_one_way(guest: Guest, evening: Evening) {
  require guest < evening.crowd.stages.size

  spec ways = [
    is_walking(guest, evening),
    is_standing_in_line(guest, evening),
    has_handed_in(guest, evening),
  ]
  claim ways.count(way => way) == if evening.crowd.stages[guest] is :collecting(_) { 1 } else { 0 }
}

pub fn Status.of(world: World) -> Status {
  spec stages = world.evening.crowd.stages
  claim result.waiting == stages.count(stage => stage is :collecting(_))
  claim result.in_line
    == range_list(0, stages.size).count(guest => is_standing_in_line(guest, world.evening))

  // Once the hall has closed, however it came to, the result is that of the evening on show.
  claim (result.phase == :closed) == stages.all(stage => stage == :gone)
  claim if result.phase == :closed {
    result.last_result is some(tonight) and identical(tonight, world.evening.crowd.tally)
  }

  evening = world.evening
  room = evening.room
  Status {
    evening_number: world.number,
    phase: evening.phase(),
    percent_done: percent_done(evening),
    caption: caption(evening),
    advice: advice(evening),
    hanging: room.rails.all.sum(rail => rail.coat_count),
    capacity: stowing.capacity(room, evening.controller.routes),
    waiting: evening.crowd.collecting_count(),
    in_line: evening.crowd.in_line_count(room),
    overdue: room.waiting.count(guest => room.tickets[guest] is some(it) and room.is_overdue(it)),
    tally: evening.crowd.tally,
    last_result: world.last_result(),
    followed: world.scene.followed.map(guest => story_of(guest, evening)),
  }
}

fn percent_done(evening: Evening) -> Int {
  match evening.phase() {
    :check_in => evening.room.now * 100 / keynote_starts
    :keynote => (evening.room.now - keynote_starts) * 100 / (keynote_ends - keynote_starts)
    :rush | :closed => evening.crowd.gone_count * 100 / evening.crowd.stages.size
  }
}

fn caption(evening: Evening) -> Str {
  if evening.room.counters.is_empty() {
    return "With no counter, the guests keep their coats on. Draw a loop, and give it a counter."
  }

  if evening.room.most_overdue() is not none {
    return "A ticket is overdue. Nobody who asked later is served until that coat has come."
  }

  match evening.phase() {
    :check_in => "The delegations are arriving. Their coats go on whichever hooks come by."
    :keynote => match evening.chore() {
      :stow => "Guests are still in line to check in, so the tidying has to wait."
      :rest => "A delegation is leaving early, so the tidying has to wait."
      :tidy if evening.controller.tidying.combs.is_empty() => "All is quiet. The rails tick over."
      :tidy => "All is quiet, so the loops pair off and comb each other's coats into bands."
    }
    :rush => "Everybody wants a coat at once. Each loop sweeps past as many as it can."
    :closed => "The last guest has gone. Another conference is on its way."
  }
}

// What the player could do about a plan that isn't working.
fn advice(evening: Evening) -> Text? {
  if evening.room.counters.is_empty() { return none }
  stranded = evening.controller.routes.depths.count(depth => depth is none)
  if stranded > 0 {
    return "{stranded.with_noun("dashed loop needs", "dashed loops need")} a transfer point or a counter."
  }

  kept = evening.crowd.tally.kept
  if kept == 0 { return none }
  "{kept.with_noun("guest", "guests")} couldn't leave a coat. Build more, and press Check-in to try again."
}

fn story_of(guest: Guest, evening: Evening) -> Story {
  claim result.news.starts_with("Its owner is on the way") == is_walking(guest, evening)
  claim result.news.starts_with("Its owner is in line") == is_standing_in_line(guest, evening)
  claim result.guest == guest
  claim (result.haste == :off_the_rails) == (evening.room.rails.places[guest] is none)
  claim (result.haste == :hurried) == (evening.room.hurried == guest)

  title = "Coat {(guest + 1).with_commas()}, {evening.delegations[guest].title}"
  haste = haste_of(guest, evening.room)
  if Errand.of(guest, evening.room) is some(errand) {
    return Story { guest, title, news: progress_of(errand, evening), haste }
  }

  news = match evening.crowd.stages[guest] {
    :expected | :checking_in(_) => "Its owner is about to check it in."
    :seated => "Its owner is in the auditorium."
    :collecting(visit) if evening.crowd.is_in_line(guest, evening.room) =>
      place_in_line(guest, visit, evening)
    :collecting(_) => "Its owner is on the way to hand in the ticket."
    :gone => "It has gone home with its owner."
  }

  Story { guest, title, news, haste }
}

fn haste_of(guest: Guest, room: Cloakroom) -> Haste {
  if room.rails.places[guest] is none { return :off_the_rails }
  if room.hurried == guest { :hurried } else { :unhurried }
}

fn place_in_line(guest: Guest, visit: Visit, evening: Evening) -> Text {
  claim result.starts_with("Its owner is in line")

  count = evening.crowd.ahead_of(guest, visit.counter)
  ahead = if count == 0 { "nobody" } else { count.with_commas() }
  whole_seconds = (evening.room.now - visit.reached) / ticks_per_second
  "Its owner is in line with {ahead} ahead, and has stood there for {whole_seconds} s."
}

fn progress_of(errand: Errand, evening: Evening) -> Text {
  claim result.starts_with("It's") or result.starts_with("It has")

  (room, routes) = (evening.room, evening.controller.routes)
  if room.must_give_way(errand.ticket) {
    return "It has to wait for an older ticket that's overdue."
  }

  stop = errand.nearest_stop(room, routes) else return "It's waiting for room on the next loop."
  hooks = stop.distance().with_noun("hook", "hooks")
  transfers = routes.transfers[errand.ticket.counter][errand.hook.rail] else 0
  if transfers == 0 { return "It's {hooks} from the counter." }
  "It's {hooks} from a transfer point, with {transfers.with_noun("transfer", "transfers")} to go."
}

pub fn in_seconds(ticks: Int) -> Text { "{(ticks + ticks_per_second / 2) / ticks_per_second} s" }

pub fn summary(result: Tally) -> Text {
  average = result.average_wait() else return "Nobody could leave a coat."
  late = if result.overdue == 0 { "None" } else { result.overdue.with_commas() }
  slow = if result.long_waits == 0 {
    "Nobody"
  } else {
    result.long_waits.with_noun("guest", "guests")
  }

  "{result.served.with_commas()} coats went home. The average wait was {in_seconds(average)}, and the longest {in_seconds(result.longest_wait)}. {late} overdue. {slow} waited {in_seconds(long_wait)} or more."
}

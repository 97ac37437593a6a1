import shading { Vec3, vec3 }
import test_tabs { BrowserTab, css }
import ../crowd/program { Delegation, Program }
import ../hall_tab { develop, fast_forward, figures, in_window, open_hall, pause_at }
import ../plan/plan { Plan }
import ../plan/presets { Preset }
import ../plan/track { Pose }
import ../rules/rails { Hook }
import ../samples { evening_at, pose_of }
import ./ink { channels }

test "a lamp shows whether its coat is coming nearer, going away or standing still" {
  var evening = Evening.new(Preset.peacock.plan(), Program.new(1, guests: 100))
  while evening.room.waiting.is_empty() { evening.step() }
  errand = Errand.of(evening.room.waiting[0], evening.room) else panic("it's waiting")
  stop = errand.nearest_stop(evening.room, evening.controller.routes) else panic("there's room")

  toward: F32 = if stop.ahead < stop.behind { 1 } else { -1 }
  expect signal_of(errand, evening, Spin { speed: toward }) == :nearer
  expect signal_of(errand, evening, Spin { speed: -toward }) == :farther
  expect signal_of(errand, evening, Spin { speed: 0 }) == :standing
}

// Its red, green and blue each run from 0 to 255.
fn as_point(color: u32) -> Vec3 {
  (red, green, blue) = channels(color)
  vec3(F32(red), F32(green), F32(blue))
}

fn distance(one: u32, other: u32) -> F32 { (as_point(one) - as_point(other)).length() }

test "each kind of lamp has a color that's far from any coat's, and from any other lamp's" {
  signal = each(Signal.all)
  for delegation in Delegation.all {
    expect max(distance(signal.core, delegation.color), distance(signal.rim, delegation.color))
      > 120
  }

  for other in Signal.all.filter(it => it != signal) {
    expect distance(signal.core, other.core) > 90 and distance(signal.rim, other.rim) > 90
  }
}

// The lamp that's seen across a rail: a core, inside a rim, inside a black collar.
fn lamp_seen(tab: BrowserTab, pose: Pose) -> Signal? {
  (x, y) = in_window(tab, pose.hook_place())
  across = List.filled_by(11, step => {
    offset = pose.outward() * F32(step) / 2
    color = tab.color_at(css("canvas"), x + F64(offset.x), y + F64(offset.y))
    u32(color.r * 0x10000 + color.g * 0x100 + color.b)
  })

  Signal.all.first_where(
    signal => distance(across[0], signal.core) < 40
      and across[3..7].any(color => distance(color, signal.rim) < 70)
      and across[7..].any(color => distance(color, 0x000000) < 70)
  )
}

// The middle of the first run of 13 such coats on each rail that has one.
fn stretches(plan: Plan, evening: Evening, is_wanted: fn(Size) -> Bool) -> List<Pose> {
  var poses = List<Pose>()
  for index, rail in evening.room.rails.all {
    matches = rail.hooks.map(load => load is some(coat) and is_wanted(coat))
    first = List
      .filled_by(rail.size(), hook => hook)
      .first_where(hook => every offset in 0..13 { matches[rail.wrap(hook + offset)] })
    middle = rail.wrap((first else continue) + 6)
    poses.push(pose_of(Hook { rail: index, number: middle }, evening, plan))
  }

  poses
}

test "with the whole hall in view, a stretch of lamps doesn't look like a band of coats"
    with test_tabs {
  set_time_limit(6m)
  (seconds, waiting, look_alike, kinds) = each(
    (15, "4,312", Delegation.dentists, Signal.all[..3]),
    (95, "7,047", Delegation.jugglers, Signal.all[3..]),
  )
  plan = Preset.rainbow.plan()
  evening = evening_at(13_200 + seconds * 80, plan)

  tab = open_hall(plan)
  tab.resize(1280, 800)
  pause_at(tab, "The rush")
  fast_forward(tab, 1s * seconds)
  develop(tab)
  expect figures(tab)[2] == waiting
  expect tab.texts(css(".lamp-key li")) == ["getting nearer", "farther", "held up", "overdue"]

  tickets = evening.room.tickets
  seen = stretches(plan, evening, coat => tickets[coat] is not none).map(it => lamp_seen(tab, it))
  expect Set.of(seen) == Set.of(kinds.map(kind => some(kind)))

  bands = stretches(
    plan,
    evening,
    coat => tickets[coat] is none and evening.delegations[coat] == look_alike,
  )
  expect bands.size >= 3 and bands.all(pose => lamp_seen(tab, pose) is none)
}

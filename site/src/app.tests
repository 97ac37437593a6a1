import shading { direction, vec2 }
import test_tabs { BrowserTab, css, open_tab, wait }
import ./crowd/program { Delegation, Program, keynote_ends }
import ./hall_tab {
  brightest_at, click_at, color_at, delegation_of, develop, fast_forward, figures, is_dark,
  open_hall, pause_at, point_at,
}
import ./page/drafting { Tool }
import ./plan/outline { distance_to_segment }
import ./plan/plan { Plan }
import ./plan/presets { Preset }
import ./rules/rails { Hook }
import ./samples {
  coat_place, evening_at, left_ring, middle_ring, pose_of, right_ring, three_rings,
}
import ./scene/fixtures { Fixtures }
import ./scene/walker { seat }

with test_tabs

// ## The picture

test "the first screen has coats on the rails and guests in the foyer" {
  set_time_limit(6m)
  tab = open_hall()
  develop(tab)
  along_a_feather =
    List.filled_by(30, k => delegation_of(color_at(tab, vec2(7.6, F32(k) * 0.5 - 82))))
  expect Set.of(along_a_feather.filter_map(it => it)).size >= 3

  at_a_counter = List.filled_by(20, k => color_at(tab, vec2(F32(k) * 0.2 - 2, -34.2)))
  expect at_a_counter.any(color => max(color.r, color.b) > 170)
  expect is_dark(color_at(tab, vec2(-85, -70)))
}

test "each band of coats is drawn where it hangs, in its color, and each gap is empty" {
  set_time_limit(6m)
  plan = Preset.peacock.plan()
  evening = evening_at(keynote_ends, plan)

  tab = open_hall()
  pause_at(tab, "The rush")
  develop(tab)
  bridges = Fixtures.of(plan).bridges
  var bands = 0, gaps = 0
  for index in 21..24 {
    rail = evening.room.rails.all[index]
    colors = rail.hooks.map(load => load.map(coat => evening.delegations[coat]))
    for hook in 0..rail.size() by 20 {
      // Coats overlap, so only the middle of a band or a gap is a fair test, and only where no
      // transfer point lies over it.
      if any offset in -6..=6 { colors[rail.wrap(hook + offset)] != colors[hook] } { continue }
      place = pose_of(Hook { rail: index, number: hook }, evening, plan).at
      if bridges.any(it => distance_to_segment(place, it.from, it.to) < 0.8) { continue }
      expect delegation_of(color_at(tab, place)) == colors[hook]
      if colors[hook] is none { gaps += 1 } else { bands += 1 }
    }
  }

  expect bands > 15 and gaps > 5
}

test "rails, transfer points, counters and seated delegations are all drawn" {
  set_time_limit(6m)
  tab = open_hall(three_rings())
  pause_at(tab, "Check-in")
  develop(tab)
  rail = brightest_at(tab, right_ring + vec2(0, -12.15))
  expect rail.r > 100 and rail.r > rail.b + 30
  unused_rail =
    List.filled_by(8, k => brightest_at(tab, left_ring + direction(F32(k) * 0.04) * 12.15))
  expect unused_rail.any(color => color.b > 200 and color.r < 150)
  bridge = brightest_at(tab, middle_ring + vec2(16.5, 0))
  expect min(bridge.r, min(bridge.g, bridge.b)) > 120
  desk = color_at(tab, middle_ring + vec2(0, 15))
  expect desk.r > 90 and desk.r > desk.g + 25 and desk.g > desk.b
  expect is_dark(color_at(tab, seat(5_000, 10_000).place()))

  tab.set_gpu_drawing(false)
  pause_at(tab, "Keynote")
  develop(tab)
  delegations = Program.new(1).delegations
  for delegation in [Delegation.astronomers, Delegation.entomologists, Delegation.librarians] {
    guest = (delegations.find(delegation) else 0) + 300
    expect delegation_of(brightest_at(tab, seat(guest, 10_000).place())) == delegation
  }
}

test "wanted coats have green and blue lamps, which turn red when they're overdue" {
  set_time_limit(6m)
  tab = open_hall()
  pause_at(tab, "The rush")
  tab.click("Play")

  // By now the rails are so busy that some coats are being carried away from their counters.
  wait(18s)
  develop(tab)
  feathers = Preset.peacock.plan().tracks
  poses = List.filled_by(180, k => feathers[k / 20 * 5].pose(F32(k % 20) * 27))
  lamps = poses.map(pose => color_at(tab, pose.hook_place()))
  expect lamps.any(color => color.g > 250 and color.r < 150 and color.b < 150)

  // A blue lamp is a ring, so it's seen beside the hook.
  rims = poses.map(pose => color_at(tab, pose.hook_place() + pose.outward() * 0.38))
  expect rims.any(color => color.b > 250 and color.r < 80)
  expect not lamps.any(color => color.r > 250 and color.g < 70)

  tab.set_gpu_drawing(false)
  tab.click("Rainbow")
  wait(12s)
  tab.click("Fast forward")
  wait(10s)
  develop(tab)
  expect tab.has_text(css(".caption"), "A ticket is overdue.") and figures(tab)[5] != "0"
  track = Preset.rainbow.plan().tracks[16]
  late = List.filled_by(70, k => color_at(tab, track.pose(F32(k) * 10).hook_place()))
  expect late.any(color => color.r > 250 and color.g < 70)
}

test "pointing at a delegation dims the others, and the picture survives losing the GPU" {
  set_time_limit(6m)
  tab = open_hall(three_rings())
  pause_at(tab, "Keynote")
  tab.lose_gpu(missing_for: 1s)
  wait(5s)
  tab.hover("Librarians")
  develop(tab)
  expect is_dark(brightest_at(tab, seat(300, 10_000).place()))
  expect delegation_of(brightest_at(tab, seat(9_700, 10_000).place())) == :librarians
}

// ## Playing

test "a whole evening is counted, from check-in to the result" {
  set_time_limit(6m)
  tab = open_hall(three_rings())
  expect tab.texts(css("[aria-current=true]")) == ["Check-in"]
  pause_at(tab, "Keynote")
  expect tab.texts(css("[aria-current=true]")) == ["Keynote"]

  // Two loops of 340 hooks are in use, and are filled to 66%.
  expect figures(tab) == ["448", "448", "0", "0", "–", "0"]

  pause_at(tab, "The rush")
  tab.click("Fast forward")
  wait(14s)
  expect tab.is_visible("Evening 2")
  expect tab.has_text(css(".result"), "448 coats went home.")
  expect tab.has_text(css(".result"), "waited 30 s or more.")
}

fn expect_readable_figures(tab: BrowserTab) {
  parts = css(".bar.top :is(h1, button, dt, dd)")
  for width in [320, 390, 600, 860, 861, 1060, 1061, 1260, 1261, 1280] {
    tab.resize(width, 844)
    (boxes, notes) = (tab.bounding_boxes(parts), tab.bounding_box(css(".notes")))
    expect not tab.overflows_horizontally(parts)
    for index, box in boxes {
      expect box.x >= 0.0 and box.x + box.width <= F64(width) and not box.overlaps(notes)
      expect not boxes[..index].any(other => other.overlaps(box))
    }

    // The numbers are in one row.
    expect Set.of(tab.bounding_boxes(css(".figures dd")).map(box => box.y.to_int())).size == 1
  }
}

test "the top bar counts the line, and its six figures can be read in a window of any width" {
  set_time_limit(6m)
  tab = open_hall(has_touch_screen: true)
  expect tab.texts(css(".figures dt"))
    == ["Room for", "Coats hung", "Waiting", "In line", "Average wait", "Overdue"]
  pause_at(tab, "Keynote")
  for delegation in Delegation.all { tab.click(delegation.title) }
  fast_forward(tab, 5s)
  expect figures(tab) == ["10,899", "10,000", "10,000", "10,000", "–", "0"]
  expect_readable_figures(tab)

  tab.click("Rainbow")
  pause_at(tab, "The rush")
  fast_forward(tab, 95s)
  expect figures(tab) == ["7,900", "7,047", "7,047", "4,768", "37 s", "2,279"]
  expect_readable_figures(tab)
}

test "clicking a coat rings it, and sends its owner for it" {
  set_time_limit(6m)
  tab = open_hall(three_rings())
  pause_at(tab, "Keynote")
  expect is_dark(color_at(tab, vec2(-70, -20)))
  click_at(tab, seat(0, 10_000).place())
  expect tab.is_visible("Coat 1, Astronomers")

  click_at(tab, middle_ring + vec2(0, -12.15))
  expect tab.texts(css(".story")) == ["Its owner is on the way to hand in the ticket."]
  develop(tab)
  above_the_coat = List.filled_by(12, k => color_at(tab, middle_ring + vec2(0, -13 - F32(k) / 6)))
  expect above_the_coat.any(color => min(color.r, min(color.g, color.b)) > 240)

  tab.set_gpu_drawing(false)
  tab.click("Fast forward")
  wait(4s)
  expect tab.texts(css(".story")) == ["It has gone home with its owner."]
}

test "clicking a coat whose owner is in line tells how many are ahead, and for how long" {
  set_time_limit(6m)
  plan = Preset.rainbow.plan()
  tab = open_hall(plan)
  pause_at(tab, "The rush")
  fast_forward(tab, 95s)
  click_at(tab, coat_place(9_675, evening_at(20_800, plan), plan))
  expect tab.is_visible("Coat 9,676, Librarians")
  expect tab.texts(css(".story"))
    == ["Its owner is in line with 541 ahead, and has stood there for 63 s."]
}

test "a click picks a coat of the color that's seen under it, all across a jumbled feather" {
  set_time_limit(6m)
  tab = open_hall()
  pause_at(tab, "Keynote")
  develop(tab)

  // A pixel on the edge between two colors could belong to either, so those are left out. So are
  // the Dentists, since a transfer point or a blur of thin stripes is as gray as their coats.
  seen = List
    .filled_by(96, k => vec2(F32(k % 24) / 2 + 1, F32(k / 24) * 3 - 82))
    .filter_map(place => {
      colors = [vec2(0, 0), vec2(-1, 0), vec2(1, 0), vec2(0, -1), vec2(0, 1)].map(
        it => delegation_of(color_at(tab, place + it / 6))
      )
      if colors[0] != :dentists and colors.all(color => color == colors[0]) {
        (place, try colors[0])
      } else {
        none
      }
    })

  expect seen.size > 20

  tab.set_gpu_drawing(false)
  for (place, delegation) in seen {
    click_at(tab, place)
    expect tab.texts(css(".notes h2"))[1].ends_with(delegation.title)
  }
}

test "a delegation that's sent home leaves its seats, and crowds round the counter" {
  set_time_limit(6m)
  tab = open_hall(three_rings())
  pause_at(tab, "Keynote")
  tab.click("Entomologists")
  tab.click("Play")
  wait(4800ms)
  tab.click("Pause")
  develop(tab)
  expect figures(tab)[2] != "0" and tab.has_text(css(".caption"), "leaving early")

  first = Program.new(1).delegations.find(:entomologists) else 0
  expect is_dark(brightest_at(tab, seat(first + 300, 10_000).place()))
  crowd = List.filled_by(20, k => color_at(tab, middle_ring + vec2(F32(k) * 0.2 - 2, 16.8)))
  expect crowd.any(color => color.g > 150 and delegation_of(color) == :entomologists)
}

test "dragging moves the view, the wheel zooms it, and a button puts it back" {
  set_time_limit(6m)
  tab = open_hall(Plan.empty())
  develop(tab)

  // A test turns the wheel at the middle of the window, so the lectern is dragged there.
  (lectern, middle) = (vec2(0, -1), vec2(0, -48))
  point_at(tab, lectern)
  tab.pointer_down()
  point_at(tab, middle)
  tab.pointer_up()
  wait(200ms)
  expect color_at(tab, middle).r > 150 and is_dark(color_at(tab, lectern))

  // The stage ends at the wall, two meters down, until it grows.
  expect is_dark(color_at(tab, middle + vec2(0, 2.8)))
  for _ in 0..3 { tab.scroll_by(css("canvas"), 0.0, -300.0) }
  wait(200ms)
  expect color_at(tab, middle + vec2(0, 2.8)).r > 130

  tab.click("Reset the view")
  wait(200ms)
  expect color_at(tab, lectern).r > 150
}

test "a loop is drawn by hand, joined up, erased and brought back" {
  set_time_limit(6m)
  tab = open_hall(three_rings())
  tab.click("Loop")
  center = vec2(66, -55)
  point_at(tab, center + vec2(13, 0))
  tab.pointer_down()
  for k in 1..20 { point_at(tab, center + direction(F32(k) * 0.32) * 13) }
  tab.pointer_up()
  wait(300ms)
  expect tab.texts(css(".advice")) == ["2 dashed loops need a transfer point or a counter."]
  expect figures(tab)[0] == "448"

  tab.click("Transfer")
  point_at(tab, vec2(49.5, -55))
  develop(tab)
  ghost = brightest_at(tab, vec2(49.5, -55))
  expect ghost.g > 240 and ghost.r < 150
  tab.set_gpu_drawing(false)
  click_at(tab, vec2(49.5, -55))

  // The new loop has 330 hooks.
  expect figures(tab)[0] == "666"

  tab.press("5")
  expect tab.texts(css(".hint")) == [Tool.erase.hint]
  click_at(tab, right_ring + vec2(0, -13))
  expect figures(tab)[0] == "224"
  tab.press("ctrl+z")
  wait(300ms)
  expect figures(tab)[0] == "666"

  tab.click("Counter")
  click_at(tab, vec2(-70, -20))
  expect tab.is_visible("There's no loop there.")
}

test "the plan is still there after a reload, and one that's been damaged is ignored" {
  set_time_limit(6m)
  tab = open_hall()
  tab.click("Rainbow")
  tab.reload()
  wait(300ms)
  expect figures(tab)[0] == "7,900"

  tab.store(
    :local,
    "floor plan",
    `{"tracks": [], "transfers": [], "counters": [{"rail": 3, "position": 0}]}`,
  )
  tab.reload()
  wait(300ms)
  expect figures(tab)[0] == "10,899"
}

test "a browser with no GPU is told so, and can still read the help" {
  set_time_limit(6m)
  tab = open_tab("/")
  wait(100ms)
  expect tab.is_visible("This page needs WebGPU to draw the hall.")
  tab.press("?")
  expect tab.has_text(css("dialog"), "overdue after 30 s")
  expect tab.has_text(css("dialog"), "take tickets in rounds, and take none while one is overdue.")
  expect tab.has_text(css("dialog"), "A ticket's 30 s start only when it's taken")
  expect tab.has_text(css("dialog"), "plays evenings 1 to 4 unseen")
  expect tab.has_text(css("dialog"), "Even a hurried coat waits for an older ticket")
  expect tab.has_text(css("dialog .shortcuts"), "Add a transfer point")
}

test "the help opens at its top, though it's longer than the window" {
  set_time_limit(6m)
  tab = open_hall()
  tab.press("?")
  wait(500ms)
  expect tab.bounding_box(css(".help h2")).y > 0.0 and tab.bounding_box("Close").y > 742.0
}

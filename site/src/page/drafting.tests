// The building tools, and that nothing that the player builds is lost.
import random
import shading { vec2 }
import test_tabs { BrowserTab, css, wait }
import ../hall_tab { at_pixel, click_at, drag_through, figures, open_hall, tap_at }
import ../samples { three_rings }
import ./trial_tab { saved_plan }

with test_tabs

test "building in one tab doesn't wipe out what was built in another" {
  set_time_limit(6m)
  (first, second) = (open_hall(Plan.empty()), open_hall())
  for (tab, x) in [(first, F32(-30)), (second, F32(30))] {
    tab.click("Loop")
    click_at(tab, vec2(x, -55))
  }

  expect saved_plan(first).tracks.size == 2
}

type Move = build | undo | reload

test "two tabs that take turns show the same plan, and neither takes away the other's work" {
  set_time_limit(6m)
  var rng = random.new(each(1, 2))
  tabs = [open_hall(three_rings()), open_hall()]

  // Who built each of the new loops. Those stand in a row behind the three rings.
  var builders = List<Int>()
  for _ in 0..12 {
    turn = rng.below(2)
    tab = tabs[turn]
    match [Move.build, Move.build, Move.undo, Move.reload][rng.below(4)] {
      :build => {
        tab.click("Loop")
        click_at(tab, vec2(F32(builders.size) * 14 - 84, -91))
        builders.push(turn)
      }
      :undo => if not tab.is_disabled("Undo") {
        tab.click("Undo")
        expect builders.pop() == some(turn)
      }
      :reload => tab.reload()
    }

    wait(300ms)
    expect saved_plan(tab).tracks.size == 3 + builders.size
    for each_tab in tabs {
      expect each_tab.texts(css(".advice"))[0].starts_with("{1 + builders.size} dashed")
    }
  }
}

test "a stray click on a ready-made plan, and a reload, don't lose the player's own" {
  set_time_limit(6m)
  tab = open_hall(three_rings())
  tab.click("Rainbow")
  tab.reload()
  expect saved_plan(tab).tracks.size == 3
}

test "a loop that's undone by mistake can be brought back" {
  set_time_limit(6m)
  tab = open_hall(Plan.empty())
  tab.click("Loop")
  click_at(tab, vec2(0, -55))
  tab.press("ctrl+z")
  expect saved_plan(tab).tracks.size == 0
  tab.press("ctrl+shift+z")
  expect saved_plan(tab).tracks.size == 1
}

test "the player is asked before a plan that they've worked on is replaced, and only then" {
  set_time_limit(6m)
  tab = open_hall()
  for preset in Preset.all.reversed() {
    // The plan before this one is just as it came, even if it has been read back from storage.
    tab.click(preset.title)
    expect tab.count(css("dialog")) == 0 and saved_plan(tab) == preset.plan()

    tab.click("Loop")
    click_at(tab, vec2(-88, -90))
    own = saved_plan(tab)
    expect own.tracks.size == preset.plan().tracks.size + 1
    for (answer, expected) in [("Keep mine", own), ("Replace", preset.plan())] {
      tab.click(preset.title)
      is_untouched = saved_plan(tab) == own
      expect is_untouched
      tab.click(answer)
      wait(300ms)
      expect saved_plan(tab) == expected
    }

    tab.reload()
    wait(300ms)
  }
}

test "Redo retraces every step that Undo took back" {
  set_time_limit(6m)
  tab = open_hall(Plan.empty())
  var plans: List<Plan> = [Plan.empty()]
  for (tool, place) in [
    ("Loop", vec2(0, -55)),
    ("Loop", vec2(0, -55)),
    ("Transfer", vec2(12, -55)),
    ("Counter", vec2(0, -41)),
    ("Erase", vec2(-10.5, -55)),
  ] {
    tab.click(tool)
    click_at(tab, place)
    plans.push(saved_plan(tab))
  }

  for step in reverse 0..5 {
    tab.click("Undo")
    expect saved_plan(tab) == plans[step]
  }

  for step in 1..=5 {
    tab.click("Redo")
    expect saved_plan(tab) == plans[step]
  }

  wait(300ms)
  expect tab.is_disabled("Redo") and figures(tab)[0] == "224"
}

test "Erase on either end of a desk takes just that counter, and on a loop still takes the loop" {
  set_time_limit(6m)
  has_touch_screen = each(true, false)
  tab = open_hall(has_touch_screen: has_touch_screen)
  for button in ["Pause", "Erase"] { tab.click(button) }
  peacock = Preset.peacock.plan()
  for place in [at_pixel(572, 440), at_pixel(596, 440)] {
    if has_touch_screen { tap_at(tab, place) } else { click_at(tab, place) }
    left = saved_plan(tab)
    expect (left.tracks.size, left.transfers.size, figures(tab)[0]) == (45, 115, "10,899")
    expect left.counters == peacock.counters[..4] + peacock.counters[5..]
    tab.click("Undo")
  }

  click_at(tab, at_pixel(641, 250))
  expect saved_plan(tab).tracks.size == 44 and figures(tab)[0] == "9,688"
}

fn room_for(tab: BrowserTab) -> Text {
  wait(300ms)
  figures(tab)[0]
}

test "Erase just off a desk takes the counter, and farther off takes the loop or nothing" {
  set_time_limit(6m)
  tab = open_hall()
  for button in ["Pause", "Erase"] { tab.click(button) }
  peacock = Preset.peacock.plan()
  for place in [at_pixel(585, 432), at_pixel(585, 451)] {
    click_at(tab, place)
    expect saved_plan(tab).counters == peacock.counters[..4] + peacock.counters[5..]
    expect room_for(tab) == "10,899"
    tab.click("Undo")
  }

  click_at(tab, at_pixel(585, 455))
  expect saved_plan(tab) == peacock
  click_at(tab, at_pixel(585, 430))
  expect saved_plan(tab).tracks.size == 44 and room_for(tab) == "9,688"
}

test "a click with Transfer joins the two nearest loops, even in one nest, and a drag picks the pair" {
  set_time_limit(6m)
  tab = open_hall(Plan.empty())
  for button in ["Pause", "Loop"] { tab.click(button) }
  for x in [F32(477), 477, 693, 693] { click_at(tab, at_pixel(x, 329)) }
  tab.click("Counter")
  click_at(tab, at_pixel(477, 413))
  expect room_for(tab) == "224"

  tab.click("Transfer")
  click_at(tab, at_pixel(573, 329))
  expect room_for(tab) == "409"
  tab.click("Undo")
  click_at(tab, at_pixel(585, 329))
  expect room_for(tab) == "448"
  tab.click("Undo")
  expect room_for(tab) == "224"
  drag_through(tab, [at_pixel(555, 329), at_pixel(615, 329)])
  expect room_for(tab) == "448"
}

test "a piece that can't be built is refused with the reason" {
  set_time_limit(6m)
  tab = open_hall(Plan.empty())
  for button in ["Pause", "Loop"] { tab.click(button) }
  for x in [F32(400), 693] { click_at(tab, at_pixel(x, 329)) }
  tab.click("Transfer")
  drag_through(tab, [at_pixel(478, 329), at_pixel(615, 329)])
  expect tab.is_visible("Those loops are too far apart for a transfer point.")

  tab.click("Counter")
  for x in [F32(400), 410] { click_at(tab, at_pixel(x, 413)) }
  expect tab.is_visible("There's one there already.")

  tab.click("Loop")
  square = [vec2(0, 0), vec2(20, 0), vec2(20, 20), vec2(0, 20), vec2(0, 0)]
  drag_through(tab, square.map(corner => at_pixel(200 + corner.x, 300 + corner.y)))
  expect tab.is_visible("That loop is too small to hang coats on.") and room_for(tab) == "224"
}

test "Undo reaches back 50 steps and no farther" {
  set_time_limit(12m)
  tab = open_hall()
  tab.click("Pause")
  for step in 0..51 {
    tab.click(if step % 2 == 0 { "Clockwork" } else { "Peacock" })
  }

  for _ in 0..50 { tab.click("Undo") }
  expect tab.is_disabled("Undo")
  expect saved_plan(tab) == Preset.clockwork.plan() and room_for(tab) == "10,203"
}

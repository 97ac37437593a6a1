import shading { vec2 }
import test_tabs { BrowserTab, css, wait }
import ../hall_tab {
  click_at, figures, left_ring, middle_ring, open_hall, pause_at, tap_at, three_rings,
}
import ../plan/presets { Preset }
import ../scene/walker { seat }
import ./trial_tab { try_plan }

with test_tabs

fn spot_text(tab: BrowserTab) -> Text { tab.texts(css(".spot")).join("") }

test "while the Rainbow is shaded, Look gives figures and sends for no coat" {
  set_time_limit(6m)
  plan = Preset.rainbow.plan()
  tab = open_hall(plan)
  pause_at(tab, "Keynote")
  try_plan(tab)
  middle_front_arc = vec2(5, -44.9)
  click_at(tab, middle_front_arc)
  expect spot_text(tab) == "This loop: 734 guests, 3.7 s to fetch"
  click_at(tab, plan.pose(plan.counters[4]).desk_place())
  expect spot_text(tab) == "This counter: 3,515 guests, 113.4 s in line"
  click_at(tab, seat(0, 10_000).place())
  expect spot_text(tab) == "With Look, choose a loop or a counter."
  expect figures(tab)[2] == "0" and tab.count(css(".story")) == 0

  tab.click("Close the panel")
  click_at(tab, middle_front_arc)
  expect figures(tab)[2] == "1"
}

test "a finger and the keyboard get figures too, until the plan is another" {
  set_time_limit(6m)
  tab = open_hall(three_rings(), has_touch_screen: true)
  pause_at(tab, "Keynote")
  try_plan(tab)
  tap_at(tab, left_ring + vec2(13, 0))
  expect spot_text(tab) == "This loop: unused, with no guests"

  // The sight starts at (0, -48), and each key moves it by two meters.
  tab.focus(css("canvas"))
  for key in ["down", "down", "down", "down", "enter"] { tab.press(key) }
  wait(300ms)
  expect spot_text(tab).starts_with("This counter: 1,792 guests") and figures(tab)[2] == "0"

  for button in ["Reset the view", "Counter"] { tab.tap(button) }
  tap_at(tab, left_ring + vec2(0, 14))
  tab.tap("Look")
  tap_at(tab, middle_ring + vec2(0, -12.15))
  expect spot_text(tab) == "" and figures(tab)[2] == "1"
}

import shading { vec2 }
import test_tabs { BrowserTab, css, wait }
import ../hall_tab { at_pixel, click_at, figures, open_hall, pause_at, tap_at }
import ../plan/presets { Preset }
import ../samples { left_ring, middle_ring, three_rings }
import ../scene/walker { seat }
import ./trial_tab { compared_with, is_in_the_clear, listed, overall_rows, try_plan }

with test_tabs

fn subject_text(tab: BrowserTab) -> Text { tab.texts(css(".subject")).join("") }

test "while the Rainbow is shaded, Look gives figures and sends for no coat" {
  set_time_limit(6m)
  plan = Preset.rainbow.plan()
  tab = open_hall(plan)
  pause_at(tab, "Keynote")
  try_plan(tab)
  middle_front_arc = vec2(5, -44.9)
  click_at(tab, middle_front_arc)
  expect subject_text(tab) == "This loop: 734 guests, 3.7 s to fetch"
  click_at(tab, plan.desk_of(plan.counters[4]).middle)
  expect subject_text(tab) == "This counter: 3,515 guests, 113.4 s in line"
  click_at(tab, seat(0, 10_000).place())
  expect subject_text(tab) == "With Look, choose a loop or a counter."
  expect figures(tab)[2] == "0" and tab.count(css(".story")) == 0

  tab.click("Close the panel")
  click_at(tab, middle_front_arc)
  expect figures(tab)[2] == "1"
}

test "near a desk, Look finds the counter or its loop, whichever is nearer" {
  set_time_limit(6m)
  tab = open_hall()
  tab.click("Pause")
  try_plan(tab)
  for on_the_counter in [at_pixel(572, 440), at_pixel(585, 467)] {
    click_at(tab, at_pixel(585, 435))
    expect subject_text(tab) == "This loop: 802 guests, 3.0 s to fetch"
    click_at(tab, on_the_counter)
    expect subject_text(tab) == "This counter: 4,447 guests, 2.8 s in line"
  }
}

test "a finger and the keyboard get figures too, until the plan is another" {
  set_time_limit(6m)
  tab = open_hall(three_rings(), has_touch_screen: true)
  pause_at(tab, "Keynote")
  try_plan(tab)
  tap_at(tab, left_ring + vec2(13, 0))
  expect subject_text(tab) == "This loop: unused, with no guests"

  // The sight starts at (0, -48), and each key moves it by two meters.
  tab.focus(css("canvas"))
  for key in ["down", "down", "down", "down", "enter"] { tab.press(key) }
  wait(300ms)
  expect subject_text(tab).starts_with("This counter: 1,792 guests") and figures(tab)[2] == "0"

  for button in ["Reset the view", "Counter"] { tab.tap(button) }
  tap_at(tab, left_ring + vec2(0, 14))
  tab.tap("Look")
  tap_at(tab, middle_ring + vec2(0, -12.15))
  expect subject_text(tab) == "" and figures(tab)[2] == "1"
}

test "the three slowest loops are numbered, and choosing one brings it into view" {
  set_time_limit(6m)
  tab = open_hall(Preset.rainbow.plan())
  try_plan(tab)
  expect tab.texts(css(".slowest button"))
    == ["1 95.4 s 2,354 guests", "2 92.4 s 2,446 guests", "3 85.4 s 2,475 guests"]

  // They're on the right, middle and left of the back row.
  pins = tab.bounding_boxes(css(".pin"))
  expect tab.texts(css(".pin")) == ["1", "2", "3"]
  expect pins[0].x > 800.0 and 500.0 < pins[1].x < 670.0 and pins[2].x < 370.0

  for _ in 0..6 { tab.scroll_by(css("canvas"), 0.0, -300.0) }
  for rank, numbers in ["2,354 guests, 95.4 s", "2,446 guests, 92.4 s", "2,475 guests, 85.4 s"] {
    tab.click(css(".slowest button:nth-of-type({rank + 1})"))
    pin = tab.bounding_boxes(css(".pin"))[rank]
    expect is_in_the_clear(tab, pin) and subject_text(tab) == "This loop: {numbers} to fetch"

    // The number's corner is on that same loop.
    for (x, y) in [(5.0, 400.0), (pin.x, pin.y + pin.height)] {
      tab.point_at(css("canvas"), x, y)
      tab.pointer_down()
      tab.pointer_up()
      expect (subject_text(tab) == "This loop: {numbers} to fetch") == (x == pin.x)
    }
  }

  tab.click("Peacock")
  expect tab.count(css(".pin")) == 0 and tab.count(css(".slowest button:disabled")) == 3
}

test "README.md's example of improving a plan runs as it's shown" {
  set_time_limit(12m)
  tab = open_hall()
  for button in ["Pause", "Clockwork"] { tab.click(button) }
  try_plan(tab)
  expect overall_rows(tab)[..2] == ["Kept on 0", "Average wait 65.8 s"]

  tab.click(css(".slowest button:nth-of-type(2)"))
  expect subject_text(tab) == "This loop: 433 guests, 34.6 s to fetch"
  pin = tab.bounding_boxes(css(".pin"))[1]
  tab.click("Erase")
  tab.point_at(css("canvas"), pin.x, pin.y + pin.height)
  tab.pointer_down()
  tab.pointer_up()
  wait(300ms)
  expect figures(tab)[0] == "10,107"

  try_plan(tab)
  expect [0, 1, 4, 5].map(row => overall_rows(tab)[row]) == [
    "Kept on 0 0",
    "Average wait 58.8 s 65.8 s",
    "Longest wait 145.9 s 154.6 s",
    "Overdue 5,595 6,043",
  ]
  expect compared_with(tab) == "Clockwork" and listed(tab) == ["Plan 2", "Clockwork"]
}

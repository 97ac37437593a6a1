// The panel in windows of every size, by touch and by keyboard.
import shading { vec2 }
import test_tabs { BoundingBox, BrowserTab, css, role, wait }
import ../hall_tab { develop, in_window, open_hall }
import ../plan/hall
import ../plan/presets { Preset }
import ../samples { three_rings }
import ../scene/shades { pins_on }
import ./trial_tab { add_circle, finish_trial, has_report, is_in_the_clear, listed, try_plan }

with test_tabs

test "on a phone, tapping the slowest loop shows all of it and its number, clear of any panel" {
  set_time_limit(6m)
  tab = open_hall(Preset.rainbow.plan(), has_touch_screen: true)
  tab.resize(390, 844)
  tab.tap("Try this plan")
  finish_trial(tab)
  expect not is_in_the_clear(tab, tab.bounding_boxes(css(".pin"))[0])
  tab.tap(css(".slowest button:nth-of-type(1)"))
  develop(tab)

  // Two of the numbers show where the view now is.
  pins = tab.bounding_boxes(css(".pin"))
  expect is_in_the_clear(tab, pins[0])
  places = pins_on(Preset.rainbow.plan().tracks[18..].reversed())
  scale = (pins[0].x - pins[2].x) / F64(places[0].x - places[2].x)
  for point in Preset.rainbow.plan().tracks[20].points.chunks(10).map(chunk => chunk[0]) {
    offset = point - places[0]
    (x, y) = (pins[0].x + F64(offset.x) * scale, pins[0].y + pins[0].height + F64(offset.y) * scale)
    expect is_in_the_clear(tab, BoundingBox { x, y, width: 1.0, height: 1.0 })
    color = tab.color_at(css("canvas"), x, y)
    expect color.r > 200 and color.b < 130
  }
}

// The share of the hall's floor, of what's in the window, that no panel covers.
fn share_of_floor_seen(tab: BrowserTab) -> F64 {
  window = tab.bounding_box(css("canvas"))
  panels = tab.bounding_boxes(css(".bar, aside, .trial-buttons, .trial-panel"))
  (left, top) = in_window(tab, vec2(-hall.half_width, -hall.depth))
  (right, bottom) = in_window(tab, vec2(hall.half_width, 0))
  spots = List
    .filled_by(2_500, index => BoundingBox {
      x: left + (right - left) * (F64(index % 50) + 0.5) / 50.0,
      y: top + (bottom - top) * (F64(index / 50) + 0.5) / 50.0,
      width: 0.1,
      height: 0.1,
    })
    .filter(spot => spot.overlaps(window))
  F64(spots.count(spot => not panels.any(panel => panel.overlaps(spot)))) / F64(spots.size)
}

fn expect_a_good_fit(tab: BrowserTab) {
  (window, panel) = (tab.bounding_box(css("canvas")), tab.bounding_box(css(".trial-panel")))
  expect share_of_floor_seen(tab) > 0.5
  expect panel.x >= 0.0 and panel.x + panel.width <= window.width
  expect not tab.overflows_horizontally(
    css(".trial-panel, .scroller, .scroller > *, .slowest button")
  )
  sight = BoundingBox {
    x: window.width / 2.0 - 11.0,
    y: window.height / 2.0 - 11.0,
    width: 22.0,
    height: 22.0,
  }

  expect not (tab.bounding_boxes(css(".bar.top, aside")) + [sight]).any(it => it.overlaps(panel))
}

test "in any window, the report and the list fit, and leave most of the hall in view" {
  set_time_limit(6m)
  tab = open_hall(three_rings(), has_touch_screen: each(true, false))
  try_plan(tab)
  for button in ["Plans tried", "Name Plan 1"] { tab.click(button) }
  tab.type(css("dialog input"), "Verylong".repeat(12))
  tab.press("enter")
  tab.click("Rainbow")
  try_plan(tab)
  for (width, height) in [
    (320, 568), (320, 800), (375, 667), (390, 844), (667, 375), (768, 1024), (844, 390), (861, 700),
    (1024, 600), (1440, 900),
  ] {
    tab.resize(width, height)
    expect_a_good_fit(tab)
    expect tab.bounding_box(css(".scroller")).height > 120.0

    // A folded report leaves the player free to build, and to try again.
    tab.tap("Fold")
    expect_a_good_fit(tab)
    expect ["Erase", "Undo", "Try this plan"].all(button => tab.is_visible(button))
    expect tab.count(css(".pin")) == 3 and not tab.is_visible(css(".overall"))

    tab.tap("Back to the list")
    expect_a_good_fit(tab)
    tab.tap("Report on Rainbow")
  }
}

test "in a narrow window, the open list of delegations goes before a report" {
  set_time_limit(6m)
  tab = open_hall(three_rings(), has_touch_screen: true)
  tab.resize(320, 568)
  for button in ["Try this plan", "Delegations"] { tab.tap(button) }
  finish_trial(tab)
  expect tab.is_visible("Knitters") and not tab.is_visible(css(".overall"))
  tab.tap("Delegations")
  expect tab.is_visible(css(".overall"))
  tab.tap("Close the panel")
  expect tab.is_visible("Delegations") and tab.is_focused("Plans tried")
}

fn tab_to(tab: BrowserTab, target: Str) {
  for _ in 0..40 {
    if tab.is_focused(target) { return }
    tab.press("tab")
  }

  panic("Tab doesn't reach {target}")
}

fn press_button(tab: BrowserTab, target: Str) {
  tab_to(tab, target)
  tab.press("enter")
  wait(100ms)
}

test "the keyboard tries a plan, finds its slowest loop, and names and removes it" {
  set_time_limit(6m)
  tab = open_hall(three_rings())
  tab.resize(each(320, 1280), 700)
  press_button(tab, "Try this plan")
  finish_trial(tab)
  expect tab.is_focused(css(".trial-panel"))
  press_button(tab, role(:button, "Back to the list"))
  press_button(tab, "Name Plan 1")

  // These are shortcuts, outside a field.
  for key in ["p", "5", "enter"] { tab.press(key) }
  wait(300ms)
  press_button(tab, "Report on p5")
  press_button(tab, css(".slowest button:nth-of-type(1)"))
  expect tab.has_text(css(".subject"), "This loop:")
  tab.press("escape")
  expect not has_report(tab) and tab.is_focused("Plans tried")
  expect tab.attribute("Look", "aria-pressed") == "true"

  tab.press("enter")
  press_button(tab, "Remove p5")
  press_button(tab, css("dialog button", text: "Remove"))
  expect tab.has_text(css(".trial-panel"), "Nothing yet.") and tab.is_focused(css(".trial-panel"))
}

// The notes: the followed coat's story, the button that hurries it, the advice and the result.
import shading { Vec2, vec2 }
import test_tabs { BrowserTab, becomes_true, css, wait }
import ../crowd/program { Delegation, Program, ticks_per_second }
import ../hall_tab { click_at, fast_forward, in_window, open_hall, pause_at }
import ../plan/presets { Preset }
import ../samples { coat_place, evening_at, middle_ring, three_rings }
import ./trial_tab { overall_rows, try_plan }

with test_tabs

// Pauses this far into the rush, and clicks the coat that has this number on the page.
fn following(number: Int, preset: Preset, seconds: Int) -> BrowserTab {
  plan = preset.plan()
  evening = evening_at(keynote_ends + seconds * ticks_per_second, plan)
  tab = open_hall(plan)
  pause_at(tab, "The rush")
  fast_forward(tab, 1s * seconds)
  click_at(tab, coat_place(number - 1, evening, plan))
  expect heading(tab).starts_with("Coat {number.with_commas()},")
  tab
}

fn heading(tab: BrowserTab) -> Text { tab.texts(css(".followed h2")).join("") }

fn story(tab: BrowserTab) -> Text { tab.texts(css(".story")).join("") }

// What the button says. The heading has to agree with it.
fn offer(tab: BrowserTab) -> Text? {
  wait(300ms)
  label = tab.texts(css(".hurry")).first()
  expect heading(tab).ends_with(", being hurried") == (label == "Stop hurrying")
  label
}

fn hurry(tab: BrowserTab) {
  tab.click("Hurry this coat")
  expect offer(tab) == "Stop hurrying"
}

test "a hurried coat goes home in good time, and its button goes too" {
  set_time_limit(6m)
  (number, preset, seconds, news, time) = each(
    (5_474, Preset.rainbow, 10, "with 6 transfers to go.", 20s),
    (4_911, Preset.clockwork, 15, "It's 71 hooks from the counter.", 1s),
    (1_489, Preset.rainbow, 15, "in line with 45 ahead", 6s + 13s),
  )
  tab = following(number, preset, seconds)
  expect story(tab).contains(news)
  hurry(tab)
  tab.click("Play")
  wait(time)
  tab.click("Pause")
  expect offer(tab) is none and story(tab) == "It has gone home with its owner."
}

test "if hurrying ends before the evening plays on, the evening is as if untouched" {
  set_time_limit(6m)
  tab = following(5_474, :rainbow, 10)
  hurry(tab)
  if each(true, false) {
    tab.click("Stop hurrying")
    expect offer(tab) == "Hurry this coat"
  } else {
    click_at(tab, vec2(55, -94))
    expect offer(tab) is none
  }

  fast_forward(tab, 5m)
  expect tab.texts(css(".result")) == [
    "7,900 coats went home. The average wait was 186 s, and the longest 272 s. 3,222 overdue. 7,437 guests waited 30 s or more.",
  ]
}

test "a trial neither feels hurrying nor ends it, and starting the evening again ends it" {
  set_time_limit(6m)
  tab = following(5_474, :rainbow, 10)
  hurry(tab)
  try_plan(tab)
  expect overall_rows(tab).has("Average wait 160.6 s") and offer(tab) == "Stop hurrying"
  tab.click("Check-in")
  expect offer(tab) is none
}

test "a hurried coat's story says when it's waiting for an overdue ticket" {
  set_time_limit(6m)
  tab = following(1_489, :rainbow, 40)
  hurry(tab)
  expect story(tab) == "It has to wait for an older ticket that's overdue."
}

test "the keyboard hurries a coat and stops, and neither is saved or can be undone" {
  set_time_limit(6m)
  tab = open_hall(three_rings())
  pause_at(tab, "Keynote")
  click_at(tab, middle_ring + vec2(0, -12.15))
  tab.focus("The rush")
  tab.press("tab")
  for (key, label) in [
    ("enter", "Stop hurrying"), ("space", "Hurry this coat"), ("space", "Stop hurrying"),
  ] {
    tab.press(key)
    expect offer(tab) == label and tab.is_focused(css(".hurry"))
  }

  expect tab.is_disabled("Undo")

  // The shortcuts still work when the button has gone from under the focus.
  tab.press("p")
  wait(10s)
  expect offer(tab) is none
  tab.press("p")
  expect tab.attribute("Pause", "aria-pressed") == "true"

  click_at(tab, middle_ring + vec2(0, -12.15))
  hurry(tab)
  tab.reload()
  expect offer(tab) is none
}

test "a guest has no button until they've checked in" {
  set_time_limit(6m)
  tab = open_hall()
  pause_at(tab, "Check-in")
  fast_forward(tab, 5s)

  // The first guests are about to reach the counters.
  click_at(tab, vec2(0, -34.2))
  expect story(tab) == "Its owner is about to check it in." and offer(tab) is none
  fast_forward(tab, 5s)
  expect offer(tab) == "Hurry this coat"
}

// ## In a small window

fn tap_in_window(tab: BrowserTab, place: Vec2) {
  (x, y) = in_window(tab, place)
  tab.finger_down(css("canvas"), x, y)
  tab.finger_up()
}

fn expect_button_in_view(tab: BrowserTab) {
  (button, window) = (tab.bounding_box(css(".hurry")), tab.bounding_box(css("canvas")))
  expect button.x >= 0.0 and button.x + button.width <= window.width
  expect tab.bounding_box(css(".followed h2")).y >= tab.bounding_box(css(".bar.top")).height
  expect button.y + button.height <= tab.bounding_box(css(".bar.bottom")).y
}

test "on a phone, a tap hurries the followed coat, and picks no other" {
  set_time_limit(6m)
  tab = open_hall(has_touch_screen: true)
  tab.resize(320, 568)
  pause_at(tab, "Keynote")
  tap_in_window(tab, vec2(7.6, -78))
  expect offer(tab) == "Hurry this coat"
  expect_button_in_view(tab)

  first = heading(tab)
  tab.tap("Hurry this coat")
  expect offer(tab) == "Stop hurrying" and heading(tab) == "{first}, being hurried"

  tap_in_window(tab, vec2(20, -70))
  expect offer(tab) == "Hurry this coat" and heading(tab) != first
}

test "under the longest notes, the button is in view in any window, and holds still" {
  set_time_limit(6m)
  tab = following(1_489, :rainbow, 15)
  for (width, height) in [
    (320, 568), (320, 761), (375, 667), (390, 844), (568, 320), (667, 375), (900, 400), (900, 641),
    (1280, 800),
  ] {
    tab.resize(width, height)
    box = tab.bounding_box(css(".hurry"))
    hurry(tab)
    expect_button_in_view(tab)
    expect tab.bounding_box(css(".hurry")) == box
    tab.click("Stop hurrying")
    expect offer(tab) == "Hurry this coat"
  }
}

// ## The advice

test "the notes say how many guests couldn't leave a coat" {
  set_time_limit(6m)
  tab = open_hall()
  for button in ["Pause", "Rainbow"] { tab.click(button) }
  pause_at(tab, "Keynote")
  expect tab.texts(css(".advice"))
    == ["2,100 guests couldn't leave a coat. Build more, and press Check-in to try again."]
}

// ## The result

// The hall closes during the second skip, and the page stays paused.
fn send_everyone_home(tab: BrowserTab) {
  pause_at(tab, "Keynote")
  for delegation in Delegation.all { tab.click(delegation.title) }
  pause_at(tab, "The rush")
}

fn shown_result(tab: BrowserTab) -> Text { tab.texts(css(".notes > h2 ~ h2, .result")).join(": ") }

test "a first evening that closes during a skip has its result, which is then last time's" {
  set_time_limit(6m)
  tab = open_hall()
  pause_at(tab, "Check-in")
  send_everyone_home(tab)
  words = "10,000 coats went home. The average wait was 16 s, and the longest 33 s. None overdue. 203 guests waited 30 s or more."
  expect shown_result(tab) == "Tonight: {words}"
  pause_at(tab, "Check-in")
  expect shown_result(tab) == "Last time: {words}"
}

test "a later evening that closes during a skip has its own result, and not the one before" {
  set_time_limit(6m)
  tab = open_hall(Preset.rainbow.plan())
  for button in ["The rush", "Fast forward"] { tab.click(button) }
  expect becomes_true(2m, () => tab.is_visible("Evening 2"))
  for button in ["Pause", "Peacock"] { tab.click(button) }
  expect shown_result(tab).starts_with("Last time: 7,900 coats went home.")
  send_everyone_home(tab)
  expect shown_result(tab)
    == "Tonight: 10,000 coats went home. The average wait was 16 s, and the longest 41 s. None overdue. 394 guests waited 30 s or more."
}

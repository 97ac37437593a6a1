// The bottom bar, and the panels that stand on it, in windows of every size.
import random
import shading { vec2 }
import test_tabs { BoundingBox, BrowserTab, css, wait }
import ../crowd/program { Delegation }
import ../hall_tab { click_at, figures, in_window, open_hall, pause_at }
import ../plan/hall
import ../plan/presets { Preset }
import ../samples { middle_ring, three_rings }
import ./drafting { Tool }
import ./trial_tab { add_circle, news, try_plan }

with test_tabs

// Taps at this share of the button's width. The test fails if anything else is on top there.
fn tap_across(tab: BrowserTab, button: Str, share: F64) {
  box = tab.bounding_box(button)
  tab.finger_down(button, box.width * share, box.height / 2.0)
  tab.finger_up()
  wait(300ms)
}

test "on a large phone on its side, the Knitters can be sent home, and the other buttons reached" {
  set_time_limit(12m)
  tab = open_hall(has_touch_screen: true)
  (width, height) = each((915, 412), (932, 430), (915, 356))
  tab.resize(width, height)
  for share in [0.1, 0.5, 0.9] {
    pause_at(tab, "Keynote")
    has_to_open = not tab.is_visible("Knitters")
    if has_to_open { tap_across(tab, "Delegations", 0.5) }
    tap_across(tab, "Knitters", 0.5)
    expect tab.texts(css(".delegations .name")) == Delegation.all.map(it => Text(it.title))
    expect figures(tab)[2] == "0"
    tap_across(tab, "Send the Knitters home", share)
    expect figures(tab)[2] == "769" and tab.count(css("progress, .trial-panel")) == 0
    if has_to_open { tap_across(tab, "Delegations", 0.5) }
  }

  for speed in ["Slow motion", "Play", "Fast forward", "Pause"] {
    tap_across(tab, speed, 0.5)
    expect tab.attribute(speed, "aria-pressed") == "true"
  }

  tap_across(tab, "Plans tried", 0.5)
  expect tab.is_visible("Plans tried, best first")
  tap_across(tab, "Try this plan", 0.5)
  expect tab.count(css("progress, .overall")) == 1
}

fn boxes_of(tab: BrowserTab, selector: Str) -> List<BoundingBox> {
  if tab.is_visible(css(selector)) { tab.bounding_boxes(css(selector)) } else { [] }
}

// A button in a part that scrolls may be out of sight, so there it's the part that's checked.
const controls = ":is(button:not(.scroller *), .scroller)"

// What's wrong with the buttons that are shown, in a window of this size.
fn fault_at(tab: BrowserTab, width: Int, height: Int) -> Text? {
  tab.resize(width, height)
  boxes = tab.bounding_boxes(css(controls))
  for index, box in boxes {
    is_inside = 0.0 <= box.x <= F64(width) - box.width and 0.0 <= box.y <= F64(height) - box.height
    if not is_inside { return "a button is out of the window" }
    if boxes[..index].any(other => other.overlaps(box)) { return "two buttons overlap" }
  }

  // The button that closes the list of delegations may stand in its empty corner.
  for panel in [".bar.top", ".notes:has(.hurry)", ".delegations", ".trial-panel"] {
    box = boxes_of(tab, panel).first() else continue
    own = if panel == ".delegations" { "{panel} *, .list-opener" } else { "{panel} *" }
    if tab.bounding_boxes(css("{controls}:not({own})")).any(other => other.overlaps(box)) {
      return "{panel} overlaps a button that isn't its own"
    }
  }

  if tab.overflows_horizontally(css(controls)) { return "a button's words are cut off" }

  // Whatever has taken a button's turn can be put away.
  can_close = tab.is_visible(css(".list-opener[aria-expanded=true], .trial-panel"))
  is_all_there = tab.is_visible(css(".delegations, .list-opener"))
    and ["Pause", "Erase", "Try this plan"].all(button => tab.is_visible(button))
  if can_close or is_all_there { none } else { "a button can't be reached" }
}

// Phones, tablets, the smallest windows that get each layout, and more that are drawn at random.
fn window_sizes(seed: Int) -> List<(Int, Int)> {
  var rng = random.new(seed)
  known: List<(Int, Int)> = [
    (320, 568), (320, 761), (568, 320), (844, 390), (860, 641), (861, 320), (861, 401), (861, 581),
    (861, 641), (874, 402), (915, 356), (915, 412), (932, 430), (1061, 401), (1261, 320),
    (1261, 401), (1261, 441), (1261, 581), (1261, 641), (1480, 401),
  ]
  known
    + List.filled_by(3, _ => (320 + rng.below(300), 568 + rng.below(400)))
    + List.filled_by(12, _ => (568 + rng.below(1_000), 320 + rng.below(500)))
}

fn faults_after(button: Str, tab: BrowserTab, seed: Int) -> List<Text> {
  faults = window_sizes(seed).filter_map(
    ((
      width,
      height,
    )) => "after {button}, at {width} by {height}, {try fault_at(tab, width, height)}"
  )
  tab.resize(1170, 742)
  faults
}

test "in any window, whatever is open, each button that's shown is whole and uncovered" {
  set_time_limit(12m)
  tab = open_hall(three_rings(), has_touch_screen: each(true, false))
  pause_at(tab, "Keynote")
  click_at(tab, middle_ring + vec2(0, -12.15))
  expect tab.is_visible("Hurry this coat")
  var faults = faults_after("Pause", tab, 0)

  // The panel is at its tallest with a message that a plan has left.
  try_plan(tab)
  add_circle(tab, 0)
  try_plan(tab)
  other = open_hall()
  for button in ["Plans tried", "Remove Plan 1"] { other.click(button) }
  other.click(css("dialog button", text: "Remove"))
  wait(300ms)
  other.close()
  expect news(tab) == "Plan 1 has left the list."

  // It's seen in each of its states, first with no delegation tapped and then with one.
  for step, button in [
    "Fold", "Unfold", "Back to the list", "Knitters", "Report on Plan 2", "Fold", "Close the panel",
  ] {
    tab.tap(button)
    faults += faults_after(button, tab, step + 1)
  }

  expect faults == []
}

test "on a tablet, the bottom bar leaves the front of the hall in view, whichever tool is chosen" {
  set_time_limit(6m)
  tab = open_hall(has_touch_screen: true)
  tab.click("Pause")
  plan = Preset.peacock.plan()
  front = [vec2(0, 0)] + plan.counters.map(it => plan.desk_of(it).middle + vec2(0, 2.5))
  for (width, height) in [(1261, 800), (1280, 720), (1280, 800), (1366, 768)] {
    tab.resize(width, height)
    buttons = tab.bounding_boxes(css("button"))
    for tool in Tool.all {
      tab.tap(tool.label)
      (bar, help) = (tab.bounding_box(css(".bar.bottom")), tab.bounding_box("How it works"))
      expect front.all(place => in_window(tab, place).1 < bar.y)
      expect help.x + help.width <= F64(width) and help.y + help.height <= F64(height)
      expect tab.bounding_boxes(css("button")) == buttons
    }
  }
}

test "in any window over 860 pixels wide, the whole hall is between the bars, which hold still" {
  set_time_limit(12m)
  tab = open_hall(three_rings(), has_touch_screen: each(true, false))
  tab.click("Pause")
  var faults = List<Text>()
  for (width, height) in window_sizes(0) + List.filled_by(36, step => (861 + step * 20, 600)) {
    if width <= 860 { continue }
    tab.resize(width, height)
    (back, front) = (in_window(tab, vec2(0, -hall.depth)).1, in_window(tab, vec2(0, 0)).1)
    buttons = tab.bounding_boxes(css("button"))
    for number in 1..=Tool.all.size {
      tab.press("{number}")
      bars = tab.bounding_boxes(css(".bar"))
      if back < bars[0].height or front > bars[1].y {
        faults.push("at {width} by {height}, a bar covers the hall")
      } else if tab.bounding_boxes(css("button")) != buttons {
        faults.push("at {width} by {height}, tool {number} moves the buttons")
      }
    }

    expect tab.texts(css(".hint")) == [Tool.erase.hint]
  }

  expect faults == []
}

// ## Which panel shows when

// The parts of the page that come and go with the window's size. `opener` is the Delegations
// button.
type Part = notes | names | opener | tools | plans | pause

fn parts_shown(tab: BrowserTab, width: Int, height: Int) -> List<Part> {
  tab.resize(width, height)
  Part.all.filter(part => match part {
    :notes => tab.is_visible(css(".notes"))
    :names => tab.is_visible("Knitters")
    :opener => tab.is_visible("Delegations")
    :tools => tab.is_visible("Erase")
    :plans => tab.is_visible("Rainbow")
    :pause => tab.is_visible("Pause")
  })
}

test "in a wide window, the delegations give way to a report as the window gets shorter" {
  set_time_limit(6m)
  with_names: List<Part> = [:notes, :names, :tools, :plans, :pause]
  with_opener: List<Part> = [:notes, :opener, :tools, :plans, :pause]
  with_neither: List<Part> = [:notes, :tools, :plans, :pause]
  tab = open_hall()
  tab.click("Pause")
  expect parts_shown(tab, 1000, 401) == with_names
  expect parts_shown(tab, 1000, 400) == with_opener

  try_plan(tab)
  expect parts_shown(tab, 1000, 641) == with_names
  expect parts_shown(tab, 1000, 640) == with_neither
  expect parts_shown(tab, 1000, 400) == with_neither

  tab.click("Fold")
  expect parts_shown(tab, 1000, 581) == with_names
  expect parts_shown(tab, 1000, 580) == with_neither
  expect parts_shown(tab, 1000, 400) == with_neither
}

test "in a narrow window, a report takes the place of other parts, and folding it gives some back" {
  set_time_limit(6m)
  tab = open_hall()
  tab.click("Pause")
  try_plan(tab)
  expect parts_shown(tab, 860, 761) == [:tools]
  expect parts_shown(tab, 860, 760) == []

  tab.click("Fold")
  expect parts_shown(tab, 860, 761) == [:notes, :opener, :tools, :plans, :pause]
  expect parts_shown(tab, 860, 760) == [:tools]
}

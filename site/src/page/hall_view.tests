// Touch and the keyboard. The places that these tests touch are where things are in the opening
// view, so once the view has moved, each test works out where they should have gone.
import shading { Vec2, direction, vec2 }
import test_tabs { BrowserTab, css, wait }
import ../hall_tab {
  brightest_at, develop, is_dark, figures, finger_down, finger_move, open_hall, pause_at, point_at,
  tap_at,
}
import ../plan/plan { Plan }
import ../samples { left_ring, middle_ring, three_rings }
import ../scene/walker { seat }

with test_tabs

// Everyone is in their seat, so a tap in the auditorium shows just where the view is.
fn open_keynote() -> BrowserTab {
  tab = open_hall(three_rings(), has_touch_screen: true)
  pause_at(tab, "Keynote")
  tab
}

fn followed(tab: BrowserTab) -> List<Text> {
  tab.texts(css(".notes h2")).filter(title => title.starts_with("Coat"))
}

// Whether tapping here picks the guest in the first seat, or the one in the last.
fn picks_first(tab: BrowserTab, place: Vec2) -> Bool {
  tap_at(tab, place)
  followed(tab) == ["Coat 1, Astronomers"]
}

fn picks_last(tab: BrowserTab, place: Vec2) -> Bool {
  tap_at(tab, place)
  followed(tab) == ["Coat 10,000, Librarians"]
}

const first_seat = seat(0, 10_000).place()
const last_seat = seat(9_999, 10_000).place()

// Three quarters of a circle on free floor, which would make a loop if the finger were lifted.
fn start_a_loop(tab: BrowserTab) {
  center = vec2(66, -55)
  tab.tap("Loop")
  finger_down(tab, center + vec2(13, 0))
  for k in 1..20 { finger_move(tab, center + direction(F32(k) * 0.32) * 13) }
}

test "a finger drags the hall along with it, and only a tap picks a guest" {
  set_time_limit(6m)
  tab = open_keynote()
  shift = vec2(20, -40)
  finger_down(tab, first_seat)
  finger_move(tab, first_seat + shift)
  tab.finger_up()
  wait(300ms)
  expect followed(tab).is_empty()
  expect picks_first(tab, first_seat + shift) and picks_last(tab, last_seat + shift)
}

test "a pinch zooms about the fingers, and builds nothing with a tool in hand" {
  set_time_limit(6m)
  tab = open_keynote()
  tab.tap(each("Look", "Loop"))

  // The fingers end up twice as far apart, and the place between them moves up the window.
  (from, to) = (vec2(0, -26), vec2(0, -56))
  finger_down(tab, from - vec2(20, 0))
  finger_down(tab, from + vec2(20, 0), finger: 2)
  finger_move(tab, to - vec2(40, 0))
  finger_move(tab, to + vec2(40, 0), finger: 2)
  tab.finger_up(finger: 2)
  tab.finger_up()
  wait(300ms)
  expect tab.is_disabled("Undo") and followed(tab).is_empty()

  tab.tap("Look")
  expect picks_first(tab, to + (first_seat - from) * 2)
  expect picks_last(tab, to + (last_seat - from) * 2)
}

test "a finger draws a loop, a transfer point and a counter, and erases, without moving the view" {
  set_time_limit(6m)
  tab = open_keynote()
  start_a_loop(tab)
  tab.finger_up()
  wait(300ms)
  expect tab.texts(css(".advice")) == ["2 dashed loops need a transfer point or a counter."]

  // The new loop has 330 hooks, and the others have 340. They're filled to 66%.
  tab.tap("Transfer")
  finger_down(tab, vec2(46, -55))
  finger_move(tab, vec2(53, -55))
  tab.finger_up()
  wait(300ms)
  expect figures(tab)[0] == "666"

  tab.tap("Counter")
  tap_at(tab, left_ring + vec2(0, 14))
  expect figures(tab)[0] == "891"

  tab.tap("Look")
  expect picks_first(tab, first_seat)

  tab.tap("Erase")
  tap_at(tab, middle_ring + vec2(0, 15))
  expect figures(tab)[0] == "224"
}

type Interruption = second_finger | phone_call

test "a loop that's interrupted isn't built, and the next touch works as usual" {
  set_time_limit(6m)
  tab = open_keynote()
  start_a_loop(tab)
  match each(Interruption.all) {
    :second_finger => {
      finger_down(tab, vec2(0, -30), finger: 2)
      tab.finger_up()
      tab.finger_up(finger: 2)
    }
    :phone_call => tab.cancel_touch()
  }

  wait(300ms)
  expect tab.is_disabled("Undo")
  expect tab.texts(css(".advice")) == ["1 dashed loop needs a transfer point or a counter."]

  tap_at(tab, vec2(66, -55))
  expect tab.texts(css(".advice")) == ["2 dashed loops need a transfer point or a counter."]
}

test "a finger that slips a little still taps, on a phone's small hall" {
  set_time_limit(6m)
  tab = open_hall(Plan.empty(), has_touch_screen: true)
  tab.resize(390, 800)
  wait(300ms)
  tab.tap("Loop")
  tab.finger_down(css("canvas"), 195.0, 350.0)
  tab.finger_move(css("canvas"), 204.0, 350.0)
  tab.finger_up()
  wait(300ms)
  expect not tab.is_disabled("Undo")
}

test "a right click on a guest doesn't send them home" {
  set_time_limit(6m)
  tab = open_hall(three_rings())
  point_at(tab, first_seat)
  tab.right_click(css("canvas"))
  wait(300ms)
  expect followed(tab).is_empty()
}

// In a phone's window a meter is four pixels, and the lectern is at (195, 592).
fn on_a_phone(place: Vec2) -> (F64, F64) {
  (195.0 + F64(place.x) * 4.0, 592.0 + F64(place.y) * 4.0)
}

// Taps with a finger that slips by some pixels, and returns the plan that's then saved.
fn plan_after_tap(tab: BrowserTab, place: Vec2, slip: Vec2) -> Text? {
  (x, y) = on_a_phone(place)
  tab.finger_down(css("canvas"), x, y)
  tab.finger_move(css("canvas"), x + F64(slip.x), y + F64(slip.y))
  tab.finger_up()
  saved = tab.stored(:local, "floor plan")
  tab.tap("Undo")
  saved
}

test "with every tool, a tap that slips is the same as a still one, and a right click does nothing" {
  set_time_limit(6m)
  tab = open_hall(three_rings(), has_touch_screen: true)
  tab.resize(390, 800)
  wait(300ms)
  for (tool, place) in [
    ("Loop", middle_ring),
    ("Transfer", middle_ring + vec2(16.5, 4)),
    ("Counter", middle_ring + vec2(0, -14)),
    ("Erase", middle_ring + vec2(0, 15)),
  ] {
    tab.tap(tool)
    (x, y) = on_a_phone(place)
    tab.point_at(css("canvas"), x, y)
    tab.right_click(css("canvas"))
    expect tab.is_disabled("Undo")

    still = plan_after_tap(tab, place, Vec2.zero())
    for k in 0..5 {
      is_the_same = plan_after_tap(tab, place, direction(F32(k) * 1.3) * F32(k + 5)) == still
      expect is_the_same
    }
  }
}

// ## The keyboard

test "someone with only a keyboard can build a loop" {
  set_time_limit(6m)
  tab = open_hall(Plan.empty())
  for key in ["2", "tab", "enter"] { tab.press(key) }
  expect not tab.is_disabled("Undo")
}

// An arrow key moves the sight by 12 pixels, which is two meters until the view is zoomed.
fn press_times(tab: BrowserTab, key: Str, count: Int) {
  for _ in 0..count { tab.press(key) }
}

fn press_keys(tab: BrowserTab, keys: [Str]) {
  for key in keys { tab.press(key) }
  wait(300ms)
}

// The sight starts at (0, -48), inside the middle ring.
test "the keyboard clicks and drags with every tool" {
  set_time_limit(6m)
  tab = open_hall(three_rings())
  press_keys(tab, ["tab", "2", "enter"])
  expect tab.texts(css(".advice")) == ["2 dashed loops need a transfer point or a counter."]

  // This drags from the new inner loop to the ring, which adds 280 hooks to the 680 in use.
  press_keys(tab, ["3", "down", "space", "down", "down", "space"])
  expect figures(tab)[0] == "633"

  // A square of 16 meters, to the right of the rings. The first is given up halfway.
  press_keys(tab, ["2", "0"])
  press_times(tab, "right", 28)
  press_keys(tab, ["space", "down", "down", "escape", "up", "up", "space"])
  for key in ["right", "down", "left", "up"] { press_times(tab, key, 8) }
  press_keys(tab, ["space"])
  expect tab.texts(css(".advice")) == ["2 dashed loops need a transfer point or a counter."]

  press_keys(tab, ["down", "down", "down", "down", "4", "enter"])
  expect tab.texts(css(".advice")) == ["1 dashed loop needs a transfer point or a counter."]
  expect figures(tab)[0] != "633"

  press_keys(tab, ["left", "5", "enter"])
  expect tab.texts(css(".advice")) == ["2 dashed loops need a transfer point or a counter."]
  expect figures(tab)[0] == "633"
}

test "the keyboard moves and zooms the view, and sends for a coat" {
  set_time_limit(6m)
  tab = open_hall(three_rings())
  pause_at(tab, "Keynote")
  tab.focus(css("canvas"))
  press_times(tab, "down", 3)
  press_keys(tab, ["enter"])
  expect tab.texts(css(".story")) == ["Its owner is on the way to hand in the ticket."]

  // Once it's zoomed in, the same three steps stop well short of the ring.
  tab.press("0")
  press_times(tab, "+", 6)
  press_times(tab, "down", 3)
  press_keys(tab, ["enter"])
  expect followed(tab).is_empty()
}

test "tabbing to a delegation dims the others, until the focus moves on" {
  set_time_limit(6m)
  tab = open_hall(three_rings())
  pause_at(tab, "Keynote")
  tab.focus("Knitters")
  tab.press("tab")
  develop(tab)
  astronomer = seat(300, 10_000).place()
  expect is_dark(brightest_at(tab, astronomer))
  expect not is_dark(brightest_at(tab, seat(9_700, 10_000).place()))

  press_keys(tab, ["tab"])
  expect not is_dark(brightest_at(tab, astronomer))
}

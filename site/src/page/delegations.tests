// Picking out a delegation and sending it home, by touch. The mouse is tested in app.tests, and the
// keyboard in hall_view.tests.
import shading { vec2 }
import test_tabs { BrowserTab, css, wait }
import ../crowd/program { Program }
import ../hall_tab { develop, figures, in_window, is_dark, open_hall, pause_at, tap_at }
import ../plan/hall
import ../samples { middle_ring, three_rings }
import ../scene/walker { seat }

with test_tabs

// The delegations that are seen in their seats, and aren't dimmed.
fn lit(tab: BrowserTab) -> List<Delegation> {
  delegations = Program.new(1).delegations
  develop(tab)
  seen = Delegation.all.filter(delegation => {
    first = delegations.find(delegation) else panic("each has members")
    any guest in first + 200..first + 206 {
      (x, y) = in_window(tab, seat(guest, 10_000).place())
      not is_dark(tab.color_at(css("canvas"), x, y))
    }
  })

  tab.set_gpu_drawing(false)
  seen
}

fn waiting(tab: BrowserTab) -> Text {
  wait(300ms)
  figures(tab)[2]
}

test "a finger picks out a delegation and lets go, and only another button sends it home" {
  set_time_limit(6m)
  tab = open_hall(three_rings(), has_touch_screen: each(true, false))
  pause_at(tab, "Keynote")
  tab.tap("Jugglers")
  tab.tap("Knitters")
  expect lit(tab) == [:knitters] and not tab.is_visible("Send the Jugglers home")

  // The finger is then free to look round the hall.
  tap_at(tab, middle_ring)
  expect lit(tab) == [:knitters]
  tab.tap("Knitters")
  expect lit(tab) == Delegation.all and not tab.is_visible("Send the Knitters home")
  expect waiting(tab) == "0"

  tab.tap("Knitters")
  tab.tap("Send the Knitters home")
  expect waiting(tab) != "0" and not tab.is_visible("Send the Knitters home")
}

test "after a finger has been used, the mouse and the keyboard still send home with one press" {
  set_time_limit(6m)
  tab = open_hall(three_rings(), has_touch_screen: true)
  pause_at(tab, "Keynote")
  tab.tap("Knitters")
  tab.press_in("Jugglers", "enter")
  jugglers = waiting(tab)
  expect jugglers != "0"

  tab.hover("Florists")
  expect lit(tab) == [:florists]
  tab.click("Florists")
  expect waiting(tab) != jugglers and not tab.is_visible("Send the Florists home")
}

// ## In a narrow window

test "on a phone, the list is opened to pick out the Knitters, and to send them home" {
  set_time_limit(6m)
  tab = open_hall(has_touch_screen: true)
  tab.resize(390, 844)
  pause_at(tab, "Keynote")
  expect not tab.is_visible("Knitters")
  tab.tap("Delegations")
  tab.tap("Knitters")
  expect lit(tab) == [:knitters] and waiting(tab) == "0"

  tab.tap("Delegations")
  expect not tab.is_visible("Knitters") and lit(tab) == Delegation.all and waiting(tab) == "0"

  for button in ["Delegations", "Knitters", "Send the Knitters home", "Play"] { tab.tap(button) }
  expect waiting(tab) == Program.new(1).delegations.count(it => it == :knitters).with_commas()
  wait(4s)
  expect lit(tab) == Delegation.all.filter(it => it != :knitters)
}

// The share of the hall's depth, in the window, that's above the list and below the other panels.
fn share_of_depth_seen(tab: BrowserTab) -> F64 {
  (_, back_wall) = in_window(tab, vec2(0, -hall.depth))
  (_, lectern) = in_window(tab, vec2(0, 0))
  above = tab.bounding_boxes(css(".bar.top, .notes")).map(box => box.y + box.height).max() else 0.0
  below = tab.bounding_box(css(".bar.bottom")).y
  (min(below, lectern) - max(above, back_wall)) / (lectern - back_wall)
}

test "in any narrow window, the open list leaves most of the hall in view, and holds still" {
  set_time_limit(6m)
  tab = open_hall(has_touch_screen: each(true, false))
  names = css(".delegations .name")
  for (width, height) in [(320, 568), (375, 667), (390, 844), (667, 375), (844, 390), (860, 700)] {
    tab.resize(width, height)
    expect tab.texts(names).is_empty()
    tab.tap("Delegations")
    boxes = tab.bounding_boxes(names)
    expect boxes.size == 12 and not tab.overflows_horizontally(names)

    // A second tap in the same place mustn't land on the button that sends them home.
    tab.tap("Cartographers")
    expect tab.bounding_boxes(names) == boxes
    expect share_of_depth_seen(tab) > 0.5
    send = tab.bounding_box("Send the Cartographers home")
    expect not send.overlaps(tab.bounding_box("Delegations"))
    tab.tap("Delegations")
  }

  tab.resize(861, 700)
  expect tab.texts(names).size == 12 and not tab.is_visible("Delegations")
}

test "a delegation can still be let go of after the window has narrowed" {
  set_time_limit(6m)
  tab = open_hall(three_rings(), has_touch_screen: true)
  tab.tap("Knitters")
  tab.resize(742, 1170)
  expect tab.is_visible("Send the Knitters home")
  tab.tap("Knitters")
  expect not tab.is_visible("Send the Knitters home")
}

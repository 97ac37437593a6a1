// Picking out a delegation and sending it home, by touch. The mouse is tested in app.tests, and the
// keyboard in hall_view.tests.
import test_tabs { BrowserTab, css, wait }
import ../crowd/program { Program }
import ../hall_tab {
  brightest_at, develop, figures, is_dark, middle_ring, open_hall, pause_at, tap_at, three_rings,
}
import ../scene/walker { seat }

with test_tabs

// The delegations that are seen in their seats, and aren't dimmed.
fn lit(tab: BrowserTab) -> List<Delegation> {
  delegations = Program.new(1).delegations
  develop(tab)
  seen = Delegation.all.filter(delegation => {
    first = delegations.find(delegation) else panic("each has members")
    any guest in first + 200..first + 203 {
      not is_dark(brightest_at(tab, seat(guest, 10_000).place()))
    }
  })

  tab.set_gpu_drawing(false)
  seen
}

fn waiting(tab: BrowserTab) -> Text {
  wait(300ms)
  figures(tab)[2]
}

test "a finger picks out a delegation and lets go, and only another button sends it home" {
  set_time_limit(6m)
  tab = open_hall(three_rings(), has_touch_screen: each(true, false))
  pause_at(tab, "Keynote")
  tab.tap("Jugglers")
  tab.tap("Knitters")
  expect lit(tab) == [:knitters] and not tab.is_visible("Send the Jugglers home")

  // The finger is then free to look round the hall.
  tap_at(tab, middle_ring)
  expect lit(tab) == [:knitters]
  tab.tap("Knitters")
  expect lit(tab) == Delegation.all and not tab.is_visible("Send the Knitters home")
  expect waiting(tab) == "0"

  tab.tap("Knitters")
  tab.tap("Send the Knitters home")
  expect waiting(tab) != "0" and not tab.is_visible("Send the Knitters home")
}

test "after a finger has been used, the mouse and the keyboard still send home with one press" {
  set_time_limit(6m)
  tab = open_hall(three_rings(), has_touch_screen: true)
  pause_at(tab, "Keynote")
  tab.tap("Knitters")
  tab.press_in("Jugglers", "enter")
  jugglers = waiting(tab)
  expect jugglers != "0"

  tab.hover("Florists")
  expect lit(tab) == [:florists]
  tab.click("Florists")
  expect waiting(tab) != jugglers and not tab.is_visible("Send the Florists home")
}

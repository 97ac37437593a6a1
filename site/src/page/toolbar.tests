// The bottom bar, and the panels that stand on it, in windows of every size.
import test_tabs { BrowserTab, css, wait }
import ../crowd/program { Delegation }
import ../hall_tab { figures, open_hall, pause_at }

with test_tabs

// Taps at this share of the button's width. The test fails if anything else is on top there.
fn tap_across(tab: BrowserTab, button: Str, share: F64) {
  box = tab.bounding_box(button)
  tab.finger_down(button, box.width * share, box.height / 2.0)
  tab.finger_up()
  wait(300ms)
}

test "on a large phone on its side, the Knitters can be sent home, and the other buttons reached" {
  set_time_limit(12m)
  tab = open_hall(has_touch_screen: true)
  (width, height) = each((915, 412), (932, 430), (915, 356))
  tab.resize(width, height)
  for share in [0.1, 0.5, 0.9] {
    pause_at(tab, "Keynote")
    has_to_open = not tab.is_visible("Knitters")
    if has_to_open { tap_across(tab, "Delegations", 0.5) }
    tap_across(tab, "Knitters", 0.5)
    expect tab.texts(css(".delegations .name")) == Delegation.all.map(it => Text(it.title))
    expect figures(tab)[2] == "0"
    tap_across(tab, "Send the Knitters home", share)
    expect figures(tab)[2] == "769" and tab.count(css("progress, .trial-panel")) == 0
    if has_to_open { tap_across(tab, "Delegations", 0.5) }
  }

  for speed in ["Slow motion", "Play", "Fast forward", "Pause"] {
    tap_across(tab, speed, 0.5)
    expect tab.attribute(speed, "aria-pressed") == "true"
  }

  tap_across(tab, "Plans tried", 0.5)
  expect tab.is_visible("Plans tried, best first")
  tap_across(tab, "Try this plan", 0.5)
  expect tab.count(css("progress, .overall")) == 1
}

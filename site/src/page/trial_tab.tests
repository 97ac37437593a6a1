// Helpers for tests that try plans on the page.
import json
import shading { vec2 }
import test_tabs { BoundingBox, BrowserTab, becomes_true, css, wait }
import ../hall_tab { click_at }
import ../plan/plan { Plan }

pub fn finish_trial(tab: BrowserTab) {
  expect becomes_true(1m, () => tab.count(css("progress")) == 0)
  wait(300ms)
}

pub fn try_plan(tab: BrowserTab) {
  tab.click("Try this plan")
  finish_trial(tab)
}

pub fn saved_plan(tab: BrowserTab) -> Plan {
  json.decode<Plan>(tab.stored(:local, "floor plan") else panic("a plan has been saved"))
}

pub fn overall_rows(tab: BrowserTab) -> List<Text> { tab.texts(css(".overall tbody tr")) }

pub fn evening_rows(tab: BrowserTab) -> List<Text> { tab.texts(css(".evenings tbody tr")) }

pub fn has_report(tab: BrowserTab) -> Bool { tab.count(css(".overall")) > 0 }

// The title of the plan whose figures are beside the open report's.
pub fn compared_with(tab: BrowserTab) -> Text? {
  Text(try (try tab.texts(css(".overall th")).get(2)).strip_prefix("Before: "))
}

// Opens the list, and returns its titles.
pub fn listed(tab: BrowserTab) -> List<Text> {
  if tab.attribute("Plans tried", "aria-expanded") != "true" { tab.click("Plans tried") }
  tab.texts(css(".entries h3"))
}

// What the panel says about plans that have left the list.
pub fn news(tab: BrowserTab) -> Text? { tab.texts(css(".losses")).first() }

// Makes a new plan that does just as well, with one of a row of circles along the back wall.
pub fn add_circle(tab: BrowserTab, place: Int) {
  tab.click("Loop")
  click_at(tab, vec2(F32(place) * 14 - 50, -91))
}

// Whether something is wholly in the window, and under no panel.
pub fn is_in_the_clear(tab: BrowserTab, box: BoundingBox) -> Bool {
  window = tab.bounding_box(css("canvas"))
  panels = tab.bounding_boxes(css(".bar, aside, .trial-buttons, .trial-panel"))
  0.0 <= box.x <= window.width - box.width
    and 0.0 <= box.y <= window.height - box.height
    and not panels.any(panel => panel.overlaps(box))
}

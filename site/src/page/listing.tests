import shading { vec2 }
import test_tabs { BrowserTab, becomes_true, css, wait }
import ../plan/presets { Preset }
import ../hall_tab { click_at, open_hall }
import ../samples { three_rings }
import ./trial_tab {
  add_circle, compared_with, finish_trial, has_report, listed, news, overall_rows, saved_plan,
  try_plan,
}

with test_tabs

test "each plan is listed once, in every tab and after a reload, beside the one tried before" {
  set_time_limit(6m)
  (tab, other) = (open_hall(three_rings()), open_hall())
  expect listed(tab).is_empty() and tab.has_text(css(".trial-panel"), "Nothing yet.")
  try_plan(tab)
  expect compared_with(tab) is none

  add_circle(tab, 0)
  expect tab.has_text(css(".trial-panel"), "This report is of another plan")
  try_plan(tab)
  expect compared_with(tab) == "Plan 1" and not tab.has_text(css(".trial-panel"), "another plan")
  tab.click("Undo")
  try_plan(tab)
  expect compared_with(tab) == "Plan 2"

  tab.reload()
  wait(300ms)
  expect listed(tab) == ["Plan 1", "Plan 2"] and listed(other) == ["Plan 1", "Plan 2"]
  expect other.texts(css(".pieces"))
    == ["3 loops, 1 transfer point, 1 counter", "4 loops, 1 transfer point, 1 counter"]
  other.click("Report on Plan 2")
  expect compared_with(other) is none and other.has_text(css(".trial-panel"), "another plan")
}

test "two tabs that try the plan at the same time list it once" {
  set_time_limit(6m)
  tabs = [open_hall(three_rings()), open_hall()]
  for tab in tabs { tab.click("Try this plan") }
  for tab in tabs { finish_trial(tab) }
  for tab in tabs { expect has_report(tab) and listed(tab) == ["Plan 1"] }
}

test "a damaged entry is left out, and costs no other" {
  set_time_limit(6m)
  tab = open_hall(three_rings())
  try_plan(tab)
  tab.store_file("tried plans/damaged", `{"id": "damaged", "report": 3}`.bytes)
  tab.reload()
  wait(300ms)
  add_circle(tab, 0)
  try_plan(tab)
  expect listed(tab) == ["Plan 1", "Plan 2"] and tab.stored_file("tried plans/damaged") is not none
}

test "an entry that can't be stored still has its report, and pushes no other out" {
  set_time_limit(6m)
  tab = open_hall(three_rings())
  for circle in 0..7 {
    try_plan(tab)
    add_circle(tab, circle)
  }

  (before, plan) = (listed(tab), saved_plan(tab))
  tab.set_storage_full(true)
  try_plan(tab)
  expect tab.has_text(css(".trial-panel [role=alert]"), "The browser couldn't store this trial")
  expect overall_rows(tab)[0] == "Kept on 38,208 38,208" and compared_with(tab) == "Plan 7"
  expect before.size == 7 and listed(tab) == before and news(tab) is none

  tab.reload()
  wait(300ms)
  expect listed(tab) == before and saved_plan(tab) == plan

  tab.set_storage_full(false)
  try_plan(tab)
  expect tab.texts(css(".trial-panel [role=alert]")) == ["Plan 2 has left the list."]

  // The plans all do equally well, so the first is the best, and the second makes way.
  expect listed(tab) == before[..1] + before[2..] + ["Plan 8"]
}

// Kept on, average wait, longest wait, overdue and long waits, in one of the overall columns.
fn overall(tab: BrowserTab, column: Int = 1) -> Text {
  cells = tab.texts(css(".overall tbody tr > :nth-child({column + 1})"))
  [0, 1, 4, 5, 6].map(row => cells[row]).join(" | ")
}

test "five plans that are tried one after another are compared and ranked" {
  set_time_limit(24m)
  rainbow = "8,400 | 160.6 s | 272.1 s | 11,404 | 27,780"
  tab = open_hall()
  for button in ["Pause", "Rainbow"] { tab.click(button) }
  try_plan(tab)
  expect overall(tab) == rainbow and compared_with(tab) is none

  tab.click("Erase")
  for place in [vec2(-50, -78), vec2(8, -92.5), vec2(50, -78)] {
    click_at(tab, place)
    expect tab.count(css(".pin")) == 0
  }

  shorter = saved_plan(tab)
  try_plan(tab)
  expect overall(tab) == "14,580 | 116.4 s | 234.7 s | 9,983 | 18,288"
  expect compared_with(tab) == "Rainbow" and overall(tab, column: 2) == rainbow
  expect listed(tab) == ["Rainbow", "Plan 2"]
  expect tab.texts(css(".pieces"))
    == ["21 loops, 54 transfer points, 9 counters", "18 loops, 45 transfer points, 9 counters"]

  tab.click("Open Rainbow")
  expect tab.count(css("dialog")) == 0 and saved_plan(tab) == Preset.rainbow.plan()
  tab.click("Undo")
  expect saved_plan(tab) == shorter
  for button in ["Redo", "Close the panel", "Loop"] { tab.click(button) }
  click_at(tab, vec2(84, -70))
  try_plan(tab)
  expect overall(tab) == rainbow and listed(tab) == ["Rainbow", "Plan 3", "Plan 2"]

  tab.click("Peacock")
  try_plan(tab)
  expect overall(tab) == "0 | 8.3 s | 33.6 s | 2 | 28"
  for button in ["The rush", "Fast forward"] { tab.click(button) }
  expect becomes_true(1m, () => tab.is_visible("Evening 2"))
  for button in ["Pause", "Clockwork"] { tab.click(button) }
  try_plan(tab)
  expect overall(tab) == "0 | 65.8 s | 154.6 s | 6,043 | 23,453"
  tab.click("Peacock")
  try_plan(tab)
  expect compared_with(tab) == "Clockwork"

  tab.reload()
  for each_tab in [tab, open_hall()] {
    expect listed(each_tab) == ["Peacock", "Clockwork", "Rainbow", "Plan 3", "Plan 2"]
  }
}

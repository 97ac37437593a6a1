import test_tabs { BrowserTab, css, wait }
import ../hall_tab { click_at, open_hall, three_rings }
import ./trial_tab {
  add_circle, compared_with, finish_trial, has_report, listed, overall_rows, saved_plan, try_plan,
}

with test_tabs

test "each plan is listed once, in every tab and after a reload, beside the one tried before" {
  set_time_limit(6m)
  (tab, other) = (open_hall(three_rings()), open_hall())
  expect listed(tab).is_empty() and tab.has_text(css(".trial-panel"), "Nothing yet.")
  try_plan(tab)
  expect compared_with(tab) is none

  add_circle(tab, 0)
  expect tab.has_text(css(".trial-panel"), "This report is of another plan")
  try_plan(tab)
  expect compared_with(tab) == "Plan 1" and not tab.has_text(css(".trial-panel"), "another plan")
  tab.click("Undo")
  try_plan(tab)
  expect compared_with(tab) == "Plan 2"

  tab.reload()
  wait(300ms)
  expect listed(tab) == ["Plan 1", "Plan 2"] and listed(other) == ["Plan 1", "Plan 2"]
  expect other.texts(css(".pieces"))
    == ["3 loops, 1 transfer point, 1 counter", "4 loops, 1 transfer point, 1 counter"]
  other.click("Report on Plan 2")
  expect compared_with(other) is none and other.has_text(css(".trial-panel"), "another plan")
}

test "two tabs that try the plan at the same time list it once" {
  set_time_limit(6m)
  tabs = [open_hall(three_rings()), open_hall()]
  for tab in tabs { tab.click("Try this plan") }
  for tab in tabs { finish_trial(tab) }
  for tab in tabs { expect has_report(tab) and listed(tab) == ["Plan 1"] }
}

test "a damaged entry is left out, and costs no other" {
  set_time_limit(6m)
  tab = open_hall(three_rings())
  try_plan(tab)
  tab.store_file("tried plans/damaged", `{"id": "damaged", "report": 3}`.bytes)
  tab.reload()
  wait(300ms)
  add_circle(tab, 0)
  try_plan(tab)
  expect listed(tab) == ["Plan 1", "Plan 2"] and tab.stored_file("tried plans/damaged") is not none
}

test "an entry that can't be stored still has its report, and pushes no other out" {
  set_time_limit(6m)
  tab = open_hall(three_rings())
  for circle in 0..6 {
    try_plan(tab)
    add_circle(tab, circle)
  }

  (before, plan) = (listed(tab), saved_plan(tab))
  tab.set_storage_full(true)
  try_plan(tab)
  expect tab.has_text(css(".trial-panel [role=alert]"), "The browser couldn't store this trial")
  expect overall_rows(tab)[0] == "Kept on 38,208 38,208" and compared_with(tab) == "Plan 6"
  expect before.size == 6 and listed(tab) == before

  tab.reload()
  wait(300ms)
  expect listed(tab) == before and saved_plan(tab) == plan

  tab.set_storage_full(false)
  try_plan(tab)
  expect tab.count(css(".trial-panel [role=alert]")) == 0
  expect listed(tab) == before[1..] + ["Plan 7"]
}

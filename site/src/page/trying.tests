import shading { vec2 }
import test_tabs { BrowserTab, css, wait }
import ../hall_tab { click_at, figures, open_hall, pause_at }
import ../samples { left_ring, three_rings }
import ./trial_tab {
  listed, evening_rows, finish_trial, has_report, overall_rows, saved_plan, try_plan,
}

with test_tabs

test "the Rainbow's report gives each evening's figures, and the overall ones" {
  set_time_limit(6m)
  tab = open_hall()
  tab.click("Rainbow")
  try_plan(tab)
  expect evening_rows(tab) == [
    "1 2,100 185.8 s 272.1 s 3,222 7,437",
    "2 2,100 140.2 s 216.2 s 2,925 7,136",
    "3 2,100 159.9 s 246.5 s 2,604 6,298",
    "4 2,100 156.7 s 234.1 s 2,653 6,909",
  ]
  expect overall_rows(tab) == [
    "Kept on 8,400",
    "Average wait 160.6 s",
    "Time in line 112.0 s",
    "Fetch time 48.6 s",
    "Longest wait 272.1 s",
    "Overdue 11,404",
    "30 s or more 27,780",
  ]
}

fn progress(tab: BrowserTab) -> Int {
  tab.attribute(css("progress"), "value")?.to_int() else panic("it's a whole number")
}

test "a trial shows its progress while the evening carries on, and can be stopped" {
  set_time_limit(6m)
  tab = open_hall(three_rings())
  tab.click("Try this plan")
  wait(50ms)
  (early, hung) = (progress(tab), figures(tab)[1])
  wait(200ms)
  expect 0 < early < progress(tab) < 100 and figures(tab)[1] != hung

  tab.click("Stop the trial")
  wait(5s)
  expect not has_report(tab) and tab.count(css("progress")) == 0

  tab.click("Try this plan")
  expect progress(tab) == 0
  finish_trial(tab)
  expect has_report(tab)
}

type Change = build | build_and_undo | choose_another | other_tab

test "any change of plan stops a trial, and leaves no report" {
  set_time_limit(6m)
  (tab, other) = (open_hall(three_rings()), open_hall())
  for each_tab in [tab, other] { each_tab.click("Counter") }
  tab.click("Try this plan")
  match each(Change.all) {
    :build => click_at(tab, left_ring + vec2(0, 14))
    :build_and_undo => {
      click_at(tab, left_ring + vec2(0, 14))
      tab.click("Undo")
    }
    :choose_another => for button in ["Rainbow", "Replace"] { tab.click(button) }
    :other_tab => click_at(other, left_ring + vec2(0, 14))
  }

  expect tab.is_visible("The plan has changed, so its trial was stopped.")
  wait(5s)
  expect not has_report(tab) and tab.is_visible("Try this plan") and listed(tab).is_empty()
}

test "a plan with no counter is refused, with the reason" {
  set_time_limit(6m)
  tab = open_hall()
  tab.click("Bare floor")
  tab.click("Try this plan")
  expect tab.is_visible("This plan needs a counter before it can be tried.")
  expect tab.count(css("progress")) == 0 and not has_report(tab)
}

test "meddling doesn't reach a trial, and a trial doesn't touch the plan or the evening" {
  set_time_limit(6m)
  tab = open_hall()
  tab.click("Peacock")
  pause_at(tab, "Keynote")
  for button in ["Knitters", "Play"] { tab.click(button) }
  wait(7s)
  tab.click("Pause")
  wait(300ms)
  (before, plan) = (figures(tab), saved_plan(tab))
  try_plan(tab)
  expect overall_rows(tab) == [
    "Kept on 0",
    "Average wait 8.3 s",
    "Time in line 3.1 s",
    "Fetch time 5.2 s",
    "Longest wait 33.6 s",
    "Overdue 2",
    "30 s or more 28",
  ]
  expect figures(tab) == before and before[2] != "0" and saved_plan(tab) == plan
}

test "choosing the plan that's already there doesn't stop its trial" {
  set_time_limit(6m)
  tab = open_hall()
  for button in ["Try this plan", "Peacock"] { tab.click(button) }
  wait(50ms)
  expect tab.is_visible("Stop the trial")
}

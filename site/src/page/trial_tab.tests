// Helpers for tests that try plans on the page.
import json
import test_tabs { BrowserTab, becomes_true, css, wait }
import ../plan/plan { Plan }

pub fn finish_trial(tab: BrowserTab) {
  expect becomes_true(1m, () => tab.count(css("progress")) == 0)
  wait(300ms)
}

pub fn try_plan(tab: BrowserTab) {
  tab.click("Try this plan")
  finish_trial(tab)
}

pub fn saved_plan(tab: BrowserTab) -> Plan {
  json.decode<Plan>(tab.stored(:local, "floor plan") else panic("a plan has been saved"))
}

pub fn overall_rows(tab: BrowserTab) -> List<Text> { tab.texts(css(".overall tbody tr")) }

pub fn evening_rows(tab: BrowserTab) -> List<Text> { tab.texts(css(".evenings tbody tr")) }

pub fn has_report(tab: BrowserTab) -> Bool { tab.count(css(".overall")) > 0 }

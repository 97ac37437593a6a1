// Nothing that the player builds is lost.
import json
import shading { vec2 }
import test_tabs { BrowserTab, wait }
import ../hall_tab { click_at, open_hall }

with test_tabs

fn saved_plan(tab: BrowserTab) -> Plan {
  json.decode<Plan>(tab.stored(:local, "floor plan") else panic("a plan has been saved"))
}

test "building in one tab doesn't wipe out what was built in another" {
  set_time_limit(6m)
  (first, second) = (open_hall(Plan.empty()), open_hall())
  for (tab, x) in [(first, F32(-30)), (second, F32(30))] {
    tab.click("Loop")
    click_at(tab, vec2(x, -55))
  }

  expect saved_plan(first).tracks.size == 2
}

import shading { vec2 }
import test_tabs { BrowserTab, css, wait }
import ../hall_tab { at_pixel, click_at, open_hall }
import ../plan/plan { Plan }
import ../plan/presets { Preset }
import ../samples { left_ring, three_rings }
import ./trial_tab { add_circle, finish_trial, has_report, listed, news, saved_plan, try_plan }

with test_tabs

fn name(tab: BrowserTab, title: Str, new_title: Str) {
  expect listed(tab).has(title)
  tab.click("Name {title}")
  tab.type(css("dialog input"), new_title)
  tab.press("enter")
}

fn remove(tab: BrowserTab, title: Str, answer: Str = "Remove") {
  expect listed(tab).has(title)
  tab.click("Remove {title}")
  tab.click(css("dialog button", text: answer))
}

// Plans 1 to `count` are listed, and the last is in the hall.
fn open_with_plans(count: Int) -> BrowserTab {
  tab = open_hall(three_rings())
  for circle in 0..count {
    add_circle(tab, circle)
    try_plan(tab)
  }

  tab
}

// The eighth trial is of Plan 2 again, so the next new plan is Plan 9, and Plan 3 makes way for it.
test "a named plan stays, and the unnamed one that was tried longest ago goes" {
  set_time_limit(6m)
  tab = open_with_plans(1)
  name(tab, "Plan 1", "Mine")
  for circle in 1..7 {
    add_circle(tab, circle)
    try_plan(tab)
  }

  expect listed(tab).size == 7
  tab.click("Open Plan 2")
  try_plan(tab)
  add_circle(tab, 7)
  try_plan(tab)
  tab.reload()
  wait(300ms)
  expect listed(tab) == ["Mine", "Plan 2", "Plan 4", "Plan 5", "Plan 6", "Plan 7", "Plan 9"]
}

test "the best of the player's own plans stays, and a message names the plan that leaves" {
  set_time_limit(24m)
  tab = open_hall()
  for button in ["Pause", "Loop"] { tab.click(button) }
  click_at(tab, at_pixel(130, 280))
  try_plan(tab)
  expect listed(tab) == ["Plan 1"] and tab.texts(css(".score")) == ["0 kept on, average wait 8.3 s"]

  tab.click("Clockwork")
  try_plan(tab)
  for place in [at_pixel(60, 230), at_pixel(1110, 250), at_pixel(300, 100), at_pixel(880, 100)] {
    tab.click("Close the panel")
    click_at(tab, place)
    try_plan(tab)
  }

  for button in ["Plans tried", "Open Plan 1", "Rainbow"] { tab.click(button) }
  try_plan(tab)
  expect news(tab) is none
  tab.reload()
  wait(300ms)
  tab.click("Pause")
  expect listed(tab) == ["Plan 1", "Clockwork", "Plan 3", "Plan 4", "Plan 5", "Plan 6", "Rainbow"]
  expect tab.has_text(css(".trial-panel"), "The best of your own plans stays, named or not.")

  tab.click("Peacock")
  try_plan(tab)
  expect news(tab) == "Clockwork has left the list."
  expect listed(tab) == ["Plan 1", "Peacock", "Plan 3", "Plan 4", "Plan 5", "Plan 6", "Rainbow"]

  // Plan 3 is now the best of the player's own, though the Peacock ranks above it.
  remove(tab, "Plan 1")
  tab.click("Clockwork")
  try_plan(tab)
  expect news(tab) is none
  expect listed(tab) == ["Peacock", "Plan 3", "Plan 4", "Plan 5", "Plan 6", "Clockwork", "Rainbow"]
}

test "the message names both plans that one trial pushes off, and stays until the panel is closed" {
  set_time_limit(12m)
  tab = open_hall(Plan.empty())
  for button in ["Pause", "Loop"] { tab.click(button) }
  click_at(tab, at_pixel(585, 329))
  tab.click("Counter")
  click_at(tab, at_pixel(585, 413))
  try_plan(tab)
  tab.click("Loop")
  for x in [F32(285), 369, 453, 537, 621, 705] {
    click_at(tab, at_pixel(x, 113))
    try_plan(tab)
    expect news(tab) is none
  }

  tab.click("Counter")
  click_at(tab, at_pixel(285, 150))
  try_plan(tab)
  message = "Plan 1 and Plan 2 have left the list."
  expect news(tab) == message
  for button in ["Fold", "Back to the list"] {
    tab.click(button)
    expect tab.is_visible(message)
  }

  expect listed(tab) == ["Plan 8", "Plan 3", "Plan 4", "Plan 5", "Plan 6", "Plan 7"]
  for button in ["Close the panel", "Plans tried"] { tab.click(button) }
  expect tab.is_visible("Plans tried, best first") and news(tab) is none
}

type Move = try_as_good | try_better | remove_last

test "however a plan leaves the list, each tab names it, unless the player removed it there" {
  set_time_limit(12m)
  tabs = [open_with_plans(7), open_hall()]
  tabs[1].click("Pause")
  for (turn, move, leaving) in [
    (0, Move.try_as_good, 1),
    (1, Move.try_better, 2),
    (0, Move.remove_last, 1),
    (1, Move.remove_last, 1),
  ] {
    (tab, before) = (tabs[turn], listed(tabs[turn]))
    for each_tab in tabs {
      expect listed(each_tab) == before
      each_tab.click("Close the panel")
    }

    match move {
      :try_as_good => add_circle(tab, 7)
      :try_better => {
        tab.click("Counter")
        click_at(tab, left_ring + vec2(0, 14))
      }
      :remove_last => remove(tab, before[before.size - 1])
    }

    if move != :remove_last { try_plan(tab) }
    wait(300ms)
    for index, each_tab in tabs {
      after = listed(each_tab)
      gone = before.filter(title => not after.has(title))
      named = before.filter(title => (news(each_tab) else "").contains(title))
      expect gone.size == leaving
      expect named == if move == :remove_last and index == turn { [] } else { gone }
    }
  }
}

test "one tab names an entry while another removes one, and neither change is lost" {
  set_time_limit(6m)
  (first, second) = (open_with_plans(3), open_hall())
  name(first, "Plan 1", "  Mine 2 ")
  wait(each(0ms, 300ms))
  remove(second, "Plan 2")
  wait(300ms)
  expect listed(first) == ["Mine 2", "Plan 3"] and listed(second) == ["Mine 2", "Plan 3"]
  first.reload()
  wait(300ms)
  expect listed(first) == ["Mine 2", "Plan 3"]
}

test "an entry that's removed elsewhere takes its report along, and naming doesn't bring it back" {
  set_time_limit(6m)
  (first, second) = (open_with_plans(2), open_hall())
  remove(second, "Plan 2", answer: "Keep it")
  wait(300ms)
  expect has_report(first)
  remove(second, "Plan 2")
  wait(300ms)
  expect not has_report(first) and first.texts(css(".entries h3")) == ["Plan 1"]

  first.click("Name Plan 1")
  remove(second, "Plan 1")
  wait(300ms)
  first.type(css("dialog input"), "Late")
  first.click("Save")
  wait(300ms)
  expect first.is_visible("That plan is no longer listed.") and listed(second).is_empty()
}

test "a name can't be blank, outlasts a trial that ends meanwhile, and isn't shown unless stored" {
  set_time_limit(6m)
  tab = open_with_plans(1)
  expect listed(tab) == ["Plan 1"]
  for button in ["Try this plan", "Name Plan 1"] { tab.click(button) }
  tab.type(css("dialog input"), " \u{a0}")
  expect tab.is_disabled("Save")
  tab.type(css("dialog input"), "Mine")
  finish_trial(tab)
  tab.press("enter")
  wait(300ms)
  expect listed(tab) == ["Mine"]

  tab.set_storage_full(true)
  name(tab, "Mine", "Yours")
  wait(300ms)
  expect tab.is_visible("The browser couldn't store that name.") and listed(tab) == ["Mine"]
}

test "opening a plan can be undone, and only asks when the plan that it replaces isn't listed" {
  set_time_limit(6m)
  tab = open_with_plans(2)
  second = saved_plan(tab)
  expect listed(tab) == ["Plan 1", "Plan 2"]
  tab.click("Open Plan 1")
  expect tab.count(css("dialog")) == 0 and saved_plan(tab).tracks.size == 4
  tab.click("Undo")
  expect saved_plan(tab) == second

  tab.click("Rainbow")
  expect tab.count(css("dialog")) == 0 and saved_plan(tab) == Preset.rainbow.plan()
  tab.click("Open Plan 2")
  expect tab.count(css("dialog")) == 0 and saved_plan(tab) == second

  add_circle(tab, 5)
  for (answer, loops) in [("Keep mine", 6), ("Replace", 4)] {
    for button in ["Open Plan 1", answer] { tab.click(button) }
    wait(300ms)
    expect saved_plan(tab).tracks.size == loops
  }
}

import test_tabs { BrowserTab, css, open_blank_tab, wait }
import ./page/drafting { Tool }

with test_tabs

fn open_hall() -> BrowserTab {
  tab = open_blank_tab()
  tab.add_gpu()
  tab.resize(1000, 600)
  tab.visit("/")
  wait(50ms)
  tab
}

test "the rails are hung with coats of several colors" {
  set_time_limit(3m)
  tab = open_hall()

  // This strip runs along the side of the middle feather.
  colors = List.filled_by(40, k => tab.color_at(css("canvas"), 534.0, 130.0 + F64(k) * 2.0))
  expect colors.any(it => it.r > it.b + 60) and colors.any(it => it.b > it.r + 60)
}

fn figures(tab: BrowserTab) -> List<Text> { tab.texts(css(".figures dd")) }

test "the timeline skips to the keynote, when every coat has been hung up" {
  set_time_limit(3m)
  tab = open_hall()
  tab.set_gpu_drawing(false)
  expect tab.texts(css("[aria-current=true]")) == ["Check-in"]

  tab.click("Pause")
  tab.click("Keynote")
  wait(1s)
  expect tab.texts(css("[aria-current=true]")) == ["Keynote"]
  expect figures(tab) == ["10,899", "10,000", "0", "–", "0"]
}

fn click_at(tab: BrowserTab, x: F64, y: F64) {
  tab.point_at(css("canvas"), x, y)
  tab.pointer_down()
  tab.pointer_up()
  wait(200ms)
}

test "a new loop is dashed until it has a counter, and then adds to the room" {
  set_time_limit(3m)
  tab = open_hall()
  tab.set_gpu_drawing(false)
  tab.click("Loop")
  click_at(tab, 120.0, 200.0)
  expect tab.texts(css(".advice")) == ["1 dashed loop needs a transfer point or a counter."]
  expect figures(tab)[0] == "10,899"

  tab.click("Counter")
  click_at(tab, 500.0, 500.0)
  expect tab.is_visible("There's no loop there.")
  click_at(tab, 120.0, 255.0)
  expect tab.count(css(".advice")) == 0 and figures(tab)[0] != "10,899"
}

test "the plan is still there after a reload, and one that's been damaged is ignored" {
  set_time_limit(3m)
  tab = open_hall()
  tab.set_gpu_drawing(false)
  tab.click("Rainbow")
  tab.reload()
  wait(200ms)
  expect figures(tab)[0] == "7,900"

  tab.store(
    :local,
    "floor plan",
    `{"tracks": [], "transfers": [], "counters": [{"rail": 3, "position": 0}]}`,
  )
  tab.reload()
  wait(200ms)
  expect figures(tab)[0] == "10,899"
}

test "the keys choose tools, undo a change and open the help" {
  set_time_limit(3m)
  tab = open_hall()
  tab.set_gpu_drawing(false)
  tab.press("5")
  expect tab.texts(css(".hint")) == [Tool.erase.hint]

  tab.click("Rainbow")
  tab.press("ctrl+z")
  wait(200ms)
  expect figures(tab)[0] == "10,899" and tab.is_disabled("Undo")

  tab.press("?")
  expect tab.has_text(css("dialog"), "overdue after 30 s")
}

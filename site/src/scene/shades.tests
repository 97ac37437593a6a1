import shading { vec2 }
import test_tabs { BrowserTab, css, wait }
import ../hall_tab { click_at, color_at, develop, fast_forward, open_hall, pause_at }
import ../page/trial_tab { try_plan }
import ../plan/presets { Preset }
import ../plan/sketch
import ./ink { channels }

test "the shades divide the range equally, and a loop that's alone is the slowest" {
  (quickest, slowest) = (Share { guests: 2, ticks: 200 }, Share { guests: 1, ticks: 700 })
  expect [100, 199, 201, 450, 599, 699, 700].map(
    ticks => shade_of(Share { guests: 1, ticks }, quickest, slowest)
  ) == [0, 0, 1, 3, 4, 5, 5]
  expect shade_of(slowest, slowest, slowest) == 5
}

// The colors of the key that are seen at a dozen places round a loop.
fn seen_on(tab: BrowserTab, track: Track) -> List<u32?> {
  List.filled_by(12, step => {
    seen = color_at(tab, track.pose(F32(track.hook_count() * step / 12)).at)
    (colors + [unused_color]).first_where(color => {
      (red, green, blue) = channels(color)
      (seen.r - Int(red)).abs() + (seen.g - Int(green)).abs() + (seen.b - Int(blue)).abs() < 12
    })
  })
}

fn is_shaded(tab: BrowserTab, track: Track, shade: Size) -> Bool {
  develop(tab)
  seen = seen_on(tab, track)
  tab.set_gpu_drawing(false)
  seen.all(color => color == colors[shade])
}

test "the loops are shaded over coats and lamps, just while the present plan's report is open"
    with test_tabs {
  set_time_limit(24m)
  var plan = Preset.rainbow.plan()
  plan.add(sketch.tapped_loop(vec2(84, -86), plan))
  (front, back, circle) = (plan.tracks[1], plan.tracks[19], plan.tracks[21])
  tab = open_hall(plan)
  pause_at(tab, "The rush")
  fast_forward(tab, 15s)
  try_plan(tab)
  expect tab.has_text(css(".shade-key"), "Quick 3.7 s")
    and tab.has_text(css(".shade-key"), "Slow 95.4 s")
  expect is_shaded(tab, front, 0) and is_shaded(tab, back, 5)

  // The circle is dashed in gray.
  expect Set.of(seen_on(tab, circle)) == Set.of([some(unused_color), none])

  tab.click("Erase")
  click_at(tab, plan.tracks[18].points[0])
  expect not is_shaded(tab, back, 5) and tab.count(css(".shade-key")) == 0
  expect tab.has_text(css(".trial-panel"), "This report is of another plan")

  tab.click("Undo")
  wait(300ms)
  expect is_shaded(tab, back, 5) and not tab.has_text(css(".trial-panel"), "another plan")
  tab.click("Close the panel")
  expect not is_shaded(tab, back, 5)
}

test "the numbers of nested loops are each on their own loop, and well apart" {
  tracks = Preset.peacock.plan().tracks[each(0..3)..][..3]
  pins = pins_on(tracks)
  for index, pin in pins {
    expect tracks[index].points.has(pin) and pins[..index].all(other => (other - pin).length() > 11)
  }
}

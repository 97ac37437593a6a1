import ./plan/presets { Preset }

fn lens_for(width: F64, height: F64) -> Lens {
  var lens = Lens.new()
  lens.resize(width, height)
  lens
}

test "a wide window opens on the whole hall, unstretched and clear of the bars" {
  (width, height) = each((1280.0, 800.0), (2400.0, 700.0), (700.0, 380.0))
  lens = lens_for(width, height)
  (top_left, bottom_right) =
    (lens.place_under(0.0, bar_height), lens.place_under(width, height - bar_height))
  expect top_left.x < -hall.half_width and top_left.y < -hall.depth
  expect bottom_right.x > hall.half_width and bottom_right.y > 0
  expect (lens.camera().size.x / lens.camera().size.y - F32(width / height)).abs() < 0.001
}

test "zooming keeps what's under the pointer there" {
  var lens = lens_for(1280.0, 800.0)
  (before, width) = (lens.place_under(300.0, 500.0), lens.camera().size.x)
  lens.follow(Motion { x: 300.0, y: 500.0, scale: 4.0 })
  expect (lens.place_under(300.0, 500.0) - before).length() < 0.001
  expect (lens.camera().size.x * 4 - width).abs() < 0.001
}

test "the hall can't be dragged out of sight" {
  var lens = lens_for(1280.0, 800.0)
  lens.follow(Motion { x: 0.0, y: 0.0, dx: each(-1e6, 1e6), dy: each(-1e6, 1e6) })
  middle = lens.place_under(640.0, 400.0)
  expect middle.x.abs() < hall.half_width + 2 and -hall.depth - 6 < middle.y < 1
}

fn box(x: F64, y: F64, width: F64, height: F64) -> Rect { Rect { x, y, width, height } }

test "any loop that's framed is in the window and clear of the panels, and a drag starts from there" {
  (width, height, panels) = each(
    (
      1280.0,
      800.0,
      [box(0, 0, 1280, 62), box(0, 738, 1280, 62), box(18, 78, 304, 180), box(918, 78, 344, 660)],
    ),
    (
      390.0,
      844.0,
      [box(0, 0, 390, 112), box(0, 700, 390, 144), box(8, 128, 374, 130), box(0, 464, 390, 236)],
    ),
    (
      667.0,
      375.0,
      [box(0, 0, 667, 90), box(0, 375, 667, 0), box(0, 0, 0, 0), box(375, 90, 292, 285)],
    ),
  )
  for track in each(Preset.all).plan().tracks {
    var lens = lens_for(width, height)
    lens.frame(track.points, panels)
    for point in track.points {
      (x, y) = lens.pixel_of(point)
      expect 20.0 < x < width - 20.0 and 20.0 < y < height - 20.0
      expect not panels.any(panel => panel.overlaps(box(x - 24.0, y - 24.0, 48, 48)))
    }

    before = lens.middle()
    lens.follow(Motion { x: 100.0, y: 200.0 })
    expect (lens.middle() - before).length() < 0.001
  }
}

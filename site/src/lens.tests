fn lens_for(width: F64, height: F64) -> Lens {
  var lens = Lens.new()
  lens.resize(width, height)
  lens
}

test "a wide window opens on the whole hall, unstretched and clear of the bars" {
  (width, height) = each((1280.0, 800.0), (2400.0, 700.0), (700.0, 380.0))
  lens = lens_for(width, height)
  (top_left, bottom_right) =
    (lens.place_under(0.0, bar_height), lens.place_under(width, height - bar_height))
  expect top_left.x < -hall.half_width and top_left.y < -hall.depth
  expect bottom_right.x > hall.half_width and bottom_right.y > 0
  expect (lens.camera().size.x / lens.camera().size.y - F32(width / height)).abs() < 0.001
}

test "zooming keeps what's under the pointer there" {
  var lens = lens_for(1280.0, 800.0)
  (before, width) = (lens.place_under(300.0, 500.0), lens.camera().size.x)
  lens.follow(Motion { x: 300.0, y: 500.0, scale: 4.0 })
  expect (lens.place_under(300.0, 500.0) - before).length() < 0.001
  expect (lens.camera().size.x * 4 - width).abs() < 0.001
}

test "the hall can't be dragged out of sight" {
  var lens = lens_for(1280.0, 800.0)
  lens.follow(Motion { x: 0.0, y: 0.0, dx: each(-1e6, 1e6), dy: each(-1e6, 1e6) })
  middle = lens.place_under(640.0, 400.0)
  expect middle.x.abs() < hall.half_width + 2 and -hall.depth - 6 < middle.y < 1
}

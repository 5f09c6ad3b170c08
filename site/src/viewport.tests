test "a window of any shape shows the whole pole and the whole square, without stretching it" {
  (width, height) = each((390.0, 800.0), (1000.0, 1000.0), (3000.0, 900.0))
  camera = Viewport { width, height }.camera()
  expect (camera.size.x / camera.size.y - F32(width / height)).abs() < 0.001
  expect (camera.top_left.x + camera.size.x / 2).abs() < 0.01
  expect camera.top_left.y < -90 and camera.top_left.y + camera.size.y > 45
  expect camera.top_left.x < -114.9
}

test "zooming in keeps the same point under the pointer" {
  var viewport = Viewport { width: 920, height: 560 }
  viewport.follow(Motion { x: 500, y: 400, scale: 4 })
  expect (viewport.point_under(500, 400) - vec2(10, 8)).length() < 0.01
  expect (viewport.camera().size.x - 57.5).abs() < 0.01
}

test "pushing past the window's edge pans as far as the square's corner, and no farther" {
  (width, height) = each((390.0, 800.0), (920.0, 560.0))
  var viewport = Viewport { width, height }
  viewport.zoom_by(each(if width == 390 { 2.0 } else { 1.0 }, 4.0))
  var pixel = viewport.size() / 2
  for _ in 0..200 { pixel = viewport.bring_inside(pixel + 20, 20) }
  expect pixel == viewport.size() - 20
  point = viewport.point_under(F64(pixel.x), F64(pixel.y))
  expect 108 < point.x < 115 and point.y > 39
}

test "a phone can zoom in until a meter is about 28 pixels, and show all again" {
  var viewport = Viewport { width: 390, height: 780 }
  viewport.zoom_by(100)
  expect (390 / viewport.camera().size.x - 27.6).abs() < 0.1
  viewport.zoom_by(0)
  expect (viewport.camera().size.x - 230).abs() < 0.01
}

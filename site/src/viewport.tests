test "a window of any shape shows the whole pole, without stretching it" {
  (width, height) = each((390.0, 800.0), (1000.0, 1000.0), (3000.0, 900.0))
  camera = Viewport { width, height }.camera()
  expect (camera.size.x / camera.size.y - F32(width / height)).abs() < 0.001
  expect (camera.top_left.x + camera.size.x / 2).abs() < 0.01
  expect camera.top_left.y < -90 and camera.top_left.y + camera.size.y > 45
}

test "zooming in keeps the same point under the pointer" {
  var viewport = Viewport { width: 920, height: 560 }
  viewport.follow(Motion { x: 500, y: 400, scale: 4 })
  expect (viewport.point_under(500, 400) - vec2(10, 8)).length() < 0.01
  expect (viewport.camera().size.x - 57.5).abs() < 0.01
}

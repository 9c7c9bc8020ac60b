test "the whole city fits a wide window or a tall one, unstretched" {
  window = each(vec2(1600, 500), vec2(390, 800))
  shown = Focus {}.camera(window)
  expect shown.top_left.x < 0 and shown.top_left.y < 0
  expect (shown.size.x / shown.size.y - window.x / window.y).abs() < 0.001
}

test "zooming in keeps the same place under the pointer, and zooming out centers the city" {
  var focus = Focus {}
  (window, pixel) = (vec2(800, 600), vec2(200, 400))
  before = focus.camera(window)
  focus.move(pixel, pixel, 3, window)
  after = focus.camera(window)
  drift = after.top_left - before.top_left + pixel / window * (after.size - before.size)
  expect focus.zoom == 3 and drift.length() < 0.01

  focus.move(pixel, vec2(9000, 0), 0.01, window)
  expect focus == Focus {}
}

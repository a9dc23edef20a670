test "zooming keeps the point under the pointer where it is" {
  var camera = Camera { window: vec2(960, 600) }
  before = camera.to_map(vec2(700, 200))
  camera.follow(Motion { x: 700.0, y: 200.0, scale: 8.0 })
  expect camera.zoom == 8
  expect (camera.to_window(before) - vec2(700, 200)).length() < 0.01
}

test "the map can't be dragged out of sight, or shrunk" {
  var camera = Camera { window: vec2(960, 600) }
  camera.follow(Motion { x: 0.0, y: 0.0, dx: 1e5, dy: -1e5 })
  expect camera.center == vec2(0, map_size.y)
  camera.follow(Motion { x: 0.0, y: 0.0, scale: 0.0 })
  expect (camera.zoom, camera.center) == (1, map_size / 2)
}

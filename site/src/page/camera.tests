test "zooming in keeps the place under the pointer, and zooming out shows the whole map again" {
  whole = Camera { window: vec2(1040, 700) }
  var camera = copy whole
  camera.follow(Motion { x: 200, y: 500, scale: 3 })
  expect (camera.to_window(vec2(100, 250)) - vec2(200, 500)).length() < 0.01
  expect camera.pixels_per_kilometer() == 6

  camera.follow(Motion { x: 260, y: 500, dx: 60 })
  expect (camera.to_desert(260, 500) - vec2(100, 250)).length() < 0.01
  camera.follow(Motion { x: 900, y: 10, scale: 0.01 })
  expect camera == whole
}

test "zooming in keeps the place under the pointer, and zooming out shows the whole map again" {
  whole = Camera { window: vec2(1040, 700) }
  var camera = copy whole
  camera.follow(Motion { x: 200, y: 500, scale: 3 })
  expect (camera.to_window(vec2(100, 250)) - vec2(200, 500)).length() < 0.01
  expect camera.pixels_per_kilometer() == 6

  camera.follow(Motion { x: 260, y: 500, dx: 60 })
  expect (camera.to_desert(260, 500) - vec2(100, 250)).length() < 0.01
  camera.follow(Motion { x: 900, y: 10, scale: 0.01 })
  expect camera == whole
}

fn is_inside(camera: Camera, at: Vec2, margin: F32) -> Bool {
  pixel = camera.to_window(at)
  margin <= pixel.x <= camera.window.x - margin and margin <= pixel.y <= camera.window.y - margin
}

test "a trimmed stroke has all of the stroke that's in view, and nothing else" (
  ends: [(u8, u8); 2],
) {
  camera = Camera { window: vec2(1040, 700), zoom: 2 }
  [from, to] = ends.map(((x, y)) => vec2(F32(x) * 2.1, F32(y) * 1.4)) else panic("there are two")
  trimmed = camera.trim_stroke(from, to)
  if trimmed is some((first, last)) {
    for end in [first, last] {
      expect is_inside(camera, end, -0.1) and is_on_segment(end, from, to)
    }
  }

  for step in 0..=50 {
    at = from.mix(to, F32(step) / 50)
    if is_inside(camera, at, 0.1) {
      expect trimmed is some((first, last)) and is_on_segment(at, first, last)
    }
  }
}

fn is_on_segment(at: Vec2, from: Vec2, to: Vec2) -> Bool {
  (terrain.nearest_on_segment(at, from, to) - at).length() < 0.01
}

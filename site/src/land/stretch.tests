import shading { vec2 }

fn spot(x: F32, elevation: F32) -> Spot { Spot { at: vec2(x, 100), elevation } }

fn effort_between(from: Spot, to: Spot, wind: Wind) -> Effort { Stretch { from, to }.effort(wind) }

test "flat road in still air takes its own length" {
  expect effort_between(spot(200, 0), spot(205, 0), Wind()) == 5000
}

test "a climb costs more than the way back down saves" {
  expect effort_between(spot(200, 0), spot(205, 100), Wind()) == 8000
  expect effort_between(spot(205, 100), spot(200, 0), Wind()) == 3500
}

test "the steepest descent still takes something" {
  expect effort_between(spot(200, 3000), spot(205, 0), Wind()) == 750
}

test "a headwind costs more than a tailwind saves" {
  var westerly = Wind()
  westerly.paint(vec2(100, 100), vec2(300, 100))
  expect 8500 < effort_between(spot(205, 0), spot(200, 0), westerly) < 9700
  expect 2500 < effort_between(spot(200, 0), spot(205, 0), westerly) < 3000
}

test "the western range stands well above the salt flat" {
  expect Spot(vec2(180, 80)).elevation > Spot(terrain.salt_flat).elevation + 1000
}

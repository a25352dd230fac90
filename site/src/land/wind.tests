fn westerly() -> Wind {
  var wind = Wind()
  wind.paint(vec2(100, 100), vec2(300, 100))
  wind
}

test "the wind blows the way that it was painted, and only near the stroke" {
  wind = westerly()
  expect wind.at(vec2(200, 100)).x > 60 and wind.at(vec2(200, 100)).y == 0
  expect wind.at(vec2(200, 150)) == Vec2.zero()
  expect wind.at(vec2(400, 100)) == Vec2.zero()
}

test "a slow stroke leaves about as much wind as a quick one" {
  var slow = Wind()
  for x in 100..300 { slow.paint(vec2(F32(x), 100), vec2(F32(x + 1), 100)) }
  expect (slow.at(vec2(200, 120)) - westerly().at(vec2(200, 120))).length() < 3
}

test "painting over and over never passes the strongest wind" {
  var wind = westerly()
  for _ in 0..10 { wind.paint(vec2(100, 100), vec2(300, 100)) }
  expect wind.samples.all(sample => sample.length() <= strongest + 0.01)
}

test "calming stills the air under the brush, and leaves the rest" {
  var wind = westerly()
  wind.calm(vec2(150, 40), vec2(150, 160))
  expect wind.at(vec2(150, 100)).length() < 3
  expect wind.at(vec2(250, 100)).x > 60
}

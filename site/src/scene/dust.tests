import ./sky { Sky }

fn streaks(blowing: Wind, seconds: F32) -> List<Streak> {
  shot = Shot { sky: Sky(0), pixel_size: 1, seconds }
  List.filled_by(streak_count, k => Streak(k, blowing.samples, shot))
}

test "streaks show only in the wind, and point and move the way that it blows" {
  var westerly = Wind()
  westerly.paint(vec2(100, 100), vec2(300, 100))
  (before, after) = (streaks(westerly, 5), streaks(westerly, 5.01))
  expect before.count(streak => streak.opacity > 0.3) > 100
  for k, streak in before {
    if streak.opacity < 0.3 { continue }
    expect (streak.head.y - 100).abs() < wind.brush_radius
    expect streak.tail.x < streak.head.x < after[k].head.x
  }
}

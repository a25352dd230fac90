test "night is much darker than day, but is never black" {
  (noon, midnight) = (Sky(13 * ticks_per_hour), Sky(ticks_per_day))
  expect 0.05 < (midnight.ambient + midnight.direct).g < (noon.ambient + noon.direct).g / 4
  expect (noon.night, midnight.night) == (0, 1)
}

test "the light never jumps, even as the sun and the moon change places" {
  for now in 0..ticks_per_day {
    (sky, next) = (Sky(now), Sky(now + 1))
    expect (sky.direct.r + sky.ambient.r - next.direct.r - next.ambient.r).abs() < 0.01
  }
}

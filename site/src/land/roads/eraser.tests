import shading { vec2 }

test "erasing cuts a road in two, and closes the paths that used it" {
  var roads = one_highway()
  path: List<NodeId> = List.filled_by(40, k => Town.all.size + k)
  expect roads.along(path)?.size == 39
  roads.erase(vec2(250, 100), vec2(250, 200), 6)
  expect not are_connected(roads, west, east)
  expect roads.along(path) is none
}

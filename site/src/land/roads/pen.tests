import shading { vec2 }

test "a road that crosses another at any angle makes a junction" (shift: u8, turn: u8) {
  var roads = one_highway()
  crossing = vec2(250 + F32(shift) / 20, 160)
  arm = shading.direction(0.2 + F32(turn) / 255 * 2.7) * (70 + F32(shift % 7) * 0.7)
  roads.draw([crossing - arm, crossing + arm], [])
  expect are_connected(roads, crossing - arm, west) and are_connected(roads, crossing + arm, east)
}

test "a road that grazes a town goes through its middle" {
  var roads = Roads()
  roads.draw([vec2(200, 50), vec2(380, 50)], [])
  expect roads.nodes[node_of(:juniper)].neighbors.size == 2
}

test "tracing over a road adds nothing" {
  var roads = one_highway()
  roads.draw([east + vec2(0, 2), west - vec2(0, 2)], [])
  expect roads.link_count == one_highway().link_count
}

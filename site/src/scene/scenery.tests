test "houses make way for a new road" {
  var network = Network()
  before = lay_out(network).size
  network.draw_highway([vec2(10, 306), vec2(100, 306)])
  expect before - 25 < lay_out(network).size < before
  expect lay_out(network).all(prop => prop.pose.at.x > 100 or (prop.pose.at.y - 306).abs() > 4.5)
}

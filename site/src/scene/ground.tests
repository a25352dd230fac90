import test_tabs
import ../fixtures/visitor { color_of, open_desert, take_a_look }

with test_tabs

test "in the afternoon, the western side of a range is brighter than its eastern side" {
  set_time_limit(480s)
  tab = open_desert()
  take_a_look(tab)
  across = List.filled_by(40, k => vec2(F32(125 + k * 3), 115))
  facing_west = across.filter(at => terrain.rock(at + vec2(1, 0)) > terrain.rock(at) + 35)
  facing_east = across.filter(at => terrain.rock(at + vec2(1, 0)) < terrain.rock(at) - 35)
  west = facing_west.sum(at => color_of(tab, at).r) / facing_west.size
  east = facing_east.sum(at => color_of(tab, at).r) / facing_east.size
  expect west > east + 20
}

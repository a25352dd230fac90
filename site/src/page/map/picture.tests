import test_tabs { css, wait }
import ../../fixtures/visitor { color_of, open_desert, run_for, take_a_look }

with test_tabs

test "the desert outlasts the loss of the GPU, and is drawn again" {
  set_time_limit(480s)
  tab = open_desert()
  run_for(tab, 1)
  tab.lose_gpu()
  wait(3s)
  expect tab.is_visible("This page needs WebGPU to draw the desert.")
  wait(6s)
  take_a_look(tab)
  expect tab.texts(css("time")) == ["Friday 16:00"] and color_of(tab, vec2(420, 170)).r > 200
}

import test_tabs { css, wait }
import ../../fixtures/visitor { is_in_view, open_desert, run_for }

with test_tabs

test "the help opens at its title, and an Enter then goes back to the desert as it was" {
  set_time_limit(480s)
  tab = open_desert(has_gpu: false)
  run_for(tab, 1)
  for (width, height) in [(1336, 700), (390, 844), (844, 390)] {
    tab.resize(width, height)
    tab.click("How it works")
    for top in ["dialog h2", "dialog p:first-of-type"] {
      expect is_in_view(tab, css(top), css("dialog"))
    }

    tab.press("enter")
    wait(1s)
    expect tab.count(css("dialog")) == 0 and tab.texts(css("time")) == ["Friday 16:00"]
  }
}

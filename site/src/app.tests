import test_tabs { css, open_blank_tab, wait }

test "the first picture has sand, rock, salt and a highway where the map says" with test_tabs {
  set_time_limit(120s)
  tab = open_blank_tab()
  tab.add_gpu()
  tab.resize(520, 350)
  tab.visit("/")
  wait(50ms)

  sand = tab.color_at(css("canvas"), 420.0, 170.0)
  rock = tab.color_at(css("canvas"), 132.0, 262.0)
  salt = tab.color_at(css("canvas"), 272.0, 200.0)
  asphalt = tab.color_at(css("canvas"), 266.0, 179.0)
  expect sand.r > 200 and sand.r > sand.g > sand.b
  expect rock.g < sand.g - 40 and salt.b > sand.b + 40
  expect asphalt.r < 130
}

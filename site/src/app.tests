import test_tabs { css, open_tab, wait }

test "the puddle reflects the title upside down" with test_tabs {
  tab = open_tab("/")
  tab.set_frame_rate(2)
  wait(18s)

  // The foot of the L is at the top of its reflection.
  expect tab.color_at(css("canvas"), 870, 254).r > 200
  expect tab.color_at(css("canvas"), 870, 366).r < 100
}

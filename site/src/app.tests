import test_tabs { BrowserTab, css, open_tab, wait }

test "the puddle reflects the title upside down" with test_tabs {
  tab = open_tab("/")
  tab.set_frame_rate(2)
  wait(18s)

  // The foot of the L is at the top of its reflection.
  expect tab.color_at(css("canvas"), 870, 254).r > 200
  expect tab.color_at(css("canvas"), 870, 366).r < 100
}

test "a yellow taxi crosses as the water is hit, and is gone soon after" with test_tabs {
  tab = open_tab("/")
  tab.set_frame_rate(4)
  wait(3200ms)
  expect is_taxi_in_sight(tab)
  wait(1500ms)
  expect not is_taxi_in_sight(tab)
}

fn is_taxi_in_sight(tab: BrowserTab) -> Bool {
  any x in 1..14 {
    color = tab.color_at(css("canvas"), F64(x * 100), 130)
    color.r > 140 and color.g > 90 and color.b < 60
  }
}

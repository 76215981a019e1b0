// The page on small screens, with less motion, and in careless hands.
import test_tabs { css, wait }
import ./helpers { figure, open_game, right_sign, start_night, street_color, watch_until }

with test_tabs

test "on a phone, the puddle and all six choices are on the screen together" {
  set_time_limit(120s)
  (width, height) = each((375, 660), (375, 553), (844, 390))
  tab = open_game()
  tab.resize(width, height)
  expect not tab.overflows_horizontally(css("html"))
  tab.click("Start the night")
  for _ in 0..4 {
    watch_until(tab, 200ms)
    tab.click("Sign 1")
    expect not tab.overflows_horizontally(css("html"))
    tab.click("Next sign")
  }

  watch_until(tab, 200ms)
  expect tab.count(css(".choice")) == 6
  for box in tab.bounding_boxes(css(".street, .choice")) {
    expect box.y >= 0.0 and box.y + box.height <= F64(height)
    expect box.x >= 0.0 and box.x + box.width <= F64(width)
  }
}

test "on a phone on its side, the replay doesn't scroll the puddle away" {
  tab = start_night()
  tab.resize(844, 340)
  watch_until(tab, 200ms)
  tab.press("1")
  expect tab.is_focused("Next sign") and tab.bounding_box(css(".street")).y >= 0.0
}

test "on a narrow phone, the verdict isn't cut off" {
  tab = start_night()
  tab.resize(320, 568)
  watch_until(tab, 200ms)
  tab.press("1")
  verdict = tab.bounding_box(css(".verdict"))
  expect verdict.x + verdict.width <= 320.0
}

test "with reduced motion, the title keeps still and the replay opens frozen" {
  tab = open_game()
  tab.set_reduced_motion(true)
  row = List.filled_by(12, i => street_color(tab, F64(450 + 45 * i), 300))
  wait(2s)
  expect List.filled_by(12, i => street_color(tab, F64(450 + 45 * i), 300)) == row
  tab.click("Start the night")
  watch_until(tab, 8200ms)
  tab.click("Sign 2")
  expect tab.value("Replay time") == "759"
}

test "a round can be played by keyboard alone" {
  tab = open_game()
  tab.press("enter")
  tab.press("space")
  wait(2500ms)
  tab.press("{right_sign(1, 0)}")
  expect figure(tab, "score") == "856" and tab.is_focused("Next sign")
  tab.press("enter")
  expect tab.is_focused("Hail a taxi")
}

test "random clicks and keys never break it" {
  set_time_limit(120s)
  tab = start_night()
  watch_until(tab, 200ms)
  tab.run_random_steps(30)
}

test "on a phone, a night that was left can be seen and continued without scrolling" {
  tab = start_night("/?night=1&beat=3000")
  watch_until(tab, 200ms)
  tab.reload()
  for (width, height) in [(320, 568), (375, 553), (844, 390)] {
    tab.resize(width, height)
    boxes = tab.bounding_boxes(css("header, .progress, .score, .friend-score, .forfeit, .primary"))
    expect boxes.size == 6 and boxes.all(box => box.y >= 0.0 and box.y + box.height <= F64(height))
  }
}

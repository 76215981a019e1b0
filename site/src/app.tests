// The page as a whole: with less motion, by keyboard alone, and in careless hands.
import test_tabs { wait }
import ./helpers { figure, open_game, right_sign, start_night, street_color, watch_until }

with test_tabs

test "with reduced motion, the title keeps still and the replay opens frozen" {
  tab = open_game()
  tab.set_reduced_motion(true)
  row = List.filled_by(12, i => street_color(tab, F64(450 + 45 * i), 300))
  wait(2s)
  expect List.filled_by(12, i => street_color(tab, F64(450 + 45 * i), 300)) == row
  tab.click("Start the night")
  watch_until(tab, 8200ms)
  tab.click("Sign 2")
  expect tab.value("Replay time") == "759"
}

test "a round can be played by keyboard alone" {
  tab = open_game()
  tab.press("enter")
  tab.press("space")
  wait(2500ms)
  tab.press("{right_sign(1, 0)}")
  expect figure(tab, "score") == "856" and tab.is_focused("Next sign")
  tab.press("enter")
  expect tab.is_focused("Hail a taxi")
}

test "random clicks and keys never break it" {
  set_time_limit(120s)
  tab = start_night()
  watch_until(tab, 200ms)
  tab.run_random_steps(30)
}

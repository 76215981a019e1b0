// A night is played once. Night 77's right choices are 3, 4, 3, 4, 4 and 5.
import test_tabs { css }
import ./player { answer_signs, figure, open_game, start_night, watch_until }

with test_tabs

test "a finished night's link opens its summary, and can't be played again" {
  set_time_limit(120s)
  tab = start_night("/?night=77&beat=3000")
  answer_signs(tab, [1, 1, 1, 1, 1, 1])
  tab.reload()
  expect tab.texts(css(".total, .rivalry")) == ["0", "Your friend is ahead by 3,000."]
  expect tab.texts(css(".recap b")) == List.filled(6, "Misread at 0.20 s")
  tab.click("Challenge a friend")
  expect (tab.copied() else "").ends_with("/?night=77&beat=0")
  tab.visit("/?night=77&beat=0")
  expect tab.texts(css(".rivalry")) == ["You tied with your friend."]
  expect tab.texts(css(".primary")) == ["Play another night"]
  expect open_game("/").texts(css(".primary")) == ["Start the night"]
}

test "a new best is announced once, even after a reload in the last replay" {
  set_time_limit(120s)
  tab = start_night("/?night=77")
  answer_signs(tab, [3, 1, 1, 1, 1])
  watch_until(tab, 200ms)
  tab.press("5")
  tab.reload()
  expect figure(tab, "best") == "1,952"
  tab.click("Continue the night")
  tab.click("Finish")
  expect tab.texts(css(".tally")) == ["You read 2 of 6 signs. That's your best night yet."]
  tab.reload()
  expect tab.texts(css(".tally")) == ["You read 2 of 6 signs. Your best is 1,952."]
}

// A night is played once.
import test_tabs { css }
import ./helpers {
  answer_signs, figure, open_game, right_sign, right_signs, right_then_wrong, standing, start_night,
  watch_until,
}

with test_tabs

test "a finished night's link opens its summary, and can't be played again" {
  set_time_limit(120s)
  tab = start_night("/?night=77&beat=3000")
  answer_signs(tab, [1, 1, 1, 1, 1, 1])
  tab.reload()
  expect tab.texts(css(".total, .friend-score")) == ["0", "Your friend is ahead by 3,000."]
  expect tab.texts(css(".recap b")) == List.filled(6, "Misread at 0.20 s")
  tab.click("Challenge a friend")
  expect (tab.copied() else "").ends_with("/?night=77&beat=0")
  tab.visit("/?night=77&beat=0")
  expect tab.texts(css(".friend-score")) == ["You tied with your friend."]
  expect tab.texts(css(".primary")) == ["Play another night"]
  expect open_game("/").texts(css(".primary")) == ["Start the night"]
}

test "a new best is announced once, even after a reload in the last replay" {
  set_time_limit(120s)
  tab = start_night("/?night=77")
  answer_signs(tab, right_then_wrong(77, 1)[..5])
  watch_until(tab, 200ms)
  tab.press("{right_sign(77, 5)}")
  tab.reload()
  expect figure(tab, "best") == "1,952"
  tab.click("Continue the night")
  tab.click("Finish")
  expect tab.texts(css(".tally")) == ["You read 2 of 6 signs. That's your best night yet."]
  tab.reload()
  expect tab.texts(css(".tally")) == ["You read 2 of 6 signs. Your best is 1,952."]
}

test "with no room to save, a night is played to its end, and an old best stays" {
  set_time_limit(120s)
  tab = open_game("/?night=77")
  tab.store(:local, "best-score", "5000")
  tab.set_storage_full(true)
  tab.reload()
  tab.click("Start the night")
  answer_signs(tab, right_signs(77), 3200ms)
  expect tab.texts(css(".total, .tally")) == ["3,846", "You read 6 of 6 signs. Your best is 5,000."]
  expect tab.stored(:local, "best-score") == "5000" and tab.stored(:local, "nights") is none
}

test "steps that there was no room for are saved once there is" {
  tab = start_night("/?night=77")
  tab.set_storage_full(true)
  answer_signs(tab, right_signs(77, rounds: 1))
  tab.set_storage_full(false)
  answer_signs(tab, [right_sign(77, 1)])
  tab.reload()
  expect standing(tab) == ("3 of 6", "1,952")
}

test "with saved nights that can't be read, a night is played to its end and kept" {
  set_time_limit(120s)
  tab = open_game("/?night=77")
  for key in ["nights", "best-night"] { tab.store(:local, key, "\{\"nights\":[") }
  tab.reload()
  tab.click("Start the night")
  answer_signs(tab, right_signs(77))
  expect tab.texts(css(".tally")) == ["You read 6 of 6 signs. That's your best night yet."]
  tab.reload()
  expect tab.texts(css(".total")) == ["5,856"]
}

test "a sixth sign that was left lit ends the night, which still counts for the best" {
  set_time_limit(120s)
  tab = start_night("/")
  answer_signs(tab, [1, 2, 3, 4, 1])
  score = figure(tab, "score")
  watch_until(tab, 200ms)
  tab.reload()
  tab.click("Continue the night")
  tab.click("Finish")
  expect tab.texts(css(".total")) == [score] and tab.has_text(css(".tally"), "best night yet")

  // No link named this night, so a reload goes on to a new one.
  tab.reload()
  expect figure(tab, "best") == score and tab.is_visible("Start the night")
}

// The best score: saving it, and announcing a new one.
import test_tabs { css, wait }
import ./helpers { answer_signs, figure, right_sign, right_then_wrong, start_night, watch_until }

with test_tabs

test "the best score outlasts a reload, and a worse night" {
  set_time_limit(120s)
  tab = start_night()
  answer_signs(tab, right_then_wrong(1, 2))
  tab.visit("/?night=77")
  wait(500ms)
  expect figure(tab, "best") == "1,952"
  tab.click("Start the night")
  answer_signs(tab, right_then_wrong(77, 1))
  expect tab.texts(css(".tally")) == ["You read 1 of 6 signs. Your best is 1,952."]
}

test "a worse night in a second tab doesn't replace the best score" {
  set_time_limit(120s)
  (first, second) = (start_night(), start_night("/?night=77"))
  for index in 0..6 {
    first.click("Hail a taxi")
    watch_until(second, 200ms)
    first.press("{right_sign(1, index)}")
    second.press("{right_then_wrong(77, 1)[index]}")
    for tab in [first, second] { tab.press("enter") }
  }

  expect second.texts(css(".tally")) == ["You read 1 of 6 signs. Your best is 5,856."]
  expect first.stored(:local, "best-score") == "5856"
}

test "a tab that slept through another's best night doesn't replace that score" {
  set_time_limit(120s)
  tab = start_night()
  tab.hide()
  tab.store(:local, "best-score", "5000", is_heard: false)
  tab.show()
  answer_signs(tab, right_then_wrong(1, 1))
  expect tab.stored(:local, "best-score") == "5000"
  expect tab.texts(css(".tally")) == ["You read 1 of 6 signs. Your best is 5,000."]
}

test "a night can be finished when there's no room to save its score" {
  set_time_limit(120s)
  tab = start_night()
  tab.set_storage_full(true)
  answer_signs(tab, right_then_wrong(1, 2))
  expect tab.texts(css(".total")) == ["1,952"]
}

test "a new best is announced once, even after a reload in the last replay" {
  set_time_limit(120s)
  tab = start_night("/?night=77")
  answer_signs(tab, right_then_wrong(77, 1)[..5])
  watch_until(tab, 200ms)
  tab.press("{right_sign(77, 5)}")
  tab.reload()
  expect figure(tab, "best") == "1,952"
  tab.click("Continue the night")
  tab.click("Finish")
  expect tab.texts(css(".tally")) == ["You read 2 of 6 signs. That's your best night yet."]
  tab.reload()
  expect tab.texts(css(".tally")) == ["You read 2 of 6 signs. Your best is 1,952."]
}

test "a sixth sign that was left lit ends the night, which still counts for the best" {
  set_time_limit(120s)
  tab = start_night("/")
  answer_signs(tab, [1, 2, 3, 4, 1])
  earned = figure(tab, "score")
  watch_until(tab, 200ms)
  tab.reload()
  tab.click("Continue the night")
  tab.click("Finish")
  expect tab.texts(css(".total")) == [earned] and tab.has_text(css(".tally"), "best night yet")

  // No link named this night, so a reload goes on to a new one.
  tab.reload()
  expect figure(tab, "best") == earned and tab.is_visible("Start the night")
}

// A night that's left and continued, or that can't be saved or read back.
import test_tabs { BrowserTab, css, wait }
import ./helpers {
  answer_signs, open_game, peak, right_sign, right_signs, standing, start_night, street_color,
  watch_until,
}

with test_tabs

fn reload_and_continue(tab: BrowserTab) {
  tab.reload()
  tab.click("Continue the night")
}

fn is_water_dark(tab: BrowserTab) -> Bool {
  every x in 0..30 { peak(street_color(tab, F64(435 + 19 * x), 400)) < 120 }
}

test "a reload at the sixth sign keeps the score, and the friend's" {
  set_time_limit(120s)
  tab = start_night("/?night=77&beat=3000")
  answer_signs(tab, right_signs(77, rounds: 5))
  tab.reload()
  expect standing(tab) == ("6 of 6", "4,880")
  tab.click("Continue the night")
  wait(2s)
  expect tab.texts(css(".briefing h2")) == ["The Palms Motel"] and is_water_dark(tab)
  watch_until(tab, 1200ms)
  expect not is_water_dark(tab)
  tab.press("{right_sign(77, 5)}")
  tab.click("Finish")
  expect tab.texts(css(".total, .friend-score")) == ["5,736", "You beat your friend by 2,736."]
}

test "a reload returns to the study or the replay, and a sign that was left lit is too late" {
  set_time_limit(120s)
  tab = start_night("/?night=77")
  tab.click("Hail a taxi")
  wait(1s)
  tab.reload()
  tab.click("Start the night")
  watch_until(tab, 200ms)
  tab.press("{right_sign(77, 0)}")
  replay = tab.texts(css(".verdict, .moment, .tag"))
  reload_and_continue(tab)
  expect tab.is_visible("You read it! +976") and tab.texts(css(".verdict, .moment, .tag")) == replay
  tab.click("Next sign")
  tab.click("Hail a taxi")
  wait(1s)
  reload_and_continue(tab)
  watch_until(tab, 5s)
  reload_and_continue(tab)
  expect tab.is_visible("The last taxi beat you to it") and standing(tab) == ("2 of 6", "976")
  tab.click("Next sign")
  answer_signs(tab, right_signs(77)[2..])
  expect tab.texts(css(".recap li:nth-child(2) :is(span, b)")) == ["The Blue Cat", "Too late"]
}

test "with no room to save, a night is played to its end, and an old best stays" {
  set_time_limit(120s)
  tab = open_game("/?night=77")
  tab.store(:local, "best-score", "5000")
  tab.set_storage_full(true)
  tab.reload()
  tab.click("Start the night")
  answer_signs(tab, right_signs(77), 3200ms)
  expect tab.texts(css(".total, .tally")) == ["3,846", "You read 6 of 6 signs. Your best is 5,000."]
  expect tab.stored(:local, "best-score") == "5000" and tab.stored(:local, "nights") is none
}

test "steps that there was no room for are saved once there is" {
  tab = start_night("/?night=77")
  tab.set_storage_full(true)
  answer_signs(tab, right_signs(77, rounds: 1))
  tab.set_storage_full(false)
  answer_signs(tab, [right_sign(77, 1)])
  tab.reload()
  expect standing(tab) == ("3 of 6", "1,952")
}

test "with saved nights that can't be read, a night is played to its end and kept" {
  set_time_limit(120s)
  tab = open_game("/?night=77")
  for key in ["nights", "best-night"] { tab.store(:local, key, "\{\"nights\":[") }
  tab.reload()
  tab.click("Start the night")
  answer_signs(tab, right_signs(77))
  expect tab.texts(css(".tally")) == ["You read 6 of 6 signs. That's your best night yet."]
  tab.reload()
  expect tab.texts(css(".total")) == ["5,856"]
}

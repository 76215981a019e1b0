// A night that's left and continued.
import test_tabs { BrowserTab, css, wait }
import ./helpers {
  answer_signs, figure, open_game, peak, right_sign, right_signs, standing, start_night,
  street_color, watch_until,
}

with test_tabs

fn reload_and_continue(tab: BrowserTab) {
  tab.reload()
  tab.click("Continue the night")
}

fn is_water_dark(tab: BrowserTab) -> Bool {
  every x in 0..30 { peak(street_color(tab, F64(435 + 19 * x), 400)) < 120 }
}

test "a reload at the sixth sign keeps the score, and the friend's" {
  set_time_limit(120s)
  tab = start_night("/?night=77&beat=3000")
  answer_signs(tab, right_signs(77, rounds: 5))
  tab.reload()
  expect standing(tab) == ("6 of 6", "4,880")
  tab.click("Continue the night")
  wait(2s)
  expect tab.texts(css(".briefing h2")) == ["The Palms Motel"] and is_water_dark(tab)
  watch_until(tab, 1200ms)
  expect not is_water_dark(tab)
  tab.press("{right_sign(77, 5)}")
  tab.click("Finish")
  expect tab.texts(css(".total, .friend-score")) == ["5,736", "You beat your friend by 2,736."]
}

test "a reload returns to the study or the replay, and a sign that was left lit is too late" {
  set_time_limit(120s)
  tab = start_night("/?night=77")
  tab.click("Hail a taxi")
  wait(1s)
  tab.reload()
  tab.click("Start the night")
  watch_until(tab, 200ms)
  tab.press("{right_sign(77, 0)}")
  replay = tab.texts(css(".verdict, .moment, .tag"))
  reload_and_continue(tab)
  expect tab.is_visible("You read it! +976") and tab.texts(css(".verdict, .moment, .tag")) == replay
  tab.click("Next sign")
  tab.click("Hail a taxi")
  wait(1s)
  reload_and_continue(tab)
  watch_until(tab, 5s)
  reload_and_continue(tab)
  expect tab.is_visible("The last taxi beat you to it") and standing(tab) == ("2 of 6", "976")
  tab.click("Next sign")
  answer_signs(tab, right_signs(77)[2..])
  expect tab.texts(css(".recap li:nth-child(2) :is(span, b)")) == ["The Blue Cat", "Too late"]
}

test "a reload keeps the night that came after a link's, and so does the plain address" {
  set_time_limit(120s)
  tab = start_night("/?night=77&beat=3000")
  answer_signs(tab, right_signs(77))
  tab.click("Play another night")
  watch_until(tab, 200ms)
  tab.press("1")
  (score, replay) = (figure(tab, "score"), tab.texts(css(".verdict")))
  tab.reload()
  for continued in [tab, open_game("/")] {
    expect standing(continued) == ("1 of 6", score) and continued.count(css(".friend-score")) == 0
    continued.click("Continue the night")
    expect continued.texts(css(".verdict")) == replay
  }
}

test "a link opens its own night, and leaves the others as they were" {
  tab = start_night("/?night=77")
  answer_signs(tab, right_signs(77, rounds: 1))
  tab.visit("/?night=1")
  tab.click("Start the night")
  answer_signs(tab, right_signs(1, rounds: 1), 1200ms)
  for (address, score) in [("/?night=1", "856"), ("/?night=77", "976"), ("/?night=x", "856")] {
    tab.visit(address)
    expect standing(tab) == ("2 of 6", score) and tab.is_visible("Continue the night")
  }
}

test "a reload keeps the tab's own night, though another has been played since" {
  tab = start_night("/")
  answer_signs(tab, [1, 1])
  left = standing(tab)
  answer_signs(start_night("/?night=77"), right_signs(77, rounds: 1))
  tab.reload()
  expect standing(tab) == left and left.0 == "3 of 6"
  tab.visit("/")
  expect standing(tab) == ("2 of 6", "976")
}

test "a finished night counts in the address only as a link, and a friend's score only with one" {
  set_time_limit(120s)
  tab = start_night("/?night=77")
  answer_signs(tab, right_signs(77), 3200ms)
  tab.visit("/?night=1")
  tab.click("Start the night")
  answer_signs(tab, right_signs(1, rounds: 1), 1200ms)
  tab.visit("/?playing=77")
  expect standing(tab) == ("2 of 6", "856") and tab.is_visible("Continue the night")
  expect tab.address() == "/?playing=1"
  tab.visit("/?night=77&playing=1")
  expect tab.texts(css(".total")) == ["3,846"]
  tab.visit("/?playing=1&beat=3000")
  expect standing(tab) == ("2 of 6", "856") and not tab.screen().contains("friend")
}

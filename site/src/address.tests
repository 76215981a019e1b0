// Which night an address opens.
import test_tabs { css }
import ./helpers {
  answer_signs, figure, open_game, right_signs, standing, start_night, watch_until,
}

with test_tabs

test "a link opens its own night, and leaves the others as they were" {
  tab = start_night("/?night=77")
  answer_signs(tab, right_signs(77, rounds: 1))
  tab.visit("/?night=1")
  tab.click("Start the night")
  answer_signs(tab, right_signs(1, rounds: 1), 1200ms)
  for (address, score) in [("/?night=1", "856"), ("/?night=77", "976"), ("/?night=x", "856")] {
    tab.visit(address)
    expect standing(tab) == ("2 of 6", score) and tab.is_visible("Continue the night")
  }
}

test "a reload keeps the tab's own night, though another has been played since" {
  tab = start_night("/")
  answer_signs(tab, [1, 1])
  left = standing(tab)
  answer_signs(start_night("/?night=77"), right_signs(77, rounds: 1))
  tab.reload()
  expect standing(tab) == left and left.0 == "3 of 6"
  tab.visit("/")
  expect standing(tab) == ("2 of 6", "976")
}

test "a reload keeps the night that came after a link's, and so does the plain address" {
  set_time_limit(120s)
  tab = start_night("/?night=77&beat=3000")
  answer_signs(tab, right_signs(77))
  tab.click("Play another night")
  watch_until(tab, 200ms)
  tab.press("1")
  (score, replay) = (figure(tab, "score"), tab.texts(css(".verdict")))
  tab.reload()
  for continued in [tab, open_game("/")] {
    expect standing(continued) == ("1 of 6", score) and continued.count(css(".friend-score")) == 0
    continued.click("Continue the night")
    expect continued.texts(css(".verdict")) == replay
  }
}

test "a finished night's link opens its summary, and can't be played again" {
  set_time_limit(120s)
  tab = start_night("/?night=77&beat=3000")
  answer_signs(tab, [1, 1, 1, 1, 1, 1])
  tab.reload()
  expect tab.texts(css(".total, .friend-score")) == ["0", "Your friend is ahead by 3,000."]
  expect tab.texts(css(".recap b")) == List.filled(6, "Misread at 0.20 s")
  tab.click("Challenge a friend")
  expect (tab.copied() else "").ends_with("/?night=77&beat=0")
  tab.visit("/?night=77&beat=0")
  expect tab.texts(css(".friend-score")) == ["You tied with your friend."]
  expect tab.texts(css(".primary")) == ["Play another night"]
  expect open_game("/").texts(css(".primary")) == ["Start the night"]
}

test "a finished night counts in the address only as a link, and a friend's score only with one" {
  set_time_limit(120s)
  tab = start_night("/?night=77")
  answer_signs(tab, right_signs(77), 3200ms)
  tab.visit("/?night=1")
  tab.click("Start the night")
  answer_signs(tab, right_signs(1, rounds: 1), 1200ms)
  tab.visit("/?playing=77")
  expect standing(tab) == ("2 of 6", "856") and tab.is_visible("Continue the night")
  expect tab.address() == "/?playing=1"
  tab.visit("/?night=77&playing=1")
  expect tab.texts(css(".total")) == ["3,846"]
  tab.visit("/?playing=1&beat=3000")
  expect standing(tab) == ("2 of 6", "856") and not tab.screen().contains("friend")
}

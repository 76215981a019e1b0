// Whole nights, and what comes after them.
import test_tabs { BrowserTab, css, wait }
import ./helpers {
  answer_signs, figure, open_game, right_sign, right_signs, right_then_wrong, start_night,
  watch_until, wrong_sign,
}

with test_tabs

// The lines of a picture's last five tubes, which are its details.
fn details_in(tab: BrowserTab, picture: Str) -> List<Text?> {
  List.filled_by(
    5,
    i => tab.attribute(css("{picture} .tube:nth-last-child({i + 1}) .glass"), "points"),
  )
}

test "a night ends with its score, and how each sign went" {
  set_time_limit(120s)
  tab = start_night()
  var hanging = List<List<Text?>>()
  for index, time in [1200ms, 200ms, 18950ms, 6450ms, 450ms, 3200ms] {
    watch_until(tab, time)
    tab.press("{if index == 1 { wrong_sign(1, index) } else { right_sign(1, index) }}")
    hanging.push(details_in(tab, ".hanging"))
    tab.press("enter")
  }

  for i, details in hanging {
    expect details_in(tab, ".recap li:nth-child({i + 1})") == details
  }

  expect tab.texts(css(".recap b")) == [
    "+856 at 1.20 s", "Misread at 0.20 s", "Too late", "+586 at 6.45 s", "+946 at 0.45 s",
    "+641 at 3.20 s",
  ]
  expect tab.texts(css(".recap li:first-child span")) == ["Midnight Ramen"]
  expect tab.texts(css(".summary h2, .total, .tally"))
    == ["Night owl", "3,029", "You read 4 of 6 signs. That's your best night yet."]
  expect tab.count(css(".friend-score")) == 0

  tab.click("Play another night")
  expect (figure(tab, "score"), figure(tab, "progress")) == ("0", "1 of 6")
  expect tab.is_visible("Hail a taxi")
}

test "the best score outlasts a reload, and a worse night" {
  set_time_limit(120s)
  tab = start_night()
  answer_signs(tab, right_then_wrong(1, 2))
  tab.visit("/?night=77")
  wait(500ms)
  expect figure(tab, "best") == "1,952"
  tab.click("Start the night")
  answer_signs(tab, right_then_wrong(77, 1))
  expect tab.texts(css(".tally")) == ["You read 1 of 6 signs. Your best is 1,952."]
}

test "a worse night in a second tab doesn't replace the best score" {
  set_time_limit(120s)
  (first, second) = (start_night(), start_night("/?night=77"))
  for index in 0..6 {
    first.click("Hail a taxi")
    watch_until(second, 200ms)
    first.press("{right_sign(1, index)}")
    second.press("{right_then_wrong(77, 1)[index]}")
    for tab in [first, second] { tab.press("enter") }
  }

  expect second.texts(css(".tally")) == ["You read 1 of 6 signs. Your best is 5,856."]
  expect first.stored(:local, "best-score") == "5856"
}

test "a tab that slept through another's best night doesn't replace that score" {
  set_time_limit(120s)
  tab = start_night()
  tab.hide()
  tab.store(:local, "best-score", "5000", is_heard: false)
  tab.show()
  answer_signs(tab, right_then_wrong(1, 1))
  expect tab.stored(:local, "best-score") == "5000"
  expect tab.texts(css(".tally")) == ["You read 1 of 6 signs. Your best is 5,000."]
}

test "a night can be finished when there's no room to save its score" {
  set_time_limit(120s)
  tab = start_night()
  tab.set_storage_full(true)
  answer_signs(tab, right_then_wrong(1, 2))
  expect tab.texts(css(".total")) == ["1,952"]
}

test "a challenge carries the night and the score, there and back" {
  set_time_limit(120s)
  tab = open_game("/?night=1&beat=2500")
  expect tab.texts(css(".friend-score"))
    == ["A friend scored 2,500 on these signs. Can you beat that?"]
  tab.click("Start the night")
  answer_signs(tab, right_then_wrong(1, 3))
  expect tab.texts(css(".friend-score")) == ["You beat your friend by 428."]
  tab.click("Challenge a friend")
  expect (tab.copied() else "").ends_with("/?night=1&beat=2928")
  expect tab.has_text(css(".summary"), "Link copied.")
}

test "the friend's score counts only on the night that they sent" {
  set_time_limit(120s)
  tab = open_game("/?night=1&beat=0")
  tab.click("Start the night")
  answer_signs(tab, right_then_wrong(1, 0))
  expect tab.texts(css(".friend-score")) == ["You tied with your friend."]
  tab.click("Challenge a friend")
  tab.click("Play another night")
  answer_signs(tab, [1, 1, 1, 1, 1, 1])
  expect tab.is_visible("Play another night") and tab.count(css(".friend-score")) == 0
  expect not tab.has_text(css(".summary"), "Link copied.")
}

test "a damaged link still gives a game, with nobody to beat" {
  tab = open_game(each("/?night=0&beat=5", "/?night=x", "/?night=1&beat=6001", "/?beat=5"))
  expect tab.count(css(".friend-score")) == 0
  tab.click("Start the night")
  expect tab.count(css(".choice")) == 4
}

test "the summary ranks the night by its score" {
  set_time_limit(120s)
  (signs, time, rank, score) = each(
    (right_then_wrong(77, 1), 200ms, "Soaked to the socks", "976"),
    (right_then_wrong(77, 2), 200ms, "Window shopper", "1,952"),
    (right_signs(77), 200ms, "Puddle oracle", "5,856"),
    (right_signs(77), 3200ms, "Veteran cabbie", "3,846"),
  )
  tab = start_night("/?night=77")
  answer_signs(tab, signs, time)
  expect tab.texts(css(".summary h2, .total")) == [rank, score]
}

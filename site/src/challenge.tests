// A friend's link and score. The script refused_clipboard.mjs tries a link that can't be copied.
import test_tabs { css }
import ./helpers { answer_signs, open_game, right_then_wrong }

with test_tabs

test "a challenge carries the night and the score, there and back" {
  set_time_limit(120s)
  tab = open_game("/?night=1&beat=2500")
  expect tab.texts(css(".friend-score"))
    == ["A friend scored 2,500 on these signs. Can you beat that?"]
  tab.click("Start the night")
  answer_signs(tab, right_then_wrong(1, 3))
  expect tab.texts(css(".friend-score")) == ["You beat your friend by 428."]
  tab.click("Challenge a friend")
  expect (tab.copied() else "").ends_with("/?night=1&beat=2928")
  expect tab.has_text(css(".summary"), "Link copied.")
}

test "the friend's score counts only on the night that they sent" {
  set_time_limit(120s)
  tab = open_game("/?night=1&beat=0")
  tab.click("Start the night")
  answer_signs(tab, right_then_wrong(1, 0))
  expect tab.texts(css(".friend-score")) == ["You tied with your friend."]
  tab.click("Challenge a friend")
  tab.click("Play another night")
  answer_signs(tab, [1, 1, 1, 1, 1, 1])
  expect tab.is_visible("Play another night") and tab.count(css(".friend-score")) == 0
  expect not tab.has_text(css(".summary"), "Link copied.")
}

test "a damaged link still gives a game, with nobody to beat" {
  tab = open_game(each("/?night=0&beat=5", "/?night=x", "/?night=1&beat=6001", "/?beat=5"))
  expect tab.count(css(".friend-score")) == 0
  tab.click("Start the night")
  expect tab.count(css(".choice")) == 4
}

// The end of a night: its score and par, and the replays that its recap opens.
import test_tabs { BrowserTab, css, wait }
import ./helpers {
  answer_signs, figure, finish_77_rightly, look_at_replay, open_game, open_old_save, replay_after,
  right_sign, right_signs, right_then_wrong, saves, standing, start_night, watch_until, wrong_sign,
}

with test_tabs

// The lines of a picture's last five tubes, which are its details.
fn details_in(tab: BrowserTab, picture: Str) -> List<Text?> {
  List.filled_by(
    5,
    i => tab.attribute(css("{picture} .tube:nth-last-child({i + 1}) .glass"), "points"),
  )
}

test "a night ends with its score, and how each sign went" {
  set_time_limit(120s)
  tab = start_night()
  var hanging = List<List<Text?>>()
  for index, time in [1200ms, 200ms, 18950ms, 6450ms, 450ms, 3200ms] {
    watch_until(tab, time)
    tab.press("{if index == 1 { wrong_sign(1, index) } else { right_sign(1, index) }}")
    hanging.push(details_in(tab, ".hanging"))
    tab.press("enter")
  }

  for i, details in hanging {
    expect details_in(tab, ".recap li:nth-child({i + 1})") == details
  }

  expect tab.texts(css(".recap b")) == [
    "+856 at 1.20 s", "Misread at 0.20 s", "Too late", "+586 at 6.45 s", "+946 at 0.45 s",
    "+641 at 3.20 s",
  ]
  expect tab.texts(css(".recap li:first-child span")) == ["Midnight Ramen"]
  expect tab.texts(css(".summary h2, .total, .tally"))
    == ["Night owl", "3,029", "You read 4 of 6 signs. That's your best night yet."]
  expect tab.count(css(".friend-score")) == 0

  tab.click("Play another night")
  expect (figure(tab, "score"), figure(tab, "progress")) == ("0", "1 of 6")
  expect tab.is_visible("Hail a taxi")
}

test "the summary ranks the night by its score" {
  set_time_limit(120s)
  (signs, time, rank, score) = each(
    (right_then_wrong(77, 1), 200ms, "Soaked to the socks", "976"),
    (right_then_wrong(77, 2), 200ms, "Window shopper", "1,952"),
    (right_signs(77), 200ms, "Puddle oracle", "5,856"),
    (right_signs(77), 3200ms, "Veteran cabbie", "3,846"),
  )
  tab = start_night("/?night=77")
  answer_signs(tab, signs, time)
  expect tab.texts(css(".summary h2, .total")) == [rank, score]
}

fn open_sign(tab: BrowserTab, sign: Int) { tab.click(css(".recap li:nth-child({sign}) button")) }

test "the summary sets the score against the sum of the six pars" {
  set_time_limit(120s)
  tab = finish_77_rightly()
  expect tab.texts(css(".total, .summary .par")) == ["3,846", "Par was 3,293. You beat par by 553."]
  expect tab.texts(css(".recap .par")) == [688, 641, 521, 401, 521, 521].map(par => "Par {par}")
}

test "a night that was saved before there were pars has the same one" {
  tab = open_old_save("/?night=77")
  expect tab.texts(css(".total, .summary .par"))
    == ["0", "Par was 3,293. You were 3,293 short of par."]
}

test "a sign in the recap opens its own replay, and nothing there changes the night" {
  set_time_limit(180s)
  tab = replay_after(right_signs(77, rounds: 1), 3200ms)
  tab.click("Next sign")
  watch_until(tab, 3200ms)
  tab.press("{right_sign(77, 1)}")
  first_seen = look_at_replay(tab)
  tab.click("Next sign")
  answer_signs(tab, right_signs(77)[2..], 3200ms)
  tab.click("Challenge a friend")
  (summary, saved, address) = (tab.screen(), saves(tab), tab.address())
  expect summary.contains("That's your best night yet.") and summary.contains("Link copied.")

  tab.click(css(".recap span", text: "The Blue Cat"))
  expect standing(tab) == ("2 of 6", "3,846") and look_at_replay(tab) == first_seen
  expect tab.texts(css(".primary")) == ["Back to the summary"]
  tab.press("3")
  expect tab.value("Replay time") == "270"

  // The last round had a sixth choice, but this one hasn't.
  tab.press("6")
  expect tab.value("Replay time") == "270"
  tab.click("Watch again")
  tab.click("Back to the summary")
  expect (tab.screen(), saves(tab), tab.address()) == (summary, saved, address)
}

test "an old night's replay has its clues, and looking at it doesn't count as playing it" {
  tab = open_old_save("/?night=77")
  saved = saves(tab)
  open_sign(tab, 1)
  expect tab.texts(css(".verdict .par"))
    == ["Readable at 2.60 s, for a par of 688. Too soon: your pick wasn't ruled out until 1.77 s."]
  expect tab.texts(css(".mistaken kbd")) == ["1"]
  tab.reload()
  expect tab.texts(css(".total")) == ["0"] and saves(tab) == saved
  tab.visit("/")
  expect tab.is_visible("Continue the night") and standing(tab) == ("2 of 6", "0")
}

test "the recap works by keyboard, which comes back to the sign that it opened" {
  set_time_limit(120s)
  tab = open_old_save("/?night=77")
  expect tab.is_focused("Play another night")
  for _ in 0..8 { tab.press("tab") }
  tab.press("enter")
  expect standing(tab) == ("6 of 6", "0") and tab.is_focused("Back to the summary")
  wait(500ms)
  tab.press("enter")
  expect tab.is_focused(css(".recap li:nth-child(6) button"))
  tab.press("shift+tab")
  tab.press("space")
  expect standing(tab) == ("5 of 6", "0")
}

test "a replay from the recap outlasts another tab's play, and isn't carried into the next night" {
  set_time_limit(120s)
  tab = open_old_save("/?night=77")
  open_sign(tab, 3)
  other = open_game("/?night=1")
  other.click("Continue the night")
  answer_signs(other, [1])
  expect standing(tab) == ("3 of 6", "0")
  tab.click("Back to the summary")
  tab.click("Play another night")
  watch_until(tab, 200ms)
  expect tab.count(css(".out, .par, .readable, .marked")) == 0
  tab.press("1")
  expect standing(tab).0 == "1 of 6" and tab.texts(css(".primary")) == ["Next sign"]
}

test "on a phone, a replay that's opened from far down the recap shows its puddle" {
  tab = open_old_save("/?night=77")
  tab.resize(320, 480)
  open_sign(tab, 6)
  expect tab.bounding_box(css("header")).y == 0.0
}

test "with reduced motion, a replay from the recap opens frozen, but can still be watched again" {
  set_time_limit(120s)
  tab = finish_77_rightly()
  tab.set_reduced_motion(true)
  open_sign(tab, 1)
  expect tab.value("Replay time") == "373"
  wait(1s)
  tab.click("Watch again")
  expect tab.value("Replay time") == "253"
  wait(1s)
  expect tab.value("Replay time") == "323"
  wait(2s)
  expect tab.value("Replay time") == "373"
}

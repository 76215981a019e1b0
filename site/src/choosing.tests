// Pressing a choice: to answer, and then in the replay, to see its clue.
import test_tabs { BrowserTab, css, wait }
import ./helpers {
  amber, close_up, clue_shown, figure, green, open_game, replay_after, right_sign, right_signs,
  start_night, street_color, watch_until, wrong_sign,
}
import ./rules/clues { Solution }
import ./rules/night { RoundIndex, deal_round }

with test_tabs

test "a right answer scores what the meter showed, and only once" {
  tab = start_night()
  watch_until(tab, 1200ms)
  tab.click("Sign {right_sign(1, 0)}")
  expect figure(tab, "score") == "856" and tab.is_visible("You read it! +856")
  tab.press("{right_sign(1, 0)}")
  tab.press("{wrong_sign(1, 0)}")
  expect figure(tab, "score") == "856" and tab.texts(css(".tag")) == ["The sign"]
  tab.click("Next sign")
  expect figure(tab, "progress") == "2 of 6" and tab.count(css(".tag")) == 0
}

test "a wrong answer scores nothing, and the real sign is pointed out" {
  tab = start_night()
  watch_until(tab, 200ms)
  tab.press("{wrong_sign(1, 0)}")
  expect figure(tab, "score") == "0"
  expect tab.texts(css(".choice:nth-child({wrong_sign(1, 0)}) .tag")) == ["Your pick"]
  expect tab.texts(css(".choice:nth-child({right_sign(1, 0)}) .tag")) == ["The sign"]
}

test "no answer is taken before the sign lights up, or for a sign that isn't there" {
  tab = open_game()
  tab.press("1")
  tab.click("Start the night")
  tab.press("1")
  tab.click("Hail a taxi")
  wait(1s)
  tab.press("1")
  expect tab.is_disabled("Sign 1")
  wait(500ms)
  tab.press("5")
  expect tab.is_enabled("Sign 1") and tab.count(css(".tag")) == 0
}

// Whether the spotlight's white ring is round the clue that rules out this sign.
fn is_clue_ringed(tab: BrowserTab, index: RoundIndex, sign: Int) -> Bool {
  points = Solution(deal_round(77, index)).ruling_for(sign - 1).clue.tube.points
  xs = points.map(point => 720 + Int(point.x) / 10).sorted()
  ys = points.map(point => 360 - Int(point.y) / 10).sorted()
  (left, right) = (F64(xs[0]), F64(xs[xs.size - 1]))
  (top, bottom) = (F64(ys[0]), F64(ys[ys.size - 1]))
  radius = max((right - left).hypot(bottom - top) / 2.0 + 12.0, 50.0)
  [-radius, radius].all(across => any nudge in -2..=2 {
    color = street_color(tab, (left + right) / 2.0 + across + F64(nudge), (top + bottom) / 2.0)
    min(color.r, min(color.g, color.b)) > 200
  })
}

test "pressing a choice shows its clue, and leaves the rest of the replay alone" {
  set_time_limit(120s)
  tab = replay_after(right_signs(77, rounds: 1), 200ms)
  pictures = (close_up(tab, "clearest"), close_up(tab, "ended"))
  graph = tab.attribute(css(".clarity"), "points")
  (words, saved) = (tab.texts(css(".verdict, .moment")), tab.stored(:local, "nights"))
  wait(250ms)
  tab.press("1")
  expect clue_shown(tab) == ("180", "", amber)
  wait(1s)
  tab.press("1")
  wait(2s)
  expect clue_shown(tab) == ("177", "The green stripe rules out sign 1.", green)
  expect is_clue_ringed(tab, 0, 1) and not is_clue_ringed(tab, 0, 4)
  expect tab.texts(css(".choice:has(.marked) kbd")) == ["1", "3"]
  expect (close_up(tab, "clearest"), close_up(tab, "ended")) == pictures
  expect tab.attribute(css(".clarity"), "points") == graph
  expect tab.texts(css(".verdict, .moment")) == words

  tab.click("Sign 2")
  expect clue_shown(tab) == ("177", "The green stripe rules out sign 2.", green)
  tab.click("Sign {right_sign(77, 0)}")
  expect clue_shown(tab) == ("260", "The amber fin rules out sign 4.", amber)
  expect is_clue_ringed(tab, 0, 4) and tab.texts(css(".examined kbd")) == ["4"]
  expect figure(tab, "score") == "976" and tab.stored(:local, "nights") == saved
}

test "scrubbing, a close-up or watching again goes back to the deciding detail" {
  tab = replay_after(right_signs(77, rounds: 1), 200ms)
  wait(1s)
  for (control, tick) in [
    ("input", "100"), (".moment.clearest", "282"), (".moment.ended", "20"),
    (".replaying .ghost", "162"),
  ] {
    tab.press("1")
    expect clue_shown(tab) == ("177", "The green stripe rules out sign 1.", green)
    if control == "input" { tab.type("Replay time", tick) } else { tab.click(css(control)) }
    expect clue_shown(tab) == (tick, "", amber) and is_clue_ringed(tab, 0, 4)
  }
}

test "the real sign stands for the last wrong choice, and not for the player's pick" {
  tab = replay_after(right_signs(77, rounds: 2) + [each(2, right_sign(77, 2))], 200ms)
  wait(1s)
  tab.press("{right_sign(77, 2)}")
  expect (clue_shown(tab).0, clue_shown(tab).1)
    == ("1073", "The cyan curl of steam rules out sign 1.")
  tab.press("6")
  expect clue_shown(tab).0 == "1073"
  tab.click("Next sign")
  watch_until(tab, 200ms)
  tab.press("4")
  expect clue_shown(tab).1 == ""
}

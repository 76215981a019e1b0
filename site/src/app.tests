import test_tabs { BrowserTab, css, wait }
import ./helpers {
  figure, open_game, right_sign, start_night, street_color, watch_until, wrong_sign,
}

with test_tabs

test "the puddle reflects the title upside down" {
  tab = open_game()
  wait(5500ms)

  // The foot of the L is at the top of its reflection.
  expect any y in 244..264 { street_color(tab, 870, F64(y)).r > 200 }
  expect every y in 356..376 { street_color(tab, 870, F64(y)).r < 120 }
}

fn is_taxi_in_sight(tab: BrowserTab) -> Bool {
  any x in 1..14 {
    color = street_color(tab, F64(x * 100), 135)
    color.r > 140 and color.g > 90 and color.b < 60
  }
}

test "a yellow taxi crosses as the countdown ends, and is gone soon after" {
  tab = start_night()
  watch_until(tab, 2950ms)
  expect is_taxi_in_sight(tab) and figure(tab, "countdown") == "0.1 s"
  wait(1500ms)
  expect not is_taxi_in_sight(tab)
}

test "the meter shows the prize and the next taxi" {
  tab = start_night()
  expect (figure(tab, "prize"), figure(tab, "countdown")) == ("1,000", "waiting")
  watch_until(tab, 1200ms)
  expect (figure(tab, "prize"), figure(tab, "countdown")) == ("856", "1.8 s")
  wait(3s)
  expect (figure(tab, "prize"), figure(tab, "countdown")) == ("641", "2.8 s")
  expect tab.attribute(css(".so-far"), "points") == "0,1000 0,0 299,448 300,0 420,180 420,1000"
  expect tab.count(css(".splash.past")) == 2 and tab.is_visible("Next taxi in")
  wait(8s)
  expect tab.is_visible("Last taxi in") and figure(tab, "countdown") == "5.8 s"
}

test "a right answer scores what the meter showed, and only once" {
  tab = start_night()
  watch_until(tab, 1200ms)
  tab.click("Sign {right_sign(1, 0)}")
  expect figure(tab, "score") == "856" and tab.is_visible("You read it! +856")
  tab.press("{right_sign(1, 0)}")
  tab.press("{wrong_sign(1, 0)}")
  expect figure(tab, "score") == "856" and tab.texts(css(".tag")) == ["The sign"]
  tab.click("Next sign")
  expect figure(tab, "progress") == "2 of 6" and tab.count(css(".tag")) == 0
}

test "a wrong answer scores nothing, and the real sign is pointed out" {
  tab = start_night()
  watch_until(tab, 200ms)
  tab.press("{wrong_sign(1, 0)}")
  expect figure(tab, "score") == "0"
  expect tab.texts(css(".choice:nth-child({wrong_sign(1, 0)}) .tag")) == ["Your pick"]
  expect tab.texts(css(".choice:nth-child({right_sign(1, 0)}) .tag")) == ["The sign"]
}

test "no answer is taken before the sign lights up, or for a sign that isn't there" {
  tab = open_game()
  tab.press("1")
  tab.click("Start the night")
  tab.press("1")
  tab.click("Hail a taxi")
  wait(1s)
  tab.press("1")
  expect tab.is_disabled("Sign 1")
  wait(500ms)
  tab.press("5")
  expect tab.is_enabled("Sign 1") and tab.count(css(".tag")) == 0
}

test "the last taxi ends the round" {
  tab = start_night()
  watch_until(tab, 17950ms)
  expect tab.is_enabled("Sign 1")
  wait(250ms)
  expect tab.is_disabled("Sign 1") and tab.texts(css(".tag")) == ["The sign"]
  expect figure(tab, "score") == "0"
}

test "the prize doesn't jump back up in a round's last instant" {
  tab = start_night()
  watch_until(tab, 17950ms)
  tab.set_frame_rate(250)
  var prizes = List<Text>()
  while not tab.is_visible("Next sign") {
    prizes.push(figure(tab, "prize"))
    wait(4ms)
  }

  expect Set.of(prizes) == Set.of(["286", "284", "282", "281"])
}

test "the round waits while its tab is hidden" {
  tab = start_night()
  watch_until(tab, 1200ms)
  tab.hide()
  wait(1m)
  tab.show()
  wait(250ms)
  expect figure(tab, "prize") == "826"
}

test "sound can be turned off, and stays off" {
  tab = open_game()
  expect tab.attribute("Sound", "aria-pressed") == "true"
  tab.click("Sound")
  tab.reload()
  expect tab.attribute("Sound", "aria-pressed") == "false"
}

test "turning the sound off in one tab turns it off in another" {
  (first, second) = (open_game(), open_game())
  expect second.attribute("Sound", "aria-pressed") == "true"
  first.click("Sound")
  expect second.attribute("Sound", "aria-pressed") == "false"
}

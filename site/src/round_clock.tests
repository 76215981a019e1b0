// The round's clock and its meter, on devices of any speed.
import random
import test_tabs { css, wait }
import ./helpers { figure, start_night, watch_until }

with test_tabs

test "the meter shows the prize and the next taxi" {
  tab = start_night()
  expect (figure(tab, "prize"), figure(tab, "countdown")) == ("1,000", "waiting")
  watch_until(tab, 1200ms)
  expect (figure(tab, "prize"), figure(tab, "countdown")) == ("856", "1.8 s")
  wait(3s)
  expect (figure(tab, "prize"), figure(tab, "countdown")) == ("641", "2.8 s")
  expect tab.attribute(css(".so-far"), "points") == "0,1000 0,0 299,448 300,0 420,180 420,1000"
  expect tab.count(css(".splash.past")) == 2 and tab.is_visible("Next taxi in")
  wait(8s)
  expect tab.is_visible("Last taxi in") and figure(tab, "countdown") == "5.8 s"
}

test "the last taxi ends the round" {
  tab = start_night()
  watch_until(tab, 17950ms)
  expect tab.is_enabled("Sign 1")
  wait(250ms)
  expect tab.is_disabled("Sign 1") and tab.texts(css(".tag")) == ["The sign"]
  expect figure(tab, "score") == "0"
}

test "the prize doesn't jump back up in a round's last instant" {
  tab = start_night()
  watch_until(tab, 17950ms)
  tab.set_frame_rate(250)
  var prizes = List<Text>()
  while not tab.is_visible("Next sign") {
    prizes.push(figure(tab, "prize"))
    wait(4ms)
  }

  expect Set.of(prizes) == Set.of(["286", "284", "282", "281"])
}

test "the round waits while its tab is hidden" {
  tab = start_night()
  watch_until(tab, 1200ms)
  tab.hide()
  wait(1m)
  tab.show()
  wait(250ms)
  expect figure(tab, "prize") == "826"
}

test "at one frame a second, a round runs out and its replay is up" {
  tab = start_night()
  tab.set_frame_rate(1)
  tab.click("Hail a taxi")
  wait(30s)
  expect tab.texts(css(".verdict h2")) == ["The last taxi beat you to it"]
}

test "the clock reads the time for which the page has been showing" {
  set_time_limit(120s)
  var rng = random.new(each(1, 2))
  tab = start_night()
  for _ in 0..6 {
    tab.set_frame_rate(1)
    tab.click("Hail a taxi")
    wait(2500ms)
    var shown = 120
    for _ in 0..7 {
      (is_hidden, hundredths) = (rng.below(3) == 0, 1 + rng.below(200))
      tab.set_frame_rate(1 + rng.below(8))
      if is_hidden { tab.hide() } else { shown += hundredths }
      wait(10ms * hundredths)
      if is_hidden { tab.show() }
    }

    tab.press("1")
    expect tab.texts(css(".moment.ended b")) == ["{shown / 100}.{(shown % 100).zero_pad(2)} s"]
    tab.press("enter")
  }
}

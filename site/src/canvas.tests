// What the canvas shows a player, and how that agrees with the choices that they're offered.
import test_tabs { BrowserTab, css, wait }
import ./helpers { figure, open_game, peak, start_night, street_color, watch_until }

with test_tabs

test "the puddle reflects the title upside down" {
  tab = open_game()
  wait(5500ms)

  // The foot of the L is at the top of its reflection.
  expect any y in 244..264 { street_color(tab, 870, F64(y)).r > 200 }
  expect every y in 356..376 { street_color(tab, 870, F64(y)).r < 120 }
}

fn is_taxi_in_sight(tab: BrowserTab) -> Bool {
  any x in 1..14 {
    color = street_color(tab, F64(x * 100), 135)
    color.r > 140 and color.g > 90 and color.b < 60
  }
}

test "a yellow taxi crosses as the countdown ends, and is gone soon after" {
  tab = start_night()
  watch_until(tab, 2950ms)
  expect is_taxi_in_sight(tab) and figure(tab, "countdown") == "0.1 s"
  wait(1500ms)
  expect not is_taxi_in_sight(tab)
}

// How brightly the puddle shines at 40 places where a choice's last five tubes, its details, would
// be reflected.
fn lights_of(tab: BrowserTab, sign: Int) -> List<Int> {
  var lights = List<Int>()
  for tube in 1..=5 {
    line = css(".choice:nth-child({sign}) .tube:nth-last-child({tube}) .glass")
    points = (tab.attribute(line, "points") else "").words().list()
    for step in 0..8 {
      (x, some(y)) = points[step * points.size / 8].cut(',') else panic("a point is a pair")
      across = (x.to_float() else panic("x is a number")) / 10.0
      down = (y.to_float() else panic("y is a number")) / 10.0
      lights.push(peak(street_color(tab, 720.0 + across, 360.0 - down)))
    }
  }

  lights
}

test "someone who goes only by what's drawn can pick the right sign once the water is calm" {
  set_time_limit(120s)
  tab = start_night()
  watch_until(tab, 16700ms)
  best = [1, 2, 3, 4].max_by(sign => lights_of(tab, sign).sum()) else panic("there are four")
  tab.click("Sign {best}")
  expect figure(tab, "score") == "401"
}

// Waits for the calmest water, and clicks the one choice whose details are all alight in it.
fn answer_by_sight(tab: BrowserTab) {
  tab.set_frame_rate(2)
  watch_until(tab, 17700ms)
  tab.set_frame_rate(4)
  wait(250ms)
  signs = List.filled_by(tab.count(css(".choice")), i => i + 1)
  reflected = signs.filter(sign => lights_of(tab, sign).all(light => light > 180))
  expect reflected.size == 1
  tab.click("Sign {reflected[0]}")
  expect tab.texts(css(".verdict h2")) == ["You read it! +286"]
}

test "in every round, and on into the next night, just one choice is the sign in the puddle" {
  set_time_limit(300s)
  tab = open_game("/?night=77")
  tab.click("Start the night")
  for index in 0..6 {
    answer_by_sight(tab)
    tab.click(if index < 5 { "Next sign" } else { "Finish" })
  }

  tab.click("Play another night")
  answer_by_sight(tab)
}

// A lit tube is near 255 in some channel. A taxi's headlights are far dimmer on the water.
fn is_sign_alight(tab: BrowserTab) -> Bool { lights_of(tab, 1).any(light => light > 120) }

test "the sign is dark however long you study, and until the first taxi hits the water" {
  set_time_limit(300s)
  tab = start_night()
  tab.set_frame_rate(2)

  // The clock takes about a minute to come round again.
  for _ in 0..13 {
    expect not is_sign_alight(tab)
    wait(5s)
  }

  tab.set_frame_rate(4)
  for _ in 0..2 {
    expect not is_sign_alight(tab)
    tab.click("Hail a taxi")
    for _ in 0..5 {
      wait(250ms)
      expect not is_sign_alight(tab) and tab.is_disabled("Sign 1")
    }

    wait(250ms)
    expect is_sign_alight(tab) and tab.is_enabled("Sign 1")
    expect tab.count(css(".hanging, .mistaken, .struck, .out, .marked, .tag, .par, .readable")) == 0
    tab.click("Sign 1")
    tab.click("Next sign")
  }
}

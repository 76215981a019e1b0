// The replay, as a player meets it. In night 1 the first sign is number 3, and number 2 has a crown
// in place of its diamond.
import test_tabs { BrowserTab, css, wait }
import ./helpers { peak, right_sign, start_night, street_color, watch_until }
import ./rules/night { Answer, Outcome, deal_round }
import ./rules/replay { Replay }

with test_tabs

fn mistake_at(time: Duration) -> BrowserTab {
  tab = start_night()
  watch_until(tab, time)
  tab.click("Sign 2")
  tab
}

// The diamond's four corners, where calm water reflects them.
fn diamond_corners(tab: BrowserTab) -> List<Int> {
  [(895.0, 408.0), (927.0, 446.0), (895.0, 484.0), (863.0, 446.0)].map(((x, y)) => {
    peak(street_color(tab, x, y))
  })
}

// The tick at which the graph is highest.
fn graph_peak(tab: BrowserTab) -> Int {
  points = (tab.attribute(css(".clarity"), "points") else "").words().list()
  heights =
    points.map(point => point.split(',').list().map(part => part.to_int() else panic("a number")))
  (heights.min_by(point => point[1]) else panic("there's a graph"))[0]
}

test "the replay rolls up to the clearest instant, and stays frozen there" {
  tab = mistake_at(8200ms)
  expect tab.value("Replay time") == "639"
  wait(1s)
  expect tab.value("Replay time") == "709"
  wait(5s)
  expect tab.value("Replay time") == "759" and graph_peak(tab) == 759
  expect diamond_corners(tab).all(light => light > 200)
  tab.click("Watch again")
  expect tab.value("Replay time") == "639"
  wait(2s)
  expect tab.value("Replay time") == "759"
}

test "the verdict and the timeline compare that instant with the answer" {
  tab = mistake_at(8200ms)
  expect tab.texts(css(".verdict > *")) == [
    "Not that one",
    "The deciding detail was the violet diamond. It was clearest at 7.59 s, and you answered 0.61 s later.",
    "Readable at 6.93 s, for a par of 528. Your pick was ruled out at 6.93 s.",
  ]
  expect tab.texts(css(".moment .figure > *"))
    == ["Clearest", "7.59 s", "99% clear", "You answered", "8.20 s", "45% clear"]

  // The timeline ends at 11.99 seconds, just before the next taxi.
  expect tab.attribute(css(".marker.clearest"), "style") == "left: 63.3%;"
  expect tab.attribute(css(".marker.ended"), "style") == "left: 68.39%;"
  expect tab.count(css(".marked")) == 2 and tab.count(css(".hanging .marked")) == 1
  expect tab.attribute(css(".mistaken .marked"), "stroke") == "rgb(160 96 255)"
}

test "the replay shows the very water that the player saw" {
  tab = start_night()
  watch_until(tab, 8200ms)
  seen = diamond_corners(tab)
  expect seen.any(light => light < 150)
  tab.click("Sign 2")
  tab.click(css(".moment.ended"))
  wait(3s)
  expect tab.value("Replay time") == "820" and diamond_corners(tab) == seen
}

// How many of the diamond's corners are lit in a close-up, whose half width is 62 of the pool's
// pixels.
fn corners_lit(tab: BrowserTab, moment: Str) -> Int {
  canvas = css(".moment.{moment} canvas")
  half = tab.bounding_box(canvas).width / 2.0
  [(0.0, -38.0), (32.0, 0.0), (0.0, 38.0), (-32.0, 0.0)].count(((x, y)) => {
    peak(tab.color_at(canvas, half + x * half / 62.0, half + y * half / 62.0)) > 200
  })
}

test "the close-ups show the detail whole at its clearest, and broken at the answer" {
  tab = mistake_at(8200ms)
  expect corners_lit(tab, "clearest") == 4 and corners_lit(tab, "ended") < 3
}

test "a white ring goes round the detail" {
  tab = mistake_at(8200ms)
  wait(2s)
  for x in [833.0, 957.0] {
    expect any nudge in -2..=2 { street_color(tab, x + F64(nudge), 446).g > 200 }
  }
}

test "scrubbing stops a rolling replay, and the next round starts afresh" {
  tab = mistake_at(8200ms)
  tab.type("Replay time", "100")
  wait(3s)
  expect tab.value("Replay time") == "100"
  tab.click("Next sign")
  watch_until(tab, 2950ms)
  tab.click("Sign 1")
  start = tab.value("Replay time")
  wait(250ms)
  expect tab.value("Replay time") != start
}

test "a later round's replay is of that round, and freezes with its detail alight" {
  tab = mistake_at(200ms)
  tab.click("Next sign")
  watch_until(tab, 6450ms)
  tab.click("Sign {right_sign(1, 1)}")
  wait(2s)
  answer = Answer { choice: right_sign(1, 1) - 1, at: 645 }
  expected = Replay(Outcome { round: deal_round(1, 1), answer })
  expect tab.texts(css(".verdict h2, .verdict b")) == ["You read it! +586", expected.detail_name()]
  expect tab.value("Replay time") == "{expected.clearest}"
  for point in expected.detail.points {
    (x, y) = (720.0 + F64(point.x) / 10.0, 360.0 - F64(point.y) / 10.0)
    expect peak(street_color(tab, x, y)) > 200
  }
}

test "a round that runs out has a replay of all of it" {
  tab = start_night()
  watch_until(tab, 18200ms)
  expect tab.texts(css(".verdict h2")) == ["The last taxi beat you to it"]
  expect tab.has_text(css(".verdict"), "and you didn't answer.")
  expect tab.attribute("Replay time", "max") == "1799"
}

// Where the puddle and the choices fall on the screen, in windows of every shape.
import test_tabs { BoundingBox, BrowserTab, css, wait }
import ./helpers {
  answer_signs, open_game, played, remember, replay_after, right_sign, right_signs,
  right_then_wrong, start_night, watch_until,
}
import ./rules/night { NightNumber, deal_round }
import ./rules/sign { Sign }

with test_tabs

// Phones either way up, tablets, desktops, and windows on both sides of each of the styles' limits.
const windows = [
  (320, 568), (390, 800), (280, 1000), (667, 375), (844, 390), (719, 480), (720, 479), (768, 1024),
  (959, 620), (960, 620), (960, 768), (1300, 1040), (1280, 720), (2560, 1440),
]

// Every mix of these is tried, down to a small phone either way up, less its browser's bars.
const widths = [320, 375, 480, 568, 667, 719, 720, 844, 959, 960, 1366]
const heights = [300, 340, 479, 480, 553, 619, 620, 679, 680, 900]

const mixed_windows = widths
  .flat_map(width => heights.map(height => (width, height)))
  .filter(((width, height)) => width >= 568 or height >= 480)

fn is_inside(box: BoundingBox, outer: BoundingBox) -> Bool {
  outer.x <= box.x
    and box.x + box.width <= outer.x + outer.width
    and outer.y <= box.y
    and box.y + box.height <= outer.y + outer.height
}

// Where any sign's reflection falls. It's 580 by 330 and its glass is 6 thick, in a picture that's
// 560 high. That picture is scaled to cover the canvas's box, and cropped about its middle.
fn reflection_in(street: BoundingBox) -> BoundingBox {
  scale = max(street.width / 1440.0, street.height / 560.0)
  (x, y) = (street.x + street.width / 2.0, street.y + street.height / 2.0 + 80.0 * scale)
  BoundingBox {
    x: x - 293.0 * scale,
    y: y - 168.0 * scale,
    width: 586.0 * scale,
    height: 336.0 * scale,
  }
}

// The canvas fades out over the last 4% on each side.
fn unfaded(street: BoundingBox) -> BoundingBox {
  BoundingBox { ..street, x: street.x + 0.04 * street.width, width: 0.92 * street.width }
}

// The windows in which the reflection is tiny, cropped or covered, or in which it can't be seen
// with all of `parts` at once, when nothing is scrolled.
fn windows_that_hide(tab: BrowserTab, parts: Str, among: [(Int, Int)]) -> List<(Int, Int)> {
  among.filter(((width, height)) => {
    tab.resize(width, height)
    [page, street] = tab.bounding_boxes(css("html, .street")) else panic("there's one of each")
    window = BoundingBox { x: 0, y: 0, width: F64(width), height: F64(height) }
    top_of_page = BoundingBox { ..page, height: F64(height) }
    reflection = reflection_in(street)
    others = tab.bounding_boxes(css("header, .dashboard, .choice, .verdict, .moment, {parts}"))
    reflection.width < 135.0
      or not [window, top_of_page, unfaded(street)].all(outer => is_inside(reflection, outer))
      or others.any(box => box.overlaps(reflection))
      or not tab.bounding_boxes(css(parts)).all(box => is_inside(box, top_of_page))
  })
}

const replay_parts = ".verdict, .moment, .moment *, .dashboard"

test "no window crops or covers any of the reflection, in a round or in its replay" {
  set_time_limit(300s)
  tab = open_game("/?night=77")
  tab.click("Start the night")
  for index in 0..5 {
    // These rounds have four, five and six choices.
    is_measured = index % 2 == 0
    watch_until(tab, 200ms)
    if is_measured { expect windows_that_hide(tab, "header", windows) == [] }
    tab.press("1")
    if is_measured { expect windows_that_hide(tab, "header", windows) == [] }
    tab.press("enter")
  }
}

test "all that a round needs fits any window at once, and so does all that its replay needs" {
  set_time_limit(300s)

  // These rounds have four, five and six choices.
  index = each(0, 2, 4)
  tab = open_game("/?night=77")
  tab.click("Start the night")
  for _ in 0..index {
    watch_until(tab, 200ms)
    tab.press("1")
    tab.press("enter")
  }

  watch_until(tab, 200ms)
  expect windows_that_hide(tab, ".dashboard, .choice", mixed_windows) == []
  tab.press("1")
  expect windows_that_hide(tab, replay_parts, mixed_windows) == []
}

test "a replay from the recap fits any window, with its longer button and a clue's caption" {
  set_time_limit(300s)
  tab = start_night("/?night=77")
  answer_signs(tab, [1, 1, 1, 1, 1, 1])

  // This round has the night's longest verdict.
  tab.click(css(".recap li:nth-child(3) button"))
  wait(1s)
  tab.press("1")
  expect windows_that_hide(tab, replay_parts, mixed_windows) == []
  expect windows_that_hide(tab, "header", windows) == [] and windows_with_a_covered_label(tab) == []
  for (width, height) in windows {
    tab.resize(width, height)
    expect not tab.overflows_horizontally(css("html"))
    choices = tab.bounding_boxes(css(".choice"))
    for words in tab.bounding_boxes(css(".caption span, .label")) {
      expect not choices.any(choice => choice.overlaps(words))
    }

    covered = tab.bounding_boxes(css(".glass, .tag"))
    expect tab.bounding_boxes(css(".out")).all(out => not covered.any(box => box.overlaps(out)))
  }
}

test "the timeline and every choice can be seen together, on all but the smallest screens" {
  set_time_limit(300s)
  tab = replay_after(List.filled(each(1, 3, 5), 1), 200ms)
  for (width, height) in [
    (320, 667), (375, 667), (390, 800), (667, 375), (844, 340), (768, 1024), (960, 620),
    (1366, 600),
  ] {
    tab.resize(width, height)
    boxes = tab.bounding_boxes(css("header, .dashboard, .caption, .choice"))
    expect boxes.all(box => box.y >= 0.0 and box.y + box.height <= F64(height))
  }
}

test "the fullest summary stays clear of the header and the recap" {
  set_time_limit(300s)
  tab = start_night("/?night=77&beat=3000")
  answer_signs(tab, right_then_wrong(77, 1))
  tab.click("Challenge a friend")
  expect tab.is_visible("Recent nights")
  for (width, height) in windows[..]
      + [(320, 480), (390, 667), (519, 667), (520, 667), (568, 300)] {
    tab.resize(width, height)
    area = tab.bounding_box(css(".street-area"))
    expect tab.bounding_boxes(css(".summary > *")).all(box => is_inside(box, area))
  }
}

test "on the first screen, Recent nights fits beside the main button in any window" {
  set_time_limit(300s)
  tab = open_game(each("/?night=5", "/?night=77&beat=3000"))
  remember(tab, [played(77, right_signs(77, rounds: 2), :lit)])
  expect tab.is_visible("Recent nights")
  for (width, height) in windows {
    tab.resize(width, height)
    [main, recent] = tab.bounding_boxes(css(".welcome button")) else panic("there are two")
    expect recent.y >= main.y - 1.0 and recent.y + recent.height <= main.y + main.height + 1.0
    expect main.x >= 0.0 and not main.overlaps(recent) and main.height < 55.0
    expect not tab.overflows_horizontally(css("html"))
      and not tab.overflows_horizontally("Recent nights")
  }
}

// Ten nights with the longest numbers. The first has a score of four digits, and is unfinished.
fn open_widest_list(address: Str) -> BrowserTab {
  tab = open_game(address)
  others = List.filled_by(9, i => played(NightNumber(999_999 - i), [1, 1, 1, 1, 1, 1]))
  remember(tab, [played(888_888, right_signs(888_888, rounds: 5), :lit)] + others)
  tab.click("Recent nights")
  tab
}

test "in any window, Back is in sight, and each line can be scrolled to with its figures whole" {
  set_time_limit(300s)
  tab = open_widest_list("/?night=5")
  for (width, height) in windows[..] + [(320, 480), (568, 300)] {
    tab.resize(width, height)
    window = BoundingBox { x: 0, y: 0, width: F64(width), height: F64(height) }
    expect is_inside(tab.bounding_box(css(".recent")), window)
    expect not tab.overflows_horizontally(css(".recent ol"))
    tab.focus("Back")
    for place in 1..=10 {
      line = ".recent li:nth-child({place}) button"
      tab.press("tab")
      [back, list, box] = tab.bounding_boxes(css(".recent header button, .recent ol, {line}"))
        else panic("there's one of each")

      expect is_inside(back, window) and is_inside(box, list) and is_inside(box, window)
      words = tab.bounding_boxes(css("{line} :is(.name > *, b, .par)"))
      expect words.all(word => is_inside(word, box))
      expect not tab.overflows_horizontally(css("{line} .par"))
      expect not tab.overflows_horizontally(css("{line} .name"))
    }
  }
}

test "on the smallest phones, Back and every line can be pressed" {
  set_time_limit(300s)
  (width, height) = each((320, 480), (568, 300))
  tab = open_widest_list("/?night=999999")
  tab.resize(width, height)
  for place in 1..=10 {
    wait(500ms)
    tab.click(css(".recent li:nth-child({place}) button"))
    expect tab.address() == "/?night={if place == 1 { 888_888 } else { 1_000_001 - place }}"
    wait(500ms)
    tab.click("Recent nights")
  }

  wait(500ms)
  tab.click("Back")
  expect tab.count(css(".recent")) == 0
}

fn windows_with_a_covered_label(tab: BrowserTab) -> List<(Int, Int)> {
  (windows[..] + [(568, 300)]).filter(((width, height)) => {
    tab.resize(width, height)
    labels = tab.bounding_boxes(css(".label"))
    boxes = labels + tab.bounding_boxes(css("button"))
    labels.size != 3 or labels.any(label => boxes.count(box => box.overlaps(label)) != 1)
  })
}

test "none of the timeline's labels covers another, or a button" {
  set_time_limit(300s)

  // The sign is readable at 2.60 seconds, which is near the end of its replay.
  tab = start_night("/?night=77")
  watch_until(tab, each(200ms, 2450ms, 2950ms, 17950ms))
  tab.press("{right_sign(77, 0)}")
  expect windows_with_a_covered_label(tab) == []
}

test "the labels stay apart when the round ends at the instant that it's readable" {
  set_time_limit(300s)
  tab = start_night("/?night=66074")
  answer_signs(tab, [1, 1, 1, 1, 1])
  watch_until(tab, 18200ms)
  expect windows_with_a_covered_label(tab) == []
}

// Each tube has to be where it would be if the sign were upright, unstretched and wholly in view.
fn expect_picture_of(tab: BrowserTab, picture: Str, sign: Sign) {
  frame = tab.bounding_box(css("{picture} .sign"))
  scale = frame.width / 6100.0
  boxes = tab.bounding_boxes(css("{picture} .glass"))
  expect boxes.size == sign.tubes.size and frame.width >= 75.0
  for i, tube in sign.tubes {
    xs = tube.points.map(point => Int(point.x)).sorted()
    ys = tube.points.map(point => Int(point.y)).sorted()
    box = boxes[i]
    (left, top) = (box.x - frame.x - frame.width / 2.0, box.y - frame.y - frame.height / 2.0)
    edges = [
      (left, xs[0]),
      (left + box.width, xs[xs.size - 1]),
      (top, ys[0]),
      (top + box.height, ys[ys.size - 1]),
    ]
    expect edges.all(((seen, dealt)) => (seen - scale * F64(dealt)).abs() < 0.5)
    expect is_inside(box, frame)
  }
}

test "every choice is drawn as it was dealt, the right way round and at one size" {
  set_time_limit(300s)
  tab = open_game("/?night=77")
  tab.click("Start the night")
  for index in 0..6 {
    for (width, height) in windows {
      tab.resize(width, height)
      for i, sign in deal_round(77, index).puzzle.lineup.choices {
        expect_picture_of(tab, ".choice:nth-child({i + 1})", sign)
      }

      frames = tab.bounding_boxes(css(".choice .sign"))
      expect frames.all(frame => (frame.width - frames[0].width).abs() < 0.5)
      expect frames.all(frame => frames.count(other => other.overlaps(frame)) == 1)
    }

    watch_until(tab, 200ms)
    tab.press("1")
    tab.press("enter")
  }

  for index in 0..6 {
    expect_picture_of(
      tab,
      ".recap li:nth-child({index + 1})",
      deal_round(77, index).puzzle.hanging(),
    )
  }
}

test "on a phone, the puddle and all six choices are on the screen together" {
  set_time_limit(120s)
  (width, height) = each((375, 660), (375, 553), (844, 390))
  tab = open_game()
  tab.resize(width, height)
  expect not tab.overflows_horizontally(css("html"))
  tab.click("Start the night")
  for _ in 0..4 {
    watch_until(tab, 200ms)
    tab.click("Sign 1")
    expect not tab.overflows_horizontally(css("html"))
    tab.click("Next sign")
  }

  watch_until(tab, 200ms)
  expect tab.count(css(".choice")) == 6
  for box in tab.bounding_boxes(css(".street, .choice")) {
    expect box.y >= 0.0 and box.y + box.height <= F64(height)
    expect box.x >= 0.0 and box.x + box.width <= F64(width)
  }
}

test "on a phone on its side, the replay doesn't scroll the puddle away" {
  tab = start_night()
  tab.resize(844, 340)
  watch_until(tab, 200ms)
  tab.press("1")
  expect tab.is_focused("Next sign") and tab.bounding_box(css(".street")).y >= 0.0
}

test "on a narrow phone, the verdict isn't cut off" {
  tab = start_night()
  tab.resize(320, 568)
  watch_until(tab, 200ms)
  tab.press("1")
  verdict = tab.bounding_box(css(".verdict"))
  expect verdict.x + verdict.width <= 320.0
}

test "on a phone, a night that was left can be seen and continued without scrolling" {
  tab = start_night("/?night=1&beat=3000")
  watch_until(tab, 200ms)
  tab.reload()
  for (width, height) in [(320, 568), (375, 553), (844, 390)] {
    tab.resize(width, height)
    boxes = tab.bounding_boxes(css("header, .progress, .score, .friend-score, .forfeit, .primary"))
    expect boxes.size == 6 and boxes.all(box => box.y >= 0.0 and box.y + box.height <= F64(height))
  }
}

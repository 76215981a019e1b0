// Every change of screen, with presses that are drawn at random and made twice.
import random
import test_tabs { BrowserTab, css, wait }
import ./helpers { open_game, played, remember, right_signs, saves }
import ./rules/night { NightNumber }

with test_tabs

type Means = finger | mouse | key(Text)

type Player { tab: BrowserTab, means: Means, rng: random.Rng }

// The spot is measured from the window's corner.
fn Player.press(edit self, means: Means, x: F64, y: F64) {
  page = css(if @tab.count(css("dialog")) == 1 { "dialog" } else { "html" })
  corner = @tab.bounding_box(page)
  match means {
    :finger => @tab.finger_down(page, x - corner.x, y - corner.y)
    :mouse => {
      @tab.point_at(page, x - corner.x, y - corner.y)
      @tab.pointer_down()
    }
    :key(name) => @tab.key_down(name)
  }

  wait(10ms * @rng.below(20))
  match means {
    :finger => @tab.finger_up()
    :mouse => @tab.pointer_up()
    :key(name) => @tab.key_up(name)
  }
}

// The choices are disabled for a replay's first half second, whatever is pressed.
fn all_that_is_left(tab: BrowserTab) -> (Text, List<(Text, Text?)>, List<Text>) {
  (tab.screen().replace(", disabled", ""), saves(tab), tab.texts(css(":focus")))
}

// The first press has to bring up `next`, and the second has to leave everything as it is.
fn Player.press_twice_at(edit self, means: Means, x: F64, y: F64, next: Str) {
  expect @tab.count(css(next)) == 0
  @press(means, x, y)
  expect @tab.count(css(next)) == 1
  after_one = all_that_is_left(@tab)

  // A key may have acted as it went down, up to 0.19 seconds ago.
  wait(10ms * @rng.below(if means is :key(_) { 31 } else { 50 }))
  (across, down) = (F64(@rng.below(21) - 10), F64(@rng.below(21) - 10))
  @press(means, max(x + across, 1.0), max(y + down, 1.0))
  wait(500ms)
  expect all_that_is_left(@tab) == after_one
}

fn Player.press_twice(edit self, control: Str, next: Str) {
  @tab.focus(css(control))
  box = @tab.bounding_box(css(control))
  (across, down) = (0.2 + 0.6 * @rng.float(), 0.2 + 0.6 * @rng.float())
  @press_twice_at(@means, box.x + across * box.width, box.y + down * box.height, next)
}

test "a double press that changes the screen leaves everything just as one press would" {
  set_time_limit(300s)
  (means, width, height) = each(
    (Means.finger, 390, 750),
    (Means.finger, 375, 667),
    (Means.finger, 844, 390),
    (Means.mouse, 390, 844),
    (Means.mouse, 1280, 800),
    (Means.key("enter"), 1280, 800),
    (Means.key("space"), 1280, 800),
  )
  tab = open_game("/?night=500")
  tab.resize(width, height)

  // With this, a replay keeps still unless it's moved.
  tab.set_reduced_motion(true)
  others = List.filled_by(9, i => played(NightNumber(i + 1), [], :lit))
  remember(tab, others + [played(77, right_signs(77, rounds: 4), :lit)])
  var player = Player { tab, means, rng: random.new(width + height) }
  (list, no_list) = (".recent", "main:not(:has(.recent))")
  player.press_twice(".welcome .primary", ".is-studying")
  tab.reload()
  player.press_twice("#recent-nights", list)
  player.press_twice(".recent header button", no_list)
  player.press_twice("#recent-nights", list)
  player.press_twice_at(if means is :key(_) { :key("escape") } else { means }, 3, 300, no_list)
  player.press_twice("#recent-nights", list)
  player.press_twice(".recent li:last-child button", ".forfeit")
  player.press_twice(".welcome .primary", ".is-reviewing")
  player.press_twice(".replaying .primary", ".is-studying")
  player.press_twice(".briefing .primary", ".is-watching")
  wait(1s)
  player.press_twice(".choice:nth-child({1 + player.rng.below(6)})", ".is-reviewing")
  player.press_twice(".replaying .primary", ".is-finished")
  for sign in [1 + player.rng.below(3), 4 + player.rng.below(3)] {
    player.press_twice(".recap li:nth-child({sign}) button", ".is-reviewing")
    player.press_twice(".replaying .primary", ".is-finished")
  }

  player.press_twice("#recent-nights", list)
  player.press_twice(".recent li:first-child button", no_list)
  player.press_twice(".summary .primary", ".is-studying")
}

test "a double press that finds its sign lit in another tab goes no further than saying so" {
  set_time_limit(120s)
  tab = open_game("/?night=77")
  tab.click("Start the night")
  wait(500ms)
  remember(tab, [played(77, [], :lit)], is_heard: false)
  means = each(Means.finger, Means.key("enter"))
  var player = Player { tab, means, rng: random.new(1) }
  tab.focus("Hail a taxi")
  box = tab.bounding_box("Hail a taxi")
  player.press(means, box.x + box.width / 2.0, box.y + box.height / 2.0)
  after_one = all_that_is_left(tab)
  player.press(means, box.x + box.width / 2.0, box.y + box.height / 2.0)
  expect tab.is_visible("Continue the night") and all_that_is_left(tab) == after_one
}

test "a repeat does nothing though it's held down, or comes after another key" {
  set_time_limit(120s)
  (tab, key) = (open_game("/?night=77"), each("enter", "space"))
  tab.set_reduced_motion(true)
  remember(tab, [played(77, right_signs(77, rounds: 1), :reviewing)])
  tab.press(key)
  after_one = all_that_is_left(tab)
  tab.press("shift")
  tab.key_down(key)
  wait(1s)
  tab.key_repeat(key)
  tab.key_up(key)
  expect all_that_is_left(tab) == after_one
  tab.press(key)
  expect tab.is_visible("Hail a taxi")
}

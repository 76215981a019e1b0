// Double and late presses, at full speed. First come double presses on particular screens, then
// ones that are drawn at random on every screen, then late ones, and last the quick ones that have
// to work. The scripts slow_presses.mjs and late_presses.mjs try them on slow devices.
import random
import test_tabs { BrowserTab, css, wait }
import ./helpers {
  amber, clue_shown, figure, finish_77_rightly, open_game, open_old_save, played, recent_lines,
  remember, right_sign, right_signs, saves, standing, start_night, watch_until,
}
import ./rules/night { NightNumber }
import ./rules/progress { Stage }

with test_tabs

// Continues night 77 after these signs were picked at 3.20 seconds.
fn continue_77(signs: [Int], stage: Stage = :studying, address: Str = "/?night=77") -> BrowserTab {
  tab = open_game(address)
  remember(tab, [played(77, signs, stage, at: 320)])
  tab.click("Continue the night")
  wait(500ms)
  tab
}

// The list, in which the tenth line is night 77 with its third sign lit.
fn open_full_list() -> BrowserTab {
  tab = open_game("/?night=9")
  finished = List.filled_by(9, i => played(NightNumber(9 - i), [1, 1, 1, 1, 1, 1]))
  remember(tab, finished + [played(77, right_signs(77, rounds: 2), :lit, at: 320)])
  tab.click("Recent nights")
  wait(500ms)
  tab
}

fn tap_at(tab: BrowserTab, x: F64, y: F64) {
  tab.finger_down(css("body"), x, y)
  tab.finger_up()
}

fn enter_twice(tab: BrowserTab, target: Str, gap: Duration) {
  tab.press_in(target, "enter")
  wait(gap)
  tab.press("enter")
}

test "Enter twice on a recent night stops at Continue the night, and saves nothing" {
  set_time_limit(120s)
  tab = open_full_list()
  saved = saves(tab)
  enter_twice(tab, css(".recent li:nth-child(10) button"), each(200ms, 350ms))
  expect tab.is_focused("Continue the night") and tab.is_visible(css(".forfeit"))
  expect standing(tab) == ("3 of 6", "1,282") and saves(tab) == saved
}

test "Enter twice on a choice stops at its replay, and on Next sign at the study" {
  set_time_limit(120s)
  (tab, gap) = (continue_77(right_signs(77, rounds: 2)), each(200ms, 350ms))
  watch_until(tab, 3200ms)
  enter_twice(tab, "Sign {right_sign(77, 2)}", gap)
  expect tab.is_visible("You read it! +641") and standing(tab) == ("3 of 6", "1,923")
  wait(1s)
  enter_twice(tab, "Next sign", gap)
  wait(3s)
  expect tab.texts(css(".briefing h2")) == ["One More Slice"] and tab.is_disabled("Sign 1")
}

test "Enter twice on Finish stops at the summary, and a later one starts another night" {
  set_time_limit(120s)
  tab = continue_77(right_signs(77), :reviewing, "/?night=77&beat=4000")
  enter_twice(tab, "Finish", each(200ms, 350ms))
  expect tab.texts(css(".total, .friend-score")) == ["3,846", "Your friend is ahead by 154."]
  expect tab.address() == "/?night=77&beat=4000"
  wait(1s)
  tab.press("enter")
  expect standing(tab) == ("1 of 6", "0") and tab.is_visible("Hail a taxi")
}

test "a double or a late tap on a choice leaves the replay to freeze at its clearest" {
  set_time_limit(120s)
  (tab, is_late) = (continue_77(right_signs(77, rounds: 2)), each(false, true))
  tab.resize(390, 750)
  watch_until(tab, if is_late { 18100ms } else { 200ms })
  if not is_late {
    tap_at(tab, 110, 500)
    wait(200ms)
  }

  tap_at(tab, 110, 500)
  wait(2s)
  expect tab.value("Replay time") == if is_late { "1721" } else { "1100" }
  tap_at(tab, 110, 500)
  expect tab.value("Replay time") == if is_late { "411" } else { "274" }
}

test "a double click doesn't skip a sign, or start its clock" {
  tab = start_night()
  watch_until(tab, 200ms)
  tab.double_click("Sign {right_sign(1, 0)}")
  expect figure(tab, "score") == "976"
  tab.double_click("Next sign")
  expect figure(tab, "progress") == "2 of 6" and tab.is_visible("Hail a taxi")
}

test "a double click on a sign in the recap only opens its replay" {
  tab = open_old_save("/?night=77")
  tab.double_click(css(".recap li:nth-child({each(1, 3, 6)}) button"))
  expect tab.is_visible("Back to the summary") and tab.is_visible("Press a sign to see its clue.")
}

test "a double click or a held Enter goes no further than the list, or the night that it opens" {
  set_time_limit(120s)
  tab = open_game("/?night=500")
  remember(tab, List.filled_by(10, i => played(NightNumber(i + 1), [], :lit)))
  tab.reload()
  saved = saves(tab)
  for line in 1..=10 {
    tab.double_click("Recent nights")
    expect recent_lines(tab).size == 10
    wait(1s)
    tab.double_click(css(".recent li:nth-child({line}) button"))
    expect recent_lines(tab) == [] and tab.address() == "/?night={line}"
    wait(1s)
  }

  tab.click("Recent nights")
  tab.press("tab")
  tab.key_down("enter")
  tab.key_repeat("enter")
  tab.key_up("enter")
  expect tab.is_focused("Continue the night") and saves(tab) == saved
}

type Means = finger | mouse | key(Text)

type Player { tab: BrowserTab, means: Means, rng: random.Rng }

// The spot is measured from the window's corner.
fn Player.press(edit self, means: Means, x: F64, y: F64) {
  page = css(if @tab.count(css("dialog")) == 1 { "dialog" } else { "html" })
  corner = @tab.bounding_box(page)
  match means {
    :finger => @tab.finger_down(page, x - corner.x, y - corner.y)
    :mouse => {
      @tab.point_at(page, x - corner.x, y - corner.y)
      @tab.pointer_down()
    }
    :key(name) => @tab.key_down(name)
  }

  wait(10ms * @rng.below(20))
  match means {
    :finger => @tab.finger_up()
    :mouse => @tab.pointer_up()
    :key(name) => @tab.key_up(name)
  }
}

// The choices are disabled for a replay's first half second, whatever is pressed.
fn all_that_is_left(tab: BrowserTab) -> (Text, List<(Text, Text?)>, List<Text>) {
  (tab.screen().replace(", disabled", ""), saves(tab), tab.texts(css(":focus")))
}

// The first press has to bring up `next`, and the second has to leave everything as it is.
fn Player.press_twice_at(edit self, means: Means, x: F64, y: F64, next: Str) {
  expect @tab.count(css(next)) == 0
  @press(means, x, y)
  expect @tab.count(css(next)) == 1
  after_one = all_that_is_left(@tab)

  // A key may have acted as it went down, up to 0.19 seconds ago.
  wait(10ms * @rng.below(if means is :key(_) { 31 } else { 50 }))
  (across, down) = (F64(@rng.below(21) - 10), F64(@rng.below(21) - 10))
  @press(means, max(x + across, 1.0), max(y + down, 1.0))
  wait(500ms)
  expect all_that_is_left(@tab) == after_one
}

fn Player.press_twice(edit self, control: Str, next: Str) {
  @tab.focus(css(control))
  box = @tab.bounding_box(css(control))
  (across, down) = (0.2 + 0.6 * @rng.float(), 0.2 + 0.6 * @rng.float())
  @press_twice_at(@means, box.x + across * box.width, box.y + down * box.height, next)
}

test "a double press that changes the screen leaves everything just as one press would" {
  set_time_limit(300s)
  (means, width, height) = each(
    (Means.finger, 390, 750),
    (Means.finger, 375, 667),
    (Means.finger, 844, 390),
    (Means.mouse, 390, 844),
    (Means.mouse, 1280, 800),
    (Means.key("enter"), 1280, 800),
    (Means.key("space"), 1280, 800),
  )
  tab = open_game("/?night=500")
  tab.resize(width, height)

  // With this, a replay keeps still unless it's moved.
  tab.set_reduced_motion(true)
  others = List.filled_by(9, i => played(NightNumber(i + 1), [], :lit))
  remember(tab, others + [played(77, right_signs(77, rounds: 4), :lit)])
  var player = Player { tab, means, rng: random.new(width + height) }
  (list, no_list) = (".recent", "main:not(:has(.recent))")
  player.press_twice(".welcome .primary", ".is-studying")
  tab.reload()
  player.press_twice("#recent-nights", list)
  player.press_twice(".recent header button", no_list)
  player.press_twice("#recent-nights", list)
  player.press_twice_at(if means is :key(_) { :key("escape") } else { means }, 3, 300, no_list)
  player.press_twice("#recent-nights", list)
  player.press_twice(".recent li:last-child button", ".forfeit")
  player.press_twice(".welcome .primary", ".is-reviewing")
  player.press_twice(".replaying .primary", ".is-studying")
  player.press_twice(".briefing .primary", ".is-watching")
  wait(1s)
  player.press_twice(".choice:nth-child({1 + player.rng.below(6)})", ".is-reviewing")
  player.press_twice(".replaying .primary", ".is-finished")
  for sign in [1 + player.rng.below(3), 4 + player.rng.below(3)] {
    player.press_twice(".recap li:nth-child({sign}) button", ".is-reviewing")
    player.press_twice(".replaying .primary", ".is-finished")
  }

  player.press_twice("#recent-nights", list)
  player.press_twice(".recent li:first-child button", no_list)
  player.press_twice(".summary .primary", ".is-studying")
}

test "a double press that finds its sign lit in another tab goes no further than saying so" {
  set_time_limit(120s)
  tab = open_game("/?night=77")
  tab.click("Start the night")
  wait(500ms)
  remember(tab, [played(77, [], :lit)], is_heard: false)
  means = each(Means.finger, Means.key("enter"))
  var player = Player { tab, means, rng: random.new(1) }
  tab.focus("Hail a taxi")
  box = tab.bounding_box("Hail a taxi")
  player.press(means, box.x + box.width / 2.0, box.y + box.height / 2.0)
  after_one = all_that_is_left(tab)
  player.press(means, box.x + box.width / 2.0, box.y + box.height / 2.0)
  expect tab.is_visible("Continue the night") and all_that_is_left(tab) == after_one
}

test "a repeat does nothing though it's held down, or comes after another key" {
  set_time_limit(120s)
  (tab, key) = (open_game("/?night=77"), each("enter", "space"))
  tab.set_reduced_motion(true)
  remember(tab, [played(77, right_signs(77, rounds: 1), :reviewing)])
  tab.press(key)
  after_one = all_that_is_left(tab)
  tab.press("shift")
  tab.key_down(key)
  wait(1s)
  tab.key_repeat(key)
  tab.key_up(key)
  expect all_that_is_left(tab) == after_one
  tab.press(key)
  expect tab.is_visible("Hail a taxi")
}

test "on a phone, tapping a sign a moment too late doesn't skip the replay" {
  tab = start_night()
  tab.resize(375, 667)
  watch_until(tab, 17950ms)
  sign = tab.bounding_box("Sign 2")
  wait(250ms)
  tab.finger_down(css(".game"), sign.x + 0.75 * sign.width, sign.y + 0.25 * sign.height)
  tab.finger_up()
  expect figure(tab, "progress") == "1 of 6" and tab.is_visible("The last taxi beat you to it")
}

// Any control may be where a choice was, or have the focus that it had.
test "as a round runs out, nothing that's pressed moves or leaves its replay for half a second" {
  set_time_limit(120s)
  tab = start_night()
  watch_until(tab, 18200ms + each(0ms, 400ms))
  replay = tab.screen()
  expect tab.is_visible("The last taxi beat you to it")
  for key in ["enter", "space", "1"] {
    tab.press(key)
    expect tab.screen() == replay
  }

  tab.press_in("Replay time", "left")
  expect tab.screen() == replay
  for control in tab.bounding_boxes(css("button, input")) {
    (x, y) = (control.x + control.width / 2.0, control.y + control.height / 2.0)
    tab.finger_down(css("body"), x, y)
    tab.finger_up()
    expect tab.screen() == replay
    tab.point_at(css("body"), x, y)
    tab.pointer_down()
    tab.pointer_up()
    expect tab.screen() == replay
  }

  // This one slides along the timeline.
  tab.finger_down("Replay time", 100, 10)
  tab.finger_move("Replay time", 200, 10)
  tab.finger_up()
  expect tab.screen() == replay
  wait(500ms)
  tab.click("Next sign")
  expect tab.is_visible("Hail a taxi")
}

test "the choices do nothing for half a second, however the round ends" {
  set_time_limit(120s)
  (tab, ending) = (start_night("/?night=77"), each("answer", "last taxi", "reload", "other tab"))
  watch_until(tab, if ending == "last taxi" { 18200ms } else { 200ms })
  if ending == "answer" { tab.click("Sign 2") }
  if ending == "reload" {
    tab.reload()
    tab.click("Continue the night")
  }

  if ending == "other tab" { open_game("/?night=77").click("Continue the night") }
  wait(490ms)
  tab.press("1")
  expect clue_shown(tab).1 == "" and tab.is_disabled("Sign 1")
  wait(20ms)
  tab.click("Sign 1")
  expect clue_shown(tab).1 == "The green stripe rules out sign 1."
}

test "an answer's key that's held down doesn't move the replay" {
  tab = start_night("/?night=77")
  watch_until(tab, 200ms)
  tab.key_down("{right_sign(77, 0)}")
  wait(2s)
  tab.key_repeat("{right_sign(77, 0)}")
  expect clue_shown(tab) == ("282", "", amber)
}

test "a later Enter hails the taxi, and the earliest answer is counted at its time" {
  set_time_limit(120s)
  tab = continue_77(right_signs(77, rounds: 2), :reviewing)
  enter_twice(tab, "Next sign", 700ms)

  // A press in the dark doesn't make this answer a repeat.
  wait(1250ms)
  tab.press("{right_sign(77, 2)}")
  wait(100ms)
  tab.press("{right_sign(77, 2)}")
  expect tab.texts(css(".moment.ended b")) == ["0.05 s"] and tab.is_visible("You read it! +994")
}

test "two quick clicks turn the sound off and on again" {
  tab = open_game()
  for is_on in ["false", "true"] {
    tab.click("Sound")
    expect tab.attribute("Sound", "aria-pressed") == is_on
    wait(200ms)
  }
}

test "a number key works at once in a replay that's opened from the recap" {
  set_time_limit(120s)
  tab = finish_77_rightly()

  // The choices are still out of use from the last round's end.
  wait(500ms)
  tab.click(css(".recap li:nth-child(1) button"))
  wait(100ms)
  tab.press("1")
  wait(2s)
  expect tab.value("Replay time") == "177" and tab.is_visible("The green stripe rules out sign 1.")
}

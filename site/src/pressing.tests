// Double and late presses, at full speed.
import test_tabs { BrowserTab, css, wait }
import ./helpers {
  open_game, played, remember, right_sign, right_signs, saves, standing, watch_until,
}
import ./rules/night { NightNumber }
import ./rules/progress { Stage }

with test_tabs

// Continues night 77 after these signs were picked at 3.20 seconds.
fn continue_77(signs: [Int], stage: Stage = :studying, address: Str = "/?night=77") -> BrowserTab {
  tab = open_game(address)
  remember(tab, [played(77, signs, stage, at: 320)])
  tab.click("Continue the night")
  wait(500ms)
  tab
}

// The list, in which the tenth line is night 77 with its third sign lit.
fn open_full_list() -> BrowserTab {
  tab = open_game("/?night=9")
  finished = List.filled_by(9, i => played(NightNumber(9 - i), [1, 1, 1, 1, 1, 1]))
  remember(tab, finished + [played(77, right_signs(77, rounds: 2), :lit, at: 320)])
  tab.click("Recent nights")
  wait(500ms)
  tab
}

fn tap_at(tab: BrowserTab, x: F64, y: F64) {
  tab.finger_down(css("body"), x, y)
  tab.finger_up()
}

fn enter_twice(tab: BrowserTab, target: Str, gap: Duration) {
  tab.press_in(target, "enter")
  wait(gap)
  tab.press("enter")
}

test "Enter twice on a recent night stops at Continue the night, and saves nothing" {
  set_time_limit(120s)
  tab = open_full_list()
  saved = saves(tab)
  enter_twice(tab, css(".recent li:nth-child(10) button"), each(200ms, 350ms))
  expect tab.is_focused("Continue the night") and tab.is_visible(css(".forfeit"))
  expect standing(tab) == ("3 of 6", "1,282") and saves(tab) == saved
}

test "Enter twice on a choice stops at its replay, and on Next sign at the study" {
  set_time_limit(120s)
  (tab, gap) = (continue_77(right_signs(77, rounds: 2)), each(200ms, 350ms))
  watch_until(tab, 3200ms)
  enter_twice(tab, "Sign {right_sign(77, 2)}", gap)
  expect tab.is_visible("You read it! +641") and standing(tab) == ("3 of 6", "1,923")
  wait(1s)
  enter_twice(tab, "Next sign", gap)
  wait(3s)
  expect tab.texts(css(".briefing h2")) == ["One More Slice"] and tab.is_disabled("Sign 1")
}

test "Enter twice on Finish stops at the summary, and a later one starts another night" {
  set_time_limit(120s)
  tab = continue_77(right_signs(77), :reviewing, "/?night=77&beat=4000")
  enter_twice(tab, "Finish", each(200ms, 350ms))
  expect tab.texts(css(".total, .friend-score")) == ["3,846", "Your friend is ahead by 154."]
  expect tab.address() == "/?night=77&beat=4000"
  wait(1s)
  tab.press("enter")
  expect standing(tab) == ("1 of 6", "0") and tab.is_visible("Hail a taxi")
}

test "a double or a late tap on a choice leaves the replay to freeze at its clearest" {
  set_time_limit(120s)
  (tab, is_late) = (continue_77(right_signs(77, rounds: 2)), each(false, true))
  tab.resize(390, 750)
  watch_until(tab, if is_late { 18100ms } else { 200ms })
  if not is_late {
    tap_at(tab, 110, 500)
    wait(200ms)
  }

  tap_at(tab, 110, 500)
  wait(2s)
  expect tab.value("Replay time") == if is_late { "1721" } else { "1100" }
  tap_at(tab, 110, 500)
  expect tab.value("Replay time") == if is_late { "411" } else { "274" }
}

test "a later Enter hails the taxi, and the earliest answer is counted at its time" {
  set_time_limit(120s)
  tab = continue_77(right_signs(77, rounds: 2), :reviewing)
  enter_twice(tab, "Next sign", 700ms)

  // A press in the dark doesn't make this answer a repeat.
  wait(1250ms)
  tab.press("{right_sign(77, 2)}")
  wait(100ms)
  tab.press("{right_sign(77, 2)}")
  expect tab.texts(css(".moment.ended b")) == ["0.05 s"] and tab.is_visible("You read it! +994")
}

test "two quick clicks turn the sound off and on again" {
  tab = open_game()
  for is_on in ["false", "true"] {
    tab.click("Sound")
    expect tab.attribute("Sound", "aria-pressed") == is_on
    wait(200ms)
  }
}

// Two tabs on one night. The first sign of night 77 is number 3.
import test_tabs { BrowserTab, css, wait }
import ./player { open_game, standing, start_night, watch_until }

with test_tabs

// A tab that's asleep is stood in for by one in another browser, which gets the saves unheard.
fn start_apart() -> BrowserTab {
  tab = open_game("/?night=77", browser: "asleep")
  tab.click("Start the night")
  tab
}

fn pass_on_saves(from: BrowserTab, to: BrowserTab) {
  for key in from.stored_keys(:local) {
    to.store(:local, key, from.stored(:local, key), is_heard: false)
  }
}

fn is_misread(tab: BrowserTab) -> Bool {
  tab.texts(css(".verdict h2, .mistaken kbd")) == ["Not that one", "1"]
    and standing(tab) == ("1 of 6", "0")
}

test "a sign that's misread in one tab stays misread in the other, even if that one slept" {
  has_slept = each(false, true)
  first = start_night("/?night=77")
  second = if has_slept { start_apart() } else { start_night("/?night=77") }
  watch_until(first, 200ms)
  first.press("1")
  if has_slept { pass_on_saves(first, second) }
  if second.is_visible("Hail a taxi") { second.click("Hail a taxi") }
  wait(1500ms)
  second.press("3")
  for tab in [first, second] {
    expect is_misread(tab)
    tab.reload()
    tab.click("Continue the night")
    expect is_misread(tab)
  }
}

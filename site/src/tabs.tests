// Two tabs on one night. The first sign of night 77 is number 3.
import random
import test_tabs { BrowserTab, css, wait }
import ./player { figure, open_game, standing, start_night, watch_until }

with test_tabs

// A tab that's asleep is stood in for by one in another browser, which gets the saves unheard.
fn start_apart() -> BrowserTab {
  tab = open_game("/?night=77", browser: "asleep")
  tab.click("Start the night")
  tab
}

fn pass_on_saves(from: BrowserTab, to: BrowserTab) {
  for key in from.stored_keys(:local) {
    to.store(:local, key, from.stored(:local, key), is_heard: false)
  }
}

fn is_misread(tab: BrowserTab) -> Bool {
  tab.texts(css(".verdict h2, .mistaken kbd")) == ["Not that one", "1"]
    and standing(tab) == ("1 of 6", "0")
}

test "a sign that's misread in one tab stays misread in the other, even if that one slept" {
  has_slept = each(false, true)
  first = start_night("/?night=77")
  second = if has_slept { start_apart() } else { start_night("/?night=77") }
  watch_until(first, 200ms)
  first.press("1")
  if has_slept { pass_on_saves(first, second) }
  if second.is_visible("Hail a taxi") { second.click("Hail a taxi") }
  wait(1500ms)
  second.press("3")
  for tab in [first, second] {
    expect is_misread(tab)
    tab.reload()
    tab.click("Continue the night")
    expect is_misread(tab)
  }
}

// What the player has been shown of a night, going only by the screens.
type Witness { lit_signs: Set<Text> = Set(), replays: Map<Text, List<Text>> = Map() }

fn is_lit(tab: BrowserTab) -> Bool { tab.count(css(".choice:enabled")) > 0 }

fn Witness.look_at(edit self, tab: BrowserTab, was_lit: Bool) {
  sign = figure(tab, "progress")
  if is_lit(tab) and not was_lit {
    expect not @lit_signs.has(sign)
    @lit_signs.add(sign)
  }

  replay = tab.texts(css(".verdict h2, .verdict p, .moment, .mistaken"))
  if not replay.is_empty() { expect @replays.get_or_insert(sign, replay) == replay }
}

// The sum of the verdicts, such as "You read it! +976".
fn Witness.score(self) -> Text {
  @replays.values()
    .sum(replay => match replay[0].cut('+').1 {
      some(points) => points.to_int() else panic("a prize is a number")
      none => 0
    })
    .with_commas()
}

fn play_a_step(tab: BrowserTab, edit rng: random.Rng) {
  if is_lit(tab) {
    tab.press("{3 + rng.below(2)}")
  } else if tab.count(css(".primary")) == 1 and not tab.is_visible("Play another night") {
    tab.click(css(".primary"))
  }
}

test "no mix of reloads, links and tabs lights a sign twice, changes a result or loses one" {
  set_time_limit(300s)
  var rng = random.new(each(1..=4)), witness = Witness {}, steps_since_the_end = 0
  tabs = [open_game("/?night=77"), open_game("/?night=77")]
  for tab in tabs { tab.set_frame_rate(1) }
  while steps_since_the_end < 6 {
    tab = tabs[rng.below(2)]
    were_lit = tabs.map(is_lit)
    match rng.below(8) {
      0 => tab.reload()
      1 => tab.visit("/?night=77&beat={rng.below(6000)}")
      2 | 3 => wait(1500ms)
      else => play_a_step(tab, edit rng)
    }

    for i, each_tab in tabs { witness.look_at(each_tab, were_lit[i]) }
    for each_tab in tabs {
      score = if each_tab.is_visible("Start the night") { "0" } else { figure(each_tab, "score") }
      expect score == witness.score()
    }

    if witness.replays.size == 6 { steps_since_the_end += 1 }
  }

  expect witness.lit_signs.size == 6
}

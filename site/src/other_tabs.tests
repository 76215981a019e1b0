// Two tabs on one night.
import random
import test_tabs { BrowserTab, css, wait }
import ./helpers {
  answer_signs, close_up, figure, open_game, right_sign, right_signs, standing, start_night,
  watch_until,
}

with test_tabs

// A tab that's asleep is stood in for by one in another browser, which gets the saves unheard.
fn start_apart() -> BrowserTab {
  tab = open_game("/?night=77", browser: "asleep")
  tab.click("Start the night")
  tab
}

fn pass_on_saves(from: BrowserTab, to: BrowserTab) {
  for key in from.stored_keys(:local) {
    to.store(:local, key, from.stored(:local, key), is_heard: false)
  }
}

fn is_misread(tab: BrowserTab) -> Bool {
  tab.texts(css(".verdict h2, .mistaken kbd")) == ["Not that one", "1"]
    and standing(tab) == ("1 of 6", "0")
}

test "a sign that's misread in one tab stays misread in the other, even if that one slept" {
  set_time_limit(120s)
  has_slept = each(false, true)
  first = start_night("/?night=77")
  second = if has_slept { start_apart() } else { start_night("/?night=77") }
  watch_until(first, 200ms)
  first.press("1")
  if has_slept { pass_on_saves(first, second) }
  if second.is_visible("Hail a taxi") { second.click("Hail a taxi") }
  wait(1500ms)
  second.press("{right_sign(77, 0)}")
  for tab in [first, second] {
    expect is_misread(tab)
    tab.reload()
    tab.click("Continue the night")
    expect is_misread(tab)
  }
}

test "the first result stands in a tab that slept with its sign lit" {
  sleeper = start_apart()
  watch_until(sleeper, 200ms)
  sleeper.hide()
  other = open_game("/?night=77")
  pass_on_saves(sleeper, other)
  other.reload()
  other.click("Continue the night")
  pass_on_saves(other, sleeper)
  sleeper.show()
  sleeper.press("{right_sign(77, 0)}")
  expect sleeper.is_visible("The last taxi beat you to it") and standing(sleeper) == ("1 of 6", "0")
}

test "a tab that slept into the next round shows its study, and hails no taxi for it" {
  (first, sleeper) = (start_night("/?night=77"), start_apart())
  answer_signs(first, right_signs(77, rounds: 1))
  pass_on_saves(first, sleeper)
  sleeper.click("Hail a taxi")
  expect standing(sleeper) == ("2 of 6", "976") and sleeper.is_visible("Hail a taxi")
}

test "a replay gives way to another tab's later one, close-ups and all" {
  (first, second) = (start_night("/?night=77"), start_night("/?night=77"))
  answer_signs(first, right_signs(77, rounds: 1))
  earlier = close_up(second, "clearest")
  watch_until(first, 200ms)
  first.press("{right_sign(77, 1)}")
  expect standing(second) == ("2 of 6", "1,952")
  later = close_up(second, "clearest")
  expect later == close_up(first, "clearest") and later != earlier
}

test "opening a tab scores nothing" {
  first = start_night("/?night=77")
  watch_until(first, 200ms)
  second = open_game("/")
  expect standing(second) == ("1 of 6", "0") and second.is_visible(css(".forfeit"))
  first.press("{right_sign(77, 0)}")
  expect standing(first) == ("1 of 6", "916") and standing(second) == standing(first)
  expect not second.is_visible(css(".forfeit"))
}

test "when two tabs hail at once, the sign lights in just one, and its answer stands" {
  has_slept = each(false, true)
  first = start_night("/?night=77")
  second = if has_slept { start_apart() } else { start_night("/?night=77") }
  first.click("Hail a taxi")
  wait(250ms)
  second.click("Hail a taxi")
  wait(1250ms)
  if has_slept { pass_on_saves(first, second) }
  wait(1s)
  expect is_lit(first) and not is_lit(second)
  expect second.has_text(css(".briefing"), "This sign has lit in another tab.")
  first.press("{right_sign(77, 0)}")
  if has_slept {
    pass_on_saves(first, second)
    second.click("Continue the night")
  }

  expect [first, second].all(tab => tab.is_visible("You read it! +856"))
}

// What the player has been shown of a night, going only by the screens.
type Witness { lit_signs: Set<Text> = Set(), replays: Map<Text, List<Text>> = Map() }

fn is_lit(tab: BrowserTab) -> Bool { tab.count(css(".is-watching .choice:enabled")) > 0 }

fn Witness.look_at(edit self, tab: BrowserTab, was_lit: Bool) {
  sign = figure(tab, "progress")
  if is_lit(tab) and not was_lit {
    expect not @lit_signs.has(sign)
    @lit_signs.add(sign)
  }

  replay = tab.texts(css(".verdict h2, .verdict p, .moment, .mistaken"))
  if not replay.is_empty() { expect @replays.get_or_insert(sign, replay) == replay }
}

// The sum of the verdicts, such as "You read it! +976".
fn Witness.score(self) -> Text {
  @replays.values()
    .sum(replay => match replay[0].cut('+').1 {
      some(points) => points.to_int() else panic("a prize is a number")
      none => 0
    })
    .with_commas()
}

fn play_a_step(tab: BrowserTab, edit rng: random.Rng) {
  if is_lit(tab) {
    tab.press("{3 + rng.below(2)}")
  } else if tab.count(css(".primary")) == 1 and not tab.is_visible("Play another night") {
    tab.click(css(".primary"))
  }
}

test "no mix of reloads, links and tabs lights a sign twice, changes a result or loses one" {
  set_time_limit(300s)
  var rng = random.new(each(1..=4)), witness = Witness {}, steps_since_the_end = 0
  tabs = [open_game("/?night=77"), open_game("/?night=77")]
  for tab in tabs { tab.set_frame_rate(1) }
  while steps_since_the_end < 6 {
    tab = tabs[rng.below(2)]
    were_lit = tabs.map(is_lit)
    match rng.below(8) {
      0 => tab.reload()
      1 => tab.visit("/?night=77&beat={rng.below(6000)}")
      2 | 3 => wait(1500ms)
      else => play_a_step(tab, edit rng)
    }

    for i, each_tab in tabs { witness.look_at(each_tab, were_lit[i]) }
    for each_tab in tabs {
      score = if each_tab.is_visible("Start the night") { "0" } else { figure(each_tab, "score") }
      expect score == witness.score()
    }

    if witness.replays.size == 6 { steps_since_the_end += 1 }
  }

  expect witness.lit_signs.size == 6
}

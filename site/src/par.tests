// Clues and par, as a player meets them.
import test_tabs { BrowserTab, css, wait }
import ./helpers { answer_signs, replay_after, right_signs, start_night, watch_until }

with test_tabs

fn verdict(tab: BrowserTab) -> List<Text> { tab.texts(css(".verdict > *")) }

fn outs(tab: BrowserTab) -> List<Text> {
  List.filled_by(
    tab.count(css(".choice")),
    i => tab.texts(css(".choice:nth-child({i + 1}) .out")).join("|"),
  )
}

fn struck(tab: BrowserTab) -> List<Text> { tab.texts(css(".struck kbd")) }

test "a quick right answer beats par" {
  expect verdict(replay_after(right_signs(77, rounds: 1), 200ms)) == [
    "You read it! +976",
    "The deciding detail was the amber fin. It was clearest at 2.82 s, and you answered 2.62 s before that.",
    "Readable at 2.60 s, for a par of 688. You beat par by 288.",
  ]
}

test "a slow one falls short of the same par" {
  expect verdict(replay_after(right_signs(77, rounds: 1), 3200ms)) == [
    "You read it! +641",
    "The deciding detail was the amber fin. It was clearest at 3.73 s, and you answered 0.53 s before that.",
    "Readable at 2.60 s, for a par of 688. You were 47 short of par.",
  ]
}

test "a wrong answer came too soon, or missed its clue" {
  (time, judged) = each(
    (1200ms, "Too soon: your pick wasn't ruled out until 1.77 s."),
    (2200ms, "Your pick was ruled out at 1.77 s."),
  )
  lines = verdict(replay_after([1], time))
  expect lines[1].starts_with(
    "The deciding detail was the green stripe. It was clearest at 2.66 s,"
  )
  expect lines[2] == "Readable at 2.60 s, for a par of 688. {judged}"
}

test "an answer that's sooner than the readable instant may only match par" {
  tab = replay_after(right_signs(77, rounds: 2), 3200ms)
  expect verdict(tab)[2] == "Readable at 5.16 s, for a par of 641. You matched par."
  expect outs(tab) == ["Out at 5.09 s", "Out at 5.16 s", "Out at 2.70 s", ""]
}

test "a round that runs out has a par, and nothing to compare with it" {
  tab = start_night("/?night=77")
  answer_signs(tab, right_signs(77, rounds: 1))
  watch_until(tab, 18200ms)
  expect verdict(tab)[1..] == [
    "The deciding detail was the violet crown. It was clearest at 11.34 s, and you didn't answer.",
    "Readable at 5.16 s, for a par of 641.",
  ]
}

test "after a lucky guess, the replay runs on until the sign was readable" {
  tab = replay_after(right_signs(77, rounds: 3), 200ms)
  wait(2s)
  expect (tab.attribute("Replay time", "max"), tab.value("Replay time")) == (some("1199"), "1100")
  expect tab.texts(css(".verdict b")) == ["cyan curl of steam"]
  expect outs(tab) == ["Out at 10.73 s", "Out at 6.33 s", "", "Out at 10.73 s", "Out at 6.33 s"]
}

test "a sign whose clue never stays clear is readable at the last instant" {
  set_time_limit(120s)
  tab = replay_after([1, 1, 1, 1, 1, 1], 200ms, night: 66074)
  expect verdict(tab)[2] == "Readable at 17.99 s, for a par of 281. You beat par by 695."
  expect outs(tab)[4] == "Out at 17.99 s"
}

test "the timeline marks the readable instant" {
  tab = replay_after(right_signs(77, rounds: 1), 3200ms)
  expect tab.texts(css(".label")) == ["Clearest", "You", "Readable"]

  // That's 2.60 seconds of 6.99.
  expect tab.attribute(css(".marker.readable"), "style") == "left: 37.2%;"
  [line, label] = tab.bounding_boxes(css(".readable")) else panic("there's one of each")
  expect label.x < line.x < label.x + label.width
}

test "scrubbing shows the row narrowing to one, and widening again" {
  tab = replay_after(right_signs(77, rounds: 1), 200ms)
  expect outs(tab) == ["Out at 1.77 s", "Out at 1.77 s", "", "Out at 2.60 s"]
  for (tick, signs) in [(176, ""), (177, "1 2"), (259, "1 2"), (260, "1 2 4"), (0, "")] {
    tab.type("Replay time", "{tick}")
    expect struck(tab).join(" ") == signs
  }
}

test "choices are struck out as the replay rolls, the player's own pick included" {
  tab = replay_after([4], 200ms)
  expect tab.value("Replay time") == "162" and struck(tab) == []
  wait(500ms)
  expect struck(tab) == ["1", "2"]
  wait(2s)
  expect struck(tab) == ["1", "2", "4"] and tab.texts(css(".struck .tag")) == ["Your pick"]
}

test "a round that runs out has a close-up of its last chance, which takes the replay there" {
  tab = start_night("/?night=77")
  watch_until(tab, 18200ms)
  expect tab.texts(css(".moment :is(small, b)"))
    == ["Clearest", "17.84 s", "Last chance", "17.99 s"]
  expect tab.texts(css(".label")) == ["Clearest", "End", "Readable"]
  wait(1s)
  tab.click(css(".moment small", text: "Last chance"))
  expect tab.value("Replay time") == "1799" and struck(tab) == ["1", "2", "4"]
  expect tab.texts(css(".moment[aria-pressed=true] small")) == ["Last chance"]
}

test "the timeline can be scrubbed by the arrows, Home and End" {
  tab = replay_after(right_signs(77, rounds: 1), 200ms)
  wait(2s)
  expect tab.value("Replay time") == "282"
  tab.press_in("Replay time", "left")
  expect tab.value("Replay time") == "281"
  tab.press("home")
  expect tab.value("Replay time") == "0" and struck(tab) == []
  tab.press("end")
  expect tab.value("Replay time") == "299" and struck(tab) == ["1", "2", "4"]
}

// Par in the summary, and the replays that its recap opens. Night 77's right choices are 3, 4, 3,
// 4, 4 and 5.
import test_tabs { BrowserTab, css }
import ./player { answer_signs, open_game, start_night }

with test_tabs

fn finish_rightly() -> BrowserTab {
  tab = start_night("/?night=77")
  answer_signs(tab, [3, 4, 3, 4, 4, 5], 3200ms)
  tab
}

// The game saved this before it had pars: night 77 misread throughout, and then night 1 begun.
fn open_old_save(address: Str) -> BrowserTab {
  answer = `{"choice":0,"at":20}`
  answers = List.filled(6, answer).join(",")
  unfinished = `{"number":1,"answers":[` + answer + `],"stage":"studying"}`
  finished = `{"number":77,"answers":[` + answers + `],"stage":"finished"}`
  tab = open_game()
  tab.store(:local, "nights", (`{"nights":[` + unfinished + "," + finished + "]\}").pad_end(440))
  tab.visit(address)
  tab
}

test "the summary sets the score against the sum of the six pars" {
  set_time_limit(120s)
  tab = finish_rightly()
  expect tab.texts(css(".total, .summary .par")) == ["3,846", "Par was 3,293. You beat par by 553."]
  expect tab.texts(css(".recap .par")) == [688, 641, 521, 401, 521, 521].map(par => "Par {par}")
}

test "a night that was saved before there were pars has the same one" {
  tab = open_old_save("/?night=77")
  expect tab.texts(css(".total, .summary .par"))
    == ["0", "Par was 3,293. You were 3,293 short of par."]
}

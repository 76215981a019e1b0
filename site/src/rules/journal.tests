import random
import ./night { Answer }

fn Journal.take_steps(edit self, number: NightNumber, steps: [Step]) {
  for step in steps {
    if @play(@progress_in(number), step) is none { panic("the step can be taken") }
  }
}

fn answer(choice: Int) -> Step { :settle(Answer { choice, at: 1799 }) }

fn Journal.finish(edit self, number: NightNumber) {
  for _ in 0..6 { @take_steps(number, [:light, answer(3), :move_on]) }
}

test "the 200 nights that were played most recently are remembered" {
  var journal = Journal {}
  for number in 1..=200 { journal.take_steps(number, [:light]) }
  expect every number in 1..=200 { journal.remembers(number) }
  journal.take_steps(1, [:resume])
  journal.take_steps(201, [:light])
  expect every number in 1..=201 { journal.remembers(number) == (number != 2) }
  expect Journal.from_text(journal.to_text()) == journal
}

test "the recent nights are the ten that were played last, the latest first" {
  var journal = Journal {}
  expect journal.recent().is_empty()
  for number in [5, 77, 1] { journal.take_steps(number, [:light]) }
  journal.take_steps(5, [:resume])
  expect journal.recent().map(night => Int(night.number)) == [5, 1, 77]
  for number in 101..=108 { journal.finish(number) }
  expect journal.recent().map(night => Int(night.number))
    == [108, 107, 106, 105, 104, 103, 102, 101, 5, 1]
}

test "a new night is never a remembered one, even at the end of the numbers" {
  var journal = Journal {}
  for number in [999_998, 999_999, 1] { journal.finish(number) }
  expect journal.new_night(999_998) == Progress(2) and journal.new_night(5) == Progress(5)
}

test "a page opens its link's night, or else its own or the latest if that's unfinished" {
  var journal = Journal {}
  expect journal.night_to_open(none, none, 9) == Progress(9)
  journal.finish(1)
  for number in [2, 3] { journal.take_steps(number, [:light]) }
  expect journal.night_to_open(1, 2, 9).stage == :finished
  expect [some(2), some(1), none].map(own => journal.night_to_open(none, own, 9).number)
    == [2, 3, 3]
  journal.finish(4)
  expect journal.night_to_open(none, none, 1) == Progress(5)
}

test "a result that's saved stands over one that there was no room for" {
  var journal = Journal {}
  journal.take_steps(77, [:light, answer(0)])
  (saved, unsaved) = (Answer { choice: 0, at: 1799 }, Answer { choice: 2, at: 20 })
  seen = Progress { number: 77, answers: [unsaved, unsaved], stage: :studying }
  expect journal.play(seen, :light) == Progress { ..seen, answers: [saved, unsaved], stage: :lit }
}

test "a night that has begun never needs more room" {
  var journal = Journal {}
  for _ in 0..6 {
    for step in [Step.light, answer(3), :move_on] {
      journal.take_steps(999_999, [step])
      expect journal.to_text().size == 220
    }
  }
}

test "what's saved today can be read" {
  text = `{"nights":[{"number":77,"answers":[{"choice":2,"at":20},null],"stage":"lit"}]}  `
  expect Journal.from_text(text).progress_in(77)
    == Progress { number: 77, answers: [Answer { choice: 2, at: 20 }, none], stage: :lit }
}

test "nights that no play could have left aren't read" {
  nights = each(
    `{"number":77,"answers":[{"choice":4,"at":20}],"stage":"lit"}`,
    `{"number":77,"answers":[{"choice":2,"at":1800}],"stage":"lit"}`,
    `{"number":77,"answers":[],"stage":"reviewing"}`,
    `{"number":77,"answers":[null],"stage":"finished"}`,
    `{"number":77,"answers":[null,null,null,null,null,null],"stage":"lit"}`,
    `{"number":0,"answers":[],"stage":"lit"}`,
    `{"number":7,"answers":[],"stage":"lit"},{"number":7,"answers":[],"stage":"lit"}`,
    `{"number":7`,
  )
  expect Journal.from_text("\{\"nights\":[{nights}]}") == Journal {}
}

// Three tabs, which never hear each other, take turns at one night.
test "tabs that sleep light each sign once, and agree on the first result" (seed: u32) {
  var rng = random.new(seed), saved = "", tabs = List.filled(3, Progress(77))
  var lightings = 0, results = List<Answer?>()
  for _ in 0..150 {
    edit tab = tabs[rng.below(3)]
    step = [Step.light, :move_on, :resume, :settle(none), answer(rng.below(4))][rng.below(5)]
    var journal = Journal.from_text(saved)
    if journal.play(tab, step) is some(next) {
      match step {
        :light => lightings += 1
        :settle(given) => results.push(given)
        :resume if lightings > results.size => results.push(none)
        else => {}
      }

      (saved, tab) = (journal.to_text(), next)
    } else {
      tab = journal.catch_up(tab)
    }

    expect tab.answers == results and tab.signs_seen() == lightings
  }

  expect not results.is_empty()
}

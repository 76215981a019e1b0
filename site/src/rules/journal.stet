// The nights that a browser remembers. Every tab's steps go through it, so none is taken twice.
import json { Json }
import ./night { NightNumber, last_night }
import ./progress { Progress, Step }

const nights_remembered = 200
const nights_listed = 10

// The night that was played last comes first.
pub type Journal { nights: List<Progress> = [] } where nights.size <= nights_remembered
  claim every later in 0..@nights.size {
    every earlier in 0..later { @nights[earlier].number != @nights[later].number }
  }
  // Nothing changes a result or darkens a sign again, including a method that's added later. The
  // one night that can be forgotten is the last of 200.
  claim every method {
    every i, was in old @nights { i == 199 or @nights.any(now => now.continues(was)) }
  }

Journal is Json { is_saved = true }

// A night that isn't remembered is at its beginning.
pub fn Journal.progress_in(self, number: NightNumber) -> Progress {
  claim result.number == number
  claim every kept in @nights { kept.number != number or result == kept }
  claim @remembers(number) or not result.has_begun()

  @nights.first_where(kept => kept.number == number) else Progress(number)
}

fn Journal.remembers(self, number: NightNumber) -> Bool {
  @nights.any(kept => kept.number == number)
}

// The nights to list, with the one that was played last first.
pub fn Journal.recent(self) -> List<Progress> {
  claim result.size == min(@nights.size, 10)
  claim every i, listed in result { listed == @nights[i] }

  // Each is just what its link opens.
  claim every listed in result { listed == @progress_in(listed.number) }

  @nights[..min(@nights.size, nights_listed)]
}

// Where a tab's night really stands. Another tab may have got further, and this one may have taken
// steps that there was no room to save.
pub fn Journal.catch_up(self, seen: Progress) -> Progress {
  spec saved = @progress_in(seen.number)
  claim result.continues(saved)
  claim result.steps_taken() == max(saved.steps_taken(), seen.steps_taken())
  claim if saved.continues(seen) { result == saved }
  claim if seen.continues(saved) { result == seen }

  kept = @progress_in(seen.number)
  if kept.steps_taken() >= seen.steps_taken() { return kept }
  Progress { ..seen, answers: kept.answers + seen.answers[kept.answers.size..] }
}

// Takes a tab's step, unless another tab has got further.
pub fn Journal.play(edit self, seen: Progress, step: Step) -> Progress? {
  spec saved = (old self).progress_in(seen.number)
  spec others = (old @nights).filter(kept => kept.number != seen.number)
  claim if saved.steps_taken() > seen.steps_taken() { result is none }
  claim if seen.continues(saved) { result == seen.after(step) }
  claim match result {
    none => identical(self, old self)
    some(next) => @nights == [next] + others[..min(others.size, 199)]
  }

  // The only sign that lights is one that hasn't lit in any tab, and the only round that's scored
  // is one that has no result.
  claim if result is some(next) and step is :light {
    next.signs_seen() > max(saved.signs_seen(), seen.signs_seen())
  }

  claim if result is some(next) and step is :settle(_) {
    next.answers.size > max(saved.answers.size, seen.answers.size)
  }

  now = @catch_up(seen)
  if now.steps_taken() > seen.steps_taken() { return none }
  next = try now.after(step)
  @nights.retain(kept => kept.number != next.number)
  @nights.truncate(nights_remembered - 1)
  @nights.insert(0, next)
  next
}

// The first night from `drawn` onward that isn't remembered.
pub fn Journal.new_night(self, drawn: NightNumber) -> Progress {
  claim not @remembers(result.number) and not result.has_begun()
  claim @remembers(drawn) or result.number == drawn

  var number: NightNumber = drawn
  while @remembers(number) { number = number % last_night + 1 }
  Progress(number)
}

// The night that a page opens. `own` is the one that its tab was playing before a reload.
pub fn Journal.night_to_open(
  self,
  linked: NightNumber?,
  own: NightNumber?,
  drawn: NightNumber,
) -> Progress {
  claim result == @progress_in(result.number)
  claim if linked is some(number) {
    result.number == number
  } else if own is some(number) and @progress_in(number).stage != :finished {
    result.number == number
  } else if @nights.first() is some(latest) and latest.stage != :finished {
    result == latest
  } else {
    not @remembers(result.number)
  }

  if linked is some(number) { return @progress_in(number) }
  for candidate in [own.map(number => @progress_in(number)), @nights.first()] {
    if candidate is some(progress) and progress.stage != :finished { return progress }
  }

  @new_night(drawn)
}

// No night's JSON is longer than this, even with the journal's own around it.
const room_for_a_night = 220

// A night gets all of its room as it begins, so storage that fills up later still takes its steps.
pub fn Journal.to_text(self) -> Text { json.encode(self).pad_end(@nights.size * room_for_a_night) }

// Nights that can't be read are as good as forgotten.
pub fn Journal.from_text(text: Str) -> Journal { json.try_decode<Journal>(text) else Journal {} }

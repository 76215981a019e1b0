// The night in the page's address. A link lets a friend play the same one, with a score to beat.
import browser
import router
import ./rules/night { Night, NightNumber, rounds_in_a_night }
import ./rules/traffic { top_prize }

type Score = Int where 0 <= it <= rounds_in_a_night * top_prize

pub fn linked_night() -> NightNumber? { NightNumber.of(try number_in_address("night")) }

// A night that no link named is noted in the address, so that a reload comes back to it. Unlike a
// link, the note stops counting once the night is finished, so a bookmark doesn't get stuck there.
pub fn own_night() -> NightNumber? { NightNumber.of(try number_in_address("playing")) }

pub fn keep_in_address(night: NightNumber) {
  if linked_night() != night { router.replace("?playing={night}") }
}

// Makes the address the night's own link, with no score to beat.
pub fn link_in_address(night: NightNumber) { router.replace("?night={night}") }

// The friend's score, if this is the night that they sent.
pub fn score_to_beat(night: NightNumber) -> Int? {
  if linked_night() != night { return none }
  try Score.of(try number_in_address("beat"))
}

fn number_in_address(name: Str) -> Int? { (try router.query(name)).to_int() }

pub fn link_to(night: Night) -> Text {
  "{window.location.origin}{window.location.pathname}?night={night.number}&beat={night.score()}"
}

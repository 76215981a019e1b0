// A challenge is a link that gives a friend the same night, with a score to beat.
import browser
import ./address
import ./rules/night { Night, NightNumber, rounds_in_a_night }
import ./rules/traffic { top_prize }

type Score = Int where 0 <= it <= rounds_in_a_night * top_prize

// The friend's score, if this is the night that they sent.
pub fn score_to_beat(night: NightNumber) -> Int? {
  if address.linked_night() != night { return none }
  try Score.of(try address.number_named("beat"))
}

// What the summary says of the link. It outlasts a look at a replay, but not a change of night.
pub var notice = ""

pub fn copy_link(night: Night) {
  page = "{window.location.origin}{window.location.pathname}"
  link = "{page}?night={night.number}&beat={night.score()}"
  @notice = if await Clipboard.write(link) {
    "Link copied. It has these same signs, and your score to beat."
  } else {
    "Send them this link: {link}"
  }
}

pub fn clear_notice() { @notice = "" }

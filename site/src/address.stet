// The page's address. `?night=77` is a link, which always opens that night. `?playing=77` is a note
// that a tab leaves for itself, so that a reload comes back to a night that no link named. The note
// stops counting once that night is finished, so a bookmark doesn't get stuck there.
import router
import ./rules/night { NightNumber }

pub fn linked_night() -> NightNumber? { NightNumber.of(try number_named("night")) }

pub fn noted_night() -> NightNumber? { NightNumber.of(try number_named("playing")) }

pub fn note_unless_linked(night: NightNumber) {
  if linked_night() != night { router.replace("?playing={night}") }
}

// This drops any score to beat.
pub fn replace_with_link(night: NightNumber) { router.replace("?night={night}") }

pub fn number_named(name: Str) -> Int? { (try router.query(name)).to_int() }

// The button that turns the sound off.
import test_tabs
import ./helpers { open_game }

with test_tabs

test "sound can be turned off, and stays off" {
  tab = open_game()
  expect tab.attribute("Sound", "aria-pressed") == "true"
  tab.click("Sound")
  tab.reload()
  expect tab.attribute("Sound", "aria-pressed") == "false"
}

test "turning the sound off in one tab turns it off in another" {
  (first, second) = (open_game(), open_game())
  expect second.attribute("Sound", "aria-pressed") == "true"
  first.click("Sound")
  expect second.attribute("Sound", "aria-pressed") == "false"
}

// The list of recent nights, which only ever reads what's remembered.
import ./game
import ./memory { recall }
import ./rules/progress { Progress }

// This is read again whenever a screen that offers the list comes up.
var remembered = recall()
pub live is_offered = not @remembered.recent().is_empty()

// It's none while the list is closed.
pub var listed: List<Progress>? = none

task follow_what_is_remembered {
  run while game.phase is :title | :finished

  read_again()
}

fn read_again() { @remembered = recall() }

pub fn show_list() {
  read_again()
  @listed = @remembered.recent()
}

pub fn close_list() { @listed = none }

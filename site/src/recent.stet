// The list of recent nights, which only ever reads what's remembered.
import storage
import ./game
import ./memory { journal_key, recall }
import ./rules/night { NightNumber }
import ./rules/progress { Progress }

var remembered = recall()
pub live is_offered = not @remembered.recent().is_empty()

// The nights keep their places for as long as the list is open, but their figures follow any other
// tab, so that a line's score is still the one that it opens.
var places: List<NightNumber>? = none

pub live listed: List<Progress>? = @places.map(numbers => {
  numbers.map(number => @remembered.progress_in(number)).filter(night => night.has_begun())
})

live other_tabs = storage.watch(journal_key, on.outside_change: read_again())

// A tab doesn't hear its own saves, nor those that were made while it was asleep.
task follow_unheard_saves {
  run while game.phase is :title | :finished

  loop {
    read_again()
    await Window.wait_for(["visibilitychange"])
  }
}

fn read_again() { @remembered = recall() }

pub fn show_list() {
  read_again()
  @places = @remembered.recent().map(night => night.number)
}

pub fn close_list() { @places = none }

// The list of recent nights. Night 77's right choices are 3, 4, 3, 4, 4 and 5.
import test_tabs { BrowserTab, css }
import ./player { answer_signs, open_game, saves, start_night, watch_until }

with test_tabs

fn finish_77() -> BrowserTab {
  tab = start_night("/?night=77")
  answer_signs(tab, [3, 4, 3, 4, 4, 5], 3200ms)
  tab
}

fn finish_with_ones(tab: BrowserTab, night: Int) {
  tab.visit("/?night={night}")
  tab.click("Start the night")
  answer_signs(tab, [1, 1, 1, 1, 1, 1])
}

fn lines(tab: BrowserTab) -> List<Text> {
  List.filled_by(tab.count(css(".recent li")), i => {
    tab.texts(css(".recent li:nth-child({i + 1}) :is(.name > *, b, .par)")).join(" | ")
  })
}

const line_of_77 = "Night 77 | 3,846 | Par 3,293"
const line_of_1 = "Night 1 | 1,952 | Par 3,592"

test "the summary lists the first night, and Back shows the summary as it was" {
  set_time_limit(120s)
  expect not open_game("/").is_visible("Recent nights")
  tab = finish_77()
  tab.click("Challenge a friend")
  (summary, saved, address) = (tab.screen(), saves(tab), tab.address())
  tab.click("Recent nights")
  expect lines(tab) == [line_of_77]
  tab.click("Back")
  expect (tab.screen(), saves(tab), tab.address()) == (summary, saved, address)
  expect summary.contains("That's your best night yet.") and summary.contains("Link copied.")
  expect tab.is_focused("Recent nights")
}

test "the first screen lists the latest night first, and Escape returns to its button" {
  set_time_limit(120s)
  tab = finish_77()
  finish_with_ones(tab, 1)
  tab.visit("/")
  tab.click("Recent nights")
  expect lines(tab) == [line_of_1, line_of_77]
  tab.press("escape")
  expect lines(tab) == [] and tab.is_visible("Start the night") and tab.is_focused("Recent nights")
}

test "a reload at the list does what it does on the screen that it came from" {
  set_time_limit(120s)
  tab = finish_77()
  for (address, button) in [("/?night=77", "Play another night"), ("/", "Start the night")] {
    tab.visit(address)
    tab.click("Recent nights")
    tab.reload()
    expect lines(tab) == [] and tab.texts(css(".primary")) == [button]
  }
}

test "only the ten latest nights are listed, and an older one's link still works" {
  set_time_limit(600s)
  tab = open_game()
  for night in 1..=11 { finish_with_ones(tab, night) }
  tab.click("Recent nights")
  expect lines(tab) == [
    "Night 11 | 0 | Par 3,715", "Night 10 | 1,952 | Par 3,313", "Night 9 | 1,952 | Par 3,569",
    "Night 8 | 0 | Par 3,705", "Night 7 | 0 | Par 3,346", "Night 6 | 1,952 | Par 3,482",
    "Night 5 | 2,928 | Par 3,592", "Night 4 | 976 | Par 3,243", "Night 3 | 976 | Par 3,727",
    "Night 2 | 2,928 | Par 3,388",
  ]
  tab.visit("/?night=1")
  expect tab.texts(css(".total")) == ["1,952"]
}

fn lines_in_new_tab() -> List<Text> {
  tab = open_game("/?night=5")
  tab.click("Recent nights")
  found = lines(tab)
  tab.close()
  found
}

test "a night says that it's unfinished until Finish, and gives away no unscored round's par" {
  set_time_limit(120s)
  tab = start_night("/?night=77")
  watch_until(tab, 200ms)
  expect lines_in_new_tab() == ["Night 77 | Unfinished | 0 | Par 0"]
  tab.press("1")
  tab.click("Next sign")
  answer_signs(tab, [4])
  expect lines_in_new_tab() == ["Night 77 | Unfinished | 976 | Par 1,329"]
  answer_signs(tab, [1, 1, 1])
  watch_until(tab, 200ms)
  tab.press("5")
  expect lines_in_new_tab() == ["Night 77 | Unfinished | 1,952 | Par 3,293"]
  tab.click("Finish")
  expect lines_in_new_tab() == ["Night 77 | 1,952 | Par 3,293"]
}

test "a night from another tab is listed, and Back shows this tab's own summary" {
  set_time_limit(120s)
  first = finish_77()
  summary = first.screen()
  finish_with_ones(open_game(), 1)
  first.click("Recent nights")
  expect lines(first) == [line_of_1, line_of_77]
  first.click("Back")
  expect first.screen() == summary
}

test "with saved nights that can't be read, there's no list, and a night can be started" {
  tab = open_game("/")
  tab.store(:local, "nights", "\{\"nights\":[")
  tab.reload()
  expect not tab.is_visible("Recent nights")
  tab.click("Start the night")
  expect tab.is_visible("Hail a taxi")
}

test "a night that there was no room to save isn't offered" {
  set_time_limit(120s)
  tab = start_night("/?night=77")
  tab.set_storage_full(true)
  answer_signs(tab, [1, 1, 1, 1, 1, 1])
  expect tab.is_visible("Play another night") and not tab.is_visible("Recent nights")
}

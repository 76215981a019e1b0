// The list of recent nights.
import test_tabs { BrowserTab, css, wait }
import ./helpers {
  answer_signs, finish_77_rightly, look_at_replay, open_game, played, recent_lines, remember,
  replay_after, right_sign, right_signs, saves, standing, start_night, watch_until,
}
import ./rules/progress { Progress }

with test_tabs

fn finish_with_ones(tab: BrowserTab, night: Int) {
  tab.visit("/?night={night}")
  tab.click("Start the night")
  answer_signs(tab, [1, 1, 1, 1, 1, 1])
}

const line_of_77 = "Night 77 | 3,846 | Par 3,293"
const line_of_1 = "Night 1 | 1,952 | Par 3,592"

test "the summary lists the first night, and Back shows the summary as it was" {
  set_time_limit(120s)
  expect not open_game("/").is_visible("Recent nights")
  tab = finish_77_rightly()
  tab.click("Challenge a friend")
  (summary, saved, address) = (tab.screen(), saves(tab), tab.address())
  tab.click("Recent nights")
  expect recent_lines(tab) == [line_of_77]
  tab.click("Back")
  expect (tab.screen(), saves(tab), tab.address()) == (summary, saved, address)
  expect summary.contains("That's your best night yet.") and summary.contains("Link copied.")
  expect tab.is_focused("Recent nights")
}

test "the first screen lists the latest night first, and Escape returns to its button" {
  set_time_limit(120s)
  tab = finish_77_rightly()
  finish_with_ones(tab, 1)
  tab.visit("/")
  tab.click("Recent nights")
  expect recent_lines(tab) == [line_of_1, line_of_77]
  tab.press("escape")
  expect recent_lines(tab) == []
    and tab.is_visible("Start the night")
    and tab.is_focused("Recent nights")
}

test "a reload at the list does what it does on the screen that it came from" {
  set_time_limit(120s)
  tab = finish_77_rightly()
  for (address, button) in [("/?night=77", "Play another night"), ("/", "Start the night")] {
    tab.visit(address)
    tab.click("Recent nights")
    tab.reload()
    expect recent_lines(tab) == [] and tab.texts(css(".primary")) == [button]
  }
}

test "only the ten latest nights are listed, and an older one's link still works" {
  set_time_limit(600s)
  tab = open_game()
  for night in 1..=11 { finish_with_ones(tab, night) }
  tab.click("Recent nights")
  expect recent_lines(tab) == [
    "Night 11 | 0 | Par 3,715", "Night 10 | 1,952 | Par 3,313", "Night 9 | 1,952 | Par 3,569",
    "Night 8 | 0 | Par 3,705", "Night 7 | 0 | Par 3,346", "Night 6 | 1,952 | Par 3,482",
    "Night 5 | 2,928 | Par 3,592", "Night 4 | 976 | Par 3,243", "Night 3 | 976 | Par 3,727",
    "Night 2 | 2,928 | Par 3,388",
  ]
  tab.visit("/?night=1")
  expect tab.texts(css(".total")) == ["1,952"]
}

fn lines_in_new_tab() -> List<Text> {
  tab = open_game("/?night=5")
  tab.click("Recent nights")
  found = recent_lines(tab)
  tab.close()
  found
}

test "a night says that it's unfinished until Finish, and gives away no unscored round's par" {
  set_time_limit(120s)
  tab = start_night("/?night=77")
  watch_until(tab, 200ms)
  expect lines_in_new_tab() == ["Night 77 | Unfinished | 0 | Par 0"]
  tab.press("1")
  tab.click("Next sign")
  answer_signs(tab, [right_sign(77, 1)])
  expect lines_in_new_tab() == ["Night 77 | Unfinished | 976 | Par 1,329"]
  answer_signs(tab, [1, 1, 1])
  watch_until(tab, 200ms)
  tab.press("{right_sign(77, 5)}")
  expect lines_in_new_tab() == ["Night 77 | Unfinished | 1,952 | Par 3,293"]
  tab.click("Finish")
  expect lines_in_new_tab() == ["Night 77 | 1,952 | Par 3,293"]
}

test "a night from another tab is listed, and Back shows this tab's own summary" {
  set_time_limit(120s)
  first = finish_77_rightly()
  summary = first.screen()
  finish_with_ones(open_game(), 1)
  first.click("Recent nights")
  expect recent_lines(first) == [line_of_1, line_of_77]
  first.click("Back")
  expect first.screen() == summary
}

test "with saved nights that can't be read, there's no list, and a night can be started" {
  tab = open_game("/")
  tab.store(:local, "nights", "\{\"nights\":[")
  tab.reload()
  expect not tab.is_visible("Recent nights")
  tab.click("Start the night")
  expect tab.is_visible("Hail a taxi")
}

test "a night that there was no room to save isn't offered" {
  set_time_limit(120s)
  tab = start_night("/?night=77")
  tab.set_storage_full(true)
  answer_signs(tab, [1, 1, 1, 1, 1, 1])
  expect tab.is_visible("Play another night") and not tab.is_visible("Recent nights")
}

fn choose(tab: BrowserTab, night: Int) { tab.click(css(".name span", text: "Night {night}")) }

// The wait keeps these presses, and those that follow, from repeating any that came before.
fn open_from_list(tab: BrowserTab, night: Int) {
  wait(500ms)
  tab.click("Recent nights")
  choose(tab, night)
}

test "a night that's chosen by keyboard has its summary and replays, and outlasts a reload" {
  set_time_limit(180s)
  tab = replay_after(right_signs(77, rounds: 1), 3200ms)
  tab.click("Next sign")
  watch_until(tab, 3200ms)
  tab.press("{right_sign(77, 1)}")
  blue_cat = look_at_replay(tab)
  tab.click("Next sign")
  answer_signs(tab, right_signs(77)[2..], 3200ms)
  finish_with_ones(tab, 1)
  tab.visit("/")
  saved = saves(tab)
  for key in ["tab", "enter"] { tab.press(key) }
  wait(500ms)
  for key in ["tab", "tab", "enter"] { tab.press(key) }
  summary: List<Text> = [
    "3,846",
    "You read 6 of 6 signs. Your best is 3,846.",
    "Par was 3,293. You beat par by 553.",
  ]
  expect tab.texts(css(".total, .tally, .summary .par")) == summary
  tab.click(css(".recap span", text: "The Blue Cat"))
  expect look_at_replay(tab) == blue_cat
  tab.reload()
  expect tab.texts(css(".total, .tally, .summary .par")) == summary
  tab.click("Recent nights")
  expect recent_lines(tab) == [line_of_1, line_of_77] and saves(tab) == saved
}

test "a night from the list has nothing about a friend, even the night that they sent" {
  set_time_limit(120s)
  tab = finish_77_rightly()
  finish_with_ones(tab, 1)
  signs = tab.texts(css(".recap li"))
  tab.visit("/?night=77&beat=4000")
  expect tab.texts(css(".friend-score")) == ["Your friend is ahead by 154."]
  open_from_list(tab, 1)
  expect tab.texts(css(".total, .friend-score")) == ["1,952"]
    and tab.texts(css(".recap li")) == signs
  tab.click("Challenge a friend")
  expect (tab.copied() else "").ends_with("/?night=1&beat=1952")
  open_from_list(tab, 77)
  expect tab.texts(css(".total, .friend-score")) == ["3,846"]
  expect not tab.has_text(css(".summary"), "Link copied.")
  tab.visit("/?night=77&beat=4000")
  open_from_list(tab, 77)
  expect tab.texts(css(".total, .friend-score")) == ["3,846"]
}

test "a new best isn't announced again when its night is chosen from the list" {
  set_time_limit(120s)
  tab = finish_77_rightly()
  open_from_list(tab, 77)
  expect tab.texts(css(".tally")) == ["You read 6 of 6 signs. Your best is 3,846."]
}

test "a night at any stage opens just as its link does, with its line's score, and saves nothing" {
  set_time_limit(180s)
  from = each("/", "/?night=1&beat=3000", "/?night=4&beat=3000", "/?playing=3")
  nights: List<Progress> = [
    played(1, [1, 1, 1, 1, 1, 1]),
    played(2, [1, 1, 1, 1, 1, 1], :reviewing),
    played(3, [1, 2, 3], :studying),
    played(4, [], :lit),
    played(77, right_signs(77, rounds: 2), :lit),
  ]
  (tab, linked) = (open_game(), open_game())
  remember(tab, nights)
  saved = saves(tab)
  for i, night in nights {
    tab.visit(from)
    tab.click("Recent nights")
    score = tab.texts(css(".recent li:nth-child({i + 1}) b"))
    choose(tab, night.number)
    linked.visit("/?night={night.number}")
    expect (tab.screen(), tab.address()) == (linked.screen(), linked.address())
    expect [standing(tab).1] == score and tab.is_focused(css(".primary"))
    tab.reload()
    expect tab.screen() == linked.screen() and saves(tab) == saved
  }
}

test "an unfinished night from the list is continued, even after a look at another's replay" {
  set_time_limit(120s)
  tab = open_game("/?night=1")
  remember(tab, [played(1, [1, 1, 1, 1, 1, 1]), played(77, right_signs(77, rounds: 2), :lit)])
  tab.click(css(".recap li:nth-child(5) button"))
  tab.click("Back to the summary")
  open_from_list(tab, 77)
  tab.click("Continue the night")
  expect tab.is_visible("The last taxi beat you to it") and standing(tab) == ("3 of 6", "1,952")
  tab.click("Next sign")
  answer_signs(tab, right_signs(77)[3..])
  tab.click("Recent nights")
  expect recent_lines(tab) == ["Night 77 | 4,880 | Par 3,293", line_of_1]
}

test "the button comes with another tab's first night, and goes when storage is cleared" {
  tab = open_game("/")
  expect not tab.is_visible("Recent nights")
  watch_until(start_night("/?night=77"), 200ms)
  tab.click("Recent nights")
  expect recent_lines(tab) == ["Night 77 | Unfinished | 0 | Par 0"]
  tab.store(:local, "nights", none)
  expect recent_lines(tab) == [] and tab.is_visible("No nights are remembered any more.")
  tab.click("Back")
  expect not tab.is_visible("Recent nights") and tab.is_focused("Start the night")
}

test "the list goes by what's remembered at the press, even if the tab hasn't heard of it" {
  tab = open_game("/")
  first = played(1, [1, 1, 1, 1, 1, 1])
  remember(tab, [first])
  remember(tab, [played(77, right_signs(77, rounds: 1), :studying), first], is_heard: false)
  tab.click("Recent nights")
  expect recent_lines(tab) == ["Night 77 | Unfinished | 976 | Par 688", line_of_1]
}

test "an open list keeps its order, and the score that a line opens, while another tab plays" {
  set_time_limit(120s)
  has_slept = each(false, true)
  tab = open_game("/")
  first = played(1, [1, 1, 1, 1, 1, 1])
  remember(tab, [first, played(77, right_signs(77, rounds: 1), :studying)])
  tab.click("Recent nights")
  if has_slept {
    tab.hide()
    remember(tab, [played(77, right_signs(77, rounds: 2), :studying), first], is_heard: false)
    tab.show()
  } else {
    other = open_game("/?night=77")
    other.click("Continue the night")
    answer_signs(other, [right_sign(77, 1)])
  }

  expect recent_lines(tab) == [line_of_1, "Night 77 | Unfinished | 1,952 | Par 1,329"]
  choose(tab, 77)
  expect standing(tab) == ("3 of 6", "1,952")
}

test "the list stays up, and keeps the focus, when another tab finishes the night behind it" {
  tab = open_game("/?night=77")
  remember(tab, [played(77, right_signs(77), :reviewing)])
  tab.click("Recent nights")
  remember(tab, [played(77, right_signs(77))])
  expect recent_lines(tab) == ["Night 77 | 5,856 | Par 3,293"] and tab.is_focused("Back")
  tab.press("escape")
  expect tab.texts(css(".total")) == ["5,856"] and tab.is_focused("Recent nights")
}

const first = Press { source: :spot(110, 500), at: 1000 }

fn is_repeat(source: Source, at: F64) -> Bool {
  Press { source, at }.is_ignored([first], none, false)
}

test "a repeat is within a fingertip of the first tap, and within half a second" {
  expect is_repeat(:spot(110, 500), 1499) and not is_repeat(:spot(110, 500), 1500)
  expect is_repeat(:spot(62, 548), 1200) and is_repeat(:spot(158, 452), 1200)
  expect not is_repeat(:spot(159, 500), 1200) and not is_repeat(:spot(110, 451), 1200)
  expect not is_repeat(:key("Enter"), 1200)
}

test "another key isn't a repeat" {
  answer = Press { source: :key("3"), at: 1000 }
  expect not Press { source: :key("Enter"), at: 1200 }.is_ignored([answer], none, false)
}

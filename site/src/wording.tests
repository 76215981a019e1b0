test "an answer is timed from the clearest instant" {
  expect timing(280, 405) == "you answered 1.25\u{a0}s later"
  expect timing(280, 279) == "you answered 0.01\u{a0}s before that"
  expect timing(280, 280) == "you answered at that very instant"
  expect timing(280, none) == "you didn't answer"
}

test "a challenge can be won, lost or tied" {
  expect against_friend(3000, 1800) == "You beat your friend by 1,200."
  expect against_friend(1800, 1801) == "Your friend is ahead by 1."
  expect against_friend(0, 0) == "You tied with your friend."
}

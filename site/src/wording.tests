test "an answer is timed from the clearest instant" {
  expect timing(280, 405) == "you answered 1.25\u{a0}s later"
  expect timing(280, 279) == "you answered 0.01\u{a0}s before that"
  expect timing(280, 280) == "you answered at that very instant"
  expect timing(280, none) == "you didn't answer"
}

test "a challenge can be won, lost or tied" {
  expect against_friend(3000, 1800) == "You beat your friend by 1,200."
  expect against_friend(1800, 1801) == "Your friend is ahead by 1."
  expect against_friend(0, 0) == "You tied with your friend."
}

test "par can be beaten, matched or missed" {
  expect against_par(4294, 3293) == "You beat par by 1,001."
  expect against_par(641, 641) == "You matched par."
  expect against_par(640, 641) == "You were 1 short of par."
}

test "a wrong pick is too soon until the very instant that it's ruled out" {
  expect against_clue(176, 177) == "Too soon: your pick wasn't ruled out until 1.77\u{a0}s."
  expect against_clue(177, 177) == "Your pick was ruled out at 1.77\u{a0}s."
}

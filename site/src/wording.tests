test "an answer is timed from the clearest instant" {
  expect timing(280, 405) == "you answered 1.25 s later"
  expect timing(280, 279) == "you answered 0.01 s before that"
  expect timing(280, 280) == "you answered at that very instant"
  expect timing(280, none) == "you didn't answer"
}

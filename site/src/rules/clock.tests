test "answers are taken from the first splash until the very end, and timed to the nearest tick" {
  expect [tick_at(-0.004), tick_at(18.0)] == [none, none]
  expect [tick_at(0.0), tick_at(1.204), tick_at(1.206), tick_at(17.999)] == [0, 120, 121, 1799]
}

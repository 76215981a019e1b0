fn taken(steps: [Step]) -> Progress {
  var progress = Progress(77)
  for step in steps {
    progress = progress.after(step) else panic("the step can be taken")
  }

  progress
}

const right_at_once = Step.settle(Answer { choice: 2, at: 20 })

test "a night comes back with its answers and its score, in the round that was left" {
  reviewed = taken([:light, right_at_once]).night()
  expect (reviewed.index, reviewed.score(), reviewed.is_settled()) == (0, 976, true)
  studied = taken([:light, right_at_once, :move_on]).night()
  expect (studied.index, studied.score(), studied.is_settled()) == (1, 976, false)
}

test "coming back costs a round only if its sign was left lit" {
  expect taken([:light, :resume]) == taken([:light, :settle(none)])
  expect taken([:light, right_at_once, :resume]) == taken([:light, right_at_once])
  expect Progress(77).after(:resume) is none
}

test "a sign lights once, and takes one answer, which has to name a choice" {
  expect taken([:light]).after(:light) is none
  expect taken([:light, right_at_once]).after(right_at_once) is none
  expect Progress(77).after(right_at_once) is none
  expect taken([:light]).after(:settle(Answer { choice: 4, at: 0 })) is none
}

test "a night is finished when its sixth replay is left, and takes no more steps" {
  finished = taken(List.filled(6, [Step.light, :resume, :move_on]).flat_map(round => round[..]))
  expect finished.stage == :finished and finished.night().is_over()
  expect [Step.light, right_at_once, :move_on, :resume].all(step => finished.after(step) is none)
}

test "each taxi stirs the water up again, and it settles further each time" {
  expect splashes.map(splash => roughness(splash)) == [1000, 1000, 1000, 1000]
  expect [roughness(299), roughness(699), roughness(1199), roughness(1799)] == [552, 402, 252, 102]
}

test "the prize falls as the water settles" {
  expect [prize(0), prize(100), prize(200), prize(1799)] == [1000, 880, 760, 281]
}

test "a fresh taxi holds the prize until the water is calmer than before" {
  expect [prize(299), prize(300), prize(599), prize(650)] == [641, 641, 641, 580]
}

test "the next taxi is never the one that's hitting now" {
  expect [next_splash(0), next_splash(299), next_splash(300)] == [300, 300, 700]
  expect next_splash(1200) == 1800
}

import ../water/mirror
import ../water/ripples { Water }
import ./night { Answer, NightNumber, Round, RoundIndex, deal_round }
import ./puddle { column_of, pool_width, row_of }
import ./sign { Sign }
import ./traffic { seconds_of }

fn replay_of(round: Round, choice: Int, at: Tick) -> Replay {
  Replay(Outcome { round, answer: Answer { choice, at } })
}

test "the first of equal peaks is the clearest" {
  expect position_of_peak([3, 9, 1, 9]) == 1
  expect position_of_peak([5]) == 0 and position_of_peak([1, 2, 3]) == 2
}

test "the replay runs on to the next taxi, or to the last if there was no answer" {
  round = deal_round(1, 0)
  expect [0, 299, 300, 1799].map(at => replay_of(round, 3, Tick(at)).clarities.size)
    == [300, 300, 700, 1800]
  expect Replay(Outcome { round, answer: none }).clarities.size == 1800
}

// The first sign of night 1 has a swirl and a diamond. The others have a heart, a crown or both.
test "the deciding detail is what the player got wrong" {
  round = deal_round(1, 0)
  expect round.puzzle.answer == 2
  expect replay_of(round, 1, 100).detail_name() == "violet diamond"
  expect replay_of(round, 3, 100).detail_name() == "pink swirl"
}

test "a right answer is set against the most similar choice" (
  number: NightNumber,
  index: RoundIndex,
) {
  round = deal_round(number, index)
  puzzle = round.puzzle
  replay = replay_of(round, puzzle.answer, 0)
  shared =
    puzzle.lineup.choices.map(sign => sign.tubes.count(tube => puzzle.hanging().tubes.has(tube)))
  for choice, count in shared {
    expect choice == puzzle.answer or count <= shared[replay.rival]
  }
}

test "whatever was picked, its deciding detail is readable before the last taxi" (
  number: NightNumber,
  index: RoundIndex,
  choice: u8,
) {
  replay = replay_of(deal_round(number, index), choice % 4, 1799)
  expect replay.percent_clear(replay.clearest) >= 85
}

// How far the painted detail is from its picture in still water.
fn painted_error(replay: Replay, tick: Tick) -> Int {
  round = replay.outcome.round
  (sign, puddle) = (Sign { tubes: [replay.detail] }, round.puzzle.lineup.puddle)
  still = mirror.paint(mirror.prepare(sign, puddle, Water { ..round.water, strength: 0 }), 0, true)
  rough = mirror.paint(mirror.prepare(sign, puddle, round.water), seconds_of(tick), true)
  replay.detail.points.sum(point => {
    at = 4 * (row_of(point) * pool_width + column_of(point))
    [0, 1, 2].sum(channel => (Int(still[at + channel]) - rough[at + channel]).abs())
  })
}

test "the clearest instant looks clearer on the screen than any that's under half as clear" {
  set_time_limit(120s)
  replay = replay_of(deal_round(3, each(0, 3, 5)), 0, 900)
  best = painted_error(replay, replay.clearest)
  for tick in 0..1200 by 150 {
    if 2 * replay.clarities[tick] < replay.clarities[replay.clearest] {
      expect 2 * best < painted_error(replay, tick)
    }
  }
}

test "after a hasty answer, the replay goes on until the detail can be read" {
  replay = replay_of(deal_round(5, 5), 2, 295)
  expect replay.detail_name() == "green stripe"
  expect replay.clarities[..300].all(clarity => clarity < 2000)
  expect replay.clearest > 300 and replay.percent_clear(replay.clearest) >= 75
  expect replay.clarities.size == 700
}

test "a detail that no lull reaches at the end of a rough round is still readable" {
  (number, index) = each((117110, 4), (152030, 5), (411066, 5), (995920, 5))
  round = deal_round(number, index)
  for choice in 0..round.puzzle.lineup.choices.size {
    replay = replay_of(round, choice, 1799)
    expect replay.percent_clear(replay.clearest) >= 85
  }
}

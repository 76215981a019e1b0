import ../water/mirror
import ../water/ripples { Water }
import ./night { Answer, NightNumber, Round, RoundIndex, deal_round }
import ./puddle { column_of, pool_width, row_of }
import ./sign { Sign }
import ./traffic { seconds_of }

fn replay_of(round: Round, choice: Int, at: Tick) -> Replay {
  Replay(Outcome { round, answer: Answer { choice, at } })
}

test "the first of equal peaks is the clearest" {
  expect position_of_peak([3, 9, 1, 9]) == 1
  expect position_of_peak([5]) == 0 and position_of_peak([1, 2, 3]) == 2
}

test "the replay runs on to the next taxi, or to the last if there was no answer" {
  round = deal_round(1, 0)
  expect Solution(round).readable_at() == 693
  expect [0, 299, 300, 699, 700, 1799].map(at => replay_of(round, 3, Tick(at)).clarities.size)
    == [700, 700, 700, 700, 1200, 1800]
  expect [0, 299, 300].map(at => replay_of(deal_round(77, 0), 3, Tick(at)).clarities.size)
    == [300, 300, 700]
  expect Replay(Outcome { round, answer: none }).clarities.size == 1800
}

// The first sign of night 1 has a swirl and a diamond. The others have a heart, a crown or both.
test "the deciding detail is what the player got wrong" {
  round = deal_round(1, 0)
  expect round.puzzle.answer == 2
  expect replay_of(round, 1, 100).detail_name() == "violet diamond"
  expect replay_of(round, 3, 100).detail_name() == "pink swirl"
}

test "a wrong answer is shown the clue that ruled it out, and any other the last clue" {
  round = deal_round(77, 0)
  replays = [(2, 20), (2, 320), (0, 120)].map(((choice, at)) => replay_of(round, choice, Tick(at)))
  expect replays.map(replay => (replay.detail_name(), replay.rival, Int(replay.clearest)))
    == [("amber fin", 3, 282), ("amber fin", 3, 373), ("green stripe", 0, 266)]
  unanswered = Replay(Outcome { round: deal_round(77, 1), answer: none })
  expect (unanswered.detail_name(), unanswered.clearest) == ("violet crown", 1134)
}

test "a replay runs on until the sign is readable, even if the pick was ruled out sooner" {
  round = deal_round(77, 2)
  (right, wrong) = (replay_of(round, 2, 20), replay_of(round, 1, 20))
  expect (right.clarities.size, wrong.clarities.size) == (1200, 1200)
  expect (right.detail_name(), right.clearest) == ("cyan curl of steam", 1100)
}

test "whatever was picked, its deciding detail gets 85% clear before the last taxi" (
  number: NightNumber,
  index: RoundIndex,
  choice: u8,
) {
  replay = replay_of(deal_round(number, index), choice % 4, 1799)
  expect replay.percent_clear(replay.clearest) >= 85
}

// How far a painted tube is from its picture in still water.
fn painted_error(round: Round, tube: Tube, tick: Tick) -> Int {
  (sign, puddle) = (Sign { tubes: [tube] }, round.puzzle.lineup.puddle)
  still = mirror.paint(mirror.prepare(sign, puddle, Water { ..round.water, strength: 0 }), 0, true)
  rough = mirror.paint(mirror.prepare(sign, puddle, round.water), seconds_of(tick), true)
  tube.points.sum(point => {
    at = 4 * (row_of(point) * pool_width + column_of(point))
    [0, 1, 2].sum(channel => (Int(still[at + channel]) - rough[at + channel]).abs())
  })
}

// The painted error at a tube's clearest in 12 seconds, and the least at an instant that's under
// half as clear.
fn clearest_and_blurred(round: Round, tube: Tube) -> (Int, Int) {
  clarities = clarities_of(tube, round.water)[..1200]
  clearest = position_of_peak(clarities)
  blurred =
    List.filled_by(8, i => 150 * i).filter(tick => 2 * clarities[tick] < clarities[clearest])
  least = blurred.map(tick => painted_error(round, tube, tick)).min() else panic("it's rough at 0")
  (painted_error(round, tube, clearest), least)
}

test "the clearest instant looks clearer on the screen than any that's under half as clear" {
  set_time_limit(120s)
  round = deal_round(3, each(0, 3, 5))
  lacked = round.puzzle.hanging().tubes_not_in(round.puzzle.lineup.choices[0])
  for i, tube in lacked {
    (clearest, blurred) = clearest_and_blurred(round, tube)
    expect clearest < blurred

    // The first of them is twice as near. One that's only 90% clear at best needn't be.
    if i == 0 { expect 2 * clearest < blurred }
  }
}

test "after a hasty answer, the replay goes on until the detail can be read" {
  replay = replay_of(deal_round(5, 5), 2, 295)
  expect replay.detail_name() == "green stripe"
  expect replay.clarities[..300].all(clarity => clarity < 2000)
  expect replay.clearest > 300 and replay.percent_clear(replay.clearest) >= 75
  expect replay.solution.readable_at() == 707 and replay.clarities.size == 1200
}

test "a detail that no lull reaches at the end of a rough round still gets 85% clear" {
  (number, index) = each((117110, 4), (152030, 5), (411066, 5), (995920, 5))
  round = deal_round(number, index)
  for choice in 0..round.puzzle.lineup.choices.size {
    replay = replay_of(round, choice, 1799)
    expect replay.percent_clear(replay.clearest) >= 85
  }
}

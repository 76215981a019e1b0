// Deals every night that a link can name, and checks that each round can be won by sight.
// It takes a few minutes, so run it by hand when dealing, the designs or the water change:
//
//     stet build slow/every_night.stet && tmp/every_night
import parallel
import ../site/src/rules/clarity { clarity_at }
import ../site/src/rules/night { NightNumber, Round, deal_round, last_night, rounds_in_a_night }
import ../site/src/rules/sign { Tube }
import ../site/src/rules/traffic { last_splash }

// The water is calmest at the end, so that's where to look first.
fn ever_gets_clear(tube: Tube, round: Round) -> Bool {
  for tick in reverse 0..last_splash {
    if clarity_at(tube, round.water, tick) >= 8_500 { return true }
  }

  false
}

// The tubes of the hanging sign that some other choice lacks.
fn telling_tubes(round: Round) -> List<Tube> {
  choices = round.puzzle.lineup.choices
  round.puzzle.hanging().tubes.filter(tube => not choices.all(sign => sign.tubes.has(tube)))
}

// A round that can't be dealt panics, which ends the run.
fn faults_of(night: NightNumber) -> List<Text> {
  var faults = List<Text>()
  for index in 0..rounds_in_a_night {
    round = deal_round(night, index)
    for tube in telling_tubes(round) {
      name = round.design.name_of(tube) else panic("only details differ")
      if not ever_gets_clear(tube, round) {
        faults.push("Night {night}, sign {index + 1}: the {name} is never 85% clear.")
      }
    }
  }

  faults
}

fn main() -> u8 {
  faults = parallel.filled_by(last_night, i => faults_of(i + 1)).flat_map(found => found)
  for fault in faults { Console.print(fault) }
  Console.print("Dealt {last_night.with_commas()} nights, and found {faults.size} faults.")
  if faults.is_empty() { 0 } else { 1 }
}

// Weighs a knot, where it now stands, against what luck gained in the made-up series.
import ./hunt { Luck, gain }
import ./score { Score }
import ./study { Study }

// A knot isn't useful if luck did as well in this many series.
pub const lucky_count = 5

// With few rows, the coins often make the real series again, and rounding mustn't break that tie.
const tie = 1e-9

pub data Finding {
  // How many series' best gains match or beat the knot's.
  count: Int,
  streak: F64,
  // The withheld error that the knot has to get under for the count to be below `lucky_count`.
  level: F64,
}

fn weigh(score: Score, luck: Luck) -> Finding {
  to_match = gain(score.error_with, score.error_without) - tie
  to_beat = luck.gains.sorted()[luck.gains.size - lucky_count]
  Finding {
    count: luck.gains.count(best => best >= to_match),
    streak: luck.streak,
    level: score.error_without * (1.0 - to_beat),
  }
}

spec fn speaks_for(luck: Luck, score: Score, study: Study, shuffle: Int) -> Bool {
  luck.question.probe.id == score.knot.id and luck.question.matches(study, shuffle)
}

// What the results say of one of the study's knots. Any that are out of date are passed over.
pub fn finding_for(score: Score, study: Study, shuffle: Int, results: [Luck]) -> Finding? {
  claim (result is none) == every luck in results { not speaks_for(luck, score, study, shuffle) }
  claim if result is some(found) {
    any luck in results {
      speaks_for(luck, score, study, shuffle)
        and identical(found.streak, luck.streak)
        and found.count
          == luck.gains.count(best => best >= gain(score.error_with, score.error_without) - tie)
    }
  }

  for luck in results {
    if luck.question.probe.id == score.knot.id and luck.question.is_about(study, shuffle) {
      return weigh(score, luck)
    }
  }

  none
}

pub fn after_test(score: Score, finding: Finding?) -> Score {
  // The test changes no figure, and can only turn "Useful" into "Too close to call".
  claim identical(result, Score { ..score, verdict: result.verdict })
  claim result.verdict == score.verdict or (score.verdict == :useful and result.verdict == :unclear)
  claim (result.verdict == :useful)
    == (score.verdict == :useful and not (finding is some(tested) and tested.count >= 5))

  could_be_luck = finding is some(found) and found.count >= lucky_count
  if score.verdict == :useful and could_be_luck {
    Score { ..score, verdict: :unclear }
  } else {
    score
  }
}

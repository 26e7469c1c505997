import ../rules/model { Model }
import ../rules/round { cross_validate }
import ../rules/rounding { rounding_in }
import ../testing/samples { dealt, noisy_valley, with_far_off_x }

test "an error shows as 0 up to the amount of rounding, whatever its sign" {
  expect [-0.6, -0.5, 0.1, 0.5, 0.6].map(error => shown_error(error, 0.5))
    == [-0.6, 0.0, 0.0, 0.0, 0.6]
}

test "an exact line's withheld errors show as 0, though a far-off x makes them more than tiny" {
  rows = dealt(with_far_off_x(x => 2.0 * x + 1.0))
  round = cross_validate(rows, Model { shape: :cubic })
  expect shown_error(round.error(), rounding_in(rows)) > 0.0
  expect round_as_shown(rows, round).errors.all(error => error == 0.0)
}

test "real withheld errors show as they are" {
  rows = dealt(noisy_valley())
  round = cross_validate(rows, Model { shape: :cubic })
  expect round_as_shown(rows, round) == round
}

expect allowance_for(300.0, 2.0) == 3.0 and allowance_for(100.0, 2.0) == 2.0

import ./case { Estimate }
import ./helpers { between, monthly }

fn cost(kind: DeductionKind, amount: Estimate) -> Entry { Entry { ..monthly(amount), kind } }
fn medical_cap(cents: case.Natural) -> Caps { Map.of_pairs([(DeductionKind.medical, cents)]) }

test "the entries of a kind share twelve times its cap" {
  costs = [cost(:medical, between(3, 4)), cost(:medical, between(5, 7))]
  expect allowed(costs, medical_cap(11)) == Range { low: 96, high: 132 }
  expect allowed(costs, medical_cap(10)) == Range { low: 96, high: 120 }
  expect allowed(costs, medical_cap(7)) == Range { low: 84, high: 84 }
  expect allowed(costs, medical_cap(0)) == Range { low: 0, high: 0 }
}

test "a cap gives an unknown amount a top, and leaves other kinds alone" {
  unknown = cost(:medical, Estimate.unknown())
  expect allowed([unknown], medical_cap(10)) == Range { low: 0, high: 120 }
  expect allowed([unknown, cost(:child_support, between(20, 30))], medical_cap(10))
    == Range { low: 240, high: 480 }
  expect allowed([cost(:work_expenses, Estimate.unknown())], medical_cap(10)).high is none
  expect allowed([unknown], medical_cap(Int.max_value())).high == i128(Int.max_value()) * 12
}

import ./case { Estimate, Person }
import ./helpers { applicant, between, child, earning, monthly, partner }
import ./model

const office = Policy([1000, 1500, 2000])

test "income at the limit is eligible, and a cent more isn't" {
  expect verdict(applicant(earning(1000)), office) == :eligible
  expect verdict(applicant(earning(1001)), office) == :ineligible
  expect verdict(applicant([monthly(between(1000, 1001))]), office) == :undecided
}

// The claims round just as the code does, so they can't show this. NOTES.md has the rule.
test "rounding each irregular payment down can let in someone who's a few cents a year over" {
  payment = case.Entry { label: "tips", amount: Estimate.exactly(38_077), period: :once_in(8) }
  lump = case.Entry { ..payment, amount: Estimate.exactly(8 * 38_077) }
  expect verdict(applicant(List.filled(8, payment)), Policy([165_000])) == :eligible
  expect verdict(applicant([lump]), Policy([165_000])) == :ineligible
}

test "missing income is undecided, unless what's known is already too much" {
  missing: List<case.Entry> = [monthly(Estimate.unknown())]
  expect verdict(applicant(missing), office) == :undecided
  expect verdict(applicant([], [partner(missing)]), office) == :undecided
  expect verdict(applicant(earning(1500), [partner(missing)]), office) == :undecided
  expect verdict(applicant(earning(1501), [partner(missing)]), office) == :ineligible
}

test "nobody is turned away while a deduction could bring them under" {
  expect verdict(applicant(earning(1200), [], earning(200)), office) == :eligible
  expect verdict(applicant(earning(1200), [], [monthly(between(0, 199))]), office) == :ineligible
  expect verdict(applicant(earning(9000), [], [monthly(Estimate.unknown())]), office) == :undecided
}

test "the opposing party adds neither income nor a person" {
  theirs = each(earning(9000), [monthly(Estimate.unknown())])
  opponent = Person { ..partner(theirs), is_opposing_party: true }
  expect size_rows(applicant(earning(900), [opponent]), office)
    == size_rows(applicant(earning(900)), office)
}

test "an uncertain member's income goes with the larger limit" {
  unsure = between(100, 200)
  expect verdict(applicant(earning(900), [child(unsure, earning(600))]), office) == :eligible
  expect verdict(applicant(earning(1100), [child(unsure, earning(401))]), office) == :ineligible
  expect verdict(applicant(earning(1100), [child(unsure, earning(400))]), office) == :undecided
}

test "a size that's reached in two ways covers both" {
  unsure = between(100, 200)
  people = [child(unsure, earning(10)), child(unsure, earning(30))]
  expect size_rows(applicant([], people), office).map(each => (each.size, each.countable)) == [
    (1, Range { low: 0, high: 0 }),
    (2, Range { low: 120, high: 360 }),
    (3, Range { low: 480, high: 480 }),
  ]
}

test "the verdict is the one that trying every outcome gives" (drawn: model.Drawn) {
  expect verdict(drawn.case(), drawn.policy()) == model.verdict(drawn.case(), drawn.policy())
}

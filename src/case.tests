import ./helpers { between, child, partner }

test "shared custody counts from half of the year's nights" {
  expect child(Estimate.exactly(181)).membership() == :lives_elsewhere
  expect child(Estimate.exactly(182)).membership() == :member
  expect child(between(0, 181)).membership() == :lives_elsewhere
  expect child(between(181, 182)).membership() == :uncertain
  expect child(between(182, 365)).membership() == :member
  expect child(Estimate.unknown()).membership() == :uncertain
}

test "a roommate isn't a member, and nor is the opposing party" {
  expect partner([]).membership() == :member
  expect Person { ..partner([]), relationship: :dependent }.membership() == :member
  expect Person { ..partner([]), relationship: :other }.membership() == :not_family

  relationship = each(Relationship.all)
  expect Person { ..partner([]), relationship, is_opposing_party: true }.membership()
    == :opposing_party
}

import ./samples { at, day, sample_offer }

test "an audience takes all of its conditions" {
  audience = Audience { all_of: ["a", "b"], any_of: ["c", "d"], none_of: ["e"] }
  expect audience.includes(["d", "b", "a"]) and Audience {}.includes([])
  expect not audience.includes(["a", "c"]) and not audience.includes(["a", "b"])
  expect not audience.includes(["a", "b", "c", "e"])
}

test "an offer's status follows its dates until it's delivered or withdrawn" {
  offer = sample_offer("a", 5)
  expect [-1, 0, 9, 10].map(number => offer.status(day(number)))
    == [:scheduled, :running, :running, :fell_short]
  expect Offer { ..offer, delivered: 5 }.status(day(10)) == :delivered
  expect Offer { ..offer, stage: :withdrawn }.status(day(1)) == :withdrawn
  expect Offer { ..offer, stage: :reinstatable(at(0, 9)) }.status(day(10)) == :withdrawn
}

test "a withdrawal can be undone for exactly 24 hours, and not after the last day" {
  early = Offer { ..sample_offer("a", 5), stage: :reinstatable(at(0, 9)) }
  expect early.is_in_time_to_reinstate(at(1, 9)) and early.is_in_time_to_reinstate(at(0, 8))
  expect not early.is_in_time_to_reinstate(at(1, 9) + 1ms)

  late = Offer { ..early, stage: :reinstatable(at(9, 23)) }
  expect late.is_in_time_to_reinstate(at(10, 0) - 1ms)
  expect not late.is_in_time_to_reinstate(at(10, 0))
}

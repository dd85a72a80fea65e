import ./samples { day, sample_offer }

test "an audience takes all of its conditions" {
  audience = Audience { all_of: ["a", "b"], any_of: ["c", "d"], none_of: ["e"] }
  expect audience.includes(["d", "b", "a"]) and Audience {}.includes([])
  expect not audience.includes(["a", "c"]) and not audience.includes(["a", "b"])
  expect not audience.includes(["a", "b", "c", "e"])
}

test "an offer's status follows its dates until it's delivered or withdrawn" {
  offer = sample_offer("a", 5)
  expect [-1, 0, 9, 10].map(number => offer.status(day(number)))
    == [:scheduled, :running, :running, :fell_short]
  expect Offer { ..offer, delivered: 5 }.status(day(10)) == :delivered
  expect Offer { ..offer, stage: :withdrawn }.status(day(1)) == :withdrawn
}

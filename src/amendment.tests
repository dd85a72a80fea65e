import ./samples { day, loan }

// Returns the code that an offer for days 2 to 9 gets on this day, or "" if the dates are taken.
fn answer_on(today: Int, starts: Int, ends: Int) -> Text {
  offer = Offer { id: "a", terms: loan(5, 2, 9) }
  changes = Changes { starts: day(starts), ends: day(ends) }
  _ = changes.applied_to(offer, day(today)) catch e { return e.client_code() }
  ""
}

test "an offer's first day can move until it comes, and its last day until it's over" {
  for (today, starts, ends) in [(1, 1, 1), (1, 181, 181), (2, 2, 2), (9, 2, 9), (9, 2, 189)] {
    expect answer_on(today, starts, ends) == ""
  }

  for (today, starts, ends) in [
    (1, 0, 9),
    (1, 5, 4),
    (1, 2, 182),
    (2, 3, 9),
    (5, 5, 9),
    (5, 2, 4),
  ] {
    expect answer_on(today, starts, ends) == "bad_dates"
  }

  expect answer_on(10, 2, 20) == "ended"
}

test "an audience is replaced whole" {
  offer = Offer { id: "a", terms: loan(5, 0, 9, ["savers"]) }
  audience = Audience { none_of: ["students"] }
  expect Changes { audience }.applied_to(offer, day(0)) == Terms { ..offer.terms, audience }
}

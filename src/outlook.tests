import ./samples { at, forecast_of, loan_for, reader_with }
import ./small_worlds { World }

// Each of these has a student and a saver, who open 100 pages each in the offers' ten days.
fn shortfalls(offers: [Offer]) -> Text {
  var readers = List.filled(2, reader_with([(-1, 100)]))
  readers[0].segments = ["students"]
  readers[1].segments = ["savers"]
  found = outlooks(forecast_of(readers, offers, at(0, 0)), offers, at(0, 0))
  found
    .map(outlook => {
      shortfall = outlook.shortfall else return "none"
      "{shortfall.showings}({shortfall.rivals.join(",")})"
    })
    .join(" ")
}

fn loan(id: Str, segment: Str, showings: Int) -> Offer {
  Offer { id, terms: loan_for([segment], showings) }
}

test "offers share a shortfall only with those that need the same pages" {
  students = [loan("a", "students", 90), loan("b", "students", 30)]
  expect shortfalls(students + [loan("c", "savers", 100)]) == "15(b) 5(a) none"
  expect shortfalls(students + [loan("c", "savers", 100), loan("d", "savers", 100)])
    == "15(b) 5(a) 50(d) 50(c)"
}

test "what's out of an offer's own reach isn't put down to its rivals" {
  var limited = loan("a", "students", 1_000)
  limited.terms.max_per_reader = 10
  expect shortfalls([limited, loan("b", "students", 90)]) == "990() none"
  expect shortfalls([limited, loan("b", "students", 100)]) == "991(b) 10(a)"
  expect shortfalls([loan("a", "nobody", 7)]) == "7()"
}

test "there's a warning just when no way of filling the pages keeps every promise" (world: World) {
  offers = world.real_offers()
  found = outlooks(forecast_of(world.real_readers(), offers, at(0, 0)), offers, at(0, 0))
  can_keep_all =
    world.outcomes().any(counts => [0, 1, 2].all(i => counts[i] >= world.offers[i].showings))
  expect found.all(outlook => outlook.shortfall is none) == can_keep_all
}

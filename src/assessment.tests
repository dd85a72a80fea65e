import server/private_rows { Private }
import ./access
import ./samples { at, day, loan_for, reader_with }

fn put_offer(edit state: State, offer: Offer) {
  state.offers.put(("north", offer.id), Private("north", offer))
}

// A reader who has seen offer "a" three times, and will open 20 pages in its ten days. Its rival
// "b" owes 6.
fn sample_state() -> State {
  var state = State {}, reader = reader_with([(-6, 10)])
  offer = Offer { id: "a", terms: loan_for([], 10), delivered: 3 }
  for _ in 0..3 { reader.count_showing(offer, day(0)) }
  state.readers.put(("north", "ann"), Private("north", reader))
  put_offer(edit state, offer)
  put_offer(edit state, Offer { id: "b", terms: loan_for([], 6) })
  state
}

fn only_room_for(terms: Terms, amends: Text?) -> Size? {
  assess(sample_state(), access.viewer_for_review("north"), terms, at(0, 12), amends).only_room_for
}

test "an amended offer's old promise is set aside, and its room includes what's delivered" {
  expect only_room_for(loan_for([], 100), none) == 7
  expect only_room_for(loan_for([], 18), "a") == 17 and only_room_for(loan_for([], 17), "a") is none
}

test "a reader's showings so far count against an amended offer's limits" {
  terms = Terms { ..loan_for([], 100), max_per_reader: each(2, 5) }
  expect (only_room_for(terms, "a") else 0) == max(terms.max_per_reader, 3)
}

test "an assessment is out of date once another offer's terms change, but not its count" {
  var state = sample_state()
  (viewer, terms) = (access.viewer_for_review("north"), loan_for([], 17))
  made = assess(state, viewer, terms, at(0, 12), amends: "a")
  put_offer(edit state, Offer { id: "b", terms: loan_for([], 6), delivered: 1 })
  expect if_current(made, state, viewer, terms, day(0), amends: "a") is not none
  expect if_current(made, state, viewer, terms, day(0), amends: each(none, some("b"))) is none

  put_offer(edit state, Offer { id: "b", terms: loan_for([], 7), delivered: 1 })
  expect if_current(made, state, viewer, terms, day(0), amends: "a") is none
}

import ./samples { at, day, loan_for, reader_with }
import ./states { north, only_room_for, put_offer, state_with }

// A reader who has seen offer "a" three times, and will open 20 pages in its ten days. Its rival
// "b" owes 6.
fn sample_state() -> State {
  var reader = reader_with([(-6, 10)])
  offer = Offer { id: "a", terms: loan_for([], 10), delivered: 3 }
  for _ in 0..3 { reader.count_showing(offer, day(0)) }
  state_with([reader], [offer, Offer { id: "b", terms: loan_for([], 6) }])
}

test "an amended offer's old promise is set aside, and its room includes what's delivered" {
  (state, now) = (sample_state(), at(0, 12))
  expect only_room_for(state, loan_for([], 100), now) == 7
  expect only_room_for(state, loan_for([], 18), now, "a") == 17
  expect only_room_for(state, loan_for([], 17), now, "a") is none
}

test "a reader's showings so far count against an amended offer's limits" {
  terms = Terms { ..loan_for([], 100), max_per_reader: each(2, 5) }
  room = only_room_for(sample_state(), terms, at(0, 12), "a")
  expect (room else 0) == max(terms.max_per_reader, 3)
}

test "an assessment is out of date once another offer's terms change, but not its count" {
  var state = sample_state()
  (viewer, terms) = (north(), loan_for([], 17))
  made = assess(state, viewer, terms, at(0, 12), existing_id: "a")
  put_offer(edit state, Offer { id: "b", terms: loan_for([], 6), delivered: 1 })
  expect if_current(made, state, viewer, terms, day(0), existing_id: "a") is not none
  expect if_current(made, state, viewer, terms, day(0), existing_id: each(none, some("b"))) is none

  put_offer(edit state, Offer { id: "b", terms: loan_for([], 7), delivered: 1 })
  expect if_current(made, state, viewer, terms, day(0), existing_id: "a") is none
}

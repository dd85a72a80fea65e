// Helpers for the tests that fill a State by hand. Its brand is always "north".
import server/private_rows { Private }
import ./access { Viewer }
import ./assessment { assess }
import ./offer { Offer, Terms }
import ./reader { Reader }
import ./state { State }

pub fn north() -> Viewer { access.viewer_for_review("north") }

pub fn put_reader(edit state: State, id: Str, reader: Reader) {
  state.readers.put(("north", id), Private("north", reader))
}

pub fn put_offer(edit state: State, offer: Offer) {
  state.offers.put(("north", offer.id), Private("north", offer))
}

pub fn state_with(readers: [Reader], offers: [Offer]) -> State {
  var state = State {}
  for number, reader in readers { put_reader(edit state, "{number}", reader) }
  for offer in offers { put_offer(edit state, offer) }
  state
}

// It's none if the terms fit, as a new offer, an amendment or a reinstatement.
pub fn only_room_for(state: State, terms: Terms, now: Moment, existing_id: Text? = none) -> Size? {
  assess(state, north(), terms, now, existing_id).only_room_for
}

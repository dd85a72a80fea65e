// Who may do what. A request's brand comes from its key alone, and never from its path or body.
part proofs/access

import error
import time { Date }
import server/http
import server/private_rows { Private }
import server/saved_state { Tx }
import ./offer { Offer }
import ./reader { Reader }
import ./state { Post, Role, State }

// Who is asking. The field is private, so that handlers can read rows only through this module.
pub check Viewer { rows: private_rows.Reader }

// Fails unless the caller's key has one of these roles.
pub fn viewer_for(state: State, caller: http.SignedIn<Text>, roles: [Role]) -> Viewer {
  claim if succeeds {
    state.keys.row(caller.id) is some(key)
      and key.brand == result.rows.owner
      and roles.has(key.role)
  }

  key = state.keys.get(caller.id) else fail error.forbidden(code: "not_allowed")
  if not roles.has(key.role) { fail error.forbidden(code: "not_allowed") }
  Viewer { rows: private_rows.read_as(key.brand) }
}

// The same inside a change, where the store's rules know the caller only as `tx.user_id`.
pub fn writer_for(state: State, tx: Tx, role: Role) -> Viewer {
  claim if succeeds {
    state.keys.row(tx.user_id) is some(key) and key.brand == result.rows.owner and key.role == role
  }

  key = state.keys.get(tx.user_id) else fail error.forbidden(code: "not_allowed")
  if key.role != role { fail error.forbidden(code: "not_allowed") }
  Viewer { rows: private_rows.read_as(key.brand) }
}

// A review has no caller. package.stet lets only reviews.stet call this.
pub fn viewer_for_review(brand: Str) -> Viewer { Viewer { rows: private_rows.read_as(brand) } }

pub fn Viewer.brand(self) -> Str { @rows.owner }

// The key of one of the brand's rows.
pub fn Viewer.key(self, id: Str) -> (Text, Text) { (@brand(), id) }

// Wraps a row to be saved under one of those keys.
pub fn Viewer.own<T>(self, take row: T) -> Private<T> { Private(@brand(), row) }

// Looks inside a row that was found under the viewer's brand.
pub fn Viewer.open<T>(self, row: Private<T>) -> read T {
  claim row.owner == @rows.owner

  row.read(@rows) else panic("a row is owned by the brand in its key")
}

// The brand's rows, as claims name them. A reader who isn't there has no visit and no showings.
pub spec fn Viewer.stored_reader(self, state: State, id: Str) -> Reader {
  state.readers.row((@rows.owner, id))?.read(@rows) else Reader.new()
}

pub spec fn Viewer.stored_offer(self, state: State, id: Str) -> Offer? {
  state.offers.row((@rows.owner, id))?.read(@rows)
}

pub spec fn Viewer.open_keys(self, state: State) -> [(Text, Text)] {
  state.offers.rows_with(it => it.open_in_brand, @rows.owner).keys()
}

// Fails with 404 unless the brand has such a reader.
pub fn Viewer.reader(self, state: State, id: Str) -> Reader {
  claim if succeeds { identical(result, @stored_reader(state, id)) }

  row = error.found(state.readers.get(@key(id)))
  @open(row)
}

// Fails with 404 unless the brand has such an offer.
pub fn Viewer.offer(self, state: State, id: Str) -> Offer {
  claim if succeeds {
    identical(@stored_offer(state, id), some(result)) and result.id == id
  }

  row = error.found(state.offers.get(@key(id)))
  offer = @open(row)
  if offer.id != id { panic("an offer is saved under its id") }
  offer
}

pub fn Viewer.is_closed_for_good(self, state: State, offer_id: Str) -> Bool {
  row = state.offers.get(@key(offer_id)) else panic("an offer is never removed")
  @open(row).stage is :withdrawn | :ended
}

// Adds or replaces one of the brand's offers.
pub fn Viewer.put_offer(self, edit state: State, offer: Offer) {
  claim identical(@stored_offer(state, offer.id), some(offer))
  claim every brand: Text {
    every id: Text {
      identical(state.offers.row((brand, id)), (old state).offers.row((brand, id)))
        or (brand == @brand() and id == offer.id)
    }
  }

  claim every day: Date {
    if (old state).was_found_to_fit(@brand(), offer.id, false, offer.terms, day) {
      state.was_found_to_fit(@brand(), offer.id, false, offer.terms, day)
    }
  }

  state.offers.put(@key(offer.id), @own(offer))
}

pub fn Viewer.promoted_post(self, state: State, offer_id: Str) -> Post {
  row = state.promoted_posts.get(@key(offer_id)) else panic("an offer is saved with its post")
  @open(row)
}

// Oldest first.
pub fn Viewer.open_offers(self, state: State) -> List<Offer> {
  claim every offer in result {
    offer.stage is :open and @stored_offer(state, offer.id) == offer
  }

  claim every key in @open_keys(state) {
    any offer in result { offer.id == key.1 }
  }

  claim every id: Text {
    if @stored_offer(state, id) is some(offer) and offer.stage is :open {
      offer.id == id and result.has(offer)
    }
  }

  rows = state.offers.all_with_key(it => it.open_in_brand, @brand()).to_list()
  var offers = List<Offer>()
  for done, (key, row) in rows {
    invariant offers.size == done
    invariant every i in 0..done {
      rows[i].1.read(@rows) == offers[i] and rows[i].0.1 == offers[i].id
    }

    offer = @open(row)
    if offer.id != key.1 { panic("an offer is saved under its id") }
    offers.push(offer)
  }

  prove every id: Text {
    if @stored_offer(state, id) is some(offer) and offer.stage is :open {
      any each in rows { each.0 == (@rows.owner, id) }
    }
  }

  offers
}

pub fn Viewer.reinstatable_ids(self, state: State) -> List<Text> {
  state.offers.all_with_key(it => it.reinstatable_in_brand, @brand()).keys().map(key => copy key.1)
}

pub fn Viewer.each_reader(self, state: State, visit: fn(Reader)) {
  for row in state.readers.all().under(@brand()) { row.read(stored => visit(@open(stored))) }
}

// Assesses an offer's terms against a brand's own rows. Only this module can make an Assessment,
// and `State.rules` gives no offer room without one.
import time { Date }
import ./access { Viewer }
import ./admission
import ./forecast { forecast }
import ./offer { Offer, Terms }
import ./state { State }

pub data Promise { id: Text, terms: Terms }

// Whether the terms fitted on this day, beside these other promises. `existing_id` is that of the
// offer that's amended or reinstated, or none for a new one. `only_room_for` is none if they did,
// and otherwise includes what that offer has delivered.
pub type Assessment {
  pub readonly brand: Text,
  pub readonly existing_id: Text?,
  pub readonly terms: Terms,
  pub readonly day: Date,
  pub readonly beside: List<Promise>,
  pub readonly only_room_for: Size?,
}

pub fn Assessment.passed(self, brand: Str, existing_id: Text?, terms: Terms, day: Date) -> Bool {
  @only_room_for is none
    and @brand == brand
    and @existing_id == existing_id
    and @terms == terms
    and @day == day
}

// An offer that's amended or reinstated is judged like a new one, for what it would still owe. It
// keeps its id, so that each reader's showings count against the new limits.
pub fn assess(
  state: State,
  viewer: Viewer,
  terms: Terms,
  now: Moment,
  existing_id: Text? = none,
) -> Assessment {
  claim if succeeds {
    result.brand == viewer.brand()
      and result.existing_id == existing_id
      and result.terms == terms
      and result.day == time.date(now)
  }

  // It passes the terms only if admission did, for all that's undelivered of them, beside just
  // those others as they're stored.
  spec delivered = if existing_id is some(id) {
    viewer.stored_offer(state, id)?.delivered
  } else {
    some(0)
  }

  claim if succeeds and result.only_room_for is none {
    any admission.decide(_, offers) returned :fits(_) {
      offers.size == result.beside.size + 1
        and offers.last()?.id == (existing_id else "")
        and offers.last()?.terms == terms
        and offers.last()?.delivered == delivered
        and every position, other in result.beside {
          offers[position].id == other.id
            and offers[position].terms == other.terms
            and viewer.stored_offer(state, other.id) == offers[position]
        }
    }
  }

  // Admission is given the forecast that was made just now for those offers.
  claim before admission.decide(given, offers) {
    last forecast(_, wanting, at, _) returned made
      and identical(made, given)
      and wanting == offers
      and at == now
  }

  proposed = if existing_id is some(id) {
    Offer { id, terms, delivered: viewer.offer(state, id).delivered }
  } else {
    Offer { id: "", terms }
  }

  others = other_than(existing_id, viewer.open_offers(state))
  offers = others + [proposed]
  expected = forecast(visit => viewer.each_reader(state, visit), offers, now)
  only_room_for: Size? = match admission.decide(expected, offers) {
    :fits(_) => none
    :only_room_for(showings) => proposed.delivered + showings
  }

  beside = promises_of(others)
  Assessment {
    brand: viewer.brand(),
    existing_id,
    terms,
    day: time.date(now),
    beside,
    only_room_for,
  }
}

fn other_than(id: Text?, offers: [Offer]) -> List<Offer> { offers.filter(offer => offer.id != id) }

fn promises_of(offers: [Offer]) -> List<Promise> {
  offers.map(offer => Promise { id: offer.id, terms: offer.terms })
}

// Returns the assessment if it's of these terms, and the day and the brand's other promises are as
// they were. Counts aren't compared, since a busy brand's change all the time.
pub fn if_current(
  assessment: Assessment?,
  state: State,
  viewer: Viewer,
  terms: Terms,
  today: Date,
  existing_id: Text? = none,
) -> Assessment? {
  claim if result is some(made) {
    made.brand == viewer.brand()
      and made.existing_id == existing_id
      and made.terms == terms
      and made.day == today
      and every key in viewer.open_keys(state) {
        key.1 == existing_id
          or (viewer.stored_offer(state, key.1) is some(other)
            and made.beside.any(promise => promise.id == key.1 and promise.terms == other.terms))
      }
  }

  made = try assessment
  is_of_these =
    made.brand == viewer.brand() and made.existing_id == existing_id and made.terms == terms
  beside = promises_of(other_than(existing_id, viewer.open_offers(state)))
  if is_of_these and made.day == today and made.beside == beside { made } else { none }
}

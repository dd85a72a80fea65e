// Assesses an offer against a brand's own rows. Only this module can make an Assessment, and
// `State.rules` takes no new offer without one.
import time { Date }
import ./access { Viewer }
import ./admission
import ./forecast { forecast }
import ./offer { Offer, Terms }
import ./state { State }

// Whether an offer fitted on this day, beside these others. `only_room_for` is none if it did.
pub type Assessment {
  pub readonly brand: Text,
  pub readonly terms: Terms,
  pub readonly day: Date,
  pub readonly beside: List<Text>,
  pub readonly only_room_for: Size?,
}

pub fn assess(state: State, viewer: Viewer, terms: Terms, now: Moment) -> Assessment {
  claim result.brand == viewer.brand() and result.terms == terms and result.day == time.date(now)

  // It passes an offer only if admission did, for all of its showings, beside just those others as
  // they're stored.
  claim if result.only_room_for is none {
    any admission.decide(_, offers) returned :fits(_) {
      offers.size == result.beside.size + 1
        and offers.last()?.terms == terms
        and offers.last()?.delivered == 0
        and every position, id in result.beside {
          offers[position].id == id and viewer.stored_offer(state, id) == offers[position]
        }
    }
  }

  // Admission is given the forecast that was made just now for those offers.
  claim before admission.decide(given, offers) {
    last forecast(_, wanting, at, _) returned made
      and identical(made, given)
      and wanting == offers
      and at == now
  }

  open = viewer.open_offers(state)
  offers = open + [Offer { id: "", terms }]
  expected = forecast(visit => viewer.each_reader(state, visit), offers, now)
  only_room_for: Size? = match admission.decide(expected, offers) {
    :fits(_) => none
    :only_room_for(showings) => showings
  }

  beside = open.map(offer => copy offer.id)
  Assessment { brand: viewer.brand(), terms, day: time.date(now), beside, only_room_for }
}

// Spreads each offer's showings over its days, and says which offers need a place most.
import time { Date }
import ./offer { Offer, Terms }

// How many showings an even pace has reached once this many of the offer's days are over.
fn due_after(terms: Terms, days_over: Int) -> Size {
  days = time.days_between(terms.starts, terms.ends) + 1
  if days_over <= 0 { return 0 }
  if days_over >= days { return terms.showings }
  (terms.showings * days_over).ceil_div(days)
}

// An offer rests for the day once it has delivered this many in all.
pub fn target(offer: Offer, today: Date) -> Size {
  // Pacing never overshoots a promise, or holds any of it back on its last day.
  claim result <= offer.terms.showings
  claim if time.days_between(offer.terms.ends, today) >= 0 { result == offer.terms.showings }

  due_after(offer.terms, time.days_between(offer.terms.starts, today) + 1)
}

// What earlier days left undelivered, in billionths of the promise.
fn lag(offer: Offer, today: Date) -> Size {
  due = due_after(offer.terms, time.days_between(offer.terms.starts, today))
  max(due - offer.delivered, 0) * 1_000_000_000 / offer.terms.showings
}

// The offers that want a place today, with the furthest behind first.
pub fn ranked(open: [Offer], today: Date) -> List<Offer> {
  claim every offer in result { open.has(offer) and offer.delivered < offer.terms.showings }

  wanting = open.filter(offer => offer.delivered < target(offer, today))
  wanting.sorted_by(offer => -lag(offer, today))
}

// Spreads each offer's showings over its days, and says which offers need a place most.
import time { Date }
import ./offer { Offer, Terms }

// How many showings an even pace has reached once this many of the offer's days are over.
fn due_after(terms: Terms, days_over: Int) -> Size {
  days = time.days_between(terms.starts, terms.ends) + 1
  if days_over <= 0 { return 0 }
  if days_over >= days { return terms.showings }
  (terms.showings * days_over).ceil_div(days)
}

fn due_by_tonight(terms: Terms, today: Date) -> Size {
  due_after(terms, time.days_between(terms.starts, today) + 1)
}

// An offer rests for the day once it has delivered this many in all. That's an even pace, unless
// the latest review found that the later days won't be enough.
pub fn target(offer: Offer, today: Date) -> Size {
  // Pacing never overshoots a promise, or holds any of it back on its last day.
  claim result <= offer.terms.showings
  claim if time.days_between(offer.terms.ends, today) >= 0 { result == offer.terms.showings }

  max(due_by_tonight(offer.terms, today), offer.outlook?.needed_by_tonight else 0)
}

// What earlier days left undelivered, in billionths of the promise.
fn lag(offer: Offer, today: Date) -> Size {
  due = due_after(offer.terms, time.days_between(offer.terms.starts, today))
  max(due - offer.delivered, 0) * 1_000_000_000 / offer.terms.showings
}

// The offers that want a place today, with the furthest behind first. Of those that aren't behind,
// the ones that an even pace calls for come before those that are running ahead, and then the one
// with the fewest chances to spare.
pub fn ranked(open: [Offer], today: Date) -> List<Offer> {
  claim every offer in result { open.has(offer) and offer.delivered < offer.terms.showings }
  claim every offer in open { offer.delivered >= target(offer, today) or result.has(offer) }

  wanting = open.filter(offer => offer.delivered < target(offer, today))
  wanting.sorted_by(offer => {
    is_ahead = offer.delivered >= due_by_tonight(offer.terms, today)
    (-lag(offer, today), is_ahead, -(offer.outlook?.pressure else 0))
  })
}

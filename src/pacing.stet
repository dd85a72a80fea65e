// Spreads each offer's showings over its days, and says which offers need a place most.
import time { Date }
import ./amendment { amend }
import ./offer { Offer, PaceStart, Terms }

// How many showings an even pace has reached, so many days after the start of today. It spreads the
// whole promise over the offer's days, or what an amendment left owed over the days that it left.
fn due_after(offer: Offer, today: Date, more_days: Size) -> Size {
  start = offer.paced_from else PaceStart { day: offer.terms.starts, delivered: 0 }
  days = time.days_between(start.day, offer.terms.ends) + 1
  days_over = time.days_between(start.day, today) + more_days
  if days_over >= days { return offer.terms.showings }
  if days_over <= 0 { return start.delivered }
  start.delivered + ((offer.terms.showings - start.delivered) * days_over).ceil_div(days)
}

fn due_by_tonight(offer: Offer, today: Date) -> Size { due_after(offer, today, 1) }

// An offer rests for the day once it has delivered this many in all. That's an even pace, unless
// the latest review found that the later days won't be enough.
pub fn target(offer: Offer, today: Date) -> Size {
  // Pacing never overshoots a promise, or holds any of it back on its last day.
  claim result <= offer.terms.showings
  claim if time.days_between(offer.terms.ends, today) >= 0 { result == offer.terms.showings }

  max(due_by_tonight(offer, today), offer.outlook?.needed_by_tonight else 0)
}

// On the day that it's amended, a running offer is due a day's share of what it still owes, rounded
// up. So it neither goes dark nor floods the feed, until a review says that it has to hurry.
pub proof fn amended_pace_is_even(was: Offer, terms: Terms, today: Date) {
  require was.delivered <= terms.showings, terms.runs_on(today)

  spec days_left = time.days_between(today, terms.ends) + 1
  spec share = target(amend(was, terms, today), today) - was.delivered
  claim (share - 1) * days_left < terms.showings - was.delivered <= share * days_left
}

// What earlier days left undelivered, in billionths of the promise.
fn lag(offer: Offer, today: Date) -> Size {
  due = due_after(offer, today, 0)
  max(due - offer.delivered, 0) * 1_000_000_000 / offer.terms.showings
}

// What's undelivered of all that's due by tonight, in billionths of that. Pressing offers count
// today too, since one that has only today is never behind until it's too late.
fn lag_tonight(offer: Offer, today: Date) -> Size {
  due = due_by_tonight(offer, today)
  if offer.delivered >= due { 0 } else { (due - offer.delivered) * 1_000_000_000 / due }
}

// The offers that want a place today.
pub fn wanting(open: [Offer], today: Date) -> List<Offer> {
  claim every offer in result { open.has(offer) and offer.delivered < offer.terms.showings }
  claim every offer in open { offer.delivered >= target(offer, today) or result.has(offer) }

  open.filter(offer => offer.delivered < target(offer, today))
}

// The ranks in which offers get a place. The first two are called pressing.
type Need =
  // The later days can't give it this showing, and the forecast has pages for it today.
  | urgent
  // It isn't urgent, but it's on its last day, or is short and has no more pages forecast today. So
  // it takes the readers who come late, or weren't expected.
  | cannot_wait
  // It's at risk, and has just had its urgent showings. So it may be short, or have had the wrong
  // readers for its limits.
  | still_at_risk
  // The later days would do, but only if they brought nearly all that's forecast.
  | at_risk
  | can_wait

fn need_of(offer: Offer, today: Date) -> Need {
  if offer.delivered < (offer.outlook?.urgent_until else 0) { return :urgent }
  if today >= offer.terms.ends { return :cannot_wait }

  outlook = offer.outlook else return :can_wait
  if offer.delivered < outlook.cannot_wait_until { return :cannot_wait }
  if offer.delivered >= outlook.needed_by_tonight { return :can_wait }
  if outlook.urgent_until > 0 { :still_at_risk } else { :at_risk }
}

fn chances_if_urgent(offer: Offer, today: Date) -> Size? {
  if need_of(offer, today) is :urgent { offer.outlook?.chances_today } else { none }
}

// How many of today's chances an urgent offer can pass up, and still be served by other readers.
// This rises as it's shown, so offers that are as hard pressed take turns.
//
// `narrowest` is the fewest chances of any urgent offer that wants this page. An offer that's short
// has none to spare while it needs some of those, or small rivals would bear all of a shortfall.
fn chances_to_spare(offer: Offer, narrowest: Size, today: Date) -> Int {
  outlook = offer.outlook else return 0
  if need_of(offer, today) is not :urgent { return 0 }

  spare = outlook.chances_today - (outlook.urgent_until - offer.delivered)
  if outlook.shortfall is not none and spare < narrowest { 0 } else { spare }
}

// How pressing the offer's showing of this number is. It's 2 if the latest review found it urgent,
// and otherwise 1 if there's no later day, or the review found that those can't make it up.
pub spec fn haste(offer: Offer, showing: Int, today: Date) -> Int {
  if showing <= (offer.outlook?.urgent_until else 0) {
    2
  } else if offer.terms.ends <= today or showing <= (offer.outlook?.cannot_wait_until else 0) {
    1
  } else {
    0
  }
}

pub spec fn pressing_come_first(offers: [Offer], today: Date) -> Bool {
  every later, offer in offers {
    every i in 0..later {
      haste(offers[i], offers[i].delivered + 1, today) >= haste(offer, offer.delivered + 1, today)
    }
  }
}

// Orders the offers that want one page. They go by their `Need`, and then the furthest behind goes
// first. Of those that aren't behind, the ones that an even pace calls for come before those that
// are running ahead, and then the one under the most pressure.
pub fn ranked(candidates: [Offer], today: Date) -> List<Offer> {
  claim every offer in result { candidates.has(offer) }
  claim every offer in candidates { result.has(offer) }
  claim pressing_come_first(result, today)

  narrowest = candidates.filter_map(offer => chances_if_urgent(offer, today)).min() else 0
  candidates.sorted_by(offer => {
    need = need_of(offer, today)
    behind = if need is :urgent | :cannot_wait {
      lag_tonight(offer, today)
    } else {
      lag(offer, today)
    }

    is_ahead = offer.delivered >= due_by_tonight(offer, today)
    (
      Int(need),
      chances_to_spare(offer, narrowest, today),
      -behind,
      is_ahead,
      -(offer.outlook?.pressure else 0),
    )
  })
}

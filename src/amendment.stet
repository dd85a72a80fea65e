// Changes to the terms of an offer that's still open.
import json { Json }
import time { Date }
import ./offer { Offer, PaceStart, Terms }

// An entry in an offer's record. `by` is the label of the manager's key, which may be revoked
// later.
pub data Amendment is Json { at: Moment, by: Text, delivered: Size, before: Terms, after: Terms }

// The offer on its new terms. Its outlook was for the old ones, so it has none until a review.
pub fn amend(offer: Offer, terms: Terms, today: Date) -> Offer {
  require offer.delivered <= terms.showings
  claim result.id == offer.id and result.delivered == offer.delivered
  claim result.terms == terms and result.stage == offer.stage and result.outlook is none

  paced_from = PaceStart { day: max(today, terms.starts), delivered: offer.delivered }
  Offer { ..offer, terms, paced_from, outlook: none }
}

// The refusals that several of the routes for offers make.
import error
import time { Date }
import ./offer { Offer, max_days_ahead }

pub fn has_ended() -> error.Error { error.conflict("it has ended", code: "ended") }

pub fn bad_dates(why: error.Sentence) -> error.Error { error.bad_request(why, code: "bad_dates") }

pub fn check_start(starts: Date, today: Date) {
  if starts < today { fail bad_dates("starts is in the past") }
}

pub fn check_end(ends: Date, today: Date) {
  if time.days_between(today, ends) > max_days_ahead {
    fail bad_dates("ends is more than 180 days away")
  }
}

// This bounds the work of a forecast.
const max_open_offers = 60

// Fails unless the brand may have one more open offer.
pub fn check_quota(open_offers: [Offer]) {
  if open_offers.size >= max_open_offers {
    fail error.conflict("the brand has too many open offers", code: "over_quota")
  }
}

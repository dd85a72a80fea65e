// Finds the amendments that would make an offer's promise fit.
import json { Json }
import time { Date }
import ./access { Viewer }
import ./assessment { assess }
import ./offer { Offer, Showings, Terms, max_days_ahead, max_showings }
import ./state { State }

// The largest promise that fits on the offer's other terms, and the earliest last day by which its
// own does.
pub data Remedies { showings: Showings?, ends: Date? }
pub Remedies is Json { writes_null = true }

// Each day that's tried has an assessment of its own, just as an amendment would. One forecast for
// all of them would be quicker, but would sample other readers, and its day might be refused.
pub fn remedies(state: State, viewer: Viewer, offer: Offer, now: Moment) -> Remedies {
  largest = Terms { ..offer.terms, showings: max_showings }
  room = assess(state, viewer, largest, now, amends: offer.id).only_room_for else max_showings
  showings = Showings.of(room)
  if room >= offer.terms.showings { return Remedies { showings, ends: offer.terms.ends } }

  last_day = time.date(now).plus_days(max_days_ahead) else panic("the clock is in the calendar")
  ends = first_fit(offer.terms.ends.through(last_day), day => {
    extended = Terms { ..offer.terms, ends: day }
    assess(state, viewer, extended, now, amends: offer.id).only_room_for is none
  })

  Remedies { showings, ends }
}

// Returns one of the days that fits, given that the first doesn't. It's the earliest, if each day
// after one that fits does too.
//
// The steps double, and only then halve. Starting from the last day would take fewer, but a longer
// forecast samples fewer readers, and can have less room than a short one.
fn first_fit<E>(days: [Date], fits: fn(Date) -> Bool fails E) -> Date? {
  var refused = 0
  while refused < days.size - 1 {
    tried = min(2 * refused + 1, days.size - 1)
    if fits(days[tried]) {
      left = days[refused + 1..=tried]
      return left[(left.size - 1).partition_point(i => not fits(left[i]))]
    }

    refused = tried
  }

  none
}

// Finds the amendments that would make an offer's promise fit.
import json { Json }
import time { Date }
import ./access { Viewer }
import ./assessment { assess }
import ./offer { Offer, Showings, Terms, max_days_ahead, max_showings }
import ./state { State }

// The largest promise that fits on the offer's other terms, and the earliest last day by which its
// own does.
pub data Remedies { showings: Showings?, ends: Date? }
pub Remedies is Json { writes_null = true }

// Each day that's tried has an assessment of its own, just as an amendment would. One forecast for
// all of them would be quicker, but would sample other readers, and its day might be refused.
pub fn remedies(state: State, viewer: Viewer, offer: Offer, now: Moment) -> Remedies {
  // A later last day is given only if the amendment to it passes its assessment.
  claim if succeeds and result.ends is some(day) and day != offer.terms.ends {
    day > offer.terms.ends
      and assess(state, viewer, Terms { ..offer.terms, ends: day }, now, offer.id).only_room_for
        is none
  }

  largest = Terms { ..offer.terms, showings: max_showings }
  room = assess(state, viewer, largest, now, existing_id: offer.id).only_room_for else max_showings
  showings = Showings.of(room)
  if room >= offer.terms.showings { return Remedies { showings, ends: offer.terms.ends } }

  last_day = time.date(now).plus_days(max_days_ahead) else panic("the clock is in the calendar")
  later = offer.terms.ends.through(last_day).filter(day => day > offer.terms.ends)
  ends = first_fit(later, day => {
    extended = Terms { ..offer.terms, ends: day }
    assess(state, viewer, extended, now, existing_id: offer.id).only_room_for is none
  })

  Remedies { showings, ends }
}

// These are tried before halving all of the days, because a longer forecast samples fewer readers,
// and can have less room than a short one. Each try takes the largest brand seconds, and with these
// there are at most nine.
const near_days: [Size; 2] = [15, 63]

// Returns one of the days that fits. It's the earliest, if each day after one that fits does too.
fn first_fit<E>(days: [Date], fits: fn(Date) -> Bool fails E) -> Date? {
  claim if succeeds and result is some(day) { days.has(day) and fits(day) }

  var from = 0
  for near in near_days {
    day = days.get(near) else break
    if fits(day) { return by_halving(days[from..near], fits) else day }
    from = near + 1
  }

  by_halving(days[from..], fits)
}

fn by_halving<E>(days: [Date], fits: fn(Date) -> Bool fails E) -> Date? {
  days.get(days.size.partition_point(i => not fits(days[i])))
}

// Changes to the terms of an offer that's still open.
import error
import json { Json }
import time { Date }
import ./names { Name }
import ./offer { Audience, Offer, PaceStart, ReaderLimit, Showings, Terms }
import ./refusals { bad_dates, check_end, check_start, has_ended }

// What a manager asks to change. The partner and the category may only be the offer's own.
pub data Changes {
  partner: Name? = none,
  category: Name? = none,
  audience: Audience? = none,
  starts: Date? = none,
  ends: Date? = none,
  showings: Showings? = none,
  max_per_reader: ReaderLimit? = none,
  max_per_reader_per_day: ReaderLimit? = none,
}

pub Changes is Json { null_is_none = false }

// An offer's stage is still `open` after its last day, until the next hourly review.
pub fn check_open(offer: Offer, today: Date) {
  if offer.stage is not :open or offer.terms.ends < today { fail has_ended() }
}

// Returns the offer's terms with these changes, or fails if it can't have them, whatever the room.
pub fn Changes.applied_to(self, offer: Offer, today: Date) -> Terms {
  // What's named is taken, and what's left out stays.
  claim if succeeds {
    result.audience == (@audience else offer.terms.audience)
      and result.starts == (@starts else offer.terms.starts)
      and result.ends == (@ends else offer.terms.ends)
      and result.showings == (@showings else offer.terms.showings)
      and result.max_per_reader == (@max_per_reader else offer.terms.max_per_reader)
      and result.max_per_reader_per_day
        == (@max_per_reader_per_day else offer.terms.max_per_reader_per_day)
  }

  // Whether a day that's over was one of the offer's never changes, and it can't be closed by this.
  claim if succeeds {
    today <= result.ends and every day: Date {
      if day < today { result.runs_on(day) == offer.terms.runs_on(day) }
    }
  }

  check_open(offer, today)
  was = offer.terms
  (partner, category) = (@partner else was.partner, @category else was.category)
  if partner != was.partner or category != was.category {
    fail error.bad_request("the partner and the category can't change")
  }

  (starts, ends) = (@starts else was.starts, @ends else was.ends)
  check_dates(was, starts, ends, today)

  showings = @showings else was.showings
  if showings < offer.delivered {
    fail error.conflict("it has had more showings than that", code: "already_delivered")
  }

  Terms {
    partner,
    category,
    audience: @audience else was.audience,
    starts,
    ends,
    showings,
    max_per_reader: @max_per_reader else was.max_per_reader,
    max_per_reader_per_day: @max_per_reader_per_day else was.max_per_reader_per_day,
  }
}

fn check_dates(was: Terms, starts: Date, ends: Date, today: Date) {
  if was.starts > today {
    check_start(starts, today)
  } else if starts != was.starts {
    fail bad_dates("starts can't change once that day has come")
  }

  if ends < max(starts, today) { fail bad_dates("ends is in the past, or before starts") }
  check_end(ends, today)
}

// An offer that's short may always lower its promise, though what's left still doesn't fit.
pub fn needs_room(offer: Offer, terms: Terms) -> Bool {
  spec was = offer.terms
  spec has_same_readers = terms.partner == was.partner
    and terms.category == was.category
    and terms.audience == was.audience
    and terms.max_per_reader == was.max_per_reader
    and terms.max_per_reader_per_day == was.max_per_reader_per_day
  spec has_same_days = terms.starts == was.starts and terms.ends == was.ends
  claim result
    == (terms.showings > offer.delivered
      and (terms.showings > was.showings or not has_same_readers or not has_same_days))

  only_lowers = terms.showings <= offer.terms.showings
    and terms == Terms { ..offer.terms, showings: terms.showings }
  terms.showings > offer.delivered and not only_lowers
}

// An entry in an offer's record. `by` is the label of the manager's key, which may be revoked
// later.
pub data Amendment is Json { at: Moment, by: Text, delivered: Size, before: Terms, after: Terms }

// The offer on its new terms. Its outlook was for the old ones, so it has none until a review.
pub fn amend(offer: Offer, terms: Terms, today: Date) -> Offer {
  require offer.delivered <= terms.showings
  claim result.id == offer.id and result.delivered == offer.delivered
  claim result.terms == terms and result.stage == offer.stage and result.outlook is none

  paced_from = PaceStart { day: max(today, terms.starts), delivered: offer.delivered }
  Offer { ..offer, terms, paced_from, outlook: none }
}

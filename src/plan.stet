// A plan of showings, and a check of it that doesn't depend on how it was found.
import ./forecast { Allowance, Cohort }
import ./offer { Offer }
import ./placement { places_per_page }

// So many showings of an offer to a cohort. `day` and `offer` are positions in their lists.
pub data Booking { day: Size, offer: Size, count: Size }

// `bookings` has a list for each of the forecast's cohorts. A bottleneck is a group of offers that
// didn't get all they wanted, and where one could have more only if another had less.
pub data Plan { bookings: List<List<Booking>>, bottlenecks: List<List<Size>> = [] }

// What a cohort's showings are limited by: an offer's in all, an offer's on a day, a category's on
// a day, and all that a day has.
pub type Limit = in_all(Size) | in_day(Size, Size) | category(Size, Text) | places(Size)

pub spec fn Limit.applies_to(self, day: Int, offer: Int, offers: [Offer]) -> Bool {
  match self {
    :in_all(limited) => offer == limited
    :in_day(on, limited) => day == on and offer == limited
    :category(on, category) => day == on and offers.get(offer)?.terms.category == category
    :places(on) => day == on
  }
}

// A page has one place for a category, and two in all. A day that isn't forecast has none.
pub spec fn Limit.per_reader(self, cohort: Cohort) -> Int {
  match self {
    :in_all(offer) => allowed(offer, cohort.allowances)
    :in_day(day, offer) => if day < cohort.days.size {
      allowed(offer, cohort.days[day].allowances)
    } else {
      0
    }
    :category(day, _) => cohort.days.get(day)?.pages else 0
    :places(day) => 2 * (cohort.days.get(day)?.pages else 0)
  }
}

pub spec fn allowed(offer: Int, allowances: [Allowance]) -> Int {
  allowances.first_where(allowance => allowance.offer == offer)?.limit else 0
}

pub spec fn Limit.used_by(self, bookings: [Booking], offers: [Offer]) -> Int {
  bookings.sum(each => if @applies_to(each.day, each.offer, offers) { each.count } else { 0 })
}

pub spec fn are_within_limits(bookings: [Booking], cohort: Cohort, offers: [Offer]) -> Bool {
  (every booking in bookings {
    booking.day < cohort.days.size and booking.offer < offers.size
  })
    and every limit: Limit {
      limit.used_by(bookings, offers) <= cohort.readers * limit.per_reader(cohort)
    }
}

pub spec fn Plan.keeps_limits(self, cohorts: [Cohort], offers: [Offer]) -> Bool {
  @bookings.size == cohorts.size
    and every position, cohort in cohorts { are_within_limits(@bookings[position], cohort, offers) }
}

pub spec fn showings_of(offer: Int, bookings: [Booking]) -> Int {
  bookings.sum(each => if each.offer == offer { each.count } else { 0 })
}

pub spec fn Plan.booked(self, offer: Int) -> Int {
  @bookings.sum(bookings => showings_of(offer, bookings))
}

// How many showings each offer has.
pub fn Plan.totals(self, offer_count: Size) -> List<Size> {
  claim result.size == offer_count
  claim every offer, total in result { total == @booked(offer) }

  var totals = List.filled(offer_count, Size(0))
  for bookings in @bookings {
    for booking in bookings { totals[booking.offer] += booking.count }
  }

  totals
}

// Whether the plan keeps to every reader's limits, every page's places, and one of a category on a
// page.
pub fn Plan.is_possible(self, cohorts: [Cohort], offers: [Offer]) -> Bool {
  claim result == @keeps_limits(cohorts, offers)

  if @bookings.size != cohorts.size { return false }
  for position, cohort in cohorts {
    if not fits(@bookings[position], cohort, offers) { return false }
  }

  true
}

fn fits(bookings: [Booking], cohort: Cohort, offers: [Offer]) -> Bool {
  claim result == are_within_limits(bookings, cohort, offers)

  var used = Map<Limit, Int>()
  for done, booking in bookings {
    invariant every limit: Limit {
      (used.get(limit) else 0) == limit.used_by(bookings[..done], offers)
    }

    invariant every earlier in bookings[..done] {
      earlier.day < cohort.days.size and earlier.offer < offers.size
    }

    if booking.day >= cohort.days.size or booking.offer >= offers.size { return false }
    for limit in limits_on(booking.day, booking.offer, offers) {
      used.get_or_insert(limit, 0) += booking.count
    }
  }

  used.all((limit, count) => count <= limit.capacity(cohort))
}

// The limits that a showing of this offer on this day counts toward.
pub fn limits_on(day: Size, offer: Size, offers: [Offer]) -> [Limit; 4] {
  require offer < offers.size
  claim every limit: Limit { result.has(limit) == limit.applies_to(day, offer, offers) }

  [:in_all(offer), :in_day(day, offer), :category(day, offers[offer].terms.category), :places(day)]
}

// The most that the limit lets all of the cohort's readers be shown.
pub fn Limit.capacity(self, cohort: Cohort) -> Int {
  claim result == cohort.readers * @per_reader(cohort) and result >= 0

  cohort.readers * match self {
    :in_all(offer) => limit_for(offer, cohort.allowances)
    :in_day(day, offer) => limit_for(offer, (cohort.days.get(day) else return 0).allowances)
    :category(day, _) => cohort.days.get(day)?.pages else 0
    :places(day) => places_per_page * (cohort.days.get(day)?.pages else 0)
  }
}

// An offer that has no allowance may not be shown at all.
fn limit_for(offer: Size, allowances: [Allowance]) -> Size {
  allowances.first_where(allowance => allowance.offer == offer)?.limit else 0
}

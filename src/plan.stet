// A plan of showings, and a check of it that doesn't depend on how it was found.
import ./forecast { Allowance, Cohort }
import ./offer { Offer }
import ./placement { places_per_page }

// So many showings of an offer to a cohort. `day` and `offer` are positions in their lists.
pub data Booking { day: Size, offer: Size, count: Size }

// `bookings` has a list for each of the forecast's cohorts. A bottleneck is a group of offers that
// didn't get all they wanted, and where one could have more only if another had less.
pub data Plan { bookings: List<List<Booking>>, bottlenecks: List<List<Size>> = [] }

// How many showings each offer has.
pub fn Plan.totals(self, offer_count: Size) -> List<Size> {
  claim result.size == offer_count

  var totals = List.filled(offer_count, Size(0))
  for bookings in @bookings {
    for booking in bookings { totals[booking.offer] += booking.count }
  }

  totals
}

// Whether the plan keeps to every reader's limits, every page's places, and one of a category on a
// page.
pub fn Plan.is_possible(self, cohorts: [Cohort], offers: [Offer]) -> Bool {
  if @bookings.size != cohorts.size { return false }
  for position, cohort in cohorts {
    if not fits(@bookings[position], cohort, offers) { return false }
  }

  true
}

type Limit = in_all(Size) | in_day(Size, Size) | category(Size, Text) | places(Size)

fn fits(bookings: [Booking], cohort: Cohort, offers: [Offer]) -> Bool {
  var used = Map<Limit, Int>()
  for Booking { day, offer, count } in bookings {
    that_day = cohort.days.get(day) else return false
    category = offers.get(offer)?.terms.category else return false
    for (limit, per_reader) in [
      (Limit.in_all(offer), limit_for(offer, cohort.allowances)),
      (Limit.in_day(day, offer), limit_for(offer, that_day.allowances)),
      (Limit.category(day, category), that_day.pages),
      (Limit.places(day), that_day.pages * places_per_page),
    ] {
      edit so_far = used.get_or_insert(limit, 0)
      so_far += count
      if so_far > cohort.readers * per_reader { return false }
    }
  }

  true
}

// An offer that has no allowance may not be shown at all.
fn limit_for(offer: Size, allowances: [Allowance]) -> Size {
  allowances.first_where(allowance => allowance.offer == offer)?.limit else 0
}

// Works out from a fresh forecast which promises are likely to fall short.
import ./allocation { allocate }
import ./forecast { Cohort, Forecast }
import ./offer { Offer, Outlook, Shortfall }

// The most showings that each offer could have if it had the feed to itself.
fn reaches(cohorts: [Cohort], offer_count: Size) -> List<Size> {
  var totals = List.filled(offer_count, Size(0))
  for cohort in cohorts {
    var by_day = List.filled(offer_count, Size(0))
    for day in cohort.days {
      for daily in day.allowances { by_day[daily.offer] += min(daily.limit, day.pages) }
    }

    for total in cohort.allowances {
      totals[total.offer] += cohort.readers * min(total.limit, by_day[total.offer])
    }
  }

  totals
}

// What an offer wants and can't have. `own` is beyond its reach in any case. `shared` is what it
// and its `rivals` lack between them, and `share` is its part of that.
data Gap { own: Size, shared: Size = 0, share: Size = 0, rivals: List<Size> = [] }

fn gaps(cohorts: [Cohort], offers: [Offer], wanted: [Size]) -> List<Gap> {
  reach = reaches(cohorts, offers.size)
  reachable: List<Size> = List.filled_by(offers.size, offer => min(wanted[offer], reach[offer]))
  plan = allocate(cohorts, offers, reachable)
  booked = plan.totals(offers.size)

  // The flow leaves a group's gap with any of its members. Pacing evens it out, and so does this.
  var found = List.filled_by(offers.size, offer => Gap { own: wanted[offer] - reachable[offer] })
  for group in plan.bottlenecks {
    total = group.sum(offer => reachable[offer])
    shared = total - group.sum(offer => booked[offer])
    for offer in group {
      found[offer].shared = shared
      found[offer].share =
        shared.mul_div(reachable[offer], total, :up) else panic("a share is at most the whole")
      found[offer].rivals = group.filter(other => other != offer)
    }
  }

  found
}

// Returns an outlook for each of the offers that the forecast was made for.
pub fn outlooks(forecast: Forecast, offers: [Offer], now: Moment) -> List<Outlook> {
  wanted = offers.map(offer => forecast.to_book(offer.owed()))
  overall = gaps(forecast.cohorts, offers, wanted)

  List.filled_by(offers.size, position => {
    (offer, gap) = (offers[position], overall[position])
    short_by = offer.owed() - forecast.expected_from(wanted[position] - gap.own - gap.share)
    shortfall = Shortfall {
      since: offer.outlook?.shortfall?.since else now,
      showings: short_by,
      rivals: gap.rivals.map(rival => copy offers[rival].id),
    }

    Outlook { made_at: now, shortfall: if short_by > 0 { shortfall } else { none } }
  })
}

// Works out from a fresh forecast which promises are likely to fall short, and which have to hurry.
import ./allocation { allocate }
import ./forecast { Cohort, Forecast }
import ./offer { Offer, Outlook, Shortfall }

// The most showings that each offer could have if it had the feed to itself.
fn reaches(cohorts: [Cohort], offer_count: Size) -> List<Size> {
  var totals = List.filled(offer_count, Size(0))
  for cohort in cohorts {
    for offer, reach in cohort.reaches(offer_count) { totals[offer] += cohort.readers * reach }
  }

  totals
}

// What an offer wants and can't have. `own` is beyond its reach in any case. `shared` is what it
// and its `rivals` lack between them, and `share` is its part of that.
data Gap { reach: Size, own: Size, shared: Size = 0, share: Size = 0, rivals: List<Size> = [] }

fn gaps(cohorts: [Cohort], offers: [Offer], wanted: [Size]) -> List<Gap> {
  reach = reaches(cohorts, offers.size)
  reachable: List<Size> = List.filled_by(offers.size, offer => min(wanted[offer], reach[offer]))
  plan = allocate(cohorts, offers, reachable)
  booked = plan.totals(offers.size)

  // The flow leaves a group's gap with any of its members. Pacing evens it out, and so does this.
  var found = List.filled_by(offers.size, offer => Gap {
    reach: reach[offer],
    own: wanted[offer] - reachable[offer],
  })

  for group in plan.bottlenecks {
    total = group.sum(offer => reachable[offer])
    shared = total - group.sum(offer => booked[offer])
    for offer in group {
      found[offer].shared = shared
      found[offer].share =
        shared.mul_div(reachable[offer], total, :up) else panic("a share is at most the whole")
      found[offer].rivals = group.filter(other => other != offer)
    }
  }

  found
}

fn after_today(cohorts: [Cohort]) -> List<Cohort> {
  cohorts.map(cohort => Cohort { ..cohort, days: cohort.days.filter(day => day.days_ahead > 0) })
}

// Pacing counts on this much of what's forecast for later days. An offer that left itself no slack
// would fall short at the first quiet one.
const trusted_percent = 80

// Returns an outlook for each of the offers that the forecast was made for.
pub fn outlooks(forecast: Forecast, offers: [Offer], now: Moment) -> List<Outlook> {
  claim result.size == offers.size

  // An offer whose audience isn't expected to come is warned about, for all that it owes.
  claim every position, offer in offers {
    if forecast.turnout_for(position) == 0 and offer.owed() > 0 {
      result[position].shortfall?.showings == offer.owed()
    }
  }

  wanted = forecast.wanted_by(offers)
  overall = gaps(forecast.cohorts, offers, wanted)
  with_slack: List<Size> = wanted.map(booked => (booked * 100).ceil_div(trusted_percent))
  later = gaps(after_today(forecast.cohorts), offers, with_slack)

  List.filled_by(offers.size, position => {
    (offer, gap) = (offers[position], overall[position])
    short_by =
      offer.owed() - forecast.expected_from(position, wanted[position] - gap.own - gap.share)
    shortfall = Shortfall {
      since: offer.outlook?.shortfall?.since else now,
      showings: short_by,
      rivals: gap.rivals.map(rival => copy offers[rival].id),
    }

    // Any member of a group may be the only one that can make up the group's gap today.
    left_for_later = max(with_slack[position] - later[position].own - later[position].shared, 0)
    can_wait = forecast.expected_from(position, left_for_later * trusted_percent / 100)
    Outlook {
      made_at: now,
      shortfall: if short_by > 0 { shortfall } else { none },
      needed_by_tonight: offer.terms.showings - can_wait,
      pressure: if gap.reach > 0 { wanted[position] * 1_000 / gap.reach } else { 0 },
    }
  })
}

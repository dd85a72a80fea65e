// Works out from a fresh forecast which promises are likely to fall short, and which have to hurry.
import ./allocation { allocate, share_out }
import ./forecast { Cohort, Forecast }
import ./offer { Offer, Outlook, Shortfall }

// The most showings that each offer could have if it had the feed to itself.
fn reaches(cohorts: [Cohort], offer_count: Size) -> List<Size> {
  var totals = List.filled(offer_count, Size(0))
  for cohort in cohorts {
    for offer, reach in cohort.reaches(offer_count) { totals[offer] += cohort.readers * reach }
  }

  totals
}

// What each offer wants beyond all that its limit per reader allows the forecast's readers. More of
// their pages wouldn't help with that.
fn beyond_limits(cohorts: [Cohort], wanted: [Size]) -> List<Size> {
  var allowed = List.filled(wanted.size, Size(0))
  for cohort in cohorts {
    for total in cohort.allowances { allowed[total.offer] += cohort.readers * total.limit }
  }

  // With no readers forecast, any who come are new to the offer.
  List.filled_by(wanted.size, offer => {
    if allowed[offer] == 0 { 0 } else { max(wanted[offer] - allowed[offer], 0) }
  })
}

// What an offer wants and can't have. `own` is beyond its reach in any case. `shared` is what it
// and its `rivals` lack between them.
data Gap { reach: Size, own: Size, shared: Size = 0, rivals: List<Size> = [] }

fn gaps(cohorts: [Cohort], offers: [Offer], wanted: [Size]) -> List<Gap> {
  reach = reaches(cohorts, offers.size)
  reachable: List<Size> = List.filled_by(offers.size, offer => min(wanted[offer], reach[offer]))
  plan = allocate(cohorts, offers, reachable)
  booked = plan.totals(offers.size)

  var found = List.filled_by(offers.size, offer => Gap {
    reach: reach[offer],
    own: wanted[offer] - reachable[offer],
  })

  for group in plan.bottlenecks {
    shared = group.sum(offer => reachable[offer] - booked[offer])
    for offer in group {
      found[offer].shared = shared
      found[offer].rivals = group.filter(other => other != offer)
    }
  }

  found
}

fn on_days(cohorts: [Cohort], is_kept: fn(Size) -> Bool) -> List<Cohort> {
  cohorts.map(cohort => Cohort { ..cohort, days: cohort.days.filter(day => is_kept(day.run.from)) })
}

// What each offer's warning leaves it of what it wants.
fn likely_shares(cohorts: [Cohort], offers: [Offer], wanted: [Size], overall: [Gap]) -> List<Size> {
  reachable: List<Size> = List.filled_by(offers.size, offer => wanted[offer] - overall[offer].own)
  if overall.all(gap => gap.shared == 0) { return reachable }
  share_out(cohorts, offers, reachable)
}

const billion = 1_000_000_000

// What each offer may press for. Rivals divide what they can have between them so as to end with
// the same share of their promises, which counts what they've had so far. One whose readers can't
// give it that much presses for all that they do.
fn fair_shares(forecast: Forecast, offers: [Offer], wanted: [Size], overall: [Gap]) -> List<Size> {
  reachable: List<Size> = List.filled_by(offers.size, offer => wanted[offer] - overall[offer].own)
  List.filled_by(offers.size, position => {
    group = overall[position].rivals + [position]
    available = group.sum(offer => reachable[offer]) - overall[position].shared
    billionths = billion.partition_point(tried => {
      group.sum(offer => min(to_reach(forecast, offers, offer, tried + 1), reachable[offer]))
        <= available
    })

    min(to_reach(forecast, offers, position, billionths), reachable[position])
  })
}

// What a plan needs, for the offer to end with so many billionths of its promise.
fn to_reach(forecast: Forecast, offers: [Offer], position: Size, billionths: Size) -> Size {
  offer = offers[position]
  in_all = (offer.terms.showings * billionths).ceil_div(billion)
  forecast.to_book(position, max(in_all - offer.delivered, 0))
}

// How much of an offer's fair share has to be shown today, and how much it takes to be sure of
// that.
data Urgency { least: Size = 0, to_be_sure: Size = 0 }

// `later` is what the days after leave of the fair shares, and `chances` is each offer's reach
// today.
fn urgencies(fair: [Size], chances: [Size], overall: [Gap], later: [Gap]) -> List<Urgency> {
  // A group's gap is divided by what each would have today, if it used all of its chances alike.
  weights: List<Size> = List.filled_by(fair.size, offer => {
    if chances[offer] == 0 { return 0 }
    fair[offer].mul_div(chances[offer], overall[offer].reach, :up) else panic("today is part of it")
  })

  List.filled_by(fair.size, offer => {
    if weights[offer] == 0 { return Urgency {} }

    (gap, most) = (later[offer], min(fair[offer], chances[offer]))
    total = weights[offer] + gap.rivals.sum(rival => weights[rival])
    share =
      gap.shared.mul_div(weights[offer], total, :up) else panic("a share is at most the whole")
    least = min(gap.own + share, most)

    // Under a limit per reader, a showing today may only use up a later one, and gain nothing.
    wasted = if gap.own > 0 { chances[offer] + gap.reach - overall[offer].reach } else { 0 }
    Urgency { least, to_be_sure: min(least + wasted, most) }
  })
}

// The offer's count once it has had this part of its fair share.
fn count_after(
  forecast: Forecast,
  offers: [Offer],
  position: Size,
  fair: Size,
  part: Size,
) -> Size {
  offers[position].delivered
    + forecast.expected_from(position, fair)
    - forecast.expected_from(position, fair - part)
}

// Pacing counts on this much of what's forecast for later days. An offer that left itself no slack
// would fall short at the first quiet one.
const trusted_percent = 80

// Returns an outlook for each of the offers that the forecast was made for.
pub fn outlooks(forecast: Forecast, offers: [Offer], now: Moment) -> List<Outlook> {
  claim result.size == offers.size

  // An offer whose audience isn't expected to come is warned about, for all that it owes.
  claim every position, offer in offers {
    if forecast.turnout_for(position) == 0 and offer.owed() > 0 {
      result[position].shortfall?.showings == offer.owed()
    }
  }

  wanted = forecast.wanted_by(offers)
  overall = gaps(forecast.cohorts, offers, wanted)
  with_slack: List<Size> = wanted.map(booked => (booked * 100).ceil_div(trusted_percent))
  after_today = on_days(forecast.cohorts, days_ahead => days_ahead > 0)
  later = gaps(after_today, offers, with_slack)

  likely = likely_shares(forecast.cohorts, offers, wanted, overall)
  fair = fair_shares(forecast, offers, wanted, overall)
  chances = reaches(on_days(forecast.cohorts, days_ahead => days_ahead == 0), offers.size)
  urgency = urgencies(fair, chances, overall, gaps(after_today, offers, fair))
  too_many = beyond_limits(forecast.cohorts, wanted)

  List.filled_by(offers.size, position => {
    (offer, gap) = (offers[position], overall[position])
    short_by = offer.owed() - forecast.expected_from(position, likely[position])
    shortfall = Shortfall {
      since: offer.outlook?.shortfall?.since else now,
      showings: short_by,
      rivals: gap.rivals.map(rival => copy offers[rival].id),
    }

    // Any member of a group may be the only one that can make up the group's gap today.
    left_for_later = max(with_slack[position] - later[position].own - later[position].shared, 0)
    can_wait = forecast.expected_from(position, left_for_later * trusted_percent / 100)
    Urgency { least, to_be_sure } = urgency[position]
    served_at = count_after(forecast, offers, position, fair[position], least)
    sure_at = count_after(forecast, offers, position, fair[position], to_be_sure)
    made_up_at =
      offer.terms.showings - forecast.expected_from(position, likely[position] + too_many[position])
    Outlook {
      made_at: now,
      shortfall: if short_by > 0 { shortfall } else { none },
      needed_by_tonight: max(offer.terms.showings - can_wait, sure_at),
      pressure: if gap.reach > 0 { wanted[position] * 1_000 / gap.reach } else { 0 },
      urgent_until: if least > 0 { served_at } else { 0 },
      cannot_wait_until: if chances[position] == 0 { made_up_at } else { 0 },
      chances_today: forecast.expected_from(position, chances[position]),
    }
  })
}

// Works out from a fresh forecast which promises are likely to fall short, and which have to hurry.
//
// Amounts here are showings to book in a plan. Only `Standing` turns them into showings to expect,
// which are fewer if the offer's turnout is below 100%.
import ./allocation { allocate, share_out }
import ./forecast { Cohort, Forecast }
import ./offer { Offer, Outlook, Shortfall }

// The most showings that each offer could have if it had the feed to itself.
fn reaches(cohorts: [Cohort], offer_count: Size) -> List<Size> {
  var totals = List.filled(offer_count, Size(0))
  for cohort in cohorts {
    for offer, reach in cohort.reaches(offer_count) { totals[offer] += cohort.readers * reach }
  }

  totals
}

// What each offer wants beyond all that its limit per reader allows the forecast's readers. More of
// their pages wouldn't help with that.
fn beyond_limits(cohorts: [Cohort], wanted: [Size]) -> List<Size> {
  var allowed = List.filled(wanted.size, Size(0))
  for cohort in cohorts {
    for total in cohort.allowances { allowed[total.offer] += cohort.readers * total.limit }
  }

  // With no readers forecast, any who come are new to the offer.
  List.filled_by(wanted.size, offer => {
    if allowed[offer] == 0 { 0 } else { max(wanted[offer] - allowed[offer], 0) }
  })
}

// What an offer wants and can't have. `reachable` is as much of what it wants as is within its
// `reach`, and `own` is the rest. `shared` is what it and its `rivals` lack between them.
data Gap { reach: Size, reachable: Size, own: Size, shared: Size = 0, rivals: List<Size> = [] }

fn gaps(cohorts: [Cohort], offers: [Offer], wanted: [Size]) -> List<Gap> {
  reach = reaches(cohorts, offers.size)
  reachable: List<Size> = List.filled_by(offers.size, offer => min(wanted[offer], reach[offer]))
  plan = allocate(cohorts, offers, reachable)
  booked = plan.totals(offers.size)

  var found = List.filled_by(offers.size, offer => Gap {
    reach: reach[offer],
    reachable: reachable[offer],
    own: wanted[offer] - reachable[offer],
  })

  for group in plan.bottlenecks {
    shared = group.sum(offer => reachable[offer] - booked[offer])
    for offer in group {
      found[offer].shared = shared
      found[offer].rivals = group.filter(other => other != offer)
    }
  }

  found
}

fn on_days(cohorts: [Cohort], is_kept: fn(Size) -> Bool) -> List<Cohort> {
  cohorts.map(cohort => Cohort { ..cohort, days: cohort.days.filter(day => is_kept(day.run.from)) })
}

// What each offer's warning leaves it. A manager acts on that, so one plan has to have all of these
// shares at once. Rivals divide their pages by what each still owes, and only as far as each one's
// readers and days allow.
fn likely_shares(cohorts: [Cohort], offers: [Offer], overall: [Gap]) -> List<Size> {
  reachable = overall.map(gap => gap.reachable)
  if overall.all(gap => gap.shared == 0) { return reachable }
  share_out(cohorts, offers, reachable)
}

const billion = 1_000_000_000

// What each offer may press for. Rivals divide what they can have between them so as to end with
// the same share of their promises, which counts what they've had so far. One whose readers can't
// give it that much presses for all that they do.
//
// These differ from `likely_shares` on purpose. They only cap an offer's urgency, so no plan need
// have them all, and a whole group shares alike. If they were split by readers and days too, a wide
// offer that's barely short would press for nearly everything, and take a narrow rival's pages.
fn fair_shares(forecast: Forecast, offers: [Offer], overall: [Gap]) -> List<Size> {
  List.filled_by(offers.size, position => {
    group = overall[position].rivals + [position]
    available = group.sum(offer => overall[offer].reachable) - overall[position].shared
    billionths = billion.partition_point(tried => {
      group.sum(
        offer => min(to_reach(forecast, offers, offer, tried + 1), overall[offer].reachable)
      ) <= available
    })

    min(to_reach(forecast, offers, position, billionths), overall[position].reachable)
  })
}

// What a plan needs, for the offer to end with so many billionths of its promise.
fn to_reach(forecast: Forecast, offers: [Offer], position: Size, billionths: Size) -> Size {
  offer = offers[position]
  in_all = (offer.terms.showings * billionths).ceil_div(billion)
  forecast.to_book(position, max(in_all - offer.delivered, 0))
}

// An offer's fair share and its chances today. `least` is how much of that share has to be shown
// today, and `to_be_sure` is how much it takes to be sure of that.
data Urgency { fair: Size, chances: Size, least: Size = 0, to_be_sure: Size = 0 }

fn urgencies(
  forecast: Forecast,
  after_today: [Cohort],
  offers: [Offer],
  overall: [Gap],
) -> List<Urgency> {
  fair = fair_shares(forecast, offers, overall)
  chances = reaches(on_days(forecast.cohorts, days_ahead => days_ahead == 0), offers.size)
  later = gaps(after_today, offers, fair)

  // A group's gap is divided by what each would have today, if it used all of its chances alike.
  weights: List<Size> = List.filled_by(offers.size, offer => {
    if chances[offer] == 0 { return 0 }
    fair[offer].mul_div(chances[offer], overall[offer].reach, :up) else panic("today is part of it")
  })

  List.filled_by(offers.size, offer => {
    calm = Urgency { fair: fair[offer], chances: chances[offer] }
    if weights[offer] == 0 { return calm }

    (gap, most) = (later[offer], min(calm.fair, calm.chances))
    total = weights[offer] + gap.rivals.sum(rival => weights[rival])
    share =
      gap.shared.mul_div(weights[offer], total, :up) else panic("a share is at most the whole")
    least = min(gap.own + share, most)

    // Under a limit per reader, a showing today may only use up a later one, and gain nothing.
    wasted = if gap.own > 0 { calm.chances + gap.reach - overall[offer].reach } else { 0 }
    Urgency { ..calm, least, to_be_sure: min(least + wasted, most) }
  })
}

// Pacing counts on this much of what's forecast for later days. An offer that left itself no slack
// would fall short at the first quiet one.
const trusted_percent = 80

// How much of what each offer wants can safely be left to the days after today.
fn safe_to_leave(after_today: [Cohort], offers: [Offer], wanted: [Size]) -> List<Size> {
  with_slack: List<Size> = wanted.map(booked => (booked * 100).ceil_div(trusted_percent))

  // Any member of a group may be the only one that can make up the group's gap today.
  gaps(after_today, offers, with_slack)
    .map(gap => Size(max(gap.reachable - gap.shared, 0) * trusted_percent / 100))
}

// All that the flows found for the offer at this position.
type Standing {
  forecast: read Forecast,
  position: Size,
  offer: read Offer,
  wanted: Size,
  overall: Gap,
  likely: Size,
  beyond_limits: Size,
  safe_to_leave: Size,
  urgency: Urgency,
}

fn Standing.expected(self, booked: Size) -> Size { @forecast.expected_from(@position, booked) }

// A warning keeps the time that it was first raised.
fn Standing.shortfall(self, offers: [Offer], now: Moment) -> Shortfall? {
  showings = @offer.owed() - @expected(@likely)
  if showings <= 0 { return none }

  Shortfall {
    since: @offer.outlook?.shortfall?.since else now,
    showings,
    rivals: @overall.rivals.map(rival => copy offers[rival].id),
  }
}

// The offer's count once it has had this part of its fair share.
fn Standing.count_after(self, part: Size) -> Size {
  @offer.delivered + @expected(@urgency.fair) - @expected(@urgency.fair - part)
}

fn Standing.needed_by_tonight(self) -> Size {
  max(@offer.terms.showings - @expected(@safe_to_leave), @count_after(@urgency.to_be_sure))
}

fn Standing.pressure(self) -> Size {
  if @overall.reach > 0 { @wanted * 1_000 / @overall.reach } else { 0 }
}

fn Standing.urgent_until(self) -> Size {
  if @urgency.least > 0 { @count_after(@urgency.least) } else { 0 }
}

// With no chances left today, what the later days can't give has to come from readers who are late.
// That leaves out what's beyond its limit per reader, since their pages wouldn't help with that.
fn Standing.cannot_wait_until(self) -> Size {
  if @urgency.chances > 0 { return 0 }
  @offer.terms.showings - @expected(@likely + @beyond_limits)
}

fn Standing.outlook(self, offers: [Offer], now: Moment) -> Outlook {
  Outlook {
    made_at: now,
    shortfall: @shortfall(offers, now),
    needed_by_tonight: @needed_by_tonight(),
    pressure: @pressure(),
    urgent_until: @urgent_until(),
    cannot_wait_until: @cannot_wait_until(),
    chances_today: @expected(@urgency.chances),
  }
}

fn standings(forecast: Forecast, offers: [Offer]) -> List<Standing> {
  wanted = forecast.wanted_by(offers)
  overall = gaps(forecast.cohorts, offers, wanted)
  likely = likely_shares(forecast.cohorts, offers, overall)
  beyond = beyond_limits(forecast.cohorts, wanted)

  after_today = on_days(forecast.cohorts, days_ahead => days_ahead > 0)
  safe = safe_to_leave(after_today, offers, wanted)
  urgency = urgencies(forecast, after_today, offers, overall)

  List.filled_by(offers.size, position => Standing {
    forecast,
    position,
    offer: offers[position],
    wanted: wanted[position],
    overall: overall[position],
    likely: likely[position],
    beyond_limits: beyond[position],
    safe_to_leave: safe[position],
    urgency: urgency[position],
  })
}

// Returns an outlook for each of the offers that the forecast was made for.
pub fn outlooks(forecast: Forecast, offers: [Offer], now: Moment) -> List<Outlook> {
  claim result.size == offers.size

  // An offer whose audience isn't expected to come is warned about, for all that it owes.
  claim every position, offer in offers {
    if forecast.turnout_for(position) == 0 and offer.owed() > 0 {
      result[position].shortfall?.showings == offer.owed()
    }
  }

  standings(forecast, offers).map(standing => standing.outlook(offers, now))
}

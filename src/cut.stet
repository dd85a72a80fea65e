// Evidence that no plan could do better, and a check of it that doesn't depend on how it was found.
part proofs/cut

import ./forecast { Cohort }
import ./offer { Offer }
import ./plan { Booking, Limit, Plan, are_within_limits, limits_on, showings_of }

// Each showing of an offer that's `held_back` has to count toward one of its cohort's `limits`. So
// between them, those offers can't have more than the limits add up to.
pub data Cut { held_back: List<Bool>, limits: List<Set<Limit>> }

// How much of what's wanted a plan has, if no offer counts for more than it wants.
pub spec fn served(plan: Plan, wanted: [Size]) -> Int {
  range_list(0, wanted.size).sum(offer => min(plan.booked(offer), wanted[offer]))
}

// The most that any plan could serve, or none if the cut leaves a way round its limits.
pub fn Cut.ceiling(self, cohorts: [Cohort], offers: [Offer], wanted: [Size]) -> Int? {
  require wanted.size == offers.size
  claim if result is some(most) {
    every plan: Plan {
      if plan.keeps_limits(cohorts, offers) { served(plan, wanted) <= most }
    }
  }

  if @held_back.size != offers.size or @limits.size != cohorts.size { return none }

  var most = 0
  for offer, showings in wanted {
    invariant most == @outside(wanted, offer)

    if not @held_back[offer] { most += showings }
  }

  for position, cohort in cohorts {
    invariant most == @outside(wanted, wanted.size) + @inside(cohorts, position)
    invariant every done in 0..position { covers(@limits[done], @held_back, cohorts[done], offers) }

    if not is_covered(@limits[position], @held_back, cohort, offers) { return none }
    most += @limits[position].keys().sum(limit => limit.capacity(cohort))
  }

  prove every plan: Plan {
    if plan.keeps_limits(cohorts, offers) { served(plan, wanted) <= most }
  } by {
    no_plan_passes(self, plan, cohorts, offers, wanted)
  }

  most
}

fn is_covered(limits: Set<Limit>, held_back: [Bool], cohort: Cohort, offers: [Offer]) -> Bool {
  require held_back.size == offers.size
  claim if result { covers(limits, held_back, cohort, offers) }

  for day, that_day in cohort.days {
    for daily in that_day.allowances {
      if daily.offer >= offers.size or not held_back[daily.offer] { continue }
      if not limits_on(day, daily.offer, offers).any(limit => limits.has(limit)) { return false }
    }
  }

  true
}

spec fn covers(limits: Set<Limit>, held_back: [Bool], cohort: Cohort, offers: [Offer]) -> Bool {
  every day, that_day in cohort.days {
    every daily in that_day.allowances {
      if held_back.get(daily.offer) == true {
        any limit in limits.keys() { limit.applies_to(day, daily.offer, offers) }
      }
    }
  }
}

// What's wanted by those of the first `count` offers that aren't held back.
spec fn Cut.outside(self, wanted: [Size], count: Int) -> Int {
  range_list(0, count)
    .sum(offer => if @held_back.get(offer) == true { 0 } else { wanted.get(offer) else 0 })
}

// What the limits of the first `count` cohorts add up to.
spec fn Cut.inside(self, cohorts: [Cohort], count: Int) -> Int {
  range_list(0, count).sum(position => if position < cohorts.size and position < @limits.size {
    room_in(@limits[position].keys(), cohorts[position])
  } else {
    0
  })
}

spec fn room_in(limits: [Limit], cohort: Cohort) -> Int {
  limits.sum(limit => cohort.readers * limit.per_reader(cohort))
}

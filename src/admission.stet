// Decides whether a new promise fits beside the existing ones.
part proofs/admission

import ./allocation { allocate_with_cut }
import ./cut { served }
import ./forecast { Cohort, Forecast }
import ./offer { Offer }
import ./plan { Plan }

// An offer that fits comes with the plan that shows it. One that doesn't comes with the most
// showings that would.
pub type Verdict = fits(Plan) | only_room_for(Size)

// Whether the plan has all that's wanted.
spec fn has_all(plan: Plan, wanted: [Size]) -> Bool {
  every offer, showings in wanted { plan.booked(offer) >= showings }
}

// The new offer is the last of `offers`, which the forecast was made for.
//
// Earlier promises keep whatever the forecast had for them, though they may be moved to other
// readers and days. So one that's already short blocks only the offers that would take from it.
pub fn decide(forecast: Forecast, offers: [Offer]) -> Verdict {
  require not offers.is_empty()
  spec last = offers.size - 1
  spec earlier = forecast.wanted_by(offers)[..last]

  claim if result is :fits(plan) {
    plan.keeps_limits(forecast.cohorts, offers)
      and plan.totals(offers.size)[last] * forecast.turnout_for(last) >= offers[last].owed() * 100
      and plan.totals(offers.size)[..last] == booked_before(forecast, offers)[..last]
  }

  // No plan, even one without the new offer, gives the earlier promises more between them. So if
  // they could all be kept, they still are.
  claim if result is :fits(plan) {
    every other: Plan {
      if other.keeps_limits(forecast.cohorts, offers) {
        served(other, earlier) <= served(plan, earlier)
          and (has_all(plan, earlier) or not has_all(other, earlier))
      }
    }
  }

  // An offer is refused only if no plan that keeps the earlier promises has all of it.
  claim if result is :only_room_for(room) and offers[last].owed() > 0 {
    room < offers[last].owed() and every other: Plan {
      if other.keeps_limits(forecast.cohorts, offers) and has_all(other, earlier) {
        other.booked(last) * forecast.turnout_for(last) / 100 <= room
      }
    }
  }

  // No promise counts on more than the plan's pages, or than the brand's turnout would give.
  claim if result is :fits(plan) {
    plan.totals(offers.size)[last] >= offers[last].owed()
      and plan.totals(offers.size)[last] * forecast.turnout >= offers[last].owed() * 100
  }

  // An audience that isn't expected to come is promised nothing.
  claim if forecast.turnout_for(last) == 0 { result is :only_room_for(0) }

  new = offers.size - 1
  if forecast.turnout_for(new) == 0 { return :only_room_for(0) }

  before = booked_before(forecast, offers)
  var wanted = copy before
  wanted[new] = forecast.to_book(new, offers[new].owed())

  plan = fullest_plan(forecast.cohorts, offers, wanted)
  booked = plan.totals(offers.size)
  prove before.sum() == before[..new].sum() and wanted.sum() == before.sum() + wanted[new]
  if booked != wanted {
    proof less_in_all(booked, wanted)
    spec spare = booked.sum() - before.sum()
    prove spare * forecast.turnout_for(new) <= (wanted[new] - 1) * forecast.turnout_for(new)
    prove every other: Plan {
      if other.keeps_limits(forecast.cohorts, offers) and has_all(other, earlier) {
        other.booked(new) <= spare
      }
    } by {
      last_is_apart(other, wanted)
      prove wanted[..new] == before[..new]
      prove has_all(other, wanted[..new])
      all_is_the_most(other, wanted[..new])
    }

    return :only_room_for(forecast.expected_from(new, booked.sum() - before.sum()))
  }

  proof served_as_booked(plan, earlier, before[..new])
  prove every other: Plan {
    served(other, earlier) <= earlier.sum()
      and has_all(other, earlier) == (served(other, earlier) == earlier.sum())
  } by {
    all_is_the_most(other, earlier)
  }

  if not plan.is_possible(forecast.cohorts, offers) { panic("a flow keeps to its capacities") }
  :fits(plan)
}

// What the forecast has for each offer if the last one is left out.
fn booked_before(forecast: Forecast, offers: [Offer]) -> List<Size> {
  require not offers.is_empty()
  spec earlier = forecast.wanted_by(offers)[..offers.size - 1]
  claim result.size == offers.size and result[earlier.size] == 0
  claim every offer, showings in earlier { result[offer] <= showings }
  claim every other: Plan {
    if other.keeps_limits(forecast.cohorts, offers) { served(other, earlier) <= result.sum() }
  }

  var wanted = forecast.wanted_by(offers)
  wanted[offers.size - 1] = 0
  prove every other: Plan { served(other, earlier) == served(other, wanted) } by {
    last_is_apart(other, wanted)
  }

  fullest_plan(forecast.cohorts, offers, wanted).totals(offers.size)
}

// Has the solver book what's wanted, and checks by its cut that no plan could have more of it.
fn fullest_plan(cohorts: [Cohort], offers: [Offer], wanted: [Size]) -> Plan {
  require wanted.size == offers.size
  claim every offer, showings in wanted { result.booked(offer) <= showings }
  claim every other: Plan {
    if other.keeps_limits(cohorts, offers) {
      served(other, wanted) <= result.totals(offers.size).sum()
    }
  }

  (plan, cut) = allocate_with_cut(cohorts, offers, wanted)
  booked = plan.totals(offers.size)
  for offer, showings in wanted {
    if booked[offer] > showings { panic("a flow gives no offer more than it wants") }
  }

  if cut.ceiling(cohorts, offers, wanted) != booked.sum() { panic("a maximum flow fills its cut") }
  plan
}

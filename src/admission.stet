// Decides whether a new promise fits beside the existing ones.
import ./allocation { allocate }
import ./forecast { Forecast }
import ./offer { Offer }
import ./plan { Plan }

// An offer that fits comes with the plan that shows it. One that doesn't comes with the most
// showings that would.
pub type Verdict = fits(Plan) | only_room_for(Size)

// The new offer is the last of `offers`, which the forecast was made for.
//
// Earlier promises keep whatever the forecast had for them, though they may be moved to other
// readers and days. So one that's already short blocks only the offers that would take from it.
pub fn decide(forecast: Forecast, offers: [Offer]) -> Verdict {
  require not offers.is_empty()
  spec last = offers.size - 1

  claim if result is :fits(plan) {
    plan.keeps_limits(forecast.cohorts, offers)
      and plan.totals(offers.size)[last] * forecast.turnout_for(last) >= offers[last].owed() * 100
      and plan.totals(offers.size)[..last] == booked_before(forecast, offers)[..last]
  }

  // No promise counts on more than the plan's pages, or than the brand's turnout would give.
  claim if result is :fits(plan) {
    plan.totals(offers.size)[last] >= offers[last].owed()
      and plan.totals(offers.size)[last] * forecast.turnout >= offers[last].owed() * 100
  }

  // An audience that isn't expected to come is promised nothing.
  claim if forecast.turnout_for(last) == 0 { result is :only_room_for(0) }

  new = offers.size - 1
  if forecast.turnout_for(new) == 0 { return :only_room_for(0) }

  before = booked_before(forecast, offers)
  var wanted = copy before
  wanted[new] = forecast.to_book(new, offers[new].owed())

  plan = allocate(forecast.cohorts, offers, wanted)
  booked = plan.totals(offers.size)
  if booked != wanted {
    return :only_room_for(forecast.expected_from(new, booked.sum() - before.sum()))
  }

  if not plan.is_possible(forecast.cohorts, offers) { panic("a flow keeps to its capacities") }
  :fits(plan)
}

// What the forecast has for each offer if the last one is left out.
fn booked_before(forecast: Forecast, offers: [Offer]) -> List<Size> {
  require not offers.is_empty()
  claim result.size == offers.size

  var wanted = forecast.wanted_by(offers)
  wanted[offers.size - 1] = 0
  allocate(forecast.cohorts, offers, wanted).totals(offers.size)
}

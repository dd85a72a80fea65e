import ./samples { at, forecast_of, loan_for, reader_with, sample_offer }
import ./small_worlds { World }

test "a broad offer moves over to leave a narrow one its only readers" {
  var offers = [sample_offer("broad", 1), sample_offer("narrow", 1)]
  offers[1].terms.category = "broad"
  offers[1].terms.audience.all_of = ["students"]
  var readers = List.filled(2, reader_with([(-1, 1)]))
  readers[each(0, 1)].segments = ["students"]

  cohorts = forecast_of(readers, offers, at(0, 0)).cohorts
  expect allocate(cohorts, offers, [1, 1]).totals(2) == [1, 1]
  expect allocate(cohorts, offers, [0, 5]).totals(2) == [0, 1]
}

test "the flow books what real pages could hold, and no way of filling them does better" (
  world: World,
) {
  offers = world.real_offers()
  cohorts = forecast_of(world.real_readers(), offers, at(0, 0)).cohorts
  plan = allocate(cohorts, offers, offers.map(offer => offer.owed()))
  totals = plan.totals(3)

  useful =
    world.outcomes().filter(counts => [0, 1, 2].all(i => counts[i] <= world.offers[i].showings))
  expect plan.is_possible(cohorts, offers)
  expect useful.any(counts => counts[..] == totals[..])
  expect useful.all(counts => counts.sum() <= totals.sum())
}

test "the flow's cut comes to just what its plan has" (world: World) {
  offers = world.real_offers()
  cohorts = forecast_of(world.real_readers(), offers, at(0, 0)).cohorts
  wanted = offers.map(offer => offer.owed())
  (plan, cut) = allocate_with_cut(cohorts, offers, wanted)
  expect cut.ceiling(cohorts, offers, wanted) == plan.totals(3).sum()
}

test "a million readers can have more showings on a day than one of the solver's edges takes" {
  offers = List.filled_by(6, number => Offer { id: "{number}", terms: loan_for([], 1_000_000_000) })
  one = forecast_of([reader_with([(-1, 5_000)])], offers, at(0, 0)).cohorts[0]
  (cohorts, wanted) = ([Cohort { ..one, readers: 1_000_000 }], offers.map(offer => offer.owed()))
  (plan, cut) = allocate_with_cut(cohorts, offers, wanted)
  expect plan.totals(6).sum() == 5_000_000_000
  expect cut.ceiling(cohorts, offers, wanted) == 5_000_000_000
}

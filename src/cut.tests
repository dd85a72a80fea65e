import ./samples { at, day, forecast_of, reader_with, sample_offer }

// One reader has 3 pages on each of two days. Offer 0 is held back, and offer 1 wants 5 showings.
fn ceiling_of(limits: [Limit]) -> Int? {
  var offers = [sample_offer("a", 100), sample_offer("b", 5)]
  offers[1].terms.starts = day(6)  // That's the second day, so the two aren't joined.
  cohorts = forecast_of([reader_with([(-2, 3), (-1, 3)])], offers, at(0, 0)).cohorts
  Cut { held_back: [true, false], limits: [Set.of(limits)] }.ceiling(cohorts, offers, [100, 5])
}

test ceiling_of {
  [:category(0, "a"), :category(1, "a")] => 11
  [:category(0, "a"), :places(1)]        => 14
  [:in_all(0)]                           => 1_005
  [:category(0, "a")]                    => none
  [:category(0, "a"), :category(1, "b"), :in_day(1, 1), :in_all(1)] => none
}

test "a cut has to have every offer and every cohort" {
  offers = [sample_offer("a", 100)]
  cohorts = forecast_of([reader_with([(-1, 3)])], offers, at(0, 0)).cohorts
  expect Cut { held_back: [], limits: [Set()] }.ceiling(cohorts, offers, [100]) is none
  expect Cut { held_back: [true], limits: [] }.ceiling(cohorts, offers, [100]) is none
}

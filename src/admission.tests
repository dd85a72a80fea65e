import random
import ./names { Names }
import ./reader { Reader }
import ./samples { at, day, forecast_of, reader_with, room_in, sample_offer }
import ./small_worlds { World }

test "an offer fits just when some way of filling the pages has all of it and costs the rest nothing" (
  world: World,
) {
  (first, second, new) = (world.offers[0], world.offers[1], world.offers[2])
  outcomes =
    world.outcomes().filter(counts => counts[0] <= first.showings and counts[1] <= second.showings)
  best = outcomes.map(counts => counts[0] + counts[1]).max()
  room = outcomes.filter(counts => counts[0] + counts[1] == best).map(counts => counts[2]).max()

  offers = world.real_offers()
  match decide(forecast_of(world.real_readers(), offers, at(0, 0)), offers) {
    :fits(_) => expect (room else 0) >= new.showings
    :only_room_for(found) => expect found < new.showings and room == Int(found)
  }
}

test "a lower turnout leaves less room" {
  // The last week had half of the average, and the next ten days repeat 30 pages.
  readers = [reader_with([(-28, 20), (-21, 10), (-14, 5), (-7, 5)])]
  for showings in [15, 16] {
    offers = [sample_offer("a", showings)]
    verdict = decide(forecast_of(readers, offers, at(0, 0)), offers)
    expect if showings == 15 { verdict is :fits(_) } else { verdict is :only_room_for(15) }
  }
}

test "a tenth of the readers give nearly the room that all of them do" {
  set_time_limit(120s)
  var rng = random.new(each(1, 2, 3))
  readers = List.filled_by(3_000, number => {
    keenness = 1 + rng.below(7)
    var reader = reader_with([])
    for day in -7..0 {
      if rng.below(8) < keenness { reader.usage.record(at(day, 9), 1 + rng.below(keenness)) }
    }

    if rng.below(3) == 0 { reader.segments.push("savers") }
    if number < 20 { reader.segments.push("private") }
    reader
  })

  var offers = [sample_offer("loans", 30_000), sample_offer("rival", 1_000_000)]
  offers[1].terms.category = "loans"
  offers[1].terms.audience.all_of = [each("savers", "private")]
  offers[1].terms.max_per_reader = 10

  sampled = forecast_of(readers, offers, at(0, 0), max_work: 1_400)
  (exact, rough) =
    (room_in(forecast_of(readers, offers, at(0, 0)), offers), room_in(sampled, offers))
  expect sampled.cohorts.size <= 350 and exact > 0
  expect (rough - exact).abs() * 100 <= exact * 3
}

// In each town, 65 readers open a page every day, and 35 once a month.
fn towns(count: Size) -> List<Reader> {
  daily = reader_with(List.filled_by(28, i => (i - 28, Size(1))))
  List.filled_by(100 * count, number => {
    var reader = if number % 100 < 65 { daily } else { reader_with([(-1, 1)]) }
    reader.segments = ["town-{number / 100}"]
    reader
  })
}

// An offer for the 168 days from today, in which each town opens 65 × 168 + 35 × 6 pages.
fn long_offer(id: Str, take segments: Names, showings: Int) -> Offer {
  var offer = sample_offer(id, showings)
  offer.terms.audience.all_of = segments
  offer.terms.ends = day(167)
  offer
}

// Offers on the same days are joined so well that the service's budget keeps every reader. So these
// end on different days, or have a smaller budget, or both.
test "many long offers don't change how much room a town has" {
  (are_staggered, max_work, most_kept) =
    each((true, 500_000, 800), (true, 50_000, 120), (false, 10_000, 120))
  pages = 65 * 168 + 35 * 6
  others = List.filled_by(59, number => {
    var offer = long_offer("offer-{number}", if number < 29 { ["town-{number}"] } else { [] }, 1)
    if are_staggered { offer.terms.ends = day(167 - number) }
    offer
  })

  offers = others + [long_offer("new", ["town-{each(0, 1)}"], 1_000_000)]
  sampled = forecast_of(towns(29), offers, at(0, 0), max_work)
  expect sampled.cohorts.size <= most_kept
  expect pages * 9 / 10 <= room_in(sampled, offers) <= pages
}

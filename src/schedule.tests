import ./offer { Terms }
import ./samples { day, loan_for }

type Weeks = Int where 1 <= it <= 4
type FewPages = Int where 0 <= it <= 2
type Ahead = Int where 0 <= it <= 90
type Soon = Int where 0 <= it <= 3

test "joined days have the pages and the offers that each day has by itself" (
  spans: [(Ahead, Ahead); 4],
  accepts: [Bool; 4],
  pages: [FewPages; 28],
  weeks: Weeks,
  pages_today: FewPages,
  kept_apart: Soon,
) {
  offers = spans.map(((first, more)) => {
    Offer {
      id: "",
      terms: Terms { ..loan_for([], 1), starts: day(first), ends: day(first + more) },
    }
  })

  (cycle, dates) = (pages[..7 * weeks].map(count => Size(count)), day(0).through(day(180)))
  var alone = List<(Int, OfferSet)>()
  for ahead, date in dates {
    var running = no_offers
    for position, offer in offers {
      if offer.terms.runs_on(date) and accepts[position] { running.add(position) }
    }

    alone.push((if ahead == 0 { pages_today } else { cycle[ahead % cycle.size] }, running))
  }

  var joined = List<(Int, OfferSet)>()
  (schedule, own) = (Schedule.new(offers, dates), Pages.new(pages_today, cycle))
  accepted = OfferSet.of_those(accepts, is_accepted => is_accepted)
  days = schedule.days_for(accepted, own, kept_apart)
  expect schedule.size_for(accepted, own, kept_apart) == days.sum(each => each.offers.size())
  expect are_distinct(days)
  for alike in days {
    in_run = alone[alike.run.from..alike.run.from + alike.run.length]
    expect in_run.all(each => each.1 == alike.offers)
    expect in_run.count(each => each.0 == alike.pages) == alike.count
    expect alike.run.length == 1 or alike.run.from > kept_apart
    joined.grow_by(alike.count, (alike.pages, alike.offers))
  }

  expect joined.sorted()
    == alone.filter(((count, running)) => count > 0 and not running.is_empty()).sorted()
}

// Each of these is a run's first day and its length, and how many of its days are joined.
fn could_be_joined(days: [(Size, Size, Size)]) -> Bool {
  are_distinct(days.map(((from, length, count)) => {
    AlikeDays { run: Run { from, length }, count, pages: 1, offers: no_offers }
  }))
}

test "joined days can't be more than their runs have" {
  expect could_be_joined([(0, 1, 1), (1, 7, 5), (1, 7, 2), (8, 2, 2)])
  expect not could_be_joined([(1, 7, 8)]) and not could_be_joined([(1, 7, 5), (1, 7, 3)])
  expect not could_be_joined([(1, 7, 7), (7, 2, 2)])
}

import ./campaigns
import ./names { Name }
import ./offer { Terms }
import ./samples { at, forecast_of, loan, loan_for, reader_with }
import ./small_worlds { World }

// Each of these has a student and a saver, who open 100 pages each in the offers' ten days.
fn shortfalls(offers: [Offer]) -> Text {
  var readers = List.filled(2, reader_with([(-1, 100)]))
  readers[0].segments = ["students"]
  readers[1].segments = ["savers"]
  found = outlooks(forecast_of(readers, offers, at(0, 0)), offers, at(0, 0))
  found
    .map(outlook => {
      shortfall = outlook.shortfall else return "none"
      "{shortfall.showings}({shortfall.rivals.join(",")})"
    })
    .join(" ")
}

fn offer_to(segment: Str, id: Str, showings: Int) -> Offer {
  Offer { id, terms: loan_for([segment], showings) }
}

test "offers share a shortfall only with those that need the same pages" {
  students = [offer_to("students", "a", 90), offer_to("students", "b", 30)]
  expect shortfalls(students + [offer_to("savers", "c", 100)]) == "15(b) 5(a) none"
  expect shortfalls(students + [offer_to("savers", "c", 100), offer_to("savers", "d", 100)])
    == "15(b) 5(a) 50(d) 50(c)"
}

test "what's out of an offer's own reach isn't put down to its rivals" {
  var limited = offer_to("students", "a", 1_000)
  limited.terms.max_per_reader = 10
  expect shortfalls([limited, offer_to("students", "b", 90)]) == "990() none"
  expect shortfalls([limited, offer_to("students", "b", 100)]) == "991(b) 10(a)"
  expect shortfalls([offer_to("nobody", "a", 7)]) == "7()"
}

test "there's a warning just when no way of filling the pages keeps every promise" (world: World) {
  offers = world.real_offers()
  found = outlooks(forecast_of(world.real_readers(), offers, at(0, 0)), offers, at(0, 0))
  can_keep_all =
    world.outcomes().any(counts => [0, 1, 2].all(i => counts[i] >= world.offers[i].showings))
  expect found.all(outlook => outlook.shortfall is none) == can_keep_all
}

test "some way of filling the pages gives each offer all that its warning leaves it" (
  world: World,
) {
  offers = world.real_offers()
  found = outlooks(forecast_of(world.real_readers(), offers, at(0, 0)), offers, at(0, 0))
  left = List.filled_by(3, i => offers[i].owed() - (found[i].shortfall?.showings else 0))
  expect world.outcomes().any(counts => [0, 1, 2].all(i => counts[i] >= left[i]))
}

type Members = Int where 1 <= it <= 30
type Percent = Int where 1 <= it <= 100
type Soon = Int where 0 <= it <= 3

// An offer to some of four clubs, or else to everyone, for a share of the room that it has alone.
data Wish { clubs: [Bool; 4], first: Soon, more_days: Soon, category: Soon?, share: Percent }

fn Wish.terms(self) -> Terms {
  clubs = [0, 1, 2, 3].filter(club => @clubs[club]).map(club => Name("club-{club}"))
  terms = loan(1, @first, @first + @more_days, clubs)
  if @category is some(number) { Terms { ..terms, category: "category-{number}" } } else { terms }
}

test "any offers are warned of all that they'd lack between them with the feed to themselves" (
  clubs: [Members; 4],
  wishes: [Wish; 5],
) {
  var brand = campaigns.Brand {}
  for club, members in clubs { brand.add_regulars(members, "club-{club}", campaigns.daily) }
  brand.offers = List.filled_by(wishes.size, position => {
    (terms, share) = (wishes[position].terms(), wishes[position].share)
    showings = (brand.room_for(terms) * share).ceil_div(100)
    Offer { id: "{position}", terms: Terms { ..terms, showings } }
  })

  brand.review(at(0, 0))
  cohorts = forecast_of(brand.readers, brand.offers, at(0, 0)).cohorts
  for group in 1..32 {
    members = [0, 1, 2, 3, 4].filter(offer => ((group >> offer) & 1) == 1)
    wanted: List<Size> =
      List.filled_by(5, offer => if members.has(offer) { brand.offers[offer].owed() } else { 0 })
    lacking = wanted.sum() - allocate(cohorts, brand.offers, wanted).totals(5).sum()
    warned = members.sum(offer => warnings(brand)[offer])
    expect warned >= lacking

    // All five are warned of no more than that, apart from rounding.
    if members.size == 5 { expect warned < lacking + 5 }
  }
}

// The count that each offer is urgent until, and its chances, on day 0 with 100 daily readers.
fn urgent(offers: [Offer]) -> Text {
  var brand = campaigns.Brand { offers }
  brand.add_regulars(20, "students", campaigns.daily)
  brand.add_regulars(80, "savers", campaigns.daily)
  found = outlooks(forecast_of(brand.readers, offers, at(0, 0)), offers, at(0, 0))
  List.filled_by(offers.size, i => { "{found[i].urgent_until}/{found[i].chances_today}" }).join(" ")
}

fn between(first: Int, last: Int, showings: Int, delivered: Size = 0) -> Offer {
  Offer { id: "{showings}", terms: loan(showings, first, last), delivered }
}

test "what's urgent is what the later days can't give, to an offer or to rivals between them" {
  expect urgent([between(0, 9, 900)]) == "0/100"
  expect urgent([between(0, 9, 930)]) == "30/100"
  expect urgent([between(0, 9, 500), between(0, 0, 30)]) == "0/100 30/100"
  expect urgent([between(0, 9, 750), between(0, 9, 250)]) == "75/100 25/100"
  expect urgent([between(0, 9, 540), between(5, 9, 400)]) == "40/100 0/0"
  expect urgent([between(0, 9, 500), offer_to("students", "narrow", 190)]) == "0/100 10/20"
}

test "rivals that are short may each press for just the same share of their promises" {
  expect urgent([between(0, 9, 1_950), between(0, 0, 50)]) == "75/100 25/100"
  expect urgent([between(-1, 0, 300, delivered: 100), between(0, 0, 100)]) == "150/100 50/100"
  expect urgent([between(-1, 0, 300, delivered: 290), between(0, 0, 200)]) == "0/100 100/100"
}

fn warnings(brand: campaigns.Brand) -> List<Int> {
  brand.offers.map(offer => Int(offer.outlook?.shortfall?.showings else 0))
}

test "a club's shortfall isn't put down to a wide rival that has lost one reader" {
  var brand = campaigns.Brand {}
  brand.add_regulars(100, "club", campaigns.daily)
  brand.add_regulars(1_000, "others", campaigns.daily)
  brand.promise(loan(10_000, 1, 10))
  for _ in 0..2 { brand.promise(loan(500, 1, 10, ["club"])) }

  brand.opt_out(0, 50)
  brand.review(at(0, 0))
  expect warnings(brand) == [0, 250, 250]

  brand.opt_out(100, 101)
  brand.review(at(0, 1))
  expect warnings(brand) == [10, 250, 250]

  brand.play(0, 10)
  expect brand.delivered() == [9_990, 250, 250]
}

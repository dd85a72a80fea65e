// Draws campaigns, to see that promises are kept when the readers come, and that a shortfall is
// shared when they don't.
import random
import ./campaigns { Brand, Habit, brand_of, daily, weekdays }
import ./names { Name }
import ./offer { Terms }
import ./samples { loan }

type Percent = Int where 1 <= it <= 100
type Few = Int where 0 <= it <= 4

fn Brand.promise_share(edit self, terms: Terms, percent: Int) {
  showings = @room_for(terms) * percent / 100
  if showings > 0 { @promise(Terms { ..terms, showings }) }
}

// The inner offer has some or all of the outer one's days, and some or all of its readers.
data Nested {
  days_before: Few,
  more_days: Few,
  days_after: Few,
  is_for_students: Bool,
  is_accepted_first: Bool,
  shares: [Percent; 2],
}

test "two offers are both delivered, if one's days and readers are among the other's" (
  pair: Nested,
  savers_hour: Few,
  has_weekends: Bool,
) {
  habit = if has_weekends { daily } else { weekdays }
  var brand = Brand {}
  brand.add_regulars(8, "students", habit)
  brand.add_regulars(12, "savers", Habit { ..habit, hour: 7 + savers_hour })

  (first, last) = (4 + pair.days_before, 4 + pair.days_before + pair.more_days)
  var offers = [
    loan(1, 4, last + pair.days_after),
    loan(1, first, last, if pair.is_for_students { ["students"] } else { [] }),
  ]

  if pair.is_accepted_first { offers.reverse() }
  for position, terms in offers { brand.promise_share(terms, pair.shares[position]) }
  brand.play(0, last + pair.days_after)
  expect brand.delivered() == brand.promised() and brand.warned.is_empty()
}

type Leavers = Int where 1 <= it <= 15

test "a long offer and a short one lose the same share, when their readers opt out" (
  first: Few,
  more_days: Few,
  short_share: Percent,
  leavers: Leavers,
) {
  var brand = brand_of(20, daily)
  brand.promise_share(loan(1, first, first + more_days), short_share)
  brand.promise_share(loan(1, 0, 9), 100)
  brand.opt_out(0, leavers)

  brand.play(0, 9)
  expect brand.delivered().sum() == 10 * (20 - leavers)
  for offer in brand.offers {
    expect (offer.delivered - offer.terms.showings * (20 - leavers) / 20).abs() <= 1
  }
}

const segments: List<Text> = ["students", "savers", "owners"]

// Every day, on weekdays, or on a few days of the week.
fn draw_week(edit rng: random.Rng) -> [Size; 7] {
  pages = if rng.below(4) == 0 { 2 } else { 1 }
  kind = rng.below(3)
  var week: [Size; 7] = [0; 7]
  for weekday in 0..7 {
    comes = kind == 0 or if kind == 1 { weekday < 5 } else { rng.below(3) == 2 }
    if comes { week[weekday] = pages }
  }

  week
}

fn draw_terms(edit rng: random.Rng, categories: Int, has_limits: Bool) -> Terms {
  first = rng.below(7)
  last = first + [0, 1, 2, 4, 6, 13, 20][rng.below(7)]
  var terms = loan(1, first, last)
  terms.audience.any_of = segments.filter(_ => rng.below(3) == 0).map(name => Name(name))
  terms.category = "category-{rng.below(categories)}"
  if has_limits {
    terms.max_per_reader = [1, 3, 10, 1_000][rng.below(4)]
    terms.max_per_reader_per_day = [1, 2, 1_000][rng.below(3)]
  }

  terms
}

// 90 readers, and up to six offers that each take so much of the room that's left to them. In half
// of the brands each segment has its own hour, and in half the offers have low limits per reader.
fn draw_brand(seed: Int, percent: Int) -> Brand {
  var rng = random.new(seed), brand = Brand {}
  for _ in 0..90 {
    segment = rng.below(3)
    hour = [9, 13, 17][if seed % 2 == 0 { segment } else { rng.below(3) }]
    brand.add_regulars(1, segments[segment], Habit { pages: draw_week(edit rng), hour })
  }

  categories = 1 + rng.below(3)
  for _ in 0..6 {
    brand.promise_share(draw_terms(edit rng, categories, seed % 4 < 2), percent)
  }

  brand
}

// How many of 200 brands broke a promise, and how many showings they lacked between them.
fn broken_promises(percent: Int) -> (Int, Int) {
  var brands = 0, showings = 0
  for seed in 0..200 {
    var brand = draw_brand(seed, percent)
    brand.play(0, 26)
    lacking = brand.offers.sum(offer => offer.owed())
    if lacking > 0 { brands += 1 }
    showings += lacking
  }

  (brands, showings)
}

// README.md gives the figures that these two find.
test "promises are kept when each takes half of the room that's left" {
  set_time_limit(120s)
  (brands, showings) = broken_promises(50)
  expect brands <= 2 and showings <= 10
}

test "promises are seldom broken, and by little, when each takes four fifths" {
  set_time_limit(120s)
  (brands, showings) = broken_promises(80)
  expect brands <= 14 and showings <= 80
}

// Draws brands with overlapping audiences, mixed habits and long offers, to compare what a sample
// of the readers gives with what all of them do.
import random
import ./allocation { allocate }
import ./forecast { Cohort, Forecast, ReaderDay }
import ./names { Names }
import ./offer { Offer, Terms, max_showings }
import ./reader { Reader }
import ./samples { at, day, forecast_of, loan_for, reader_with, room_in }

const interests = 6

// In a busy brand most readers come every day. In a crowded one, nearly half of the offers are to a
// region each and as many are to everyone, which leaves a sample the fewest readers.
data Shape { is_busy: Bool, is_crowded: Bool, has_limits: Bool, has_same_days: Bool, regions: Int }

// A few readers are keen, and have more of the interests. So the overlaps have most of the pages.
fn Shape.draw_reader(self, edit rng: random.Rng, last_day: Int) -> Reader {
  percent = if @is_busy { [50, 100, 100][rng.below(3)] } else { [5, 10, 20, 50, 100][rng.below(5)] }
  is_keen = rng.below(100) < 4
  days = List.filled_by(29 + last_day, i => i - 28).filter(_ => rng.below(100) < percent)
  var reader =
    reader_with(days.map(ago => (ago, Size(1 + rng.below(if is_keen { 30 } else { 3 })))))
  reader.segments = ["region-{rng.below(@regions)}"]
  for interest in 0..interests {
    if rng.below(100) < (if is_keen { 50 } else { 3 + 3 * interest }) {
      reader.segments.push("interest-{interest}")
    }
  }

  reader
}

// The category and the audience of the offer at this position.
fn Shape.draw_aim(self, edit rng: random.Rng, position: Int, categories: Int) -> (Text, Names) {
  if @is_crowded {
    if position < interests { return ("loans", ["interest-{position}"]) }
    return if position % 2 == 0 { ("shops", ["region-{position / 2 - 3}"]) } else { ("travel", []) }
  }

  (region, interest) = ("region-{rng.below(@regions)}", "interest-{rng.below(interests)}")
  segments: Names = match rng.below(4) {
    0 => []
    1 => [region]
    2 => [interest]
    else => [region, interest]
  }

  ("category-{rng.below(categories)}", segments)
}

fn Shape.draw_offers(self, edit rng: random.Rng, count: Size) -> List<Offer> {
  categories = [1, 3, 10][rng.below(3)]
  offers = List.filled_by(count, position => {
    (category, segments) = @draw_aim(edit rng, position, categories)
    var terms = Terms { ..loan_for(segments, 1), category, ends: day(180) }
    if not @has_same_days {
      terms.starts = day(rng.below(45))
      terms.ends = day(180 - rng.below(90))
    }

    if @has_limits {
      terms.max_per_reader = [1, 3, 10, 50, 1_000][rng.below(5)]
      terms.max_per_reader_per_day = [1, 2, 1_000][rng.below(3)]
    }

    Offer { id: "{position}", terms }
  })

  // The last offer is the one to decide, so in a crowded brand it's a loan.
  offers[1..] + offers[..1]
}

data DrawnBrand { readers: List<Reader>, offers: List<Offer> }

// Only `stayed` in a hundred of the readers may have come in the last week.
fn draw_brand(seed: Int, reader_count: Size, offer_count: Size, stayed: Int = 100) -> DrawnBrand {
  var rng = random.new(seed)
  shape = Shape {
    is_busy: seed % 2 == 0,
    is_crowded: seed / 2 % 2 == 0,
    has_limits: seed / 4 % 2 == 0,
    has_same_days: rng.below(4) == 0,
    regions: (offer_count - interests) / 2,
  }

  readers = List.filled_by(reader_count, _ => {
    last_day = if rng.below(100) < stayed { -1 } else { -8 }
    shape.draw_reader(edit rng, last_day)
  })

  DrawnBrand { readers, offers: shape.draw_offers(edit rng, offer_count) }
}

fn DrawnBrand.forecast(self, max_work: Size) -> Forecast {
  forecast_of(@readers, @offers, at(0, 0), max_work)
}

const unsampled = 1_000_000_000

// The room that each offer would have with the feed to itself.
fn own_rooms(found: Forecast, offer_count: Size) -> List<Size> {
  reaches = found.cohorts.map(cohort => cohort.reaches(offer_count))
  List.filled_by(offer_count, offer => {
    var booked = 0
    for position, cohort in found.cohorts { booked += cohort.readers * reaches[position][offer] }
    found.expected_from(offer, booked)
  })
}

type Percent = Int where 1 <= it <= 100
type Budget = Int where 0 <= it <= 20_000

test "a sample leaves room for each offer that has some, and no more than it has" (
  seed: u16,
  stayed: Percent,
  max_work: Budget,
) {
  brand = draw_brand(seed, 200, 14, stayed)
  whole = own_rooms(brand.forecast(unsampled), 14)
  for offer, room in own_rooms(brand.forecast(max_work), 14) {
    expect min(whole[offer], 1) <= room <= whole[offer]
  }
}

test "a sample with a 25th of the service's budget leaves each offer a third of its room" (
  seed: u16,
) {
  brand = draw_brand(seed, 300, 14)
  whole = own_rooms(brand.forecast(unsampled), 14)
  for offer, room in own_rooms(brand.forecast(20_000), 14) { expect room >= whole[offer] / 3 }
}

// Each earlier offer is promised a share of its own room, or else one showing.
test "a sample never adds to an offer's room beside any one rival" (
  seed: u16,
  stayed: Percent?,
  shares: [Percent?; 13],
  max_work: Budget,
) {
  var brand = draw_brand(seed, 200, 14, stayed else 100)
  for offer, room in own_rooms(brand.forecast(unsampled), 14)[..13] {
    brand.offers[offer].terms.showings = max(room * (101 - (shares[offer] else 101)) / 100, 1)
  }

  brand.offers[13].terms.showings = max_showings
  sampled = room_in(brand.forecast(max_work), brand.offers)
  for rival in brand.offers[..13] {
    pair = DrawnBrand { ..brand, offers: [rival, brand.offers[13]] }
    expect sampled <= room_in(pair.forecast(unsampled), pair.offers)
  }
}

// The most that these offers could have between them, with the feed to themselves.
fn room_between(found: Forecast, offers: [Offer], group: [Size]) -> Int {
  cohorts = found.cohorts.map(cohort => Cohort {
    ..cohort,
    days: cohort.days.map(each => ReaderDay {
      ..each,
      allowances: each.allowances.filter(daily => group.has(daily.offer)),
    }),
  })

  wanted = List.filled(offers.size, Size(max_showings))
  allocate(cohorts, offers, wanted).totals(offers.size).sum()
}

// The last offer and two to five of its rivals. Those to everyone would hide the others' overlaps,
// so they're mostly left out.
fn DrawnBrand.draw_group(self, edit rng: random.Rng) -> List<Size> {
  (last, takes_wide) = (@offers.size - 1, rng.below(4) == 0)
  rivals = List.filled_by(last, offer => Size(offer)).filter(offer => {
    terms = @offers[offer].terms
    terms.category == @offers[last].terms.category
      and (takes_wide or not terms.audience.any_of.is_empty())
  })

  count = min(2 + rng.below(4), rivals.size)
  rng.sample(rivals, count) + [last]
}

// What the service's sample has, for each thousand that all of the readers have.
data Ratios { alone: List<Int>, in_groups: List<Int> }

fn ratios(seed: Int, reader_count: Size, group_count: Size) -> Ratios {
  brand = draw_brand(seed, reader_count, 60)
  sampled = forecast_of(brand.readers, brand.offers, at(0, 0))
  rooms = own_rooms(sampled, 60)
  alone = List.filled_by(60, offer => {
    whole = forecast_of(brand.readers, brand.offers[offer..offer + 1], at(0, 0), unsampled)
    rooms[offer] * 1_000 / own_rooms(whole, 1)[0]
  })

  var rng = random.new(seed)
  in_groups = List.filled_by(group_count, _ => {
    group = brand.draw_group(edit rng)
    offers = group.map(offer => brand.offers[offer])
    whole = forecast_of(brand.readers, offers, at(0, 0), unsampled)
    room_between(sampled, brand.offers, group) * 1_000
      / room_between(whole, offers, List.filled_by(group.size, offer => Size(offer)))
  })

  Ratios { alone, in_groups }
}

// README.md gives the figures for 200 such brands, with 20,000 readers each.
test "rivals have at most 7% too much between them, among 60 long offers" {
  set_time_limit(120s)
  found = ratios(each(0..8), 3_000, 4)
  expect found.in_groups.all(ratio => 900 <= ratio <= 1_070)
  expect found.alone.all(ratio => 850 <= ratio <= 1_000)
}

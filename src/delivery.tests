// Plays whole campaigns through the forecast, admission, reviews, pacing and placement, to see that
// promises which were accepted are really kept.
import random
import ./admission
import ./offer { Offer, Terms }
import ./outlook { outlooks }
import ./placement
import ./reader { Reader }
import ./samples { at, day, forecast_of, loan_for, reader_with }

type Brand { readers: List<Reader> = [], offers: List<Offer> = [] }

// Adds readers who opened a page on each of these days.
fn Brand.add_readers(edit self, count: Size, segment: Str, days: [Int]) {
  var reader = reader_with(days.map(number => (number, Size(1))))
  reader.segments = [segment]
  @readers.grow_by(count, reader)
}

fn Brand.promise(edit self, terms: Terms) {
  @offers.push(Offer { id: "offer-{@offers.size}", terms })
  expect admission.decide(forecast_of(@readers, @offers, at(0, 0)), @offers) is :fits(_)
}

// Reviews the offers at midnight. At 09:00, in order, the readers who come open a page.
fn Brand.play_day(edit self, number: Int, comes: fn(Size) -> Bool) {
  midnight = at(number, 0)
  found = outlooks(forecast_of(@readers, @offers, midnight), @offers, midnight)
  for position, outlook in found { @offers[position].outlook = outlook }

  for position in 0..@readers.size {
    if not comes(position) { continue }
    _ = @readers[position].start_visit("{number}", at(number, 9))
    for shown in placement.load_page(edit @readers[position], @offers, 0, "", at(number, 9)) {
      index = @offers.find_where(offer => offer.id == shown.id) else panic("it's one of them")
      @offers[index] = shown
    }
  }
}

fn Brand.delivered(self) -> List<Int> { @offers.map(offer => Int(offer.delivered)) }

const every_day = [-7, -6, -5, -4, -3, -2, -1]

test "a broad offer leaves a narrow one its readers, though they come first" {
  var brand = Brand {}
  for segment in ["students", "savers"] { brand.add_readers(10, segment, every_day) }
  brand.promise(loan_for([], 100))
  brand.promise(loan_for(["students"], 100))
  for number in 0..10 {
    brand.play_day(number, _ => true)
    expect brand.delivered() == [10 * (number + 1), 10 * (number + 1)]
  }
}

test "an offer runs ahead if a later one has been promised its last days" {
  var brand = Brand {}
  brand.add_readers(10, "savers", every_day)
  brand.promise(loan_for([], 50))
  brand.promise(Terms { ..loan_for([], 50), starts: day(5) })
  for number in 0..10 { brand.play_day(number, _ => true) }
  expect brand.delivered() == [50, 50]
}

test "an offer runs ahead if its readers don't come at the weekend" {
  var brand = Brand {}
  brand.add_readers(10, "savers", every_day[..5])
  brand.promise(Terms { ..loan_for([], 35), ends: day(6) })
  var totals = List<Int>()
  for number in 0..7 {
    brand.play_day(number, _ => number < 5)
    totals.push(brand.delivered()[0])
  }

  expect totals == [5, 11, 19, 27, 35, 35, 35]
}

test "promises that fill nine tenths of the room are kept when readers come at random" {
  set_time_limit(120s)
  var rng = random.new(each(1, 2, 3)), brand = Brand {}
  segments = ["students", "savers", "owners"]
  for position in 0..600 {
    days = List.filled_by(28, i => i - 28).filter(_ => rng.below(5) <= position % 4)
    brand.add_readers(1, segments[rng.below(3)], days)
  }

  for terms in [
    Terms { ..loan_for(["students"], 1), max_per_reader: 3 },
    Terms { ..loan_for(["students", "savers"], 1), starts: day(4), max_per_reader: 2 },
    Terms { ..loan_for([], 1), category: "cards", max_per_reader: 1 },
    Terms { ..loan_for(["savers", "owners"], 1), max_per_reader: 4 },
  ] {
    offers = brand.offers + [Offer { id: "", terms: Terms { ..terms, showings: 1_000_000 } }]
    :only_room_for(room) = admission.decide(forecast_of(brand.readers, offers, at(0, 0)), offers)
      else panic("a million don't fit")
    brand.promise(Terms { ..terms, showings: room * 9 / 10 })
  }

  for number in 0..10 {
    brand.play_day(number, position => rng.below(5) <= position % 4)
  }

  expect brand.delivered() == brand.offers.map(offer => Int(offer.terms.showings))
}

// Plays whole campaigns through the forecast, admission, reviews, pacing and placement, to see that
// promises which were accepted are really kept.
import random
import ./campaigns { Brand }
import ./offer { Terms }
import ./samples { at, day, loan_for, reader_with }

// Adds readers who opened a page on each of these days.
fn Brand.add_readers(edit self, count: Size, segment: Str, days: [Int]) {
  var reader = reader_with(days.map(number => (number, Size(1))))
  reader.segments = [segment]
  @readers.grow_by(count, reader)
}

// Reviews the offers at midnight. At 09:00, in order, the readers who come open a page.
fn Brand.play_day(edit self, number: Int, comes: fn(Size) -> Bool) {
  @review(at(number, 0))
  for position in 0..@readers.size {
    if comes(position) { @visit(position, 1, at(number, 9)) }
  }
}

const every_day = [-7, -6, -5, -4, -3, -2, -1]

test "a broad offer leaves a narrow one its readers, though they come first" {
  var brand = Brand {}
  for segment in ["students", "savers"] { brand.add_readers(10, segment, every_day) }
  brand.promise(loan_for([], 100))
  brand.promise(loan_for(["students"], 100))
  for number in 0..10 {
    brand.play_day(number, _ => true)
    expect brand.delivered() == [10 * (number + 1), 10 * (number + 1)]
  }
}

test "an offer runs ahead if a later one has been promised its last days" {
  var brand = Brand {}
  brand.add_readers(10, "savers", every_day)
  brand.promise(loan_for([], 50))
  brand.promise(Terms { ..loan_for([], 50), starts: day(5) })
  for number in 0..10 { brand.play_day(number, _ => true) }
  expect brand.delivered() == [50, 50]
}

test "an offer runs ahead if its readers don't come at the weekend" {
  var brand = Brand {}
  brand.add_readers(10, "savers", every_day[..5])
  brand.promise(Terms { ..loan_for([], 35), ends: day(6) })
  var totals = List<Int>()
  for number in 0..7 {
    brand.play_day(number, _ => number < 5)
    totals.push(brand.delivered()[0])
  }

  expect totals == [5, 11, 19, 27, 35, 35, 35]
}

test "promises that fill nine tenths of the room are kept when readers come at random" {
  set_time_limit(120s)
  var rng = random.new(each(1, 2, 3)), brand = Brand {}
  segments = ["students", "savers", "owners"]
  for position in 0..600 {
    days = List.filled_by(28, i => i - 28).filter(_ => rng.below(5) <= position % 4)
    brand.add_readers(1, segments[rng.below(3)], days)
  }

  for terms in [
    Terms { ..loan_for(["students"], 1), max_per_reader: 3 },
    Terms { ..loan_for(["students", "savers"], 1), starts: day(4), max_per_reader: 2 },
    Terms { ..loan_for([], 1), category: "cards", max_per_reader: 1 },
    Terms { ..loan_for(["savers", "owners"], 1), max_per_reader: 4 },
  ] {
    brand.promise(Terms { ..terms, showings: brand.room_for(terms) * 9 / 10 })
  }

  for number in 0..10 {
    brand.play_day(number, position => rng.below(5) <= position % 4)
  }

  expect brand.delivered() == brand.offers.map(offer => Int(offer.terms.showings))
}

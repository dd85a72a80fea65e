// Plays whole campaigns through the forecast, admission, reviews, pacing and placement, to see that
// promises which were accepted are really kept.
import random
import ./campaigns { Brand, brand_of, daily, weekdays }
import ./offer { Terms }
import ./samples { day, loan, loan_for, reader_with }

test "a broad offer leaves a narrow one its readers, though they come first" {
  var brand = Brand {}
  for segment in ["students", "savers"] { brand.add_regulars(10, segment, daily) }
  brand.promise(loan_for([], 100))
  brand.promise(loan_for(["students"], 100))
  for number in 0..10 {
    brand.play(number, number)
    expect brand.delivered() == [10 * (number + 1), 10 * (number + 1)]
  }
}

test "an offer runs ahead if a later one has been promised its last days" {
  var brand = brand_of(10, daily)
  brand.promise(loan_for([], 50))
  brand.promise(loan(50, 5, 9))
  brand.play(0, 9)
  expect brand.delivered() == [50, 50]
}

test "an offer runs ahead if its readers don't come at the weekend" {
  var brand = brand_of(10, weekdays)
  brand.promise(loan(35, 0, 6))
  var totals = List<Int>()
  for number in 0..7 {
    brand.play(number, number)
    totals.push(brand.delivered()[0])
  }

  expect totals == [5, 11, 19, 27, 35, 35, 35]
}

test "promises that fill nine tenths of the room are kept when readers come at random" {
  set_time_limit(120s)
  var rng = random.new(each(1, 2, 3)), brand = Brand {}
  segments = ["students", "savers", "owners"]
  for position in 0..600 {
    days = List.filled_by(28, i => i - 28).filter(_ => rng.below(5) <= position % 4)
    past = reader_with(days.map(number => (number, Size(1))))
    brand.add_readers(1, segments[rng.below(3)], past, daily)
  }

  for terms in [
    Terms { ..loan_for(["students"], 1), max_per_reader: 3 },
    Terms { ..loan_for(["students", "savers"], 1), starts: day(4), max_per_reader: 2 },
    Terms { ..loan_for([], 1), category: "cards", max_per_reader: 1 },
    Terms { ..loan_for(["savers", "owners"], 1), max_per_reader: 4 },
  ] {
    brand.promise(Terms { ..terms, showings: brand.room_for(terms) * 9 / 10 })
  }

  brand.play_if(0, 9, position => rng.below(5) <= position % 4)
  expect brand.delivered() == brand.promised()
}

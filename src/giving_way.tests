// Who gives way, in campaigns whose readers come just as forecast, or fall away.
import ./campaigns { Brand, Habit, brand_of, daily, weekdays }
import ./offer { Terms }
import ./samples { at, loan }

test "a long offer gives way to a short one, though it's further behind" {
  var brand = brand_of(50, weekdays)
  brand.promise(loan(500, 5, 32))
  brand.promise(each(loan(30, 7, 7), loan(250, 7, 11)))
  brand.play(0, 32)
  expect brand.delivered() == brand.promised() and brand.warned.is_empty()
}

test "two long offers leave a place to a short one that competes with neither" {
  var brand = brand_of(50, weekdays)
  brand.promise(loan(500, 5, 32))
  brand.promise(Terms { ..loan(500, 5, 32), category: "cards" })
  brand.promise(Terms { ..loan(30, 7, 7), category: "travel" })
  brand.play(0, 32)
  expect brand.delivered() == [500, 500, 30] and brand.warned.is_empty()
}

test "a wide offer leaves the morning's readers to a narrow one that ends on the same day" {
  var brand = Brand {}
  brand.add_regulars(20, "students", weekdays)
  brand.add_regulars(100, "savers", Habit { ..weekdays, hour: 17 })
  brand.promise(loan(60, 5, 7))
  brand.promise(loan(15, 7, 7, ["students"]))
  brand.play(0, 7)
  expect brand.delivered() == [60, 15] and brand.warned.is_empty()
}

test "an offer that opt-outs have left short has all the pages that it may" {
  var brand = brand_of(50, weekdays)
  brand.promise(loan(500, 5, 32))
  brand.promise(Terms { ..loan(30, 7, 7), partner: "acme" })
  for edit reader in brand.readers[20..] { reader.opt_outs.partners = ["acme"] }
  brand.review(at(0, 0))
  expect brand.offers[1].outlook?.shortfall?.showings == 10

  brand.play(0, 32)
  expect brand.delivered() == [500, 20] and not brand.warned.has("offer-0")
  expect brand.readers[20..].all(reader => reader.days_shown("offer-1").is_empty())
}

test "an offer with room to spare keeps an even pace" {
  var brand = brand_of(100, daily)
  brand.promise(loan(100, 0, 9))
  for number in 0..10 {
    brand.play(number, number)
    expect brand.delivered() == [10 * (number + 1)]
  }
}

test "rivals share the shortfall when four readers in ten stop coming" {
  var brand = brand_of(100, daily)
  brand.promise(loan(750, 0, 9))
  brand.promise(loan(250, 0, 9))
  brand.play_if(0, 0, reader => reader < 60)
  expect brand.warned.size == 2

  brand.play_if(1, 9, reader => reader < 60)
  expect brand.delivered().sum() == 600
  expect (brand.delivered()[0] - 450).abs() <= 10 and (brand.delivered()[1] - 150).abs() <= 10
}

test "a one-day offer has its part of a shortfall, though fewer come than the forecast says" {
  var brand = brand_of(100, daily)
  brand.promise(each(loan(950, 0, 9), loan(50, 3, 3)))
  brand.promise(loan(50, 3, 3))
  brand.play_if(0, 9, reader => reader < 60)
  for offer in brand.offers {
    expect (offer.delivered - offer.terms.showings * 6 / 10).abs() <= 3
  }
}

test "an offer is done before the days that a later one needs" {
  var brand = brand_of(10, daily)
  brand.promise(loan(50, 0, 9))
  brand.promise(loan(50, 5, 9))
  brand.play(0, 4)
  expect brand.delivered() == [50, 0]

  brand.play(5, 9)
  expect brand.delivered() == [50, 50]
}

// The second offer needs 30 of the readers who come only on Mondays, and they come last.
fn play_with_monday_readers(habit: Habit, long_showings: Int) -> Brand {
  var brand = brand_of(50, habit)
  brand.add_regulars(50, "savers", Habit { pages: [1, 0, 0, 0, 0, 0, 0] })
  brand.promise(loan(long_showings, 5, 32))
  brand.promise(Terms { ..loan(80, 7, 8), max_per_reader: 1 })
  brand.play(0, 32)
  brand
}

test "an offer that readers see once doesn't lose those who won't be back to one that can wait" {
  brand = play_with_monday_readers(each(daily, weekdays), each(700, 950))
  expect brand.delivered() == brand.promised() and brand.warned.is_empty()
}

// README.md gives this as a limit. Of 1,200 pages, 1,180 are sold.
test "it can lose some of them to one that's urgent too" {
  expect play_with_monday_readers(weekdays, 1_100).delivered() == [1_100, 66]
}

test "a limit per reader doesn't hurry an offer whose readers will be back" {
  var brand = brand_of(100, daily)
  brand.promise(Terms { ..loan(100, 0, 9), max_per_reader: 1 })
  brand.play(0, 0)
  expect brand.delivered() == [20]  // That's the fifth that pacing doesn't count on having later.
}

// Campaigns whose readers don't come at their usual hour.
import time { Hour }
import server/scenarios { wait }
import ./campaigns { Brand, Habit, daily }
import ./offer { Terms }
import ./samples { at, loan }
import ./scenes { Bank }
import ./served_campaigns { play, with_brand }

// Plays a day on which the readers all come at a minute past this hour.
fn play_late(bank: Bank, hour: Int) {
  wait(1h * hour + 1m)
  bank.visit_all("reader", 100)
  wait(24h - 1h * hour - 1m)
}

test "one-day offers are delivered beside a long one, though the readers come late" with scenarios {
  set_time_limit(120s)
  (promises, hour) = each(([60, 40][..], 10), ([60, 40][..], 23), ([100][..], 10))
  with_brand(bank => {
    long = bank.promise(loan(800, 0, 9))
    short = promises.map(showings => bank.promise(loan(showings, 0, 0)))
    play_late(bank, hour)
    expect short.map(id => bank.delivered(id)) == promises

    _ = play(bank, 9, long)
    expect bank.delivered(long) == 800
  })
}

test "a three-day offer is delivered, though the readers come late on its last" with scenarios {
  set_time_limit(120s)
  with_brand(bank => {
    long = bank.promise(loan(800, 0, 9))
    short = bank.promise(loan(150, 0, 2))
    _ = play(bank, 2, short)
    play_late(bank, 10)
    expect bank.delivered(short) == 150

    _ = play(bank, 7, long)
    expect bank.delivered(long) == 800
  })
}

// Five daily readers, with the hour that they usually come and the one that they do on day 2.
data Group { usual: Hour, actual: Hour }

// The readers come as usual on days 0 and 1, but are shown nothing.
fn brand_with(groups: [Group]) -> Brand {
  var brand = Brand {}
  for group in groups {
    brand.add_regulars(5, "savers", Habit { ..daily, hour: group.usual })
  }

  for position, habit in brand.habits {
    for number in 0..2 {
      brand.readers[position].usage.record(at(number, habit.hour), 1)
    }
  }

  brand
}

// Plays day 2, with a review at every hour.
fn Brand.play_odd_day(edit self, groups: [Group]) {
  for hour in 0..24 {
    @review(at(2, hour))
    for reader in 0..@readers.size {
      if groups[reader / 5].actual == hour { @visit(reader, 1, at(2, hour) + 1m) }
    }
  }
}

type OfADay = Int where 1 <= it <= 20
type OfAWeek = Int where 1 <= it <= 140
type DaysBefore = Int where 0 <= it <= 2

// The long offers have had no showings, so they may be far behind, but the week after day 2 has
// room for all of them. One may compete, or two may want both of a page's places.
test "an offer on its last day loses no page to those that can wait, whenever the readers come" (
  groups: [Group; 4],
  long: OfAWeek,
  is_rival: Bool,
  short: OfADay,
  days_before: DaysBefore,
) {
  var brand = brand_with(groups)
  for category in if is_rival { ["loans"][..] } else { ["shops", "travel"][..] } {
    brand.promise(Terms { ..loan(long, 0, 9), category })
  }

  brand.promise(loan(short, 2 - days_before, 2))
  brand.play_odd_day(groups)
  expect brand.offers.last()?.owed() == 0
}

// The long offer needs all of the later pages, and whatever the short one leaves of day 2's.
test "it leaves a long offer the pages that it needs today, whenever the readers come" (
  groups: [Group; 4],
  short: OfADay,
) {
  var brand = brand_with(groups)
  brand.promise(loan(160 - short, 2, 9))
  brand.promise(loan(short, 2, 2))
  brand.play_odd_day(groups)
  expect brand.delivered() == [20 - short, short]
}

test "when the pages are too few, late readers are shared with a long offer that's short too" {
  groups = List.filled(20, Group { usual: 9, actual: 10 })
  var brand = brand_with(groups)
  brand.promise(loan(720, 2, 9))
  brand.promise(loan(80, 2, 2))
  brand.opt_out(50, 100)
  brand.play_odd_day(groups)
  expect brand.delivered().sum() == 50 and brand.delivered().all(count => count >= 20)
}

test "an offer that's short only by its limit per reader gives way, since its readers will be back" {
  groups = List.filled(4, Group { usual: 9, actual: 10 })
  var brand = brand_with(groups)
  brand.promise(Terms { ..loan(20, 0, 9), max_per_reader: 1 })
  brand.promise(loan(15, 2, 2))
  brand.opt_out(15, 20)
  brand.play_odd_day(groups)
  expect brand.delivered() == [0, 15]
}

test "an offer whose readers won't be back before it ends has them, though they come late" {
  groups = List.filled(4, Group { usual: 9, actual: 10 })
  var brand = brand_with(groups[..2])
  brand.add_regulars(10, "students", Habit { pages: [0, 0, 1, 0, 0, 0, 0] })
  brand.promise(loan(70, 0, 9))
  brand.promise(loan(10, 2, 4, ["students"]))
  brand.readers.reverse()
  brand.play_odd_day(groups)
  expect brand.delivered()[1] == 10
}

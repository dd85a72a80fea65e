// Finds the days that are alike for a reader, so that the forecast can take them as one.
//
// Days are alike if they have as many pages, and the same offers run on them. Showings can always
// be dealt out evenly among such days, so joining them neither adds room nor loses any.
import time { Date }
import ./offer { Offer }

// So many days with these pages each. `first` is how far ahead the earliest is, and `offers` has a
// bit for each offer that runs on them.
pub data AlikeDays { first: Size, count: Size, pages: Size, offers: u64 }

// The same offers run from this many days ahead, until the next change.
data Change { from: Size, offers: u64 }

// The last change is to no offers at all.
pub type Schedule { changes: List<Change> = [] }

// `dates` begins with today, and runs to the end of the last of the offers.
pub fn Schedule.new(offers: [Offer], dates: [Date]) -> Schedule {
  var changes = List<Change>()
  for days_ahead, date in dates {
    var running: u64 = 0
    for position, offer in offers {
      if offer.terms.runs_on(date) { running |= 1 << position }
    }

    if changes.last()?.offers != running {
      changes.push(Change { from: days_ahead, offers: running })
    }
  }

  changes.push(Change { from: dates.size, offers: 0 })
  Schedule { changes }
}

// The days of a reader's cycle that have these pages, as a bit for each, twice over.
data Habit { pages: Size, days: u64 }

fn habits_of(cycle: [Size]) -> List<Habit> {
  var habits = List<Habit>()
  for day, pages in cycle {
    if pages == 0 { continue }

    days = (u64(1) << day) | (u64(1) << (day + cycle.size))
    if edit habits.first_where(habit => habit.pages == pages) is some(habit) {
      habit.days |= days
    } else {
      habits.push(Habit { pages, days })
    }
  }

  habits
}

// The days on which a reader has pages and any of these offers runs. `cycle` is their pages from
// today's counterpart on. Today, and any others up to `kept_apart` days ahead, are joined to none.
pub fn Schedule.days_for(
  self,
  offers: u64,
  pages_today: Size,
  cycle: [Size],
  kept_apart: Size,
) -> List<AlikeDays> {
  var found = List<AlikeDays>(), from = 1, running = @changes[0].offers & offers
  if pages_today > 0 and running != 0 {
    found.push(AlikeDays { first: 0, count: 1, pages: pages_today, offers: running })
  }

  habits = habits_of(cycle)
  for change in @changes {
    if (change.offers & offers) == running { continue }

    while from < change.from and running != 0 {
      length = if from <= kept_apart { 1 } else { change.from - from }
      (start, laps, rest) = (from % cycle.size, length / cycle.size, length % cycle.size)
      for Habit { pages, days } in habits {
        ahead = days >> start
        count = laps * count_among_first(ahead, cycle.size) + count_among_first(ahead, rest)
        first = from + ahead.trailing_zeros()
        if count > 0 {
          found.push(AlikeDays { first, count, pages, offers: running })
        }
      }

      from += length
    }

    from = change.from
    running = change.offers & offers
  }

  found
}

fn count_among_first(days: u64, count: Size) -> Size {
  (days & ((u64(1) << count) - 1)).count_ones()
}

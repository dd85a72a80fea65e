// Finds the days that are alike for a reader, so that the forecast can take them as one.
//
// Days are alike if they have as many pages, and the same offers run on them. Showings can always
// be dealt out evenly among such days, so joining them neither adds room nor loses any.
import time { Date }
import ./offer { Offer }
import ./offer_set { OfferSet, no_offers }

// The `length` days that begin so many days ahead.
pub data Run { from: Size, length: Size }

// The `count` days of a run that have these pages each. `offers` run on all of its days.
pub data AlikeDays { run: Run, count: Size, pages: Size, offers: OfferSet }

// The same offers run from this many days ahead, until the next change.
data Change { from: Size, offers: OfferSet }

// The last change is to no offers at all.
pub type Schedule { changes: List<Change> = [] }

// `dates` begins with today, and runs to the end of the last of the offers.
pub fn Schedule.new(offers: [Offer], dates: [Date]) -> Schedule {
  var changes = List<Change>()
  for days_ahead, date in dates {
    running = OfferSet.of_those(offers, offer => offer.terms.runs_on(date))
    if changes.last()?.offers != running {
      changes.push(Change { from: days_ahead, offers: running })
    }
  }

  changes.push(Change { from: dates.size, offers: no_offers })
  Schedule { changes }
}

// The `count` days of a reader's cycle that have these pages. `days` has a bit for each, and the
// same again for the next cycle.
pub data Habit { pages: Size, count: Size, days: u64 }

// A reader's pages for the rest of today, and after it. The cycle begins with today's counterpart.
pub data Pages { today: Size, cycle_length: Size, habits: List<Habit> }

pub fn Pages.new(today: Size, cycle: [Size]) -> Pages {
  var habits = List<Habit>()
  for day, pages in cycle {
    if pages == 0 { continue }

    days = (u64(1) << day) | (u64(1) << (day + cycle.size))
    if edit habits.first_where(habit => habit.pages == pages) is some(habit) {
      habit.count += 1
      habit.days |= days
    } else {
      habits.push(Habit { pages, count: 1, days })
    }
  }

  Pages { today, cycle_length: cycle.size, habits }
}

// A run of days, as so many whole cycles and a bit for each day that's left over.
pub data Span { laps: Size, rest: u64 }

pub fn Span.new(from: Size, length: Size, cycle_length: Size) -> Span {
  rest = ((u64(1) << (length % cycle_length)) - 1) << (from % cycle_length)
  Span { laps: length / cycle_length, rest }
}

pub fn Habit.days_in(self, span: Span) -> Size {
  span.laps * @count + (@days & span.rest).count_ones()
}

// The pages of so many days at the end of the cycle.
pub fn Pages.in_last_days(self, count: Size) -> Size {
  span = Span.new(@cycle_length - count, count, @cycle_length)
  @habits.sum(habit => habit.days_in(span) * habit.pages)
}

// Visits each run of days after today on which the same of these offers run. The days up to
// `kept_apart` are each a run of their own.
fn Schedule.each_run(self, offers: OfferSet, kept_apart: Size, visit: fn(Run, OfferSet)) {
  var from = 1, running = @changes[0].offers.intersection(offers)
  for change in @changes {
    if change.offers.intersection(offers) == running { continue }

    while from < change.from and not running.is_empty() {
      length = if from <= kept_apart { 1 } else { change.from - from }
      visit(Run { from, length }, running)
      from += length
    }

    from = change.from
    running = change.offers.intersection(offers)
  }
}

// The days on which a reader has pages and any of these offers runs. Today, and any others up to
// `kept_apart` days ahead, are joined to none.
pub fn Schedule.days_for(
  self,
  offers: OfferSet,
  pages: Pages,
  kept_apart: Size,
) -> List<AlikeDays> {
  var found = List<AlikeDays>()
  today = AlikeDays {
    run: Run { from: 0, length: 1 },
    count: 1,
    pages: pages.today,
    offers: @changes[0].offers.intersection(offers),
  }

  if today.pages > 0 and not today.offers.is_empty() { found.push(today) }

  @each_run(offers, kept_apart, (run, running) => {
    span = Span.new(run.from, run.length, pages.cycle_length)
    for habit in pages.habits {
      count = habit.days_in(span)
      if count > 0 {
        found.push(AlikeDays { run, count, pages: habit.pages, offers: running })
      }
    }
  })

  found
}

// A second look at `days_for`: whether each of the joined days can be a different day of its run.
// A day that was counted twice would have twice its daily limits.
pub fn are_distinct(joined: [AlikeDays]) -> Bool {
  claim if result {
    every alike in joined { alike.count <= alike.run.length }
  }

  var next_free = 0
  for alike in joined {
    next_free = max(next_free, alike.run.from) + alike.count
    if next_free > alike.run.from + alike.run.length { return false }
  }

  true
}

// How many offers those days have in all. It's asked of every reader, so it doesn't list the days.
pub fn Schedule.size_for(self, offers: OfferSet, pages: Pages, kept_apart: Size) -> Size {
  var size = if pages.today > 0 { @changes[0].offers.intersection(offers).size() } else { 0 }
  @each_run(offers, kept_apart, (run, running) => {
    span = Span.new(run.from, run.length, pages.cycle_length)
    covered = if span.laps > 0 { u64.max_value() } else { span.rest }
    size += running.size() * pages.habits.count(habit => (habit.days & covered) != 0)
  })

  size
}

import random
import ./allocation { allocate }
import ./offer { Terms }
import ./samples { at, day, forecast_of, loan_for, reader_with, sample_offer }

// Lists one reader's forecast as DAY:PAGES, from day 0 to `last_day`. Each day has an offer of its
// own, so that none are joined.
fn pages_of(reader: Reader, last_day: Int, now: Moment) -> Text {
  offers = List.filled_by(last_day + 1, number => {
    Offer {
      id: "{number}",
      terms: Terms { ..loan_for([], 100), starts: day(number), ends: day(number) },
    }
  })

  days = forecast_of([reader], offers, now).cohorts.flat_map(cohort => copy cohort.days)
  days.map(each => "{each.run.from}:{each.pages}").join(" ")
}

test "the last four weeks repeat, weekday for weekday" {
  reader = reader_with([(-40, 9), (-27, 1), (-14, 2), (-1, 3)])
  expect pages_of(reader, 42, at(0, 0)) == "1:1 14:2 27:3 29:1 42:2"
}

test "a young brand repeats the whole weeks that it has" {
  expect pages_of(reader_with([(-2, 1)]), 14, at(0, 0)) == "5:1 12:1"
  expect pages_of(reader_with([(-15, 9), (-13, 1), (-2, 2)]), 15, at(0, 0)) == "1:1 12:2 15:1"
}

test "nothing is forecast from no use, from today's, or from use in the future" {
  reader = reader_with(each(List<(Int, Size)>(), [(0, 5)], [(3, 5)], [(-29, 5)]))
  expect pages_of(reader, 30, at(0, 0)) == ""
}

test "today has only the pages that are still to come" {
  var reader = reader_with([(-7, 2)])
  reader.usage.record(at(-7, 20), 3)
  expect [9, 10, 21].map(hour => pages_of(reader, 0, at(0, hour))) == ["0:5", "0:3", ""]

  reader.usage.record(at(0, 7), 4)
  expect pages_of(reader, 0, at(0, 8)) == "0:1"
  reader.usage.record(at(0, 7), 4)
  expect pages_of(reader, 0, at(0, 8)) == ""
}

fn turnout_after(last_week: Size) -> Int {
  reader = reader_with([(-28, 10), (-21, 10), (-14, 10), (-7, last_week)])
  found = forecast_of([reader], [sample_offer("a", 1)], at(0, 0))
  if found.cohorts.is_empty() { 0 } else { found.turnout }
}

test "a quiet week shrinks the forecast, and a busy one doesn't grow it" {
  expect [10, 2, 0, 50].map(pages => turnout_after(pages)) == [100, 25, 0, 100]
}

test "allowances leave out past showings, and offers that can't reach the reader" {
  var offers = ["seen", "declined", "used-up", "later", "done"].map(id => sample_offer(id, 100))
  offers[0].terms.max_per_reader = 5
  offers[0].terms.max_per_reader_per_day = 2
  offers[2].terms.max_per_reader = 1
  offers[3].terms.starts = day(1)
  offers[4].delivered = 100

  var reader = reader_with([(-7, 3), (-6, 3)])
  reader.opt_outs.partners = ["declined"]
  for position in [0, 2] { reader.count_showing(offers[position], day(0)) }

  cohort = forecast_of([reader], offers, at(0, 0)).cohorts[0]
  later = Allowance { offer: 3, limit: 1_000 }
  expect cohort.allowances == [Allowance { offer: 0, limit: 4 }, later]
  expect cohort.days[0].allowances == [Allowance { offer: 0, limit: 1 }]

  // Days 1, 7 and 8 are joined.
  expect cohort.days[1].allowances
    == [Allowance { offer: 0, limit: 3 * 2 }, Allowance { offer: 3, limit: 3 * 1_000 }]
}

test "days that are alike are joined, but not one that has showings from before the clock went back" {
  var offer = sample_offer("a", 100), reader = reader_with(List.filled_by(7, i => (i - 7, Size(3))))
  offer.terms.max_per_reader_per_day = 2
  reader.count_showing(offer, day(1))

  days = forecast_of([reader], [offer], at(0, 0)).cohorts[0].days
  expect days.map(each => "{each.pages}/{each.allowances[0].limit}") == ["3/2", "3/1", "24/16"]
}

test "days can't be joined past an offer's dates, or to one that has had showings" {
  var offer = sample_offer("a", 100), reader = Reader.new()
  offer.terms.max_per_reader_per_day = 2
  reader.count_showing(offer, day(3))

  left = [(3, 3), (4, 9), (3, 9), (2, 4), (4, 10), (-1, -1)].map(((first, last)) => {
    left_each_day(reader, offer, day(first), day(last))
  })

  expect left == [1, 2, none, none, none, none]
}

test "a reader who's over a lowered limit adds no room while that lasts, and takes none away" {
  var offer = sample_offer("a", 100), readers = List.filled(2, reader_with([(-7, 5), (-6, 5)]))
  offer.terms.ends = day(1)
  for _ in 0..3 { readers[0].count_showing(offer, day(0)) }

  // The other reader has room for one on each day.
  offer.terms.max_per_reader_per_day = 1
  expect room_alone(forecast_of(readers, [offer], at(0, 0)), [offer], 0) == 3
  offer.terms.max_per_reader = 2
  expect room_alone(forecast_of(readers, [offer], at(0, 0)), [offer], 0) == 2
}

// A student and a saver opened 30 pages each in every week, but for the student's last.
fn turnouts_after(students_last_week: Size) -> List<Int> {
  var readers = [students_last_week, 30].map(pages => reader_with([
    (-28, 30),
    (-21, 30),
    (-14, 30),
    (-7, pages),
  ]))
  readers[0].segments = ["students"]
  readers[1].segments = ["savers"]
  offers = ["students", "savers"].map(id => Offer { id, terms: loan_for([id], 1) })
  found = forecast_of(readers, offers, at(0, 0))
  [0, 1].map(offer => Int(found.turnout_for(offer)))
}

test "an audience has its own turnout once it's below half" {
  expect turnouts_after(13) == [77, 77]
  expect turnouts_after(12) == [47, 75]
  expect turnouts_after(0) == [0, 57]
}

test "readers who have seen enough of an offer still count toward its audience's turnout" {
  var offer = sample_offer("a", 100)
  offer.terms.max_per_reader = 1
  var readers = [reader_with([(-28, 1), (-21, 1), (-14, 1)]), reader_with([(-7, 1)])]
  readers[1].count_showing(offer, day(-7))
  expect forecast_of(readers, [offer], at(0, 0)).turnout_for(0) == 100
}

type AFew = Int where 1 <= it <= 4
type UpToThree = Int where 0 <= it <= 3
type Many = Int where 1 <= it <= 30
type Recently = Int where -14 <= it <= -1
type Soon = Int where 0 <= it <= 20
type SmallBudget = Int where 0 <= it <= 300

// So many readers who are alike. Each visit is a day and its pages.
data Kind {
  count: Many,
  is_student: Bool,
  visits: [(Recently, Many); 3],
  times_shown_first: UpToThree,
}

data Wish { for_students: Bool?, starts: Soon, more_days: Soon, in_all: Many, per_day: AFew }

fn Kind.readers(self, first: Offer) -> List<Reader> {
  var reader = reader_with(@visits.map(((number, pages)) => (Int(number), Size(pages))))
  if @is_student { reader.segments = ["students"] }
  for _ in 0..@times_shown_first { reader.count_showing(first, day(0)) }
  List.filled(@count, reader)
}

fn Wish.offer(self, id: Str) -> Offer {
  var offer = sample_offer(id, 1_000_000)
  offer.terms = Terms {
    ..offer.terms,
    starts: day(@starts),
    ends: day(@starts + @more_days),
    max_per_reader: @in_all,
    max_per_reader_per_day: @per_day,
  }

  if @for_students == true { offer.terms.audience.all_of = ["students"] }
  if @for_students == false { offer.terms.audience.none_of = ["students"] }
  offer
}

// What the flow has for one of the offers, if the others want nothing.
fn room_alone(found: Forecast, offers: [Offer], position: Size) -> Int {
  var wanted = List.filled(offers.size, Size(0))
  wanted[position] = 1_000_000
  allocate(found.cohorts, offers, wanted).totals(offers.size)[position]
}

test "no sample has more room for an offer than all of the readers do" (
  kinds: [Kind; 5],
  wishes: [Wish; 3],
  max_work: SmallBudget,
  is_evening: Bool,
) {
  offers = List.filled_by(wishes.size, position => wishes[position].offer("offer-{position}"))
  readers = kinds.flat_map(kind => kind.readers(offers[0]))
  now = at(0, if is_evening { 20 } else { 0 })
  (sampled, whole) =
    (forecast_of(readers, offers, now, max_work), forecast_of(readers, offers, now))
  for position in 0..offers.size {
    expect room_alone(sampled, offers, position) <= room_alone(whole, offers, position)
  }
}

test "a few readers to an audience find most of its room, though the keenest open most pages" {
  var rng = random.new(each(1, 2, 3))
  readers = List.filled_by(600, number => {
    (percent, pages) = ([5, 10, 20, 50, 100][rng.below(5)], [1, 1, 1, 2, 3, 20][rng.below(6)])
    days = List.filled_by(7, i => i - 7).filter(_ => rng.below(100) < percent)
    var reader = reader_with(days.map(ago => (ago, Size(pages))))
    reader.segments = ["town-{number % 6}"]
    reader
  })

  offers = List.filled_by(8, number => {
    terms = loan_for(if number < 6 { ["town-{number}"] } else { [] }, 1_000_000)
    Offer { id: "{number}", terms: Terms { ..terms, max_per_reader: [1_000, 5][number % 2] } }
  })

  sampled = forecast_of(readers, offers, at(0, 0), max_work: 300)
  whole = forecast_of(readers, offers, at(0, 0))
  expect sampled.cohorts.size <= 40
  for position in 0..offers.size {
    expect room_alone(sampled, offers, position) >= room_alone(whole, offers, position) * 9 / 10
  }
}

type Ago = Int where -28 <= it <= -1
type Budget = Int where 0 <= it <= 3_000

// Readers of the two kinds take turns, so that no fixed step through them is a fair sample.
test "a forecast keeps close to its budget, however the visits and the offers' days fall" (
  visits: [[(Ago, AFew); 2]; 2],
  days: [(Soon, UpToThree); 20],
  max_work: Budget,
) {
  kinds = visits.map(own => reader_with(own.map(((ago, pages)) => (Int(ago), Size(pages)))))
  readers = List.filled_by(1_200, number => kinds[number % 2])
  offers = List.filled_by(days.size, position => {
    (first, more) = days[position]
    terms = Terms { ..loan_for([], 1), starts: day(first), ends: day(first + more) }
    Offer { id: "{position}", terms }
  })

  allowances = forecast_of(readers, offers, at(0, 0), max_work).cohorts.sum(cohort => {
    cohort.allowances.size + cohort.days.sum(each => each.allowances.size)
  })

  // Even the smallest sample has some ten readers, each with up to three allowances for an offer.
  expect allowances <= max_work * 3 / 2 + 10 * 3 * offers.size
}

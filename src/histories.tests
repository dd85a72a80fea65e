// Draws brands with different pasts, to see that a manager's answers agree with the recent visits.
import ./admission
import ./offer { Audience, Offer, Terms }
import ./outlook { outlooks }
import ./reader { Reader }
import ./samples { at, day, forecast_of, next_week, reader_with, room_for }

type Habit = daily | weekdays | every_other_day | weekly | fortnightly | monthly

// A habit's readers take turns, so that as many come on each of its days.
fn Habit.comes(self, reader: Int, day_number: Int) -> Bool {
  period = match self {
    :daily => 1
    :weekdays => return day_number.floor_mod(7) < 5
    :every_other_day => 2
    :weekly => 7
    :fortnightly => 14
    :monthly => 28
  }

  (day_number - reader).floor_mod(period) == 0
}

// Readers who kept to the habit from day `first` to day `last`, with so many pages to a visit.
fn Habit.readers(self, count: Size, first: Int, last: Int = -1, pages: Size = 1) -> List<Reader> {
  List.filled_by(count, number => {
    var reader = Reader.new()
    for day_number in first..=last {
      if @comes(number, day_number) { reader.usage.record(at(day_number, 9), pages) }
    }

    reader
  })
}

type Recently = Int where -28 <= it <= -1
type Earlier = Int where 1 <= it <= 60

// A tester began so many days before the launch, and either came just once or has kept coming.
data Tester { before: Earlier, habit: Habit? }
type Testers = List<Tester> where 1 <= it.size <= 3

test "a little use before a launch takes no room from the readers who come now" (
  habit: Habit,
  launch: Recently,
  testers: Testers,
) {
  launched = habit.readers(56, launch, pages: 30)
  var tried_out = copy launched
  for tester in testers {
    first = launch - tester.before
    tried_out += match tester.habit {
      some(kept) => kept.readers(1, first)
      none => [reader_with([(first, 1)])]
    }
  }

  // The testers' own use may be falling, and the turnout is rounded down to a whole percent.
  for terms in [next_week([]), Terms { ..next_week([]), ends: day(28), max_per_reader: 1 }] {
    expect room_for(tried_out, terms) >= room_for(launched, terms) * 99 / 100
  }
}

test "a steady brand has room for just the pages that its readers will open" (
  habits: [Habit; 2],
  older: Earlier,
) {
  var readers = List<Reader>(), to_come = List<Reader>()
  for habit in habits {
    readers += habit.readers(280, -27 - older)
    to_come += habit.readers(280, 1, 28)
  }

  expect room_for(readers, next_week([]))
    == to_come.sum(reader => reader.usage.hours.count(use => use.day <= day(7).day_number()))
  expect room_for(readers, Terms { ..next_week([]), ends: day(28), max_per_reader: 1 })
    == readers.size
}

fn in_segment(segment: Str, take readers: List<Reader>) -> List<Reader> {
  for edit reader in readers { reader.segments.push(segment) }
  readers
}

type Pages = Int where 1 <= it <= 500

// The rest of a brand. Besides these savers, who may be new, it has one who has always been daily.
data Savers { habit: Habit, first: Recently, pages: Pages }

fn Savers.readers(self) -> List<Reader> {
  in_segment("savers", @habit.readers(56, @first, pages: @pages) + Habit.daily.readers(1, -60))
}

// Three ways to ask for the students alone.
fn for_students(showings: Int) -> List<Terms> {
  [
    Audience { all_of: ["students"] },
    Audience { any_of: ["students", "nobody"] },
    Audience { none_of: ["savers"] },
  ].map(audience => Terms { ..next_week([], showings), ends: day(28), audience })
}

type OverAWeekAgo = Int where -40 <= it <= -8

test "an audience that has stopped is promised nothing and warned about, whoever else comes" (
  habit: Habit,
  last: OverAWeekAgo,
  savers: Savers,
) {
  readers = in_segment("students", habit.readers(28, -60, last)) + savers.readers()
  for terms in for_students(40) {
    offers = [Offer { id: "", terms }]
    expected = forecast_of(readers, offers, at(0, 0))
    expect admission.decide(expected, offers) is :only_room_for(0)
    expect outlooks(expected, offers, at(0, 0))[0].shortfall?.showings == 40
  }
}

type AFew = Int where 1 <= it <= 3
type InTheMiddleWeeks = Int where -21 <= it <= -8

test "if a few of an audience still come, its offers share no more room than they'd have alone" (
  stayed: AFew,
  last: InTheMiddleWeeks,
  habit: Habit,
  pages: Pages,
) {
  students =
    in_segment("students", Habit.daily.readers(50, -60, last) + Habit.daily.readers(stayed, -60))
  readers = students + Savers { habit, first: -28, pages }.readers()
  for terms in for_students(5) {
    beside = room_for(readers, terms, earlier: [Offer { id: "earlier", terms }])
    expect 0 < beside and terms.showings + beside <= room_for(students, terms)
  }
}

test "in a steady brand of monthly readers, an audience isn't refused because it's not its week" {
  var readers = Habit.monthly.readers(28, -60)
  for edit reader in readers[..10] { reader.segments = ["students"] }
  expect room_for(readers, Terms { ..next_week(["students"]), ends: day(28) }) == 10
}

test "a promise to an audience that has stopped keeps its pages, and takes no more" {
  students = in_segment("students", Habit.daily.readers(100, -28, -8))
  readers = students + Habit.daily.readers(100, -28)
  earlier = [Offer { id: "earlier", terms: next_week(["students"], 57) }]
  expect room_for(readers, next_week([])) == 798
    and room_for(readers, next_week([]), earlier) == 798 - 57
}

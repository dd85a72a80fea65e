// Tiny brands to generate, and a model that finds their room by trying every way to fill every
// page. The model is written from the spec, and calls nothing of the service's.
import ./offer { Offer }
import ./reader { Reader }
import ./samples { day, reader_with, sample_offer }

type Few = Int where 0 <= it <= 2
type Limit = Int where 1 <= it <= 3
type Wanted = Int where 1 <= it <= 5
type Dates = first | second | both

pub data SmallOffer {
  category: Few,
  is_for_students: Bool,
  dates: Dates,
  showings: Wanted,
  max_per_reader: Limit,
  max_per_day: Limit,
}

// Reader 0 is a student and reader 1 isn't. `pages` is by reader, and then for days 1 and 2.
pub data World { offers: [SmallOffer; 3], pages: [[Few; 2]; 2], student_declines: Few? }

pub fn World.real_offers(self) -> List<Offer> {
  List.filled_by(@offers.size, position => {
    small = @offers[position]
    var offer = sample_offer("offer-{position}", small.showings)
    offer.terms.category = "category-{small.category}"
    if small.is_for_students { offer.terms.audience.all_of = ["students"] }
    offer.terms.ends = day(if small.dates is :first { 1 } else { 2 })
    offer.terms.starts = day(if small.dates is :second { 2 } else { 1 })
    offer.terms.max_per_reader = small.max_per_reader
    offer.terms.max_per_reader_per_day = small.max_per_day
    offer
  })
}

pub fn World.real_readers(self) -> List<Reader> {
  var readers = @pages.map(pages => reader_with([(-6, pages[0]), (-5, pages[1])]))
  readers[0].segments = ["students"]
  if @student_declines is some(number) { readers[0].opt_outs.categories = ["category-{number}"] }
  readers
}

// How often each offer has been shown.
pub type Counts = [Int; 3]

// Every outcome that the readers' pages could have.
pub fn World.outcomes(self) -> Set<Counts> {
  var outcomes = Set<Counts>()
  others = @outcomes_for(1)
  for student in @outcomes_for(0) {
    for other in others { outcomes.add(plus(student, other)) }
  }

  outcomes
}

fn World.outcomes_for(self, reader: Size) -> Set<Counts> {
  var outcomes = Set<Counts>()
  seconds = @outcomes_on(reader, 1)
  for first in @outcomes_on(reader, 0) {
    for second in seconds {
      counts = plus(first, second)
      if [0, 1, 2].all(i => counts[i] <= @offers[i].max_per_reader) { outcomes.add(counts) }
    }
  }

  outcomes
}

const pages_of_up_to_two: [Counts; 7] = [
  [0, 0, 0],
  [1, 0, 0],
  [0, 1, 0],
  [0, 0, 1],
  [1, 1, 0],
  [1, 0, 1],
  [0, 1, 1],
]

fn World.outcomes_on(self, reader: Size, day_index: Size) -> Set<Counts> {
  var outcomes = Set.of([pages_of_up_to_two[0]])
  for _ in 0..@pages[reader][day_index] {
    for so_far in outcomes.keys() {
      for page in pages_of_up_to_two {
        counts = plus(so_far, page)
        is_within_limits = [0, 1, 2].all(i => counts[i] <= @offers[i].max_per_day)
        if is_within_limits and @may_show(page, reader, day_index) { outcomes.add(counts) }
      }
    }
  }

  outcomes
}

fn World.may_show(self, page: Counts, reader: Size, day_index: Size) -> Bool {
  shown = [0, 1, 2].filter(i => page[i] == 1).map(i => @offers[i])
  if shown.size == 2 and shown[0].category == shown[1].category { return false }
  shown.all(offer => {
    is_running = offer.dates != if day_index == 0 { Dates.second } else { Dates.first }
    is_welcome = if reader == 0 {
      @student_declines != offer.category
    } else {
      not offer.is_for_students
    }

    is_running and is_welcome
  })
}

fn plus(a: Counts, b: Counts) -> Counts { [a[0] + b[0], a[1] + b[1], a[2] + b[2]] }

// Brands with so many readers and long offers that the forecast has to be cut down to size.
import ./campaigns { Brand, Habit, daily }
import ./offer { Offer, Terms }
import ./remedies { remedies }
import ./samples { at, loan }
import ./state { State }
import ./states { north, only_room_for, state_with }

// Adds an offer without assessing it.
fn Brand.add(edit self, terms: Terms) {
  @offers.push(Offer { id: @offers.size.zero_pad(2), terms })
}

// Adds offers of one showing from day `first` to day `last`: one to each region, and 30 to
// everyone. If they're staggered, each ends a day before the one before it, so that few days can be
// joined.
fn Brand.add_small_offers(edit self, regions: Size, first: Int, last: Int, are_staggered: Bool) {
  for number in 0..regions + 30 {
    ends = if are_staggered { last - number } else { last }
    @add(
      if number < regions {
        Terms { ..loan(1, first, ends, ["region-{number}"]), category: "shops" }
      } else {
        Terms { ..loan(1, first, ends), category: "travel" }
      }
    )
  }
}

fn Brand.state(self) -> State { state_with(@readers, @offers) }

test "an audience that's spread over the regions keeps its room and its pace" {
  set_time_limit(120s)
  var brand = Brand {}
  for region in 0..25 {
    brand.add_regulars(1_000, "region-{region}", Habit { ..daily, hour: 23 })
  }

  savers = List.filled_by(1_250, number => number / 50 * 1_000 + number % 50)
  for saver in savers { brand.readers[saver].segments.push("savers") }
  brand.add(loan(900, 0, 89, ["savers"]))
  brand.add_small_offers(25, 0, 89, each(false, true))

  brand.review(at(0, 0))
  expect brand.warned.is_empty()
  expect 100_000 <= brand.room_for(loan(1, 0, 89, ["savers"])) <= 111_600

  for saver in savers { brand.visit(saver, 1, at(0, 23)) }
  expect brand.offers[0].delivered == 10
  expect only_room_for(brand.state(), loan(901, 0, 89, ["savers"]), at(0, 23), "00") is none
}

// Adds readers who are savers and students, and open ten times the habit's pages.
fn Brand.add_both(edit self, count: Size, habit: Habit) {
  var keen = habit
  for edit pages in keen.pages { pages *= 10 }
  @add_regulars(count, "savers", keen)
  for edit reader in @readers[@readers.size - count..] { reader.segments.push("students") }
}

// It has 1,000 savers and 1,000 students. On days 1 to 100, those who are both open 1,000 pages
// each, and the rest 100.
fn overlapping_brand(both: Size = 100) -> Brand {
  var brand = Brand {}
  for segment in ["savers", "students"] { brand.add_regulars(1_000 - both, segment, daily) }
  brand.add_both(both, daily)
  for region in 0..28 { brand.add_regulars(100, "region-{region}", daily) }
  brand
}

fn to_students(showings: Int) -> Terms { loan(showings, 1, 100, ["students"]) }

test "a rival isn't sold pages that are promised, however many small offers are open" {
  set_time_limit(120s)
  both = each(100, 3)
  var brand = overlapping_brand(both)
  unpromised = 100 * (1_000 - both)
  brand.add(loan(unpromised + 1_000 * both, 1, 100, ["savers"]))
  brand.add_small_offers(28, 1, 100, each(false, true))

  state = brand.state()
  room = only_room_for(state, to_students(180_400), at(0, 0)) else 180_400
  expect unpromised * 95 / 100 <= room <= unpromised
  expect only_room_for(state, to_students(room), at(0, 0)) is none
}

test "nor does it get them by a reinstatement, a remedy or an amendment" {
  set_time_limit(120s)
  var brand = overlapping_brand()
  brand.add(to_students(150_000))
  brand.offers[0].stage = :reinstatable(at(0, 0))
  brand.add(loan(190_000, 1, 100, ["savers"]))
  brand.add_small_offers(28, 1, 100, each(false, true))

  room =
    only_room_for(brand.state(), to_students(150_000), at(0, 0), existing_id: "00") else 150_000
  expect 85_500 <= room <= 90_000
  expect only_room_for(brand.state(), to_students(1_000), at(0, 0)) is none

  brand.add(to_students(1_000))
  (state, offer) = (brand.state(), brand.offers[60])
  found = remedies(state, north(), offer, at(0, 0))
  expect 85_500 <= (found.showings else 0) <= 90_000
  expect only_room_for(state, to_students(150_000), at(0, 0), existing_id: offer.id)
    == found.showings
}

test "nor does it get them when the readers keep every kind of week" {
  set_time_limit(120s)
  var brand = Brand {}
  for weekdays in 1..128 {
    var habit = daily
    for weekday in 0..7 { habit.pages[weekday] = (weekdays >> weekday) & 1 }
    for segment in ["savers", "students"] { brand.add_regulars(7, segment, habit) }
    brand.add_both(1, habit)
    for region in 0..28 { brand.add_regulars(1, "region-{region}", habit) }
  }

  brand.add(loan(106_624, 1, 98, ["savers"]))
  brand.add_small_offers(28, 1, 98, each(false, true))
  expect 41_700 <= brand.room_for(loan(1, 1, 98, ["students"])) <= 43_904
}

// Three loans have all of their readers' pages between them. A fourth is to some of each, but not
// to the keen ones whom those share, so no sum that's counted for it tells of that overlap.
test "a rival is sold at most 7% of the pages that three others need" {
  set_time_limit(120s)
  (segments, keen) = (["savers", "owners", "renters"], each(5, 20, 50))
  var brand = Brand {}
  for region in 0..26 { brand.add_regulars(500, "region-{region}", daily) }
  brand.add_regulars(10_000, "others", daily)
  for segment in segments {
    brand.add_regulars(1_000 - keen, segment, daily)
    for edit reader in brand.readers[brand.readers.size - 500..] {
      reader.segments.push("students")
    }
  }

  brand.add_regulars(keen, "savers", Habit { pages: [5; 7] })
  for edit reader in brand.readers[brand.readers.size - keen..] {
    reader.segments = ["savers", "owners", "renters"]
  }

  pages = 180 * (3 * (1_000 - keen) + 5 * keen)
  for segment in segments { brand.add(loan(pages / 3, 1, 180, [segment])) }
  brand.add_small_offers(26, 1, 180, true)
  expect brand.room_for(loan(1, 1, 180, ["students"])) <= pages * 7 / 100
}

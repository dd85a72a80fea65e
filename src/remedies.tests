import ./samples { at, day }
import ./small_worlds { World }
import ./states { north, only_room_for, state_with }

fn days_until(last: Int) -> List<Date> { day(1).through(day(last)) }

test "the search finds the earliest day that fits, or none, in at most nine tries" {
  for last in 0..=180 {
    for earliest in 1..=181 {
      var tries = 0
      found = first_fit(days_until(last), tried => {
        tries += 1
        tried >= day(earliest)
      })

      expect tries <= 9 and found == (if earliest <= last { some(day(earliest)) } else { none })
    }
  }
}

test "the search gives only a day that fits, however sampling scatters those" (
  fitting: [Bool; 71],
) {
  fits = days_until(70).filter(each_day => fitting[time.days_between(day(0), each_day)])
  match first_fit(days_until(70), tried => fits.has(tried)) {
    some(found) => expect fits.has(found)
    none => expect not fits.has(day(70))
  }
}

test "the search finds a near day, though the far ones have too little room" {
  expect first_fit(days_until(180), tried => day(5) <= tried <= day(20)) == day(5)
}

// The most that any way of filling the pages has for the last offer, at no cost to the other two.
fn brute_force_room(world: World) -> Int {
  outcomes =
    world.outcomes().filter(counts => [0, 1].all(i => counts[i] <= world.offers[i].showings))
  best = outcomes.map(counts => counts[0] + counts[1]).max()
  outcomes.filter(counts => counts[0] + counts[1] == best).map(counts => counts[2]).max() else 0
}

test "the remedies are what trying every way to fill the pages finds, and they fit" (world: World) {
  // The offer to mend is the oldest, though it's judged last.
  var offers = world.real_offers()
  offers[2].id = "a"
  (state, offer, now) = (state_with(world.real_readers(), offers), offers[2], at(0, 0))
  found = remedies(state, north(), offer, now)
  expect found.showings == Showings.of(brute_force_room(world))
  if found.showings is some(showings) {
    expect only_room_for(state, Terms { ..offer.terms, showings }, now, "a") is none
  }

  expect found.ends == offer.terms.ends.through(day(180)).first_where(ends => {
    only_room_for(state, Terms { ..offer.terms, ends }, now, "a") is none
  })
}

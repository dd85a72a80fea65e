// Why no plan can pass a cut's ceiling.
part of cut

spec fn held_showings(bookings: [Booking], held_back: [Bool]) -> Int {
  bookings.sum(each => if held_back.get(each.offer) == true { each.count } else { 0 })
}

// A cohort's showings of the offers that are held back all fit in its limits.
proof fn cohort_is_bounded(
  bookings: [Booking],
  limits: Set<Limit>,
  held_back: [Bool],
  cohort: Cohort,
  offers: [Offer],
) {
  require are_within_limits(bookings, cohort, offers), covers(limits, held_back, cohort, offers)
  claim held_showings(bookings, held_back) <= room_in(limits.keys(), cohort)

  spec keys = limits.keys()
  prove every each in bookings {
    (if held_back.get(each.offer) == true { each.count } else { 0 }) <= charged(each, keys, offers)
  } by {
    booking_is_charged(bookings, each, limits, held_back, cohort, offers)
  }

  sum_by_rows_or_columns(
    bookings,
    keys,
    (each, limit) => if limit.applies_to(each.day, each.offer, offers) { each.count } else { 0 },
    each => charged(each, keys, offers),
    limit => limit.used_by(bookings, offers),
  )
}

// What a booking uses of these limits, added up.
spec fn charged(booking: Booking, limits: [Limit], offers: [Offer]) -> Int {
  limits.sum(limit => if limit.applies_to(booking.day, booking.offer, offers) {
    booking.count
  } else {
    0
  })
}

proof fn booking_is_charged(
  bookings: [Booking],
  booking: Booking,
  limits: Set<Limit>,
  held_back: [Bool],
  cohort: Cohort,
  offers: [Offer],
) {
  require bookings.has(booking),
    are_within_limits(bookings, cohort, offers),
    covers(limits, held_back, cohort, offers)
  claim (if held_back.get(booking.offer) == true { booking.count } else { 0 })
    <= charged(booking, limits.keys(), offers)

  spec daily = Limit.in_day(booking.day, booking.offer)
  prove booking.count <= daily.used_by(bookings, offers)
  if booking.count > 0 and held_back.get(booking.offer) == true {
    prove daily.per_reader(cohort) > 0
    prove any allowance in cohort.days[booking.day].allowances { allowance.offer == booking.offer }
    prove any limit in limits.keys() { limit.applies_to(booking.day, booking.offer, offers) }
  }
}

spec fn if_held(held_back: [Bool], offer: Int, showings: Int) -> Int {
  if held_back.get(offer) == true { showings } else { 0 }
}

// Those showings add up the same by offer as by booking.
proof fn held_by_offer(bookings: [Booking], held_back: [Bool], count: Int) {
  require 0 <= count <= held_back.size
  claim range_list(0, count).sum(offer => if_held(held_back, offer, showings_of(offer, bookings)))
    == bookings.sum(each => if each.offer < count {
      if_held(held_back, each.offer, each.count)
    } else {
      0
    })

  if count > 0 { held_by_offer(bookings, held_back, count - 1) }
}

proof fn no_plan_passes(cut: Cut, plan: Plan, cohorts: [Cohort], offers: [Offer], wanted: [Size]) {
  require cut.held_back.size == wanted.size, cut.limits.size == cohorts.size
  require every position in 0..cohorts.size {
    covers(cut.limits[position], cut.held_back, cohorts[position], offers)
  }

  require plan.keeps_limits(cohorts, offers)
  claim served(plan, wanted) <= cut.outside(wanted, wanted.size) + cut.inside(cohorts, cohorts.size)

  spec held = cut.held_back
  spec all = range_list(0, wanted.size)
  prove served(plan, wanted)
    <= cut.outside(wanted, wanted.size) + all.sum(offer => if_held(held, offer, plan.booked(offer)))
  prove every bookings in plan.bookings {
    held_showings(bookings, held)
      == all.sum(offer => if_held(held, offer, showings_of(offer, bookings)))
  } by {
    held_by_offer(bookings, held, wanted.size)
  }

  prove every offer in all {
    if_held(held, offer, plan.booked(offer))
      == plan.bookings.sum(bookings => if_held(held, offer, showings_of(offer, bookings)))
  } by {
    cases held.get(offer) == true
  }

  sum_by_rows_or_columns(
    all,
    plan.bookings,
    (offer, bookings) => if_held(held, offer, showings_of(offer, bookings)),
    offer => if_held(held, offer, plan.booked(offer)),
    bookings => held_showings(bookings, held),
  )
  prove every position in 0..cohorts.size {
    held_showings(plan.bookings[position], held)
      <= room_in(cut.limits[position].keys(), cohorts[position])
  } by {
    cohort_is_bounded(
      plan.bookings[position],
      cut.limits[position],
      held,
      cohorts[position],
      offers,
    )
  }

  prove plan.bookings.sum(bookings => held_showings(bookings, held))
    <= cut.inside(cohorts, cohorts.size)
}

import ./forecast { ReaderDay }
import ./samples { sample_offer }
import ./schedule { Run }

// Ten readers have two pages on each of two days. Offer 0 is limited to one a day, and offer 1 to
// three in all. Offers 2 and 3 compete, and offer 4 isn't for them.
fn is_possible(bookings: [(Size, Size, Size)]) -> Bool {
  offers = ["a", "b", "c", "c", "d"].map(id => sample_offer(id, 1))
  in_all = List.filled_by(4, offer => Allowance { offer, limit: if offer == 1 { 3 } else { 9 } })
  daily = List.filled_by(4, offer => Allowance { offer, limit: if offer == 0 { 1 } else { 9 } })
  days = List.filled_by(2, from => ReaderDay {
    run: Run { from, length: 1 },
    pages: 2,
    allowances: daily,
  })

  plan = Plan { bookings: [bookings.map(((day, offer, count)) => Booking { day, offer, count })] }
  plan.is_possible([Cohort { readers: 10, allowances: in_all, days }], offers)
}

test "a plan may reach each limit, and not pass it" {
  for over in 0..=1 {
    expect is_possible([(0, 0, 10), (1, 0, 5), (1, 0, 5 + over)]) == (over == 0)
    expect is_possible([(0, 1, 15), (1, 1, 15 + over)]) == (over == 0)
    expect is_possible([(0, 2, 10), (0, 3, 10 + over)]) == (over == 0)
    expect is_possible([(0, 0, 10), (0, 1, 20), (0, 2, 10 + over)]) == (over == 0)
    expect is_possible([(0, 4, over)]) == (over == 0)
  }
}

test "a plan can't book a day or an offer that isn't there" {
  expect not is_possible([(2, 0, 1)]) and not is_possible([(0, 5, 1)])
}

test "a plan can't book a cohort that isn't there" {
  plan = Plan { bookings: [[Booking { day: 0, offer: 0, count: 1 }]] }
  expect not plan.is_possible([], [sample_offer("a", 1)])
}

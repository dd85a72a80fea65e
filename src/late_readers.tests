// Campaigns whose readers don't come at their usual hour.
import server/scenarios { wait }
import ./amended_campaigns { play, with_brand }
import ./scenes { Bank }

// Plays a day on which the readers all come at a minute past this hour.
fn play_late(bank: Bank, hour: Int) {
  wait(1h * hour + 1m)
  bank.visit_all("reader", 100)
  wait(24h - 1h * hour - 1m)
}

test "one-day offers are delivered beside a long one, though the readers come late" with scenarios {
  set_time_limit(120s)
  (promises, hour) = each(([60, 40][..], 10), ([60, 40][..], 23), ([100][..], 10))
  with_brand(bank => {
    long = bank.promise(amended_campaigns.loan(800, 0, 9))
    short = promises.map(showings => bank.promise(amended_campaigns.loan(showings, 0, 0)))
    play_late(bank, hour)
    expect short.map(id => bank.delivered(id)) == promises

    _ = play(bank, 9, long)
    expect bank.delivered(long) == 800
  })
}

test "a three-day offer is delivered, though the readers come late on its last" with scenarios {
  set_time_limit(120s)
  with_brand(bank => {
    long = bank.promise(amended_campaigns.loan(800, 0, 9))
    short = bank.promise(amended_campaigns.loan(150, 0, 2))
    _ = play(bank, 2, short)
    play_late(bank, 10)
    expect bank.delivered(short) == 150

    _ = play(bank, 7, long)
    expect bank.delivered(long) == 800
  })
}

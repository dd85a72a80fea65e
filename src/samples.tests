// Values for the tests that need no server.
import time { Date }
import ./admission
import ./forecast { Forecast }
import ./names { Names }
import ./offer { Audience, Offer, Terms, max_showings }
import ./reader { Reader }

// Day 0 is Monday 2027-03-01, as in a scene.
pub fn day(number: Int) -> Date {
  Date.of(2027, 3, 1)?.plus_days(number) else panic("tests stay near that date")
}

pub fn at(day_number: Int, hour: Int) -> Moment { day(day_number).start_of_day() + 1h * hour }

// An offer to everyone, for days 0 to 9. Its id is also its partner and its category.
pub fn sample_offer(id: Str, showings: Int) -> Offer {
  terms = Terms {
    partner: id,
    category: id,
    audience: Audience {},
    starts: day(0),
    ends: day(9),
    showings,
    max_per_reader: 1_000,
    max_per_reader_per_day: 1_000,
  }

  Offer { id, terms }
}

// A reader who opened so many pages on each of these days, at 09:00.
pub fn reader_with(visits: [(Int, Size)]) -> Reader {
  var reader = Reader.new()
  for (number, pages) in visits { reader.usage.record(at(number, 9), pages) }
  reader
}

pub fn forecast_of(
  readers: [Reader],
  offers: [Offer],
  now: Moment,
  max_work: Size = 500_000,  // as in the service
) -> Forecast {
  forecast.forecast(visit => for reader in readers { visit(reader) }, offers, now, max_work)
}

// What the last of the offers could be promised. It has to ask for more than that.
pub fn room_in(found: Forecast, offers: [Offer]) -> Size {
  :only_room_for(room) = admission.decide(found, offers) else panic("the last offer fits")
  room
}

// The most showings that an offer on these terms could be promised, at the start of day 0.
pub fn room_for(readers: [Reader], terms: Terms, earlier: [Offer] = []) -> Size {
  offers = earlier + [Offer { id: "", terms: Terms { ..terms, showings: max_showings } }]
  room_in(forecast_of(readers, offers, at(0, 0)), offers)
}

// Loans compete with each other.
pub fn loan_for(take segments: Names, showings: Int) -> Terms {
  Terms { ..sample_offer("loans", showings).terms, audience: Audience { any_of: segments } }
}

// A loan on the days from `first` to `last`, to these segments or else to everyone.
pub fn loan(showings: Int, first: Int, last: Int, take segments: Names = []) -> Terms {
  Terms { ..loan_for(segments, showings), starts: day(first), ends: day(last) }
}

// A loan for the seven days from tomorrow.
pub fn next_week(take segments: Names, showings: Int = 1) -> Terms {
  loan(showings, 1, 7, segments)
}

// Forecasts each reader's pages from their past use, and which offers those could carry.
//
// The last few whole weeks are taken to repeat. Unlike an average, that keeps each reader's
// weekdays, and the difference between a few keen readers and many occasional ones, which is what
// limits per reader depend on.
part totals

import time { Date }
import ./matcher { Matcher }
import ./offer { Offer }
import ./offer_set { OfferSet, max_offers, no_offers }
import ./reader { Reader, times_on }
import ./sampling { Pick, Prospect }
import ./schedule { AlikeDays, Pages, Run, Schedule, Span }
import ./traffic { Percent, Traffic, Trend }
import ./usage { Usage, day_of }
import ./weighting { Part, Sum }

// The most times that one reader may be shown an offer, which is named by its position.
pub data Allowance { offer: Size, limit: Size }

// One reader's pages on a day, and the allowance that day for each offer that they may be shown.
// Days that are alike are joined, so this is for `count` of the run's days, and has that many times
// as much of both. Today is joined to no other.
pub data ReaderDay { run: Run, pages: Size, allowances: List<Allowance>, count: Size = 1 }

// A number of readers who are alike. `allowances` are for all of the days together.
pub data Cohort { readers: Size, allowances: List<Allowance>, days: List<ReaderDay> }

// The most that one of these readers could be shown of each offer, if it had the feed to itself.
pub fn Cohort.reaches(self, offer_count: Size) -> List<Size> {
  var most = List.filled(offer_count, Size(0))
  for day in @days {
    for daily in day.allowances { most[daily.offer] += min(daily.limit, day.pages) }
  }

  for total in @allowances { most[total.offer] = min(most[total.offer], total.limit) }
  most
}

// `turnout` is the share of the cohorts' readers who are expected to come. An offer whose audience
// has fallen away has a lower one in `own_turnouts`, by its position, and that may be 0.
pub type Forecast {
  pub readonly turnout: Percent = 100,
  own_turnouts: Map<Size, Size> = Map(),
  pub readonly cohorts: List<Cohort> = [],
}
  claim every _, own in @own_turnouts { own <= @turnout }

pub fn Forecast.turnout_for(self, offer: Size) -> Size {
  claim result <= @turnout <= 100

  @own_turnouts.get(offer) else @turnout
}

// How many showings a plan needs, for this many to be expected at the offer's turnout. At 0 none
// would be enough, and a promise keeps what it would need if its readers came back.
pub fn Forecast.to_book(self, offer: Size, showings: Size) -> Size {
  // No offer holds fewer pages than the brand's turnout calls for, or than it has showings.
  claim result * @turnout >= showings * 100 and result >= showings

  // It's just enough.
  spec percent = if @turnout_for(offer) == 0 { @turnout } else { @turnout_for(offer) }
  claim (result - 1) * percent < showings * 100 <= result * percent

  turnout = @turnout_for(offer)
  (showings * 100).ceil_div(if turnout > 0 { turnout } else { @turnout })
}

pub fn Forecast.expected_from(self, offer: Size, booked: Size) -> Size {
  claim result <= booked and result * 100 <= booked * @turnout

  booked * @turnout_for(offer) / 100
}

// What a plan needs for each of the offers that the forecast was made for.
pub fn Forecast.wanted_by(self, offers: [Offer]) -> List<Size> {
  claim result.size == offers.size
  claim every position, offer in offers {
    result[position] == @to_book(position, offer.terms.showings - offer.delivered)
  }

  List.filled_by(offers.size, offer => @to_book(offer, offers[offer].owed()))
}

// Calls its argument with each of a brand's readers, in the same order every time.
pub type EachReader = fn(fn(Reader))

// The whole weeks before today that repeat.
data Cycle { today: Int, weeks: Size }

// The reader's pages on each day of the weeks that repeat, from today's counterpart on.
fn Cycle.pages_of(self, usage: Usage) -> List<Size> {
  length = 7 * @weeks
  var pages = List.filled(length, Size(0))
  for use in usage.hours {
    if @today - length <= use.day < @today { pages[use.day - (@today - length)] += use.pages }
  }

  pages
}

// Leaves out the hours that have gone by, and pages that the reader has opened earlier than usual.
fn Cycle.pages_left_today(self, usage: Usage, hour: time.Hour) -> Size {
  counterpart = @today - 7 * @weeks
  later =
    usage.hours.sum(use => if use.day == counterpart and use.hour >= hour { use.pages } else { 0 })
  unopened = usage.pages_between(counterpart, counterpart) - usage.pages_between(@today, @today)
  max(min(later, unopened), 0)
}

// The days after today that both offers run on.
fn Cycle.span_of(self, offer: Offer, other: Offer) -> Span {
  first = max(max(offer.terms.starts, other.terms.starts).day_number() - @today, 1)
  last = min(offer.terms.ends, other.terms.ends).day_number() - @today
  Span.new(first, max(last - first + 1, 0), 7 * @weeks)
}

// What's the same for every reader. `dates` begins with today, and `spans` goes with `offers`.
type Forecaster {
  cycle: Cycle,
  today: Date,
  hour: time.Hour,
  dates: List<Date>,
  offers: [Offer],
  spans: List<Span>,
  focus: Focus,
  schedule: Schedule,
  matcher: Matcher,
}

fn Forecaster.new(offers: [Offer], now: Moment, weeks: Size) -> Forecaster {
  last_day = offers.map(offer => offer.terms.ends).max() else panic("there are offers")
  dates = time.date(now).through(last_day)
  cycle = Cycle { today: day_of(now), weeks }
  Forecaster {
    cycle,
    today: time.date(now),
    hour: time.time_of_day(now).hour,
    dates,
    offers,
    spans: offers.map(offer => cycle.span_of(offer, offer)),
    focus: Focus.on_last(offers, cycle),
    schedule: Schedule.new(offers, dates),
    matcher: Matcher.new(offers),
  }
}

// The positions of the offers that the reader could still add a showing to, on some day.
fn Forecaster.offers_for(self, reader: Reader, accepted: OfferSet) -> List<Size> {
  claim every position in result {
    position < @offers.size
      and accepted.has(position)
      and reader.days_shown(@offers[position].id).size < @offers[position].terms.max_per_reader
  }

  var positions = List<Size>()
  for position, offer in @offers {
    if accepted.has(position) and offer.owed() > 0 and reader.showings_left(offer) > 0 {
      positions.push(position)
    }
  }

  positions
}

fn Forecaster.pages_of(self, reader: Reader) -> Pages {
  Pages.new(@cycle.pages_left_today(reader.usage, @hour), @cycle.pages_of(reader.usage))
}

// A day's showings count against its limit, so a day that has any is joined to no other. That's
// only ever today, unless the clock has gone back.
fn Forecaster.days_kept_apart(self, reader: Reader) -> Size {
  var latest = @today
  for _, days in reader.showings {
    for day in days { latest = max(latest, day) }
  }

  time.days_between(@today, latest)
}

// How many allowances the reader's cohort would have, for these offers.
fn Forecaster.work_for(self, reader: Reader, pages: Pages, offers: OfferSet) -> Size {
  offers.size() + @schedule.size_for(offers, pages, @days_kept_apart(reader))
}

// What the offer's daily limit leaves the reader on each of the days from `first` to `last`. It's
// none if the offer misses any of them, or if there are several and the reader's showings reach
// them. This checks the schedule's work, which isn't proved.
fn left_each_day(reader: Reader, offer: Offer, first: Date, last: Date) -> Size? {
  claim if result is some(left) {
    first <= last and every date: Date {
      if first <= date <= last {
        offer.terms.starts <= date <= offer.terms.ends
          and left == max(
            offer.terms.max_per_reader_per_day - times_on(reader.days_shown(offer.id), date),
            0,
          )
      }
    }
  }

  if not (offer.terms.starts <= first <= last <= offer.terms.ends) { return none }
  if first == last { return reader.showings_left_on(offer, first) }
  if reader.days_shown(offer.id).any(day => day >= first) { return none }
  offer.terms.max_per_reader_per_day
}

// Whether each allowance is for an offer that runs on every one of the joined days, and is what its
// daily limit leaves on each. A reader who's over the day's limit has an allowance of 0.
spec fn Forecaster.keeps_terms_throughout(self, reader: Reader, day: ReaderDay) -> Bool {
  day.count <= day.run.length
    and @dates.get(day.run.from) is some(first)
    and @dates.get(day.run.from + day.run.length - 1) is some(last)
    and every daily in day.allowances {
      @offers.get(daily.offer) is some(offer) and first <= last and every date: Date {
        if first <= date <= last {
          offer.terms.starts <= date <= offer.terms.ends
            and daily.limit
              == day.count * max(
                offer.terms.max_per_reader_per_day - times_on(reader.days_shown(offer.id), date),
                0,
              )
        }
      }
    }
}

fn Forecaster.day_for(self, reader: Reader, offers: [Size], alike: AlikeDays) -> ReaderDay {
  proved require alike.count <= alike.run.length
  claim @keeps_terms_throughout(reader, result)

  AlikeDays { run, count, pages, .. } = alike
  (first, last) = (@dates[run.from], @dates[run.from + run.length - 1])
  running = offers.filter(offer => @offers[offer].terms.runs_on(first))
  allowances = running.map(offer => {
    left = left_each_day(reader, @offers[offer], first, last) else panic("joined days are alike")
    Allowance { offer, limit: count * left }
  })

  ReaderDay { run, pages: count * pages, allowances, count }
}

// A cohort of readers like this one. It leaves out the offers that they have no pages for, which
// the budget hasn't counted.
fn Forecaster.cohort_for(self, reader: Reader, pick: Pick) -> Cohort {
  claim result.readers == pick.readers

  // An allowance is what the offer's limit leaves after the reader's showings so far.
  claim every total in result.allowances {
    @offers.get(total.offer) is some(offer)
      and total.limit + reader.days_shown(offer.id).size == offer.terms.max_per_reader
  }

  // It's only for an offer that the matcher found for the reader.
  claim every total in result.allowances { @matcher.accepted_by(reader).has(total.offer) }

  // It keeps each offer's dates and daily limit, on all of the days that are joined.
  claim every day in result.days { @keeps_terms_throughout(reader, day) }

  offers = @offers_for(reader, @matcher.accepted_by(reader)).filter(offer => pick.offers.has(offer))

  joined = @schedule.days_for(pick.offers, @pages_of(reader), @days_kept_apart(reader))
  if not schedule.are_distinct(joined) { panic("no day is joined twice") }

  days = joined.map(alike => @day_for(reader, offers, alike))
  in_all = offers.map(offer => Allowance { offer, limit: reader.showings_left(@offers[offer]) })
  Cohort { readers: pick.readers, allowances: in_all, days }
}

// What a look at every reader finds. `trends` goes with the offers.
data Census { prospects: List<Prospect>, trends: List<Trend>, totals: Totals }

fn Forecaster.take_census(self, each_reader: EachReader) -> Census {
  var prospects = List<Prospect>(), trends = List.filled(@offers.size, Trend {})
  var totals = Totals.new(@offers.size)
  each_numbered(each_reader, (position, reader) => {
    (accepted, pages) = (@matcher.accepted_by(reader), @pages_of(reader))
    add_to_trends(edit trends, accepted, pages)
    reaching = @add_to_totals(reader, pages, accepted, edit totals)
    if reaching.is_empty() { return }

    prospects.push(Prospect {
      position,
      offers: reaching,
      pages: pages.in_last_days(pages.cycle_length),
      work: @work_for(reader, pages, reaching),
    })
  })

  Census { prospects, trends, totals }
}

// Adds a reader's pages to the trend of each offer that they accept, even if they've seen enough of
// it. Leaving those readers out would make the rest look like an audience that has stopped coming.
fn add_to_trends(edit trends: [Trend], accepted: OfferSet, pages: Pages) {
  (last_week, total) = (pages.in_last_days(7), pages.in_last_days(pages.cycle_length))
  for offer in accepted.positions() {
    trends[offer].last_week += last_week
    trends[offer].total += total
  }
}

// A forecast that has its turnouts, and no cohorts yet.
fn with_turnouts(traffic: Traffic, trends: [Trend]) -> Forecast {
  turnout = traffic.turnout() else panic("a brand with no turnout has no forecast")
  var own_turnouts = Map<Size, Size>()
  for offer, trend in trends {
    if traffic.own_turnout(trend) is some(percent) { own_turnouts[offer] = percent }
  }

  Forecast { turnout, own_turnouts }
}

// Returns the readers who are to stand for the rest, by their positions.
fn Forecaster.sample(
  self,
  prospects: [Prospect],
  expected: Forecast,
  max_work: Size,
) -> Map<Size, Pick> {
  var chosen = sampling.choose(prospects, max_work, @focus.with_rivals())

  // An offer has some room if it has as many readers as one showing needs at its turnout.
  fewest = List.filled_by(@offers.size, offer => expected.to_book(offer, 1))
  sampling.fill_gaps(edit chosen, prospects, fewest, @focus.offer)
  chosen
}

// A cohort for each of the chosen readers, weighted so that together they keep to the totals.
fn Forecaster.cohorts_for(
  self,
  each_reader: EachReader,
  chosen: Map<Size, Pick>,
  totals: Totals,
) -> List<Cohort> {
  var cohorts = List<Cohort>(), sums = totals.bounds(@focus).map(of_all => Sum { of_all })
  each_numbered(each_reader, (position, reader) => {
    pick = chosen.get(position) else return
    var own = Totals.new(@offers.size)
    _ = @add_to_totals(reader, @pages_of(reader), pick.offers, edit own)
    for index, size in own.bounds(@focus) {
      if size > 0 { sums[index].parts.push(Part { reader: cohorts.size, size }) }
    }

    cohorts.push(@cohort_for(reader, pick))
  })

  for position, readers in weighting.reweigh(cohorts.map(cohort => cohort.readers), sums) {
    cohorts[position].readers = readers
  }

  cohorts
}

// Covers the time from `now` to the end of the last of these offers. Readers are sampled if the
// forecast would have more than about `max_work` allowances. An offer that's to be decided comes
// last, which makes it the sample's `Focus`.
pub fn forecast(
  each_reader: EachReader,
  offers: [Offer],
  now: Moment,
  max_work: Size = 500_000,
) -> Forecast {
  require offers.size <= max_offers

  var traffic = Traffic.new(day_of(now))
  each_reader(reader => traffic.add(reader.usage))
  if traffic.turnout() is none or offers.is_empty() { return Forecast {} }

  forecaster = Forecaster.new(offers, now, traffic.weeks())
  census = forecaster.take_census(each_reader)
  expected = with_turnouts(traffic, census.trends)
  chosen = forecaster.sample(census.prospects, expected, max_work)
  Forecast { ..expected, cohorts: forecaster.cohorts_for(each_reader, chosen, census.totals) }
}

fn each_numbered(each_reader: EachReader, visit: fn(Size, Reader)) {
  var position = 0
  each_reader(reader => {
    visit(position, reader)
    position += 1
  })
}

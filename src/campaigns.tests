// A brand whose readers keep to their habits, for playing whole campaigns through the forecast,
// admission, reviews, pacing and placement.
import time
import ./admission
import ./offer { Offer, Terms }
import ./outlook { outlooks }
import ./placement
import ./reader { Reader }
import ./samples { at, forecast_of }

// The pages that a reader opens on each day from Monday to Sunday, at this hour.
pub data Habit { pages: [Size; 7], hour: Int = 9 }

pub const daily = Habit { pages: [1, 1, 1, 1, 1, 1, 1] }
pub const weekdays = Habit { pages: [1, 1, 1, 1, 1, 0, 0] }

// `habits` goes with `readers`. `warned` has the id of each offer that has ever had a warning.
pub data Brand {
  readers: List<Reader> = [],
  habits: List<Habit> = [],
  offers: List<Offer> = [],
  warned: Set<Text> = Set(),
}

// Adds readers with this one's past, who keep to the habit from now on.
pub fn Brand.add_readers(edit self, count: Size, segment: Str, take reader: Reader, habit: Habit) {
  reader.segments = [segment]
  @readers.grow_by(count, reader)
  @habits.grow_by(count, habit)
}

// Adds readers who have kept to the habit for four weeks.
pub fn Brand.add_regulars(edit self, count: Size, segment: Str, habit: Habit) {
  var reader = Reader.new()
  for number in -28..0 {
    pages = habit.pages[number.floor_mod(7)]
    if pages > 0 { reader.usage.record(at(number, habit.hour), pages) }
  }

  @add_readers(count, segment, reader, habit)
}

pub fn brand_of(count: Size, habit: Habit) -> Brand {
  var brand = Brand {}
  brand.add_regulars(count, "savers", habit)
  brand
}

// Has the readers at positions `from..to` opt out of everything.
pub fn Brand.opt_out(edit self, from: Size, to: Size) {
  for edit reader in @readers[from..to] { reader.opt_outs.everything = true }
}

pub fn Brand.room_for(self, terms: Terms) -> Size { samples.room_for(@readers, terms, @offers) }

pub fn Brand.promise(edit self, terms: Terms) {
  @offers.push(Offer { id: "offer-{@offers.size}", terms })
  expect admission.decide(forecast_of(@readers, @offers, at(0, 0)), @offers) is :fits(_)
}

fn Brand.save(edit self, offer: Offer) {
  @offers[@offers.find_where(each => each.id == offer.id) else panic("it's one of them")] = offer
}

pub fn Brand.review(edit self, now: Moment) {
  open = @offers.filter(offer => offer.terms.ends >= time.date(now))
  for position, outlook in outlooks(forecast_of(@readers, open, now), open, now) {
    if outlook.shortfall is not none { @warned.add(open[position].id) }
    @save(Offer { ..open[position], outlook })
  }
}

pub fn Brand.visit(edit self, reader: Size, pages: Size, now: Moment) {
  _ = @readers[reader].start_visit("{now}", now)
  for index in 0..pages {
    for shown in placement.load_page(edit @readers[reader], @offers, index, "", now) {
      @save(shown)
    }
  }
}

// Plays the days from `first` to `last`. Within an hour, the readers who come do so in order.
//
// An hourly review finds the same as the one before it, unless a day has begun or readers were due
// in between, so only those are run.
pub fn Brand.play_if(edit self, first: Int, last: Int, comes: fn(Size) -> Bool) {
  for number in first..=last {
    @review(at(number, 0))
    for hour in 0..23 {
      var were_due = false
      for reader in 0..@habits.size {
        pages = @habits[reader].pages[number % 7]
        if @habits[reader].hour != hour or pages == 0 { continue }

        were_due = true
        if comes(reader) { @visit(reader, pages, at(number, hour)) }
      }

      if were_due { @review(at(number, hour + 1)) }
    }
  }
}

pub fn Brand.play(edit self, first: Int, last: Int) { @play_if(first, last, _ => true) }

pub fn Brand.delivered(self) -> List<Int> { @offers.map(offer => Int(offer.delivered)) }
pub fn Brand.promised(self) -> List<Int> { @offers.map(offer => Int(offer.terms.showings)) }

// How many pages a reader opened in each hour of the last four weeks.
import time { DayNumber }
import server/store

pub const kept_weeks = 4

pub data HourOfUse { day: DayNumber, hour: time.Hour, pages: Size }

// `first_day` is the day of the earliest page that was ever recorded.
pub type Usage {
  pub readonly first_day: DayNumber? = none,
  pub readonly hours: List<HourOfUse> = [],
}

pub Usage is store.Row, Equal

pub fn Usage.new() -> Usage { Usage {} }

pub fn day_of(at: Moment) -> DayNumber { time.date(at).day_number() }

pub fn Usage.record(edit self, at: Moment, pages: Size) {
  (day, hour) = (day_of(at), time.time_of_day(at).hour)
  @first_day = min(@first_day else day, day)
  if @hours.find_last_where(use => use.day == day and use.hour == hour) is some(index) {
    @hours[index].pages += pages
  } else {
    @hours.push(HourOfUse { day, hour, pages })
  }
}

// Drops the hours that no forecast from now on will read.
pub fn Usage.forget_old(edit self, now: Moment) {
  oldest = day_of(now) - 7 * kept_weeks
  @hours.retain(use => use.day >= oldest)
}

// The pages of the days from `first` to `last`, including both.
pub fn Usage.pages_between(self, first: Int, last: Int) -> Size {
  @hours.sum(use => if first <= use.day <= last { use.pages } else { 0 })
}

// Reads from a brand's past use how many of its weeks should repeat, and whether it's falling.
import ./usage { Usage, kept_weeks }

const kept_days = 7 * kept_weeks

// A brand's use before today. `pages` is by the whole weeks since a reader's first day, up to
// `kept_weeks`, and then by the day, beginning with the oldest.
pub type Traffic {
  today: Int,
  first_day: Int,
  pages: [[Size; kept_days]; kept_weeks + 1] = [[0; kept_days]; kept_weeks + 1],

  // Whether anyone came on more than one of those days.
  has_regulars: Bool = false,
}

pub fn Traffic.new(today: Int) -> Traffic { Traffic { today, first_day: today } }

pub fn Traffic.add(edit self, usage: Usage) {
  first_day = usage.first_day else return
  @first_day = min(@first_day, first_day)
  edit by_day = @pages[((@today - first_day) / 7).clamp(0, kept_weeks)]
  oldest = @today - kept_days
  var days: u32 = 0
  for use in usage.hours {
    if oldest <= use.day < @today {
      by_day[use.day - oldest] += use.pages
      days |= 1 << (use.day - oldest)
    }
  }

  if days.count_ones() > 1 { @has_regulars = true }
}

// The pages of days `from..to` of the week that began `week` weeks ago. With `newer_than`, only
// those of the readers who first came less than so many weeks ago.
fn Traffic.pages_in(
  self,
  week: Size,
  from: Size,
  to: Size,
  newer_than: Size = kept_weeks + 1,
) -> Size {
  start = kept_days - 7 * week
  @pages[..newer_than].sum(by_day => by_day[start + from..start + to].sum())
}

// A launch brings at least this many times the use that there was before it.
const launch_factor = 10

// Whether these days of the week were dwarfed by the same weekdays of a later one. Only readers who
// have joined since count there, because a busy day of the old ones is no launch.
fn Traffic.is_dwarfed(self, week: Size, from: Size, to: Size) -> Bool {
  before = max(@pages_in(week, from, to), 1)  // A few pages after none are no launch either.
  for later in 1..week {
    if @pages_in(later, from, to, newer_than: week) >= launch_factor * before { return true }
  }

  false
}

// A launch during the week shows in its first days. One in the last few days shows in its last.
fn Traffic.began_before_launch(self, week: Size) -> Bool {
  for days in 1..=7 {
    if @is_dwarfed(week, 0, days) or @is_dwarfed(week, 7 - days, 7) { return true }
  }

  false
}

// How many weeks repeat, which are the whole ones since the launch. In a brand's first week, the
// weekdays that it hasn't seen have no pages.
pub fn Traffic.weeks(self) -> Size {
  var weeks = ((@today - @first_day) / 7).clamp(1, kept_weeks)
  while weeks > 1 and @began_before_launch(weeks) { weeks -= 1 }
  weeks
}

// Some readers' pages in the last week, and in all of the weeks that repeat.
pub data Trend { last_week: Size = 0, total: Size = 0 }

// The last week as a percentage of the average one.
fn Trend.percent(self, weeks: Size) -> Size {
  if @total == 0 { 0 } else { 100 * @last_week * weeks / @total }
}

fn Traffic.percent(self) -> Size {
  by_week = List.filled_by(@weeks(), index => @pages_in(index + 1, 0, 7))
  Trend { last_week: by_week[0], total: by_week.sum() }.percent(by_week.size)
}

pub type Percent = Int where 1 <= it <= 100

// A fall in visits would take weeks to come round in the repetition, so the whole forecast shrinks
// at once if the last week was below the average. A rise isn't counted on. It's none below 1%.
pub fn Traffic.turnout(self) -> Percent? { Percent.of(min(@percent(), 100)) }

// A small audience has its ups and downs, so a fall is its own only if it's to below this.
const fallen_below = 50

// The turnout of an audience that has fallen away, further than the brand has.
pub fn Traffic.own_turnout(self, audience: Trend) -> Size? {
  claim if result is some(own) and @turnout() is some(brands) { own < brands }

  // After a week away it's 0, in any brand that has a turnout and a reader who came on two days.
  claim if audience.last_week == 0 and @has_regulars and @turnout() is not none { result == 0 }

  // Where all readers come once a month, and as many as ever, it's just not this audience's week.
  if not @has_regulars and @percent() == 100 { return none }

  percent = audience.percent(@weeks())
  if percent < min(fallen_below, @percent()) { percent } else { none }
}

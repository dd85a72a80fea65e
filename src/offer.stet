// A promoted post's terms, and how far its promise has been kept.
import json { Json }
import time { Date }
import ./names { Name, Names }

// An empty list asks for nothing, so `{}` is every reader.
pub data Audience is Json { all_of: Names = [], any_of: Names = [], none_of: Names = [] }

pub fn Audience.includes(self, segments: [Name]) -> Bool {
  spec has_all = every segment in @all_of { segments.has(segment) }
  spec has_any = any segment in @any_of { segments.has(segment) }
  spec has_none = every segment in @none_of { not segments.has(segment) }
  claim result == (has_all and has_none and (has_any or @any_of.is_empty()))

  @all_of.all(segment => segments.has(segment))
    and not @none_of.any(segment => segments.has(segment))
    and (@any_of.is_empty() or @any_of.any(segment => segments.has(segment)))
}

pub const max_showings = 1_000_000_000
pub type Showings = Int where 1 <= it <= max_showings
pub type ReaderLimit = Int where 1 <= it <= 1_000

// How far off an offer's last day may be, which bounds the work of a forecast.
pub const max_days_ahead = 180

// An offer runs on the days from `starts` to `ends`, including both.
pub data Terms is Json {
  partner: Name,
  category: Name,
  audience: Audience,
  starts: Date,
  ends: Date,
  showings: Showings,
  max_per_reader: ReaderLimit,
  max_per_reader_per_day: ReaderLimit,
} where starts <= ends, "starts can't be after ends"

pub fn Terms.runs_on(self, day: Date) -> Bool { @starts <= day <= @ends }

// A withdrawal leaves an offer `reinstatable`, until a review finds it too late to undo and makes
// it `withdrawn`. An offer that's `withdrawn` or `ended` never goes back, even if the clock does.
pub type Stage = open | withdrawn | ended | reinstatable(withdrawn_at: Moment)

// How long a withdrawal can be undone for.
const time_to_undo = 24h

// `rivals` are the ids of the offers that are short of the same pages.
pub data Shortfall { since: Moment, showings: Size, rivals: List<Text> }

// What the latest review of the brand found for an offer.
pub data Outlook {
  made_at: Moment,
  shortfall: Shortfall?,

  // What it has to have delivered by the end of that day, if the days after are to be enough.
  needed_by_tonight: Size = 0,

  // What it owes, for each thousand chances that it has left to be shown.
  pressure: Size = 0,

  // Its showings up to this count are urgent: the days after can't give them, even if they go just
  // as forecast, and that day still has pages forecast for it. It's 0 if none are.
  urgent_until: Size = 0,

  // The same for the next rank, "can't wait", which is for readers who come late. It's 0 until that
  // day has no more pages forecast for the offer, and by then none of its showings is urgent.
  cannot_wait_until: Size = 0,

  // How often it could be shown in the rest of that day, if it had the feed to itself.
  chances_today: Size = 0,
}

// The first day of an even pace, and the count that it rises from.
pub data PaceStart { day: Date, delivered: Size }

pub data Offer {
  id: Text,
  terms: Terms,
  delivered: Size = 0,
  stage: Stage = :open,
  outlook: Outlook? = none,

  // The latest amendment set this. It's none for an offer that has never had one.
  paced_from: PaceStart? = none,
}
  where delivered <= terms.showings
    and (outlook?.needed_by_tonight else 0) <= terms.showings
    and (paced_from?.delivered else 0) <= terms.showings

pub fn Offer.owed(self) -> Size { @terms.showings - @delivered }

// Whether the offer has been withdrawn, and that can still be undone.
pub fn Offer.is_in_time_to_reinstate(self, now: Moment) -> Bool {
  @stage is :reinstatable(withdrawn_at)
    and now - withdrawn_at <= time_to_undo
    and time.date(now) <= @terms.ends
}

pub spec fn is_same_but_for_count(was: Offer, offer: Offer) -> Bool {
  offer.id == was.id
    and offer.terms == was.terms
    and offer.stage == was.stage
    and offer.outlook == was.outlook
    and offer.paced_from == was.paced_from
}

pub type Status = scheduled | running | delivered | fell_short | withdrawn

pub fn Offer.status(self, today: Date) -> Status {
  if @owed() == 0 { return :delivered }
  if @stage is :withdrawn | :reinstatable(_) { return :withdrawn }
  if @stage is :ended or today > @terms.ends { return :fell_short }
  if today < @terms.starts { :scheduled } else { :running }
}

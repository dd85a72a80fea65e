// Plays drawn steps on the real server, and checks each page against a plain record of what the
// reader has seen. The model is written from NOTES.md, and calls nothing of the service's.
import json
import server/scenarios { Reply, kill, move_clock, start }
import ./offer { Audience, Terms }
import ./samples { at, day, sample_offer }
import ./scenes { Bank, new_bank, refusal, with_server }

with scenarios

table Promo | category: Str | is_for_savers: Bool | first_day: Int | last_day: Int | in_all: Int
    | daily: Int {
  acme | "loans"  | false | 0 | 9 | 3 | 2
  bolt | "loans"  | true  | 0 | 1 | 2 | 2
  card | "cards"  | false | 1 | 9 | 2 | 1
  deal | "travel" | true  | 0 | 9 | 4 | 3
}

// Each promises enough that pacing never rests it for the one reader.
fn Promo.terms(self) -> Terms {
  Terms {
    ..sample_offer(@name, 40).terms,
    category: @category,
    audience: Audience { all_of: if @is_for_savers { ["savers"] } else { [] } },
    starts: day(@first_day),
    ends: day(@last_day),
    max_per_reader: @in_all,
    max_per_reader_per_day: @daily,
  }
}

type Away = briefly | an_hour | a_day
type Choice = nothing | everything | partner(Promo) | category(Promo)
type PageNumber = Int where 1 <= it <= 3

// The terms that an amendment may change here.
type Limit = Int where 1 <= it <= 3
data Bounds { is_for_savers: Bool, in_all: Int, daily: Int }

type Step =
  | open_feed
  | load(PageNumber)
  | stay_away(Away)
  | decline(Choice)
  | set_saver(Bool)
  | withdraw(Promo)
  | reinstate(Promo)
  | amend(Promo, is_for_savers: Bool, in_all: Limit, daily: Limit)
  | crash

// `ids` goes with `Promo.all`, and `path` is that of the visit's pages.
type Model {
  ids: List<Text>,
  path: Text,
  now: Moment = at(0, 9),
  last_look: Moment = at(0, 9),
  is_saver: Bool = true,
  declined: Choice = :nothing,
  withdrawn: Map<Promo, Moment> = Map(),
  amended: Map<Promo, Bounds> = Map(),
  pages: List<List<Promo>> = [],
  showings: List<(Promo, Int)> = [],
}

fn Model.today(self) -> Int { (@now - at(0, 0)).seconds() / 86_400 }

fn Model.bounds(self, promo: Promo) -> Bounds {
  @amended.get(promo)
    else Bounds { is_for_savers: promo.is_for_savers, in_all: promo.in_all, daily: promo.daily }
}

fn Model.times_shown(self, promo: Promo) -> Int { @showings.count(each => each.0 == promo) }

fn Model.is_welcome(self, promo: Promo) -> Bool {
  is_declined = match @declined {
    :nothing => false
    :everything => true
    :partner(other) => other == promo
    :category(other) => other.category == promo.category
  }

  not is_declined
    and not @withdrawn.has(promo)
    and (@is_saver or not @bounds(promo).is_for_savers)
    and promo.first_day <= @today() <= promo.last_day
}

fn Model.is_below_limits(self, promo: Promo) -> Bool {
  @times_shown(promo) < @bounds(promo).in_all
    and @showings.count(each => each == (promo, @today())) < @bounds(promo).daily
}

fn promos_on(page: Reply) -> List<Promo> {
  var found = List<Promo>()
  for i in 0..page.int_at("items.size") {
    if Promo.from_name(page.text_at("items.{i}.title")) is some(promo) { found.push(promo) }
  }

  found
}

// The brand has posts for two pages, so the third is empty.
fn Model.load(edit self, bank: Bank, number: PageNumber) {
  reply = bank.load(@path, number)
  if number > @pages.size + 1 {
    expect reply.status() == 409
    return
  }

  @last_look = @now
  sent = promos_on(reply)
  if number == 3 {
    expect sent.is_empty()
  } else if number <= @pages.size {
    expect sent == @pages[number - 1].filter(promo => @is_welcome(promo))
  } else {
    allowed = Promo.all.filter(promo => @is_welcome(promo) and @is_below_limits(promo))
    categories = Set.of(allowed.map(promo => Text(promo.category)))
    expect sent.all(promo => allowed.has(promo)) and sent.size == min(categories.size, 2)
    expect sent.size < 2 or sent[0].category != sent[1].category
    for promo in sent { @showings.push((promo, @today())) }
    @pages.push(sent)
  }
}

fn Model.open_feed(edit self, bank: Bank) {
  path = bank.visit("reader-0")
  is_new = @now - @last_look > 30m
  expect (path != @path) == is_new
  if is_new { @pages.clear() }
  @path = path
  @last_look = @now
  @load(bank, 1)
}

fn Model.amend(edit self, bank: Bank, promo: Promo, bounds: Bounds) {
  body = json.object()
    .put("audience", Audience { all_of: if bounds.is_for_savers { ["savers"] } else { [] } })
    .put("max_per_reader", bounds.in_all)
    .put("max_per_reader_per_day", bounds.daily)
    .finish()
  reply = bank.amend(@ids[Int(promo)], body)
  if @withdrawn.has(promo) or @today() > promo.last_day {
    expect refusal(reply) == "409 ended"
  } else if reply.status() == 200 {
    @amended[promo] = bounds
  } else {
    // The other readers never come, so the room shrinks after the first day.
    expect @today() > 0 and reply.text_at("error") == "no_room"
  }
}

// Requests take a moment too, so 24 hours of steps are just too many.
fn Model.reinstate(edit self, bank: Bank, promo: Promo) {
  reply = bank.reinstate(@ids[Int(promo)])
  if @today() > promo.last_day {
    expect refusal(reply) == "409 ended"
  } else if @withdrawn.get(promo) is some(since) and @now - since >= 24h {
    expect refusal(reply) == "409 too_late"
  } else if reply.status() == 200 {
    _ = @withdrawn.swap_remove(promo)
  } else {
    expect @withdrawn.has(promo) and @today() > 0 and reply.text_at("error") == "no_room"
  }
}

fn Choice.body(self) -> Text {
  partners: List<Text> = if self is :partner(promo) { [promo.name] } else { [] }
  categories: List<Text> = if self is :category(promo) { [promo.category] } else { [] }
  json.object()
    .put("everything", self is :everything)
    .put("partners", partners)
    .put("categories", categories)
    .finish()
}

fn Model.play(edit self, bank: Bank, step: Step) {
  match step {
    :open_feed => @open_feed(bank)
    :load(number) => @load(bank, number)
    :stay_away(away) => {
      length = match away {
        :briefly => 20m
        :an_hour => 1h
        :a_day => 24h
      }

      move_clock(length)
      @now += length
    }
    :decline(choice) => {
      expect bank.app.put("/readers/reader-0/opt-outs", choice.body()).status() == 200
      @declined = choice
    }
    :set_saver(is_saver) => {
      bank.add_reader("reader-0", if is_saver { ["savers"] } else { [] })
      @is_saver = is_saver
    }
    :withdraw(promo) => {
      reply = bank.manager.post("/offers/{@ids[Int(promo)]}/withdrawal", "")
      expect reply.status()
        == if @today() > promo.last_day and not @withdrawn.has(promo) { 409 } else { 200 }
      if reply.status() == 200 and not @withdrawn.has(promo) { @withdrawn[promo] = @now }
    }
    :reinstate(promo) => @reinstate(bank, promo)
    :amend(promo, is_for_savers, in_all, daily) =>
      @amend(bank, promo, Bounds { is_for_savers, in_all, daily })
    :crash => {
      kill()
      start([])
    }
  }
}

// The reader opens the feed first and last, so that any steps between have something to show.
fn check_steps(steps: [Step]) {
  with_server(() => {
    bank = new_bank("north")
    bank.add_daily("reader", 60, ["savers"], -7)
    _ = bank.add_posts(11)
    ids = Promo.all.map(promo => bank.promise(promo.terms()))
    var model = Model { ids, path: bank.visit("reader-0") }
    for step in [Step.open_feed] + steps + [Step.open_feed, :load(2)] { model.play(bank, step) }

    expect model.ids.map(id => bank.delivered(id))
      == Promo.all.map(promo => model.times_shown(promo))
  })
}

type Steps = List<Step> where it.size <= 24

test "a reader's pages agree with a plain record of what they've seen" (steps: Steps) {
  set_time_limit(120s)
  check_steps(steps)
}

test "a reader who keeps coming back reaches each limit, and no further" {
  visit: List<Step> = [:load(2), :load(3), :stay_away(:an_hour), :open_feed]
  one_day = visit + visit + [Step.stay_away(:a_day), :open_feed]
  check_steps(one_day + one_day + one_day)
}

test "a reader's showings count against limits that are lowered, and then raised" {
  visit: List<Step> = [:stay_away(:an_hour), :open_feed, :load(2)]
  lower: List<Step> = [:amend(:acme, false, 3, 1), :amend(:deal, true, 1, 3), :load(1)]
  raise: List<Step> = [:amend(:deal, true, 3, 3), :crash, :stay_away(:a_day)]
  check_steps([Step.load(2)] + lower + visit + raise + visit + visit)
}

test "a reader's showings count across withdrawals, until one isn't undone in time" {
  visit: List<Step> = [:stay_away(:an_hour), :open_feed, :load(2)]
  withdraw = Promo.all.map(promo => Step.withdraw(promo))
  reinstate = Promo.all.map(promo => Step.reinstate(promo))
  undone = withdraw + visit + [Step.crash] + reinstate + visit
  next_day = [Step.stay_away(:a_day)]
  check_steps(undone + next_day + undone + withdraw + next_day + reinstate + visit)
}

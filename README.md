# Promised Places in the Feed

This is an HTTP service that runs the news feeds of several banking brands. A brand's partners pay
for promoted posts, called offers, and each offer is promised a number of showings. The service
accepts an offer only if it expects enough visits to keep that promise, along with those already
made. It then spreads the showings among the ordinary posts, and warns if a promise is likely to be
broken. It keeps its data in a folder, and needs no database.

Three kinds of caller use it. The **operator** runs the service, and sets up brands and their keys.
A brand's **managers** write its posts and offers. Its **app** is the brand's own backend, which
fetches the feed for its readers.

## The words used here
- A **page** of the feed has up to ten posts and two offers. A **showing** is an offer's appearance
  on a page that a reader loads for the first time in a visit.
- An offer's **audience** is the readers whom it's for. It's chosen by **segments**, which are labels
  such as `savers` that the app gives to readers.
- The **forecast** is the pages that each reader is expected to open, judging by the last four weeks.
- An offer's **room** is the most showings that it could be promised, under the forecast, without
  taking any from the promises already made. Deciding whether an offer fits is called **admission**.
- **Rivals** are offers that need the same pages. Usually they have the same category, since two
  offers of one category compete and never share a page, even if they're from one partner.
- A **review** checks all of a brand's open offers against a fresh forecast. One runs every hour, and
  after an offer is accepted, amended, withdrawn or reinstated. It raises a **warning** for each offer
  that's likely to fall short, and finds which offers have to hurry.
- **Pacing** spreads an offer's showings over its days, and chooses among the offers that want a page.
- In a large brand, the forecast lets some readers stand for others. That's called **sampling**.

Days are those of UTC, for every brand.

## Try it
This example needs bash, curl, jq, openssl and GNU date. First build the server, and start it on an
empty folder. `HOST`, `PORT` and `DATA` default to `127.0.0.1`, `8080` and `data`.
```sh
stet build
OPERATOR=$(openssl rand -hex 24)
OPERATOR_TOKENS=olga:$OPERATOR DATA=$(mktemp -d) tmp/main > server.log 2>&1 &
SERVER=$!
curl -s -o /dev/null --retry 10 --retry-connrefused 127.0.0.1:8080/healthz
```
Then set up a brand with one reader and one post. `api` prints each reply on a line of its own.
```sh
api() { curl -s -w '\n' -H "Authorization: Bearer $1" -X "$2" "127.0.0.1:8080$3" ${4:+--json "$4"}; }
api $OPERATOR POST /brands '{"id": "north", "name": "North Bank"}'
MANAGER=$(api $OPERATOR POST /brands/north/keys '{"role": "manager", "label": "Mia"}' | jq -r .token)
APP=$(api $OPERATOR POST /brands/north/keys '{"role": "app", "label": "Backend"}' | jq -r .token)

# Ann opened two pages on each of the last seven days. An import's reply is empty.
visits=$(for n in 1 2 3 4 5 6 7; do date -u -d "$n days ago" +'{"at": "%FT%TZ", "pages": 2}'; done | paste -sd,)
api $APP POST /reader-imports '{"readers": [{"id": "ann", "segments": ["savers"], "visits": ['"$visits"']}]}'
api $MANAGER POST /posts '{"title": "New opening hours"}'
```
Now ask for a promise. Ann is the whole audience and may see this offer five times, so 100 showings
are refused, and five are accepted.
```sh
offer() {
  api $MANAGER POST /offers '{"title": "10% off flights", "terms": {
    "partner": "skyways", "category": "travel", "audience": {"all_of": ["savers"]},
    "starts": "'$(date -u +%F)'", "ends": "'$(date -u -d "6 days" +%F)'",
    "showings": '$1', "max_per_reader": 5, "max_per_reader_per_day": 1}}'
}
offer 100    # {"error":"no_room", ..., "room":5}
offer 5      # {"id": ..., "status":"running","delivered":0}
```
Finally, open Ann's feed. Loading the same page twice counts one showing.
```sh
VISIT=$(api $APP POST /readers/ann/visits | jq -r .id)
api $APP PUT /readers/ann/visits/$VISIT/pages/1    # the post and the offer
api $APP PUT /readers/ann/visits/$VISIT/pages/1    # the same again
api $MANAGER GET /offers                           # ... "delivered":1
kill $SERVER
```

## Routes
A caller sends its token as `Authorization: Bearer TOKEN`. A manager's or an app's key belongs to one
brand, and can reach only that brand's data.

| Caller | Route | What it takes or gives |
|---|---|---|
| operator | `POST /brands` | `{id, name}` |
| | `POST`, `GET /brands/:brand/keys` | `{role, label}`. The reply has the `token`, this once. |
| | `DELETE /keys/:id` | |
| any key | `GET /brand` | The key's brand |
| manager | `POST`, `GET /posts`, `DELETE /posts/:id` | `{title, body}` |
| | `POST /offers` | `{title, body, terms}`, as above. An audience has `all_of`, `any_of` and `none_of`. |
| | `GET /offers`, `GET /offers/:id` | With `status` and `delivered` |
| | `POST /offers/:id/withdrawal` | Stops it, and frees its room |
| | `POST /offers/:id/reinstatement` | Undoes a withdrawal. It has no body, and the reply is the offer. |
| | `POST /offers/:id/amendments` | Any of `starts`, `ends`, `showings`, `audience` and the two limits. The reply is the offer. |
| | `GET /offers/:id/amendments` | `{amendments}`, oldest first, each with `at`, `by`, `delivered`, `before` and `after` |
| | `GET /offers/:id/remedies` | `{showings, ends}`: a promise and a last day, either of which would fit |
| | `GET /warnings` | Each offer's `likely_short_by`, and the `rivals` that need the same pages |
| app | `PUT`, `GET /readers/:id` | `{segments}` |
| | `PUT /readers/:id/opt-outs` | `{everything, partners, categories}`, all three required |
| | `POST /reader-imports` | Readers with their past use, as above: up to 1,000, in up to 2 MB |
| | `POST /readers/:id/visits` | The `id` of a new visit, or of the one under way |
| | `PUT /readers/:id/visits/:visit/pages/:n` | `{items, has_more}`: ten posts and up to two offers |
| anyone | `GET /healthz` | |

`GET /posts` and `GET /offers` list the newest first. They take a `limit` of up to 200, and `from`
with the last reply's `next`.

Send an `Idempotency-Key` header to make a `POST` safe to retry. A caller may use 100,000 of those in
24 hours. Visits and pages are safe to retry without one, and ignore it.

## For an app's author
- **Open the feed each time** that a reader does, with `POST /readers/:id/visits`, and don't keep a
  visit's id. If the reader last looked at the feed within 30 minutes, that continues their visit.
  Otherwise it begins a new one, whose pages count.
- **Load a visit's pages in order.** A visit has at most 500, and only a reader's latest visit can be
  loaded. Asking again for one of its pages is a reload, however late that is, and counts no showing.
- **Import past use before the first offer.** A brand with no use before today has no room at all.
- **An import is taken at its word.** Join visits that are within 30 minutes of each other, or pages
  that the feed would call reloads will add room. Have the import run up to yesterday, since a missing
  day counts as one when nobody came, and also shrinks the rest of the forecast.

## For a manager
### Posting an offer
An offer that doesn't fit gets 409 `no_room`, and the reply's `room` is the most showings that would.
Room assumes that there are enough posts to fill the pages that readers opened before, since a page
with no posts has no offers.

An offer's `status` is `scheduled`, `running`, `delivered`, `fell_short` or `withdrawn`. One that's
delivered in full says `delivered`, even once it's withdrawn.

### Amending an offer
An amendment changes the terms that it names, and leaves the rest. An audience is replaced whole, and
`showings` is the whole promise, including what's delivered. The offer keeps its id and its count, and
each reader's showings so far count against the new limits. An amendment that changes nothing gets
200, and isn't recorded. One that only lowers `showings`, or leaves nothing owed, needs no room.

| Refusal | When |
|---|---|
| 400 | It changes the partner or the category, or is outside a new offer's bounds. |
| 400 `bad_dates` | A new offer couldn't have its dates, except that a first day that has come has to stay. |
| 409 `ended` | The offer is withdrawn, or past its last day. It then has no remedies, but keeps its record. |
| 409 `already_delivered` | It has fewer showings than are delivered. |
| 409 `over_quota` | The offer has had 100 amendments. |
| 409 `no_room` | What it would still owe doesn't fit. `room` is the largest `showings` that would. |

### Warnings and remedies
Read `GET /warnings` to see which offers the latest review expects to fall short. A new warning is
also a line in the server's log, but nothing is sent to anyone. Rivals divide a shortfall by what each
still owes. If some of them have too few readers or days for their part, they divide what those give,
and the others bear only the rest.

An offer's remedies are two amendments, either of which would make it fit. `showings` is the largest
promise that fits on the present terms, or null if that's 0. `ends` is the earliest last day, from the
present one on, by which the present promise fits, or null if there's none within 180 days. Either is
accepted while nothing else has changed, but the forecast does change with each hour, and with the
pages that readers open.

### Undoing a withdrawal
A reinstated offer is open again, with the id, terms, count, record and pace that it had, and catches
up like any that's behind. Each reader's earlier showings still count against its limits. An offer
that's already open gets 200, and nothing changes. A reinstatement can't lower the promise, so an
offer that was already short may not get back in. Refusals change nothing, and come in this order:

| Refusal | When |
|---|---|
| 409 `ended` | Its last day is over. |
| 409 `too_late` | It was withdrawn over 24 hours ago, or before this route existed. Repeating a withdrawal doesn't restart that time. |
| 409 `over_quota` | The brand has 60 open offers. |
| 409 `no_room` | What it still owes doesn't fit. `room` includes what's delivered. One that owes nothing needs no room. |

## Limits
### Size and speed
A brand may have 1,000,000 readers and 60 open offers, which end within 180 days. At those limits,
with eight segments to a reader, deciding an offer, an amendment or a reinstatement took two or three
seconds, and the server used 1.4 GB. Remedies take that long if the promise fits, and up to ten times
as long if it doesn't. Audiences with hundreds of names take longer: about twice as long with 200
to each offer, and three times with 400. Pages aren't held up meanwhile.

### Where the forecast is wrong
The forecast repeats up to four weeks, oldest first, and scales all of an offer's readers alike. It
looks for a launch, and for an audience that has stopped coming, but it can misjudge both.
- It misses a launch that brings less than ten times the use, or whose readers had all come before.
  The room is then too low for up to four weeks. The same goes for one audience's launch in a busy
  brand.
- It takes a passing rush of new readers for a launch, and may then promise too much.
- It takes a holiday for a stop, and also the quiet weeks of an audience that is small or comes all
  at once every month. It misses a stop for the first days, and it misses a fall of less than half.
- It doesn't tell which of an audience's readers have stopped. A wider offer, such as one to everyone,
  still counts on their pages, shrunk only by its own audience's fall or the brand's. So even alone,
  it may be promised several times what the readers who are left can give, while an offer to just
  those readers has too little room.
- Pages drop out of the forecast once their usual hour has passed. So readers who vary their hour can
  raise a false warning on an offer's last day, though they're still shown it when they come.

The readers in these four cases open a page a day.

| What happened | Room | Pages to come |
|---|---|---|
| 1,000 students left three weeks ago, and 100 savers stayed. An offer to all, for next week | 1,876 | 700 |
| The same, with an offer to the savers alone | 196 | 700 |
| 500 students began two weeks ago, in a busy brand or after one early visit each. An offer to them, for next week | 0 | 3,500 |
| 2,000 newcomers came once, a week ago, beside 100 regulars. An offer to all, for four weeks | 10,800 | 2,800 |

### Where sampling is wrong
Readers are sampled if there are many of them, or many long offers whose dates differ.
- Room is usually a little too low. That can raise a false warning, and not only for an offer that
  took all of its room. Three rivals have been warned of 3%, though none had taken over 95%.
- What three or more rivals have between them isn't counted exactly, and can be too high. Up to 7% too
  much is accepted, and that's measured and not guaranteed.
- A later last day can have less room than an earlier one. So a remedy's `ends` may not be the very
  earliest, and may be null if the promise fits on just a few days, by less than sampling's error.

These errors are for 200 drawn brands of each size, with overlapping audiences, mixed habits and 60
offers of 48 to 181 days. Each brand had ten groups drawn, of an offer and up to five of its rivals.

| Room | Readers | Lowest | Median | Highest |
|---|---|---|---|---|
| Of an offer alone | 4,000 | −8.1% | −0.2% | 0 |
| | 20,000 | −5.9% | −0.2% | 0 |
| Of a group between them | 4,000 | −6.6% | −0.4% | +1.0% |
| | 20,000 | −2.9% | −0.4% | +4.3% |

### Where pacing falls short
Pacing counts an offer's chances to be shown, but doesn't know which readers they are, or who will
come next. So even if readers come just as forecast, a promise can be broken, perhaps with no warning
until the pages are gone. That can happen in three ways:
- Several offers' audiences or dates partly overlap, and nearly all of their pages are sold.
- A limit per reader makes an offer need certain readers, and another that has no time to spare either
  takes their pages. With 98% of the pages sold, one such offer got 66 of its 80.
- Two other categories fill both places on the pages that rivals need. On a day of 100 pages, four
  loans of 20 got 15 each, beside two other offers of 60.

These figures are for 200 drawn brands, whose 90 readers repeat their week exactly. Each has six
offers, of one day to three weeks, and half have low limits per reader.

| Each offer takes, of the room left to it | Brands that broke a promise | Offers short | Showings missing |
|---|---|---|---|
| Half | 1 of 200 | 3 of 1,200 | 5 of 153,179 |
| Four fifths | 9 of 200 | 14 of 1,200 | 50 of 222,506 |

There are two more limits when readers don't come as forecast. Both concern urgent offers, which are
those that need some of today's pages because their later days are too few.
- An urgent offer goes ahead of an offer on its last day whose readers are late, even if other readers
  would have done for the urgent one.
- Until a review has warned of a fall in visits, urgent rivals lose the same number of showings, and
  not the same share. Later hours or days even that out, if there are any. Offers of 75 and 25 for one
  day got 55 and 5, when 60 of 100 readers came, all in one hour.

## How it decides
### The forecast
Each reader's last one to four whole weeks are taken to repeat. If the brand's last week was below the
average of those weeks, the whole forecast shrinks by as much. The share that's left is the
**turnout**.

The oldest week is left out, and then the next, if it began before a launch. A launch shows in that
week's first or last days: on the same weekdays of a later week, readers who have joined since opened
at least ten pages, and ten times as many as those days had.

If the last week of an offer's audience was below half of its average, that offer's forecast shrinks
by as much, however the rest of the brand did. So after seven days away, an audience has no room, and
its offers are short by all that they owe. The one exception is a brand whose last week was just
average, and where nobody came on two days in four weeks.

A sample is chosen audience by audience. Keen readers, and those in several small audiences, are kept
more often. They're weighted so that no offer has more room than all of the readers give it, and so
that the one being decided has no more beside any one rival either. An offer that all of the readers
give any room of its own keeps some.

### Admission
Admission solves a flow problem. Showings flow from offers, through each reader's limits and each
day's categories, to the places on pages. An offer fits if the maximum flow has all of it, and as much
as before for each earlier promise, which may move to other readers and days. An amendment or a
reinstatement is judged the same way, for what the offer would still owe, with its old promise set
aside.

A review solves the same flow again, for all of the open offers. To find a remedy's last day, up to
nine later days are each judged as an amendment would be.

### Pacing
An offer follows an even line over its days. After an amendment, the line runs from its count then,
over the days that are left. It runs ahead of that line if the later days' forecast, less a fifth,
wouldn't be enough. Going by the latest review, the offers that want a page are ranked in this order:
1. **Urgent** offers have showings that the later days can't give, to them alone or to them and their
   rivals. The one with the fewest of today's chances to spare goes first, since the others can use
   other readers. Then it's the furthest behind, counting today.
2. Offers that **can't wait** are the others on their last day. So are those that are short and have
   no more pages forecast today, for as many showings as they're short. This rank has the readers who
   come late, or weren't expected. The furthest behind goes first, counting today.
3. Offers **at risk** would need today's pages if the later days were a fifth quieter. Any that has
   just had its urgent showings goes first, and then the furthest behind.
4. **The rest** follow, with the furthest behind first.

When there are too few visits, rivals are each urgent only as far as the same share of their promises,
and are at risk beyond it. Among them the furthest behind goes first, unless other readers would do
for it.

## What is proved, and what is only tested
What's proved holds for every input, and the compiler confirms it. What's checked on every call is
tested as the server runs, so a mistake there fails the request and saves nothing. What's only tested
has held for the cases that the tests try. To run it all, use `stet prove --thorough`, and then
`stet test --thorough --scripts`.

In short, it's proved that a page keeps to opt-outs, audiences, dates and limits per reader, never has
two offers that compete, and counts no reload. It's proved who may change what, and that no offer gets
room without passing admission, whose answer is checked on every call. That the forecast's pages and
its sampling are right, and that pacing really delivers each promise, is only tested.

The numbers in parentheses are those of the rules in NOTES.md. Proofs cover the calls that return, and
take the store's library at its word. They begin with a caller who's known, so telling from a token
which key it is, or that it's the operator's, is only tested.

### Proved of each page
These hold from the stored reader and offers to the reply and the rows that are saved.
- No page, new or reloaded, has an offer that the reader opted out of (2), one outside its audience
  or dates (6), or one that isn't among the brand's open ones (7).
- A page never has two offers of one category (4).
- A new page counts each of its offers once, and no other (5). It leaves the reader within their
  limits, for the day and in all (3), and no offer above what was promised (6).
- A reload counts nothing, and has no offer that the page didn't have at first (5).
- A page with posts leaves neither place empty while an offer could go there. On a new page, that's
  one that pacing calls for and these rules allow, and on a reload, one of its own that's still
  meant for the reader. On an offer's last day, pacing calls for all that it owes.
- On a new page, a showing that the latest review found urgent never loses its place to one that
  isn't urgent. An offer on its last day loses its place only to another on its last day, or to a
  showing that the latest review found urgent or unable to wait (11).
- A page is refused only if it's out of turn, or its visit isn't the reader's latest.
- Opening the feed within 30 minutes of the last look keeps the visit and its pages, and opening it
  later begins another (5). Loading a page of the latest visit keeps it going, however late that is.

These stop at `serve_page` and `Reader.start_visit`. That the handlers pass them the request's reader
and time, and send their answers, is only tested. So are a page's posts and its offers' text, which
showings a review finds urgent or unable to wait, and the rest of their order. The line on urgent
offers and last days stops sooner, at `placement.load_page`.

### Proved of every route and job
These are also checked again before each change is saved.
- Only the operator changes brands and keys. Only a brand's managers change its posts, or make, amend,
  withdraw and reinstate its offers, and only its app changes its readers (7).
- An offer is never removed, and isn't ended before its last day is over.
- A withdrawn offer is open again only by a manager of its brand (6), within 24 hours of the
  withdrawal that stopped it, and by its last day. It keeps its terms, count, pace and record, and
  loses any warning. It's closed for good only once that time is up, and is then never reopened.
- Its terms change only while it's open, and with a new entry on its record, which has the time, the
  key's label, the count, and the terms before and after. No entry is added otherwise, or is ever
  changed or removed. Its partner and category never change (13).
- An amendment leaves the offer's count, and every reader, as they were (5).
- A new offer is saved only if admission passed it that day, beside all of the brand's other open
  offers, on the terms that they still have (1). So is an amendment, unless it only lowers the
  promise or leaves nothing owed, and a reinstatement, unless the offer owes nothing. What
  passing means is under "Checked on every call". Readers may come or opt out before the save, and
  then it's the review that finds any shortfall.

### Proved of an amendment
- It sets the terms that it names, and keeps the rest. No day that's over becomes one of the offer's
  days, or stops being one.
- On its day, until a review, a running offer is due a day's share of what it still owes, rounded up.
- A later last day is given as a remedy only if admission passes the offer with that day.

These stop short of the handlers. Which amendments are refused and how, the pace on later days, and
the remedy for `showings` are only tested. So is that a day is found at all, and is the earliest.

### Proved of a reinstatement
Apart from room, it's allowed just when the offer's last day isn't over, and one of these holds:
- The offer is already open.
- It was withdrawn within 24 hours, isn't closed for good, and the brand has fewer than 60 open.

This stops short of the handler too, so that the route keeps a brand to 60 is only tested. So are
which refusal is sent, its `room`, and catching up.

### Proved of who sees what
A caller's view is of their key's brand, and needs one of the roles that its route names (7). Adding
or changing another brand's reader or offer makes no difference to looking one up by id, or to how
that's refused. The compiler checks that only such a view, a review and the store's rules can open a
brand's rows.

### Proved of the forecast
- An offer's turnout is never above the brand's, or above 100%.
- An audience with no pages in the last week has a turnout of 0, provided that the brand's is at
  least 1%, and that one of the brand's readers came on two days in the last four weeks.
- At a turnout of 0, a new offer has no room, and a review finds an open one short by all that it
  owes (9).
- The forecast allows a reader an offer only for what their showings so far leave of its limit in
  all. One who's over a lowered limit has nothing left of it (3).

Adding up an audience's pages, passing its turnout to its offers, and saving and listing the warning
are only tested.

### Checked on every call
- The forecast joins the days that are alike for a reader, and checks each joining. It's proved that
  what passes allows an offer only on its dates (6), and only for what the reader's showings leave of
  its daily limit (3), on every one of the joined days. That those have the same pages is only tested.
- The flow solver isn't proved, so admission checks its answers, and saves nothing if one is wrong
  (1). It's proved that what passes those checks is right for the forecast that admission was given:
  - An accepted offer has a plan with all of it, which keeps each reader's limits, two offers to a
    page and one of a category. Those are counted by the day, for each group of readers who are alike.
  - No plan at all, even one without the new offer, gives the earlier promises more between them.
    If they could all be kept, they still are.
  - If the earlier promises can all be kept, an offer is refused only when no plan that keeps them
    has all of it, and no such plan has more for it than the room that admission found.

  Where readers are sampled, all of that holds only for the sample, which is chosen again for each
  offer. So among three or more offers, one can pass and still take pages from an earlier promise
  (1), by sampling's error.
- Before any change is saved, the store's rules check each showing that it counts against rules 2
  to 5 again, and against the offer's audience and dates. They check that a visit's pages keep their
  offers, and that it doesn't end early (5), and that a reader's showings of an offer are kept while
  it's open or could be reinstated (3). These aren't proved of every route.

### Only tested
- Tests cover the forecast's pages, its sampling, and which offers it finds for each reader. Drawn
  histories check that use before a brand's launch takes at most a percent of the room (8), that an
  offer whose whole audience has stopped gets no room and a warning (9), that a steady brand has room
  for just its pages, and that a forecast keeps close to its budget however the visits fall. Drawn
  brands check that sampling adds nothing to an offer's room, alone or beside one rival, that it
  leaves some, and that larger groups have at most 7% too much (10). That last test has eight brands,
  which are smaller than those in the table above.
- Small cases are compared with brute force. They check that real pages could hold a plan, that all
  of the `room` can be had, and that it's right when an earlier promise is already short. They also
  check that there's a warning just when promises can't all be kept, and that real pages could give
  every offer what its warning leaves it (14). That last is also compared with a flow for each group
  of five drawn offers.
- Whole campaigns check that pacing delivers what was promised (11), and shares a shortfall (12). Of
  two drawn offers, both are delivered if one's days and readers are among the other's, and a long and
  a short one lose the same share to opt-outs. An offer on its last day is delivered beside ones that
  can wait, at whatever hours the readers are drawn to come (11). A test fails if over 2 of the 200
  brands above break a promise at half of the room, or over 14 at four fifths, or if they miss over 10
  or 80 showings.
- The routes are tested as a whole. Drawn visits, reloads, opt-outs, amendments, withdrawals,
  reinstatements and crashes are compared with a plain model of one reader. Other tests have callers
  who race, and retries after crashes.
- Tests check that every route refuses other brands and the wrong role, and that lists, warnings and
  `room` don't depend on what another brand has done (7).

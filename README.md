# Promised Places in the Feed

An HTTP feed service that accepts a promoted post only when overlapping audiences leave enough
room, then paces it among ordinary posts. It serves several brands, and keeps its data in a folder.

## Run it
```sh
stet build
export OPERATOR=$(openssl rand -hex 24)
OPERATOR_TOKENS=olga:$OPERATOR tmp/main &
```
`HOST`, `PORT` and `DATA` default to `127.0.0.1`, `8080` and `data`. Then, with curl, jq and GNU date:
```sh
api() { curl -s -H "Authorization: Bearer $1" -X "$2" "127.0.0.1:8080$3" ${4:+--json "$4"}; }
api $OPERATOR POST /brands '{"id": "north", "name": "North Bank"}'
MANAGER=$(api $OPERATOR POST /brands/north/keys '{"role": "manager", "label": "Mia"}' | jq -r .token)
APP=$(api $OPERATOR POST /brands/north/keys '{"role": "app", "label": "Backend"}' | jq -r .token)

# Ann opened two pages on each of the last seven days.
visits=$(for n in 1 2 3 4 5 6 7; do date -u -d "$n days ago" +'{"at": "%FT%TZ", "pages": 2}'; done | paste -sd,)
api $APP POST /reader-imports '{"readers": [{"id": "ann", "segments": ["savers"], "visits": ['"$visits"']}]}'
api $MANAGER POST /posts '{"title": "New opening hours"}'

offer() {
  api $MANAGER POST /offers '{"title": "10% off flights", "terms": {
    "partner": "skyways", "category": "travel", "audience": {"all_of": ["savers"]},
    "starts": "'$(date -u +%F)'", "ends": "'$(date -u -d "6 days" +%F)'",
    "showings": '$1', "max_per_reader": 5, "max_per_reader_per_day": 1}}'
}
offer 100    # 409 {"error": "no_room", ..., "room": 5}
offer 5      # 201

VISIT=$(api $APP POST /readers/ann/visits | jq -r .id)
api $APP PUT /readers/ann/visits/$VISIT/pages/1    # the post and the offer
api $APP PUT /readers/ann/visits/$VISIT/pages/1    # the same again
api $MANAGER GET /offers                           # "delivered": 1
```

## Routes
A key belongs to one brand. An app is the brand's own backend, which acts for its readers.

| Caller | Route | What it takes or gives |
|---|---|---|
| operator | `POST /brands` | `{id, name}` |
| | `POST`, `GET /brands/:brand/keys` | `{role, label}`. The reply has the `token`, this once. |
| | `DELETE /keys/:id` | |
| any key | `GET /brand` | The key's brand |
| manager | `POST`, `GET /posts`, `DELETE /posts/:id` | `{title, body}` |
| | `POST /offers` | `{title, body, terms}`, as above. An audience has `all_of`, `any_of` and `none_of`. |
| | `GET /offers`, `GET /offers/:id` | With `status` and `delivered` |
| | `POST /offers/:id/withdrawal` | Stops it, and frees its room |
| | `POST /offers/:id/reinstatement` | Undoes a withdrawal. It has no body, and the reply is the offer. |
| | `POST /offers/:id/amendments` | Any of `starts`, `ends`, `showings`, `audience` and the two limits. The reply is the offer. |
| | `GET /offers/:id/amendments` | `{amendments}`, oldest first, each with `at`, `by`, `delivered`, `before` and `after` |
| | `GET /offers/:id/remedies` | `{showings, ends}`: a promise and a last day, either of which would fit |
| | `GET /warnings` | Each offer's `likely_short_by`, and the `rivals` that need the same pages |
| app | `PUT`, `GET /readers/:id` | `{segments}` |
| | `PUT /readers/:id/opt-outs` | `{everything, partners, categories}`, all three required |
| | `POST /reader-imports` | Readers with their past use, as above: up to 1,000, in up to 2 MB |
| | `POST /readers/:id/visits` | The `id` of a new visit, or of the one under way |
| | `PUT /readers/:id/visits/:visit/pages/:n` | `{items, has_more}`: ten posts and up to two offers |
| anyone | `GET /healthz` | |

`GET /posts` and `GET /offers` take `limit`, and `from` with the last reply's `next`. Send an
`Idempotency-Key` header to make a `POST` safe to retry. A caller may use 100,000 of those in 24
hours. Visits and pages are safe to retry without one, and ignore it.

- **Open the feed each time** that a reader does, and don't keep a visit's id. A page of the latest
  visit that has been loaded is a reload however late it's asked for, and counts no showing.
- **An import is taken at its word.** Join visits that are within 30 minutes of each other, or pages
  that the feed would call reloads add room. Have it run up to yesterday, since a missing day counts
  as one when nobody came, and also shrinks the rest of the forecast.
- **An offer that's delivered in full** has the `status` `delivered`, even once it's withdrawn.

## Amending an offer
What an amendment leaves out stays, and an audience is replaced whole. `showings` is the whole
promise, including what's delivered. The offer keeps its id and its count, and each reader's showings
count against the new limits. One that changes nothing gets 200, and isn't recorded.

| Refusal | When |
|---|---|
| 400 | It changes the partner or the category, or is outside a new offer's bounds. |
| 400 `bad_dates` | A new offer couldn't have its dates, except that a first day that has come has to stay. |
| 409 `ended` | The offer is withdrawn, or past its last day. It then has no remedies, but keeps its record. |
| 409 `already_delivered` | It has fewer showings than are delivered. |
| 409 `over_quota` | The offer has had 100 amendments. |
| 409 `no_room` | What it would still owe doesn't fit. `room` is the largest `showings` that would. |

One that only lowers `showings`, or leaves nothing owed, needs no room.

Of the remedies, `showings` is the largest promise that fits on the present terms, or null if that's
0. `ends` is the earliest last day, from the present one on, by which the present promise fits, or
null if there's none within 180 days. Either is accepted while nothing else has changed. The forecast
does change with each hour, and with the pages that readers open.

## Undoing a withdrawal
A reinstated offer is open again, with the id, terms, count, record and pace that it had, and catches
up like any that's behind. Each reader's earlier showings still count against its limits. An offer
that's already open gets 200, and nothing changes. A reinstatement can't lower the promise, so an
offer that was already short may not get back in. Refusals change nothing, and come in this order:

| Refusal | When |
|---|---|
| 409 `ended` | Its last day is over. |
| 409 `too_late` | It was withdrawn over 24 hours ago, or before this route existed. Repeating a withdrawal doesn't restart that time. |
| 409 `over_quota` | The brand has 60 open offers. |
| 409 `no_room` | What it still owes doesn't fit. `room` includes what's delivered. One that owes nothing needs no room. |

## How it decides
- **Forecast.** Each reader's last one to four whole weeks repeat. The whole forecast shrinks if
  the last week was below their average. Room assumes that there are enough posts to fill the pages
  that readers opened before, since a page with no posts has no offers.
- **Sampling.** With many readers, or many long offers whose dates differ, some readers stand for
  others, audience by audience. Keen readers, and those in several small audiences, are kept more often.
  - They're weighted so that no offer has more room than all of the readers give it, alone or beside
    any one rival. An offer that they give any room of its own keeps some.
  - Room is usually a little too low, which can raise a false warning, and not only for an offer that
    took all of its room. Three rivals have been warned of 3%, though none had taken over 95%.
  - What three or more rivals have between them isn't counted exactly, and can be too high.

  These errors are for 200 drawn brands of each size, with overlapping audiences, mixed habits and 60
  offers of 48 to 181 days. Each brand had ten groups drawn, of an offer and up to five of its rivals.

  | Room | Readers | Lowest | Median | Highest |
  |---|---|---|---|---|
  | Of an offer alone | 4,000 | −8.1% | −0.2% | 0 |
  | | 20,000 | −5.9% | −0.2% | 0 |
  | Of a group between them | 4,000 | −6.6% | −0.4% | +1.0% |
  | | 20,000 | −2.9% | −0.4% | +4.3% |

- **A launch.** The oldest week is left out, and then the next, if it began before a launch. That
  shows in its first or last days: on the same weekdays of a later week, readers who have joined
  since opened at least ten pages, and ten times as many as those days had.
  - It misses a launch that's smaller than that, or whose readers had all come before, and then the
    room is too low for up to four weeks. The same goes for one audience's launch in a busy brand.
  - It takes a passing rush of new readers for a launch, and may then promise too much.
- **An audience that stops.** If the last week of an offer's audience was below half of its average,
  that offer's forecast shrinks by as much, however the rest of the brand did. So after seven days
  away, an audience has no room, and its offers are short by all that they owe. The one exception is
  a brand whose last week was just average, and where nobody came on two days in four weeks.
  - It takes a holiday for a stop, and also the quiet weeks of an audience that is small or comes
    all at once every month. It misses a stop for the first days, and a fall of less than half.
  - It doesn't tell which of an audience's readers have stopped. A wider offer, such as one to
    everyone, still counts on their pages, shrunk only by its own audience's fall or the brand's.
    So even alone, it may be promised several times what the readers who are left can give, while
    an offer to just those readers has too little room.
- **What the forecast gets wrong.** It repeats up to four weeks, oldest first, and scales all of an
  offer's readers alike. The readers in these four cases open a page a day.

  | What happened | Room | Pages to come |
  |---|---|---|
  | 1,000 students left three weeks ago, and 100 savers stayed. An offer to all, for next week | 1,876 | 700 |
  | The same, with an offer to the savers alone | 196 | 700 |
  | 500 students began two weeks ago, in a busy brand or after one early visit each. An offer to them, for next week | 0 | 3,500 |
  | 2,000 newcomers came once, a week ago, beside 100 regulars. An offer to all, for four weeks | 10,800 | 2,800 |

- **Admission.** Showings flow from offers, through each reader's limits and each day's categories,
  to the places on pages. An offer fits if the maximum flow has all of it, and as much as before
  for each earlier promise, which may move to other readers and days. An amendment is judged the same
  way, for what the offer would still owe, with its old promise set aside. So is a reinstatement.
- **Remedies.** Up to nine later days are each judged as an amendment would be. Where readers are
  sampled, a later day can have less room than an earlier one. So `ends` may not be the very earliest,
  and may be null if the promise fits on just a few days, by less than sampling's error.
- **Pacing.** An offer follows an even line over its days, or after an amendment, from its count then
  over the days that are left. It runs ahead if the later days' forecast, less a fifth, wouldn't be
  enough. By the latest review, a page's offers go in this order:
  1. **Urgent:** those with showings that the later days can't give, to them alone or to them and
     their rivals. The one with the fewest of today's chances to spare goes first, since the others
     can use other readers. Then it's the furthest behind, counting today.
  2. **Can't wait:** those on their last day. Also those that are short and have no more pages
     forecast today, for as many showings as they're short. So these have the readers who come late,
     or weren't expected. The furthest behind goes first, counting today.
  3. **At risk:** those that can't wait if the later days are a fifth quieter. Any that has just
     had its urgent showings goes first, and then the furthest behind.
  4. **The rest,** furthest behind first.

  So an urgent offer goes ahead of a last-day offer whose readers are late, even if other readers
  would have done for it.
- **Too few visits.** Rivals are each urgent only as far as the same share of their promises, and
  at risk beyond it. Among them the furthest behind goes first, unless other readers would do for it.
  - Until a review has warned of a fall, urgent rivals lose the same number of showings, and not
    the same share. Later hours or days even that out, if there are any. Offers of 75 and 25 for one
    day got 55 and 5, when 60 of 100 readers came, all in one hour.
- **What can still fall short,** though readers come just as forecast. Pacing counts an offer's
  chances, and doesn't know which readers they are, or who will come next. So a promise can be
  broken, perhaps with no warning until the pages are gone, if:
  - Several offers' audiences or dates partly overlap, and nearly all of their pages are sold.
  - A limit per reader makes an offer need certain readers, and another that can't wait either takes
    their pages. With 98% of the pages sold, one such offer got 66 of its 80.
  - Two other categories fill both places on the pages that rivals need. On a day of 100 pages, four
    loans of 20 got 15 each, beside two other offers of 60.

  These figures are for 200 drawn brands, whose 90 readers repeat their week exactly. Each has six
  offers, of one day to three weeks, and half have low limits per reader.

  | Each offer takes, of the room left to it | Brands that broke a promise | Offers short | Showings missing |
  |---|---|---|---|
  | Half | 1 of 200 | 3 of 1,200 | 5 of 153,179 |
  | Four fifths | 9 of 200 | 14 of 1,200 | 50 of 222,506 |

- **Warnings.** The flow is solved again every hour, and when an offer is accepted, amended,
  withdrawn or reinstated. Rivals divide a shortfall by what each owes. If some of them have too few
  readers or days for their part, they divide what those give, and the others bear only the rest.
  Pages drop out of the forecast once their usual hour has passed, so readers who vary their hour can
  raise a false warning on an offer's last day. They're still shown it when they come.

A brand may have 1,000,000 readers and 60 open offers, which end within 180 days. At those limits,
with eight segments to a reader, deciding an offer, an amendment or a reinstatement took two or three
seconds, and the server used 1.4 GB. Remedies take that long if the promise fits, and up to ten times
as long if it doesn't. Audiences with hundreds of names take longer: about twice as long with 200
to each offer, and three times with 400. Pages aren't held up meanwhile.

## How far it's checked
The numbers are those of the rules in NOTES.md. Proofs cover the calls that return, and take the
store's library at its word. They begin with a caller who's known: telling from a token which key it
is, or that it's the operator's, is only tested.

**Proved of each page,** from the stored reader and offers to the reply and the rows that are saved:
- No page, new or reloaded, has an offer that the reader opted out of (2), one outside its audience
  or dates (6), or one that isn't among the brand's open ones (7).
- A page never has two offers of one category (4).
- A new page counts each of its offers once, and no other (5). It leaves the reader within their
  limits, for the day and in all (3), and no offer above what was promised (6).
- A reload counts nothing, and has no offer that the page didn't have at first (5).
- A page with posts leaves neither place empty while an offer could go there. On a new page, that's
  one that pacing calls for and these rules allow, and on a reload, one of its own that's still
  meant for the reader. On an offer's last day, pacing calls for all that it owes.
- On a new page, a showing that the latest review found urgent never loses its place to one that
  isn't urgent. An offer on its last day loses its place only to another on its last day, or to a
  showing that the latest review found can't wait (11).
- A page is refused only if it's out of turn, or its visit isn't the reader's latest.
- Opening the feed within 30 minutes of the last look keeps the visit and its pages, and opening it
  later begins another (5). Loading a page of the latest visit keeps it going, however late that is.

These stop at `serve_page` and `Reader.start_visit`. That the handlers pass them the request's reader
and time, and send their answers, is only tested. So are a page's posts and its offers' text, which
showings a review finds urgent or unable to wait, and the rest of their order. The line on urgent
offers and last days stops sooner, at `placement.load_page`.

**Proved of every route and job,** and checked again before each change is saved:
- Only the operator changes brands and keys. Only a brand's managers change its posts, or make, amend,
  withdraw and reinstate its offers, and only its app changes its readers (7).
- An offer is never removed, and isn't ended before its last day is over.
- A withdrawn offer is open again only by a manager of its brand (6), within 24 hours of the
  withdrawal that stopped it, and by its last day. It keeps its terms, count, pace and record, and
  loses any warning. It's closed for good only once that time is up, and is then never reopened.
- Its terms change only while it's open, and with a new entry on its record, which has the time, the
  key's label, the count, and the terms before and after. No entry is added otherwise, or is ever
  changed or removed. Its partner and category never change (13).
- An amendment leaves the offer's count, and every reader, as they were (5).
- A new offer is saved only if admission passed it that day, beside all of the brand's other open
  offers, on the terms that they still have (1). So is an amendment, unless it only lowers the
  promise or leaves nothing owed, and a reinstatement, unless the offer owes nothing. What
  passing means is under "Checked on every call". Readers may come or opt out before the save, and
  then it's the review that finds any shortfall.

**Proved of an amendment:**
- It sets the terms that it names, and keeps the rest. No day that's over becomes one of the offer's
  days, or stops being one.
- On its day, until a review, a running offer is due a day's share of what it still owes, rounded up.
- A later last day is given as a remedy only if admission passes the offer with that day.

These stop short of the handlers. Which amendments are refused and how, the pace on later days, and
the remedy for `showings` are only tested. So is that a day is found at all, and is the earliest.

**Proved of a reinstatement:** apart from room, it's allowed just when the offer's last day isn't
over, and either:
- The offer is already open.
- It was withdrawn within 24 hours, isn't closed for good, and the brand has fewer than 60 open.

This stops short of the handler too, so that the route keeps a brand to 60 is only tested. So are
which refusal is sent, its `room`, and catching up.

**Proved of who sees what (7):** a caller's view is of their key's brand, and needs one of the roles
that its route names. Adding or changing another brand's reader or offer makes no difference to
looking one up by id, or to how that's refused. The compiler checks that only such a view, the hourly
review and the store's rules can open a brand's rows.

**Proved of the forecast,** where turnout is the share of past use that's expected to come again:
- An offer's turnout is never above the brand's, or above 100%.
- An audience with no pages in the last week has a turnout of 0, provided that the brand's is at
  least 1%, and that one of the brand's readers came on two days in the last four weeks.
- At a turnout of 0, a new offer has no room, and a review finds an open one short by all that it
  owes (9).
- The forecast allows a reader an offer only for what their showings so far leave of its limit in
  all. One who's over a lowered limit has nothing left of it (3).

Adding up an audience's pages, passing its turnout to its offers, and saving and listing the warning
are only tested.

**Checked on every call:**
- The forecast joins the days that are alike for a reader, and checks each joining. It's proved that
  what passes allows an offer only on its dates (6), and only for what the reader's showings leave of
  its daily limit (3), on every one of the joined days. That those have the same pages is only tested.
- The flow solver isn't proved, so admission checks its answers, and saves nothing if one is wrong
  (1). It's proved that what passes those checks is right for the forecast that admission was given:
  - An accepted offer has a plan with all of it, which keeps each reader's limits, two offers to a
    page and one of a category. Those are counted by the day, for each group of readers who are alike.
  - No plan at all, even one without the new offer, gives the earlier promises more between them.
    If they could all be kept, they still are.
  - If the earlier promises can all be kept, an offer is refused only when no plan that keeps them
    has all of it, and no such plan has more for it than the room that admission found.

  Where readers are sampled, all of that holds only for the sample, which is chosen again for each
  offer. So among three or more offers, one can pass and still take pages from an earlier promise
  (1), by sampling's error.
- Before any change is saved, the store's rules check each showing that it counts against rules 2
  to 5 again, and against the offer's audience and dates. They check that a visit's pages keep their
  offers, and that it doesn't end early (5), and that a reader's showings of an offer are kept while
  it's open or could be reinstated (3). These aren't proved of every route.

**Only tested:**
- The forecast's pages, its sampling, and which offers it finds for each reader. Drawn histories
  check that use before a brand's launch takes at most a percent of the room (8), that an offer whose
  whole audience has stopped gets no room and a warning (9), that a steady brand has room for just
  its pages, and that a forecast keeps close to its budget however the visits fall. Drawn brands
  check that sampling adds nothing to an offer's room, alone or beside one rival, that it leaves
  some, and that larger groups have at most 7% too much (10). That last test has eight smaller
  brands.
- That real pages could hold a plan, that all of the `room` can be had, and that it's right when an
  earlier promise is already short. That there's a warning just when promises can't all be kept.
  That real pages could give every offer what its warning leaves it (14). These are compared with
  brute force on small cases, and the last also with a flow for each group of five drawn offers.
- That pacing delivers what was promised (11), and shares a shortfall (12). Of two drawn offers, both
  are delivered if one's days and readers are among the other's, and a long and a short one lose the
  same share to opt-outs. An offer on its last day is delivered beside ones that can wait, at
  whatever hours the readers are drawn to come. A test fails if over 2 of the 200 brands above
  break a promise at half of the room, or over 14 at four fifths, or if they miss over 10 or 80
  showings.
- The routes as a whole. Drawn visits, reloads, opt-outs, amendments, withdrawals, reinstatements and
  crashes are compared with a plain model of one reader. Other tests have callers who race, and
  retries after crashes.
- That every route refuses other brands and the wrong role, and that lists, warnings and `room`
  don't depend on what another brand has done (7).

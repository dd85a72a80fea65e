# Reviews

## 2027-01-09, of commit 67cc0a7
Three bugs. Day 0 is today. Unless it says otherwise, a reader has opened one page at 09:00 UTC on
each of the last 28 days, and an offer's limits per reader are 1,000.

**Tried on the built server:** strangers, wrong roles and other brands; odd reader ids, dates and
JSON; the longest text and audiences; repeats with and without an `Idempotency-Key`; 64 loads of one
page, 16 at a time; reinstatements racing new offers; a kill while busy; a second server on the same
data; data cut short, and behind a link; brands of up to 1,000,000 readers; and sampled room against
an exact count. **On a simulated clock:** ten-day campaigns, and a reload after three days. All of
that went as it should, but for what follows.

### Bugs
**1. Once readers are sampled, a rival can be sold pages that are already promised.**
- Input: 900 readers are `savers`, 900 are `students`, and 100 are both and open ten pages a day.
  Each of 28 regions has 100 other readers. All offers run on days 1 to 100.
  1. Post A: 190,000 showings to savers, in `loans`. That's all of their pages.
  2. Post 58 offers of one showing each: one to each region in `shops`, and 30 to everyone in
     `travel`. There's no warning.
  3. Post B: 180,400 showings to students, in `loans`.
- Right: 409 `no_room`, with room of about 90,000, which is the room given before step 2. A needs
  every page of the 100 who are both (SPEC.md, and rule 1). The sampling error that the owner
  accepted is README.md's: up to 7% too high between rivals.
- Got: 201. A and B are promised 370,400 of 280,000 pages, which is 32% too many. The review that
  follows warns that A is 37,500 short, and doesn't warn of B. Once the 58 are withdrawn, it finds
  A 46,372 short, and B 44,029.
- It can come with no warning at all. With 20 regions, 20 offers to everyone, 180 days, 950 of each
  segment and 50 of both who open five pages, A took 194,400 and B 212,040, of 387,000 pages.
- It also shows among 20,000 readers with drawn habits and 41 offers of 91 days. In one of four
  draws, B's room was 22,539, where 16,156 pages were left.

**2. A warning can be a tenth of a shortfall that's certain, and blame the wrong offer.**
- Input: 1,100 readers, of whom 100 are in `club`. Three offers of one category run on the same ten
  days: A is 10,000 to everyone, and B and C are each 500 to the club. Fifty of the club opt out of
  everything, and a review rightly finds B and C each 250 short. Then one reader outside the club
  opts out too. Read `GET /warnings` after the next review.
- Right: B and C are still 250 short each, and A is 10 short. The club has just 500 pages left for
  their 1,000 showings, so no order of pages leaves them less than 500 short between them.
- Got: `likely_short_by` is 464 for A, and 24 each for B and C. So losing a reader cut their
  warnings by nine tenths. Played out, with everyone coming as forecast, A got 9,990, and B and C
  250 each. Their warnings rose by about 23 a day, and were still too low on the last morning.
- NOTES.md says that a warning divides rivals' shortfall by what each still owes. But the only error
  that it gives for that is from being ahead or behind, and none of these was.

**3. A brand well within its limits gets a 500 for a new offer.**
- Input: 1,000 daily readers, and 180,000 who come every four weeks, as on payday: one page 31 days
  ago, and one 3 days ago. Post one-day offers to everyone, each of 100 showings with both limits 1.
  The first is on day 25. The rest go round days 1 to 24, with a new category for each round.
- Right: 201 for all 60, since each has 1,000 pages or more. README.md allows 1,000,000 readers and
  60 open offers.
- Got: the 43rd gets 500 `unsure`, "this needs more than a request's memory limit of 1073741824
  bytes: it may have been done". It isn't saved, and a retry gets the same.

### For the owner to decide
These follow from README.md, NOTES.md or the ticket, or aren't ruled out, but could hurt someone.
- **A slip of the hand can't be undone if the offer is short.** An offer of 1,000 lost one of its 100
  readers, and was withdrawn. Reinstating it at once got `no_room` with room 990, and lowering it to
  990 got `ended`. Should a reinstatement be able to lower the promise?
- **Room doesn't depend on there being posts.** 100 imported readers open three pages a day. With no
  posts, or with ten, 3,000 showings in ten days were accepted with no warning. A visit can then
  carry offers on no page, or on one.
- **A visit never runs out unless the app opens the feed again.** A page loaded three days later was
  still a reload: it had its offer, uncounted, for a reader whose limit was 1. Opening the feed then
  continued that visit. An app that keeps its visit ids gives partners showings that aren't counted.
- **A withdrawn offer that was delivered in full still says `delivered`.** Nothing shows that it's
  withdrawn, but raising its promise gets `ended`, and after 24 hours that's for good.
- **Large audiences are slower than README.md's figures.** With 1,000,000 readers, and 60 offers that
  each name 200 postcodes of their own, an offer took 5 s and remedies 56 s. With 200 more each in
  `none_of`, they took 8 s and 76 s.
- **The limits that the owner has settled are as README.md gives them.** There was room for 1,876
  where 700 pages will come, which was accepted with no warning, and for 10,800 where 2,800 will. The
  offer of 80 whose readers come just as forecast gets 66.

## 2027-01-09, a second look, of commit afdd03b
Three more bugs, numbered on from those above, with the same conventions. The code is the same.

**Tried on the built server:** data saved by the builds of 5cec891 and 0aedd2c; reader ids that look
like routes or escapes; a retried request for a key; a list of 200 of the largest offers, and pages
among 60 of them; eight drawn brands with 50 to 60 tight offers each, whose rooms and some remedies
were then sent back; and 1,000,000 readers with 84 visits each, with eight offers sent at once while another
brand loaded pages, and then a restart. **On a simulated clock:** several categories on the same
pages, readers who come late, and readers who come on random days and at random hours. All of that
went as it should, but for what follows.

### Bugs
**4. Rivals fall short because two other categories take both of a page's places.**
- Input: 100 readers. Six offers to everyone run on day 0 alone: four in `loans` of 20 showings each,
  one in `travel` of 60, and one in `shops` of 60. All are accepted. Every reader comes as forecast.
- Right: all six are delivered, as with a loan on 80 pages, beside travel on 40 and shops on 40, and
  travel and shops together on the other 20. Those two could plainly have used other readers (rule
  11). It's neither of README.md's exceptions, since the audiences and dates are all the same, and
  no limit per reader is reached.
- Got: 15 for each loan, which is a quarter short, and 60 each for the others. Forty pages had no
  loan, and twenty had an empty place. There was no warning before the readers came.
- It needn't be nearly sold out. Ten loans of 8, with 40 each for travel and shops, take 160 of the
  200 places, and the loans got 68 of their 80. That run with readers spread over ten hours gave 70.
- Longer offers lose too. On days 0 to 9, five loans of 200, with 500 each for travel and shops, got
  194 each.

**5. When readers come an hour late, an offer on its last day loses its pages to one that can wait.**
- Input: 100 readers. A is 800 showings on days 0 to 9, and B is 100 on day 0 alone, both to everyone
  in `loans`. On day 0 every reader comes at 10:01, and not at 09:00, as when the clocks go back. On
  the other days they come at 09:01.
- Right: B gets 100 and A 800, as they do when the readers are on time. No visit is missing. B has
  no later day, so README.md makes it urgent, while A has 900 pages to come for its 800 (rule 11, and
  "Who gives way?" in NOTES.md).
- Got: A took 80 of day 0's pages, and B ended with 20 of its 100. A hundred of the later pages went
  unused. The only warning came at 10:00, and said that B would get none.
- With 850 for A and 50 for B, B got 15. It also shows when each reader comes once a day, at a random
  hour from 08:00 to 19:00. In one of five draws, B got 93 of 100, and A all of its 800.

**6. Sampling can lose a whole audience, whose offer is then used up in a day.**
- Input: 25 regions have 1,000 readers each, of whom 50 are also `savers`. They come at 20:00. All
  offers run on days 0 to 89, and are posted before 20:00 on day 0.
  1. Post A: 900 showings to savers, in `loans`. There's room for 112,500.
  2. Post 55 offers of one showing each: one to each region in `shops`, and 30 to everyone in `travel`.
  3. Read the warnings and A's remedies, and amend A to 901. Then have each saver open a page.
- Right: no warning, 200 for the amendment, and 10 showings of A on day 0. It needs under 1% of its
  1,250 readers' pages, and "an offer with room to spare keeps its even pace" (NOTES.md).
- Got: A is warned of as short by all 900, and both remedies are null. The amendment gets `no_room`
  with room 0, and so does a new offer of one showing to savers. Then A was shown 900 times on day 0,
  which leaves nothing for its other 89 days.
- The room for savers was 112,500 with 44 offers open, and 0 with 47.
- The owner accepted that with 60 long offers an audience "may keep only one or two readers, and lose
  a third of its room or more". I count this as a bug since it loses all of its room, and README.md
  doesn't say that sampling can upset an offer's pace.

### For the owner to decide
- **An import counts pages that the feed would call reloads.** 100 readers were imported with three
  visits a day, ten minutes apart, of one page each. An offer of 300 for today was accepted with no
  warning. They each opened the feed three times within half an hour, and it got 100. Should an
  import join visits that are within 30 minutes, or README.md tell the app to?
- **Days without data count as days when nobody came, and count twice.** 100 daily readers were
  imported from an export that stopped three days short. There was room for 448 of next week's 700
  pages, and 1,600 of the next four weeks' 2,800. Those days repeat empty, and also shrink the rest.
- **Readers who vary their hour raise false warnings on an offer's last day.** In the draws of bug 5,
  every reader came, but B's warning rose to between 23 and 30 of its 100 showings. It was delivered
  in full in four of the five.

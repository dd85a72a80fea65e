# Notes

## Open questions about the spec
None.

## Rules that must always hold
1. A new offer, an amendment or a reinstatement gets room only if the forecast has all that it needs,
   without taking from another promise what the forecast had for it. That holds even when managers
   act at the same moment.
2. A reader is never shown an offer that they have opted out of.
3. A reader is never shown an offer more often than its limits allow, in a day or in all. One who's
   at or over a limit that was lowered sees it on no new page, and adds no room for it.
4. Competing offers never share a page.
5. Each showing is counted exactly once, for the offer and for the reader. Reloading never counts as
   another, and neither an amendment nor a withdrawal that's undone forgets one.
6. An offer is shown only to its audience, on its dates, and no more often than was promised. Once
   it's withdrawn, it's on no page until a manager of its brand reinstates it.
7. One brand never sees or changes another's posts, readers or offers.
8. A little use before a whole brand's launch doesn't take away the room of the readers who come
   now.
9. Once an offer's whole audience has stopped coming, that audience is promised nothing more, and
   its offers are warned about, however busy the rest of the brand is.
10. Sampling never gives an offer more room than all of the readers would, alone or beside any one
    rival, however many other offers are open. It never leaves an offer no room of its own where they
    give it some.
11. An offer doesn't fall short just because its pages went to one that could plainly have waited,
    or used other readers. README.md says where pacing can't tell. On its last day, it never loses a
    page to one that can plainly wait, whatever the hour that readers come.
12. When there are too few visits, offers that need the same readers share the shortfall, and no
    promise outranks another.
13. An offer's terms change only by an amendment that's on its record. Its partner and its category
    never do.
14. Warnings never tell offers that they can have more between them than the forecast has for them.

Rules 2 to 4 hold however urgent or far behind an offer is.

## Other rules
- An offer may be accepted while another is already falling short, if it fits in full and the
  forecast leaves every earlier promise as much as it had without it.
- In the week after a launch, the weekdays still to come have only the pages that they had before
  it, if any. Today counts only for the hours that are left.
- An offer whose audience has stopped still holds the pages that it would need if they came back.
- An offer that has given way catches up on the next pages that it can have.
- A warning divides rivals' shortfall by what each still owes, but pacing divides it by their whole
  promises. So one that's already ahead may end shorter than it was warned, and one that's behind
  less short.
- An offer can't start in the past, and runs on both its first and its last day.
- An amendment's refusals come in this order: `ended`, a new partner or category, `bad_dates`,
  `already_delivered`, `over_quota`, `no_room`. One that changes nothing gets 200 even after 100.
- An amendment may repeat the offer's own partner and category. A null gets 400. An end that's in
  the past, or before the start, gets `bad_dates`. An audience's names in another order are a change.
- The remedies of an offer that has had its 100 amendments still say what would fit, though sending
  one gets 409 `over_quota`.
- An offer that's amended or reinstated has no warning or urgency until the review that follows. If
  that warns, the warning has a new `since`, and is logged again.
- On the day of an amendment, an offer gets a day's share of what's still owed, whatever it has had
  already that day.
- An offer that has ended short can't be withdrawn.
- The 24 hours in which a withdrawal can be undone include their last instant. An offer that's
  reinstated and then withdrawn again has another 24.
- The hourly review closes an offer whose last day is over, or that was withdrawn over 24 hours ago.
  It then stays closed, even if the clock goes back. Reinstating it then gets `ended`, or `too_late`
  if it was withdrawn and the clock is back before the end of its last day.
- Reinstating an offer whose last day is over gets `ended`, even if it was never withdrawn.
- An offer that has been delivered in full still counts toward a brand's 60 open ones, until its
  last day is over or it's withdrawn.
- If the brand's offers keep changing while a new one, an amendment or a reinstatement is assessed,
  the fifth try gets 409 `try_again`.
- Posts come newest first. Offers come after the second and the seventh, or at the end of a shorter
  page.
- A page with no posts counts nothing, but is still a look at the feed, which keeps the visit going.
  A request that's refused isn't one.
- A reload has fresh posts and the same offers. An offer drops off if it has stopped, or the reader
  has opted out or left its audience, and nothing takes its place. One that's reinstated is back on
  the pages that had it, and isn't counted again.
- An import replaces a reader's segments and past use, and keeps their opt-outs and showings. A
  visit in the future is refused.
- Brands, segments, partners and categories are named by 1 to 64 lower-case letters, digits, `-` or
  `_`. A list has at most 200 names.
- A reader's id has 1 to 128 bytes, and is percent-encoded in a path. It may have slashes, but no
  control character, and no part that's `.` or `..` when it's split at `/`, `\` and `;`.
- A title has at most 200 characters, and a body 5,000. A brand has at most 100,000 posts. An offer
  promises at most a billion showings, and its limits per reader are from 1 to 1,000.

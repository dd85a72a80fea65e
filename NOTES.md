# Notes

## Open questions about the spec
- **Which offers compete?** Any two of the same category, even from one partner.
- **What is a reload?** Asking again for a page of the same visit. Opening the feed within 30
  minutes of the last look at it continues that visit. Later than that it's a new visit, whose
  pages count.
- **May an offer be accepted while another is already falling short?** Yes, if it fits in full
  and the forecast leaves every earlier promise as much as it had without it.
- **Who gives way when there are too few visits?** No promise outranks another. The one that is
  furthest behind goes first, so offers that need the same readers share a shortfall.
- **How are managers warned?** By a list that they read, and a line in the log. Nothing is sent.
- **Whose day is it?** UTC's, for every brand.

## Rules that must always hold
1. An offer is accepted only if the forecast has room for all of it, without taking anything from
   the promises made before it.
2. A reader is never shown an offer that they have opted out of, however far behind it is.
3. A reader is never shown an offer more often than its limits allow, in a day or in all.
4. Competing offers never share a page.
5. Reloading never counts as another showing, and each showing is counted exactly once.
6. An offer is shown only to its audience, on its dates, and no more often than was promised.
7. One brand never sees or changes another's posts, readers or offers.

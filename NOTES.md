# Notes

## Open questions
- **Which degree-day formula?** The spec gives a base and a cap, but no method. We average each
  hour's warmth over the day, since filling a gap could never change a day's minimum or maximum.
  The numbers will differ from tables that use (minimum + maximum) / 2, such as Winkler's.
- **What does an incomplete day show?** We never fill the gap at its midnight, and give it no degree
  days. But a morning frost check is always of an unfinished day, so we still fill its other gaps,
  and show the frost hours so far.
- **Is a gap ever too long to fill?** The spec gives no limit within a day, so there's none. A day
  with only its first and last hours is `estimated`, and says how many hours were.
- **Who signs in?** The spec doesn't say. An estate is one account, which its managers and its
  loggers share.

## Rules that must always hold
1. An estimated temperature never draws on readings from two different local days.
2. A gap that spans midnight is never filled, and the days that it touches are marked incomplete.
3. A day's degree days are between zero and the cap minus the base.
4. A day never has more frost hours than it has hours.
5. Backfilling the same readings twice stores identical results.
6. Another estate's ten-year backfill doesn't hold up my morning frost check.
7. No other estate can see or change my blocks, readings or results.

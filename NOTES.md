# Notes

## Open questions
- **Which degree-day formula?** The spec gives a base and a cap, but no method. We average each
  hour's warmth over the day, since filling a gap could never change a day's minimum or maximum.
  The numbers will differ from tables that use (minimum + maximum) / 2, such as Winkler's.
- **What does an incomplete day show?** We never fill the gap at its midnight, and give it no degree
  days. But a morning frost check is always of an unfinished day, so we still fill its other gaps,
  and show the frost hours so far.
- **Is a gap ever too long to fill?** The spec gives no limit within a day, so there's none. A day
  with only its first and last hours is `estimated`, and says how many hours were.
- **Who signs in?** The spec doesn't say. An estate is one account, which its managers and its
  loggers share.

## Rules that must always hold
1. An estimated temperature never draws on readings from two different local days.
2. A gap that spans midnight is never filled, and the days that it touches are marked incomplete.
3. A day's degree days are between zero and the cap minus the base.
4. A day never has more frost hours than it has hours.
5. Backfilling the same readings twice stores identical results, in whatever order they arrived.
6. Another estate's ten years, whether it's uploading or backfilling them, don't stall my morning
   frost check.
7. No other estate can see or change my blocks, readings or results.
8. Any change to a block's settings or readings raises its revision, so that a slice of a backfill
   that was worked out before the change can't overwrite newer results.

## Other rules
- Temperatures are in Celsius, from -90 to 70, and dates are from 1970 to 2099.
- A reading is rounded to the nearest hundredth of a degree. An hour's mean and an estimate are
  rounded down to one, and degree days to the nearest.
- A reading at midnight belongs to the day that it begins. So a logger has to report at least hourly
  for its days to be complete.
- Where clocks move by half an hour, the day's last hour takes the half that's left over. A date that
  a zone skipped has 0 hours, and adds nothing.
- A block has one series of readings. A new one replaces any at the same instant, so a file can be
  sent again, or corrected. Readings and blocks can't be removed, except with the whole estate.
- A row with a blank temperature is a gap, and is skipped. Columns are found by name in any case, and
  other columns are ignored, even if they share a name. Two of `time` or of `temperature_c` refuse
  the file.
- One bad row refuses the whole batch, and the reply gives its file and line.
- Stored results change only when a backfill covers them. Each uses the block's readings and settings
  as they are when it's stored, and shows those settings.
- A day that hasn't been backfilled has no row. One that was, with no readings, is incomplete, even if
  it's in the future.
- Backfills share four workers, of which an estate has at most two. A backfill's id is random.
- A block's name is 1 to 64 of a-z, 0-9, - and _.
- An estate may have 500 blocks, 5,000,000 days of readings over all its blocks, 1,440 readings in a
  block's UTC day, 1,000,000 backfills of which 100 are unfinished, and 128 requests open at once.
  Its 2,001st session ends the one that was used least recently.
- A batch may have 8 MiB, 1,000 files and 10,000 days over all its blocks, and a file 1,000 columns.
  The UTC days that it adds to may hold 1,440,000 readings in all, counting its own. That's 1,000
  full days, or over ten years of a reading every five minutes. A larger one has to be split.
- JSON may be asked for 20,000 days over all the blocks, and a sheet for 200,000.

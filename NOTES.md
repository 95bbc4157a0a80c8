# Notes

## Open questions
- **Which degree-day formula?** The spec gives a base and a cap, but no method. We average each
  hour's warmth over the day, since filling a gap could never change a day's minimum or maximum.
  The numbers will differ from tables that use (minimum + maximum) / 2, such as Winkler's.
- **What does an incomplete day show?** We never fill the gap at its midnight, and give it no degree
  days. But a morning frost check is always of an unfinished day, so we still fill its other gaps,
  and show the frost hours so far.
- **Is a gap ever too long to fill?** The spec gives no limit within a day, so there's none. A day
  with only its first and last hours is `estimated`, and says how many hours were.
- **Who signs in?** The spec doesn't say. An estate is one account, which its managers and its
  loggers share. So any logger's password can delete the estate, and anyone may sign up.
- **Can a block have two loggers?** We assume one, and take a second temperature for an instant as a
  correction. So if one logger says -3 all day and another says 2, the day has 24 frost hours or
  none, depending on which file came last, with no warning. An old file that's sent again undoes a
  correction too. The alternative is a series for each logger, and their mean or the coldest.
- **Should a wrong reading be removable?** It can only be replaced by another number, and not by a
  blank. So a broken sensor's -40, or a file sent to the wrong block, stays as `measured`.
- **Should a last row without a line ending be trusted?** CSV allows one, so we do. But if a battery
  dies partway through writing 15.5, we store 1. Skipping it would lose some good last rows.
- **Is an hour fine enough?** A gap is a clock hour with no reading, and frost is judged by an
  hour's mean. So silence from 23:01 to 00:58 leaves both days `measured`, and a short dip below the
  threshold may count as no frost. An hourly logger that sends 23:00's reading a second early leaves
  its day incomplete. So can one in a zone whose clocks went back at 00:01, as St. John's did until
  2011.
- **Should a backfill be cancelable, or expire?** None is. One of 500 blocks and 130 years stores 24
  million rows, and an estate with 100 unfinished can't start its morning check. Finished ones count
  toward the 1,000,000 for good, so one an hour for each of 500 blocks would last 83 days.
- **Should the sheet mark every block name that has a digit?** It puts a ' before names such as 3-4
  and 007, but not mar12, which a spreadsheet may take for a date. Marking them all would show
  block-1 as 'block-1 in Excel.

## Rules that must always hold
1. An estimated temperature never draws on readings from two different local days.
2. A gap that spans midnight is never filled, and the days that it touches are marked incomplete.
3. A day's degree days are between zero and the cap minus the base.
4. A day never has more frost hours than it has hours.
5. Backfilling the same readings twice stores identical results, in whatever order they arrived,
   unless one instant was given two temperatures.
6. Another estate's ten years, whether it's uploading or backfilling them, don't stall my morning
   frost check.
7. No other estate can see or change my blocks, readings or results.
8. Any change to a block's settings or readings raises its revision, so that a slice of a backfill
   that was worked out before the change can't overwrite newer results.

## Other rules
- Temperatures are in Celsius, from -90 to 70, and dates are from 1970 to 2099.
- A reading is rounded to the nearest hundredth of a degree. An hour's mean and an estimate are
  rounded down to one, and degree days to the nearest.
- A reading at midnight belongs to the day that it begins. So a logger has to report at least hourly
  for its days to be complete.
- Where clocks move by half an hour, the day's last hour takes the half that's left over. A date that
  a zone skipped has 0 hours, and adds nothing.
- A block has one series of readings. A new one replaces any at the same instant, so a file can be
  sent again, or corrected. Readings and blocks can't be removed, except with the whole estate.
- A row with a blank temperature is a gap, and is skipped. Columns are found by name in any case, and
  other columns are ignored, even if they share a name. Two of `time` or of `temperature_c` refuse
  the file.
- One bad row refuses the whole batch, and the reply gives its file and line.
- Stored results change only when a backfill covers them. Each uses the block's readings and settings
  as they are when it's stored, and shows those settings.
- A day that hasn't been backfilled has no row. One that was, with no readings, is incomplete, even if
  it's in the future.
- Backfills share four workers, of which an estate has at most two. A backfill's id is random.
- A block's name is 1 to 64 of a-z, 0-9, - and _.
- An estate may have 500 blocks, 5,000,000 days of readings over all its blocks, 1,440 readings in a
  block's UTC day, 1,000,000 backfills of which 100 are unfinished, and 128 requests open at once.
  Its 2,001st session ends the one that was used least recently.
- A batch may have 8 MiB, 1,000 files and 10,000 days over all its blocks, and a file 1,000 columns.
  The UTC days that it adds to may hold 1,440,000 readings in all, counting its own. That's 1,000
  full days, or over ten years of a reading every five minutes. A larger one has to be split.
- JSON may be asked for 20,000 days over all the blocks, and a sheet for 200,000.

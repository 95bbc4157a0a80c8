# Notes

## Open questions
None.

## Rules that must always hold
1. An estimated temperature never draws on readings from two different local days.
2. A gap that spans midnight is never filled, and the days and the night that it touches are marked
   incomplete.
3. A day's degree days are between zero and the cap minus the base.
4. A day never has more frost hours than it has hours.
5. Backfilling the same readings twice stores identical results, in whatever order they arrived,
   unless one instant was given two temperatures.
6. Another estate's ten years, whether it's uploading, removing or backfilling them, don't stall my
   morning frost check. Nor do its season totals or its nights.
7. No other estate can see or change my blocks, readings or results.
8. Any change to a block's settings or readings raises its revision, so that a slice of a backfill
   that was worked out before the change can't overwrite newer results.
9. An upload never changes a stored temperature without its reply counting that instant.
10. Every result that's stored after a removal was answered, even by a backfill that was already
    running, is what it would be if just those readings had never been sent.
11. Readings for missing hours, whatever their temperatures, can only narrow a range once they're
    backfilled. If nothing else has changed, no low falls and no high rises, so the final total lies
    within the range that was shown.
12. A season's total counts each date once, and never mixes results from different zones, bases or
    caps.
13. A night never has more frost hours than it has hours, and no reading in it is colder than its
    `lowest_c`.
14. Looking at a night changes nothing that's stored.
15. When an upload gets 200, each line of its files that has a reading was taken in. An upload is
    never told that it was already done.
16. However many uploads an estate has open, they never get its morning check, its other reads, its
    block settings or its backfills refused.
17. Behind a proxy that's set up as README.md says, callers' addresses are told apart. Without a proxy,
    a caller can't pass for another address.
18. An hour that has a reading is never missing or estimated, and no estimate draws on readings whose
    clock showed different dates.

## Other rules
- Temperatures are in Celsius, from -90 to 70, and dates are from 1970 to 2099.
- A reading is rounded to the nearest hundredth of a degree. An hour's mean and an estimate are
  rounded down to one, and degree days to the nearest.
- Degree days are the hourly average, so they differ from tables that use (minimum + maximum) / 2.
- An incomplete day shows its frost hours so far, and no degree days. Its other gaps are filled.
- No gap is too long to fill, if its neighbors show one date.
- Gaps and frost go by whole hours. So silence from 23:01 to 00:58 leaves both days `measured`, and a
  short dip below the threshold may count as no frost.
- A night with no reading from 23:00 to 23:59, or none from 00:00 to 00:59, is `incomplete`, and that
  gap adds no frost hours, however cold it was on each side.
- Where clocks went back across midnight, the first of the two midnights divides the days. A gap that
  takes in the second is filled if its neighbors' readings all show one date.
- A reading at midnight belongs to the day that it begins. So a logger has to report at least hourly
  for its days to be complete.
- Where clocks move by half an hour, the day's last hour takes the half that's left over. A date that
  a zone skipped has 0 hours, and adds nothing.
- A block has one series of readings. A new one replaces any at the same instant, so a file can be
  sent again, or corrected. A block can't be removed, except with the whole estate.
- A conflict is an instant of one block that a batch gives a temperature, and that has two or more
  different ones after rounding, counting the stored one and all the batch's rows for that block.
  Blank rows don't count. The reply lists each block that has any, in order of name.
- Conflicts are only reported in that reply, and aren't stored. If it's lost, sending the batch again
  doesn't show what the first try overwrote.
- A removal takes a block's readings from one instant to another, including both, and leaves an
  ordinary gap. The second may be from 0 to 366 days of 24 hours after the first. A refusal removes
  nothing.
- Removed readings can be uploaded again, and then aren't conflicts. A UTC day that's left without
  readings doesn't count toward the quota.
- A row with a blank temperature is a gap, and is skipped. Columns are found by name in any case, and
  other columns are ignored, even if they share a name. Two of `time` or of `temperature_c` refuse
  the file.
- A line break in a cell is an LF or a CR, even by itself.
- A last row without a line ending is trusted.
- One bad row refuses the whole batch, and the reply gives its file and line.
- Stored results change only when a backfill covers them. Each uses the block's readings and settings
  as they are when it's stored, and shows those settings.
- A day that hasn't been backfilled has no row. One that was, with no readings, is incomplete, even if
  it's in the future.
- A block has up to 10 targets, from 0.01 to 99,999.99 degree days with at most two decimals. Their
  names are distinct, and follow the rules for a block's. A `PUT` without `targets` leaves it none.
- A target's degree days may be sent in quotes, as a threshold may.
- An incomplete day's low and high are each rounded from its hours, as degree days are. A season adds
  up the rounded figures.
- A result is outdated only while its zone's name, base or cap differs from the block's, so putting
  those back makes it good again. Two names for one zone count as different. An incomplete day that
  was stored before there were seasons is outdated until it's backfilled again.
- A night is made of its two days' own hours. So where clocks move by half an hour, it may run from
  18:30 or until 09:30, and its lowest reading is from that time. A skipped date adds no hours to it.
- `lowest_at` keeps a reading's fraction of a second, and an offset of zero is written as Z. An offset
  that had seconds, as Monrovia's did until 1972, is cut to the minute, and the instant stays exact.
- An estate's uploads and removals go one at a time. One that waits a minute for its turn gets 503.
- Backfills share four workers, of which an estate has at most two. A backfill's id is random.
- Backfills aren't canceled and don't expire. Finished ones count toward the quota for good.
- An estate is one account, which its managers and its loggers share, and anyone may sign up.
- A block's name is 1 to 64 of a-z, 0-9, - and _. Both sheets put a ' before names such as 3-4
  and 007, but not before mar12 or block-1.
- An estate may have 500 blocks, 5,000,000 days of readings over all its blocks, 1,440 readings in a
  block's UTC day, and 1,000,000 backfills of which 100 are unfinished. It may have 128 uploads and
  removals open at once, and 128 other requests. Its 2,001st session ends the one that was used least
  recently.
- A batch may have 8 MiB, 1,000 files and 10,000 days over all its blocks, and a file 1,000 columns.
  The UTC days that it adds to may hold 1,440,000 readings in all, counting its own. That's 1,000
  full days, or over ten years of a reading every five minutes. A larger one has to be split.
- `GET /days` may be asked for 20,000 days over all the blocks, and its sheet for 200,000.
- A request's address and headers may have 32 KB, which is too little to name 500 blocks with the
  longest names. Leaving out `block` gives them all.
- A season may be asked for 366 dates, however many blocks it has.

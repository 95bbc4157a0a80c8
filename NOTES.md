# Notes

## Rules that must always hold
1. An estimate never draws on readings from two local days, or on readings whose clock showed
   different dates. An hour that has a reading is never missing or estimated.
2. A gap that spans midnight is never filled, and the days and the night that it touches are marked
   incomplete.
3. A day's degree days are between zero and the cap minus the base.
4. Neither a day nor a night has more frost hours than it has hours, and no reading in a night is
   colder than its `lowest_c`.
5. Backfilling the same readings twice stores identical results, in whatever order they arrived,
   unless one instant was given two temperatures.
6. Any change to a block's settings or readings raises its revision, so that a running backfill can't
   store what it worked out before the change. So every result that's stored after a removal was
   answered is what it would be if just those readings had never been sent.
7. When an upload gets 200, each line of its files that has a reading was taken in, and its reply
   counts every instant whose stored temperature changed. It's never told that it was already done.
8. Readings for missing hours, whatever their temperatures, can only narrow a range once they're
   backfilled. If nothing else has changed, no low falls and no high rises, so the final total lies
   within the range that was shown.
9. A season's total counts each date once, and never mixes results from different zones, bases or
   caps.
10. Looking at a night changes nothing that's stored.
11. No other estate can see or change my blocks, readings or results.
12. Another estate's uploads, removals, backfills, seasons and nights don't stall my morning check,
    even if they cover ten years. My own open uploads, however many, never get it refused, or my
    other reads, my block settings or my backfills.
13. Behind a proxy that's set up as README.md says, callers' addresses are told apart. Without a proxy,
    a caller can't pass for another address.

## Other rules

### Estates and blocks
- Anyone may sign up an estate. A block can't be removed, except with the whole estate.
- The name of a block or a target is 1 to 64 of a-z, 0-9, - and _. Both sheets put a ' before blocks
  such as 3-4 and 007, but not before mar12 or block-1.
- A block has up to 10 targets with distinct names, from 0.01 to 99,999.99 degree days with at most
  two decimals. A threshold or a target's degree days may be sent in quotes.

### Readings
- Temperatures are from -90 to 70, and dates are from 1970 to 2099. A reading is rounded to the
  nearest hundredth of a degree.
- A row with a blank temperature is a gap, and is skipped. Columns are found by name in any case, and
  other columns are ignored, even if they share a name. Two of `time` or of `temperature_c` refuse
  the file.
- A CR by itself counts as a line break in a cell.
- One bad row refuses the whole batch, and the reply gives its file and line.
- A conflict compares temperatures after rounding, over the stored one and all the batch's rows for
  that block. Blank rows don't count. The reply lists blocks in order of name.
- Conflicts aren't stored. If the reply is lost, sending the batch again doesn't show what the first
  try overwrote.
- A removal's 366 days are of 24 hours each, and a refusal removes nothing. Removed readings can be
  uploaded again, and then aren't conflicts.

### Days and nights
- An hour's mean and an estimate are rounded down to a hundredth, and degree days to the nearest.
- Gaps go by whole hours, so silence from 23:01 to 00:58 leaves both days `measured`. A reading at
  midnight belongs to the day that it begins, so a logger has to report at least hourly for its days
  to be complete.
- Where clocks went back across midnight, the second midnight doesn't stop a gap from being filled,
  if its neighbors' readings all show one date.
- Where clocks move by half an hour, the day's last hour takes the half that's left over. A night may
  then run from 18:30 or until 09:30, and its lowest reading is from that time.
- A date that a zone skipped has 0 hours, and adds nothing to a season or a night.
- `lowest_at` keeps a reading's fraction of a second, and an offset of zero is written as Z. An offset
  that had seconds, as Monrovia's did until 1972, is cut to the minute, and the instant stays exact.

### Backfills and seasons
- Stored results change only when a backfill covers them. Each shows the settings that its block had
  when it was stored.
- A day that hasn't been backfilled has no row. One that was, with no readings, is incomplete, even if
  it's in the future.
- Backfills aren't canceled and don't expire. A backfill's id is random.
- An incomplete day's low and high are each rounded from its hours, as degree days are. A season adds
  up the rounded figures.
- An outdated result is good again if its zone's name, base and cap are put back. Two names for one
  zone count as different.

### Limits
- An estate may have 500 blocks, 1,440 readings in a block's UTC day, and 5,000,000 days of readings
  over all its blocks. A UTC day that a removal leaves empty doesn't count.
- An estate may have 1,000,000 backfills, counting the finished ones for good, and 100 that are
  unfinished. Backfills share four workers, of which an estate has at most two.
- An estate's uploads and removals go one at a time, and one that waits a minute for its turn gets
  503. Apart from those, it may have 128 requests open at once. Its 2,001st session ends the one that
  was used least recently.
- A batch may have 8 MiB, 1,000 files and 10,000 days over all its blocks, and a file 1,000 columns.
  The UTC days that it adds to may hold 1,440,000 readings in all, counting its own. That's 1,000
  full days, or over ten years of a reading every five minutes. A larger one has to be split.
- `GET /days` may be asked for 20,000 days over all the blocks, and its sheet for 200,000. A season's
  limit doesn't depend on how many blocks it has.
- A request's address and headers may have 32 KB, which is too little to name 500 blocks with the
  longest names. Leaving out `block` gives them all.

# Reviews

## 2027-01-07, at 5716f86: no bug found

### What was tried, on the built server
- **Figures.** 2,155 days and nights, and their seasons' totals, were compared with a separate
  model. They were in over 300 zones, around clock changes and skipped dates, with gaps, ties,
  shuffled and repeated uploads, and removals. The only difference was Monrovia's offset, which
  NOTES.md explains. README.md's examples give what it shows.
- **Odd input.** Odd numbers, times, zones, block names and queries, and files that were cut short,
  doubled, badly quoted or in another encoding. Each was read by the rules or refused.
- **Strangers.** No token, another estate's blocks and backfills, and taking the name of an estate
  that left during a backfill. Nothing leaked.
- **Races and restarts.** Four callers uploaded, backfilled and read nights at once, through eight
  stops and kills. No night had half a batch, and every accepted backfill finished.
- **The data folder.** It works through a link, and a second server on it is refused. With each file
  cut in half in turn, the server either refused to start or gave the same sheet.
- **Load.** One estate sent up to 120 at once of each of the largest reads, and of ten-year uploads
  and backfills. Another's night of 500 blocks meanwhile took at most 0.23 s, against 0.06 s.

### For the owner to decide
README.md or NOTES.md allows each of these, but each could hurt a user. The worst is first. Blocks
are in Europe/Paris, with the default thresholds.

1. **A long outage can pass for a night without frost.** Readings of 2 from 18:00 to 23:00, 1 at
   00:00, and then nothing until 18 at 14:00, give `estimated`, with 0 frost hours and a lowest of
   1.00. The line rises through dawn, when it's usually coldest. Only `estimated_hours`, which is 8,
   warns of it. Should a gap ever be too long to fill?
2. **A gap at midnight hides frost.** With -4 on each hour from 18:00 to 22:00 and from 05:00 to
   08:00, the night is `incomplete`, with 9 frost hours and 6 missing. This is the open question in
   NOTES.md, and SPEC.md supports what the program does.
3. **A season keeps readings that were removed.** Backfill two days at 30 degrees, and remove all
   their readings. `GET /season` still calls both `measured`, and says that a target of 40 was
   reached. Nothing shows that a backfill is due. Should such days be `outdated`?
4. **Two loggers in one block can cancel a frost.** With -2 on each hour and 3 on each half hour, the
   night is `measured`, with 0 frost hours and no conflicts. Its lowest does show -2.00.
5. **A last row that was cut short is trusted.** A file that ends in `-0`, cut from `-0.8`, stores
   0.00, which isn't frost. Should the reply point out a last row with no line ending?
6. **A logger's password can remove readings, or delete the estate.** Should loggers have keys that
   can only upload?
7. **Anyone may sign up many estates, and together they can slow a morning check.** Twelve asked for
   900 of the largest seasons at once. Another's night of 500 blocks, with a reading each minute,
   took 9 s and not 0.5 s. Four estates' 320 uploads of 7 MB took the server to 3.5 GB of memory.
8. **Loggers that all upload on the hour have to retry.** Of one estate's 500 uploads at once, 242
   got 429, since it may have only 128 requests open.
9. **Gaps go by clock hours.** If an hourly logger stamps midnight's reading 23:59:59, the night is
   `incomplete`, and the new day has no degree days. But silence from 23:00 to 00:59 leaves the night
   and both days `measured`.
10. **Changing a threshold can drop a block's targets.** A `PUT` with just `zone` and `frost_c` leaves
    it none.

## 2027-01-07, at 67b1ccd: one small bug

This review looked where the one above didn't.

### The bug
**Where clocks went back across midnight, a day with no gap is `incomplete`, and a frost hour can be
lost.** It's rare: one night a year in America/St_Johns and America/Goose_Bay from 1987 to 2010, and
in America/Moncton from 1993 to 2006, when 00:01 became 23:01 of the day before.

- **Input.** A block in America/St_Johns, with the default thresholds, has a reading on each of the
  72 UTC hours from `2010-11-06T00:00:00Z`. All are 3, except for -2 at `2010-11-07T03:00:00Z`, which
  is the second 23:30 of the 6th. Backfill the 6th and the 7th, and ask for `/night?date=2010-11-07`.
- **The right answer.** The logger never missed an hour, so by README.md both days and the night are
  `measured`, and both days have degree days. The night has 16 hours with one reading each, so it has
  1 frost hour. So does one of the two days.
- **What it did.** The 7th is `incomplete`, with 1 missing hour and null degree days. The night is
  `incomplete`, with 1 missing hour and 0 frost hours, though its lowest is -2.00 at
  `2010-11-06T23:30:00-03:30`. The 6th is `measured`, and neither day has a frost hour.

A reading every ten minutes from five past leaves the 7th and the night `incomplete` too. With hourly
readings on the local hour, they're `measured`.

### What else was tried, on the built server
- **Clock changes.** One of each of 294 kinds, by offsets and time of day, with three days and nights
  around each, against the block's clock. Casey's change of March 2010 also crossed midnight, and
  left an hour `estimated` that had readings. The other differences were the half-hour changes that
  NOTES.md explains, and three zones for which the model's older zone data has other offsets.
- **How uploads arrive.** Chunked, compressed, unfinished, doubled, with odd part headers, with an
  `Idempotency-Key`, and trickled over 150 s. Files with byte-order marks, odd line endings, padding
  and stray quotes. Each was read by the rules or refused.
- **Upgrades and copies.** The last build without seasons was killed during a backfill, and this one
  finished it with the same sheet. So did four copies of the folder that were made during a backfill.
  Going back to the old build is refused, and loses nothing.
- **Running short.** While writes failed, an upload got 507 and stored nothing, and nights were still
  served. The backfill then finished by itself, with the same sheet. With 256 MB of memory, five of
  twelve 8 MB uploads at once got 500, and the server stayed up.
- **Load.** Another estate's upload, night and backfill of 20 blocks each took at most 0.6 s during
  each of these: 300 estates' ten-year backfills, backfills that uploads kept overtaking, the largest
  `/days` after a restart, and deleting an estate with 20 million readings. A day of uploads for 500
  blocks, one each minute, gave the right night. 500 loggers logged in at once in 2 s.

### For the owner to decide
These add to the list above. The worst is first.

11. **Ditto marks in a column of notes swallow the rows between them.** Give a night 1 on each hour,
    but -3 from 01:00 to 06:00, and a `note` of just `"` at 00:00 and at 06:00. That's valid CSV with
    one long cell, so the upload gets 200, with 9 readings of the 15. The night is `estimated`, with 0
    frost hours and a lowest of 1.00. Should a cell with a line break refuse the file?
12. **Behind a proxy, a stranger can keep an estate from logging in.** README.md advises a proxy, but
    doesn't mention `STET_BEHIND_PROXY`. Without it, all callers count as one address. While one kept
    sending wrong passwords for an estate, the right one from elsewhere got 429. With it, that got 200.
13. **Slow loggers can shut out their own manager's morning check.** While 140 uploads trickled in,
    the estate's `GET /night` got 429, since they fill its 128 open requests. Other estates' didn't.
14. **One sensor's error code holds back every block in the batch.** A -99 in one block's file refuses
    another block's frosty night too, which then shows no readings. Should such a row be a gap?
15. **A logger that reuses an `Idempotency-Key` is told `already_done`, even for new readings.** They
    aren't stored. The status is 409, but a logger could take that name for success. Another write can
    tell the two apart: a `PUT` with the key of a different `PUT` gets `key_reused`.

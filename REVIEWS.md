# Reviews

## 2027-01-07, at 5716f86: no bug found

### What was tried, on the built server
- **Figures.** 2,155 days and nights, and their seasons' totals, were compared with a separate
  model. They were in over 300 zones, around clock changes and skipped dates, with gaps, ties,
  shuffled and repeated uploads, and removals. The only difference was Monrovia's offset, which
  NOTES.md explains. README.md's examples give what it shows.
- **Odd input.** Odd numbers, times, zones, block names and queries, and files that were cut short,
  doubled, badly quoted or in another encoding. Each was read by the rules or refused.
- **Strangers.** No token, another estate's blocks and backfills, and taking the name of an estate
  that left during a backfill. Nothing leaked.
- **Races and restarts.** Four callers uploaded, backfilled and read nights at once, through eight
  stops and kills. No night had half a batch, and every accepted backfill finished.
- **The data folder.** It works through a link, and a second server on it is refused. With each file
  cut in half in turn, the server either refused to start or gave the same sheet.
- **Load.** One estate sent up to 120 at once of each of the largest reads, and of ten-year uploads
  and backfills. Another's night of 500 blocks meanwhile took at most 0.23 s, against 0.06 s.

### For the owner to decide
README.md or NOTES.md allows each of these, but each could hurt a user. The worst is first. Blocks
are in Europe/Paris, with the default thresholds.

1. **A long outage can pass for a night without frost.** Readings of 2 from 18:00 to 23:00, 1 at
   00:00, and then nothing until 18 at 14:00, give `estimated`, with 0 frost hours and a lowest of
   1.00. The line rises through dawn, when it's usually coldest. Only `estimated_hours`, which is 8,
   warns of it. Should a gap ever be too long to fill?
2. **A gap at midnight hides frost.** With -4 on each hour from 18:00 to 22:00 and from 05:00 to
   08:00, the night is `incomplete`, with 9 frost hours and 6 missing. This is the open question in
   NOTES.md, and SPEC.md supports what the program does.
3. **A season keeps readings that were removed.** Backfill two days at 30 degrees, and remove all
   their readings. `GET /season` still calls both `measured`, and says that a target of 40 was
   reached. Nothing shows that a backfill is due. Should such days be `outdated`?
4. **Two loggers in one block can cancel a frost.** With -2 on each hour and 3 on each half hour, the
   night is `measured`, with 0 frost hours and no conflicts. Its lowest does show -2.00.
5. **A last row that was cut short is trusted.** A file that ends in `-0`, cut from `-0.8`, stores
   0.00, which isn't frost. Should the reply point out a last row with no line ending?
6. **A logger's password can remove readings, or delete the estate.** Should loggers have keys that
   can only upload?
7. **Anyone may sign up many estates, and together they can slow a morning check.** Twelve asked for
   900 of the largest seasons at once. Another's night of 500 blocks, with a reading each minute,
   took 9 s and not 0.5 s. Four estates' 320 uploads of 7 MB took the server to 3.5 GB of memory.
8. **Loggers that all upload on the hour have to retry.** Of one estate's 500 uploads at once, 242
   got 429, since it may have only 128 requests open.
9. **Gaps go by clock hours.** If an hourly logger stamps midnight's reading 23:59:59, the night is
   `incomplete`, and the new day has no degree days. But silence from 23:00 to 00:59 leaves the night
   and both days `measured`.
10. **Changing a threshold can drop a block's targets.** A `PUT` with just `zone` and `frost_c` leaves
    it none.

# Vineyard Degree Day Backfiller

An HTTP service that turns field loggers' temperatures into daily growing degree days and frost
hours for each block of a vineyard. It fills gaps within a day, and never across midnight. It shows
last night's frost, adds up a season, and says when each heat target was reached. Many estates can
share it: backfills take turns, a hundred days at a time, and go on after a restart.

## Running it

    stet build
    tmp/main

It listens on 127.0.0.1:8080, and keeps its data in data/. `HOST`, `PORT` and `DATA` change those.
It doesn't speak TLS, so put a proxy in front of it before loggers send passwords over a network.
The proxy has to be on the same machine or at a private address, and add each caller's address to the
end of `X-Forwarded-For`. Then start the server like this:

    STET_BEHIND_PROXY=https tmp/main

Without that setting, all callers have the proxy's address, so a stranger's wrong passwords can get
your right one refused. Don't set it if callers can reach the server without the proxy, or they could
pass for other addresses.

Sign up an estate, add a block, upload a logger's file, backfill, and download the sheet:

    TOKEN=$(curl -s 127.0.0.1:8080/join --json '{"name":"clos-ann","password":"a long password"}' |
      sed 's/.*"token":"\([^"]*\)".*/\1/')
    api() { curl -s -H "Authorization: Bearer $TOKEN" "127.0.0.1:8080$@"; echo; }

    api /blocks/north -X PUT --json '{"zone":"Europe/Paris"}'
    printf '%s\n' time,temperature_c 2026-04-01T00:00:00+02:00,-2 2026-04-01T14:00:00+02:00,19 \
      2026-04-01T23:00:00+02:00,4 2026-04-02T03:00:00+02:00,-1 > north.csv
    api /readings -F north=@north.csv
    api /backfills --json '{"blocks":["north"],"from":"2026-04-01","to":"2026-04-02"}'
    sleep 1
    api '/days.csv?from=2026-04-01&to=2026-04-02'

That gives:

    block,date,status,degree_days,frost_hours,hours,estimated_hours,missing_hours,zone,base_c,cap_c,frost_c
    north,2026-04-01,estimated,2.14,2,24,21,0,Europe/Paris,10.00,30.00,0.00
    north,2026-04-02,incomplete,,1,24,0,23,Europe/Paris,10.00,30.00,0.00

## Routes

| Route | What it does |
|-|-|
| `POST /join`, `POST /login` | Take a `name` and a `password`, and return a `token` that lasts 30 days |
| `POST /logout`, `DELETE /me` | End the session, or delete the estate and its data (send the `password`) |
| `PUT /blocks/:block` | Adds a block or replaces its settings: `zone`, `base_c` (10), `cap_c` (30), `frost_c` (0) and `targets` (none) |
| `GET /blocks` | Lists the estate's blocks |
| `POST /readings` | Takes a multipart form of CSV files, each in a field named after its block. A file has the columns `time` (RFC 3339, with an offset) and `temperature_c`. The reply lists its `conflicts` |
| `DELETE /readings` | Removes the readings of a `block` for the instants `from` and `to`, and all between, and says how many it `removed` |
| `POST /backfills` | Starts a backfill of `blocks` for the dates `from` and `to`, and all between |
| `GET /backfills/:id` | Shows whether it's `running` or `done`, and how far it has got |
| `GET /days?from=…&to=…` | Returns stored results as JSON. Add `&block=…` once or more for just those blocks |
| `GET /days.csv?from=…&to=…` | The same, as a sheet |
| `GET /season?from=…&to=…` | Adds up each block's degree days over as many as 366 dates, and says when its targets were reached. It takes `block` too |
| `GET /season.csv?from=…&to=…` | A sheet of the same season, with each date's range and the running totals |
| `GET /night?date=…` | Shows each block's frost hours and lowest reading for the night that ends on that date. It takes `block` too |
| `GET /healthz` | Says that the server is ready |

## Setting up a logger

- **No cell may have a line break,** even in quotes, in the header or in a column that's ignored.
  Such a file gets 400 `bad_file`, with the line on which that row begins. A ditto mark (`"`) opens a
  quoted cell, so write it as `""""`.
- **Sending a file twice is harmless,** so an upload's `Idempotency-Key` is ignored.
- **A logger has to retry after a 429.** An estate may have 128 uploads and removals open at once. A
  further one stores nothing, and its `Retry-After` says how long to wait. They don't count against
  the estate's other requests, so stuck loggers can't get a morning check refused.

## The morning check

Once the loggers have uploaded, ask for the night that ended this morning. It needs no backfill, and
uses each block's readings and settings as they are now.

    printf '%s\n' time,temperature_c 2026-04-09T{18..23}:00:00+02:00,2 \
      2026-04-10T{00,01}:00:00+02:00,-1 2026-04-10T04:20:00+02:00,-3 \
      2026-04-10T{05..08}:00:00+02:00,1 > night.csv
    api /readings -F north=@night.csv
    api '/night?date=2026-04-10'

The last gives:

    {"nights":[{"block":"north","date":"2026-04-10","status":"estimated","hours":15,
      "estimated_hours":2,"missing_hours":0,"frost_hours":5,
      "lowest_c":-3.00,"lowest_at":"2026-04-10T04:20:00+02:00"}]}

A night is the hours that begin from 18:00 the evening before until 09:00, by the block's clock.
That's 15 unless the clocks change. It's `incomplete` if any of them is missing, or else `estimated`
if any was filled in, or else `measured`. `frost_hours` counts the measured and estimated ones, and
is null if all are missing. `lowest_c` is the lowest single reading, and `lowest_at` is the first
time that it was read. Both are null if the night has no reading.

- **A gap that reaches midnight isn't filled,** even within a night. Its hours are missing, so an
  `incomplete` night may have had more frost than it shows.
- **Until there's a reading from 08:00 or later, the night is `incomplete`.**
- **A short dip shows in `lowest_c`,** though its hour's mean may be too warm for a frost hour.

## A season

Give a block its targets, upload its readings, backfill, and ask for the totals. This short season is
five days at 20 degrees, and the radio was down from 21:00 on the 2nd to 05:00 on the 3rd.

    api /blocks/north -X PUT --json '{"zone":"Europe/Paris","targets":[
      {"name":"flowering","degree_days":30},{"name":"harvest","degree_days":50}]}'
    printf '%s\n' time,temperature_c 2026-07-01T{00..23}:00:00+02:00,20 \
      2026-07-02T{00..20}:00:00+02:00,20 2026-07-03T{06..23}:00:00+02:00,20 \
      2026-07-0{4,5}T{00..23}:00:00+02:00,20 > july.csv
    api /readings -F north=@july.csv
    api /backfills --json '{"blocks":["north"],"from":"2026-07-01","to":"2026-07-05"}'
    sleep 1
    api '/season?from=2026-07-01&to=2026-07-05'
    api '/season.csv?from=2026-07-01&to=2026-07-05'

The last two give:

    {"blocks":[{"block":"north","total_low":46.25,"total_high":53.75,
      "days":{"measured":3,"estimated":0,"incomplete":2,"outdated":0,"not_backfilled":0},
      "targets":[
        {"name":"flowering","degree_days":30.00,"earliest":"2026-07-03","latest":"2026-07-04"},
        {"name":"harvest","degree_days":50.00,"earliest":"2026-07-05","latest":null}]}]}

    block,date,status,low,high,total_low,total_high
    north,2026-07-01,measured,10.00,10.00,10.00,10.00
    north,2026-07-02,incomplete,8.75,11.25,18.75,21.25
    north,2026-07-03,incomplete,7.50,12.50,26.25,33.75
    north,2026-07-04,measured,10.00,10.00,36.25,43.75
    north,2026-07-05,measured,10.00,10.00,46.25,53.75

`earliest` is the first date on which the highs, added up from `from`, come to the target, and
`latest` is the same for the lows. Each is null if that doesn't happen by `to`. So flowering was
reached on the 3rd or the 4th, and harvest may not have been yet. If the missing readings turn up,
upload them and backfill again, and the range narrows.

| `status` | A date's low and high |
|-|-|
| `measured`, `estimated` | Both are its degree days |
| `incomplete` | Its degree days with every missing hour at the base, and with every one at the cap |
| `outdated` | 0, and the cap minus the base. Its result is for another zone, base or cap, or is an incomplete day that was stored before there were seasons. Backfill it again |
| `not_backfilled` | 0, and the cap minus the base. It has no stored result |

- **The range doesn't allow for error in estimated hours.** They count as if they were measured.
- **Dates still to come widen the range,** so for the total so far, give yesterday as `to`.
- **New or removed readings count only once they're backfilled.**
- **A `PUT` replaces the whole block,** so send its targets again when you change a setting.

## Overwritten and wrong readings

A block keeps one series, and the last temperature that's sent for an instant wins. If a batch gives
an instant a temperature other than the stored one, or gives it two, the reply says so:

    "conflicts":[{"block":"north","instants":24,"first":"2026-04-09T22:00:00Z","last":"2026-04-10T21:00:00Z"}]

- **Each logger needs a block of its own.** Two that report at the same instants overwrite each
  other. Two that report at different instants are averaged, with no warning.
- **A number that was cut short is stored as it stands.** A file's last row needs no line ending, so
  if a battery dies partway through writing 15.5, the reading may be 1.
- **A logger's password can delete the estate or its readings,** since an estate is one account.

To get rid of wrong readings, remove up to 366 days of them at a time. That leaves an ordinary gap,
and the stored results stay as they are until you backfill those days again.

    api /readings -X DELETE --json \
      '{"block":"north","from":"2026-07-10T10:00:00+02:00","to":"2026-07-10T13:00:00+02:00"}'

## How a day is worked out

A day runs from one midnight to the next in the block's zone, so it may have 23 or 25 hours. An
hour's temperature is the mean of its readings. An hour without any is estimated on a straight line
between the nearest measured hours of the same day. Degree days are the day's average of each hour's
warmth above the base, up to the cap. A frost hour is one that's below the frost threshold.

Every reading counts in the hour in which it was taken, and in no other. Where clocks went back across
midnight, the repeated stretch is part of the new day. A gap stays missing unless the clock showed one
date for all the readings in the measured hours on either side of it.

| `status` | Means |
|-|-|
| `measured` | Every hour has a reading |
| `estimated` | Some hours were filled in, and `estimated_hours` says how many |
| `incomplete` | A gap reaches midnight, or its neighbors show two dates, and `missing_hours` says how long it is. There are no degree days, and the frost hours count only the other hours. They're blank if there are none |

NOTES.md has the finer rules and the limits.

## What's proved, and what's tested

The proofs take the word of the store, of sign-in, and of the time zone library for local dates.
They cover each step by itself, when it succeeds. It's only tested that valid requests are accepted,
and that the routes and the workers give each step the right caller, block, settings and readings.

**Proved of a day,** for any readings and thresholds:
- Each reading counts in the hour in which it was taken, and in no other. An hour that has one is
  never missing or estimated.
- No reading from outside a day can change its result, and no estimate draws on readings whose clock
  showed different dates.
- An hour's temperature is the mean of just its own readings, rounded down.
- An hour without a reading is filled unless its gap reaches midnight or its neighbors show two
  dates, and the estimate lies on the line between them. A day is marked incomplete exactly when it
  has such a gap.
- Degree days are the average warmth of those hours, to the nearest hundredth. Frost hours,
  estimated hours and missing hours are exact counts of them.
- Degree days are between zero and the cap minus the base.
- Frost hours never exceed the time from that day's midnight to the next.
- The order of the readings makes no difference.
- A row of `GET /days` or its sheet has the figures and settings of its stored result.
- An incomplete day's low and high are its degree days with the missing hours at the base and at the
  cap.
- Readings for missing hours, whatever their temperatures, never lower a day's low or raise its high.

**Proved of a night,** for any readings and thresholds:
- Its hours are those of its two days that begin from 18:00 until 09:00, with the temperatures that
  those days give them. So no estimate draws on two days.
- Its frost hours, estimated hours and missing hours are counted exactly, and frost hours never
  exceed the hours that aren't missing.
- It's incomplete if the hour before midnight, or the hour after, has no reading.
- Its lowest is the coldest reading in its hours, and the earliest in a tie. It has none only if
  those hours have no reading.
- A row of `GET /night` has those figures. Writing the time in `lowest_at` is only tested.
- Looking at a night saves nothing, though any signed-in request notes when its session was last
  used.

**Proved of a block's season:**
- It has each date once, in order, with the status and range that the table above gives for its stored
  result. So a result for another zone, base or cap is never added in.
- No date's range is wider than that of an outdated one, or of one that hasn't been backfilled.
- The totals are the sums of the lows and the highs. If no date's range widens, no total's does.
- `earliest` and `latest` are the first dates on which those totals come to the target, and are null
  only if there's none. The targets keep their order.

Copying those figures into the season's sheet is only tested.

**Proved of storing,** which together is why the same readings store identical results:
- A file's readings are saved under their own block and date, and no other day's readings change.
- What's kept for a date is the last reading that was sent for each instant. So the order, the split
  into batches and any repeats make no difference, unless one instant is given two temperatures.
- An upload never changes a stored temperature without counting it as a conflict. `conflicts` lists
  just the blocks that have any, in order of name, with the right number, first and last.
- A removal takes just that block's readings for its period, and returns their number. It leaves the
  others as if those had never been sent, and changes no stored result. A day that it empties no
  longer counts toward the quota.
- Each turn of a backfill saves its next hundred days, or all that are left, and changes no other
  day's result.
- Each result is for its block's settings and readings at the moment that it's saved, even if they
  changed while it was being worked out. No route or job can change them unnoticed.

The last two rest on things that are only tested: that a day's readings are all found in the store,
that no zone is more than a day away from UTC, and that each turn is saved once, to its own backfill.
The tests include shuffled uploads, and uploads, removals and backfills that race.

**Proved of estates:**
- A request or a backfill can change only its own estate's data.
- A request can read only its own estate's settings, temperatures, results and backfills. That it
  can't learn another's block names, or which dates have readings or results, is only tested.
- Another estate's backfills make no difference to what `GET /backfills/:id` answers, or to how it
  refuses. This says nothing of how long it takes.
- Other estates' writes wait while a batch is saved, but saving stops once it has gone through more
  than 1,440,000 readings, stored or new. How long that takes is only measured.
- A removal is refused, and changes nothing, unless the block is the estate's own.
- A list of blocks is accepted exactly when they're all the estate's own. That backfills and queries
  make this check is only tested.

**Only tested:**
- Reading files, finding a night's readings and the stored results for `GET /days`, and writing the
  JSON and the sheets.
- That each line's reading in an accepted file is taken in, and that an upload's `Idempotency-Key` is
  ignored.
- That an estate's open uploads don't get its other requests refused. With 3,000 stalled at once, its
  night of 500 blocks took under 0.1 s.
- That callers' addresses are told apart behind a proxy, with the command above, and that a caller
  can't choose its own.
- Checking a block's targets, listing a season's blocks once each and in order, counting its dates by
  status, and refusing more than 366.
- Listing a night's blocks once each and in order, and refusing a bad `date`.
- That data from before there were seasons opens, and shows the same days.
- Reading a removal's `from` and `to`, and refusing a period that's backward or too long.
- How many days a backfill has in all, and so that it's only shown as `done` once it has covered
  every block and date.
- That no other reply depends on whether another estate has blocks, readings, results or backfills.
  How long a reply takes isn't compared.
- That an estate has at most two of the four workers, however many backfills it has open, and that
  an estate with none goes ahead of another's second. So a morning check doesn't wait for a long
  backfill. On four cores, ten years of 500 blocks took 47 s, and another estate's checks meanwhile
  took at most 53 ms. Uploads cost others more: while four estates kept sending the costliest
  batches, a check of 499 blocks took up to 3 s, and not its usual 0.07 s.
- That removals don't stall a morning check. The largest takes about 0.2 s. While four estates each
  sent 25 of those at once, uploading and backfilling one block's night took at most 0.5 s.
- That seasons don't stall a morning check. The largest, 366 dates of 500 blocks, takes from 0.4 s to
  1 s. While twelve estates each asked for 100 of those at once, another's check of 500 blocks took
  at most 0.4 s. In such a flood, many of the seasons themselves get 503 or 504.
- That `GET /night` doesn't queue behind another estate's work, though it shares the cores. For 500
  blocks it takes 0.04 s with hourly readings, and 0.9 s with one a minute. While another estate
  asked for 100 of the largest nights at once, those took at most 0.08 s and 2 s. In the twelve
  estates' flood of seasons they took 0.5 s and 19 s, and a night of 20 blocks took 0.01 s.
- That an accepted backfill finishes despite crashes and disk faults, and that a removal is done
  whole or not at all.

**Checked as the server runs:** the limits in NOTES.md. The tests try the quotas of readings and
backfills at a small size, and don't reach the limit on sessions. This fills both quotas in the
built server, which took 22 minutes on four cores:

    stet build
    PROGRAM=$PWD/tmp/main DATA=$(mktemp -d) PORT=8090 URL=http://127.0.0.1:8090 \
      stet run slow/quotas.stet

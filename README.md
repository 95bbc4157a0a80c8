# Vineyard Degree Day Backfiller

This HTTP service helps vineyard managers time their harvest and their frost protection. Loggers in
the field upload temperatures, in Celsius, for each block of vines. From those it works out two
figures for each block and day:

- **Degree days** measure the warmth that ripens grapes. They're how far the temperature was above a
  base, on average over the day, and warmth above a cap doesn't count. With the usual base of 10 and
  cap of 30, a whole day at 16 adds 6 degree days, and a whole day at 35 adds 20.
- **A frost hour** is an hour whose temperature was below the frost threshold, which is usually 0.

Working out those figures for a range of dates, and storing them, is called a backfill. Hours go
missing when a battery dies or a radio drops, so a backfill estimates them from the readings on each
side, but never across midnight. The service also shows last night's frost, and adds up a season's
degree days to say when a target, such as the total for harvest, was reached.

Each vineyard has one account, which is called an estate. Many estates can share the service, since
their backfills take turns, a hundred days at a time. A backfill goes on after a restart.

## Running it

Build the server and start it, from the top of this project:

    stet build
    tmp/main

It listens on 127.0.0.1:8080, and keeps its data in data/. `HOST`, `PORT` and `DATA` change those.

Leave it running, and **open a second terminal with bash.** You'll need curl 7.82 or later. These
commands move to a scratch folder, sign up an estate, and define `api`, which sends a request as that
estate. If you've signed up before, write `/login` in place of `/join`.

    cd "$(mktemp -d)"
    TOKEN=$(curl -s 127.0.0.1:8080/join --json '{"name":"clos-ann","password":"a long password"}' |
      sed 's/.*"token":"\([^"]*\)".*/\1/')
    api() { curl -s -H "Authorization: Bearer $TOKEN" "127.0.0.1:8080$@"; echo; }

Now add a block, upload a logger's file, backfill two days, and download the sheet:

    api /blocks/north -X PUT --json '{"zone":"Europe/Paris"}'
    printf '%s\n' time,temperature_c 2026-04-01T00:00:00+02:00,-2 2026-04-01T14:00:00+02:00,19 \
      2026-04-01T23:00:00+02:00,4 2026-04-02T03:00:00+02:00,-1 > north.csv
    api /readings -F north=@north.csv
    api /backfills --json '{"blocks":["north"],"from":"2026-04-01","to":"2026-04-02"}'
    sleep 1
    api '/days.csv?from=2026-04-01&to=2026-04-02'

The last gives:

    block,date,status,degree_days,frost_hours,hours,estimated_hours,missing_hours,zone,base_c,cap_c,frost_c
    north,2026-04-01,estimated,2.14,2,24,21,0,Europe/Paris,10.00,30.00,0.00
    north,2026-04-02,incomplete,,1,24,0,23,Europe/Paris,10.00,30.00,0.00

The 1st had three readings, so its other 21 hours were estimated. The 2nd had only one, so its gaps
reach midnight, and it has no degree days.

The later examples go on from this one. Run them in order in the same bash terminal, since they use
its `api` and its block.

## Behind a proxy

The server doesn't speak TLS, so put a proxy in front of it before loggers send passwords over a
network. The proxy has to be on the same machine or at a private address, and add each caller's
address to the end of `X-Forwarded-For`. Then start the server like this:

    STET_BEHIND_PROXY=https tmp/main

Without that setting, all callers have the proxy's address, so a stranger's wrong passwords can get
your right one refused. Don't set it if callers can reach the server without the proxy, or they could
pass for other addresses.

## Routes

| Route | What it does |
|-|-|
| `POST /join`, `POST /login` | Take a `name` and a `password`, and return a `token` that lasts 30 days |
| `POST /logout`, `DELETE /me` | End the session, or delete the estate and its data (send the `password`) |
| `PUT /blocks/:block` | Adds a block or replaces its settings: `zone`, `base_c` (10), `cap_c` (30), `frost_c` (0) and `targets` (none) |
| `GET /blocks` | Lists the estate's blocks |
| `POST /readings` | Takes a multipart form of CSV files, each in a field named after its block. A file has the columns `time` (RFC 3339, with an offset) and `temperature_c`. The reply lists its `conflicts` |
| `DELETE /readings` | Removes the readings of a `block` for the instants `from` and `to`, and all between, and says how many it `removed` |
| `POST /backfills` | Starts a backfill of `blocks` for the dates `from` and `to`, and all between |
| `GET /backfills/:id` | Shows whether it's `running` or `done`, and how far it has got |
| `GET /days?from=…&to=…` | Returns stored results as JSON. Add `&block=…` once or more for just those blocks |
| `GET /days.csv?from=…&to=…` | The same, as a sheet |
| `GET /season?from=…&to=…` | Adds up each block's degree days over as many as 366 dates, and says when its targets were reached. It takes `block` too |
| `GET /season.csv?from=…&to=…` | A sheet of the same season, with each date's range and the running totals |
| `GET /night?date=…` | Shows each block's frost hours and lowest reading for the night that ends on that date. It takes `block` too |
| `GET /healthz` | Says that the server is ready |

## Setting up a logger

- **No cell may have a line break,** even in quotes, in the header or in a column that's ignored.
  Such a file gets 400 `bad_file`, with the line on which that row begins. A ditto mark (`"`) opens a
  quoted cell, so write it as `""""`.
- **Sending a file twice is harmless,** so an upload's `Idempotency-Key` is ignored.
- **A logger has to retry after a 429 or a 503.** An estate may have 128 uploads and removals open at
  once. A further one gets 429 and stores nothing, and its `Retry-After` says how long to wait. A 503
  means that the server was too busy to take the upload. Open uploads don't count against the
  estate's other requests, so stuck loggers can't get a morning check refused.

## The morning check

Once the loggers have uploaded, ask for the night that ended this morning. It needs no backfill, and
uses each block's readings and settings as they are now.

    printf '%s\n' time,temperature_c 2026-04-09T{18..23}:00:00+02:00,2 \
      2026-04-10T{00,01}:00:00+02:00,-1 2026-04-10T04:20:00+02:00,-3 \
      2026-04-10T{05..08}:00:00+02:00,1 > night.csv
    api /readings -F north=@night.csv
    api '/night?date=2026-04-10'

The last gives:

    {"nights":[{"block":"north","date":"2026-04-10","status":"estimated","hours":15,
      "estimated_hours":2,"missing_hours":0,"frost_hours":5,
      "lowest_c":-3.00,"lowest_at":"2026-04-10T04:20:00+02:00"}]}

A night is the hours that begin from 18:00 the evening before until 09:00, by the block's clock.
That's 15 unless the clocks change. It's `incomplete` if any of them is missing, or else `estimated`
if any was filled in, or else `measured`. `frost_hours` counts the measured and estimated ones, and
is null if all are missing. `lowest_c` is the lowest single reading, and `lowest_at` is the first
time that it was read. Both are null if the night has no reading.

- **A gap that reaches midnight isn't filled,** even within a night. Its hours are missing, so an
  `incomplete` night may have had more frost than it shows.
- **Until there's a reading from 08:00 or later, the night is `incomplete`.**
- **A short dip shows in `lowest_c`,** though its hour's mean may be too warm for a frost hour.

## A season

Give a block its targets, upload its readings, backfill, and ask for the totals. This short season is
five days at 20 degrees, and the radio was down from 21:00 on the 2nd to 05:00 on the 3rd.

    api /blocks/north -X PUT --json '{"zone":"Europe/Paris","targets":[
      {"name":"flowering","degree_days":30},{"name":"harvest","degree_days":50}]}'
    printf '%s\n' time,temperature_c 2026-07-01T{00..23}:00:00+02:00,20 \
      2026-07-02T{00..20}:00:00+02:00,20 2026-07-03T{06..23}:00:00+02:00,20 \
      2026-07-0{4,5}T{00..23}:00:00+02:00,20 > july.csv
    api /readings -F north=@july.csv
    api /backfills --json '{"blocks":["north"],"from":"2026-07-01","to":"2026-07-05"}'
    sleep 1
    api '/season?from=2026-07-01&to=2026-07-05'
    api '/season.csv?from=2026-07-01&to=2026-07-05'

The last two give:

    {"blocks":[{"block":"north","total_low":46.25,"total_high":53.75,
      "days":{"measured":3,"estimated":0,"incomplete":2,"outdated":0,"not_backfilled":0},
      "targets":[
        {"name":"flowering","degree_days":30.00,"earliest":"2026-07-03","latest":"2026-07-04"},
        {"name":"harvest","degree_days":50.00,"earliest":"2026-07-05","latest":null}]}]}

    block,date,status,low,high,total_low,total_high
    north,2026-07-01,measured,10.00,10.00,10.00,10.00
    north,2026-07-02,incomplete,8.75,11.25,18.75,21.25
    north,2026-07-03,incomplete,7.50,12.50,26.25,33.75
    north,2026-07-04,measured,10.00,10.00,36.25,43.75
    north,2026-07-05,measured,10.00,10.00,46.25,53.75

`earliest` is the first date on which the highs, added up from `from`, come to the target, and
`latest` is the same for the lows. Each is null if that doesn't happen by `to`. So flowering was
reached on the 3rd or the 4th, and harvest may not have been yet. If the missing readings turn up,
upload them and backfill again, and the range narrows.

| `status` | A date's low and high |
|-|-|
| `measured`, `estimated` | Both are its degree days |
| `incomplete` | Its degree days with every missing hour at the base, and with every one at the cap |
| `outdated` | 0, and the cap minus the base. Its result is for another zone, base or cap, or is an incomplete day that was stored before there were seasons. Backfill it again |
| `not_backfilled` | 0, and the cap minus the base. It has no stored result |

- **The range doesn't allow for error in estimated hours.** They count as if they were measured.
- **Dates still to come widen the range,** so for the total so far, give yesterday as `to`.
- **New or removed readings count only once they're backfilled.**
- **A `PUT` replaces the whole block,** so send its targets again when you change a setting.

## Overwritten and wrong readings

A block keeps one series, and the last temperature that's sent for an instant wins. If a batch gives
an instant a temperature other than the stored one, or gives it two, the reply says so:

    "conflicts":[{"block":"north","instants":24,"first":"2026-04-09T22:00:00Z","last":"2026-04-10T21:00:00Z"}]

- **Each logger needs a block of its own.** Two that report at the same instants overwrite each
  other. Two that report at different instants are averaged, with no warning.
- **A number that was cut short is stored as it stands.** A file's last row needs no line ending, so
  if a battery dies partway through writing 15.5, the reading may be 1.
- **A logger's password can delete the estate or its readings,** since an estate is one account.

To get rid of wrong readings, remove up to 366 days of them at a time. That leaves an ordinary gap,
and the stored results stay as they are until you backfill those days again.

    api /readings -X DELETE --json \
      '{"block":"north","from":"2026-07-04T10:00:00+02:00","to":"2026-07-04T13:00:00+02:00"}'

That gives:

    {"removed":4}

## How a day is worked out

A day runs from one midnight to the next in the block's zone, so it may have 23 or 25 hours. An
hour's temperature is the mean of its readings. An hour without any is estimated on a straight line
between the nearest measured hours of the same day, however far apart they are. Degree days and frost
hours both come from those hourly temperatures, so the degree days differ from tables that use
(minimum + maximum) / 2.

Every reading counts in the hour in which it was taken, and in no other. Where clocks went back across
midnight, the repeated stretch is part of the new day. A gap stays missing unless the clock showed one
date for all the readings in the measured hours on either side of it.

| `status` | Means |
|-|-|
| `measured` | Every hour has a reading |
| `estimated` | Some hours were filled in, and `estimated_hours` says how many |
| `incomplete` | A gap reaches midnight, or its neighbors show two dates, and `missing_hours` says how long it is. There are no degree days, and the frost hours count only the other hours. They're blank if there are none |

NOTES.md has the finer rules and the limits.

## What's proved, and what's tested

The proofs trust the store, sign-in and the time zone library. They cover each step by itself, when
it succeeds. It's only tested that valid requests are accepted, and that the routes and the workers
give each step the right caller, block, settings and readings.

**These are proved,** for any readings and thresholds:
- **A day is worked out as the section above says,** whatever the order of its readings. No reading
  from another day changes it, and no estimate draws on two dates. Degree days are between zero and
  the cap minus the base, and frost hours never exceed the day's hours.
- **A night's figures come from its two days' own hours,** and its lowest is the coldest reading of
  the night. It's incomplete if the hour before or after midnight has no reading. Looking at it saves
  nothing, though any signed-in request notes when its session was last used.
- **A season counts each date once,** with the range that its status calls for, and its totals and
  its targets' dates follow from those ranges. Readings for missing hours can only narrow a range.
- **An upload keeps the last reading for each instant,** and never changes a stored temperature without
  reporting a conflict. So order, repeats and the split into batches make no difference, unless an
  instant is given two temperatures.
- **A removal takes just its block's readings for its period,** and changes no stored result.
- **Each turn of a backfill stores its next hundred days,** or all that are left, for the settings and
  readings at that moment. This rests on three things that are only tested: that a day's readings are
  all found in the store, that no zone is more than a day from UTC, and that each turn is saved once,
  to its own backfill.
- **An estate can change only its own data,** and can read only its own settings, temperatures, results
  and backfills.

**Take everything else as only tested,** including:
- Reading files and requests, finding a night's readings and the results for `GET /days`, and writing
  the JSON and the sheets.
- That a backfill covers all its blocks and dates, and finishes despite crashes and disk faults. The
  tests also race uploads, removals and backfills, and open data from before there were seasons.
- That no estate can learn another's block names, or which dates have readings or results. How long a
  reply takes isn't compared.
- That callers' addresses are told apart behind a proxy, and that open uploads don't get their
  estate's other requests refused.
- That one estate's largest requests don't stall another's morning check. Estates still share the
  cores, so when several flood the server at once, a check of 500 blocks can take many seconds.

The limits in NOTES.md are checked as the server runs. The tests try the quotas of readings and
backfills at a small size, and don't reach the limit on sessions. This fills both quotas in the built
server, which takes from 10 to 25 minutes on four cores:

    stet build
    PROGRAM=$PWD/tmp/main DATA=$(mktemp -d) PORT=8090 URL=http://127.0.0.1:8090 \
      stet run slow/quotas.stet

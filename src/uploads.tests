import multipart
import tasks
import server/scenarios { TestClient, becomes_true, set_disk_fault, wait }
import ./clients {
  add_block, ask_for_backfill, estate_with_blocks, evening, file_of, logger_file, night_summary,
  remove_readings, sign_up, steady, upload, upload_form, with_server,
}
import ./samples { at }

// A file with `count` readings, `step` apart.
fn spaced(first: Moment, step: Duration, count: Int) -> Text {
  "time,temperature_c\n" + List.filled_by(count, i => "{first + step * i},5\n").join("")
}

test "a batch may have several files for several blocks" with scenarios {
  with_server(() => {
    day = logger_file("2026-04-01T00:00:00Z", steady(24, 12))
    blank = "time,temperature_c\n2026-04-02T00:00:00Z,\n"
    reply = upload(estate_with_blocks("ann"), [("north", day), ("north", blank), ("south", day)])
    expect reply.body == `{"files":3,"readings":48,"blank_rows":1,"conflicts":[]}`
  })
}

test "a refusal says which file is at fault" with scenarios {
  with_server(() => {
    ann = estate_with_blocks("ann")
    good = logger_file("2026-04-01T00:00:00Z", [1, 2])
    bad = upload(ann, [("north", good), ("south", logger_file("2026-04-01T00:00:00Z", [1, -99]))])
    expect bad.status() == 400 and bad.int_at("file") == 2 and bad.int_at("line") == 3
    expect bad.text_at("file_name") == "logger.csv"

    unknown = upload(ann, [("north", good), ("east", good)])
    expect unknown.text_at("error") == "unknown_block" and unknown.int_at("file") == 2
    expect upload(sign_up("bo"), [("north", good)]).text_at("error") == "unknown_block"
    expect ann.post("/readings", `{}`).status() == 415
  })
}

test "a temperature is rounded before it's compared with frost, another or its limit"
    with scenarios {
  with_server(() => {
    ann = estate_with_blocks("ann", ["north"], "Europe/Paris")
    three = "2026-04-10T03:00:00+02:00"
    expect upload(ann, [("north", file_of(["{three},-0.004"]))]).json_at("conflicts") == "[]"
    expect night_summary(ann) == "incomplete 15 0 14 0 0.00 {three}"
    expect upload(ann, [("north", file_of(["{three},-0.006"]))]).int_at("conflicts.0.instants") == 1
    expect night_summary(ann) == "incomplete 15 0 14 1 -0.01 {three}"

    expect upload(ann, [("north", file_of(["{three},70.004"]))]).status() == 200
    too_hot = upload(ann, [("north", file_of(["{three},70.006"]))])
    expect too_hot.status() == 400 and too_hot.text_at("error") == "bad_file"
    expect too_hot.int_at("line") == 2
  })
}

test "a form needs a file and nothing but files, though a file needs no rows" with scenarios {
  with_server(() => {
    ann = estate_with_blocks("ann", ["north"], "Europe/Paris")
    field = multipart.Part.field("note", "fans on")
    good = logger_file(evening, [-3])
    file = multipart.Part.file("north", "logger.csv", "text/csv", good)
    for reply in [upload_form(ann, []), upload_form(ann, [field])] {
      expect reply.status() == 400 and reply.text_at("error") == "no_files"
    }

    mixed = upload_form(ann, [field, file])
    expect mixed.status() == 400 and mixed.text_at("error") == "not_a_file"
    expect night_summary(ann) == "incomplete 15 0 15 null null null"

    header_only = upload(ann, [("north", file_of([]))])
    expect header_only.status() == 200
    expect header_only.int_at("files") == 1 and header_only.int_at("readings") == 0
  })
}

// A night at 1, but for -3 from 01:00 to 06:00. Its notes are at 00:00 and at 06:00.
fn noted_night(at_midnight: Str, at_six: Str) -> Text {
  first = at(evening)
  var file = "time,temperature_c,note\n"
  for hour in 0..15 {
    note = if hour == 6 { at_midnight } else if hour == 12 { at_six } else { "" }
    file.add("{first + 1h * hour},{if 7 <= hour <= 12 { -3 } else { 1 }},{note}\n")
  }

  file
}

test "a cell with a line break refuses the file, so ditto marks can't swallow rows" with scenarios {
  with_server(() => {
    ann = sign_up("ann")
    add_block(ann, "north", "Europe/Paris")
    dittos = noted_night(`"`, `"`)
    for (file, line) in [
      (dittos, 8),
      (dittos.replace("\n", "\r\n"), 8),
      (dittos.replace(`,1,"`, `,,"`), 8),
      (noted_night("\"fans on\nby hand\"", ""), 8),
      (noted_night(`"`, `"fans on"`), 8),
      (noted_night("", "").replace("note", "\"a\nnote\""), 1),
    ] {
      reply = upload(ann, [("north", file)])
      expect reply.status() == 400 and reply.text_at("error") == "bad_file"
      expect reply.int_at("file") == 1 and reply.int_at("line") == line
      expect reply.text_at("message").contains("line break")
      expect night_summary(ann) == "incomplete 15 0 15 null null null"
    }

    quoted = upload(ann, [("north", noted_night(`"fans on, 2"" of snow"`, `""""`))])
    expect quoted.status() == 200 and quoted.int_at("readings") == 15
    expect night_summary(ann) == "measured 15 0 0 6 -3.00 2026-04-10T01:00:00+02:00"
  })
}

test "a logger that always sends one idempotency key has all its readings stored" with scenarios {
  with_server(() => {
    ann = sign_up("ann")
    add_block(ann, "west", "Europe/Paris")
    logger = ann.with_header("idempotency-key", "logger-7")
    for _ in 0..2 {
      reply = upload(logger, [("west", logger_file(evening, steady(6, 1)))])
      expect reply.status() == 200 and reply.int_at("readings") == 6
      expect reply.json_at("conflicts") == "[]"
    }

    morning = upload(logger, [("west", logger_file("2026-04-10T00:00:00+02:00", steady(9, -3)))])
    expect morning.status() == 200 and morning.int_at("readings") == 9
    expect night_summary(ann) == "measured 15 0 0 9 -3.00 2026-04-10T00:00:00+02:00"

    // Other routes still go by the key.
    manager = ann.with_header("idempotency-key", "manager-1")
    ids = [1, 2].map(
      _ => ask_for_backfill(manager, ["west"], "2026-04-10", "2026-04-10").text_at("id")
    )
    expect ids[0] == ids[1]
  })
}

test "an upload is answered as if it had no idempotency key, whatever its key is" with scenarios {
  with_server(() => {
    ann = estate_with_blocks("ann")
    put_east = ann.with_header("idempotency-key", "east-1")
    add_block(put_east, "east")
    for hour, key in ["east-1", "fresh", "", "two words", "é", "k".repeat(5_000)] {
      logger = ann.with_header("idempotency-key", key)
      for degrees in [1, 1, -99, -3] {
        file = logger_file("2026-04-01T0{hour}:00:00Z", [degrees])
        (keyed, plain) = (upload(logger, [("north", file)]), upload(ann, [("south", file)]))
        expect keyed.status() == plain.status()
        expect keyed.body == plain.body.replace("south", "north")
      }
    }

    // An upload neither uses up a key nor frees one.
    add_block(ann.with_header("idempotency-key", "fresh"), "west")
    expect put_east.put("/blocks/west", `{"zone":"UTC"}`).text_at("error") == "key_reused"
  })
}

test "a block has at most 1,440 readings a day, and a refused batch saves nothing" with scenarios {
  with_server(() => {
    ann = estate_with_blocks("ann")
    full = spaced(Moment.epoch(), 1m, 1_440)
    extra = spaced(Moment.epoch() + 30s, 1m, 1)
    for _ in 0..2 { expect upload(ann, [("north", full)]).status() == 200 }
    expect upload(ann, [("south", extra), ("north", extra)]).text_at("error") == "too_many_readings"
    expect upload(ann, [("south", full)]).status() == 200
  })
}

test "a batch covers at most 10,000 days" with scenarios {
  with_server(() => {
    files: List<(Text, Text)> = [
      ("north", spaced(Moment.epoch(), 24h, 5_000)),
      ("south", spaced(Moment.epoch(), 24h, 5_001)),
    ]
    expect upload(estate_with_blocks("ann"), files).status() == 413
  })
}

test "an estate that floods the server with batches doesn't shut out another" with scenarios {
  with_server(() => {
    (ann, bo) = (estate_with_blocks("ann"), sign_up("bo"))
    add_block(bo, "north")
    file = logger_file("2026-04-01T00:00:00Z", [1])
    set_disk_fault(:slow(100ms))
    (statuses, _) = tasks.all(
      () => tasks.map_index(140, _ => upload(ann, [("north", file)]).status()),
      () => {
        wait(1s)
        expect upload(bo.with_timeout(500ms), [("north", file)]).status() == 200
      },
    )

    expect statuses.count(it => it == 200) == 128 and statuses.count(it => it == 429) == 12
  })
}

test "an estate's stalled uploads don't shut out its own morning check" with scenarios {
  with_server(() => {
    (ann, bo) = (sign_up("ann"), sign_up("bo"))
    blocks = List<Text>.filled_by(500, i => "block-{i.zero_pad(3)}")
    for block in blocks { add_block(ann, block) }
    add_block(bo, "north")
    file = logger_file("2026-04-10T01:00:00Z", [-3])
    (replies, _) = tasks.all(
      () => tasks.map_index(500, i => upload(ann.with_slow_body(50s), [(blocks[i], file)])),
      () => {
        wait(5s)
        (manager, other) = (ann.with_timeout(1s), bo.with_timeout(1s))
        expect manager.get("/night?date=2026-04-10").status() == 200
        expect manager.get("/days?from=2026-04-10&to=2026-04-10").status() == 200
        add_block(manager, blocks[0])
        id = ask_for_backfill(manager, [blocks[0]], "2026-04-10", "2026-04-10").text_at("id")
        expect becomes_true(1s, () => manager.get("/backfills/{id}").text_at("status") == "done")
        expect upload(other, [("north", file)]).status() == 200
        expect other.get("/night?date=2026-04-10").int_at("nights.0.frost_hours") == 1
      },
    )

    // Those beyond 128 are told to retry, and store nothing.
    expect replies.count(reply => reply.status() == 200) == 128
    for i, reply in replies {
      stored = ann.get("/night?date=2026-04-10&block={blocks[i]}").json_at("nights.0.lowest_c")
      if reply.status() == 200 {
        expect stored == "-3.00"
      } else {
        expect reply.status() == 429 and reply.header("retry-after").to_int() is not none
        expect stored == "null"
      }
    }
  })
}

// The statuses of all that an estate can ask for, apart from uploading, removing and leaving.
fn other_statuses(estate: TestClient) -> List<Int> {
  asked = ask_for_backfill(estate, ["north"], "2026-04-10", "2026-04-10")
  if asked.status() != 202 { return [asked.status()] }
  dates = "from=2026-04-10&to=2026-04-10"
  paths: List<Text> = ["/blocks", "/night?date=2026-04-10", "/backfills/{asked.text_at("id")}"]
    + ["days", "days.csv", "season", "season.csv"].map(name => "/{name}?{dates}")
  paths.map(path => estate.get(path).status())
    + ["north", "readings"].map(name => estate.put("/blocks/{name}", `{"zone":"UTC"}`).status())
}

test "open uploads only use up the share that they have with removals" with scenarios {
  set_time_limit(120s)
  with_server(() => {
    ann = estate_with_blocks("ann")
    count = each(127, 128, 300)

    // They're either still arriving or waiting for their turns, and spell their path in any way.
    is_arriving = each(true, false)
    logger = ann.with_slow_body(if is_arriving { 50s } else { 0s })
    if not is_arriving { set_disk_fault(:slow(100ms)) }
    paths = ["/readings", "/%72eading%73", "/readings?logger=7"]
    file = logger_file("2026-04-10T01:00:00Z", [-3])
    (statuses, _) = tasks.all(
      () => tasks.map_index(count, i => upload(logger, [("north", file)], paths[i % 3]).status()),
      () => {
        wait(50ms)
        noon = "2026-04-10T12:00:00Z"
        (removal, others) = tasks.all(
          () => remove_readings(ann, "north", noon, noon),
          () => tasks.map_index(3, _ => other_statuses(ann.with_timeout(2s))),
        )

        expect others.all(it => it == List.filled(9, 200))
        expect removal.status() == if count < 128 { 200 } else { 429 }
      },
    )

    expect statuses.count(it => it == 200) == min(count, 128)
    expect statuses.count(it => it == 429) == count - min(count, 128)
  })
}

test "an estate's other requests are still limited to 128 at once" with scenarios {
  with_server(() => {
    ann = estate_with_blocks("ann")
    set_disk_fault(:slow(1s))
    statuses = tasks.map_index(140, _ => ann.put("/blocks/north", `{"zone":"UTC"}`).status())
    expect statuses.count(it => it == 200) == 128 and statuses.count(it => it == 429) == 12
  })
}

test "a batch has at most 1,000 files and 8 MiB" with scenarios {
  with_server(() => {
    ann = estate_with_blocks("ann")
    file: (Text, Text) = ("north", spaced(Moment.epoch(), 1m, 1))
    expect upload(ann, List.filled(1_000, file)).status() == 200
    expect upload(ann, List.filled(1_001, file)).status() == 413
    expect upload(ann, [("north", " ".repeat(8 << 20))]).status() == 413
  })
}

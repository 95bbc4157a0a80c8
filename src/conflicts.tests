import tasks
import server/scenarios { TestClient }
import ./clients { backfill, estate_with_blocks, file_of, logger_file, steady, upload, with_server }

const three_blocks: List<Text> = ["north", "west", "east"]

fn conflicts_of(estate: TestClient, files: [(Text, Text)]) -> Text {
  upload(estate, files).json_at("conflicts")
}

fn entry(block: Str, instants: Int, first: Str, last: Str) -> Text {
  json.object()
    .put("block", block)
    .put("instants", instants)
    .put("first", first)
    .put("last", last)
    .finish()
}

fn april_10(degrees: Int) -> List<(Text, Text)> {
  [("north", logger_file("2026-04-10T00:00:00+02:00", steady(24, degrees)))]
}

fn frost_on_april_10(estate: TestClient) -> Int {
  backfill(estate, ["north"], "2026-04-10", "2026-04-10")
  estate.get("/days?from=2026-04-10&to=2026-04-10").int_at("days.0.frost_hours")
}

test "overwritten readings are reported, and repeated ones aren't" with scenarios {
  with_server(() => {
    ann = estate_with_blocks("ann", three_blocks, "Europe/Paris")
    local = List.filled_by(24, hour => "2026-04-10T{hour.zero_pad(2)}:00:00+02:00,-3")
    expect conflicts_of(ann, [("north", file_of(local))]) == "[]"

    in_utc = logger_file("2026-04-09T22:00:00Z", steady(24, -3)).replace(",-3", ",-3.001")
    expect conflicts_of(ann, [("north", in_utc)]) == "[]"
    expect conflicts_of(estate_with_blocks("bo", three_blocks, "Europe/Paris"), april_10(2)) == "[]"
    expect frost_on_april_10(ann) == 24

    expect conflicts_of(ann, april_10(2))
      == `[{"block":"north","instants":24,"first":"2026-04-09T22:00:00Z","last":"2026-04-10T21:00:00Z"}]`
    expect frost_on_april_10(ann) == 0
  })
}

test "a batch's own rows can conflict, even if the last is what was stored" with scenarios {
  with_server(() => {
    ann = estate_with_blocks("ann", three_blocks, "Europe/Paris")
    files: List<(Text, Text)> = [
      ("west", logger_file("2026-05-01T06:00:00+02:00", [4, 5, 6])),
      ("west", logger_file("2026-05-01T06:00:00+02:00", [9, 5]) + "2026-05-01T08:00:00+02:00,\n"),
      ("east", file_of([1, 2, 1].map(degrees => "2026-05-01T12:00:00+02:00,{degrees}"))),
    ]

    east = entry("east", 1, "2026-05-01T10:00:00Z", "2026-05-01T10:00:00Z")
    west = entry("west", 1, "2026-05-01T04:00:00Z", "2026-05-01T04:00:00Z")
    for _ in 0..2 { expect conflicts_of(ann, files) == "[{east},{west}]" }
  })
}

test "the first and last conflicts keep their fractions of a second" with scenarios {
  with_server(() => {
    (first, last) = ("1970-01-01T00:00:00.000001Z", "2099-12-31T23:59:59.5Z")
    file = file_of(["{last},1", "{first},1", "{last},1.01", "{first},0.99"])
    expect conflicts_of(estate_with_blocks("ann", three_blocks, "Europe/Paris"), [("west", file)])
      == "[{entry("west", 2, first, last)}]"
  })
}

test "of two loggers that upload at once, the one that overwrites the other is told"
    with scenarios {
  with_server(() => {
    ann = estate_with_blocks("ann", three_blocks, "Europe/Paris")
    replies = simulate(only: [], () => tasks.map([-3, 2], it => conflicts_of(ann, april_10(it))))
    all_day = "[{entry("north", 24, "2026-04-09T22:00:00Z", "2026-04-10T21:00:00Z")}]"
    expect replies == if frost_on_april_10(ann) == 24 { [all_day, "[]"] } else { ["[]", all_day] }
  })
}

// There are few instants and temperatures, so that rows often meet.
type Step = Int where 0 <= it < 5
type Temperature = Int where -1 <= it <= 1
data Row { is_west: Bool, step: Step, degrees: Temperature? }

fn Row.block(self) -> Text {
  if @is_west { "west" } else { "east" }
}

// These fall on three UTC dates.
fn instant(step: Step) -> Timestamp { Timestamp.of(Moment.epoch() + 12h * step) }

fn Row.file(self) -> Text {
  file_of(["{instant(@step)},{@degrees.map(it => "{it}") else ""}"])
}

fn temperatures(rows: [Row], block: Str, step: Step) -> List<Int> {
  rows.filter(row => row.block() == block and row.step == step).filter_map(row => row.degrees)
}

// A slow model, in the words of README.md and NOTES.md. `earlier` has the rows of all the batches
// before this one.
fn expected_conflicts(earlier: [Row], batch: [Row]) -> Text {
  entries = ["east", "west"].filter_map(block => {
    steps = [0, 1, 2, 3, 4].filter(step => {
      given = temperatures(batch, block, step)
      Set.of(given + temperatures(earlier, block, step).last_items(1)).size >= 2
    })

    (first, last) = (instant(try steps.first()), instant(try steps.last()))
    entry(block, steps.size, "{first}", "{last}")
  })

  "[{entries.join(",")}]"
}

test "any batches get the conflicts that the model gives" (rows: List<Row>, size: u8)
    with scenarios {
  with_server(() => {
    ann = estate_with_blocks("ann", three_blocks, "Europe/Paris")
    var earlier = List<Row>()
    for batch in rows.chunks(1 + Int(size) % 12) {
      expect conflicts_of(ann, batch.map(row => (row.block(), row.file())))
        == expected_conflicts(earlier, batch)
      earlier.extend(batch)
    }
  })
}

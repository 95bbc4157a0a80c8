// Tests of every route at once. They find new routes by themselves.
import server/access_test { Customer }
import server/request_search
import server/scenarios { Reply, TestClient, anonymous, day, wait }
import server/two_worlds
import ./clients {
  add_block, ask_for_backfill, backfill, log_in, logger_file, remove_readings, sign_up, steady,
  upload, with_server,
}

const result_paths: List<Text> = ["/days", "/days.csv", "/season", "/season.csv"]

fn set_up_estate(name: Str) -> Customer {
  (owner, spare) = (sign_up(name), log_in(name))
  add_block(owner, "{name}-slope")
  file = logger_file("2026-04-01T00:00:00Z", steady(24, 12))
  expect upload(owner, [("{name}-slope", file)]).status() == 200
  noon = "2026-04-01T12:00:00Z"
  expect remove_readings(owner, "{name}-slope", noon, noon).status() == 200
  backfill(owner, ["{name}-slope"], "2026-04-01", "2026-04-02")
  for path in result_paths {
    expect owner.get("{path}?from=2026-04-01&to=2026-04-02&block={name}-slope").status() == 200
  }

  expect owner.get("/night?date=2026-04-01&block={name}-slope").status() == 200
  Customer { people: [owner], leavers: [(spare, spare.new_request("POST", "/logout", ""))] }
}

test "each route keeps estates apart" with scenarios {
  set_time_limit(5m)
  access_test.run(with_server, set_up_estate)
}

// This fails if a generated request breaks a rule in state.stet, causes a panic or gets a 500.
test "no sequence of requests breaks a rule" (seed: request_search.Seed) with scenarios {
  set_time_limit(120s)
  request_search.run(with_server, seed, set_up_estate)
}

fn read_days(client: TestClient, block: Str) {
  for path in result_paths {
    _ = client.get("{path}?from=2026-04-01&to=2026-04-01&block={block}")
  }

  _ = client.get("/night?date=2026-04-01&block={block}")
}

fn remove_noon(client: TestClient, block: Str) {
  _ = remove_readings(client, block, "2026-04-01T12:00:00Z", "2026-04-01T12:00:00Z")
}

fn upload_and_backfill(client: TestClient, block: Str, temperatures: [Int?]) -> Reply {
  // A whole day at the base comes first, so that the night adds few words to a scene.
  _ = upload(client, [(block, logger_file("2026-03-31T00:00:00Z", steady(24, 10)))])
  _ = upload(client, [(block, logger_file("2026-04-01T00:00:00Z", temperatures))])
  asked = ask_for_backfill(client, [block], "2026-04-01", "2026-04-01")
  wait(1s)
  asked
}

// Its degree days and its range are all 10.00, as the base is, so it adds few words to a scene.
fn mild_day() -> List<Int?> { steady(24, 20) }

// These two run in two worlds, and Ann has her secret in only one. They fail if Bo or a guest is
// sent anything different. They try the scene's words in every combination of a query's inputs, so
// one scene with both secrets, or both outsiders, would be too large.
test "nobody else can tell that Ann has a block" with scenarios {
  set_time_limit(5m)
  is_guest = each(false, true)
  two_worlds.run(with_server, worlds => {
    (ann, bo) = (sign_up("ann"), sign_up("bo"))
    outsider = if is_guest { anonymous() } else { copy bo }
    _ = worlds.secretly(
      owner: ann,
      outsiders: [outsider],
      () => ann.put("/blocks/hidden", `{"zone":"UTC"}`),
    )

    _ = upload_and_backfill(outsider, "hidden", mild_day())
    read_days(outsider, "hidden")
    remove_noon(outsider, "hidden")
    if is_guest { return }

    // The name is still free for Bo, and then his requests work.
    add_block(bo, "hidden")
    expect upload_and_backfill(bo, "hidden", mild_day()).status() == 202
    read_days(bo, "hidden")
    remove_noon(bo, "hidden")
  })
}

test "nobody else can tell that Ann has readings, results or backfills" with scenarios {
  set_time_limit(5m)
  is_guest = each(false, true)
  two_worlds.run(with_server, worlds => {
    (ann, bo) = (sign_up("ann"), sign_up("bo"))
    outsider = if is_guest { anonymous() } else { copy bo }

    // Their blocks have one name, so that each of Bo's requests has something of Ann's to find.
    for estate in [ann, bo] { add_block(estate, "north") }
    asked = worlds.secretly(owner: ann, outsiders: [outsider], () => {
      reply = upload_and_backfill(ann, "north", steady(24, -3))
      expect ann.get("/days?from=2026-04-01&to=2026-04-01").int_at("days.0.frost_hours") == 24
      reply
    })

    _ = outsider.get("/backfills/{asked.text_at("id")}")
    read_days(outsider, "north")
    _ = upload_and_backfill(outsider, "north", mild_day())
    read_days(outsider, "north")
    remove_noon(outsider, "north")
  })
}

test "an old session needs the password to delete the account" with scenarios {
  with_server(() => {
    ann = sign_up("ann")
    wait(day)
    expect ann.delete("/me").status() == 403
    expect ann.call("DELETE", "/me", `{"password":"ann password"}`).status() == 204
  })
}

test "an estate's loggers don't log its manager out" with scenarios {
  with_server(() => {
    manager = sign_up("ann")
    for _ in 0..30 { _ = log_in("ann") }
    expect manager.get("/blocks").status() == 200
  })
}

// Tests of every route at once. They find new routes by themselves.
import server/access_test { Customer }
import server/request_search
import server/scenarios { anonymous, day, wait }
import server/two_worlds
import ./clients {
  add_block, ask_for_backfill, backfill, log_in, logger_file, sign_up, steady, upload, with_server,
}

fn set_up_estate(name: Str) -> Customer {
  (owner, spare) = (sign_up(name), log_in(name))
  add_block(owner, "{name}-slope")
  file = logger_file("2026-04-01T00:00:00Z", steady(24, 12))
  expect upload(owner, [("{name}-slope", file)]).status() == 200
  backfill(owner, ["{name}-slope"], "2026-04-01", "2026-04-02")
  for path in ["/days", "/days.csv"] {
    expect owner.get("{path}?from=2026-04-01&to=2026-04-02&block={name}-slope").status() == 200
  }

  Customer { people: [owner], leavers: [(spare, spare.new_request("POST", "/logout", ""))] }
}

test "each route keeps estates apart" with scenarios {
  set_time_limit(5m)
  access_test.run(with_server, set_up_estate)
}

// This fails if a generated request breaks a rule in state.stet, causes a panic or gets a 500.
test "no sequence of requests breaks a rule" (seed: request_search.Seed) with scenarios {
  set_time_limit(120s)
  request_search.run(with_server, seed, set_up_estate)
}

// This runs in two worlds, and Ann adds her block in only one. It fails if Bo or a guest is sent
// anything different. It tries each of the scene's words in each input of a query, so it needs a
// small scene.
test "nobody else can tell that Ann has a block" with scenarios {
  set_time_limit(5m)
  two_worlds.run(with_server, worlds => {
    (ann, bo) = (sign_up("ann"), sign_up("bo"))
    _ = worlds.secretly(
      owner: ann,
      outsiders: [bo, anonymous()],
      () => ann.put("/blocks/hidden", `{"zone":"UTC"}`),
    )

    for outsider in [bo, anonymous()] {
      _ = upload(outsider, [("hidden", logger_file("2026-04-01T00:00:00Z", [12]))])
      _ = ask_for_backfill(outsider, ["hidden"], "2026-04-01", "2026-04-01")
      for path in ["/days", "/days.csv"] {
        _ = outsider.get("{path}?from=2026-04-01&to=2026-04-01&block=hidden")
      }
    }
  })
}

test "an old session needs the password to delete the account" with scenarios {
  with_server(() => {
    ann = sign_up("ann")
    wait(day)
    expect ann.delete("/me").status() == 403
    expect ann.call("DELETE", "/me", `{"password":"ann password"}`).status() == 204
  })
}

test "an estate's loggers don't log its manager out" with scenarios {
  with_server(() => {
    manager = sign_up("ann")
    for _ in 0..30 { _ = log_in("ann") }
    expect manager.get("/blocks").status() == 200
  })
}

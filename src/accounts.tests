import tasks
import server/scenarios { Reply, TestClient, anonymous, wait }
import ./clients { add_block, logger_file, sign_up, upload }
import ./main

const readme: Str = embed "../README.md"

// The variables that README.md sets for a server behind a proxy, in its last command to start one.
fn proxy_settings() -> List<Str> {
  command = readme.lines()
      .last_where(line => line.starts_with("    ") and line.ends_with(" tmp/main"))
    else panic("README.md says how to start the server")
  command.words().filter(word => word.has('='))
}

fn forwarded_for(addresses: Str) -> TestClient {
  anonymous().with_header("x-forwarded-for", addresses)
}

fn log_in_with(client: TestClient, password: Str) -> Reply {
  client.post("/login", "name=clos-ann&password={password}", :form)
}

// Two connections send wrong passwords for 20 seconds, while the manager sends the right one every
// three. Returns the manager's statuses.
fn logins_during_guesses(
  stranger: concurrent fn(Int) -> TestClient,
  manager: TestClient,
) -> List<Int> {
  _ = sign_up("clos-ann")
  end = Clock.monotonic() + 20s
  (_, statuses) = tasks.all(
    () => tasks.each_index(2, connection => {
      var guess = connection
      while Clock.monotonic() < end {
        expect log_in_with(stranger(guess), "guess-{guess}").status() is 401 | 429
        guess += 2
      }
    }),
    () => tasks.map_index(6, i => {
      wait(3s * (i + 1))
      log_in_with(manager, "clos-ann+password").status()
    }),
  )

  statuses
}

test "behind a proxy as README.md says, a stranger's guesses don't shut out a manager"
    with scenarios {
  scenarios.run(main.main, settings: proxy_settings(), () => {
    statuses = logins_during_guesses(_ => forwarded_for("192.0.2.1"), forwarded_for("192.0.2.2"))
    expect statuses == List.filled(6, 200)
  })
}

// How many of twelve wrong passwords are checked without a wait. One address gets five.
fn quick_guesses(stranger: fn(Int) -> TestClient) -> Int {
  _ = sign_up("clos-ann")
  replies = List.filled_by(12, i => log_in_with(stranger(i).with_timeout(20ms), "guess-{i}"))
  replies.count(reply => reply.end is :status(401))
}

test "a caller's address is the one that a proxy gives, and never one that it claims"
    with scenarios {
  // A proxy adds its caller's address after any that the caller sent.
  (has_proxy, header, expected) = each(
    (true, "192.0.N.1", 12),
    (true, "192.0.2.2, 192.0.N.1", 12),
    (true, "192.0.N.1, 192.0.2.1", 5),
    (false, "192.0.N.1", 5),
  )

  scenarios.run(main.main, settings: if has_proxy { proxy_settings() } else { [] }, () => {
    expect quick_guesses(i => forwarded_for(header.replace("N", "{i}"))) == expected
  })
}

test "behind a proxy as README.md says, an estate can use the site's public name" with scenarios {
  scenarios.run(main.main, settings: proxy_settings(), () => {
    ann = sign_up("ann").with_host("vines.example.com").with_header("x-forwarded-for", "192.0.2.2")
    add_block(ann, "north")
    expect upload(ann, [("north", logger_file("2026-04-10T01:00:00Z", [-3]))]).status() == 200
    expect ann.get("/night?date=2026-04-10").int_at("nights.0.frost_hours") == 1
  })
}

import tasks
import server/scenarios { TestClient, count_writes_containing, kill, set_disk_fault, start, wait }
import ./clients {
  add_block, ask_for_backfill, estate_with_blocks, sign_up, wait_until_done, with_server,
}

fn days_done(estate: TestClient, id: Str) -> Int {
  estate.get("/backfills/{id}").int_at("days_done")
}

test "a backfill is accepted at once, and finishes in the background" with scenarios {
  with_server(() => {
    ann = estate_with_blocks("ann")
    reply = ask_for_backfill(ann, ["south", "north", "south"], "2026-04-01", "2026-10-31")
    expect reply.status() == 202 and reply.text_at("status") == "running"
    expect reply.json_at("blocks") == `["north","south"]` and reply.int_at("days_total") == 428

    wait_until_done(ann, reply.text_at("id"))
    expect days_done(ann, reply.text_at("id")) == 428
  })
}

test "a backfill with bad blocks or dates is refused" with scenarios {
  with_server(() => {
    ann = estate_with_blocks("ann")
    expect ask_for_backfill(ann, ["north", "east"], "2026-04-01", "2026-04-01").text_at("error")
      == "unknown_block"
    expect ask_for_backfill(ann, [], "2026-04-01", "2026-04-01").text_at("field") == "blocks"
    expect ask_for_backfill(ann, ["north"], "2026-04-02", "2026-04-01").text_at("field") == "to"
    expect ask_for_backfill(ann, ["north"], "2026-04-01", "9999-12-31").text_at("field") == "to"
    expect ann.get("/backfills/nothing").status() == 404
  })
}

// The server's work takes no time in these tests, so a slow disk is what makes a backfill last.
test "other estates' ten years don't hold up a morning check" with scenarios {
  with_server(() => {
    busy = ["ann", "cy", "di"].map(name => estate_with_blocks(name))
    bo = estate_with_blocks("bo")
    set_disk_fault(:slow(100ms))
    ids = tasks.map_index(30, i => {
      ask_for_backfill(busy[i % 3], ["north", "south"], "2017-01-01", "2026-12-31").text_at("id")
    })

    check = ask_for_backfill(bo, ["north", "south"], "2027-02-28", "2027-03-01").text_at("id")
    wait(500ms)
    expect days_done(bo, check) == 4
    for i, id in ids { expect days_done(busy[i % 3], id) <= 500 }
  })
}

test "an estate's own ten years don't hold up its morning check" with scenarios {
  with_server(() => {
    ann = estate_with_blocks("ann")
    set_disk_fault(:slow(100ms))
    ids = tasks.map_index(
      4,
      _ => ask_for_backfill(ann, ["north"], "2017-01-01", "2026-12-31").text_at("id"),
    )
    check = ask_for_backfill(ann, ["south"], "2027-02-28", "2027-03-01").text_at("id")
    wait(1s)
    expect days_done(ann, check) == 2
    for id in ids { expect days_done(ann, id) <= 1_000 }
  })
}

test "a backfill goes on from where it was after a crash" with scenarios {
  with_server(() => {
    ann = estate_with_blocks("ann")
    set_disk_fault(:slow(100ms))
    id = ask_for_backfill(ann, ["north"], "2024-01-01", "2026-12-31").text_at("id")
    wait(500ms)
    before = days_done(ann, id)
    expect 0 < before < 1_096

    kill()
    start([])
    expect days_done(ann, id) >= before
    wait_until_done(ann, id)
  })
}

test "an estate has at most 100 unfinished backfills" with scenarios {
  with_server(() => {
    (ann, bo) = (estate_with_blocks("ann"), estate_with_blocks("bo"))
    set_disk_fault(:slow(100ms))
    statuses = tasks.map_index(
      101,
      _ => ask_for_backfill(ann, ["north"], "2017-01-01", "2026-12-31").status(),
    )
    expect statuses.count(it => it == 202) == 100 and statuses.has(429)

    // Ann's don't count against anyone else.
    expect ask_for_backfill(bo, ["north"], "2017-01-01", "2026-12-31").status() == 202
  })
}

test "a backfill's id doesn't show how many others were asked for at that moment" with scenarios {
  with_server(() => {
    ann = estate_with_blocks("ann")
    ids = tasks.map_index(
      8,
      _ => ask_for_backfill(ann, ["north"], "2026-04-01", "2026-04-01").text_at("id"),
    )

    // Ids made of a time and a counter would begin alike.
    expect Set.of(ids.map(id => copy id.first_bytes(10))).size == 8
  })
}

test "a backfill stops when its estate leaves" with scenarios {
  with_server(() => {
    ann = sign_up("ann")
    add_block(ann, "north", "Europe/Paris")
    set_disk_fault(:slow(100ms))
    expect ask_for_backfill(ann, ["north"], "1970-01-01", "2026-12-31").status() == 202

    // Each stored result names its zone.
    at_first = count_writes_containing("Europe/Paris")
    wait(500ms)
    expect count_writes_containing("Europe/Paris") > at_first

    expect ann.delete("/me").status() == 204
    wait(1s)
    after_leaving = count_writes_containing("Europe/Paris")
    wait(10s)
    expect count_writes_containing("Europe/Paris") == after_leaving
  })
}

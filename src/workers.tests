// Working out a slice takes no time in a simulation, so estates would never compete for workers.
// These tests run the real routes, jobs and queue with workers that take ten seconds a slice.
import server/members
import server/saved_state_disk
import server/scenarios { TestClient, wait }
import ./accounts
import ./backfills
import ./blocks
import ./clients { add_block, ask_for_backfill, sign_up }

const slice_time = 10s

// Which estates' slices the workers have now. An estate is there once for each worker that it has.
port Shifts {
  begin(estate: Str)
  end(estate: Str)
}

shared type Roster { busy: List<Text> = [] }

Roster is Shifts {
  fn begin(edit self, estate: Str) { @busy.push(estate) }
  fn end(edit self, estate: Str) { @busy.remove(@busy.find(estate) else panic("it has begun")) }
}

with scenarios, Shifts = Roster {}

// Each estate's block has the estate's name, which is easier to read than its id.
fn work_slowly(operator: Operator, next: NextSlice) -> Slice {
  viewer = access.worker_for(operator, next.estate)
  estate = access.backfill(database.state(), viewer, next.backfill).blocks[0]
  Shifts.begin(estate)
  _ = tasks.sleep(slice_time)
  Shifts.end(estate)
  work_out(operator, next)
}

fn add_routes(edit router: http.Router<Text>) {
  accounts.add_routes(edit router)
  blocks.add_routes(edit router)
  backfills.add_routes(edit router)
  database.background(edit router, operator => run_workers(next => work_slowly(operator, next)))
  database.background(edit router, operator => run_jobs(operator))
}

fn serve() {
  with saved_state.Store = saved_state_disk.open(database), Workers = new_queue() {
    http.serve(
      "127.0.0.1",
      scenarios.port,
      http.Config {},
      request => members.identify_caller(request, database.members()),
      http.coded_errors,
      add_routes,
      store: database.upkeep(),
    )
  }
}

fn slow_server() -> u8 {
  serve() catch _ { return 1 }
  0
}

fn estate(name: Str) -> TestClient {
  client = sign_up(name)
  add_block(client, name)
  client
}

fn ask_for_decades(client: TestClient, name: Str, count: Int) {
  for _ in 0..count {
    expect ask_for_backfill(client, [name], "2017-01-01", "2026-12-31").status() == 202
  }
}

fn ask_for_morning(client: TestClient, name: Str) -> Text {
  ask_for_backfill(client, [name], "2027-03-01", "2027-03-01").text_at("id")
}

fn is_done(client: TestClient, id: Str) -> Bool {
  client.get("/backfills/{id}").text_at("status") == "done"
}

test "an estate has two workers however many backfills it has open, so a check starts at once" {
  scenarios.run(slow_server, () => {
    (ann, bo) = (estate("ann"), estate("bo"))
    ask_for_decades(ann, "ann", each(2, 100))
    for _ in 0..3 {
      wait(slice_time / 2)
      expect Shifts.busy == ["ann", "ann"]
      wait(slice_time / 2)
    }

    wait(1s)
    check = ask_for_morning(bo, "bo")
    wait(1s)
    expect Shifts.busy == ["ann", "ann", "bo"]
    wait(slice_time)
    expect is_done(bo, check)
  })
}

test "a free worker goes to an estate that has none, ahead of another's second" {
  scenarios.run(slow_server, () => {
    (ann, bo, cy, di) = (estate("ann"), estate("bo"), estate("cy"), estate("di"))

    // The workers will come free two seconds apart.
    for (client, name) in [(ann, "ann"), (cy, "cy"), (ann, "ann"), (cy, "cy")] {
      ask_for_decades(client, name, 1)
      wait(2s)
    }

    ask_for_decades(di, "di", 10)
    _ = ask_for_morning(bo, "bo")
    wait(1s)
    expect Shifts.busy == ["ann", "cy", "ann", "cy"]
    wait(4s)
    expect Shifts.busy == ["ann", "cy", "di", "bo"]
  })
}

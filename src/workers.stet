// Runs backfills in the background, on workers that all estates share.
//
// Each unfinished backfill has one saved job, which stands for its next slice and outlasts a
// restart. The job waits for a worker, and a free worker goes to the estate that has fewest
// running. A backfill goes to the back of the line after each slice, so nobody waits for the whole
// of it.
import error
import runtime
import sha256
import tasks
import server/http
import server/jobs { Queue }
import server/saved_state { Operator, Tx }
import server/store
import server/work_queue
import ./access
import ./slices { Slice }
import ./state { NextSlice, SliceJobs, State, database }

const worker_count = 4

// Fewer than there are workers, so that one estate never has them all.
const workers_per_estate = 2

const max_waiting = 512

pub locked port Workers = work_queue.Queue<NextSlice, Slice>

pub fn new_queue() -> work_queue.Queue<NextSlice, Slice> { work_queue.new(max_waiting, reserve: 0) }

pub fn start(edit router: http.Router<Text>) {
  database.background(edit router, operator => run_workers(next => work_out(operator, next)))
  database.background(edit router, operator => run_jobs(operator))
}

fn run_workers(work: concurrent fn(NextSlice) -> Slice fails error.Error) {
  tasks.each_index(worker_count, _ => work_queue.worker(Workers, work))
}

// Hands each saved job to a worker, and saves the slice that comes back.
fn run_jobs(operator: Operator) {
  options = jobs.Options {
    give_up: :not_ever,
    max_concurrent: max_waiting,
    max_concurrent_per_owner: workers_per_estate,
  }

  SliceJobs {}.run(
    database,
    :exact,
    wait_for_worker,
    (state, tx, next, slice) => save(edit state, edit tx, operator, next, slice),
    options,
  )
}

fn wait_for_worker(job: jobs.Job<NextSlice>) -> Slice {
  runtime.set_tenant(tenant_number(job.value.estate))
  work_queue.call(Workers, job.value)
}

// The queue tells tenants apart by a number, and 0 means no tenant.
fn tenant_number(estate: Str) -> Int {
  Int(sha256.sha256(estate).be32(0) else panic("a hash has 32 bytes")) + 1
}

fn work_out(operator: Operator, next: NextSlice) -> Slice {
  store.read_state(database.state(), state => {
    slices.next(state, access.worker_for(operator, next.estate), next.backfill)
  })
}

fn save(edit state: State, edit tx: Tx, operator: Operator, next: NextSlice, slice: Slice) {
  tx.act_for(operator, next.estate)
  backfill = slices.save(edit state, access.writer_for(tx), next.backfill, slice)
  if not backfill.is_done() { SliceJobs {}.add(edit tx, next.estate, next) }
}

// The routes that ask for a backfill, and show how far it has got.
import codec
import error
import json { Json }
import server/http { Accepted, Reply, Request, Response, SignedIn }
import server/jobs { Queue }
import server/private_rows { Private }
import server/verbs { Verbs }
import ./access { Viewer }
import ./inputs
import ./state { Backfill, NextSlice, SliceJobs, State, database }
import ./weather { Date }

const max_unfinished = 100

pub fn add_routes(edit router: http.Router<Text>) {
  router.write("POST /backfills", create)
  router.read("GET /backfills/:id", show)
}

type Progress = running | done

data BackfillReply is Json {
  id: Text,
  status: Progress,
  blocks: List<Text>,
  from: Date,
  to: Date,
  days_done: Int,
  days_total: Int,
}

fn BackfillReply.new(id: Str, backfill: Backfill) -> BackfillReply {
  BackfillReply {
    id,
    status: if backfill.is_done() { :done } else { :running },
    blocks: backfill.blocks,
    from: backfill.dates.from,
    to: backfill.dates.to,
    days_done: backfill.days_done,
    days_total: backfill.day_count(),
  }
}

type BlockNames = List<Text> where not it.is_empty(), "must name at least one block"

data Wanted is Json { blocks: BlockNames, from: Date, to: Date }

fn create(caller: SignedIn<Text>, request: Request, wanted: Wanted) -> Response {
  dates = inputs.date_range(wanted.from, wanted.to)

  // `tx.new_id()` has a counter in it, which would show how busy other estates are.
  id = codec.hex(Random.bytes(16))
  database.write(request, caller, (state, tx) => {
    estate = tx.user_id
    backfill = Backfill {
      blocks: inputs.blocks(state, access.writer_for(tx), wanted.blocks),
      dates,
    }

    if SliceJobs {}.count_for(tx, estate) >= max_unfinished {
      fail error.new(
        429,
        "An estate can have at most 100 unfinished backfills.",
        code: "too_many_backfills",
      )
    }

    state.backfills.insert((estate, id), Private(estate, backfill))
    SliceJobs {}.add(edit tx, estate, NextSlice { estate, backfill: id })
    Accepted(BackfillReply(id, backfill)).respond()
  })
}

fn show(caller: SignedIn<Text>, request: Request, id: Str) -> BackfillReply {
  database.read(request, state => progress(state, access.viewer_for(caller), id))
}

fn progress(state: State, viewer: Viewer, id: Str) -> BackfillReply {
  BackfillReply(id, access.backfill(state, viewer, id))
}

type Outcome = replied(BackfillReply) | refused(error.Error)

fn outcome_of(state: State, viewer: Viewer, id: Str) -> Outcome {
  :replied(progress(state, viewer, id) catch refusal { return :refused(refusal) })
}

// Adding, changing or removing another estate's backfill changes no reply about any backfill, and
// no refusal either. Nothing calls this, since it's here to be proved.
pub fn other_backfills_are_hidden(
  edit state: State,
  viewer: Viewer,
  asked_id: Str,
  key: (Text, Text),
  row: Private<Backfill>?,
) -> ProofOnly<Bool> fails nothing {
  claim result

  if key.0 == viewer.estate() { return proof_only(true) }
  before = outcome_of(state, viewer, asked_id)
  if row is some(other) { state.backfills.put(key, other) } else { state.backfills.remove(key) }
  after = outcome_of(state, viewer, asked_id)
  proof_only(identical(before, after))
}

// The route that receives a batch of logger files.
import cores
import error
import json { Json }
import multipart
import server/http { Request, Response, SignedIn }
import server/rules
import server/verbs { Verbs }
import ./access
import ./conflicts { BlockConflicts }
import ./logger_files
import ./readings { Batch }
import ./state { database }
import ./turns

// A batch is saved in one change, which other writers wait for. This is 27 years of one block.
const max_block_days = 10_000

pub fn add_routes(edit router: http.Router<Text>) {
  // `turns.tenant_for` knows an upload by this path, so change the two together.
  router.with(http.Options { max_body: 8 << 20, time_limit: 2m }, group => {
    group.write("POST /readings", add_batch)
  })
}

data Received is Json {
  files: Int,
  readings: Int,
  blank_rows: Int,
  conflicts: List<BlockConflicts> = [],
}

// `file` counts from 1, since the files in a batch may share a name.
data Refused is Json { error: Text, message: Text, file: Int, file_name: Text, line: Int? }

fn add_batch(caller: SignedIn<Text>, request: Request, form: multipart.Form) -> Response {
  error.check(not form.files.is_empty(), "The form has no files.", code: "no_files")
  error.check(
    form.fields.all.is_empty(),
    "Each part of the form must be a file.",
    code: "not_a_file",
  )
  turns.in_turn(() => receive(caller, request, form))
}

// Either every file is saved, or none is.
fn receive(caller: SignedIn<Text>, request: Request, form: multipart.Form) -> Response {
  // A block is only removed with its estate, so these will still be there for the change.
  blocks = database.state().blocks.all().under(caller.id).keys().map(((_, name)) => name)
  computed = cores.compute(() => read_batch(form.files, blocks)) catch refused {
    return http.json(400, json.encode(refused))
  }

  (batch, received) = computed else fail error.unavailable("too much work is waiting")
  if batch.size > max_block_days {
    fail error.new(
      413,
      "A batch can cover at most 10,000 days, over all its blocks.",
      code: "too_many_days",
    )
  }

  // Sending a file twice is harmless, and a logger may use one key for all of its files.
  database.write(request, rules.caller(caller).ignore_idempotency_key(), (state, tx) => {
    found = readings.save(edit state, access.writer_for(tx), batch)
    http.json_of(200, Received { ..received, conflicts: conflicts.summarize(found) })
  })
}

// Each file's field is named after its block.
fn read_batch(files: [multipart.UploadedFile], blocks: [Text]) -> (Batch, Received) {
  var batch = Batch(), received = Received { files: files.size, readings: 0, blank_rows: 0 }
  for index, upload in files {
    (file, file_name) = (index + 1, upload.header.client_file_name)
    if not blocks.has(upload.header.field_name) {
      message = "the field's name must be one of your blocks"
      fail Refused { error: "unknown_block", message, file, file_name, line: none }
    }

    parsed = logger_files.read(upload.content) catch bad {
      fail Refused { error: "bad_file", message: bad.reason, file, file_name, line: bad.line }
    }

    received.readings += parsed.readings.size
    received.blank_rows += parsed.blank_rows
    readings.add_to_batch(edit batch, upload.header.field_name, parsed.readings)
  }

  (batch, received)
}

// The route that removes wrong readings.
import error
import json { Json }
import server/http { Request, Response, SignedIn }
import server/verbs { Verbs }
import ./access
import ./inputs
import ./readings
import ./state { database }
import ./turns

// A removal is made in one change, which other writers wait for.
const max_period = 24h * 366

pub fn add_routes(edit router: http.Router<Text>) {
  // `turns.tenant_for` knows a removal by this path, so change the two together.
  router.with(http.Options { time_limit: 2m }, group => group.write("DELETE /readings", remove))
}

data Unwanted is Json { block: Text, from: Text, to: Text }

data Removed is Json { removed: Int }

fn remove(caller: SignedIn<Text>, request: Request, unwanted: Unwanted) -> Response {
  period = inputs.period(unwanted.from, unwanted.to)
  if period.to - period.from > max_period {
    fail error.with_field(error.bad_request("can be at most 366 days after from"), "to")
  }

  turns.in_turn(() => database.write(request, caller, (state, tx) => {
    removed = readings.remove(edit state, access.writer_for(tx), unwanted.block, period)
    http.json_of(200, Removed { removed })
  }))
}

// Has uploads and removals take turns, since each can keep the store's other writers waiting.
import error
import server/http { Request, Response }
import server/slots

// Names the tenant that an estate's request counts against. Its uploads and removals are one, so
// that they share a turn. The rest are another, so that slow loggers can't shut out a manager. This
// goes by the path of the routes in uploads.stet and removals.stet, decoded as the router does.
pub fn tenant_for(estate: Str, request: Request) -> Text {
  if request.path.percent_decode() == "/readings" { "{estate}/readings" } else { estate }
}

// An estate's go one at a time, so that its history doesn't queue up ahead of other writers. The
// route needs a time limit that allows for a minute's wait.
pub fn in_turn<E>(work: fn() -> Response fails E) -> Response {
  slots.run_when_free("readings", () => 4, 1m, max_per_tenant: 1, work)
    else fail error.unavailable("too many uploads and removals are waiting")
}

// Checks the blocks, dates and times that a request asks about.
import error
import server/http
import ./access { Viewer }
import ./state { State }
import ./weather { Date, DateRange, Instant, Period }

pub fn date_range(from: Date, to: Date) -> DateRange {
  if to < from { fail runs_backward() }
  DateRange { from, to }
}

pub fn period(from_text: Str, to_text: Str) -> Period {
  (from, to) = (instant("from", from_text), instant("to", to_text))
  if to < from { fail runs_backward() }
  Period { from, to }
}

fn instant(field: Str, text: Str) -> Instant {
  error.check_field(field, weather.parse_instant(text), weather.instant_rule)
}

fn runs_backward() -> error.Error {
  error.with_field(error.bad_request("can't be before from"), "to")
}

// Returns the names in order, each once, or fails unless they're all the viewer's blocks.
pub fn blocks(state: State, viewer: Viewer, names: [Text]) -> List<Text> {
  // Whether another estate has such a block makes no difference.
  claim succeeds == names.all(name => state.blocks.row((viewer.estate(), name)) is not none)
  claim if succeeds {
    every name: Text { result.has(name) == names.has(name) }
  }

  for index, name in names {
    if not state.blocks.has((viewer.estate(), name)) {
      fail error.bad_request(
        "block {index + 1} of the list isn't one of yours",
        code: "unknown_block",
      )
    }
  }

  Set.of(names).keys().sorted()
}

// The blocks that were named, or else all of the estate's, in order of name.
pub fn blocks_or_all(state: State, viewer: Viewer, names: [Text]) -> List<Text> {
  if not names.is_empty() { return blocks(state, viewer, names) }
  state.blocks.all().under(viewer.estate()).keys().map(((_, name)) => name)
}

// The query string of a request for results or for a season.
pub data RangeQuery is http.Query { from: Date, to: Date, block: List<Text> = [] }

// Returns the blocks and the dates that were asked for. Bad dates are refused before bad blocks.
pub fn RangeQuery.checked(self, state: State, viewer: Viewer) -> (List<Text>, DateRange) {
  dates = date_range(@from, @to)
  (blocks_or_all(state, viewer, @block), dates)
}

// Sample values for the tests that call the code directly, with no server.
import time
import server/private_rows { Private }
import server/saved_state
import ./access { Viewer }
import ./state { Block, Settings, State }
import ./weather { Celsius, Reading, Thresholds }

pub const usual = Thresholds { base: 10, cap: 30, frost: 0 }

pub fn at(timestamp: Str) -> Moment { time.parse(timestamp) else panic("that's a timestamp") }

// Counts from 1970-01-01, which is 0.
pub fn nth_date(number: Int) -> time.Date { time.date(Moment.epoch() + 24h * number) }

pub fn reading(timestamp: Str, temperature: Celsius) -> Reading {
  Reading { at: at(timestamp), temperature }
}

pub fn hourly(first: Str, count: Int, temperature: Celsius) -> List<Reading> {
  List.filled_by(count, hour => Reading { at: at(first) + 1h * hour, temperature })
}

pub fn viewer(estate: Str) -> Viewer {
  access.writer_for(saved_state.fake_tx(estate, Moment.epoch()))
}

// Stores a block that has the usual thresholds.
pub fn put_block(edit state: State, estate: Str, name: Str, zone: Str = "UTC", revision: Int = 0) {
  settings = Settings { zone, thresholds: usual }
  state.blocks.put((estate, name), Private(estate, Block { settings, revision }))
}

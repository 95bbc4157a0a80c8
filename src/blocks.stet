// The routes that set up an estate's blocks.
import error
import json { Json }
import tzdata
import server/http { Request, Response, SignedIn }
import server/private_rows { Private }
import server/verbs { Verbs }
import ./access
import ./state { Block, Name, Settings, Targets, database }
import ./weather { Celsius, Thresholds }

pub fn add_routes(edit router: http.Router<Text>) {
  router.read("GET /blocks", list)
  router.write("PUT /blocks/:block", save)
}

data BlockReply is Json {
  block: Text,
  zone: Text,
  base_c: Celsius,
  cap_c: Celsius,
  frost_c: Celsius,
  targets: Targets,
}

fn BlockReply.new(name: Str, block: Block) -> BlockReply {
  Thresholds { base, cap, frost } = block.settings.thresholds
  BlockReply {
    block: name,
    zone: block.settings.zone,
    base_c: base,
    cap_c: cap,
    frost_c: frost,
    targets: block.targets,
  }
}

data BlocksReply is Json { blocks: List<BlockReply> }

fn list(caller: SignedIn<Text>, request: Request) -> BlocksReply {
  database.read(request, state => {
    viewer = access.viewer_for(caller)
    rows = state.blocks.all().under(viewer.estate()).to_list()
    BlocksReply { blocks: rows.map((((_, name), row)) => BlockReply(name, viewer.open(row))) }
  })
}

data WantedSettings is Json {
  zone: Text,
  base_c: Celsius = 10,
  cap_c: Celsius = 30,
  frost_c: Celsius = 0,
  targets: Targets = [],
}

fn WantedSettings.checked(self) -> Settings {
  _ = error.check_field("zone", tzdata.load(@zone), "must be a time zone, such as Europe/Paris")
  if @cap_c <= @base_c {
    fail error.with_field(error.bad_request("must be above base_c"), "cap_c")
  }

  if Set.of(@targets.map(target => target.name)).size < @targets.size {
    fail error.with_field(error.bad_request("must have distinct names"), "targets")
  }

  Settings { zone: @zone, thresholds: Thresholds { base: @base_c, cap: @cap_c, frost: @frost_c } }
}

// Adds a block, or replaces its settings and targets.
fn save(caller: SignedIn<Text>, request: Request, block: Str, wanted: WantedSettings) -> Response {
  name = error.check_field("block", Name.of(block), "must be 1 to 64 of a-z, 0-9, - and _")
  settings = wanted.checked()
  database.write(request, caller, (state, tx) => {
    key = (tx.user_id, name)
    saved = if state.blocks.get(key) is some(row) {
      Block { ..access.writer_for(tx).open(row).revised(), settings, targets: wanted.targets }
    } else {
      Block { settings, revision: 0, targets: wanted.targets }
    }

    state.blocks.put(key, Private(tx.user_id, saved))
    http.json_of(200, BlockReply(name, saved))
  })
}

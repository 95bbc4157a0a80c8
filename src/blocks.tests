import server/scenarios { kill, start }
import ./clients { add_block, fields, logger_file, remove_readings, sign_up, upload, with_server }

test "a block has the usual thresholds until they're replaced, and survives a crash"
    with scenarios {
  with_server(() => {
    ann = sign_up("ann")
    add_block(ann, "north", "Europe/Paris")
    expect ann.get("/blocks").json_at("blocks")
      == `[{"block":"north","zone":"Europe/Paris","base_c":10.00,"cap_c":30.00,"frost_c":0.00,`
        + `"targets":[]}]`

    expect ann.put("/blocks/north", `{"zone":"UTC","cap_c":35,"frost_c":-2.2}`).status() == 200
    kill()
    start([])
    expect ann.get("/blocks").json_at("blocks")
      == `[{"block":"north","zone":"UTC","base_c":10.00,"cap_c":35.00,"frost_c":-2.20,"targets":[]}]`
  })
}

test "a block with a bad name or bad settings is refused" with scenarios {
  with_server(() => {
    ann = sign_up("ann")
    for (name, body, field) in [
      ("North", `{"zone":"UTC"}`, "block"),
      ("north", `{"zone":"Europe/Bordeaux"}`, "zone"),
      ("north", `{"zone":"UTC","base_c":30}`, "cap_c"),
      ("north", `{"zone":"UTC","cap_c":86}`, "cap_c"),
    ] {
      reply = ann.put("/blocks/{name}", body)
      expect reply.status() == 400 and reply.text_at("field") == field
    }

    expect ann.get("/blocks").int_at("blocks.size") == 0
  })
}

fn target(name: Str, degree_days: Str) -> Text {
  "\{\"name\":\"{name}\",\"degree_days\":{degree_days}\}"
}

fn list_of(targets: [Text]) -> Text { "[{targets.join(",")}]" }

fn numbered_targets(count: Size) -> Text {
  list_of(List.filled_by(count, i => target("stage-{i}", "{100 - i}.00")))
}

fn with_targets(zone: Str, targets: Str) -> Text { "\{\"zone\":\"{zone}\",\"targets\":{targets}\}" }

test "a block keeps its targets in the order given, until it's put again" with scenarios {
  with_server(() => {
    ann = sign_up("ann")
    targets = each(
      list_of([target("harvest", "99999.99"), target("a".repeat(64), "0.01"), target("b", "0.01")]),
      numbered_targets(10),
    )

    expect ann.put("/blocks/north", with_targets("UTC", targets)).json_at("targets") == targets

    // Each of these saves the block again, with a new revision.
    noon = "2026-04-01T12:00:00Z"
    expect upload(ann, [("north", logger_file(noon, [12]))]).status() == 200
    expect remove_readings(ann, "north", noon, noon).int_at("removed") == 1
    kill()
    start([])
    expect ann.get("/blocks").json_at("blocks.0.targets") == targets

    add_block(ann, "north")
    expect ann.get("/blocks").json_at("blocks.0.targets") == "[]"
  })
}

test "numbers may be sent in quotes, and a target's bad name is pointed out" with scenarios {
  with_server(() => {
    ann = sign_up("ann")
    body = `{"zone":"Europe/Paris","base_c":"7.5",`
      + `"targets":[{"name":"harvest","degree_days":"1300.5"}]}`
    saved = ann.put("/blocks/north", body)
    expect saved.status() == 200 and saved.json_at("base_c") == "7.50"
    expect fields(saved, "targets.0", ["name", "degree_days"]) == "harvest 1300.50"

    refused = ann.put("/blocks/north", body.replace("harvest", "Harvest"))
    expect refused.status() == 400 and refused.text_at("field") == "targets[0].name"
  })
}

test "bad targets are refused, and leave the block as it was" with scenarios {
  with_server(() => {
    ann = sign_up("ann")
    harvest = target("harvest", "1300")
    expect ann.put("/blocks/north", with_targets("UTC", list_of([harvest]))).status() == 200
    before = ann.get("/blocks").body
    for targets in [
      numbered_targets(11),
      list_of([harvest, target("flowering", "30"), target("harvest", "1400")]),
      list_of([target("Harvest", "1300")]),
      list_of([target("", "1300")]),
      list_of([target("a".repeat(65), "1300")]),
      list_of([target("harvest", "0")]),
      list_of([target("harvest", "-1")]),
      list_of([target("harvest", "100000")]),
      list_of([target("harvest", "1.005")]),
      list_of([target("harvest", "1e99")]),
      list_of([target("harvest", `"1.005"`)]),
      list_of([target("harvest", `"soon"`)]),
      list_of([target("harvest", "null")]),
      `[{"name":"harvest"}]`,
      `[{"degree_days":1300}]`,
      `[{"name":"harvest","degree_days":1300,"by":"2026-09-01"}]`,
      "[null]",
      "null",
      harvest,
    ] {
      reply = ann.put("/blocks/north", with_targets("Europe/Paris", targets))
      expect reply.status() == 400 and reply.text_at("field").starts_with("targets")
      expect ann.get("/blocks").body == before
    }
  })
}

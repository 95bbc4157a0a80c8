import server/scenarios { kill, start }
import ./clients { add_block, sign_up, with_server }

test "a block has the usual thresholds until they're replaced, and survives a crash"
    with scenarios {
  with_server(() => {
    ann = sign_up("ann")
    add_block(ann, "north", "Europe/Paris")
    expect ann.get("/blocks").json_at("blocks")
      == `[{"block":"north","zone":"Europe/Paris","base_c":10.00,"cap_c":30.00,"frost_c":0.00}]`

    expect ann.put("/blocks/north", `{"zone":"UTC","cap_c":35,"frost_c":-2.2}`).status() == 200
    kill()
    start([])
    expect ann.get("/blocks").json_at("blocks")
      == `[{"block":"north","zone":"UTC","base_c":10.00,"cap_c":35.00,"frost_c":-2.20}]`
  })
}

test "a block with a bad name or bad settings is refused" with scenarios {
  with_server(() => {
    ann = sign_up("ann")
    for (name, body, field) in [
      ("North", `{"zone":"UTC"}`, "block"),
      ("north", `{"zone":"Europe/Bordeaux"}`, "zone"),
      ("north", `{"zone":"UTC","base_c":30}`, "cap_c"),
      ("north", `{"zone":"UTC","cap_c":86}`, "cap_c"),
    ] {
      reply = ann.put("/blocks/{name}", body)
      expect reply.status() == 400 and reply.text_at("field") == field
    }

    expect ann.get("/blocks").int_at("blocks.size") == 0
  })
}

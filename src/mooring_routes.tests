import server/scenarios { TestClient, anonymous, kill, start }
import ./scenes {
  add_mooring, harbormaster, moor, one_boat, propose, set_owner, sign_up, survey, two_neighbors,
  with_server,
}

with scenarios

test "only the harbormaster adds a mooring" {
  with_server(() => {
    expect add_mooring(anonymous(), 1, east: 0).status() == 401
    expect add_mooring(sign_up("ann").client, 1, east: 0).status() == 403
    expect add_mooring(harbormaster(), 1, east: 0).status() == 201
  })
}

test "a number stays taken after a crash" {
  with_server(() => {
    hal = harbormaster()
    expect add_mooring(hal, 1, east: 0).status() == 201
    kill()
    start([])
    expect add_mooring(hal, 1, east: 500).text_at("error") == "number_taken"
  })
}

test "a measurement that's out of range, or finer than a tenth, is refused" {
  with_server(() => {
    hal = harbormaster()
    for body in [
      `{"number":0,"anchor":{"east":0,"north":0},"depth":30}`,
      `{"number":1,"anchor":{"east":100000.1,"north":0},"depth":30}`,
      `{"number":1,"anchor":{"east":0,"north":0},"depth":-0.1}`,
      `{"number":1,"anchor":{"east":0,"north":0},"depth":30.25}`,
    ] {
      expect hal.post("/moorings", body).status() == 400
    }
  })
}

test "the harbormaster edits one field and leaves the others" {
  with_server(() => {
    (hal, ann) = (harbormaster(), sign_up("ann"))
    _ = add_mooring(hal, 1, east: 0)
    expect set_owner(hal, 1, ann.id).status() == 200
    expect hal.patch("/moorings/1", `{"depth":12.5}`).text_at("owner") == ann.id
    expect ann.client.patch("/moorings/1", `{"depth":40}`).status() == 403
    expect hal.patch("/moorings/1", `{"depth":40,"owner":"nobody"}`).status() == 400
    expect hal.patch("/moorings/1", `{"depth":null}`).status() == 400
    expect hal.patch("/moorings/2", `{"depth":40}`).status() == 404
    expect hal.patch("/moorings/1", `{"owner":null}`).json_at("owner") == "null"
    expect ann.client.get("/moorings/1").json_at("depth") == "12.5"
  })
}

test "members read the chart a page at a time, in the order of its numbers" {
  with_server(() => {
    (hal, ann) = (harbormaster(), sign_up("ann").client)
    for number in [10, 9, 100] { _ = add_mooring(hal, number, east: number) }
    first = ann.get("/moorings?limit=2")
    expect first.int_at("items.0.number") == 9 and first.int_at("items.1.number") == 10
    last = ann.get("/moorings?from={first.text_at("next")}")
    expect last.int_at("items.0.number") == 100 and last.json_at("next") == "null"
    expect anonymous().get("/moorings").status() == 401
  })
}

test "a shallower depth is recorded, and both boats that it crowds are listed" {
  with_server(() => {
    (hal, ann, _) = two_neighbors(apart: 130)  // This leaves exactly the clearance.
    _ = moor(hal, "cy", 3, east: 1_000)
    expect ann.get("/hazards").int_at("items.size") == 0

    changed = hal.patch("/moorings/1", `{"depth":14}`)
    expect changed.json_at("hazards.crowding") == `[{"neighbor":2,"gap":2.0,"needed":10.0}]`
    at_risk = ann.get("/hazards")
    expect at_risk.int_at("items.size") == 2
    expect at_risk.json_at("items.1.hazards.crowding") == `[{"neighbor":1,"gap":2.0,"needed":10.0}]`
  })
}

fn hazards_at(hal: TestClient, depth: Str) -> Text {
  hal.patch("/moorings/1", "\{\"depth\":{depth}}").json_at("hazards")
}

test "a keel that's too near the bottom is a hazard, and so is a chain that high water outgrows" {
  with_server(() => {
    (hal, _) = one_boat()
    expect hazards_at(hal, "5") == `{"crowding":[],"grounding":null,"short_chain":null,"ledges":[]}`
    expect hazards_at(hal, "4.9")
      == `{"crowding":[],"grounding":{"under_keel":0.9,"needed":1.0},"short_chain":null,"ledges":[]}`
    expect hazards_at(hal, "40")
      == `{"crowding":[],"grounding":null,"short_chain":null,"ledges":[]}`
    expect hazards_at(hal, "40.1")
      == `{"crowding":[],"grounding":null,"short_chain":{"chain":50.0,"needed":50.1},"ledges":[]}`
  })
}

test "an empty mooring is removed, and its number starts afresh" {
  with_server(() => {
    (hal, ann) = one_boat()
    expect survey(hal, 1, east: 5).status() == 201
    expect hal.delete("/moorings/1").text_at("error") == "occupied"
    _ = ann.delete("/moorings/1/boat")
    expect propose(ann, `{"name":"Loon","length":20,"draft":30,"chain":50}`).status() == 202
    expect ann.delete("/moorings/1").status() == 403
    expect hal.delete("/moorings/1").status() == 204

    expect add_mooring(hal, 1, east: 0).json_at("owner") == "null"
    expect hal.get("/moorings/1/surveys").int_at("items.size") == 0
    expect hal.get("/proposals").int_at("items.size") == 0
  })
}

import server/scenarios
import ./scenes { boat, harbormaster, moor, sign_up, with_server }

with scenarios

test "the circles follow the owner's and the harbormaster's edits" {
  with_server(() => {
    hal = harbormaster()
    ann = moor(hal, "ann", 1, east: 0)
    expect ann.get("/moorings/1").json_at("swing") == `{"low_water":60.0,"high_water":50.0}`

    expect ann.patch("/moorings/1/boat", `{"length":25}`).status() == 200
    _ = hal.patch("/moorings/1", `{"depth":14}`)
    _ = hal.patch("/harbor", `{"tide_range":16}`)
    shown = ann.get("/moorings/1")
    expect shown.json_at("boat") == `{"name":"Tern","length":25.0,"draft":4.0,"chain":50.0}`
    expect shown.json_at("swing") == `{"low_water":73.0,"high_water":65.0}`
  })
}

test "a boat is taken off the chart, and a new one needs every field" {
  with_server(() => {
    ann = moor(harbormaster(), "ann", 1, east: 0)
    expect ann.delete("/moorings/1/boat").status() == 204
    expect ann.get("/moorings/1").json_at("swing") == "null"
    expect ann.patch("/moorings/1/boat", `{"chain":50}`).text_at("error") == "incomplete_boat"
    expect ann.patch("/moorings/1/boat", boat).status() == 200
  })
}

test "an owner edits only their own boat, and none of the mooring's other fields" {
  with_server(() => {
    (ann, bo) = (moor(harbormaster(), "ann", 1, east: 0), sign_up("bo").client)
    expect bo.patch("/moorings/1/boat", `{"chain":45}`).status() == 403
    expect bo.delete("/moorings/1/boat").status() == 403
    expect ann.patch("/moorings/1/boat", `{"depth":45}`).status() == 400
    expect ann.patch("/moorings/1/boat", `{"chain":null}`).status() == 400
    expect ann.patch("/moorings/2/boat", boat).status() == 404
  })
}

import server/scenarios { TestClient }
import ./scenes { add_mooring, boat, new_diver, propose, survey, two_neighbors, with_server }

with scenarios

// The boats have a gap of 10 feet, where the harbor wants 20, and a waiver allows 8.
fn waived_neighbors() -> (TestClient, TestClient, TestClient) {
  (hal, ann, bo) = two_neighbors(apart: 130)
  _ = hal.patch("/harbor", `{"swing_clearance":20}`)
  expect hal.get("/hazards").int_at("items.size") == 2
  expect hal.put("/waivers/2/1", `{"clearance":8}`).body == `{"moorings":[1,2],"clearance":8.0}`
  expect hal.get("/hazards").int_at("items.size") == 0
  (hal, ann, bo)
}

fn waiver_count(client: TestClient) -> Int { client.get("/waivers").int_at("items.size") }

test "a waiver lapses when either circle grows, at low water or only at high" {
  (path, body) = each(
    ("/moorings/1", `{"depth":29.9}`),
    ("/moorings/2", `{"depth":29.9}`),
    ("/harbor", `{"tide_range":9.9}`),
  )

  with_server(() => {
    (hal, _, _) = waived_neighbors()
    expect hal.patch(path, body).status() == 200
    expect waiver_count(hal) == 0
    expect hal.get("/moorings/1").json_at("hazards.crowding.0.needed") == "20.0"
  })
}

test "an owner can't grow into a waiver, and growth that's accepted ends it" {
  with_server(() => {
    (_, ann, bo) = waived_neighbors()
    held = propose(ann, `{"chain":50.1}`)
    expect held.status() == 202 and held.json_at("longest_chain") == "50.0"
    expect waiver_count(ann) == 1

    expect propose(bo, `{"length":5}`, mooring: 2).status() == 200
    expect waiver_count(ann) == 1
    expect propose(bo, `{"length":6}`, mooring: 2).status() == 200
    expect waiver_count(ann) == 0
  })
}

test "a waiver stands when an anchor moves, and covers only the clearance that it names" {
  with_server(() => {
    (hal, _, _) = waived_neighbors()
    dee = new_diver(hal, "dee").client
    expect survey(dee, 1, east: 2).int_at("hazards.crowding.size") == 0
    expect survey(dee, 1, east: 3).json_at("hazards.crowding")
      == `[{"neighbor":2,"gap":7.0,"needed":8.0}]`
    expect waiver_count(hal) == 1
  })
}

test "a waiver outlasts a lower clearance and a larger tide, but not that tide's correction" {
  with_server(() => {
    (hal, _, _) = two_neighbors(apart: 130)
    expect hal.put("/waivers/1/2", `{"clearance":5}`).status() == 200
    expect survey(hal, 2, east: 126).status() == 201
    for body in [`{"swing_clearance":4}`, `{"swing_clearance":10}`, `{"tide_range":18}`] {
      expect hal.patch("/harbor", body).status() == 200
      expect hal.get("/waivers").json_at("items") == `[{"moorings":[1,2],"clearance":5.0}]`
      expect hal.get("/hazards").int_at("items.size") == 0
    }

    expect hal.patch("/harbor", `{"tide_range":10}`).status() == 200
    expect waiver_count(hal) == 0
    at_risk = hal.get("/hazards")
    expect at_risk.json_at("items.0.hazards.crowding") == `[{"neighbor":2,"gap":6.0,"needed":10.0}]`
    expect at_risk.json_at("items.1.hazards.crowding") == `[{"neighbor":1,"gap":6.0,"needed":10.0}]`
  })
}

test "a waiver doesn't pass to the next boat" {
  with_server(() => {
    (_, ann, _) = waived_neighbors()
    _ = ann.delete("/moorings/1/boat")
    expect waiver_count(ann) == 0
    expect propose(ann, boat).status() == 202
  })
}

test "only the harbormaster grants or revokes a waiver, for two boats that have that much room" {
  with_server(() => {
    (hal, ann, _) = waived_neighbors()
    _ = add_mooring(hal, 3, east: 900)
    expect ann.put("/waivers/1/2", `{"clearance":1}`).status() == 403
    expect hal.put("/waivers/1/2", `{"clearance":10.1}`).text_at("error") == "too_close"
    expect hal.put("/waivers/1/2", `{"clearance":0}`).status() == 400
    expect hal.put("/waivers/1/1", `{"clearance":1}`).text_at("error") == "not_two_boats"
    expect hal.put("/waivers/1/3", `{"clearance":1}`).text_at("error") == "not_two_boats"
    expect hal.put("/waivers/1/4", `{"clearance":1}`).status() == 404
    expect ann.delete("/waivers/1/2").status() == 403
    expect hal.delete("/waivers/1/2").status() == 204
    expect hal.delete("/waivers/1/2").status() == 404
    expect hal.get("/hazards").int_at("items.size") == 2
  })
}

test "a waiver for no less than the harbor's clearance is refused, and leaves the pair's waiver" {
  with_server(() => {
    (hal, _, _) = two_neighbors(apart: 162)
    expect hal.put("/waivers/1/2", `{"clearance":9.9}`).status() == 200

    // The gap is 42, so the last of these is also too close.
    for body in [`{"clearance":10}`, `{"clearance":25}`, `{"clearance":50}`] {
      refused = hal.put("/waivers/1/2", body)
      expect refused.status() == 409 and refused.text_at("error") == "waives_nothing"
    }

    expect hal.put("/waivers/1/1", `{"clearance":25}`).text_at("error") == "not_two_boats"
    expect hal.put("/waivers/1/3", `{"clearance":25}`).status() == 404
    saved = `[{"moorings":[1,2],"clearance":9.9}]`
    expect hal.get("/waivers").json_at("items") == saved

    expect hal.patch("/harbor", `{"swing_clearance":5}`).status() == 200
    expect hal.put("/waivers/1/2", `{"clearance":9.9}`).text_at("error") == "waives_nothing"
    expect hal.get("/waivers").json_at("items") == saved
  })
}

test "a waiver never asks for more than the harbor's clearance, even once that's lowered" {
  with_server(() => {
    (hal, _, _) = two_neighbors(apart: 160)
    expect hal.patch("/harbor", `{"swing_clearance":40}`).status() == 200
    expect hal.put("/waivers/1/2", `{"clearance":30}`).status() == 200
    expect hal.patch("/harbor", `{"swing_clearance":10}`).status() == 200
    expect survey(hal, 2, east: 130).int_at("hazards.crowding.size") == 0
    expect survey(hal, 2, east: 129).json_at("hazards.crowding.0.needed") == "10.0"
  })
}

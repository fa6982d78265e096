import server/scenarios { Reply, TestClient, kill, start }
import ./scenes {
  accept_waiving, accept_without_waiver, moor, propose, set_owner, sign_up, survey,
  survey_as_written, two_neighbors, with_server,
}

with scenarios

test "a held proposal outlasts a crash, and is judged against the chart as it is now" {
  with_server(() => {
    (hal, ann, bo) = two_neighbors(apart: 130)
    id = propose(ann, `{"chain":78}`).text_at("id")
    kill()
    start([])
    held = hal.get("/proposals")
    expect held.text_at("items.0.id") == id and held.json_at("items.0.changes") == `{"chain":78.0}`
    expect held.json_at("items.0.longest_chain") == "50.0"

    // There's room now, but nothing is accepted until somebody asks again.
    _ = bo.delete("/moorings/2/boat")
    expect ann.get("/moorings/1/proposal").int_at("hazards.crowding.size") == 0
    expect ann.get("/moorings/1").json_at("boat.chain") == "50.0"
    expect propose(ann, `{"chain":78}`).status() == 200
    expect hal.get("/proposals").int_at("items.size") == 0
  })
}

test "a held proposal is merged with edits of other fields, and replaced by the next one held" {
  with_server(() => {
    (_, ann, _) = two_neighbors(apart: 130)
    _ = propose(ann, `{"chain":78}`)
    expect propose(ann, `{"length":12}`).status() == 200
    expect ann.get("/moorings/1/proposal").json_at("hazards.crowding.0.gap") == "-14.0"
    _ = propose(ann, `{"draft":30,"chain":50}`)
    expect ann.get("/moorings/1/proposal").json_at("changes") == `{"draft":30.0,"chain":50.0}`
  })
}

test "a held proposal ends when it's withdrawn or turned down, or its boat or its owner goes" {
  way = each(0..4)
  with_server(() => {
    (hal, ann, bo) = two_neighbors(apart: 130)
    _ = propose(ann, `{"chain":78}`)
    expect bo.delete("/moorings/1/proposal").status() == 403
    expect bo.get("/moorings/1/proposal").status() == 200
    _ = match way {
      0 => ann.delete("/moorings/1/proposal")
      1 => hal.delete("/moorings/1/proposal")
      2 => ann.delete("/moorings/1/boat")
      else => set_owner(hal, 1, sign_up("cy").id)
    }

    expect bo.get("/moorings/1/proposal").status() == 404
  })
}

test "a held proposal outlasts edits that change nothing, but not the harbormaster's of its field" {
  with_server(() => {
    (hal, ann, _) = two_neighbors(apart: 130)
    held = propose(ann, `{"length":22}`)
    expect held.status() == 202
    expect propose(ann, `{}`).status() == 200
    expect set_owner(hal, 1, hal.get("/moorings/1").text_at("owner")).status() == 200
    expect ann.get("/moorings/1/proposal").text_at("id") == held.text_at("id")

    expect propose(hal, `{"length":19}`).status() == 200
    expect ann.get("/moorings/1/proposal").status() == 404
  })
}

test "the harbormaster accepts a held proposal by waiving each neighbor that it crowds" {
  with_server(() => {
    (hal, ann, _) = two_neighbors(apart: 130)
    _ = moor(hal, "cy", 3, east: -131)
    _ = moor(hal, "di", 4, east: 900)
    id = propose(ann, `{"length":25}`).text_at("id")
    expect accept_waiving(ann, id, [2, 3], clearance: 5).status() == 403
    expect accept_waiving(hal, id, [2], clearance: 5).text_at("error") == "still_held"
    expect accept_waiving(hal, id, [2, 3], clearance: 6).text_at("error") == "still_held"

    expect accept_waiving(hal, id, [2, 3, 4], clearance: 5).json_at("boat.length") == "25.0"
    expect ann.get("/waivers").json_at("items")
      == `[{"moorings":[1,2],"clearance":5.0},{"moorings":[1,3],"clearance":5.0}]`
    expect ann.get("/hazards").int_at("items.size") == 0
    expect accept_waiving(hal, id, [2, 3], clearance: 5).status() == 404
  })
}

test "an acceptance is judged against the chart as it is then, down to the waiver's clearance" {
  with_server(() => {
    (hal, ann, _) = two_neighbors(apart: 130)
    held = propose(ann, `{"length":22}`)
    expect held.status() == 202 and held.json_at("hazards.crowding.0.gap") == "8.0"
    id = held.text_at("id")

    expect survey_as_written(hal, 2, "126.9", "0").status() == 201
    refused = accept_waiving(hal, id, [2], clearance: 5)
    expect refused.status() == 409 and refused.text_at("error") == "still_held"

    expect survey(hal, 2, east: 127).status() == 201
    expect accept_waiving(hal, id, [2], clearance: 5).status() == 200
    expect ann.get("/waivers").json_at("items") == `[{"moorings":[1,2],"clearance":5.0}]`
    expect ann.get("/hazards").int_at("items.size") == 0
  })
}

test "a boat that outgrows its waiver is held again, and may be granted the same one" {
  with_server(() => {
    (hal, ann, _) = two_neighbors(apart: 130)
    for body in [`{"length":22}`, `{"length":24}`] {
      id = propose(ann, body).text_at("id")
      expect accept_waiving(hal, id, [2], clearance: 5).status() == 200
      expect ann.get("/waivers").json_at("items") == `[{"moorings":[1,2],"clearance":5.0}]`
    }
  })
}

// `State.rules` would allow both of these, since it can't tell a waiver that was left from one that
// was granted again.
test "not even the harbormaster can grow a boat into its old waiver without granting it again" {
  with_server(() => {
    (hal, ann, _) = two_neighbors(apart: 130)
    expect hal.put("/waivers/1/2", `{"clearance":5}`).status() == 200
    id = propose(ann, `{"length":22}`).text_at("id")
    refused = accept_without_waiver(hal, id)
    expect refused.text_at("error") == "still_held"
    expect propose(hal, `{"length":22}`).status() == 202
  })
}

test "no waiver lets in an overlap, a grounding or a short chain" {
  body = each(`{"length":30}`, `{"draft":30}`, `{"chain":39}`)
  with_server(() => {
    (hal, ann, _) = two_neighbors(apart: 130)
    id = propose(ann, body).text_at("id")
    expect accept_waiving(hal, id, [2], clearance: 1).text_at("error") == "still_held"
  })
}

test "the harbormaster accepts only the proposal that they read, and needs no waiver if there's room" {
  with_server(() => {
    (hal, ann, bo) = two_neighbors(apart: 130)
    first = propose(ann, `{"length":21}`).text_at("id")
    second = propose(ann, `{"length":28}`).text_at("id")
    expect accept_waiving(hal, first, [2], clearance: 1).text_at("error") == "proposal_replaced"

    _ = propose(bo, `{"length":12}`, mooring: 2)
    expect accept_without_waiver(hal, second).status() == 200
  })
}

// The change is refused for leaving out just these fields, and nothing changes.
fn expect_left_out(caller: TestClient, changes: Str, fields: [Str]) {
  before = (caller.get("/moorings").body, caller.get("/proposals").body)
  refused = propose(caller, changes)
  expect refused.status() == 409 and refused.text_at("error") == "leaves_out"
  message = refused.text_at("message")
  for field in ["name", "length", "draft", "chain"] {
    expect message.contains(field) == fields.has(field)
  }

  expect message.contains("send") and message.contains("withdraw")
  expect (caller.get("/moorings").body, caller.get("/proposals").body) == before
}

test "the longest chain isn't taken without the new length that was held with it" {
  with_server(() => {
    (hal, ann, bo) = two_neighbors(apart: 162)
    held = propose(ann, `{"length":40,"chain":90}`)
    expect held.status() == 202 and held.json_at("longest_chain") == "60.0"
    expect_left_out(ann, `{"chain":60}`, ["length"])
    expect_left_out(ann, `{"chain":85}`, ["length"])
    expect_left_out(hal, `{"chain":60}`, ["length"])

    expect propose(ann, `{"name":"Petrel"}`).status() == 200
    expect ann.get("/moorings/1/proposal").text_at("id") == held.text_at("id")

    accepted = propose(ann, `{"length":40,"chain":60}`)
    expect accepted.status() == 200 and accepted.json_at("swing.low_water") == "92.0"
    expect ann.get("/moorings/1/proposal").status() == 404

    crowding = propose(bo, `{"chain":67}`, mooring: 2)
    expect crowding.status() == 202 and crowding.json_at("hazards.crowding.0.gap") == "-10.0"
    expect crowding.json_at("longest_chain") == "50.0"
  })
}

test "a change needs only the fields in which the held proposal differs, with any value" {
  with_server(() => {
    (_, ann, _) = two_neighbors(apart: 162)
    held = propose(ann, `{"name":"Tern","length":20,"draft":4,"chain":90}`)
    expect held.status() == 202 and held.json_at("longest_chain") == "78.0"
    expect propose(ann, `{"chain":78}`).status() == 200

    expect propose(ann, `{"length":40,"chain":90}`).status() == 202
    expect propose(ann, `{"length":20,"chain":60}`).status() == 200
    expect ann.get("/moorings/1/proposal").status() == 404

    expect propose(ann, `{"length":40,"chain":90}`).status() == 202
    expect ann.delete("/moorings/1/proposal").status() == 204
    accepted = propose(ann, `{"chain":55}`)
    expect accepted.status() == 200 and accepted.json_at("boat.length") == "20.0"
  })
}

test "a change that would be held in a proposal's place has to give that one's fields too" {
  with_server(() => {
    (_, ann, bo) = two_neighbors(apart: 162)
    id = propose(ann, `{"chain":90}`).text_at("id")
    expect_left_out(ann, `{"draft":29.5}`, ["chain"])
    expect propose(bo, `{"draft":29.5}`).status() == 403
    expect propose(ann, `{"draft":5}`).status() == 200
    expect ann.get("/moorings/1/proposal").text_at("id") == id

    expect propose(ann, `{"draft":29.5,"chain":50}`).status() == 202
    expect ann.get("/moorings/1/proposal").json_at("changes") == `{"draft":29.5,"chain":50.0}`
    expect ann.delete("/moorings/1/boat").status() == 204
    expect ann.get("/moorings/1/proposal").status() == 404
  })
}

test "every field that's left out is named, unless the change is refused for something else" {
  with_server(() => {
    (_, ann, _) = two_neighbors(apart: 162)
    loon = `{"name":"Loon","length":40,"draft":5,"chain":90}`
    expect propose(ann, loon).status() == 202
    expect_left_out(ann, `{"chain":60}`, ["name", "length", "draft"])
    expect_left_out(ann, `{"name":"Tern","draft":4}`, ["length", "chain"])
    expect propose(ann, `{"chain":60.25}`).status() == 400

    expect ann.delete("/moorings/1/boat").status() == 204
    expect propose(ann, loon).status() == 202
    expect propose(ann, `{"chain":60}`).text_at("error") == "incomplete_boat"
  })
}

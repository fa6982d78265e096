import tasks
import server/scenarios { Reply, TestClient, anonymous, kill, start }
import ./scenes {
  accept_waiving, add_mooring, boat, chart_ledge, harbormaster, moor, new_diver, one_boat, propose,
  set_owner, sign_up, survey, two_neighbors, with_old_chart, with_server,
}

with scenarios

test "the circles follow the owner's and the harbormaster's edits" {
  with_server(() => {
    (hal, ann) = one_boat()
    expect ann.get("/moorings/1").json_at("swing") == `{"low_water":60.0,"high_water":50.0}`

    expect propose(ann, `{"length":25}`).status() == 200
    _ = hal.patch("/moorings/1", `{"depth":14}`)
    _ = hal.patch("/harbor", `{"tide_range":16}`)
    shown = ann.get("/moorings/1")
    expect shown.json_at("boat") == `{"name":"Tern","length":25.0,"draft":4.0,"chain":50.0}`
    expect shown.json_at("swing") == `{"low_water":73.0,"high_water":65.0}`
  })
}

test "a boat is taken off the chart, and a new one needs every field" {
  with_server(() => {
    (_, ann) = one_boat()
    expect ann.delete("/moorings/1/boat").status() == 204
    expect ann.get("/moorings/1").json_at("swing") == "null"
    expect propose(ann, `{"chain":50}`).text_at("error") == "incomplete_boat"
    expect propose(ann, boat).status() == 200
  })
}

test "an owner edits only their own boat, and none of the mooring's other fields" {
  with_server(() => {
    (_, ann) = one_boat()
    bo = sign_up("bo").client
    expect propose(bo, `{"chain":45}`).status() == 403
    expect bo.delete("/moorings/1/boat").status() == 403
    expect propose(ann, `{"depth":45}`).status() == 400
    expect propose(ann, `{"chain":null}`).status() == 400
    expect propose(ann, boat, mooring: 2).status() == 404
  })
}

test "a change that crowds a neighbor is held, and the chart stays as it was" {
  with_server(() => {
    (_, ann, _) = two_neighbors(apart: 135)
    before = ann.get("/moorings").body

    held = propose(ann, `{"name":"Puffin","length":25.1}`)
    expect held.status() == 202 and held.text_at("status") == "held"
    expect held.json_at("hazards.crowding") == `[{"neighbor":2,"gap":9.9,"needed":10.0}]`
    expect ann.get("/moorings").body == before
    expect propose(ann, `{"name":"Puffin","length":25}`).text_at("status") == "accepted"
  })
}

test "a change that would touch bottom, or leave the chain short, is held" {
  with_server(() => {
    (_, ann) = one_boat()
    expect propose(ann, `{"draft":29.1}`).json_at("hazards.grounding.under_keel") == "0.9"
    expect propose(ann, `{"draft":4,"chain":39.9}`).json_at("hazards.short_chain.needed") == "40.0"
    expect propose(ann, `{"draft":29,"chain":40}`).status() == 200
  })
}

test "a boat that has hazards may be changed in ways that make them no worse" {
  with_server(() => {
    (hal, ann, _) = two_neighbors(apart: 130)
    _ = hal.patch("/moorings/1", `{"depth":3}`)
    for body in [`{"name":"Puffin"}`, `{"chain":49}`, `{"draft":3.5}`] {
      eased = propose(ann, body)
      expect eased.status() == 200 and eased.int_at("hazards.crowding.size") == 1
    }

    expect propose(ann, `{"chain":49.1}`).status() == 202
    expect propose(ann, `{"draft":3.6,"chain":49}`).status() == 202
  })
}

test "a crowded boat is held if it grows at high water, even if it shrinks at low" {
  with_server(() => {
    (hal, ann, _) = two_neighbors(apart: 130)
    _ = hal.patch("/harbor", `{"swing_clearance":15}`)

    // The radii would go from 60 and 50 feet to 58 and 50.8.
    held = propose(ann, `{"length":6,"chain":60}`)
    expect held.status() == 202 and held.json_at("hazards.crowding.0.gap") == "12.0"
  })
}

test "of two proposals that are safe alone and clash together, just one is accepted" {
  with_server(() => {
    (hal, ann, bo) = two_neighbors(apart: 140)
    owners = [ann, bo]
    statuses = simulate(only: [], () => tasks.map_index(2, i => {
      propose(owners[i], `{"length":28}`, mooring: i + 1).status()
    }))

    expect statuses.sorted() == [200, 202]
    expect hal.get("/hazards").int_at("items.size") == 0
  })
}

test "a held proposal is told the longest chain that works with the rest of it" {
  with_server(() => {
    (hal, ann, _) = two_neighbors(apart: 167)
    _ = moor(hal, "cy", 3, east: -500)

    // The circle may have a radius of 97 feet. That leaves 72 for the chain, which takes 78.
    expect propose(ann, `{"length":25,"chain":200}`).json_at("longest_chain") == "78.0"
    expect propose(ann, `{"length":25,"chain":78.1}`).status() == 202
    expect propose(ann, `{"length":25,"chain":78}`).status() == 200
  })
}

test "no chain is offered for a boat that's too long or too deep" {
  with_server(() => {
    (_, ann, _) = two_neighbors(apart: 130)

    // High water needs 40 feet of chain, which reaches 26.5 at low water.
    expect propose(ann, `{"length":33.5}`).json_at("longest_chain") == "40.0"
    expect propose(ann, `{"length":33.6}`).json_at("longest_chain") == "null"
    expect propose(ann, `{"length":20,"draft":30}`).json_at("longest_chain") == "null"
  })
}

test "a boat that's already too near the bottom is still told its longest chain" {
  (path, body) = each(("/harbor", `{"keel_clearance":2}`), ("/moorings/1", `{"depth":29.9}`))
  with_server(() => {
    (hal, ann, _) = two_neighbors(apart: 163)
    expect propose(ann, `{"draft":29}`).status() == 200
    expect hal.patch(path, body).status() == 200
    expect ann.get("/moorings/1").json_at("hazards.grounding") != "null"

    // Only the crowding holds this, so less chain is all that it needs.
    held = propose(ann, `{"chain":90}`)
    expect held.json_at("hazards.grounding") == "null"
    expect held.json_at("longest_chain") == if path == "/harbor" { "78.9" } else { "78.8" }
    taken_up = propose(ann, "\{\"chain\":{held.json_at("longest_chain")}}")
    expect taken_up.status() == 200 and taken_up.int_at("hazards.crowding.size") == 0

    // A deeper draft is held on any chain.
    expect propose(ann, `{"draft":29.1}`).json_at("longest_chain") == "null"
  })
}

const tern = `{"name":"Tern","length":20.0,"draft":4.0,"chain":50.0}`
const loon = `{"name":"Loon","length":24.0,"draft":3.0,"chain":45.0}`

fn haul(caller: TestClient) { expect caller.delete("/moorings/1/boat").status() == 204 }

fn hauled(caller: TestClient) -> Text { caller.get("/moorings/1").json_at("hauled") }

fn send_launch(caller: TestClient) -> Reply { caller.post("/moorings/1/boat/launch", "") }

fn expect_launched(reply: Reply, expected: Str) {
  expect reply.status() == 200 and reply.text_at("status") == "accepted"
  expect reply.json_at("boat") == expected and reply.json_at("hauled") == "null"
}

fn expect_nothing_hauled(reply: Reply) {
  expect reply.status() == 409 and reply.text_at("error") == "nothing_hauled"
}

test "a boat that's taken off is kept with its mooring, and one launch puts it back" {
  with_server(() => {
    (_, ann) = one_boat()
    expect hauled(ann) == "null"

    haul(ann)
    shown = ann.get("/moorings/1")
    expect shown.json_at("boat") == "null" and shown.json_at("swing") == "null"
    expect shown.json_at("hauled") == tern

    launched = send_launch(ann)
    expect_launched(launched, tern)
    expect launched.json_at("swing") == `{"low_water":60.0,"high_water":50.0}`
    expect_nothing_hauled(send_launch(ann))
  })
}

test "a boat is hauled as it was charted, and a second haul leaves it" {
  with_server(() => {
    (_, ann) = one_boat()
    expect propose(ann, `{"chain":55}`).status() == 200
    expect propose(ann, `{"chain":30}`).status() == 202
    charted = `{"name":"Tern","length":20.0,"draft":4.0,"chain":55.0}`
    for _ in 0..2 {
      haul(ann)
      expect hauled(ann) == charted
    }

    expect_launched(send_launch(ann), charted)
  })
}

test "a new boat borrows nothing from the hauled one, and takes its place" {
  with_server(() => {
    (_, ann) = one_boat()
    haul(ann)
    partial = propose(ann, `{"chain":60}`)
    expect partial.status() == 400 and partial.text_at("error") == "incomplete_boat"
    expect propose(ann, loon).status() == 200
    expect hauled(ann) == "null"

    haul(ann)
    expect hauled(ann) == loon
    expect_launched(send_launch(ann), loon)
  })
}

test "a hauled boat outlasts a restart, and goes with its mooring" {
  with_server(() => {
    (hal, ann) = one_boat()
    haul(ann)
    kill()
    start([])
    expect hauled(ann) == tern

    expect hal.delete("/moorings/1").status() == 204
    expect add_mooring(hal, 1, east: 0).json_at("hauled") == "null"
    expect_nothing_hauled(send_launch(hal))
  })
}

test "a chart that was saved before boats were hauled opens with its boats, and none hauled" {
  with_old_chart(() => {
    hal = harbormaster()
    listed = hal.get("/moorings")
    expect listed.int_at("items.size") == 2
    for i in 0..2 {
      expect listed.json_at("items.{i}.boat") == tern
      expect listed.json_at("items.{i}.hauled") == "null"
    }

    haul(hal)
    expect hauled(hal) == tern
  })
}

test "a held boat leaves the hauled one, whose launch ends that proposal" {
  with_server(() => {
    (_, ann) = one_boat()
    haul(ann)
    expect propose(ann, loon.replace("45", "30")).status() == 202
    expect hauled(ann) == tern

    expect_launched(send_launch(ann), tern)
    expect ann.get("/moorings/1/proposal").status() == 404
  })
}

test "only the mooring's present owner or the harbormaster launches its boat" {
  with_server(() => {
    (hal, ann) = one_boat()
    (bob, dee) = (sign_up("bob"), new_diver(hal, "dee").client)
    expect send_launch(bob.client).status() == 403  // That comes before `nothing_hauled`.

    haul(ann)
    expect send_launch(bob.client).status() == 403 and send_launch(dee).status() == 403
    expect send_launch(anonymous()).status() == 401
    for caller in [ann, dee] {
      expect caller.post("/moorings/9/boat/launch", "").status() == 404
    }

    expect set_owner(hal, 1, bob.id).json_at("hauled") == tern
    expect send_launch(ann).status() == 403
    expect_launched(send_launch(bob.client), tern)

    haul(bob.client)
    expect_launched(send_launch(hal), tern)
  })
}

test "a launch is refused if it has any body but an empty object, whatever else is wrong with it" {
  with_server(() => {
    (_, ann, bo) = two_neighbors(apart: 162)
    haul(ann)
    for body in [`{"chain":45}`, "junk", tern, `{"chain":null}`, "null", "[]", "\{}\{}", " "] {
      for (caller, number) in [(ann, 1), (ann, 9), (bo, 1), (bo, 2)] {
        expect caller.post("/moorings/{number}/boat/launch", body).status() == 400
      }
    }

    expect ann.post("/moorings/1/boat/launch", "chain=45", :form).status() == 400
    expect anonymous().post("/moorings/1/boat/launch", "junk").status() == 401
    expect ann.get("/moorings/1").json_at("boat") == "null" and hauled(ann) == tern
    expect ann.get("/moorings/1/proposal").status() == 404

    for body in [`{}`, "", "\{ }\n"] {
      expect_launched(ann.post("/moorings/1/boat/launch", body), tern)
      haul(ann)
    }
  })
}

test "a launch that's no longer safe is held, whoever sends it, and the boat stays hauled" {
  (hazard, by_owner) = (each("crowding", "grounding", "short_chain", "ledges"), each(true, false))
  with_server(() => {
    (hal, ann, bo) = two_neighbors(apart: 130)
    haul(ann)
    expect propose(ann, loon.replace("45", "30")).status() == 202
    (over_winter, longest_chain) = match hazard {
      "crowding" => (propose(bo, `{"length":28}`, mooring: 2), "43.8")
      "grounding" => (hal.patch("/moorings/1", `{"depth":4.9}`), "null")
      "short_chain" => (hal.patch("/moorings/1", `{"depth":40.1}`), "56.6")
      else => (chart_ledge(hal, 1, depth: 0, [(-62, 0)]), "43.8")
    }

    expect over_winter.status() == 200
    before = ann.get("/moorings").body
    held = send_launch(if by_owner { ann } else { hal })
    expect held.status() == 202 and held.text_at("status") == "held"
    expect not ["null", "[]"].has(held.json_at("hazards.{hazard}"))
    expect held.json_at("longest_chain") == longest_chain
    expect ann.get("/moorings").body == before and hauled(ann) == tern
    expect ann.get("/moorings/1/proposal").json_at("changes") == tern
  })
}

test "taking a boat off an empty mooring ends its held launch, and leaves it hauled" {
  with_server(() => {
    (_, ann, bo) = two_neighbors(apart: 130)
    haul(ann)
    expect propose(bo, `{"length":28}`, mooring: 2).status() == 200
    held = send_launch(ann)
    expect held.status() == 202 and held.json_at("hazards.crowding.0.gap") == "2.0"

    haul(ann)
    expect ann.get("/moorings/1/proposal").status() == 404
    expect hauled(ann) == tern
  })
}

test "another boat's figures keep the old one's hazards and waivers, unless the mooring is empty" {
  with_server(() => {
    (hal, ann, _) = two_neighbors(apart: 130)
    expect hal.put("/waivers/1/2", `{"clearance":5}`).status() == 200
    expect chart_ledge(hal, 1, depth: 0, [(-30, 0)]).status() == 200
    shorter = `{"name":"Loon","length":19,"draft":4,"chain":50}`
    changed = propose(ann, shorter)
    expect changed.status() == 200
    expect changed.json_at("hazards.ledges") == `[{"ledge":1,"gap":-29.0,"under_keel":-4.0}]`
    expect ann.get("/waivers").json_at("items") == `[{"moorings":[1,2],"clearance":5.0}]`

    haul(ann)
    expect ann.get("/waivers").json_at("items") == "[]"
    expect propose(ann, shorter).status() == 202
  })
}

test "a boat that needed a waiver needs a new one, which the harbormaster gives on accepting it" {
  with_server(() => {
    (hal, ann, _) = two_neighbors(apart: 130)
    expect survey(hal, 2, east: 125).status() == 201
    expect hal.put("/waivers/1/2", `{"clearance":5}`).status() == 200
    haul(ann)

    held = send_launch(ann)
    expect held.json_at("hazards.crowding") == `[{"neighbor":2,"gap":5.0,"needed":10.0}]`
    accepted = accept_waiving(hal, held.text_at("id"), [2], clearance: 5)
    expect accepted.json_at("boat") == tern and accepted.json_at("hauled") == "null"
  })
}

test "of two launches that are safe alone and clash together, just one is accepted" {
  with_server(() => {
    (hal, ann, bo) = two_neighbors(apart: 130)
    expect survey(hal, 2, east: 100).status() == 201
    owners = [ann, bo]
    for i, owner in owners {
      expect owner.delete("/moorings/{i + 1}/boat").status() == 204
    }

    statuses = simulate(only: [], () => tasks.map_index(2, i => {
      owners[i].post("/moorings/{i + 1}/boat/launch", "").status()
    }))

    expect statuses.sorted() == [200, 202]
    expect hal.get("/hazards").int_at("items.size") == 0
  })
}

import tasks
import server/scenarios { TestClient, kill, start }
import ./scenes {
  add_mooring, boat, harbormaster, moor, one_boat, sign_up, two_neighbors, with_old_chart,
  with_server,
}

with scenarios

test "the circles follow the owner's and the harbormaster's edits" {
  with_server(() => {
    hal = harbormaster()
    ann = moor(hal, "ann", 1, east: 0)
    expect ann.get("/moorings/1").json_at("swing") == `{"low_water":60.0,"high_water":50.0}`

    expect ann.patch("/moorings/1/boat", `{"length":25}`).status() == 200
    _ = hal.patch("/moorings/1", `{"depth":14}`)
    _ = hal.patch("/harbor", `{"tide_range":16}`)
    shown = ann.get("/moorings/1")
    expect shown.json_at("boat") == `{"name":"Tern","length":25.0,"draft":4.0,"chain":50.0}`
    expect shown.json_at("swing") == `{"low_water":73.0,"high_water":65.0}`
  })
}

test "a boat is taken off the chart, and a new one needs every field" {
  with_server(() => {
    ann = moor(harbormaster(), "ann", 1, east: 0)
    expect ann.delete("/moorings/1/boat").status() == 204
    expect ann.get("/moorings/1").json_at("swing") == "null"
    expect ann.patch("/moorings/1/boat", `{"chain":50}`).text_at("error") == "incomplete_boat"
    expect ann.patch("/moorings/1/boat", boat).status() == 200
  })
}

test "an owner edits only their own boat, and none of the mooring's other fields" {
  with_server(() => {
    (ann, bo) = (moor(harbormaster(), "ann", 1, east: 0), sign_up("bo").client)
    expect bo.patch("/moorings/1/boat", `{"chain":45}`).status() == 403
    expect bo.delete("/moorings/1/boat").status() == 403
    expect ann.patch("/moorings/1/boat", `{"depth":45}`).status() == 400
    expect ann.patch("/moorings/1/boat", `{"chain":null}`).status() == 400
    expect ann.patch("/moorings/2/boat", boat).status() == 404
  })
}

test "a change that crowds a neighbor is held, and the chart stays as it was" {
  with_server(() => {
    hal = harbormaster()
    ann = moor(hal, "ann", 1, east: 0)
    _ = moor(hal, "bo", 2, east: 135)
    before = ann.get("/moorings").body

    held = ann.patch("/moorings/1/boat", `{"name":"Puffin","length":25.1}`)
    expect held.status() == 202 and held.text_at("status") == "held"
    expect held.json_at("hazards.crowding") == `[{"neighbor":2,"gap":9.9,"needed":10.0}]`
    expect ann.get("/moorings").body == before
    expect ann.patch("/moorings/1/boat", `{"length":25}`).text_at("status") == "accepted"
  })
}

test "a change that would touch bottom, or leave the chain short, is held" {
  with_server(() => {
    ann = moor(harbormaster(), "ann", 1, east: 0)
    expect ann.patch("/moorings/1/boat", `{"draft":29.1}`).json_at("hazards.grounding.under_keel")
      == "0.9"
    expect ann.patch("/moorings/1/boat", `{"chain":39.9}`).json_at("hazards.short_chain.needed")
      == "40.0"
    expect ann.patch("/moorings/1/boat", `{"draft":29,"chain":40}`).status() == 200
  })
}

test "a boat that has hazards may be changed in ways that make them no worse" {
  with_server(() => {
    hal = harbormaster()
    ann = moor(hal, "ann", 1, east: 0)
    _ = moor(hal, "bo", 2, east: 130)
    _ = hal.patch("/moorings/1", `{"depth":3}`)
    for body in [`{"name":"Puffin"}`, `{"chain":49}`, `{"draft":3.5}`] {
      eased = ann.patch("/moorings/1/boat", body)
      expect eased.status() == 200 and eased.int_at("hazards.crowding.size") == 1
    }

    expect ann.patch("/moorings/1/boat", `{"chain":49.1}`).status() == 202
    expect ann.patch("/moorings/1/boat", `{"draft":3.6}`).status() == 202
  })
}

test "a crowded boat is held if it grows at high water, even if it shrinks at low" {
  with_server(() => {
    (hal, ann, _) = two_neighbors(apart: 130)
    _ = hal.patch("/harbor", `{"swing_clearance":15}`)

    // The radii would go from 60 and 50 feet to 58 and 50.8.
    held = ann.patch("/moorings/1/boat", `{"length":6,"chain":60}`)
    expect held.status() == 202 and held.json_at("hazards.crowding.0.gap") == "12.0"
  })
}

test "of two proposals that are safe alone and clash together, just one is accepted" {
  with_server(() => {
    hal = harbormaster()
    owners = [moor(hal, "ann", 1, east: 0), moor(hal, "bo", 2, east: 140)]
    statuses = simulate(only: [], () => tasks.map_index(2, i => {
      owners[i].patch("/moorings/{i + 1}/boat", `{"length":28}`).status()
    }))

    expect statuses.sorted() == [200, 202]
    expect hal.get("/hazards").int_at("items.size") == 0
  })
}

test "a held proposal is told the longest chain that works with the rest of it" {
  with_server(() => {
    hal = harbormaster()
    ann = moor(hal, "ann", 1, east: 0)
    _ = moor(hal, "bo", 2, east: 167)
    _ = moor(hal, "cy", 3, east: -500)

    // The circle may have a radius of 97 feet. That leaves 72 for the chain, which takes 78.
    expect ann.patch("/moorings/1/boat", `{"length":25,"chain":200}`).json_at("longest_chain")
      == "78.0"
    expect ann.patch("/moorings/1/boat", `{"length":25,"chain":78.1}`).status() == 202
    expect ann.patch("/moorings/1/boat", `{"length":25,"chain":78}`).status() == 200
  })
}

test "no chain is offered for a boat that's too long or too deep" {
  with_server(() => {
    hal = harbormaster()
    ann = moor(hal, "ann", 1, east: 0)
    _ = moor(hal, "bo", 2, east: 130)

    // High water needs 40 feet of chain, which reaches 26.5 at low water.
    expect ann.patch("/moorings/1/boat", `{"length":33.5}`).json_at("longest_chain") == "40.0"
    expect ann.patch("/moorings/1/boat", `{"length":33.6}`).json_at("longest_chain") == "null"
    expect ann.patch("/moorings/1/boat", `{"draft":30}`).json_at("longest_chain") == "null"
  })
}

test "a boat that's already too near the bottom is still told its longest chain" {
  (path, body) = each(("/harbor", `{"keel_clearance":2}`), ("/moorings/1", `{"depth":29.9}`))
  with_server(() => {
    (hal, ann, _) = two_neighbors(apart: 163)
    expect ann.patch("/moorings/1/boat", `{"draft":29}`).status() == 200
    expect hal.patch(path, body).status() == 200
    expect ann.get("/moorings/1").json_at("hazards.grounding") != "null"

    // Only the crowding holds this, so less chain is all that it needs.
    held = ann.patch("/moorings/1/boat", `{"chain":90}`)
    expect held.json_at("hazards.grounding") == "null"
    expect held.json_at("longest_chain") == if path == "/harbor" { "78.9" } else { "78.8" }
    taken_up = ann.patch("/moorings/1/boat", "\{\"chain\":{held.json_at("longest_chain")}}")
    expect taken_up.status() == 200 and taken_up.int_at("hazards.crowding.size") == 0

    // A deeper draft is held on any chain.
    expect ann.patch("/moorings/1/boat", `{"draft":29.1}`).json_at("longest_chain") == "null"
  })
}

const tern = `{"name":"Tern","length":20.0,"draft":4.0,"chain":50.0}`
const loon = `{"name":"Loon","length":24.0,"draft":3.0,"chain":45.0}`

fn haul(caller: TestClient) { expect caller.delete("/moorings/1/boat").status() == 204 }

fn hauled(caller: TestClient) -> Text { caller.get("/moorings/1").json_at("hauled") }

test "a boat that's taken off is kept with its mooring" {
  with_server(() => {
    (_, ann) = one_boat()
    expect hauled(ann) == "null"

    haul(ann)
    shown = ann.get("/moorings/1")
    expect shown.json_at("boat") == "null" and shown.json_at("swing") == "null"
    expect shown.json_at("hauled") == tern
  })
}

test "a boat is hauled as it was charted, and a second haul leaves it" {
  with_server(() => {
    (_, ann) = one_boat()
    expect ann.patch("/moorings/1/boat", `{"chain":55}`).status() == 200
    expect ann.patch("/moorings/1/boat", `{"chain":30}`).status() == 202
    for _ in 0..2 {
      haul(ann)
      expect hauled(ann) == `{"name":"Tern","length":20.0,"draft":4.0,"chain":55.0}`
    }
  })
}

test "a new boat borrows nothing from the hauled one, and takes its place" {
  with_server(() => {
    (_, ann) = one_boat()
    haul(ann)
    partial = ann.patch("/moorings/1/boat", `{"chain":60}`)
    expect partial.status() == 400 and partial.text_at("error") == "incomplete_boat"
    expect ann.patch("/moorings/1/boat", loon).status() == 200
    expect hauled(ann) == "null"

    haul(ann)
    expect hauled(ann) == loon
  })
}

test "a hauled boat outlasts a restart, and goes with its mooring" {
  with_server(() => {
    (hal, ann) = one_boat()
    haul(ann)
    kill()
    start([])
    expect hauled(ann) == tern

    expect hal.delete("/moorings/1").status() == 204
    expect add_mooring(hal, 1, east: 0).json_at("hauled") == "null"
  })
}

test "a chart that was saved before boats were hauled opens with its boats, and none hauled" {
  with_old_chart(() => {
    hal = harbormaster()
    listed = hal.get("/moorings")
    expect listed.int_at("items.size") == 2
    for i in 0..2 {
      expect listed.json_at("items.{i}.boat") == tern
      expect listed.json_at("items.{i}.hauled") == "null"
    }

    haul(hal)
    expect hauled(hal) == tern
  })
}

import server/scenarios { kill, start }
import ./scenes { two_neighbors, sign_up, set_owner, with_server }

with scenarios

test "a held proposal outlasts a crash, and is judged against the chart as it is now" {
  with_server(() => {
    (hal, ann, bo) = two_neighbors(apart: 130)
    id = ann.patch("/moorings/1/boat", `{"chain":78}`).text_at("id")
    kill()
    start([])
    held = hal.get("/proposals")
    expect held.text_at("items.0.id") == id and held.json_at("items.0.changes") == `{"chain":78.0}`
    expect held.json_at("items.0.longest_chain") == "50.0"

    // There's room now, but nothing is accepted until somebody asks again.
    _ = bo.delete("/moorings/2/boat")
    expect ann.get("/moorings/1/proposal").int_at("hazards.crowding.size") == 0
    expect ann.get("/moorings/1").json_at("boat.chain") == "50.0"
    expect ann.patch("/moorings/1/boat", `{"chain":78}`).status() == 200
    expect hal.get("/proposals").int_at("items.size") == 0
  })
}

test "a held proposal is merged with edits of other fields, and replaced by the next one held" {
  with_server(() => {
    (_, ann, _) = two_neighbors(apart: 130)
    _ = ann.patch("/moorings/1/boat", `{"chain":78}`)
    expect ann.patch("/moorings/1/boat", `{"length":12}`).status() == 200
    expect ann.get("/moorings/1/proposal").json_at("hazards.crowding.0.gap") == "-14.0"
    _ = ann.patch("/moorings/1/boat", `{"draft":30}`)
    expect ann.get("/moorings/1/proposal").json_at("changes") == `{"draft":30.0}`
  })
}

test "a held proposal ends when it's withdrawn or turned down, or its boat or its owner goes" {
  way = each(0..4)
  with_server(() => {
    (hal, ann, bo) = two_neighbors(apart: 130)
    _ = ann.patch("/moorings/1/boat", `{"chain":78}`)
    expect bo.delete("/moorings/1/proposal").status() == 403
    expect bo.get("/moorings/1/proposal").status() == 200
    _ = match way {
      0 => ann.delete("/moorings/1/proposal")
      1 => hal.delete("/moorings/1/proposal")
      2 => ann.delete("/moorings/1/boat")
      else => set_owner(hal, 1, sign_up("cy").id)
    }

    expect bo.get("/moorings/1/proposal").status() == 404
  })
}

import tasks
import server/scenarios { main_host, power_loss, start }
import ./scenes { harbormaster, moor, new_diver, survey, with_server }

with scenarios

test "a position that reveals a collision is recorded, and both boats are listed" {
  with_server(() => {
    hal = harbormaster()
    (ann, dee) = (moor(hal, "ann", 1, east: 0), new_diver(hal, "dee"))
    _ = moor(hal, "bo", 2, east: 140)
    expect survey(dee.client, 1, east: 5).int_at("hazards.crowding.size") == 0

    recorded = survey(dee.client, 1, east: 35)
    expect recorded.status() == 201
    expect recorded.json_at("hazards.crowding") == `[{"neighbor":2,"gap":-15.0,"needed":10.0}]`
    expect ann.get("/hazards").int_at("items.size") == 2

    history = ann.get("/moorings/1/surveys")
    expect history.json_at("items.0.anchor.east") == "35.0"
      and history.text_at("items.0.diver") == dee.id
    expect history.json_at("items.1.anchor.east") == "5.0"
    expect ann.get("/moorings/2/surveys").int_at("items.size") == 0
  })
}

test "only a diver records a position, and only while they are one" {
  with_server(() => {
    hal = harbormaster()
    (ann, dee) = (moor(hal, "ann", 1, east: 0), new_diver(hal, "dee"))
    expect hal.get("/members").text_at("items.2.role") == "diver"
    expect survey(ann, 1, east: 5).status() == 403
    expect survey(dee.client, 2, east: 5).status() == 404
    expect dee.client.patch("/moorings/1/boat", `{"chain":45}`).status() == 403
    expect dee.client.delete("/divers/{dee.id}").status() == 403
    expect hal.delete("/divers/{dee.id}").status() == 204
    expect survey(dee.client, 1, east: 5).status() == 403
  })
}

test "an owner, a diver and the harbormaster edit one mooring at once, and every edit is kept" {
  with_server(() => {
    hal = harbormaster()
    (ann, dee) = (moor(hal, "ann", 1, east: 0), new_diver(hal, "dee").client)
    _ = simulate(only: [], () => tasks.map_index(4, i => match i {
      0 => ann.patch("/moorings/1/boat", `{"chain":52}`)
      1 => ann.patch("/moorings/1/boat", `{"length":22}`)
      2 => survey(dee, 1, east: 7)
      else => hal.patch("/moorings/1", `{"depth":20}`)
    }))

    merged = ann.get("/moorings/1")
    expect merged.json_at("anchor.east") == "7.0" and merged.json_at("swing.low_water") == "70.0"
  })
}

// `set_disk_fault(:full)` would fail even the writes that use the store's reserve.
test "a position is recorded when the disk is too full for an owner's edit" {
  owner_is_first = each(true, false)
  with_server(() => {
    hal = harbormaster()
    (ann, dee) = (moor(hal, "ann", 1, east: 0), new_diver(hal, "dee").client)
    main_host().edit_disk(disk => disk.free_bytes = 0)
    if owner_is_first {
      expect ann.patch("/moorings/1/boat", `{"chain":45}`).status() == 507
    }

    expect survey(dee, 1, east: 7).status() == 201
    expect ann.patch("/moorings/1/boat", `{"chain":45}`).status() == 507

    power_loss()
    start([])
    expect ann.get("/moorings/1").json_at("anchor.east") == "7.0"
  })
}

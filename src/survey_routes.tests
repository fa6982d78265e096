import json
import random { Rng }
import sim
import tasks
import server/scenarios { main_host, power_loss, start }
import ./feet { Feet }
import ./scenes {
  add_mooring, harbormaster, new_diver, one_boat, propose, survey, survey_as_written, two_neighbors,
  with_server,
}

with scenarios

test "a position that reveals a collision is recorded, and both boats are listed" {
  with_server(() => {
    (hal, ann, _) = two_neighbors(apart: 140)
    dee = new_diver(hal, "dee")
    expect survey(dee.client, 1, east: 5).int_at("hazards.crowding.size") == 0

    recorded = survey(dee.client, 1, east: 35)
    expect recorded.status() == 201
    expect recorded.json_at("hazards.crowding") == `[{"neighbor":2,"gap":-15.0,"needed":10.0}]`
    expect ann.get("/hazards").int_at("items.size") == 2

    history = ann.get("/moorings/1/surveys")
    expect history.json_at("items.0.anchor.east") == "35.0"
      and history.text_at("items.0.diver") == dee.id
    expect history.json_at("items.1.anchor.east") == "5.0"
    expect ann.get("/moorings/2/surveys").int_at("items.size") == 0
  })
}

test "a position that was converted from metres is recorded, and reveals its collision" {
  with_server(() => {
    (hal, _, _) = two_neighbors(apart: 162)
    recorded = survey_as_written(new_diver(hal, "dee").client, 2, "100.06561679790026", "0")
    expect recorded.status() == 201
    expect recorded.json_at("anchor") == `{"east":100.1,"north":0.0}`
    expect recorded.json_at("hazards.crowding") == `[{"neighbor":1,"gap":-19.9,"needed":10.0}]`
    expect hal.get("/moorings/2/surveys").json_at("items.0.anchor") == `{"east":100.1,"north":0.0}`
  })
}

test "a position is rounded to the nearest tenth, and a half goes away from zero" {
  with_server(() => {
    (hal, _, _) = two_neighbors(apart: 162)
    for (east, north, charted) in [
      ("162.25", "-0.25", `{"east":162.3,"north":-0.3}`),
      ("162.35", "1e-7", `{"east":162.4,"north":0.0}`),
      ("1.62049e2", "-0.04", `{"east":162.0,"north":0.0}`),
      ("100000.04", "0", `{"east":100000.0,"north":0.0}`),
      ("4.9406564584124654e-324", "-1.0000004E+05", `{"east":0.0,"north":-100000.0}`),
      ("0e400", "5e-2", `{"east":0.0,"north":0.1}`),

      // A float can't tell these from 162.35 and -100000.05.
      ("162.34999999999999", "-100000.049999999999", `{"east":162.3,"north":-100000.0}`),

      // Any measurement may be sent in quotes.
      (`"162.5"`, `"-0.25"`, `{"east":162.5,"north":-0.3}`),
    ] {
      expect survey_as_written(hal, 2, east, north).status() == 201
      expect hal.get("/moorings/2").json_at("anchor") == charted
      expect hal.get("/moorings/2/surveys").json_at("items.0.anchor") == charted
    }
  })
}

test "a position is refused if it's out of range once it's rounded, or isn't a number" {
  with_server(() => {
    (hal, _, _) = two_neighbors(apart: 162)
    for bad in ["100000.05", "-100000.05", "1e17", "1.7976931348623157e308", `"NaN"`, "true"] {
      (east, north) = (survey_as_written(hal, 2, bad, "0"), survey_as_written(hal, 2, "0", bad))
      expect east.status() == 400 and east.text_at("field") == "anchor.east"
      expect north.status() == 400 and north.text_at("field") == "anchor.north"
    }

    expect hal.get("/moorings/2/surveys").int_at("items.size") == 0
  })
}

test "no other measurement is rounded" {
  with_server(() => {
    (hal, ann, _) = two_neighbors(apart: 162)
    expect propose(ann, `{"chain":50.25}`).status() == 400
    new_mooring = `{"number":3,"anchor":{"east":500.25,"north":0},"depth":30}`
    expect hal.post("/moorings", new_mooring).status() == 400
  })
}

test "only a diver records a position, and only while they are one" {
  with_server(() => {
    (hal, ann) = one_boat()
    dee = new_diver(hal, "dee")
    expect hal.get("/members").text_at("items.2.role") == "diver"
    expect survey(ann, 1, east: 5).status() == 403
    expect survey(dee.client, 2, east: 5).status() == 404
    expect propose(dee.client, `{"chain":45}`).status() == 403
    expect dee.client.delete("/divers/{dee.id}").status() == 403
    expect hal.delete("/divers/{dee.id}").status() == 204
    expect survey(dee.client, 1, east: 5).status() == 403
  })
}

test "an owner, a diver and the harbormaster edit one mooring at once, and every edit is kept" {
  with_server(() => {
    (hal, ann) = one_boat()
    dee = new_diver(hal, "dee").client
    _ = simulate(only: [], () => tasks.map_index(4, i => match i {
      0 => propose(ann, `{"chain":52}`)
      1 => propose(ann, `{"length":22}`)
      2 => survey(dee, 1, east: 7)
      else => hal.patch("/moorings/1", `{"depth":20}`)
    }))

    merged = ann.get("/moorings/1")
    expect merged.json_at("anchor.east") == "7.0" and merged.json_at("swing.low_water") == "70.0"
  })
}

// `set_disk_fault(:full)` would fail even the writes that use the store's reserve.
test "a position is recorded when the disk is too full for an owner's edit" {
  owner_is_first = each(true, false)
  with_server(() => {
    (hal, ann) = one_boat()
    dee = new_diver(hal, "dee").client
    main_host().edit_disk(disk => disk.free_bytes = 0)
    if owner_is_first { expect propose(ann, `{"chain":45}`).status() == 507 }

    expect survey(dee, 1, east: 7).status() == 201
    expect propose(ann, `{"chain":45}`).status() == 507

    power_loss()
    start([])
    expect ann.get("/moorings/1").json_at("anchor.east") == "7.0"
  })
}

// Writes `digits` times 10 to the power `scale`, with its point moved to suit the exponent.
fn spell(digits: Int, scale: Int, exponent: Int) -> Text {
  places = exponent - scale
  if places <= 0 {
    return if digits == 0 { "0" } else { "{digits}" + "0".repeat(-places) }
  }

  padded = digits.zero_pad(places + 1)
  "{padded[..padded.size - places]}.{padded[padded.size - places..]}"
}

// Starts from the answer, so it does no rounding of its own. Returns a tenth, which may be just out
// of range, and a number within half a tenth of it, written in any of the ways that a program
// might.
fn draw_coordinate(edit rng: Rng) -> (Feet, Text) {
  tenths = [0, 1, rng.below(100), rng.below(1_000_000), 1_000_000, 1_000_001][rng.below(6)]
  extra_places = 1 + rng.below(18 - "{tenths}".size)
  tenth = 10.pow(extra_places)
  offset = [-tenth / 2, tenth / 2 - 1, 0, rng.below(tenth) - tenth / 2][rng.below(4)]
  digits = tenths * tenth + if tenths == 0 { max(offset, 0) } else { offset }

  exponent = [0, 0, rng.below(13) - 6, rng.below(661) - 330][rng.below(4)]
  marker = [["e", "E"], ["e+", "E0"]][if exponent < 0 { 0 } else { rng.below(2) }][rng.below(2)]
  suffix = if exponent == 0 and rng.below(4) > 0 { "" } else { "{marker}{exponent}" }
  written = spell(digits, scale: -1 - extra_places, exponent) + suffix
  if rng.below(2) == 0 {
    (Feet.units(tenths), written)
  } else {
    (Feet.units(-tenths), "-{written}")
  }
}

test "however a position is written, it's recorded at the nearest tenth" (seed: sim.Seed) {
  with_server(() => {
    hal = harbormaster()
    _ = add_mooring(hal, 1, east: 0)
    var rng = random.new(seed)
    for _ in 0..50 {
      (east, east_written) = draw_coordinate(edit rng)
      (north, north_written) = draw_coordinate(edit rng)
      reply = survey_as_written(hal, 1, east_written, north_written)
      if max(east.abs(), north.abs()) > 100_000 {
        expect reply.status() == 400
        continue
      }

      anchor = json.object().put("east", east).put("north", north).finish()
      expect reply.status() == 201 and reply.json_at("anchor") == anchor
      expect hal.get("/moorings/1/surveys?limit=1").json_at("items.0.anchor") == anchor
    }
  })
}

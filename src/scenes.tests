// Helpers for the tests that run the real server on a simulated network, disk and clock.
import json
import server/scenarios { Reply, TestClient, anonymous, as_user }
import ./main

pub fn with_server(scene: fn()) {
  settings: List<Text> = ["HARBORMASTER_NAME=hal", "HARBORMASTER_PASSWORD=hal password"]
  scenarios.run(main.main, settings: settings, scene)
}

pub data Person { id: Text, client: TestClient }

fn enter(path: Str, name: Str) -> Person {
  reply = anonymous().post(path, "name={name}&password={name}+password", :form)
  Person { id: reply.text_at("id"), client: as_user(name).with_login(reply) }
}

pub fn sign_up(name: Str) -> Person { enter("/join", name) }

pub fn harbormaster() -> TestClient { enter("/login", "hal").client }

// The tests' moorings lie on a line from west to east, in 30 feet of water.
pub fn add_mooring(hal: TestClient, number: Int, east: Int) -> Reply {
  anchor = json.object().put("east", east).put("north", 0)
  hal.post(
    "/moorings",
    json.object().put("number", number).object("anchor", anchor).put("depth", 30).finish(),
  )
}

pub fn set_owner(hal: TestClient, number: Int, id: Str) -> Reply {
  hal.patch("/moorings/{number}", json.object().put("owner", id).finish())
}

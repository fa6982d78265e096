// Fills the built server's memory until an owner's proposal is turned away, and sees that surveys
// are still recorded. What fills it is the replies that it keeps for repeats of the diver's calls.
import exec
import json
import tasks
import web
import ./built_server { call, enter, haul, is_shut_out, logs_out_everywhere, moor, start, stop }

// With this many boats on one spot, a survey's reply is nearly as large as any that's kept.
const boats = 40

// Fails unless it's recorded.
fn survey(diver: web.Client, number: Int, east: Int, key: Str) {
  body = json.object().object("anchor", json.object().put("east", east).put("north", 0)).finish()
  _ = diver.request("/moorings/{number}/surveys", web.Request {
    method: "POST",
    headers: [("idempotency-key", key)],
    body: :bytes("application/json", body),
  })
}

// Sends a proposal that would be held, and withdraws it if it is.
fn is_turned_away(owner: web.Client) -> Bool {
  proposal = web.Request { method: "PATCH", body: :bytes("application/json", `{"draft":40}`) }
  :response(reply) = owner.send("/moorings/1/boat", proposal) else panic("there was no reply")
  if reply.status == 507 { return true }
  _ = owner.request("/moorings/1/proposal", web.Request { method: "DELETE" })
  false
}

fn start_small() -> exec.Child { start([exec.EnvVar { name: "STET_MEMORY", value: "64M" }]) }

fn main() {
  var server = start_small()
  (_, hal) = enter("/login", "hal")
  (owner_id, owner) = enter("/join", "ann")
  (diver_id, diver) = enter("/join", "dee")
  _ = hal.request("/divers/{diver_id}", web.Request { method: "PUT" })
  for number in 1..=boats {
    if not moor(hal, number) { panic("a boat was held") }
    survey(diver, number, east: 0, key: "first-{number}")
  }

  _ = call(hal, "PATCH", "/moorings/1", json.object().put("owner", owner_id).finish())

  var rounds = 0
  while not is_turned_away(owner) {
    rounds += 1
    if rounds > 2_000 { panic("memory never filled") }
    _ = tasks.map_index(boats, 8, i => survey(diver, i + 1, east: 0, key: "{rounds}-{i}"))
  }

  for number in 1..=boats { survey(diver, number, east: 7, key: "last-{number}") }
  if not haul(owner, 1) { panic("a boat couldn't be taken off") }
  if not logs_out_everywhere(diver) { panic("a token couldn't be ended") }

  _ = exec.stop(server, :kill, 0s)
  server = start_small()
  if call(owner, "GET", "/moorings/{boats}").at("anchor").at("east").float() != 7.0 {
    panic("a survey was lost")
  }

  if not is_shut_out(diver) { panic("an ended token got in") }

  stop(server)
}

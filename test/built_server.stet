// Helpers for the scripts, which are run with the program in PROGRAM, and its address in URL.
import exec
import json
import settings
import web

pub const password = "a long password"

// The harbormaster is "hal".
pub fn start(take more_settings: List<exec.EnvVar> = []) -> exec.Child {
  program = settings.program("PROGRAM") else panic("PROGRAM isn't set")
  options = exec.Start {
    output: :pipe,
    error: :discard,
    settings: more_settings + [
      exec.EnvVar { name: "HARBORMASTER_NAME", value: "hal" },
      exec.EnvVar { name: "HARBORMASTER_PASSWORD", value: password },
    ],
    overrides: exec.any_environment(),
  }

  :started(server) = exec.start(program, options) else panic("the server didn't start")
  if Exec.stream(server, :output)?.next() is none { panic("the server didn't start") }
  server
}

pub fn stop(server: exec.Child) {
  if exec.stop(server, :term, 10s) is not :exited(0) { panic("the server didn't stop cleanly") }
}

// Fails unless the status is a 2xx.
pub fn call(api: web.Client, method: Str, path: Url, body: Str = "") -> json.Doc {
  sent: web.Body = if body.is_empty() { :empty } else { :bytes("application/json", body) }
  json.parse(api.request(path, web.Request { method, body: sent, max_body: 64 << 20 }).body)
}

// Whether the call gets 409 with this code.
pub fn conflicts(api: web.Client, method: Str, path: Url, body: Str, code: Str) -> Bool {
  api.send(path, web.Request { method, body: :bytes("application/json", body) }) is :response(reply)
    and reply.status == 409
    and json.parse(reply.body).at("error").text() == code
}

// Whether the token is shut out afterward.
pub fn logs_out_everywhere(api: web.Client) -> Bool {
  api.request("/logout/all", web.Request { method: "POST" }).status == 204 and is_shut_out(api)
}

pub fn is_shut_out(api: web.Client) -> Bool {
  api.send("/harbor", web.Request {}) is :response(reply) and reply.status == 401
}

pub fn count_items(api: web.Client, path: Url) -> Int {
  call(api, "GET", path).at("items").items().count()
}

pub fn step<E>(name: Str, holds: fn() -> Bool fails E) {
  began = Clock.monotonic()
  if not holds() { panic("wrong answer: {name}") }
  Console.print("{name}: {(Clock.monotonic() - began).ms()} ms")
}

// Joins or logs in. Returns the member's id, and a client that calls as them.
pub fn enter(path: Url, name: Str) -> (Text, web.Client) {
  url = settings.url("URL") else panic("URL isn't set")
  var api = web.Client { site: web.site(url) }
  member =
    call(api, "POST", path, json.object().put("name", name).put("password", password).finish())
  api.auth = web.bearer_from_secret(copy member.at("token").text(), url)
  (member.at("id").text(), api)
}

pub fn haul(api: web.Client, number: Int) -> Bool {
  api.request("/moorings/{number}/boat", web.Request { method: "DELETE" }).status == 204
}

pub fn is_launched(api: web.Client, number: Int) -> Bool {
  call(api, "POST", "/moorings/{number}/boat/launch").at("status").text() == "accepted"
}

// Rows of 60, with exactly the clearance between one circle and the next.
pub fn moor(api: web.Client, number: Int) -> Bool {
  anchor = json.object().put("east", number % 60 * 130).put("north", number / 60 * 130)
  _ = call(
    api,
    "POST",
    "/moorings",
    json.object().put("number", number).object("anchor", anchor).put("depth", 30).finish(),
  )
  boat =
    json.object().put("name", "n".repeat(200)).put("length", 20).put("draft", 4).put("chain", 50)
  call(api, "PATCH", "/moorings/{number}/boat", boat.finish()).at("status").text() == "accepted"
}

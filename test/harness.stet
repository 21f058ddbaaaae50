// How the scripts start the built server, and call it.
import exec
import json
import settings
import time
import web
import /src/plan { Plan }

const admin_token = "the-administrators-long-token"

// Starts the server, and waits until it says that it's ready.
pub fn start(memory: Literal? = none) -> exec.Child {
  program = settings.program("PROGRAM") else panic("PROGRAM isn't set")
  var variables: List<exec.EnvVar> = [exec.EnvVar { name: "ADMIN_TOKEN", value: admin_token }]
  if memory is some(limit) {
    variables.push(exec.EnvVar { name: "STET_MEMORY", value: "{limit}" })
  }

  options = exec.Start { output: :pipe, settings: variables, overrides: exec.any_environment() }
  :started(server) = exec.start(program, options) else panic("the server didn't start")
  if Exec.stream(server, :output)?.next() is none { panic("the server didn't start") }
  server
}

pub fn timed<E>(what: Literal, work: fn() fails E) {
  began = Clock.monotonic()
  work()
  Console.print("{what}: {Clock.monotonic() - began}")
}

fn client_with(token: Str) -> web.Client {
  url = settings.url("URL") else panic("URL isn't set")
  web.Client { site: web.site(url), auth: web.bearer_from_secret(copy token, url) }
}

pub fn admin() -> web.Client { client_with(admin_token) }

// Every request goes through this, which returns the answer whatever its status.
fn call(
  client: web.Client,
  method: Str,
  path: Url,
  body: Str? = none,
  headers: [(Str, Str)] = [],
) -> web.Response {
  var request = web.Request { method, headers }
  if body is some(text) { request.body = :bytes("application/json", text) }
  :response(reply) = client.send(path, request) else panic("there was no answer")
  reply
}

// Returns the body of an answer that has to be a success.
pub fn json_in(reply: web.Response) -> json.Tree {
  if not reply.ok() { panic("a request got {reply.status}") }
  reply.parse_json<json.Tree>()
}

pub fn is_granted(reply: web.Response) -> Bool { json_in(reply).at("granted").bool() }

pub fn get(client: web.Client, path: Url) -> web.Response { call(client, "GET", path) }

pub fn set_plan(plan: Plan) {
  month = time.date(Clock.now()).year_month()
  reply = call(admin(), "PUT", "/plans/{month}", json.encode(plan))
  if not reply.ok() { panic("the plan got {reply.status}") }
}

// One of a team's applications.
pub data App { client: web.Client, team: Text }

pub fn app_of(team: Str) -> App {
  key = json_in(call(admin(), "POST", "/teams/{team}/keys", `{"role":"app"}`))
  App { client: client_with(key.at("token").text()), team }
}

fn units_json(units: Int) -> Text { json.object().put("units", units).finish() }

pub fn App.spend(self, units: Int, idempotency_key: Str? = none) -> web.Response {
  var headers = List<(Str, Str)>()
  if idempotency_key is some(key) { headers.push(("idempotency-key", key)) }
  call(@client, "POST", "/teams/{@team}/spend", units_json(units), headers)
}

pub fn App.spend_with_body(self, body: Str) -> web.Response {
  call(@client, "POST", "/teams/{@team}/spend", body)
}

pub fn App.lease(self, units: Int) -> web.Response {
  call(@client, "POST", "/teams/{@team}/leases", units_json(units))
}

pub fn App.settle(self, id: Str, cost: Int) -> web.Response {
  call(@client, "POST", "/teams/{@team}/leases/{id}/settle", units_json(cost))
}

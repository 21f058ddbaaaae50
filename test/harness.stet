// How the scripts start the built server, and call it.
import exec
import settings
import time
import web

pub const admin_token = "the-administrators-long-token"

// Starts the server, and waits until it says that it's ready.
pub fn start(memory: Literal? = none) -> exec.Child {
  program = settings.program("PROGRAM") else panic("PROGRAM isn't set")
  var variables: List<exec.EnvVar> = [exec.EnvVar { name: "ADMIN_TOKEN", value: admin_token }]
  if memory is some(limit) {
    variables.push(exec.EnvVar { name: "STET_MEMORY", value: "{limit}" })
  }

  options = exec.Start { output: :pipe, settings: variables, overrides: exec.any_environment() }
  :started(server) = exec.start(program, options) else panic("the server didn't start")
  if Exec.stream(server, :output)?.next() is none { panic("the server didn't start") }
  server
}

pub fn client_with(token: Str) -> web.Client {
  url = settings.url("URL") else panic("URL isn't set")
  web.Client { site: web.site(url), auth: web.bearer_from_secret(copy token, url) }
}

pub fn timed<E>(what: Literal, work: fn() fails E) {
  began = Clock.monotonic()
  work()
  Console.print("{what}: {Clock.monotonic() - began}")
}

pub fn set_plan(admin: web.Client, plan: Str) {
  month = time.date(Clock.now()).year_month()
  _ = admin.request("/plans/{month}", web.Request {
    method: "PUT",
    body: :bytes("application/json", plan),
  })
}

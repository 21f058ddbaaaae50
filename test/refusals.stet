// Runs the built server with little memory, and has one team refused more often than that could
// hold the answers to. A busy team has to get its protected units afterward.
import exec
import json
import tasks
import web
import ./harness { admin_token, client_with, set_plan, start, timed }

const memory: Literal = "48M"
const refusal_count = 100_000

// The store turns away callers with 1,000 idempotency keys first, when memory runs short.
const grant_count = 1500

// On any day of the month, more is protected for search than it spends here.
const plan = `
  {"pool":100000,"departments":[
    {"name":"product","guarantee":100000,"ceiling":100000,"teams":[
      {"name":"search","guarantee":100000,"ceiling":100000}]},
    {"name":"finance","guarantee":0,"ceiling":100000,"teams":[
      {"name":"billing","guarantee":0,"ceiling":100000}]}]}
  `

fn app_of(team: Str) -> web.Client {
  key = client_with(admin_token).post_json<json.Tree>("/teams/{team}/keys", `{"role":"app"}`)
  client_with(key.at("token").text())
}

// Fails unless the answer is a 2xx.
fn is_granted(app: web.Client, team: Str, units: Int, job: Int) -> Bool {
  reply = app.request("/teams/{team}/spend", web.Request {
    method: "POST",
    headers: [("idempotency-key", "job-{job}")],
    body: :bytes("application/json", json.object().put("units", units).finish()),
  })

  json.parse(reply.full_body()).at("granted").bool()
}

fn main() {
  server = start(memory)
  set_plan(client_with(admin_token), plan)
  (search, billing) = (app_of("search"), app_of("billing"))

  timed("grants", () => {
    answers =
      tasks.map_index(grant_count, max_tasks: 16, job => is_granted(search, "search", 1, job))
    if answers.has(false) { panic("search was refused a protected unit") }
  })

  timed("refusals", () => {
    answers = tasks.map_index(
      refusal_count,
      max_tasks: 16,
      job => is_granted(billing, "billing", 98_500, job),
    )
    if answers.has(true) { panic("billing was granted search's protected units") }
  })

  if not is_granted(search, "search", 1, grant_count) {
    panic("search was refused a protected unit")
  }

  if exec.stop(server, :term, 10s) is not :exited(0) { panic("the server didn't stop cleanly") }
}

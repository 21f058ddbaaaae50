// Has one team lease until it has 1,000,000 leases kept, in the built server. Even after a crash,
// it then gets no more, but can still spend and settle. This takes minutes, so the gate leaves it
// out. README.md says how to run it.
import exec
import json
import tasks
import time
import web
import /test/harness { admin_token, client_with, set_plan, start, timed }

const kept_limit = 1_000_000

const plan = `
  {"pool":200000,"departments":[
    {"name":"product","guarantee":200000,"ceiling":200000,"teams":[
      {"name":"search","guarantee":100000,"ceiling":100000},
      {"name":"mobile","guarantee":100000,"ceiling":100000}]}]}
  `

fn app_of(team: Str) -> web.Client {
  key = client_with(admin_token).post_json<json.Tree>("/teams/{team}/keys", `{"role":"app"}`)
  client_with(key.at("token").text())
}

// Returns the lease's id, and fails unless it's granted.
fn lease(app: web.Client, team: Str) -> Text {
  app.post_json<json.Tree>("/teams/{team}/leases", `{"units":10}`).at("id").text()
}

fn settle(app: web.Client, id: Str, cost: Int) {
  body = json.object().put("units", cost).finish()
  _ = app.post_json<json.Tree>("/teams/search/leases/{id}/settle", body)
}

fn expect_too_many(app: web.Client) {
  request = web.Request { method: "POST", body: :bytes("application/json", `{"units":10}`) }
  :response(reply) = app.send("/teams/search/leases", request) else panic("there was no answer")
  if reply.status != 409 or json.parse(reply.body).at("error").text() != "too_many_leases" {
    panic("a lease past the limit wasn't refused")
  }
}

fn main() {
  // Open leases would expire if the month ended during the run.
  if time.date(Clock.now() + 30m).month != time.date(Clock.now()).month { _ = tasks.sleep(30m) }

  var server = start()
  set_plan(client_with(admin_token), plan)
  (search, mobile) = (app_of("search"), app_of("mobile"))
  timed("lease and settle", () => {
    _ = tasks.map_index(
      kept_limit - 1,
      max_tasks: 64,
      _ => settle(search, lease(search, "search"), 0),
    )
  })

  last = lease(search, "search")
  timed("refuse", () => expect_too_many(search))
  _ = exec.stop(server, :kill, 0s)
  timed("restart", () => server = start())

  settle(search, last, 11)
  expect_too_many(search)
  _ = lease(mobile, "mobile")
  _ = search.post_json<json.Tree>("/teams/search/spend", `{"units":1}`)
  if search.get_json<json.Tree>("/teams/search").at("team").at("used").int() != 12 {
    panic("the usage isn't what was settled and spent")
  }

  if exec.stop(server, :term, 30s) is not :exited(0) { panic("the server didn't stop cleanly") }
}

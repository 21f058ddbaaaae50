// Removes the data folder while the built server runs. Once a spend has failed for that, the server
// has to say that it isn't ready.
import exec
import io
import json
import tasks
import web
import ./harness { admin_token, client_with, set_plan, start }

const plan = `
  {"pool":10000,"departments":[
    {"name":"product","guarantee":6000,"ceiling":9000,"teams":[
      {"name":"search","guarantee":3000,"ceiling":8000}]}]}
  `

fn status_of(client: web.Client, path: Url, request: web.Request) -> Int {
  :response(reply) = client.send(path, request) else panic("there was no answer")
  reply.status
}

fn spend(app: web.Client, body: Str) -> Int {
  status_of(app, "/teams/search/spend", web.Request {
    method: "POST",
    body: :bytes("application/json", body),
  })
}

// The server may reuse its last answer for a moment.
fn health(client: web.Client) -> Int {
  _ = tasks.sleep(1s)
  status_of(client, "/healthz", web.Request {})
}

fn main() {
  (server, admin) = (start(), client_with(admin_token))
  set_plan(admin, plan)
  key = admin.post_json<json.Tree>("/teams/search/keys", `{"role":"app"}`)
  app = client_with(key.at("token").text())
  if (spend(app, `{"units":9000}`), spend(app, "[]"), health(app)) != (200, 400, 200) {
    panic("a refusal or a bad request left the server not ready")
  }

  // It may take the server a second to notice.
  io.remove_tree("data")
  _ = tasks.sleep(2s)
  if spend(app, `{"units":1}`) != 503 { panic("a spend was answered with no data folder") }
  if health(app) != 503 { panic("the server is ready, though it can't save") }
  _ = exec.stop(server, :kill, 0s)
}

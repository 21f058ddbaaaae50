// Removes the data folder while the built server runs. Once a spend has failed for that, the server
// has to say that it isn't ready.
import exec
import io
import tasks
import /src/plan { DepartmentPlan, Plan, TeamPlan }
import ./harness { App, app_of, get, set_plan, start }

const one_team_plan = Plan {
  pool: 10_000,
  departments: [
    DepartmentPlan {
      name: "product",
      guarantee: 6000,
      ceiling: 9000,
      teams: [TeamPlan { name: "search", guarantee: 3000, ceiling: 8000 }],
    },
  ],
}

// The server may reuse its last answer for a moment.
fn health(app: App) -> Int {
  _ = tasks.sleep(1s)
  get(app.client, "/healthz").status
}

fn main() {
  server = start()
  set_plan(one_team_plan)
  app = app_of("search")
  if (app.spend(9000).status, app.spend_with_body("[]").status, health(app)) != (200, 400, 200) {
    panic("a refusal or a bad request left the server not ready")
  }

  // It may take the server a second to notice.
  io.remove_tree("data")
  _ = tasks.sleep(2s)
  if app.spend(1).status != 503 { panic("a spend was answered with no data folder") }
  if health(app) != 503 { panic("the server is ready, though it can't save") }
  _ = exec.stop(server, :kill, 0s)
}

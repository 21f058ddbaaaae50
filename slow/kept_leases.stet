// Has one team lease until it has 1,000,000 leases kept, in the built server. Even after a crash,
// it then gets no more, but can still spend and settle. This takes minutes, so the gate leaves it
// out. README.md says how to run it.
import exec
import tasks
import time
import /src/plan { DepartmentPlan, Plan, TeamPlan }
import /test/harness { App, app_of, get, json_in, set_plan, start, timed }

const kept_limit = 1_000_000

const two_teams_plan = Plan {
  pool: 200_000,
  departments: [
    DepartmentPlan {
      name: "product",
      guarantee: 200_000,
      ceiling: 200_000,
      teams: [
        TeamPlan { name: "search", guarantee: 100_000, ceiling: 100_000 },
        TeamPlan { name: "mobile", guarantee: 100_000, ceiling: 100_000 },
      ],
    },
  ],
}

// Returns the lease's id, and fails unless it's granted.
fn new_lease(app: App) -> Text { json_in(app.lease(10)).at("id").text() }

fn expect_too_many(app: App) {
  reply = app.lease(10)
  if reply.status != 409 or reply.json().at("error").text() != "too_many_leases" {
    panic("a lease past the limit wasn't refused")
  }
}

fn main() {
  // Open leases would expire if the month ended during the run.
  if time.date(Clock.now() + 30m).month != time.date(Clock.now()).month { _ = tasks.sleep(30m) }

  var server = start()
  set_plan(two_teams_plan)
  (search, mobile) = (app_of("search"), app_of("mobile"))
  timed("lease and settle", () => {
    _ = tasks.map_index(kept_limit - 1, max_tasks: 64, _ => {
      _ = json_in(search.settle(new_lease(search), 0))
    })
  })

  last = new_lease(search)
  timed("refuse", () => expect_too_many(search))
  _ = exec.stop(server, :kill, 0s)
  timed("restart", () => server = start())

  _ = json_in(search.settle(last, 11))
  expect_too_many(search)
  _ = new_lease(mobile)
  _ = json_in(search.spend(1))
  if json_in(get(search.client, "/teams/search")).at("team").at("used").int() != 12 {
    panic("the usage isn't what was settled and spent")
  }

  if exec.stop(server, :term, 30s) is not :exited(0) { panic("the server didn't stop cleanly") }
}

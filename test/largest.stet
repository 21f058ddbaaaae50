// Runs the built server with the largest plan: 100 departments of 100 teams, with the longest names
// and the largest pool. It spends from many connections at once, kills the server, and checks that
// every grant was kept. Then it does the same with as many leases as a team can have.
import exec
import json
import tasks
import time
import web
import ./harness { admin_token, client_with, set_plan, start, timed }

const pool = 1_000_000_000_000_000
const team_guarantee = 50_000_000_000
const spend_count = 400
const lease_count = 1000

fn name_of(kind: Str, number: Int) -> Text { "{kind}-{number}".pad_end(64, '_') }

fn terms(name: Str, guarantee: Int) -> Text {
  `"name":` + json.quote(name) + ",\"guarantee\":{guarantee},\"ceiling\":{pool},\"weight\":1000"
}

fn largest_plan() -> Text {
  departments = List.filled_by(100, d => {
    teams = List.filled_by(100, t => "\{{terms(name_of("team", d * 100 + t), team_guarantee)}}")
    "\{{terms(name_of("department", d), team_guarantee * 100)},\"teams\":[{teams.join(",")}]}"
  })

  "\{\"pool\":{pool},\"departments\":[{departments.join(",")}]}"
}

fn units_json(units: Int) -> Text { json.object().put("units", units).finish() }

// Half of these leases borrow, and each is settled for this percentage of its units.
fn lease_and_settle(edit server: exec.Child, admin: web.Client, number: Int, percent: Int) {
  // They would expire if the month ended during the run.
  if time.date(Clock.now() + 1m).month != time.date(Clock.now()).month { _ = tasks.sleep(1m) }

  (team, units) = (name_of("team", number), team_guarantee * 2 / lease_count)
  key = admin.post_json<json.Tree>("/teams/{team}/keys", `{"role":"app"}`)
  app = client_with(key.at("token").text())
  timed("lease", () => {
    _ = tasks.map_index(lease_count, max_tasks: 16, _ => {
      app.post_json<json.Tree>("/teams/{team}/leases", units_json(units)).at("id").text()
    })
  })

  _ = exec.stop(server, :kill, 0s)
  server = start()
  var ids = List<Text>()
  timed("list", () => {
    ids = app.get_json<json.Tree>("/teams/{team}/leases")
      .at("leases")
      .items()
      .map(it => it.at("id").text())
  })

  if ids.size != lease_count { panic("a lease was lost") }

  // Whether these hold a share depends on how much is leased.
  timed("refuse", () => {
    _ = tasks.map_index(spend_count, max_tasks: 16, _ => {
      decision = app.post_json<json.Tree>("/teams/{team}/spend", units_json(pool))
      if decision.at("granted").bool() { panic("the whole pool was granted") }
    })
  })

  cost = units * percent / 100
  timed("settle", () => {
    _ = tasks.map(ids, max_tasks: 16, id => {
      app.post_json<json.Tree>("/teams/{team}/leases/{id}/settle", units_json(cost))
    })
  })

  report = app.get_json<json.Tree>("/teams/{team}")
  if report.at("team").at("used").int() != cost * lease_count or report.at("leased").int() != 0 {
    panic("the usage isn't what the leases cost")
  }
}

fn main() {
  var server = start()
  (admin, plan, team) = (client_with(admin_token), largest_plan(), name_of("team", 9999))
  timed("set the plan", () => set_plan(admin, plan))

  key = admin.post_json<json.Tree>("/teams/{team}/keys", `{"role":"app"}`)
  app = client_with(key.at("token").text())

  // These take a little more than the team's guarantee, so the last of them borrow.
  units = team_guarantee / (spend_count - 10)
  var months = List<Text>()
  timed("spend", () => {
    months = tasks.map_index(spend_count, max_tasks: 16, _ => {
      decision = app.post_json<json.Tree>("/teams/{team}/spend", units_json(units))
      if not decision.at("granted").bool() { panic("a spend was refused") }
      decision.at("month").text()
    })
  })

  timed("revise the plan", () => set_plan(admin, plan.replace(`"weight":1000`, `"weight":999`)))
  _ = exec.stop(server, :kill, 0s)
  timed("restart", () => server = start())

  // The month may have ended during the run.
  for month in Set.of(months) {
    expected = units * months.count(it => it == month)
    timed("report", () => {
      company = admin.get_json<json.Tree>("/company?month={month}")
      own = app.get_json<json.Tree>("/teams/{team}?month={month}")
      if company.at("used").int() != expected or own.at("team").at("used").int() != expected {
        panic("the usage isn't what was granted")
      }
    })
  }

  lease_and_settle(edit server, admin, 9998, percent: 25)
  lease_and_settle(edit server, admin, 9997, percent: 110)
  if exec.stop(server, :term, 10s) is not :exited(0) { panic("the server didn't stop cleanly") }
}

// Runs the built server with the largest plan: 100 departments of 100 teams, with the longest names
// and the largest pool. It spends from many connections at once, kills the server, and checks that
// every grant was kept. Then it does the same with as many leases as a team can have.
import exec
import tasks
import time
import /src/plan { DepartmentPlan, Plan, TeamPlan, Weight }
import ./harness { admin, app_of, get, is_granted, json_in, set_plan, start, timed }

const pool = 1_000_000_000_000_000
const team_guarantee = 50_000_000_000
const spend_count = 400
const lease_count = 1000

fn name_of(kind: Str, number: Int) -> Text { "{kind}-{number}".pad_end(64, '_') }

fn largest_plan(weight: Weight) -> Plan {
  departments = List.filled_by(100, d => DepartmentPlan {
    name: name_of("department", d),
    guarantee: team_guarantee * 100,
    ceiling: pool,
    weight,
    teams: List.filled_by(100, t => TeamPlan {
      name: name_of("team", d * 100 + t),
      guarantee: team_guarantee,
      ceiling: pool,
      weight,
    }),
  })

  Plan { pool, departments }
}

// Half of these leases borrow, and each is settled for this percentage of its units.
fn lease_and_settle(edit server: exec.Child, number: Int, percent: Int) {
  // They would expire if the month ended during the run.
  if time.date(Clock.now() + 1m).month != time.date(Clock.now()).month { _ = tasks.sleep(1m) }

  (team, units) = (name_of("team", number), team_guarantee * 2 / lease_count)
  app = app_of(team)
  timed("lease", () => {
    _ = tasks.map_index(lease_count, max_tasks: 16, _ => json_in(app.lease(units)).at("id").text())
  })

  _ = exec.stop(server, :kill, 0s)
  server = start()
  var ids = List<Text>()
  timed("list", () => {
    ids = json_in(get(app.client, "/teams/{team}/leases"))
      .at("leases")
      .items()
      .map(it => it.at("id").text())
  })

  if ids.size != lease_count { panic("a lease was lost") }

  // Whether these hold a share depends on how much is leased.
  timed("refuse", () => {
    _ = tasks.map_index(spend_count, max_tasks: 16, _ => {
      if is_granted(app.spend(pool)) { panic("the whole pool was granted") }
    })
  })

  cost = units * percent / 100
  timed("settle", () => {
    _ = tasks.map(ids, max_tasks: 16, id => json_in(app.settle(id, cost)))
  })

  report = json_in(get(app.client, "/teams/{team}"))
  if report.at("team").at("used").int() != cost * lease_count or report.at("leased").int() != 0 {
    panic("the usage isn't what the leases cost")
  }
}

fn main() {
  var server = start()
  timed("set the plan", () => set_plan(largest_plan(weight: 1000)))

  team = name_of("team", 9999)
  app = app_of(team)

  // These take a little more than the team's guarantee, so the last of them borrow.
  units = team_guarantee / (spend_count - 10)
  var months = List<Text>()
  timed("spend", () => {
    months = tasks.map_index(spend_count, max_tasks: 16, _ => {
      decision = json_in(app.spend(units))
      if not decision.at("granted").bool() { panic("a spend was refused") }
      decision.at("month").text()
    })
  })

  timed("revise the plan", () => set_plan(largest_plan(weight: 999)))
  _ = exec.stop(server, :kill, 0s)
  timed("restart", () => server = start())

  // The month may have ended during the run.
  for month in Set.of(months) {
    expected = units * months.count(it => it == month)
    timed("report", () => {
      company = json_in(get(admin(), "/company?month={month}"))
      own = json_in(get(app.client, "/teams/{team}?month={month}"))
      if company.at("used").int() != expected or own.at("team").at("used").int() != expected {
        panic("the usage isn't what was granted")
      }
    })
  }

  lease_and_settle(edit server, 9998, percent: 25)
  lease_and_settle(edit server, 9997, percent: 110)
  if exec.stop(server, :term, 10s) is not :exited(0) { panic("the server didn't stop cleanly") }
}

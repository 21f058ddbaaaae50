// Runs the built server with little memory, and has one team refused more often than that could
// hold the answers to. A busy team has to get its protected units afterward.
import exec
import tasks
import /src/plan { DepartmentPlan, Plan, TeamPlan }
import ./harness { app_of, is_granted, set_plan, start, timed }

const memory: Literal = "48M"
const refusal_count = 100_000

// The store turns away callers with 1,000 idempotency keys first, when memory runs short.
const grant_count = 1500

// On any day of the month, more is protected for search than it spends here.
const all_for_search_plan = Plan {
  pool: 100_000,
  departments: [
    DepartmentPlan {
      name: "product",
      guarantee: 100_000,
      ceiling: 100_000,
      teams: [TeamPlan { name: "search", guarantee: 100_000, ceiling: 100_000 }],
    },
    DepartmentPlan {
      name: "finance",
      guarantee: 0,
      ceiling: 100_000,
      teams: [TeamPlan { name: "billing", guarantee: 0, ceiling: 100_000 }],
    },
  ],
}

fn main() {
  server = start(memory)
  set_plan(all_for_search_plan)
  (search, billing) = (app_of("search"), app_of("billing"))

  timed("grants", () => {
    answers =
      tasks.map_index(grant_count, max_tasks: 16, job => is_granted(search.spend(1, "job-{job}")))
    if answers.has(false) { panic("search was refused a protected unit") }
  })

  timed("refusals", () => {
    answers = tasks.map_index(
      refusal_count,
      max_tasks: 16,
      job => is_granted(billing.spend(98_500, "job-{job}")),
    )
    if answers.has(true) { panic("billing was granted search's protected units") }
  })

  if not is_granted(search.spend(1, "job-{grant_count}")) {
    panic("search was refused a protected unit")
  }

  if exec.stop(server, :term, 10s) is not :exited(0) { panic("the server didn't stop cleanly") }
}

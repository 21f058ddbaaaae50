// The administrator's routes for plans.
import error
import json { Json }
import time { YearMonth }
import server/http { Request, Response }
import server/verbs { Verbs }
import ./access { Admin }
import ./plan { Conflict, Plan }
import ./saving
import ./state { database, month_of }

pub fn add_routes(edit router: http.Router<Text>) {
  router.read("GET /plans/:month", show_plan)

  // Canceling a plan can revise as many accounts as setting one.
  router.with(http.Options { cpu: 2s }, group => group.write("DELETE /plans/:month", cancel_plan))

  // The largest plan has 10,000 teams.
  router.with(http.Options { max_body: 4 << 20, cpu: 2s }, group => {
    // allow(mass-assignment): the administrator sets every field of a plan.
    group.write("PUT /plans/:month", set_plan)
  })
}

fn set_plan(admin: Admin, request: Request, month: YearMonth, plan: Plan) -> Response {
  saving.write(request, admin, (state, tx) => {
    access.require_admin(tx)
    if month < month_of(tx.now) {
      fail error.conflict("That month is over.", code: "month_over")
    }

    if month == month_of(tx.now) {
      state.replan_this_month(plan, time.date(tx.now)) catch conflict { return refusal(conflict) }
    }

    state.plans.put(month, plan)
    state.replan_later_months(month, month_of(tx.now)) catch conflict { return refusal(conflict) }

    http.empty(204)
  })
}

data ConflictView is Json { error: Text, message: Text, name: Text? }

fn refusal(conflict: Conflict) -> Response {
  Conflict { kind, name } = conflict
  http.json(409, json.encode(ConflictView { error: kind.name, message: kind.message, name }))
}

fn show_plan(_: Admin, request: Request, month: YearMonth) -> Plan {
  database.read(request, state => error.found(state.plan_for(month)))
}

fn cancel_plan(admin: Admin, request: Request, month: YearMonth) -> Response {
  saving.write(request, admin, (state, tx) => {
    access.require_admin(tx)
    if month <= month_of(tx.now) {
      fail error.conflict("That month has already begun.", code: "month_begun")
    }

    if not state.plans.has(month) { fail error.not_found() }

    state.plans.remove(month)
    state.replan_later_months(month, month_of(tx.now)) catch conflict { return refusal(conflict) }

    http.empty(204)
  })
}

// The administrator's routes for plans.
import error
import time { YearMonth }
import server/http { Request, Response }
import server/verbs { Verbs }
import ./access { Admin }
import ./ledger { Ledger }
import ./plan { Plan }
import ./schedule { MonthDay }
import ./state { database, month_of }

pub fn add_routes(edit router: http.Router<Text>) {
  router.read("GET /plans/:month", show_plan)
  router.write("DELETE /plans/:month", cancel_plan)

  // The largest plan has 10,000 teams.
  router.with(http.Options { max_body: 4 << 20, cpu: 2s }, group => {
    // allow(mass-assignment): the administrator sets every field of a plan.
    group.write("PUT /plans/:month", set_plan)
  })
}

fn set_plan(admin: Admin, request: Request, month: YearMonth, plan: Plan) -> Response {
  database.write(request, admin, (state, tx) => {
    if month < month_of(tx.now) {
      fail error.conflict("That month is over.", code: "month_over")
    }

    if month == month_of(tx.now) {
      if state.ledger_on(time.date(tx.now)) is some(current) and current.used() > 0 {
        fail error.conflict("This month's units are already being spent.", code: "month_begun")
      }

      state.save_ledger(month, Ledger.open(plan, MonthDay.of(time.date(tx.now))))
    }

    state.plans.put(month, plan)
    http.empty(204)
  })
}

fn show_plan(_: Admin, request: Request, month: YearMonth) -> Plan {
  database.read(request, state => error.found(state.plan_for(month)))
}

fn cancel_plan(admin: Admin, request: Request, month: YearMonth) -> Response {
  database.write(request, admin, (state, tx) => {
    if month <= month_of(tx.now) {
      fail error.conflict("That month has already begun.", code: "month_begun")
    }

    if not state.plans.has(month) { fail error.not_found() }
    state.plans.remove(month)
    http.empty(204)
  })
}

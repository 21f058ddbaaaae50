// The routes that show a team's account, and the whole company's.
import error
import time { Date, YearMonth }
import server/http { Request, SignedIn }
import server/verbs { Verbs }
import ./access { Admin }
import ./plan { Name }
import ./reports { CompanyReport, TeamReport }
import ./state { database, State }

pub fn add_routes(edit router: http.Router<Text>) {
  router.read("GET /teams/:team", show_team)
  router.read("GET /company", show_company)
}

pub data Period is http.Query { month: YearMonth? }

// The date that a report describes: today, or the last day of an earlier month.
fn Period.date(self, today: Date) -> Date {
  month = @month else return today
  if month > today.year_month() { fail error.not_found() }
  if month == today.year_month() { today } else { month.last_day() }
}

fn show_team(caller: SignedIn<Text>, request: Request, team: Name, period: Period) -> TeamReport {
  now = Clock.now()
  database.read(request, state => team_page(state, caller, team, period, now))
}

// privacy.stet proves what this gives away, so put any new logic here and not in the handler.
pub fn team_page(
  state: State,
  caller: SignedIn<Text>,
  team: Str,
  period: Period,
  now: Moment,
) -> TeamReport {
  claim if succeeds { result.team.name == team }

  permit = access.view_permit(state, caller, team)
  today = time.date(now)
  date = period.date(today)
  ledger = error.found(state.ledger_on(date))
  seat = error.found(ledger.find(permit.team))
  leased = state.open_leases(permit.team, now).to_list().sum(((_, lease)) => lease.units())
  reports.team_report(ledger, seat, date.year_month(), is_over: date < today, leased)
}

fn show_company(_: Admin, request: Request, period: Period) -> CompanyReport {
  date = period.date(time.date(Clock.now()))
  database.read(request, state => {
    reports.company_report(error.found(state.ledger_on(date)), date.year_month())
  })
}

// Proves what `GET /teams/:team` and its list of leases give away. Nothing calls this code.
import error
import time { YearMonth }
import server/http { SignedIn }
import ./access
import ./lease_routes { LeaseList }
import ./ledger { Ledger, Seat }
import ./report_routes { Period }
import ./reports { TeamReport }
import ./state { State }

pub type Page = account(Period) | leases
type Outcome = shown(TeamReport) | listed(LeaseList) | refused(error.Error)

fn outcome_of(state: State, caller: SignedIn<Text>, team: Str, page: Page, now: Moment) -> Outcome {
  match page {
    :account(period) => :shown(
      report_routes.team_page(state, caller, team, period, now) catch refusal {
        return :refused(refusal)
      }
    )
    :leases => :listed(lease_routes.lease_list(state, caller, team, now) catch refusal {
      return :refused(refusal)
    })
  }
}

// Anyone but the team and the administrator gets the same refusal from any two stores, so it can't
// even tell whether the team exists.
pub fn outsider_learns_nothing(
  one: State,
  other: State,
  caller: SignedIn<Text>,
  team: Str,
  page: Page,
  now: Moment,
) -> ProofOnly<Bool> fails nothing {
  claim result

  // This doesn't call `view_permit`, or a mistake there would change the rule along with the code.
  if caller.role == access.admin_role { return proof_only(true) }
  if one.keys.get(caller.id) is some(key) and key.team == team { return proof_only(true) }
  if other.keys.get(caller.id) is some(key) and key.team == team { return proof_only(true) }

  first = outcome_of(one, caller, team, page, now)
  second = outcome_of(other, caller, team, page, now)
  proof_only(first is :refused(_) and identical(first, second))
}

// Apart from its outlook, a team's report depends on nobody else's account.
pub proof fn report_shows_no_other_team(
  one: Ledger,
  other: Ledger,
  seat: Seat,
  month: YearMonth,
  is_over: Bool,
  leased: Int,
) {
  require one.has(seat) and other.has(seat), one.team(seat) == other.team(seat)
  require one.departments[seat.department].name == other.departments[seat.department].name

  claim identical(
    TeamReport { ..reports.team_report(one, seat, month, is_over, leased), outlook: none },
    TeamReport { ..reports.team_report(other, seat, month, is_over, leased), outlook: none },
  )
}

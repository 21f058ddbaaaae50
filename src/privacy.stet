// Proves what `GET /teams/:team` gives away. Nothing calls this code.
import error
import time { Date, YearMonth }
import server/http { SignedIn }
import ./access
import ./ledger { Ledger, Seat }
import ./quota_routes { Period }
import ./reports { TeamReport }
import ./state { State }

type Outcome = shown(TeamReport) | refused(error.Error)

fn outcome_of(
  state: State,
  caller: SignedIn<Text>,
  team: Str,
  period: Period,
  today: Date,
) -> Outcome {
  :shown(quota_routes.team_page(state, caller, team, period, today) catch refusal {
    return :refused(refusal)
  })
}

// Anyone but the team and the administrator gets the same refusal from any two stores, so it can't
// even tell whether the team exists.
pub fn outsider_learns_nothing(
  one: State,
  other: State,
  caller: SignedIn<Text>,
  team: Str,
  period: Period,
  today: Date,
) -> ProofOnly<Bool> fails nothing {
  claim result

  // This doesn't call `view_permit`, or a mistake there would change the rule along with the code.
  if caller.role == access.admin_role { return proof_only(true) }
  if one.keys.get(caller.id) is some(key) and key.team == team { return proof_only(true) }
  if other.keys.get(caller.id) is some(key) and key.team == team { return proof_only(true) }

  first = outcome_of(one, caller, team, period, today)
  second = outcome_of(other, caller, team, period, today)
  proof_only(first is :refused(_) and identical(first, second))
}

// Apart from its outlook, a team's report depends on nobody else's account.
pub proof fn report_shows_no_other_team(
  one: Ledger,
  other: Ledger,
  seat: Seat,
  month: YearMonth,
  is_over: Bool,
) {
  require one.has(seat) and other.has(seat), one.team(seat) == other.team(seat)
  require one.departments[seat.department].name == other.departments[seat.department].name

  claim identical(
    TeamReport { ..reports.team_report(one, seat, month, is_over), outlook: none },
    TeamReport { ..reports.team_report(other, seat, month, is_over), outlook: none },
  )
}

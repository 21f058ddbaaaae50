// What the API shows of a ledger. These are separate from the stored types, so that a field that's
// added to one of those isn't sent by accident.
import json { Json }
import time { Timestamp, YearMonth }
import ./department { Department }
import ./lease { Lease }
import ./ledger { Allowance, Ledger, Seat }
import ./team { Sources, Team }

data LimitView { level: Text, reason: Text }

// What a team could spend right now, and what keeps it from spending more.
pub data Outlook is Json { available: Int, limited_by: LimitView }

pub fn outlook(allowance: Allowance) -> Outlook {
  limited_by = LimitView { level: allowance.limit.level, reason: allowance.limit.name }
  Outlook { available: allowance.total(), limited_by }
}

pub data SourcesView { own: Int, department: Int, company: Int }

pub fn sources_view(sources: Sources) -> SourcesView {
  SourcesView { own: sources.own, department: sources.department(), company: sources.company }
}

pub data LeaseView { id: Text, units: Int, from: SourcesView, expires_at: Timestamp }

pub fn lease_view(id: Str, lease: Lease) -> LeaseView {
  LeaseView {
    id,
    units: lease.units(),
    from: sources_view(lease.grant.from),
    expires_at: Timestamp.of(lease.expires_at),
  }
}

data OwnView { used: Int, protected: Int, released: Int }
data BorrowedView { department: Int, company: Int }

pub data TeamView {
  name: Text,
  guarantee: Int,
  ceiling: Int,
  weight: Int,
  used: Int,
  own: OwnView,
  borrowed: BorrowedView,
}

fn team_view(team: Team) -> TeamView {
  claim result.own.used + result.own.protected + result.own.released == result.guarantee
  claim result.own.used + result.borrowed.department + result.borrowed.company == result.used

  TeamView {
    name: team.plan.name,
    guarantee: team.plan.guarantee,
    ceiling: team.plan.ceiling,
    weight: team.plan.weight,
    used: team.used(),
    own: OwnView { used: team.used_own, protected: team.protected, released: team.released },
    borrowed: BorrowedView { department: team.from_department, company: team.from_company },
  }
}

// A month that's over has no outlook, and no total of open leases.
pub data TeamReport is Json {
  month: YearMonth,
  department: Text,
  team: TeamView,
  outlook: Outlook?,
  leased: Int?,
}

pub fn team_report(
  ledger: Ledger,
  seat: Seat,
  month: YearMonth,
  is_over: Bool,
  leased: Int,
) -> TeamReport {
  require ledger.has(seat)

  TeamReport {
    month,
    department: ledger.departments[seat.department].name,
    team: team_view(ledger.team(seat)),
    outlook: if is_over { none } else { outlook(ledger.allowance(seat)) },
    leased: if is_over { none } else { leased },
  }
}

data DepartmentView {
  name: Text,
  guarantee: Int,
  ceiling: Int,
  weight: Int,
  used: Int,
  protected: Int,
  spare: Int,
  teams: List<TeamView>,
}

fn department_view(department: Department) -> DepartmentView {
  claim result.used == result.teams.sum(team => team.used)

  DepartmentView {
    name: department.name,
    guarantee: department.guarantee,
    ceiling: department.ceiling,
    weight: department.weight,
    used: department.used,
    protected: department.protected,
    spare: department.spare(),
    teams: department.teams.map(team => team_view(team)),
  }
}

pub data CompanyReport is Json {
  month: YearMonth,
  pool: Int,
  used: Int,
  surplus: Int,
  departments: List<DepartmentView>,
}

pub fn company_report(ledger: Ledger, month: YearMonth) -> CompanyReport {
  claim every shown in result.departments { shown.used == shown.teams.sum(team => team.used) }
  claim result.used == result.departments.sum(shown => shown.used)
  claim result.pool
    == result.surplus + result.departments.sum(shown => shown.used + shown.protected + shown.spare)

  CompanyReport {
    month,
    pool: ledger.company.pool,
    used: ledger.used(),
    surplus: ledger.company.surplus,
    departments: ledger.departments.map(department => department_view(department)),
  }
}

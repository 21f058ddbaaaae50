// The whole company's accounts for one month. Every unit of the pool is in exactly one place:
// spent, protected for a team, spare in a department, or in the company's surplus.
import ./department { Department }
import ./plan { Plan, Units }
import ./team { Team }

pub data Company { pool: Units, surplus: Units }

pub type Ledger { pub readonly company: Company, pub readonly departments: List<Department> }
  claim @company.surplus + @departments.sum(department => department.held()) == @company.pool

// Where a team is in a ledger.
pub data Seat { department: Size, team: Size }

pub fn Ledger.open(plan: Plan) -> Ledger {
  surplus = plan.pool - plan.departments.sum(department => department.guarantee)
  Ledger {
    company: Company { pool: plan.pool, surplus },
    departments: plan.departments.map(department => Department.open(department)),
  }
}

// Puts a ledger back together from its stored rows. Returns none if they don't add up to the pool.
pub fn Ledger.of(company: Company, take departments: List<Department>) -> Ledger? {
  held = departments.sum(department => department.held())
  if company.surplus + held == company.pool { Ledger { company, departments } } else { none }
}

pub fn Ledger.used(self) -> Int {
  claim result <= @company.pool

  @departments.sum(department => department.used)
}

pub fn Ledger.has(self, seat: Seat) -> Bool {
  seat.department < @departments.size and seat.team < @departments[seat.department].teams.size
}

pub fn Ledger.find(self, name: Str) -> Seat? {
  claim if result is some(seat) { @has(seat) and @team(seat).plan.name == name }

  for at, department in @departments {
    if department.teams.find_where(team => team.plan.name == name) is some(team) {
      return Seat { department: at, team }
    }
  }

  none
}

pub fn Ledger.team(self, seat: Seat) -> read Team {
  require @has(seat)

  @departments[seat.department].teams[seat.team]
}

// Grants all of the units, or none of them.
pub fn Ledger.spend(edit self, seat: Seat, units: Units) -> Bool {
  require @has(seat)

  if units > @team(seat).protected { return false }
  @departments[seat.department].charge(seat.team, units)
  true
}

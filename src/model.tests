// Runs generated months on a Ledger and on a plain model that follows README.md. The model tracks
// each released or borrowed unit by its date, and calls none of the ledger's arithmetic.
import ./drafts {
  department_name, Draft, Edits, FewDays, Overrun, Pick, Small, team_name, Terms, World,
}
import ./ledger { Leased, Ledger, Limit, nothing_leased, Seat }
import ./plan { Conflict, Plan }
import ./safeguards { Refund, Span }
import ./schedule { MonthDay }
import ./samples
import ./team { Grant, Sources }

// `from_department` and `from_company` have the day on which each unit was borrowed.
pub data ModelTeam {
  protected: Int,
  protected_if_idle: Int,
  own: Int = 0,
  from_department: List<Int> = [],
  from_company: List<Int> = [],
  held_through: Int,
  waiting_since: Int? = none,
  leased: Int = 0,  // What's used, but is on leases that are still open.
}

pub fn ModelTeam.used(self) -> Int { @own + @from_department.size + @from_company.size }

// `on_offer` has the day on which each unit was released, oldest first. `released` has the same
// for every unit that ever was.
pub data ModelDepartment {
  teams: List<ModelTeam>,
  reserve: Int,
  on_offer: List<Int> = [],
  released: List<Int> = [],
}

fn ModelDepartment.release(edit self, units: Int, day: Int) {
  @on_offer.grow_by(units, day)
  @released.grow_by(units, day)
}

pub fn ModelDepartment.spare(self) -> Int { @reserve + @on_offer.size }

fn ModelDepartment.committed(self) -> Int { @teams.sum(team => team.used() + team.protected) }

pub data Model {
  draft: Draft,
  days: Int,
  day: Int,
  company: Int,
  departments: List<ModelDepartment>,
}

pub fn Model.new(draft: Draft, days: Int, day: Int) -> Model {
  departments = draft.departments.map(it => ModelDepartment {
    teams: it.teams.map(terms => ModelTeam {
      protected: terms.guarantee,
      protected_if_idle: terms.guarantee,
      held_through: day,
    }),
    reserve: it.terms.guarantee - it.teams.sum(terms => terms.guarantee),
  })

  company = draft.pool - draft.departments.sum(it => it.terms.guarantee)
  Model { draft, days, day, company, departments }
}

// Counts off one unit at a time, for as long as the rest would still cover the steps that are left.
fn Model.due(self, protected: Int, guarantee: Int) -> Int {
  steps = @days - @draft.release.from_day + 2
  steps_left = min(@days - @day + 1, steps)
  var kept = protected
  while kept > 0 and (kept - 1) * steps >= guarantee * steps_left { kept -= 1 }
  protected - kept
}

pub fn Model.next_day(edit self) {
  @day += 1
  for d in 0..@departments.size {
    for edit team in @departments[d].teams {
      if team.held_through < @day { team.waiting_since = none }
    }

    planned = @draft.departments[d]
    unassigned = planned.terms.guarantee - planned.teams.sum(terms => terms.guarantee)
    var released = @due(@departments[d].reserve, unassigned)
    @departments[d].reserve -= released
    for t, terms in planned.teams {
      due = @due(@departments[d].teams[t].protected, terms.guarantee)
      @departments[d].teams[t].protected -= due
      released += due

      due_if_idle = @due(@departments[d].teams[t].protected_if_idle, terms.guarantee)
      @departments[d].teams[t].protected_if_idle -= due_if_idle
    }

    @departments[d].release(released, @day)
    edit on_offer = @departments[d].on_offer
    while on_offer.first() is some(since) and @day - since >= @draft.release.sibling_days {
      on_offer.remove(0)
      @company += 1
    }
  }
}

pub type Source = own | released | reserve | company

// Spends one unit without regard to weights, if there's one that the team may have.
fn Model.take_one(edit self, d: Int, t: Int) -> Source? {
  edit department = @departments[d]
  is_full = department.committed() == @draft.departments[d].terms.ceiling
  edit team = department.teams[t]
  if team.protected > 0 {
    team.protected -= 1
    team.own += 1
    :own
  } else if team.used() == @draft.departments[d].teams[t].ceiling {
    none
  } else if not department.on_offer.is_empty() {
    department.on_offer.remove(0)
    team.from_department.push(@day)
    :released
  } else if department.reserve > 0 {
    department.reserve -= 1
    team.from_department.push(@day)
    :reserve
  } else if @company > 0 and not is_full {
    @company -= 1
    team.from_company.push(@day)
    :company
  } else {
    none
  }
}

// A team or a department, as one of those who share a day's surplus. `wants` is the most that may
// be held for it.
data Sharer { weight: Int, had_today: Int, wants: Int }

// Counts the units that one sharer may take, by dealing the surplus out one unit at a time. Each
// goes to whoever would then have had least for its weight, and the asker wins a tie.
fn may_take(surplus: Int, sharers: [Sharer], asker: Int) -> Int {
  var dealt = List.filled(sharers.size, 0)
  for _ in 0..surplus {
    var next = asker
    for at, other in sharers {
      is_behind = (other.had_today + dealt[at] + 1) * sharers[next].weight
        < (sharers[next].had_today + dealt[next] + 1) * other.weight
      if is_behind and dealt[at] < other.wants { next = at }
    }

    dealt[next] += 1
  }

  dealt[asker]
}

fn Model.team_room(self, d: Int, t: Int) -> Int {
  team = @departments[d].teams[t]
  @draft.departments[d].teams[t].ceiling - team.used() - team.protected
}

fn Model.department_room(self, d: Int) -> Int {
  @draft.departments[d].terms.ceiling - @departments[d].committed() - @departments[d].spare()
}

fn Model.is_stuck(self, d: Int, t: Int) -> Bool {
  @departments[d].teams[t].waiting_since is some(since) and @day - since >= 2
}

// The model as a team sees it. For one that's stuck, no other stuck team holds a share.
fn Model.as_seen_by(self, d: Int, t: Int) -> Model {
  var seen = copy self
  for (other_d, other_t) in @draft.open_teams() {
    if (other_d, other_t) != (d, t) and @is_stuck(d, t) and @is_stuck(other_d, other_t) {
      seen.departments[other_d].teams[other_t].held_through = 0
    }
  }

  seen
}

fn Model.team_sharers(self, d: Int) -> List<Sharer> {
  List.filled_by(@departments[d].teams.size, t => {
    team = @departments[d].teams[t]
    Sharer {
      weight: @draft.departments[d].teams[t].weight,
      had_today: (team.from_department + team.from_company).count(day => day == @day),
      wants: if team.held_through >= @day { @team_room(d, t) } else { 0 },
    }
  })
}

fn Model.department_sharers(self) -> List<Sharer> {
  List.filled_by(@departments.size, d => {
    unmet = @team_sharers(d).sum(team => team.wants) - @departments[d].spare()
    Sharer {
      weight: @draft.departments[d].terms.weight,
      had_today: @departments[d].teams.sum(team => team.from_company.count(day => day == @day)),
      wants: min(unmet, @department_room(d)),
    }
  })
}

// Returns what a team may spend, and the nearest limit that stops it there.
pub fn Model.outlook(self, d: Int, t: Int) -> (Int, Limit) {
  (spare, seen) = (@departments[d].spare(), @as_seen_by(d, t))
  company_share = may_take(@company, seen.department_sharers(), d)
  offered = spare + min(company_share, @department_room(d))
  team_share = may_take(offered, seen.team_sharers(d), t)

  // How much each limit would allow, nearest first. A share is no limit if it's all that there is.
  var limits: List<(Int, Limit)> = [(@team_room(d, t), :team_ceiling)]
  if team_share < offered { limits.push((team_share, :department_share)) }
  limits.push((spare + @department_room(d), :department_ceiling))
  if company_share < @company { limits.push((spare + company_share, :company_share)) }
  limits.push((spare + @company, :company_pool))

  (borrowable, limit) = limits.min_by(it => it.0) else panic("there's always a limit")
  (@departments[d].teams[t].protected + borrowable, limit)
}

pub fn Model.most_possible(self, d: Int, t: Int) -> Int {
  var trial = copy self, units = 0
  while trial.take_one(d, t) is not none { units += 1 }
  units
}

fn Model.has_rival(self, d: Int, t: Int) -> Bool {
  @draft.open_teams().any(((other_d, other_t)) => {
    (other_d, other_t) != (d, t)
      and @departments[other_d].teams[other_t].held_through >= @day
      and not (@is_stuck(d, t) and @is_stuck(other_d, other_t))
  })
}

fn ModelTeam.used_for_good(self) -> Int { @used() - @leased }

// The largest request that could ever be granted.
pub fn Model.most_hoped_for(self, d: Int, t: Int) -> Int {
  (teams, planned) = (@departments[d].teams, @draft.departments[d])
  under_ceilings = min(
    planned.teams[t].ceiling - teams[t].used_for_good(),
    planned.terms.ceiling - teams.sum(team => team.used_for_good()),
  )

  in_pool = @draft.pool - @departments.sum(it => it.teams.sum(team => team.used_for_good()))
  min(under_ceilings, in_pool)
}

// `units` has the source of each unit, in the order that they were taken.
pub data ModelGrant { d: Int, t: Int, day: Int, units: List<Source> }

pub fn Model.ask(edit self, d: Int, t: Int, units: Int) -> ModelGrant? {
  granted = units <= @outlook(d, t).0
  if units > @departments[d].teams[t].protected and units <= @most_hoped_for(d, t) {
    edit team = @departments[d].teams[t]
    team.held_through = @day + 1
    if not granted and team.waiting_since is none { team.waiting_since = @day }
  }

  if not granted { return none }

  var taken = List<Source>()
  for _ in 0..units {
    taken.push(@take_one(d, t) else panic("a granted unit isn't there"))
  }

  if taken.any(it => it is not :own) { @departments[d].teams[t].waiting_since = none }
  ModelGrant { d, t, day: @day, units: taken }
}

// Says which of the month's grants are open leases. The rest are spent, settled or expired.
pub fn Model.set_open_leases(edit self, open: [ModelGrant]) {
  for d in 0..@departments.size {
    for t in 0..@departments[d].teams.size {
      its_own = open.filter(it => (it.d, it.t) == (d, t))
      @departments[d].teams[t].leased = its_own.sum(it => it.units.size)
    }
  }
}

pub fn counted(units: [Source]) -> Sources {
  Sources {
    own: units.count(it => it is :own),
    released: units.count(it => it is :released),
    reserve: units.count(it => it is :reserve),
    company: units.count(it => it is :company),
  }
}

// Pays for one unit of the cost at a time, and gives back the units that are left. Once the grant's
// have run out, it takes any that the team may have.
pub fn Model.settle(edit self, grant: ModelGrant, cost: Int) -> Sources {
  var left = copy grant.units, paid = List<Source>()
  for _ in 0..cost {
    has_protected = @departments[grant.d].teams[grant.t].protected > 0
    if left.is_empty() or (left[0] is not :own and has_protected) {
      paid.push(@take_one(grant.d, grant.t) else panic("there's no room for that cost"))
    } else {
      paid.push(left.remove(0))
    }
  }

  for source in left { @give_back(grant, source) }
  counted(paid)
}

fn remove_one(edit days: List<Int>, day: Int) {
  days.remove(days.find(day) else panic("no unit was borrowed on that day"))
}

fn Model.give_back(edit self, grant: ModelGrant, source: Source) {
  (planned, was) = (@draft.departments[grant.d], @departments[grant.d])
  unassigned = planned.terms.guarantee - planned.teams.sum(terms => terms.guarantee)
  reserve_has_room = grant.day == @day or @due(was.reserve + 1, unassigned) == 0
  team_has_room = was.teams[grant.t].protected < was.teams[grant.t].protected_if_idle
    and (grant.day == @day
      or @due(was.teams[grant.t].protected + 1, planned.teams[grant.t].guarantee) == 0)

  edit department = @departments[grant.d]
  edit team = department.teams[grant.t]
  match source {
    :own => {
      team.own -= 1
      if team_has_room { team.protected += 1 } else { department.release(1, @day) }
    }
    :reserve => {
      remove_one(edit team.from_department, grant.day)
      if reserve_has_room { department.reserve += 1 } else { department.release(1, @day) }
    }
    :released => {
      remove_one(edit team.from_department, grant.day)

      // It takes the place of the newest unit that isn't on offer, unless that one's time is over.
      since = department.released[department.released.size - department.on_offer.size - 1]
      if @day - since < @draft.release.sibling_days {
        department.on_offer.insert(0, since)
      } else {
        @company += 1
      }
    }
    :company => {
      remove_one(edit team.from_company, grant.day)
      @company += 1
    }
  }
}

pub fn Model.used(self) -> Int { @departments.sum(it => it.teams.sum(team => team.used())) }

fn is_cut(was: Terms, now: Terms) -> Bool {
  now.guarantee < was.guarantee or (was.is_open and not now.is_open)
}

// Moves one department to its new terms, and returns what's wrong with those.
fn Model.revise_department(edit self, d: Int, draft: Draft) -> List<Conflict> {
  was = @draft.departments.get(d) else drafts.DepartmentDraft { terms: Terms {}, teams: [] }
  now = draft.departments[d]
  if d == @departments.size { @departments.push(ModelDepartment { teams: [], reserve: 0 }) }

  var conflicts = List<Conflict>()
  edit department = @departments[d]
  department.reserve += now.terms.guarantee - was.terms.guarantee
  @company -= now.terms.guarantee - was.terms.guarantee
  for t, terms in now.teams {
    earlier = was.teams.get(t) else Terms {}
    if t == department.teams.size {
      department.teams.push(ModelTeam { protected: 0, protected_if_idle: 0, held_through: @day })
    }

    for _ in earlier.guarantee..terms.guarantee {
      department.teams[t].protected += 1
      department.teams[t].protected_if_idle += 1
      if department.reserve > 0 {
        department.reserve -= 1
      } else if not department.on_offer.is_empty() {
        department.on_offer.remove(0)
      } else {
        @company -= 1
      }
    }

    name = team_name(d, t)
    if is_cut(earlier, terms) { conflicts.push(Conflict { kind: :guarantee_cut, name }) }
    if department.teams[t].used() + department.teams[t].protected > terms.ceiling {
      conflicts.push(Conflict { kind: :ceiling_too_low, name })
    }
  }

  name = department_name(d)
  if is_cut(was.terms, now.terms) { conflicts.push(Conflict { kind: :guarantee_cut, name }) }
  if department.committed() + department.spare() > now.terms.ceiling {
    conflicts.push(Conflict { kind: :ceiling_too_low, name })
  }

  conflicts
}

// Takes up a new plan, or else returns every reason why it can't.
pub fn Model.revise(edit self, draft: Draft) -> List<Conflict> {
  if @draft.is_same_plan_as(draft) {
    @draft.is_reversed = draft.is_reversed
    return []
  }

  if @used() == 0 {
    self = Model(draft, @days, @day)
    return []
  }

  var next = copy self, conflicts = List<Conflict>()
  for d in 0..draft.departments.size { conflicts += next.revise_department(d, draft) }
  next.company += draft.pool - @draft.pool
  next.draft = draft
  if next.company < 0 { conflicts.push(Conflict { kind: :pool_too_small }) }
  if draft.release != @draft.release { conflicts.push(Conflict { kind: :schedule_changed }) }
  if conflicts.is_empty() { self = next }
  conflicts
}

fn seat_of(ledger: Ledger, d: Int, t: Int) -> Seat {
  ledger.find(team_name(d, t)) else panic("a planned team has no account")
}

// A ledger as the server keeps it, with what the safeguards would judge its next write against.
data Books { ledger: Ledger, saved: Ledger, refund: Refund? = none }

fn Books.new(plan: Plan, day: MonthDay) -> Books {
  ledger = Ledger.open(plan, day)
  Books { ledger, saved: ledger }
}

fn Books.settle(edit self, seat: Seat, grant: Grant, cost: Int) -> Sources {
  paid = @ledger.settle(seat, grant, cost)
  @refund = Refund.of(@ledger.team(seat).plan.name, grant.from, paid)
  paid
}

// A plan that's new starts the month afresh, if nothing has been spent. Returns whether it did.
fn Books.revise(edit self, plan: Plan, is_new: Bool) -> Bool {
  @ledger = @ledger.revised(plan)
  is_afresh = is_new and @ledger.used() == 0
  if is_afresh { @saved = Ledger.open(plan, @ledger.company.day) }
  is_afresh
}

// A safeguard that refused an honest write would be a 500 for its caller.
fn Books.end_step(edit self, step: Step) {
  span = Span { release: @saved.company.release, from: @saved.company.day, to: @ledger.company.day }
  for at, row in @ledger.departments {
    expect safeguards.keeps_protection(@saved.departments.get(at), row, span, @refund)
    expect safeguards.keeps_offers(@saved.departments.get(at), row, span, @refund)
  }

  @refund = none
  if step is not :wait(_) { @saved = @ledger }  // Waiting saves nothing.
}

fn ask(edit ledger: Ledger, edit model: Model, d: Int, t: Int, units: Int) -> ModelGrant? {
  leased = Leased {
    team: model.departments[d].teams[t].leased,
    department: model.departments[d].teams.sum(team => team.leased),
    company: model.departments.sum(it => it.teams.sum(team => team.leased)),
  }

  sources = ledger.spend(seat_of(ledger, d, t), units, leased)
  granted = sources is not none
  if units <= model.departments[d].teams[t].protected { expect granted }
  if not model.has_rival(d, t) { expect granted == (units <= model.most_possible(d, t)) }
  grant = model.ask(d, t, units)
  expect sources == grant.map(it => counted(it.units))
  grant
}

fn ask_for_all(edit ledger: Ledger, edit model: Model, d: Int, t: Int) -> ModelGrant? {
  ask(edit ledger, edit model, d, t, ledger.allowance(seat_of(ledger, d, t)).total())
}

// Returns false if there's no room for the cost.
fn settle(edit books: Books, edit model: Model, lease: ModelGrant, cost: Int) -> Bool {
  seat = seat_of(books.ledger, lease.d, lease.t)
  grant = Grant { day: lease.day, from: counted(lease.units) }
  most = lease.units.size + model.most_possible(lease.d, lease.t)
  expect books.ledger.most_payable(seat, grant) == most
  if cost > most { return false }

  expect books.settle(seat, grant, cost) == model.settle(lease, cost)
  true
}

// Returns whether the month started afresh.
fn revise(edit books: Books, edit model: Model, draft: Draft) -> Bool {
  is_new = not model.draft.is_same_plan_as(draft)
  conflicts = model.revise(draft)
  is_afresh = books.revise(draft.plan(), is_new) catch conflict {
    expect conflicts.has(conflict)
    return false
  }

  expect conflicts.is_empty()
  is_afresh
}

fn expect_agreement(ledger: Ledger, model: Model) {
  expect ledger.company.surplus == model.company
  expect ledger.departments.size == model.draft.departments.count(it => it.terms.is_open)
  for d, expected in model.departments {
    if not model.draft.departments[d].terms.is_open { continue }

    actual = ledger.departments.first_where(it => it.name == department_name(d))
      else panic("a planned department has no account")
    expect (actual.reserve, actual.surplus) == (expected.reserve, expected.on_offer.size)
    expect actual.used == expected.teams.sum(team => team.used())
    expect actual.teams.size == model.draft.departments[d].teams.count(it => it.is_open)
  }

  for (d, t) in model.draft.open_teams() {
    seat = seat_of(ledger, d, t)
    (actual, expected) = (ledger.team(seat), model.departments[d].teams[t])
    expect actual.protected == expected.protected and actual.used() == expected.used()
    expect actual.from_department == expected.from_department.size
    expect actual.from_company == expected.from_company.size

    allowance = ledger.allowance(seat)
    expect (allowance.total(), allowance.limit) == model.outlook(d, t)

    // Waiting wins nothing that's protected or on offer elsewhere, and only a rival keeps the rest.
    expect allowance.total() <= model.most_possible(d, t)
    if not model.has_rival(d, t) { expect allowance.total() == model.most_possible(d, t) }
  }
}

type MonthLength = Int where 28 <= it <= 31
type OpeningDay = Int where 1 <= it <= 28

// To the ledger, any grant may be a lease.
type Step =
  | ask(Pick, Small)
  | ask_for_all(Pick)
  | ask_for_too_many(Pick)
  | settle(Pick, Small)
  | overrun(Pick, Overrun)
  | wait(FewDays)
  | revise(Edits)

test "the ledger agrees with a model that tracks every unit" (
  world: World,
  days: MonthLength,
  opens_late: OpeningDay?,
  steps: List<Step>,
) {
  run_both(world, days, opens_late, steps)
}

data BusyDay {
  units: Small,
  rival: Pick,
  edits: Edits,
  settled: [(Pick, Small?); 3],
  overrun: (Pick, Overrun)?,
}

// Steps that are drawn one by one seldom have several of a team's leases open across a midnight.
test "it also agrees when leases overlap every day" (
  world: World,
  opens_late: OpeningDay?,
  team: Pick,
  days: [BusyDay; 8],
) {
  var steps: List<Step> = [:ask(team, 10)]
  for day in days {
    steps.extend([
      :wait(1),
      :ask(team, day.units),
      :ask_for_all(team),
      :ask_for_all(day.rival),
      :revise(day.edits),
    ])
    for (pick, cost) in day.settled { steps.push(:settle(pick, cost else 0)) }
    if day.overrun is some((pick, units)) { steps.push(:overrun(pick, units)) }
  }

  run_both(world, 31, opens_late, steps)
}

// Every team that isn't `resting` is refused, and then anything else may happen.
data WaitingDay { resting: Pick?, then: [Step?; 2] }

// Steps that are drawn one by one seldom have several teams refused for days on end.
test "it also agrees when teams wait for days" (
  world: World,
  opens_late: OpeningDay?,
  days: [WaitingDay; 8],
) {
  var steps = List<Step>()
  for day in days {
    for team in 0..4 {
      if day.resting != team { steps.push(:ask_for_too_many(team)) }
    }

    steps.extend(day.then.filter_map(it => it))
    steps.push(:wait(1))
  }

  run_both(world, 31, opens_late, steps)
}

fn run_both(world: World, days: MonthLength, opens_late: OpeningDay?, steps: [Step]) {
  var model = Model(world.draft(), days, opens_late else 1)
  var books = Books(model.draft.plan(), MonthDay { number: model.day, last: days })
  var leases = List<ModelGrant>()
  for step in steps {
    // Only today's grants are taken to be open, so that plenty of units are used for good.
    model.set_open_leases(leases.filter(it => it.day == model.day))
    match step {
      :ask(pick, units) => if model.draft.pick_team(pick) is some((d, t)) {
        if ask(edit books.ledger, edit model, d, t, units) is some(grant) { leases.push(grant) }
      }
      :ask_for_all(pick) => if model.draft.pick_team(pick) is some((d, t)) {
        if ask_for_all(edit books.ledger, edit model, d, t) is some(grant) { leases.push(grant) }
      }
      :ask_for_too_many(pick) => if model.draft.pick_team(pick) is some((d, t)) {
        expect ask(edit books.ledger, edit model, d, t, model.outlook(d, t).0 + 1) is none
      }
      :settle(pick, cost) => if not leases.is_empty() {
        lease = leases.remove(pick % leases.size)
        expect settle(edit books, edit model, lease, cost % (lease.units.size + 1))
      }
      :overrun(pick, units) => if not leases.is_empty() {
        lease = leases[pick % leases.size]
        if settle(edit books, edit model, lease, lease.units.size + units) {
          leases.remove(pick % leases.size)
        }
      }
      :wait(waited) => {
        day = min(model.day + waited, days)
        books.ledger.advance_to(day)
        while model.day < day { model.next_day() }
      }
      :revise(edits) => if revise(edit books, edit model, model.draft.edited(edits)) {
        leases.clear()  // Any that are left are for 0 units, which the server doesn't grant.
      }
    }

    expect_agreement(books.ledger, model)
    expect books.ledger.has_exact_terms_of(model.draft.plan())
    for draft in [model.draft, model.draft.edited([:reorder])] {
      expect books.ledger.revised(draft.plan()) == books.ledger
    }

    books.end_step(step)
  }

  // Shares never deadlock: if every team keeps asking, all that anyone may have gets spent.
  teams = model.draft.open_teams()
  loop {
    used = books.ledger.used()
    for (d, t) in teams { _ = ask_for_all(edit books.ledger, edit model, d, t) }
    if books.ledger.used() == used { break }
  }

  for (d, t) in teams { expect model.most_possible(d, t) == 0 }
}

// The proofs say nothing of a call that panics, and the model can't count this high.
test "nothing overflows in a month of the largest amounts" (world: World, steps: List<Step>) {
  var draft = world.draft()
  most = draft.largest() + 40
  factor = 1_000_000_000_000_000 / most
  var books = Books(draft.magnified(factor).plan(), samples.march_first)
  var leases = List<(Seat, Grant)>()
  for step in steps {
    edit ledger = books.ledger
    match step {
      :ask(pick, units) => if draft.pick_team(pick) is some((d, t)) {
        _ = ledger.spend(seat_of(ledger, d, t), min(units, most) * factor, nothing_leased)
      }
      :ask_for_all(pick) => if draft.pick_team(pick) is some((d, t)) {
        seat = seat_of(ledger, d, t)
        from = ledger.spend(seat, ledger.allowance(seat).total(), nothing_leased)
          else panic("what's shown was refused")
        if from.total() > 0 {
          leases.push((seat, Grant { day: ledger.company.day.number, from }))
        }
      }
      :ask_for_too_many(pick) => if draft.pick_team(pick) is some((d, t)) {
        seat = seat_of(ledger, d, t)
        too_many = min(ledger.allowance(seat).total() + 1, most * factor)
        _ = ledger.spend(seat, too_many, nothing_leased)
      }
      :settle(pick, cost) => if not leases.is_empty() {
        (seat, grant) = leases.remove(pick % leases.size)
        _ = books.settle(seat, grant, min(cost * factor, grant.from.total()))
      }
      :overrun(pick, units) => if not leases.is_empty() {
        (seat, grant) = leases.remove(pick % leases.size)
        cost = min(grant.from.total() + units * factor, ledger.most_payable(seat, grant))
        _ = books.settle(seat, grant, cost)
      }
      :wait(days) => ledger.advance_to(min(ledger.company.day.number + days, 31))
      :revise(edits) => {
        edited = draft.edited(edits)
        if edited.largest() > most { continue }  // That would be past the limit on units.

        is_new = not draft.is_same_plan_as(edited)
        _ = books.revise(edited.magnified(factor).plan(), is_new) catch Conflict(_) { continue }
        draft = edited
      }
    }

    books.end_step(step)
  }
}

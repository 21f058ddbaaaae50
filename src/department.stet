// One department's account for one month, along with those of its teams.
import server/store
import ./plan { Conflict, DepartmentPlan, Name, Release, Units, Weight }
import ./schedule { MonthDay, protection_cap, refilled }
import ./sharing { Borrower }
import ./team { Grant, Sources, Team }

pub type Department {
  pub readonly name: Name,
  pub readonly guarantee: Units,
  pub readonly ceiling: Units,
  pub readonly weight: Weight,
  pub readonly teams: List<Team>,
  pub readonly used: Units = 0,
  pub readonly protected: Units,

  // What's still protected of the guarantee that the plan gives to no one team. Any of the teams
  // can borrow it, and it's released on the same schedule as their guarantees.
  pub readonly reserve: Units,

  // Released units that are still on offer to this department's teams alone.
  pub readonly surplus: Units = 0,
  pub readonly daily_releases: List<Units> = [],  // The last is today's.
  borrowed_today: Units = 0,                      // From the company.
}
  claim @used == @teams.sum(team => team.used())
  claim @protected == @teams.sum(team => team.protected)

  // What's protected counts too, so that the ceiling never keeps a team from spending its own.
  claim @used + @protected + @reserve + @surplus <= @ceiling

pub Department is store.Row
pub Department is Equal

// Whether it has the plan's name, terms and teams, in any order, and no others.
pub fn Department.has_exact_terms_of(self, plan: DepartmentPlan) -> Bool {
  @name == plan.name
    and (@guarantee, @ceiling, @weight) == (plan.guarantee, plan.ceiling, plan.weight)
    and @teams.size == plan.teams.size
    and @teams.all(team => plan.teams.has(team.plan))
}

// The next three are for claims about what a step did to the terms.

// Whether its guarantee, ceiling and weight are the plan's, and so are each of its teams'. The plan
// may have more teams.
spec fn Department.took_terms_from(self, plan: DepartmentPlan) -> Bool {
  @guarantee == plan.guarantee
    and @ceiling == plan.ceiling
    and @weight == plan.weight
    and every team in @teams { plan.teams.has(team.plan) }
}

// The same, from the one of these that has its name.
pub spec fn Department.took_terms_from_one_of(self, plans: [DepartmentPlan]) -> Bool {
  any plan in plans { plan.name == @name and @took_terms_from(plan) }
}

// Whether its own name and terms are still those of `earlier`. This says nothing of its teams.
pub spec fn Department.kept_its_terms(self, earlier: Department) -> Bool {
  @name == earlier.name
    and @guarantee == earlier.guarantee
    and @ceiling == earlier.ceiling
    and @weight == earlier.weight
}

// Whether this is the plan's department, with nothing spent and nothing released.
pub spec fn Department.is_opening_of(self, plan: DepartmentPlan) -> Bool {
  is_whole = @used == 0 and @surplus == 0 and @protected + @reserve == plan.guarantee
  is_whole
    and @name == plan.name
    and @took_terms_from(plan)
    and @daily_releases.is_empty()
    and @teams.size == plan.teams.size
    and every at, team in plan.teams {
      @teams[at].plan == team and @teams[at].protected == team.guarantee
    }
}

pub fn Department.open(plan: DepartmentPlan) -> Department {
  claim result.allotted() == plan.guarantee and result.used == 0
  claim result.is_opening_of(plan)

  var teams = List<Team>(), protected = 0
  for team in plan.teams {
    teams.push(Team.open(team))
    protected += team.guarantee
  }

  Department {
    name: plan.name,
    guarantee: plan.guarantee,
    ceiling: plan.ceiling,
    weight: plan.weight,
    teams,
    protected,
    reserve: plan.guarantee - protected,
  }
}

// The units of the pool that no other department can have, whether they're spent or not.
pub fn Department.allotted(self) -> Int { @used + @protected + @reserve + @surplus }

// What its teams can borrow without going to the company.
pub fn Department.spare(self) -> Units { @surplus + @reserve }

// How much more the department could borrow under its ceiling.
pub fn Department.room(self) -> Units { @ceiling - @allotted() }

// The most that the schedule leaves protected of the guarantee that the plan gives to no one team.
fn Department.reserve_cap(self, release: Release, day: MonthDay) -> Units {
  protection_cap(@guarantee - @teams.sum(team => team.plan.guarantee), release, day)
}

// A department only has room for what could be used by those of its teams that hold a share against
// the one that's asking.
pub fn Department.as_borrower(self, asker: Team) -> Borrower {
  claim result.weight == @weight and result.room <= @room()

  // The company holds nothing for it that its own spare units would cover.
  spec usable = @teams.sum(team => if team.holds_share_against(asker) { team.room() } else { 0 })
  claim result.room == 0 or @surplus + @reserve + result.room <= usable
  claim result.room == 0 or any team in @teams { team.holds_share_against(asker) }

  wanted = @teams.sum(team => if team.holds_share_against(asker) { team.room() } else { 0 })
  Borrower {
    weight: @weight,
    taken: @borrowed_today,
    room: min(@room(), max(wanted - @spare(), 0)),
  }
}

// Returns how much of what the department can offer is available to one of its teams.
pub fn Department.share_for(self, at: Size, offered: Units) -> Units {
  require at < @teams.size
  claim result <= offered
  claim result == offered
    or any other, team in @teams { other != at and team.holds_share_against(@teams[at]) }

  var rivals = List<Borrower>()
  for other, team in @teams {
    if other != at and team.holds_share_against(@teams[at]) { rivals.push(team.as_borrower()) }
  }

  sharing.available(offered, @teams[at].as_borrower(), rivals)
}

pub fn Department.ask_to_borrow(edit self, at: Size, is_granted: Bool) {
  require at < @teams.size

  @teams[at].ask_to_borrow(is_granted)
}

// A team spends its own units first, then the department's, and only then the company's.
pub fn Department.sources_for(self, at: Size, units: Units) -> Sources {
  require at < @teams.size
  claim result.total() == units

  Sources.in_order(units, @teams[at].protected, @surplus, @reserve)
}

pub fn Department.charge(edit self, at: Size, sources: Sources) {
  proved require at < @teams.size, sources.own <= @teams[at].protected
  proved require sources.borrowed() <= @teams[at].room()
  proved require sources.released <= @surplus, sources.reserve <= @reserve
  proved require sources.company <= @room()

  @teams[at].charge(sources)
  @used += sources.total()
  @protected -= sources.own
  @surplus -= sources.released
  @reserve -= sources.reserve
  @borrowed_today += sources.company
}

// Whether the record of releases is that of `earlier`, with these units added to today's entry.
pub spec fn Department.has_released_today(self, earlier: Department, units: Int) -> Bool {
  days = earlier.daily_releases.size
  @daily_releases.size == days
    and (days > 0 or units == 0)
    and every at, released in earlier.daily_releases {
      @daily_releases[at] == released + if at == days - 1 { units } else { 0 }
    }
}

// Charges a team `paid` in place of a grant, and returns the units that go to the company.
pub fn Department.settle(
  edit self,
  at: Size,
  grant: Grant,
  paid: Sources,
  release: Release,
  today: MonthDay,
) -> Units {
  proved require at < @teams.size
  require @teams[at].can_settle(grant, paid)

  (drawn, is_todays) = (grant.from, grant.day == today.number)
  reserve_back = drawn.reserve - paid.reserve
  reserve = if is_todays {
    @reserve + reserve_back
  } else {
    refilled(@reserve, reserve_back, @reserve_cap(release, today))
  }

  released_back = drawn.released - paid.released
  on_offer =
    refilled(@surplus, released_back, @daily_releases.last_items(release.sibling_days).sum())
  expired = @surplus + released_back - on_offer

  was_protected = @teams[at].protected
  from_team = @teams[at].settle(grant, paid, release, today)
  released = from_team + (@reserve + reserve_back - reserve)
  @used -= drawn.total() - paid.total()
  @protected += @teams[at].protected - was_protected
  @reserve = reserve
  @surplus = on_offer + released

  // The record is empty until the first midnight, but everything fits until then.
  if released > 0 { @daily_releases[@daily_releases.size - 1] += released }
  if is_todays { @borrowed_today -= drawn.company - paid.company }
  expired + drawn.company - paid.company
}

// The part of the guarantee that the plan gives to no one team. Claims use this to check
// `reserve_cap`, so the two share no code.
pub spec fn Department.unassigned(self) -> Units {
  max(@guarantee - @teams.sum(team => team.plan.guarantee), 0)
}

// Whether the reserve and each team of `earlier` are still protected as far as the schedule's cap
// for `day`, and each team has the same usage.
pub spec fn Department.follows_schedule_from(
  self,
  earlier: Department,
  release: Release,
  day: MonthDay,
) -> Bool {
  reserve_cap = schedule.scheduled_cap(earlier.unassigned(), release, day)
  reserve_follows = @kept_its_terms(earlier)
    and @unassigned() == earlier.unassigned()
    and min(earlier.reserve, reserve_cap) <= @reserve <= earlier.reserve

  reserve_follows and @teams.size == earlier.teams.size and every at, team in earlier.teams {
    cap = schedule.scheduled_cap(team.plan.guarantee, release, day)
    @teams[at].plan == team.plan
      and @teams[at].used() == team.used()
      and min(team.protected, cap) <= @teams[at].protected <= team.protected
  }
}

// Whether all that's due by `day` has been released.
pub spec fn Department.is_up_to_date(self, release: Release, day: MonthDay) -> Bool {
  @reserve <= schedule.scheduled_cap(@unassigned(), release, day) and every team in @teams {
    team.protected
      <= team.most_protected()
      == schedule.scheduled_cap(team.plan.guarantee, release, day)
  }
}

// Whether the step from `yesterday` kept released units on offer here for as long as it had to.
pub spec fn Department.kept_its_offers(self, yesterday: Department, release: Release) -> Bool {
  released = yesterday.protected + yesterday.reserve - @protected - @reserve
  passed_on = yesterday.allotted() - @allotted()

  // Nothing goes straight to the company, and nothing from the last `sibling_days` goes at all.
  @used == yesterday.used
    and 0 <= passed_on <= yesterday.surplus
    and @daily_releases == yesterday.daily_releases + [released]
    and (passed_on == 0 or @surplus == @daily_releases.last_items(release.sibling_days).sum())
}

// The same over any number of days: all that was released in them is on record, and a department
// that has passed anything on still has the last `sibling_days` of that record on offer.
pub spec fn Department.kept_its_offers_since(
  self,
  earlier: Department,
  release: Release,
  days: Int,
) -> Bool {
  released = earlier.protected + earlier.reserve - @protected - @reserve
  recorded = earlier.daily_releases.size
  @daily_releases.size == recorded + days
    and days >= 0
    and @daily_releases[..recorded] == earlier.daily_releases
    and @daily_releases[recorded..].sum() == released
    and @surplus
      >= min(earlier.surplus + released, @daily_releases.last_items(release.sibling_days).sum())
}

pub proof fn one_more_day_of_offers(
  earlier: Department,
  yesterday: Department,
  today: Department,
  release: Release,
  days: Int,
) {
  require yesterday.kept_its_offers_since(earlier, release, days)
  require today.kept_its_offers(yesterday, release)
  claim today.kept_its_offers_since(earlier, release, days + 1)

  released = yesterday.protected + yesterday.reserve - today.protected - today.reserve
  was = yesterday.daily_releases.last_items(release.sibling_days)
  now = today.daily_releases.last_items(release.sibling_days)
  prove now == was + [released] or now == was[1..] + [released]
  prove now.sum() <= was.sum() + released
}

// Each day's shares start afresh, so what was borrowed yesterday counts against nobody.
pub spec fn Department.has_borrowed_nothing_today(self) -> Bool {
  @borrowed_today == 0 and every team in @teams { team.as_borrower().taken == 0 }
}

// Releases what's due as this day begins, and returns the units that pass to the company because
// their time on offer here is over.
pub fn Department.begin_day(edit self, release: Release, day: MonthDay) -> Units {
  claim @allotted() + result == (old self).allotted()
  claim @follows_schedule_from(old self, release, day), @is_up_to_date(release, day)
  claim @kept_its_offers(old self, release), @has_borrowed_nothing_today()

  from_reserve = max(@reserve - @reserve_cap(release, day), 0)
  var from_teams = 0
  for edit team in @teams { from_teams += team.begin_day(release, day) }

  @protected -= from_teams
  @reserve -= from_reserve
  @surplus += from_teams + from_reserve
  @daily_releases.push(from_teams + from_reserve)
  @borrowed_today = 0

  // Borrowers are taken to use the oldest units first, so whatever is left is the newest.
  expired = max(@surplus - @daily_releases.last_items(release.sibling_days).sum(), 0)
  @surplus -= expired
  expired
}

// Whether each team of `earlier` is still here, with the same usage and no less protected. The most
// that it may have protected rises only with its guarantee.
pub spec fn Department.honors(self, earlier: Department) -> Bool {
  @teams.size >= earlier.teams.size and every at, team in earlier.teams {
    @teams[at].plan.name == team.plan.name
      and @teams[at].used() == team.used()
      and @teams[at].protected >= team.protected
      and @teams[at].most_protected() - team.most_protected()
        == @teams[at].plan.guarantee - team.plan.guarantee
  }
}

// Whether a new plan has left this department all that it had in `earlier`, and all that was added
// to its guarantee. Its reserve and its offers may only have become its own teams' guarantees.
pub spec fn Department.gave_nothing_away(self, earlier: Department) -> Bool {
  @allotted() - earlier.allotted() >= @guarantee - earlier.guarantee >= 0
    and @surplus <= earlier.surplus
    and (@surplus == earlier.surplus or @reserve == 0)
    and @daily_releases == earlier.daily_releases
}

// Existing teams keep their places, and new ones follow them.
pub fn Department.revised(self, plan: DepartmentPlan) -> Department {
  claim if succeeds { result.used == @used and result.honors(self) }
  claim if succeeds { result.gave_nothing_away(self) }
  claim if succeeds { result.name == @name and result.took_terms_from(plan) }

  if plan.guarantee < @guarantee { fail Conflict { kind: :guarantee_cut, name: @name } }

  kept = @teams.map(team => {
    team_plan = plan.teams.first_where(it => it.name == team.plan.name)
      else fail Conflict { kind: :guarantee_cut, name: team.plan.name }
    team.revised(team_plan)
  })

  added = plan.teams.filter(it => not @teams.any(team => team.plan.name == it.name))
  teams = kept + added.map(it => Team.open(it))
  protected = teams.sum(team => team.protected)

  // The teams' new guarantees come out of the reserve, then the surplus, and then the company's.
  balance = @reserve + (plan.guarantee - @guarantee) - (protected - @protected)
  reserve = max(balance, 0)
  surplus = max(@surplus + min(balance, 0), 0)
  if @used + protected + reserve + surplus > plan.ceiling {
    fail Conflict { kind: :ceiling_too_low, name: @name }
  }

  Department {
    ..self,
    guarantee: plan.guarantee,
    ceiling: plan.ceiling,
    weight: plan.weight,
    teams,
    protected,
    reserve,
    surplus,
  }
}

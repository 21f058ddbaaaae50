// Runs generated histories on the server and on the model in model.tests, and compares every answer
// and report. The three tests are of spends, of leases, and of plans for several months.
import json
import time { YearMonth }
import server/scenarios { day, move_clock, Reply, wait }
import /src/drafts { DaysLate, Edits, FewDays, Overrun, Pick, Small, team_name, World }
import /src/model { counted, Model, ModelGrant }
import /src/team { Sources }
import ./sample_plans { PlanBody }
import ./steps {
  admin, app_of, Caller, crash_and_restart, is_conflict, is_granted, is_refused, listed_ids,
  set_plan, sources_in, with_server,
}

with scenarios

fn expect_reports_match(model: Model, month: YearMonth, is_over: Bool) {
  company = admin().get("/company?month={month}")
  expect company.int_at("pool") == model.draft.pool and company.int_at("used") == model.used()
  expect company.int_at("surplus") == model.company

  for d, department in model.departments {
    terms = model.draft.departments[d].terms
    if not terms.is_open { continue }

    shown = List
        .filled_by(company.int_at("departments.size"), at => "departments.{at}")
        .first_where(path => company.text_at("{path}.name") == drafts.department_name(d))
      else panic("a planned department isn't in the report")
    for (field, expected) in [
      ("guarantee", terms.guarantee),
      ("ceiling", terms.ceiling),
      ("weight", terms.weight),
      ("used", department.teams.sum(team => team.used())),
      ("protected", department.teams.sum(team => team.protected)),
      ("spare", department.spare()),
    ] {
      expect company.int_at("{shown}.{field}") == expected
    }
  }

  for (d, t) in model.draft.open_teams() {
    report = admin().get("/teams/{team_name(d, t)}?month={month}")
    (team, terms) = (model.departments[d].teams[t], model.draft.departments[d].teams[t])
    expect report.text_at("department") == drafts.department_name(d)
    for (field, expected) in [
      ("guarantee", terms.guarantee),
      ("ceiling", terms.ceiling),
      ("weight", terms.weight),
      ("used", team.used()),
      ("own.used", team.own),
      ("own.protected", team.protected),
      ("borrowed.department", team.from_department.size),
      ("borrowed.company", team.from_company.size),
    ] {
      expect report.int_at("team.{field}") == expected
    }

    if not is_over {
      (available, limit) = model.outlook(d, t)
      expect report.int_at("outlook.available") == available
      expect report.text_at("outlook.limited_by.reason") == limit.name
    }
  }
}

// A request with an idempotency key, and the answer that granted it, once one has.
data Job { app: Caller, d: Int, t: Int, units: Int, grant: Text? = none }

fn Job.new(d: Int, t: Int, units: Int) -> Job {
  Job { app: app_of(team_name(d, t)).as_job("job"), d, t, units }
}

// Until it's granted, each try is a new request to the model. After that, none of them reaches it.
fn Job.ask_both(edit self, edit model: Model) {
  reply = @app.spend(@units)
  if @grant is some(grant) {
    expect reply.body == grant
    return
  }

  expect if model.ask(@d, @t, @units) is not none { is_granted(reply) } else { is_refused(reply) }
  expect reply.int_at("outlook.available") == model.outlook(@d, @t).0
  if is_granted(reply) { @grant = reply.body }
}

fn add_job(edit jobs: List<Job>, edit model: Model, take job: Job) {
  job.ask_both(edit model)
  jobs.push(job)
}

fn month_after(month: YearMonth) -> YearMonth { month.plus_months(1) else panic("time ran out") }

type Action =
  | ask(Pick, Small)
  | ask_for_all(Pick)
  | retry(Pick)
  | wait(FewDays)
  | revise(Edits)
  | plan_next_month(Edits)
  | crash

type Actions = List<Action> where it.size <= 20

test "the server agrees with the model, across months" (
  world: World,
  late: DaysLate,
  actions: Actions,
) {
  with_server(() => {
    var month = YearMonth { year: 2027, month: 3 }, model = Model(world.draft(), 31, 1 + late)
    var next_draft: drafts.Draft? = none, jobs = List<Job>()
    move_clock(day * late)
    expect set_plan(PlanBody.of(model.draft.plan())).status() == 204

    for action in actions {
      match action {
        :ask(pick, units) => if model.draft.pick_team(pick) is some((d, t)) {
          add_job(edit jobs, edit model, Job(d, t, units + 1))
        }
        :ask_for_all(pick) => if model.draft.pick_team(pick) is some((d, t)) {
          units = max(model.outlook(d, t).0, 1)
          add_job(edit jobs, edit model, Job(d, t, units))
        }
        :retry(pick) => if not jobs.is_empty() { jobs[pick % jobs.size].ask_both(edit model) }
        :wait(days) => for _ in 0..days {
          move_clock(day)
          jobs.retain(job => job.grant is none)  // A grant's key lasts for a day.
          if model.day < model.days {
            model.next_day()
          } else {
            expect_reports_match(model, month, is_over: true)
            month = month_after(month)
            model = Model(next_draft.take() else model.draft, month.last_day().day, 1)
          }
        }
        :revise(edits) => {
          draft = model.draft.edited(edits)
          reply = set_plan(PlanBody.of(draft.plan()), "{month}")
          conflicts = model.revise(draft)
          expect reply.status() == if conflicts.is_empty() { 204 } else { 409 }
          expect conflicts.is_empty() or conflicts.any(it => it.kind.name == reply.text_at("error"))
        }
        :plan_next_month(edits) => {
          draft = model.draft.edited(edits)
          expect set_plan(PlanBody.of(draft.plan()), "{month_after(month)}").status() == 204
          next_draft = draft
        }
        :crash => crash_and_restart()
      }

      expect_reports_match(model, month, is_over: false)
    }

    for edit job in jobs { job.ask_both(edit model) }
    expect_reports_match(model, month, is_over: false)
  })
}

// A lease as README.md describes it. `expiry` is in half days from 09:00 on March 1, rounded up,
// and `answer` is its settlement's cost and reply.
data HeldLease { reply: Reply, grant: ModelGrant, expiry: Int, answer: (Int, Text)? = none }

const first_half_day_of_april = 62

fn shown(sources: Sources) -> (Int, Int, Int) {
  (sources.own, sources.released + sources.reserve, sources.company)
}

fn lease_from_both(edit model: Model, d: Int, t: Int, units: Int, now: Int) -> HeldLease? {
  reply = app_of(team_name(d, t)).lease(units)
  grant = model.ask(d, t, units) else {
    expect is_refused(reply)
    return none
  }

  expect sources_in(reply) == shown(counted(grant.units))
  expiry = if now < first_half_day_of_april {
    min(now + 4, first_half_day_of_april)
  } else {
    now + 4
  }

  HeldLease { reply, grant, expiry }
}

fn HeldLease.settle_both(edit self, edit model: Model, cost: Int, now: Int) {
  reply = app_of(team_name(@grant.d, @grant.t)).settle(@reply, cost)
  overrun = cost - @grant.units.size
  if now >= @expiry + 2 {
    expect reply.status() == 404
  } else if @answer is some((first_cost, body)) {
    expect if cost == first_cost {
      reply.body == body
    } else {
      is_conflict(reply, "already_settled")
    }
  } else if now >= @expiry {
    expect is_conflict(reply, "lease_expired")
  } else if overrun * 10 > @grant.units.size or overrun > model.most_possible(@grant.d, @grant.t) {
    expect is_conflict(reply, "over_lease")
  } else {
    expect (reply.int_at("units"), reply.int_at("returned")) == (cost, max(-overrun, 0))
    expect if overrun > 0 {
      reply.int_at("overrun") == overrun
    } else {
      not reply.contains("overrun")
    }

    expect sources_in(reply) == shown(model.settle(@grant, cost))
    @answer = (cost, reply.body)
  }
}

fn HeldLease.is_open(self, now: Int) -> Bool { @answer is none and now < @expiry }

fn expect_open_leases(model: Model, leases: [HeldLease], now: Int) {
  for (d, t) in model.draft.open_teams() {
    open = leases.filter(it => (it.grant.d, it.grant.t) == (d, t) and it.is_open(now))
    expect listed_ids(team_name(d, t)) == open.map(it => it.reply.text_at("id"))
    expect admin().get("/teams/{team_name(d, t)}").int_at("leased")
      == open.sum(it => it.grant.units.size)
  }
}

type HalfDays = Int where 0 <= it <= 4

// A lease, for all that's available if it has no `units`, then a wait, and then two settlements.
// An `overrun` is tried on the newest lease before those. Last, a team asks for the most that could
// ever be granted, or for one more.
data Shift {
  team: Pick,
  units: Small?,
  edits: Edits,
  waited: HalfDays,
  crashes: Bool,
  overrun: Overrun?,
  settled: [(Pick, Small); 2],
  hopeful: (Pick, Bool)?,
}

test "the server's leases agree with the model" (world: World, late: DaysLate, shifts: [Shift; 5]) {
  with_server(() => {
    var model = Model(world.draft(), 31, 1 + late), leases = List<HeldLease>()
    var now = late * 2, month = month_at(0)
    move_clock(day * late)
    expect set_plan(PlanBody.of(model.draft.plan())).status() == 204

    for shift in shifts {
      if model.draft.pick_team(shift.team) is some((d, t)) {
        units = max(shift.units else model.outlook(d, t).0, 1)
        if lease_from_both(edit model, d, t, units, now) is some(held) { leases.push(held) }
      }

      draft = model.draft.edited(shift.edits)
      expected = if model.revise(draft).is_empty() { 204 } else { 409 }
      expect set_plan(PlanBody.of(draft.plan()), "{month}").status() == expected

      for _ in 0..shift.waited {
        move_clock(12h)
        now += 1
        if now == first_half_day_of_april {
          month = month_after(month)
          model = Model(model.draft, 30, 1)
        } else if now % 2 == 0 {
          model.next_day()
        }
      }

      if shift.crashes { crash_and_restart() }

      if shift.overrun is some(units) and not leases.is_empty() {
        cost = leases[leases.size - 1].grant.units.size + units
        leases[leases.size - 1].settle_both(edit model, cost, now)
      }

      for (pick, cost) in shift.settled {
        if not leases.is_empty() {
          leases[leases.size - 1 - pick % leases.size].settle_both(edit model, cost, now)
        }
      }

      model.set_open_leases(leases.filter(it => it.is_open(now)).map(it => it.grant))
      if shift.hopeful is some((pick, is_past)) and model.draft.pick_team(pick) is some((d, t)) {
        var job = Job(d, t, max(model.most_hoped_for(d, t) + if is_past { 1 } else { 0 }, 1))
        job.ask_both(edit model)
      }

      expect_reports_match(model, month, is_over: false)
      expect_open_leases(model, leases, now)
    }
  })
}

// March, April or May.
type MonthIndex = Int where 0 <= it <= 2
type DaysIn = Int where 0 <= it <= 29

const month_lengths = [31, 30, 31]

fn month_at(at: Int) -> YearMonth { YearMonth { year: 2027, month: 3 + at } }

// The plan that was set for each month, and the accounts that were saved in it.
data Calendar { plans: List<drafts.Draft?>, accounts: List<Model?> }

fn Calendar.plan_for(self, at: Int) -> drafts.Draft? {
  @plans[..at + 1].filter_map(it => it).last()
}

fn Calendar.model_of(self, at: Int) -> Model? {
  @accounts[at] else Model(try @plan_for(at), month_lengths[at], 1)
}

// Sets or cancels a plan. Returns false, and changes nothing, if any month's accounts refuse that.
fn Calendar.replan(edit self, month: MonthIndex, draft: drafts.Draft?) -> Bool {
  var next = copy self
  next.plans[month] = draft
  for at, saved in @accounts {
    var model = saved else continue
    in_force = next.plan_for(at)
    if in_force is some(planned) and model.draft.is_same_plan_as(planned) { continue }

    // March is under way, so it keeps the day that its accounts have reached.
    if at > 0 and model.used() == 0 {
      next.accounts[at] = none
    } else {
      if not model.revise(in_force else return false).is_empty() { return false }
      next.accounts[at] = model
    }
  }

  self = next
  true
}

// Runs `visit` with the clock ahead, and then sets it back to March 1.
fn with_clock_in(month: Int, days_in: Int, visit: fn()) {
  days = month_lengths[..month].sum() + days_in
  move_clock(day * days)
  visit()
  move_clock(day * -days)
}

// A request on some date, and then a new plan for some month, or with no `edits` a canceled one.
data Round {
  asked_in: MonthIndex,
  days_in: DaysIn,
  team: Pick,
  units: Small?,
  planned: MonthIndex,
  edits: Edits?,
}

test "each month's accounts follow the plan that's shown, wherever the clock has been" (
  world: World,
  first_planned: MonthIndex,
  rounds: [Round; 4],
) {
  with_server(() => {
    var calendar = Calendar { plans: [none, none, none], accounts: [none, none, none] }
    calendar.plans[first_planned] = world.draft()
    expect set_plan(PlanBody.of(world.draft().plan()), "{month_at(first_planned)}").status() == 204

    for round in rounds {
      if calendar.model_of(round.asked_in) is some(saved)
          and saved.draft.pick_team(round.team) is some((d, t)) {
        var model = saved
        while model.day <= round.days_in { model.next_day() }
        with_clock_in(round.asked_in, round.days_in, () => {
          var job = Job(d, t, 1 + (round.units else model.outlook(d, t).0))
          job.ask_both(edit model)
        })

        calendar.accounts[round.asked_in] = model
      }

      path = "/plans/{month_at(round.planned)}"
      if round.edits is some(edits) {
        // The model can't compare drafts that have each added or closed different teams.
        draft = world.draft().edited(edits.filter(it => it.keeps_teams()))
        expected = if calendar.replan(round.planned, draft) { 204 } else { 409 }
        expect admin().put(path, json.encode(draft.plan())).status() == expected
      } else if round.planned > 0 and calendar.plans[round.planned] is not none {
        expected = if calendar.replan(round.planned, none) { 204 } else { 409 }
        expect admin().delete(path).status() == expected
      }

      for at in 0..3 {
        with_clock_in(at, 0, () => match (calendar.plan_for(at), calendar.model_of(at)) {
          (some(draft), some(model)) => {
            expect admin().get("/plans/{month_at(at)}").body == json.encode(draft.plan())
            expect_reports_match(model, month_at(at), is_over: false)
          }
          else => expect admin().get("/company").status() == 404
        })
      }
    }
  })
}

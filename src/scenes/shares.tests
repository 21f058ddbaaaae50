// Which requests hold a share of the surplus, and for how long: rules 5 and 6 of README.md.
import tasks
import server/scenarios { day, move_clock }
import /src/drafts { Hours, Pick, Small, SomeUnits }
import ./sample_plans { example_plan, roomy_plan, tight_plan }
import ./steps {
  admin, app_of, available_to, crash_and_restart, cut_power_and_restart, is_granted, is_refused,
  is_refused_with, set_plan, sources_in, with_search_on, with_server,
}

with scenarios

test "teams that ask at the same time get no more than their shares" {
  with_server(() => {
    expect set_plan(tight_plan.with_pool(9700)).status() == 204
    teams = ["search", "search", "mobile", "billing", "billing"]
    apps = teams.map(team => app_of(team))
    for at in [0, 2, 3] { expect is_granted(apps[at].spend(3100)) }

    // Of the 400 spare units, search and mobile have 100 each, and billing has 200.
    replies = simulate(only: [], () => { tasks.map_index(5, at => apps[at].spend(100)) })

    expect replies[..2].count(reply => is_granted(reply)) == 1
    expect replies[..2].count(reply => is_refused(reply)) == 1
    expect replies[2..].all(reply => is_granted(reply))
  })
}

test "a refused team's share is held for it, even after a crash" {
  with_server(() => {
    expect set_plan(tight_plan.with_pool(9700)).status() == 204
    (search, billing) = (app_of("search"), app_of("billing"))
    move_clock(day)
    expect search.spend(1).int_at("outlook.available") == 3099 + 400
    expect is_refused(billing.spend(8000))

    crash_and_restart()
    expect search.spend(1).int_at("outlook.available") == 3098 + 200
  })
}

test "whatever fails, a refusal is only answered once its held share is saved" {
  with_server(() => {
    expect set_plan(roomy_plan).status() == 204
    job = app_of("billing").as_job("job-1")
    move_clock(day * 2)

    // The second finds the share already held, and so has nothing of its own to save.
    replies = simulate(() => tasks.map_index(2, _ => job.spend(7000)))
    cut_power_and_restart()
    if replies.any(reply => reply.end is :status(200)) { expect available_to("search") == 4500 }
  })
}

test "a rival can't come between a refusal and the share that it holds" {
  with_server(() => {
    expect set_plan(roomy_plan).status() == 204
    (search, billing) = (app_of("search"), app_of("billing").as_job("job-1"))
    move_clock(day * 2)
    replies = simulate(only: [], () => tasks.map_index(2, at => {
      if at == 0 { billing.spend(7000) } else { search.spend(6000) }
    }))

    shown = replies[0].int_at("outlook.available")
    expect is_refused(replies[0]) and shown == if is_granted(replies[1]) { 3000 } else { 6000 }
    expect billing.get("/teams/billing").int_at("outlook.available") == min(shown, 4500)
  })
}

test "a request that's past the team's ceiling neither starts, ends nor lengthens a hold" {
  with_server(() => {
    expect set_plan(roomy_plan).status() == 204
    billing = app_of("billing")
    move_clock(day * 2)
    expect is_refused(billing.spend(1_000_000_000)) and available_to("search") == 6000
    expect is_refused(billing.as_job("job-1").spend(7000))

    crash_and_restart()
    expect available_to("search") == 4500

    move_clock(day)
    expect is_refused(billing.spend(7001)) and available_to("search") == 4500
    move_clock(day)
    expect available_to("search") == 6000
  })
}

test "what a team has used counts toward whether its request holds a share" {
  with_server(() => {
    expect set_plan(roomy_plan).status() == 204
    billing = app_of("billing")
    move_clock(day * 2)
    expect is_granted(billing.spend(1000))
    expect is_refused(billing.spend(6001)) and available_to("search") == 6000
    expect is_refused(billing.spend(6000)) and available_to("search") == 4500
  })
}

test "a request that's past the department's ceiling holds no share" {
  with_server(() => {
    expect set_plan(roomy_plan.with_team("billing", ceiling: 20_000)).status() == 204
    billing = app_of("billing")
    move_clock(day * 2)
    expect is_refused(billing.spend(8001)) and available_to("search") == 6000
    expect is_refused(billing.spend(8000)) and available_to("search") == 4500
  })
}

test "a request that's past the pool holds no share" {
  with_server(() => {
    plan =
      roomy_plan.with_team("billing", ceiling: 20_000).with_department("finance", ceiling: 20_000)
    expect set_plan(plan).status() == 204
    billing = app_of("billing")
    move_clock(day * 2)
    expect is_granted(app_of("search").spend(1000))
    expect is_refused(billing.spend(8001)) and available_to("search") == 5000
    expect is_refused(billing.spend(8000)) and available_to("search") == 3500
  })
}

test "a neighbor's open lease doesn't stop a share from being held" {
  with_search_on(20, app => {
    grant = app.lease(6904)
    expect is_granted(grant) and is_refused(app_of("mobile").spend(2500))
    expect app.settle(grant, 0).status() == 200

    expect is_refused_with(app.lease(6904), 5083) and is_granted(app.lease(5083))
    expect sources_in(app_of("mobile").spend(2500)) == (1296, 0, 1204)
  })
}

test "a team's own lease doesn't stop its share from being held, until it expires" {
  with_search_on(3, _ => {
    expect is_granted(app_of("billing").lease(3000))
    (days, most) = each((0, 5000), (2, 2000))
    move_clock(day * days)
    expect is_refused(app_of("billing").spend(most + 1)) and available_to("search") == 4300
    expect is_refused(app_of("billing").spend(most)) and available_to("search") == 4050
  })
}

type Seconds = Int where -90 <= it <= 90
type Level = team | department | pool

// It's granted that many hours and seconds after the one before.
data Loan { team: Pick, units: SomeUnits, hours: Hours, seconds: Seconds, cost: Small? }

// The request is made within seconds of one lease's expiry, and `level` has the lowest limit.
test "a request holds a share just if it would fit once every open lease came back" (
  level: Level,
  loans: [Loan; 3],
  near: Pick,
  seconds: Seconds,
) {
  with_search_on(1, _ => {
    team_ceiling = if level is :team { 7000 } else { 20_000 }
    department_ceiling = if level is :department { 9000 } else { 20_000 }
    plan = example_plan.with_team("mobile", ceiling: team_ceiling)
      .with_department("product", ceiling: department_ceiling)
    expect set_plan(plan).status() == 204

    move_clock(day * 2)
    teams = ["mobile", "search", "billing"]
    var times = List<Duration>(), now = 0s
    for loan in loans {
      (team, step) = (teams[loan.team % 3], 1h * loan.hours + 1s * loan.seconds)
      move_clock(step)
      now += step
      times.push(now)
      grant = app_of(team).lease(loan.units)
      if loan.cost is some(cost) { _ = app_of(team).settle(grant, cost) }
    }

    move_clock(times[near % 3] + 48h + 1s * seconds - now)
    reports = teams.map(team => admin().get("/teams/{team}"))
    used = reports.map(it => it.int_at("team.used") - it.int_at("leased"))
    under_ceilings = min(team_ceiling - used[0], department_ceiling - used[..2].sum())
    most = min(under_ceilings, plan.pool - used.sum())
    alone = available_to("billing")
    expect is_refused(app_of("mobile").spend(most + 1)) and available_to("billing") == alone
    expect is_refused(app_of("mobile").spend(most)) and available_to("billing") < alone
  })
}

// What pays for a lease's cost, and where the rest goes: rules 7 and 8 of README.md.
import tasks
import server/scenarios { day, move_clock }
import ./sample_plans { example_plan }
import ./steps {
  admin, app_of, available_to, company_surplus, crash_and_restart, cut_power_and_restart,
  is_conflict, is_granted, is_refused, listed_ids, product_spare, set_plan, sources_in, unspent,
  used_and_leased, with_search_on,
}

with scenarios

test "a lease is settled once, and any of its team's applications can get that answer again" {
  with_search_on(3, app => {
    job = app.as_job("job-1")
    expect is_refused(app.lease(4301))
    grant = job.lease(4000)
    crash_and_restart()

    answer = job.settle(grant, 3100)
    expect answer.status() == 200
    expect answer.body
      == `{"units":3100,"returned":900,"from":{"own":3000,"department":100,"company":0}}`
    expect used_and_leased("search") == (3100, 0)
      and available_to("search") == 1200
      and listed_ids("search").is_empty()

    crash_and_restart()
    for client in [app_of("search"), app, job] {
      expect client.settle(grant, 3100).body == answer.body
      for cost in [3000, 4001] {
        expect is_conflict(client.settle(grant, cost), "already_settled")
      }
    }

    expect is_conflict(job.lease(4000), "lease_closed") and used_and_leased("search") == (3100, 0)
  })
}

test "a cost is paid from what's now protected before what the lease borrowed" {
  with_search_on(3, app => {
    (first, second) = (app.lease(3000), app.lease(1000))
    expect sources_in(second) == (0, 300, 700)
    expect app.settle(first, 2400).status() == 200 and unspent("search") == (600, 0)

    answer = app.settle(second, 700)
    expect answer.int_at("returned") == 300 and sources_in(answer) == (600, 100, 0)
    expect unspent("search") == (0, 0) and product_spare() == 200 and company_surplus() == 1000
  })
}

test "returned units that are over today's caps are offered in the department first" {
  with_search_on(7, app => {
    grant = app.lease(3300)
    expect sources_in(grant) == (3000, 300, 0)

    move_clock(47h)
    expect app.settle(grant, 100).status() == 200
    expect unspent("search") == (2760, 140) and product_spare() == 656
    for expected in [1000, 1000, 1228, 1620] {
      expect company_surplus() == expected
      move_clock(day)
    }
  })
}

test "returned units whose time on offer is over pass to the company" {
  with_search_on(11, app => {
    without_lease = admin().get("/company").body
    move_clock(day * -1)
    grant = app.lease(3360)
    expect sources_in(grant) == (2640, 720, 0)

    move_clock(day)
    expect company_surplus() == 1120 and app.settle(grant, 0).status() == 200
    expect unspent("search") == (2520, 480) and product_spare() == 972 and company_surplus() == 1360
    expect admin().get("/company").body == without_lease
  })
}

test "a lease that's settled for 0 leaves its day's shares, and its month's plan, free again" {
  with_search_on(1, app => {
    (grant, cut_plan) = (app.lease(3700), example_plan.with_team("mobile", guarantee: 2000))
    expect sources_in(grant) == (3000, 300, 400) and available_to("search") == 0
    expect is_conflict(set_plan(cut_plan), "guarantee_cut")

    answer = app.settle(grant, 0)
    expect answer.int_at("returned") == 3700 and available_to("search") == 3700
    expect set_plan(cut_plan).status() == 204

    // The answer outlasts even the team's account.
    expect set_plan(example_plan.with_team("search", new_name: "video")).status() == 204
    expect app.settle(grant, 0).body == answer.body
  })
}

test "whatever fails, settlements that arrive together return a lease's units once" {
  with_search_on(3, app => {
    expect is_granted(app.spend(2000))
    (grant, apps, costs) = (app.lease(1000), [app, app_of("search"), app], [400, 400, 700])
    replies = simulate(() => tasks.map_index(3, at => apps[at].settle(grant, costs[at])))
    cut_power_and_restart()

    outcome = used_and_leased("search")
    expect outcome is (3000, 1000) | (2400, 0) | (2700, 0)
    for at, reply in replies {
      if reply.end is :status(200) {
        expect outcome == (2000 + costs[at], 0) and app.settle(grant, costs[at]).body == reply.body
      } else if reply.end is :status(409) {
        expect outcome == (2000 + 1100 - costs[at], 0)
      }
    }

    expect app.settle(grant, 400).status() == if outcome.0 == 2700 { 409 } else { 200 }
    expect used_and_leased("search") == (if outcome.0 == 2700 { 2700 } else { 2400 }, 0)
  })
}

test "a settlement, a sibling's lease and a plan that cuts a guarantee take turns" {
  with_search_on(3, app => {
    (grant, mobile) = (app.lease(3000), app_of("mobile"))
    replies = simulate(only: [], () => tasks.map_index(3, at => match at {
      0 => app.settle(grant, 0)
      1 => mobile.lease(2500)
      else => set_plan(example_plan.with_team("mobile", guarantee: 2000))
    }))

    expect replies[0].int_at("returned") == 3000 and unspent("search") == (3000, 0)
    expect (replies[2].status(), sources_in(replies[1])) is (204, (2000, 500, 0))
      | (409, (2500, 0, 0))
    expect mobile.settle(replies[1], 0).status() == 200
    expect admin().get("/company").int_at("used") == 0
  })
}

test "what a team borrows while its guarantee is leased stays borrowed" {
  with_search_on(3, app => {
    grant = app.lease(3000)
    expect sources_in(app.spend(1300)) == (0, 300, 1000)
    expect app.settle(grant, 0).status() == 200
    expect used_and_leased("search") == (1300, 0) and unspent("search") == (3000, 0)
    expect available_to("mobile") == 2700
  })
}

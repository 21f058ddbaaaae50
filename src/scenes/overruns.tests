// Settling a lease for more than its units.
import tasks
import server/scenarios { day, move_clock }
import ./sample_plans { example_plan }
import ./steps {
  admin, app_of, available_to, company_surplus, crash_and_restart, cut_power_and_restart,
  is_conflict, is_granted, is_refused, listed_ids, product_spare, set_plan, sources_in, unspent,
  used_and_leased, with_search_on,
}

with scenarios

test "an overrun is charged once, and its answer is repeated" {
  with_search_on(3, app => {
    grant = app.lease(1000)
    answer = app.settle(grant, 1100)
    expect answer.body
      == `{"units":1100,"returned":0,"overrun":100,"from":{"own":1100,"department":0,"company":0}}`

    crash_and_restart()
    expect app_of("search").settle(grant, 1100).body == answer.body
    expect is_conflict(app.settle(grant, 1000), "already_settled")
    expect used_and_leased("search") == (1100, 0) and unspent("search") == (1900, 0)
  })
}

test "a cost may be a tenth above its lease, rounded down" {
  with_search_on(1, app => {
    grant = app.lease(109)
    expect is_conflict(app.settle(grant, 120), "over_lease")
    expect listed_ids("search") == [grant.text_at("id")]
    expect app.settle(grant, 119).int_at("overrun") == 10

    small = app.lease(9)
    expect is_conflict(app.settle(small, 10), "over_lease")
    expect app.settle(small, 9).body
      == `{"units":9,"returned":0,"from":{"own":9,"department":0,"company":0}}`

    expect app.settle(app.lease(100), 101).int_at("overrun") == 1
    expect used_and_leased("search") == (229, 0)
  })
}

test "an expired lease takes no overrun" {
  with_search_on(3, app => {
    grant = app.lease(100)
    move_clock(day * 2)
    expect is_conflict(app.settle(grant, 105), "lease_expired")
      and used_and_leased("search") == (100, 0)
  })
}

test "an overrun is paid from what's now protected, which can return what the lease borrowed" {
  with_search_on(3, app => {
    (first, second) = (app.lease(3000), app.lease(1000))
    expect sources_in(second) == (0, 300, 700) and app.settle(first, 2400).status() == 200

    answer = app.settle(second, 1100)
    expect sources_in(answer) == (600, 300, 200)
    expect (answer.int_at("returned"), answer.int_at("overrun")) == (0, 100)
    expect used_and_leased("search") == (3500, 0)
      and unspent("search") == (0, 0)
      and company_surplus() == 800
  })
}

test "an overrun borrows from the department before the company" {
  with_search_on(10, app => {
    grant = app.lease(3000)
    expect sources_in(grant) == (2640, 360, 0)
    expect sources_in(app.settle(grant, 3300)) == (2640, 660, 0)
    expect product_spare() == 324 and company_surplus() == 1000
  })
}

test "shares that are held for other teams don't stop an overrun" {
  with_search_on(1, app => {
    grant = app.lease(3700)
    expect sources_in(grant) == (3000, 300, 400) and is_refused(app.spend(300))

    answer = app.settle(grant, 4000)
    expect sources_in(answer) == (3000, 300, 700) and answer.int_at("overrun") == 300
    expect used_and_leased("search") == (4000, 0)
    expect admin().get("/company").int_at("departments.0.used") == 4000
    expect company_surplus() == 300 and available_to("billing") == 3250
  })
}

test "an overrun holds no share" {
  with_search_on(3, app => {
    expect sources_in(app.settle(app.lease(3000), 3300)) == (3000, 300, 0)
    expect available_to("mobile") == 3700
  })
}

test "an overrun ends no hold, and counts against the shares of the day of its settlement" {
  with_search_on(3, app => {
    grant = app.lease(3300)
    move_clock(day)
    expect sources_in(app.settle(grant, 3600)) == (3000, 300, 300)
    expect company_surplus() == 700 and available_to("mobile") == 3033
  })
}

test "an overrun passes no ceiling, and takes nothing that's protected for another team" {
  with_search_on(1, app => {
    (plan, most) = each(
      (example_plan.with_team("search", ceiling: 4100), 4100),
      (example_plan.with_department("product", ceiling: 6900), 4200),
      (copy example_plan, 4300),
    )
    expect set_plan(plan).status() == 204
    move_clock(day * 2)
    grant = app.lease(4000)

    before = admin().get("/company").body
    refusal = app.settle(grant, most + 1)
    expect is_conflict(refusal, "over_lease") and refusal.contains("doesn't fit")
    expect admin().get("/company").body == before and listed_ids("search") == [grant.text_at("id")]

    expect sources_in(app.settle(grant, most)) == (3000, 300, most - 3300)
    for (team, protected) in [("mobile", 2700), ("billing", 3000)] {
      expect is_granted(app_of(team).spend(protected))
    }
  })
}

test "an overrun takes nothing that's still on offer in another department" {
  with_search_on(10, app => {
    grant = app.lease(available_to("search"))
    most = grant.int_at("units")
    expect company_surplus() == 0 and admin().get("/company").int_at("departments.1.spare") == 360
    expect is_conflict(app.settle(grant, most + 1), "over_lease")

    // By tomorrow, mobile and finance have let more go.
    move_clock(day)
    expect sources_in(app.settle(grant, most + 228)) == (2640, 984 + 108, 1000 + 120)
  })
}

test "whatever fails, overruns that arrive together are charged once, and only to their team" {
  with_search_on(3, app => {
    (grant, apps, costs) = (app.lease(3200), [app, app_of("search"), app], [3500, 3500, 3400])
    replies = simulate(() => tasks.map_index(3, at => apps[at].settle(grant, costs[at])))
    cut_power_and_restart()

    (used, leased) = used_and_leased("search")
    expect (used, leased) is (3200, 3200) | (3500, 0) | (3400, 0)
    for at, reply in replies {
      if reply.end is :status(200) {
        expect used == costs[at] and app.settle(grant, costs[at]).body == reply.body
      } else if reply.end is :status(409) {
        expect used == 3500 + 3400 - costs[at]
      }
    }

    cost = if used == 3400 { 3400 } else { 3500 }
    expect sources_in(app.settle(grant, cost)) == (3000, 300, cost - 3300)
    expect used_and_leased("search") == (cost, 0) and admin().get("/company").int_at("used") == cost
  })
}

test "of two overruns and a spend that race for the last of the surplus, only one gets it" {
  with_search_on(3, app => {
    (billing, mobile) = (app_of("billing"), app_of("mobile"))
    expect is_granted(mobile.spend(2700))
    (ours, theirs) = (app.lease(3300), billing.lease(3000))
    expect set_plan(example_plan.with_pool(9300)).status() == 204

    // By then, nobody's share is held.
    move_clock(47h)
    replies = simulate(only: [], () => tasks.map_index(3, at => match at {
      0 => app.settle(ours, 3500)
      1 => billing.settle(theirs, 3200)
      else => mobile.spend(200)
    }))

    expect (replies[0].status(), replies[1].status(), is_granted(replies[2])) is (200, 409, false)
      | (409, 200, false)
      | (409, 409, true)
    expect admin().get("/company").int_at("used") == 9200 and company_surplus() == 100
  })
}

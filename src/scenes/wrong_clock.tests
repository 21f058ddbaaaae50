// What happens when the clock is set back, and to the accounts of a later month that it was once
// in.
import server/scenarios { day, kill, move_clock, Reply, start, wait }
import ./sample_plans { roomy_plan, tight_plan }
import ./steps {
  admin, app_of, available_to, is_conflict, is_granted, is_refused, listed_ids, set_plan,
  sources_in, used_and_leased, with_search_on, with_server,
}

with scenarios

const larger_plan = roomy_plan.with_pool(12_000)
  .with_department("product", guarantee: 5000)
  .with_team("search", guarantee: 5000)

// Makes a request while the clock is wrongly ahead, and then puts the clock right.
fn with_clock_ahead(days: Int, request: fn() -> Reply) -> Reply {
  move_clock(day * days)
  reply = request()
  move_clock(day * -days)
  reply
}

test "releases go on while the server is down, and aren't undone if the clock is set back" {
  with_server(() => {
    expect set_plan(tight_plan).status() == 204
    app = app_of("billing")

    // By default, 124 of the 3,100 units are released each day from the 8th.
    kill()
    wait(day * 9)
    start([])
    expect app.spend(2729).json_at("from") == `{"own":2728,"department":1,"company":0}`

    move_clock(day * -5)
    expect app.spend(1).json_at("from") == `{"own":0,"department":1,"company":0}`
  })
}

test "a lease that's granted while the clock is behind belongs to the accounts' day" {
  with_search_on(9, app => {
    expect is_refused(app_of("mobile").spend(8000))
    move_clock(day * -5)
    (before, available) = (admin().get("/company").body, available_to("search"))
    expect app.settle(app.lease(available), 0).status() == 200
    expect admin().get("/company").body == before and available_to("search") == available
  })
}

test "a lease that's granted while the clock is in a later month waits for that month" {
  with_search_on(1, app => {
    expect is_granted(app.spend(500))
    move_clock(day * 31)
    grant = app.lease(100)
    move_clock(day * -31)
    expect is_conflict(app.settle(grant, 0), "month_not_begun")
    expect used_and_leased("search") == (500, 0) and listed_ids("search").is_empty()

    move_clock(day * 31)
    expect app.settle(grant, 30).status() == 200 and used_and_leased("search") == (30, 0)
  })
}

test "a later month's accounts start afresh under a new plan, if nothing was spent in them" {
  with_server(() => {
    expect set_plan(roomy_plan).status() == 204
    expect is_refused(with_clock_ahead(50, () => app_of("search").spend(9000)))
    expect set_plan(larger_plan, "2027-04").status() == 204

    move_clock(day * 31)
    expect admin().get("/company").int_at("pool") == 12_000 and available_to("search") == 7000
    expect admin().get("/teams/search").json_at("team.own")
      == `{"used":0,"protected":5000,"released":0}`
  })
}

test "a later month with spending takes only a plan that honors its guarantees" {
  with_server(() => {
    expect set_plan(roomy_plan).status() == 204
    expect is_granted(with_clock_ahead(31, () => app_of("search").spend(100)))

    // A plan for March is April's too.
    month = each("2027-04", "2027-03")
    pages = ["/plans/2027-03", "/plans/2027-04", "/company"]
    shown = pages.map(path => admin().get(path).body)
    refusal = set_plan(roomy_plan.with_team("search", guarantee: 2000), month)
    expect refusal.status() == 409 and refusal.text_at("error") == "guarantee_cut"
    expect pages.map(path => admin().get(path).body) == shown

    expect set_plan(larger_plan, month).status() == 204
    if month == "2027-04" {
      canceled = admin().delete("/plans/2027-04")
      expect canceled.status() == 409 and canceled.text_at("error") == "guarantee_cut"
    }

    move_clock(day * 31)
    expect admin().get("/company").int_at("pool") == 12_000
    expect admin().get("/teams/search").json_at("team.own")
      == `{"used":100,"protected":4900,"released":0}`
  })
}

test "one plan starts some months afresh, revises another, and stops at the next plan" {
  with_server(() => {
    for month in ["2027-03", "2027-06"] { expect set_plan(roomy_plan, month).status() == 204 }
    for days in [31, 92] {
      expect is_granted(with_clock_ahead(days, () => app_of("search").spend(100)))
    }

    expect is_refused(with_clock_ahead(80, () => app_of("search").spend(9000)))

    expect set_plan(larger_plan.reversed()).status() == 204

    for expected in [(12_000, 5000), (12_000, 4900), (12_000, 5000), (9000, 2900)] {
      protected = admin().get("/teams/search").int_at("team.own.protected")
      expect (admin().get("/company").int_at("pool"), protected) == expected
      move_clock(day * 31)
    }
  })
}

test "canceling the only plan ends its months' accounts, unless something was spent in them" {
  with_server(() => {
    expect set_plan(roomy_plan, "2027-04").status() == 204
    has_spent = each(false, true)
    expect is_granted(
      with_clock_ahead(31, () => app_of("search").spend(if has_spent { 100 } else { 9000 }))
    ) == has_spent

    reply = admin().delete("/plans/2027-04")
    expect reply.status() == if has_spent { 409 } else { 204 }
    expect not has_spent or reply.text_at("error") == "guarantee_cut"

    move_clock(day * 31)
    for path in ["/plans/2027-04", "/company"] {
      expect admin().get(path).status() == if has_spent { 200 } else { 404 }
    }
  })
}

test "a clock that's set back reopens a month that's over" {
  with_search_on(1, app => {
    expect is_granted(app.spend(100))
    move_clock(day * 31)
    expect is_granted(app.spend(1))

    move_clock(day * -1)
    grant = app.spend(50)
    expect grant.text_at("month") == "2027-03" and sources_in(grant) == (50, 0, 0)

    move_clock(day)
    expect app.get("/teams/search?month=2027-03").int_at("team.used") == 150
    expect used_and_leased("search") == (1, 0)
  })
}

// Setting, replacing and canceling plans.
import json
import tasks
import server/scenarios { anonymous, day, move_clock }
import ./sample_plans { example_plan, PlanBody, roomy_plan, tight_plan }
import ./steps {
  admin, app_of, company_surplus, is_granted, is_refused, set_plan, sources_in, with_search_on,
  with_server,
}

with scenarios

test "only the administrator sets a plan, and not for a month that's over" {
  with_server(() => {
    expect anonymous().put("/plans/2027-03", json.encode(tight_plan)).status() == 401
    expect set_plan(tight_plan, "2027-02").text_at("error") == "month_over"
    expect set_plan(tight_plan, "2027-13").status() == 404
    expect set_plan(tight_plan, "2027-03").status() == 204
    expect set_plan(tight_plan, "2027-04").status() == 204
  })
}

test "a plan that can't be honored is refused, with the reason" {
  with_server(() => {
    for (plan, reason) in [
      (tight_plan.with_pool(9299), "more than the pool"),
      (tight_plan.with_department("product", guarantee: 6199), "more than their department's"),
      (tight_plan.with_every_team(ceiling: 3099), "above its ceiling"),
      (tight_plan.with_department("product", ceiling: 6199), "above its ceiling"),
      (tight_plan.with_team("billing", new_name: "search"), "the same name"),
      (tight_plan.with_department("finance", new_name: "product"), "the same name"),
      (tight_plan.with_team("search", new_name: "Search"), "a-z"),
      (tight_plan.with_team("search", weight: 0), "weight"),
      (tight_plan.with_pool(1_000_000_000_000_001), "pool"),
    ] {
      reply = set_plan(plan)
      expect reply.status() == 400 and reply.contains(reason)
    }
  })
}

test "a plan stays in force until the next one, which can be canceled until it begins" {
  with_server(() => {
    expect set_plan(tight_plan).status() == 204
    expect set_plan(tight_plan.with_pool(9900), "2027-06").status() == 204
    expect admin().get("/plans/2027-02").status() == 404
    expect admin().get("/plans/2027-05").int_at("pool") == 9300
    expect admin().get("/plans/2028-01").int_at("pool") == 9900

    expect admin().delete("/plans/2027-03").text_at("error") == "month_begun"
    expect admin().delete("/plans/2027-05").status() == 404
    expect admin().delete("/plans/2027-06").status() == 204
    expect admin().get("/plans/2028-01").int_at("pool") == 9300
  })
}

test "a plan can be replaced until something is spent" {
  with_server(() => {
    expect set_plan(tight_plan).status() == 204
    app = app_of("billing")
    expect set_plan(PlanBody { pool: 0, departments: [] }).status() == 204
    expect app.spend(1).status() == 404

    expect set_plan(tight_plan).status() == 204
    expect is_granted(app.spend(1))
    expect set_plan(PlanBody { pool: 0, departments: [] }).status() == 409
  })
}

test "of a month's first spend and a plan that cuts its guarantee, only one succeeds" {
  with_server(() => {
    expect set_plan(tight_plan).status() == 204
    app = app_of("search")
    cut_plan = tight_plan.with_every_team(guarantee: 10, ceiling: 10)
      .with_department("finance", guarantee: 10)
    replies = simulate(only: [], () => tasks.map_index(2, at => {
      if at == 0 { app.spend(3100) } else { set_plan(cut_plan) }
    }))

    report = app.get("/teams/search")
    outcome = (replies[1].status(), report.int_at("team.guarantee"), report.int_at("team.own.used"))
    expect is_granted(replies[0]) == (replies[1].status() == 409)
    expect outcome == if is_granted(replies[0]) { (409, 3100, 3100) } else { (204, 10, 0) }
  })
}

test "a month's pool can be topped up after it has run out" {
  with_server(() => {
    expect set_plan(tight_plan).status() == 204
    app = app_of("search")
    expect is_granted(app.spend(3100)) and is_refused(app.spend(50))

    refusal = set_plan(tight_plan.with_team("mobile", new_name: "phones").with_pool(9700))
    expect refusal.status() == 409 and refusal.text_at("error") == "guarantee_cut"
    expect refusal.text_at("name") == "mobile"
    expect admin().get("/plans/2027-03").int_at("pool") == 9300

    expect set_plan(tight_plan.with_pool(9700)).status() == 204
    expect is_granted(app.spend(50))
    expect admin().get("/teams/search").int_at("team.used") == 3150
  })
}

test "a plan that's set late in a month is offered to siblings before the company" {
  with_server(() => {
    // The late plan is either the first one, or replaces one under which nothing was spent.
    if each(false, true) { expect set_plan(roomy_plan).status() == 204 }
    move_clock(day * 19)
    expect set_plan(tight_plan).status() == 204
    expect admin().get("/teams/search").int_at("team.own.protected") == 3100

    // Each team releases 1,736 units on the 21st, which are on offer for three days.
    for expected in [0, 0, 0, 0, 3 * 1736] {
      expect company_surplus() == expected
      move_clock(day)
    }
  })
}

test "raising a department's guarantee hands the company nothing that's on offer there" {
  with_server(() => {
    expect set_plan(tight_plan).status() == 204
    expect is_granted(app_of("search").spend(1))
    move_clock(day * 8)
    raised = tight_plan.with_pool(9400).with_department("product", guarantee: 6300)
    expect set_plan(raised).status() == 204
    expect admin().get("/company").int_at("departments.0.spare") == 495 + 100
    expect company_surplus() == 0
  })
}

test "a team that moves to another department keeps its keys, and its earlier months" {
  with_search_on(1, _ => {
    mobile = app_of("mobile")
    expect is_granted(mobile.spend(100))

    plan = example_plan.with_team_moved("mobile", to: "finance")
      .with_department("product", guarantee: 3300)
      .with_department("finance", guarantee: 5700, ceiling: 9000)
    expect set_plan(plan, "2027-04").status() == 204

    move_clock(day * 31)
    expect sources_in(mobile.spend(2800)) == (2700, 0, 100)
    expect mobile.get("/teams/mobile").text_at("department") == "finance"

    march = mobile.get("/teams/mobile?month=2027-03")
    expect march.text_at("department") == "product" and march.int_at("team.used") == 100
  })
}

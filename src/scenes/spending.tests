// What a spend is answered with, and what the reports then show.
import json
import server/scenarios { day, move_clock }
import ./sample_plans { tight_plan }
import ./steps {
  admin, app_of, crash_and_restart, is_granted, is_refused, lead_of, set_plan, sources_in, unspent,
  with_search_on, with_server,
}

with scenarios

test "spending survives a crash, and starts afresh each month" {
  with_server(() => {
    expect set_plan(tight_plan).status() == 204
    app = app_of("search")
    expect is_granted(app.spend(3100))

    crash_and_restart()
    expect is_refused(app.spend(1))

    move_clock(day * 31)
    expect app.spend(3100).text_at("month") == "2027-04"
    expect is_refused(app.spend(1))
  })
}

test "a reply says where the units came from, and which level holds the team back" {
  with_server(() => {
    expect set_plan(tight_plan.with_pool(9700)).status() == 204
    app = app_of("search")
    grant = app.spend(3130)
    expect grant.json_at("from") == `{"own":3100,"department":0,"company":30}`
    expect grant.int_at("outlook.available") == 70

    refusal = app.spend(71)
    expect is_refused(refusal) and refusal.int_at("outlook.available") == 70
    expect refusal.json_at("outlook.limited_by")
      == `{"level":"department","reason":"department_share"}`
  })
}

test "each limit is reported with its level" {
  with_server(() => {
    roomy = tight_plan.with_pool(9700)
    for (plan, level, reason) in [
      (roomy.with_every_team(ceiling: 3110), "team", "team_ceiling"),
      (roomy, "department", "department_share"),
      (roomy.with_department("product", ceiling: 6200), "department", "department_ceiling"),
      (roomy.with_team("mobile", ceiling: 3100), "company", "company_share"),
      (tight_plan, "company", "company_pool"),
    ] {
      expect set_plan(plan).status() == 204
      expect admin().get("/teams/search").json_at("outlook.limited_by")
        == json.object().put("level", level).put("reason", reason).finish()
    }
  })
}

test "a lead sees what the team owns, what it has borrowed and what holds it back" {
  with_server(() => {
    expect set_plan(tight_plan).status() == 204
    (app, lead) = (app_of("search"), lead_of("search"))
    expect is_granted(app.spend(1000))

    // By the 12th, mobile and billing have each released 124 units five times, and the first two
    // of each have passed to the company.
    move_clock(day * 11)
    expect is_granted(app.spend(2500))
    report = lead.get("/teams/search")
    expect report.text_at("department") == "product" and report.int_at("team.used") == 3500
    expect report.json_at("team.own") == `{"used":3100,"protected":0,"released":0}`
    expect report.json_at("team.borrowed") == `{"department":372,"company":28}`
    expect report.int_at("outlook.available") == 468
    expect report.json_at("outlook.limited_by") == `{"level":"company","reason":"company_pool"}`

    idle = admin().get("/teams/mobile")
    expect idle.json_at("team.own") == `{"used":0,"protected":2480,"released":620}`

    company = admin().get("/company")
    expect company.int_at("used") == 3500 and company.int_at("surplus") == 468
    expect company.int_at("departments.0.used") == 3500
    expect company.int_at("departments.1.spare") == 372
  })
}

test "an earlier month can still be seen, as it ended" {
  with_server(() => {
    expect set_plan(tight_plan).status() == 204
    expect is_granted(app_of("search").spend(70))
    expect set_plan(tight_plan.with_pool(9900), "2027-04").status() == 204
    move_clock(day * 31)

    march = admin().get("/teams/search?month=2027-03")
    expect march.json_at("team.own") == `{"used":70,"protected":124,"released":2906}`
    expect not march.contains("outlook") and not march.body.contains(`"leased"`)
    expect admin().get("/company?month=2027-03").int_at("pool") == 9300

    april = admin().get("/company")
    expect april.int_at("pool") == 9900 and april.int_at("used") == 0
    expect admin().get("/company?month=2027-04").body == april.body
    for month in ["2027-02", "2027-05"] {
      expect admin().get("/company?month={month}").status() == 404
    }
  })
}

test "releases and a lease's expiry follow a leap day" {
  with_search_on(1, app => {
    move_clock(day * 365)
    expect unspent("search") == (131, 2869)

    grant = app.lease(100)
    expect sources_in(grant) == (100, 0, 0)
    expect grant.text_at("expires_at") == "2028-03-01T00:00:00Z"
  })
}

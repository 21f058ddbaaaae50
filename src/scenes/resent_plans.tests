// A plan that the month's accounts already follow changes nothing, in whatever order it's sent.
import json
import server/scenarios { day, move_clock }
import /src/drafts { DaysLate, SomeUnits }
import /src/plan { Release }
import ./sample_plans { example_plan, roomy_plan }
import ./steps {
  admin, app_of, available_to, is_refused, set_plan, team_pages, unspent, with_search_on,
  with_server,
}

with scenarios

test "sending the same plan again undoes no release" {
  with_server(() => {
    expect set_plan(roomy_plan).status() == 204
    move_clock(day * 19)
    written_out = roomy_plan.written_out()
    expect written_out.release == Release { from_day: 8, sibling_days: 3 }
    expect written_out.departments.all(it => it.weight == 1 and it.teams[0].weight == 1)
    expect set_plan(written_out).status() == 204

    report = admin().get("/teams/search")
    expect report.json_at("team.own") == `{"used":0,"protected":1440,"released":1560}`
    expect report.int_at("outlook.available") == 7200

    // Nor did it save the releases, as a change to the accounts would.
    move_clock(day * -19)
    expect admin().get("/teams/search").int_at("team.own.protected") == 3000
  })
}

test "sending the same plan again undoes no release, after the only lease has come back" {
  with_search_on(20, app => {
    plan = example_plan.reversed(teams: false)
    grant = app.lease(1)
    expect set_plan(plan).status() == 204 and app.settle(grant, 0).status() == 200

    // With the clock set back, March is a later month.
    days_back = each(0, 31)
    move_clock(day * -days_back)
    expect set_plan(plan).status() == 204
    move_clock(day * days_back - day * 19)
    expect unspent("search") == (1440, 1560)
  })
}

test "the same terms keep a held share, in any order" {
  with_server(() => {
    expect set_plan(roomy_plan).status() == 204
    move_clock(day * 2)
    expect is_refused(app_of("billing").spend(7000))

    plan = roomy_plan.written_out().reversed(departments: each(false, true))
    expect set_plan(plan).status() == 204

    move_clock(day)
    expect available_to("search") == 4500
  })
}

test "a plan that's only in another order undoes no release, and ends no hold" {
  with_search_on(20, _ => {
    plan = example_plan.written_out().reversed()
    expect set_plan(plan).status() == 204
    expect admin().get("/plans/2027-03").body == json.encode(plan)
    expect unspent("search") == (1440, 1560) and available_to("search") == 6904

    expect is_refused(app_of("mobile").spend(7000)) and available_to("search") == 5083
    expect set_plan(example_plan).status() == 204 and available_to("search") == 5083
  })
}

// Any order of the departments and teams, whether March is under way or is a later month.
test "no order of the same terms changes a report" (
  late: DaysLate,
  asked: SomeUnits?,
  swaps_teams: Bool,
  swaps_departments: Bool,
  is_clock_behind: Bool,
) {
  with_search_on(1 + late, app => {
    // This is refused, and holds a share, unless it's small.
    _ = app.spend(asked else 8000)
    pages = team_pages + ["/company"]
    shown = pages.map(path => admin().get(path).body)

    plan = example_plan.written_out().reversed(departments: swaps_departments, teams: swaps_teams)
    behind = if is_clock_behind { day * 31 } else { 0s }
    move_clock(0s - behind)
    expect set_plan(plan).status() == 204
    move_clock(behind)
    expect admin().get("/plans/2027-03").body == json.encode(plan)
    expect pages.map(path => admin().get(path).body) == shown
  })
}

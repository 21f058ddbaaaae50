// What a team can't learn about the others. Each test runs twice, with and without a secret, and
// compares what the outsiders are told.
import server/scenarios { anonymous, day, move_clock, TestClient }
import server/two_worlds
import ./sample_plans { tight_plan }
import ./steps { admin, app_of, Caller, lead_of, set_plan, team_pages, with_server }

with scenarios

// Returns clients for mobile's sibling, for a team in another department, and for a stranger.
fn outsiders_to_mobile() -> List<TestClient> {
  [app_of("search").client, lead_of("search").client, app_of("billing").client, anonymous()]
}

test "other teams can't tell that a team has spent some of its guarantee" {
  two_worlds.run(with_server, worlds => {
    expect set_plan(tight_plan.with_pool(9700)).status() == 204
    (mobile, outsiders) = (app_of("mobile"), outsiders_to_mobile())
    _ = worlds.secretly(owner: mobile.client, outsiders, () => mobile.spend(1234))
    worlds.also_get(team_pages)
    sibling = Caller { client: outsiders[0], team: "search" }
    for units in [7000, 9999] { _ = sibling.spend(units) }
    _ = sibling.posing_as("mobile").spend(3000)
  })
}

test "other teams can't tell that a team has leased some of its guarantee" {
  two_worlds.run(with_server, worlds => {
    expect set_plan(tight_plan).status() == 204
    (mobile, outsiders) = (app_of("mobile"), outsiders_to_mobile())
    _ = worlds.secretly(owner: mobile.client, outsiders, () => mobile.lease(1234))
    worlds.also_get(team_pages + team_pages.map(path => "{path}/leases"))
    sibling = Caller { client: outsiders[0], team: "search" }
    _ = sibling.settle(sibling.lease(100), 40)
  })
}

test "other teams can't tell what a team borrowed in a month that's over" {
  two_worlds.run(with_server, worlds => {
    expect set_plan(tight_plan.with_pool(9700)).status() == 204
    (mobile, outsiders) = (app_of("mobile"), outsiders_to_mobile())
    _ = worlds.secretly(owner: mobile.client, outsiders, () => mobile.spend(3150))
    move_clock(day * 31)
    worlds.also_get(team_pages.map(path => "{path}?month=2027-03"))
  })
}

test "a team can't tell which other teams there are" {
  two_worlds.run(with_server, worlds => {
    expect set_plan(tight_plan).status() == 204
    outsiders = outsiders_to_mobile()
    _ = worlds.secretly_either(
      owner: admin(),
      outsiders,
      () => set_plan(tight_plan),
      () => set_plan(tight_plan.with_team("mobile", new_name: "phones")),
    )

    worlds.also_get(team_pages + ["/teams/phones"])
    _ = Caller { client: outsiders[0], team: "mobile" }.spend(1)
    for outsider in outsiders { _ = outsider.delete("/plans/2027-03") }
  })
}

// Keys, and who may call each route.
import json
import tasks
import server/access_test { Customer }
import server/request_search
import server/scenarios { anonymous }
import /src/plan { Plan }
import /src/samples
import ./sample_plans { PlanBody, tight_plan }
import ./steps {
  admin, app_of, Caller, holder_of, is_conflict, is_granted, issue_key, lead_of, set_plan,
  used_and_leased, with_search_on, with_server,
}

with scenarios

test "keys are only issued for a team that's planned, now or later" {
  with_server(() => {
    expect issue_key("search", "app").status() == 404
    expect set_plan(tight_plan, "2027-05").status() == 204
    expect issue_key("search", "app").status() == 201
    expect issue_key("nobody", "app").status() == 404
  })
}

test "a key signs in without the administrator's rights, until it's revoked" {
  with_server(() => {
    expect set_plan(tight_plan).status() == 204
    key = issue_key("search", "lead")
    (lead, id) = (holder_of(key, "lead"), key.text_at("id"))
    expect lead.put("/plans/2027-04", json.encode(tight_plan)).status() == 403
    expect lead.post("/teams/search/keys", `{"role":"app"}`).status() == 403

    for role in ["lead", "app"] { expect issue_key("mobile", role).status() == 201 }
    listed = admin().get("/teams/search/keys")
    expect listed.int_at("keys.size") == 1
    expect listed.text_at("keys.0.id") == id and not listed.contains(key.text_at("token"))

    expect admin().delete("/teams/mobile/keys/{id}").status() == 404
    expect admin().delete("/teams/search/keys/{id}").status() == 204
    expect lead.put("/plans/2027-04", json.encode(tight_plan)).status() == 401
  })
}

test "a spend that races with its key's revocation is either charged or told to sign in" {
  with_server(() => {
    expect set_plan(tight_plan).status() == 204
    key = issue_key("search", "app")
    app = Caller { client: holder_of(key, "app"), team: "search" }
    path = "/teams/search/keys/{key.text_at("id")}"
    replies = simulate(only: [], () => tasks.map_index(3, at => {
      if at == 0 { admin().delete(path) } else { app.spend(1) }
    }))

    expect replies[0].status() == 204
    expect replies[1..].all(reply => is_granted(reply) or reply.status() == 401)
    expect admin().get("/teams/search").int_at("team.used") == replies.count(it => is_granted(it))
  })
}

test "only a team's own applications spend its units" {
  with_server(() => {
    expect set_plan(tight_plan).status() == 204
    expect Caller { client: anonymous(), team: "search" }.spend(1).status() == 401
    expect Caller { client: admin(), team: "search" }.spend(1).status() == 403
    expect lead_of("search").spend(1).status() == 403
    expect app_of("mobile").posing_as("search").spend(1).status() == 404

    app = app_of("search")
    for units in [0, -1, 1_000_000_000_000_001] { expect app.spend(units).status() == 400 }

    expect is_granted(app.spend(3100))
  })
}

test "only a team's applications lease and settle, and those who see its account can list" {
  with_search_on(1, app => {
    (grant, mobile) = (app.lease(100), app_of("mobile"))
    expect is_conflict(app.settle(grant, 111), "over_lease")
    expect app.settle(grant, -1).status() == 400 and app.lease(0).status() == 400
    for client in [lead_of("search"), Caller { client: admin(), team: "search" }] {
      expect client.get("/teams/search/leases").text_at("leases.0.id") == grant.text_at("id")
      expect client.lease(1).status() == 403 and client.settle(grant, 0).status() == 403
    }

    expect mobile.get("/teams/search/leases").status() == 404
    expect mobile.posing_as("search").lease(1).status() == 404
    for team in ["search", "mobile"] {
      expect mobile.posing_as(team).settle(grant, 0).status() == 404
    }

    expect admin().get("/teams/nobody/leases").status() == 404
    expect Caller { client: anonymous(), team: "search" }.settle(grant, 0).status() == 401
    for id in ["0", "f".repeat(4000)] {
      expect app.client.post("/teams/search/leases/{id}/settle", `{"units":0}`).status() == 404
    }

    expect app.settle(grant, 100).int_at("returned") == 0 and used_and_leased("search") == (100, 0)
  })
}

test "a team's keys see only that team" {
  with_server(() => {
    expect set_plan(tight_plan).status() == 204
    for client in [app_of("search"), lead_of("search")] {
      expect client.get("/teams/search").status() == 200
      expect client.get("/teams/mobile").status() == 404
      expect client.get("/company").status() == 403
    }
  })
}

// The next two tests find each route by themselves. Each customer is a team. Its department has its
// name too, since that's how the access test recognizes a leak.
fn with_teams(scene: fn()) {
  with_server(() => {
    departments = access_test.names.map(name => {
      samples.department_plan("{name}-department", 120, [
        samples.team_plan(name, 100, ceiling: 150),
      ])
    })

    plan = PlanBody.of(Plan { pool: 2000, departments })
    for month in ["2027-03", "2027-05"] { expect set_plan(plan, month).status() == 204 }

    scene()
  })
}

fn set_up_team(name: Str) -> Customer {
  (app, spare_key) = (app_of(name), issue_key(name, "app"))
  expect app.settle(app.lease(5), 2).status() == 200
  expect is_granted(app.lease(5)) and is_granted(app.spend(110))

  revoke = admin().new_request("DELETE", "/teams/{name}/keys/{spare_key.text_at("id")}", "")
  Customer {
    people: [app.client, lead_of(name).client],
    staff: [admin()],
    staff_only: ["/plans/*", "/company", "/teams/:team/keys/*"],
    leavers: [(holder_of(spare_key, "{name} spare"), revoke)],
  }
}

test "each route keeps teams apart" {
  set_time_limit(5m)
  access_test.run(with_teams, set_up_team)
}

test "no sequence of requests breaks a rule" (seed: request_search.Seed) {
  request_search.run(with_teams, seed, set_up_team)
}

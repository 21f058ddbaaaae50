// These tests run the real server on a simulated network, disk and clock. Each starts on the
// morning of March 1, 2027.
import json
import server/scenarios { Reply, TestClient, anonymous, as_user }

with scenarios

const admin_token = "the-administrators-long-token"

fn with_server(scene: fn()) {
  scenarios.run(main, settings: ["ADMIN_TOKEN={admin_token}"], scene)
}

fn admin() -> TestClient {
  as_user("admin").with_header("authorization", "Bearer {admin_token}")
}

// Every unit is guaranteed to a team, so there's no surplus until some are released.
const tight_plan = `
  {"pool":9300,"departments":[
    {"name":"product","guarantee":6200,"ceiling":9000,"teams":[
      {"name":"search","guarantee":3100,"ceiling":8000},
      {"name":"mobile","guarantee":3100,"ceiling":8000}]},
    {"name":"finance","guarantee":3100,"ceiling":9000,"teams":[
      {"name":"billing","guarantee":3100,"ceiling":8000}]}]}
  `

fn set_plan(plan: Str, month: Str = "2027-03") -> Reply { admin().put("/plans/{month}", plan) }

fn issue_key(team: Str, role: Str) -> Reply {
  admin().post("/teams/{team}/keys", json.object().put("role", role).finish())
}

fn holder_of(key: Reply, name: Str) -> TestClient {
  as_user(name).with_login(key, token_at: "token")
}

test "only the administrator sets a plan, and not for a month that's over" {
  with_server(() => {
    expect anonymous().put("/plans/2027-03", tight_plan).status() == 401
    expect set_plan(tight_plan, "2027-02").text_at("error") == "month_over"
    expect set_plan(tight_plan, "2027-13").status() == 404
    expect set_plan(tight_plan, "2027-03").status() == 204
    expect set_plan(tight_plan, "2027-04").status() == 204
  })
}

test "a plan that can't be honored is refused, with the reason" {
  with_server(() => {
    for (valid, invalid, reason) in [
      (`"pool":9300`, `"pool":9299`, "more than the pool"),
      (`"guarantee":6200`, `"guarantee":6199`, "more than their department's"),
      (`"ceiling":8000`, `"ceiling":3099`, "above its ceiling"),
      (`"ceiling":9000`, `"ceiling":6199`, "above its ceiling"),
      (`"billing"`, `"search"`, "the same name"),
      (`"finance"`, `"product"`, "the same name"),
      (`"search"`, `"Search"`, "a-z"),
      (`"search"`, `"search","weight":0`, "weight"),
      (`"pool":9300`, `"pool":1000000000000001`, "pool"),
    ] {
      reply = set_plan(tight_plan.replace(valid, invalid))
      expect reply.status() == 400 and reply.contains(reason)
    }
  })
}

test "a plan stays in force until the next one, which can be canceled until it begins" {
  with_server(() => {
    expect set_plan(tight_plan).status() == 204
    expect set_plan(tight_plan.replace("9300", "9900"), "2027-06").status() == 204
    expect admin().get("/plans/2027-02").status() == 404
    expect admin().get("/plans/2027-05").int_at("pool") == 9300
    expect admin().get("/plans/2028-01").int_at("pool") == 9900

    expect admin().delete("/plans/2027-03").text_at("error") == "month_begun"
    expect admin().delete("/plans/2027-05").status() == 404
    expect admin().delete("/plans/2027-06").status() == 204
    expect admin().get("/plans/2028-01").int_at("pool") == 9300
  })
}

test "a key signs in without the administrator's rights, until it's revoked" {
  with_server(() => {
    expect set_plan(tight_plan).status() == 204
    key = issue_key("search", "lead")
    (lead, id) = (holder_of(key, "lead"), key.text_at("id"))
    expect lead.put("/plans/2027-04", tight_plan).status() == 403
    expect lead.post("/teams/search/keys", `{"role":"app"}`).status() == 403

    listed = admin().get("/teams/search/keys")
    expect listed.text_at("keys.0.id") == id and not listed.contains(key.text_at("token"))

    expect admin().delete("/teams/mobile/keys/{id}").status() == 404
    expect admin().delete("/teams/search/keys/{id}").status() == 204
    expect lead.put("/plans/2027-04", tight_plan).status() == 401
  })
}

test "keys are only issued for a team that's planned, now or later" {
  with_server(() => {
    expect issue_key("search", "app").status() == 404
    expect set_plan(tight_plan, "2027-05").status() == 204
    expect issue_key("search", "app").status() == 201
    expect issue_key("nobody", "app").status() == 404
  })
}

// What the tests in this folder share. They run the real server on a simulated network, disk and
// clock, and each starts at 09:00 UTC on March 1, 2027.
import json
import server/scenarios { as_user, day, kill, move_clock, power_loss, Reply, start, TestClient }
import /src/main
import ./sample_plans { example_plan, PlanBody }

with scenarios

const admin_token = "the-administrators-long-token"

pub fn with_server(scene: fn()) {
  scenarios.run(main.main, settings: ["ADMIN_TOKEN={admin_token}"], scene)
}

// Sets the example plan on March 1, and gives the scene search's application on a day of March.
pub fn with_search_on(date: Int, scene: fn(Caller)) {
  with_server(() => {
    expect set_plan(example_plan).status() == 204
    move_clock(day * (date - 1))
    scene(app_of("search"))
  })
}

pub fn crash_and_restart() {
  kill()
  start([])
}

// This also loses whatever wasn't synced to the disk.
pub fn cut_power_and_restart() {
  power_loss()
  start([])
}

pub fn admin() -> TestClient {
  as_user("admin").with_header("authorization", "Bearer {admin_token}")
}

pub fn issue_key(team: Str, role: Str) -> Reply {
  admin().post("/teams/{team}/keys", json.object().put("role", role).finish())
}

pub fn holder_of(key: Reply, name: Str) -> TestClient {
  as_user(name).with_login(key, token_at: "token")
}

pub fn set_plan(plan: PlanBody, month: Str = "2027-03") -> Reply {
  admin().put("/plans/{month}", json.encode(plan))
}

// A client, and the team whose routes it calls. Every spend, lease and settlement goes through one.
pub data Caller { client: TestClient, team: Text }

// Each call issues a new key.
pub fn app_of(team: Str) -> Caller {
  Caller { client: holder_of(issue_key(team, "app"), "{team} app"), team }
}

pub fn lead_of(team: Str) -> Caller {
  Caller { client: holder_of(issue_key(team, "lead"), "{team} lead"), team }
}

// The same caller, sending this `Idempotency-Key` with each request.
pub fn Caller.as_job(self, key: Str) -> Caller {
  Caller { ..self, client: @client.with_header("idempotency-key", key) }
}

// The same client, calling another team's routes.
pub fn Caller.posing_as(self, team: Str) -> Caller { Caller { ..self, team } }

pub fn Caller.spend(self, units: Int) -> Reply { @post_units("spend", units) }

pub fn Caller.lease(self, units: Int) -> Reply { @post_units("leases", units) }

pub fn Caller.settle(self, grant: Reply, cost: Int) -> Reply {
  @post_units("leases/{grant.text_at("id")}/settle", cost)
}

fn Caller.post_units(self, route: Str, units: Int) -> Reply {
  @client.post("/teams/{@team}/{route}", json.object().put("units", units).finish())
}

pub fn Caller.get(self, path: Str) -> Reply { @client.get(path) }

pub fn is_granted(reply: Reply) -> Bool {
  reply.status() == 200 and reply.json_at("granted") == "true"
}

pub fn is_refused(reply: Reply) -> Bool {
  reply.status() == 200 and reply.json_at("granted") == "false"
}

pub fn is_refused_with(reply: Reply, available: Int) -> Bool {
  is_refused(reply) and reply.int_at("outlook.available") == available
}

pub fn is_conflict(reply: Reply, code: Str) -> Bool {
  reply.status() == 409 and reply.text_at("error") == code
}

// The units that came from the team, from its department and from the company.
pub fn sources_in(reply: Reply) -> (Int, Int, Int) {
  (reply.int_at("from.own"), reply.int_at("from.department"), reply.int_at("from.company"))
}

pub const team_pages: List<Text> = ["/teams/search", "/teams/mobile", "/teams/billing"]

pub fn available_to(team: Str) -> Int { admin().get("/teams/{team}").int_at("outlook.available") }

pub fn used_and_leased(team: Str) -> (Int, Int) {
  report = admin().get("/teams/{team}")
  (report.int_at("team.used"), report.int_at("leased"))
}

// What a team has protected, and what it has released.
pub fn unspent(team: Str) -> (Int, Int) {
  report = admin().get("/teams/{team}")
  (report.int_at("team.own.protected"), report.int_at("team.own.released"))
}

pub fn listed_ids(team: Str) -> List<Text> {
  list = json.parse(admin().get("/teams/{team}/leases").body)
  list.at("leases").items().map(it => it.at("id").text())
}

pub fn product_spare() -> Int { admin().get("/company").int_at("departments.0.spare") }

pub fn company_surplus() -> Int { admin().get("/company").int_at("surplus") }

// A spend is charged once, and only a grant uses up its idempotency key. lease_retries.tests has
// the same for leases.
import tasks
import server/scenarios { move_clock, Reply }
import ./sample_plans { roomy_plan, tight_plan }
import ./steps {
  admin, app_of, crash_and_restart, is_granted, is_refused, set_plan, used_and_leased,
  with_search_on, with_server,
}

with scenarios

test "a refused request is decided afresh, and its key is used up once it's granted" {
  with_server(() => {
    expect set_plan(roomy_plan).status() == 204
    job = app_of("search").as_job("job-1")
    refusal = job.spend(5000)
    expect is_refused(refusal) and refusal.int_at("outlook.available") == 4500

    move_clock(16h)
    grant = job.spend(5000)
    expect is_granted(grant)
    expect grant.json_at("from") == `{"own":3000,"department":0,"company":2000}`

    crash_and_restart()
    expect job.spend(5000).body == grant.body
    expect job.spend(1).text_at("error") == "key_reused"
    expect admin().get("/teams/search").int_at("team.used") == 5000
  })
}

type Thousands = Int where 1 <= it <= 9

data Try { has_other_key: Bool, thousands: Thousands, follows_crash: Bool }

test "only a grant uses up an idempotency key" (tries: [Try; 6]) {
  with_server(() => {
    expect set_plan(roomy_plan).status() == 204
    app = app_of("search")
    var grants = Map<Text, Reply>()
    for it in tries {
      if it.follows_crash { crash_and_restart() }

      (key, units) = (if it.has_other_key { "job-2" } else { "job-1" }, it.thousands * 1000)
      left = 4500 - grants.values().sum(grant => grant.int_at("units"))
      reply = app.as_job(key).spend(units)
      match grants.get(key) {
        some(grant) if grant.int_at("units") == units => expect reply.body == grant.body
        some(_) => expect reply.text_at("error") == "key_reused"
        none => expect if units <= left { is_granted(reply) } else { is_refused(reply) }
      }

      if is_granted(reply) { grants[key] = reply }
      expect app.get("/teams/search").int_at("team.used")
        == grants.values().sum(grant => grant.int_at("units"))
    }
  })
}

test "whatever fails, a granted spend is kept and a retry isn't counted twice" {
  with_server(() => {
    expect set_plan(tight_plan).status() == 204
    app = app_of("search")
    clients = ["a", "b", "c"].map(key => app.as_job(key))
    replies = simulate(() => tasks.map(clients, client => client.spend(1000)))

    // Only those who weren't told of a grant have to ask again, so a lost grant would show below.
    for at, reply in replies {
      if reply.end is :status(200) {
        expect is_granted(reply)
      } else {
        expect is_granted(clients[at].spend(1000))
      }
    }

    expect is_refused(app.spend(101))
    expect clients.all(client => is_granted(client.spend(1000)))
    expect is_granted(app.spend(100))
  })
}

test "whatever fails, retries that follow a refusal and arrive together are counted once" {
  with_server(() => {
    plan = roomy_plan.with_every_team(guarantee: 0)
      .with_department("product", guarantee: 0)
      .with_department("finance", guarantee: 0)
    expect set_plan(plan).status() == 204
    app = app_of("search")
    job = app.as_job("job-1")
    expect is_granted(app.spend(4500)) and is_refused(job.spend(100))

    // Billing's share is no longer held, so there's enough to grant every retry.
    move_clock(16h)
    replies = simulate(() => tasks.map_index(3, _ => job.spend(100)))

    grant = job.spend(100)
    expect is_granted(grant) and app.get("/teams/search").int_at("team.used") == 4600
    expect replies.all(reply => reply.end is not :status(200) or reply.body == grant.body)
  })
}

test "retries that race with a larger pool are charged once, and only if one is told so" {
  with_server(() => {
    expect set_plan(tight_plan).status() == 204
    app = app_of("search")
    job = app.as_job("job-1")
    expect is_granted(app.spend(3100))
    replies = simulate(only: [], () => tasks.map_index(3, at => {
      if at < 2 { job.spend(10) } else { set_plan(tight_plan.with_pool(9700)) }
    }))

    expect replies[2].status() == 204
    for reply in replies[..2] {
      expect reply.int_at("outlook.available") == if is_granted(reply) { 90 } else { 0 }
    }

    used = app.get("/teams/search").int_at("team.used")
    expect used == if replies.any(reply => is_granted(reply)) { 3110 } else { 3100 }
    expect is_granted(job.spend(10))
    expect app.get("/teams/search").int_at("team.used") == 3110
  })
}

test "the same request under another of the team's keys is a new one" {
  with_search_on(1, app => {
    (job, other) = (app.as_job("j"), app_of("search").as_job("j"))
    for caller in [job, other, other] { expect is_granted(caller.spend(100)) }
    expect used_and_leased("search") == (200, 0)
  })
}

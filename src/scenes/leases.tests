// How leases are granted, listed and limited, and when they expire.
import server/scenarios { day, move_clock, stored_rows, wait }
import ./steps {
  app_of, available_to, crash_and_restart, is_conflict, is_granted, is_refused, listed_ids,
  sources_in, used_and_leased, with_search_on,
}

with scenarios

test "a lease is decided and retried as a spend is, and counts as spent" {
  with_search_on(3, app => {
    job = app.as_job("job-1")
    refusal = job.lease(4301)
    expect is_refused(refusal) and refusal.int_at("outlook.available") == 4300
    expect refusal.body == job.spend(4301).body and not refusal.body.contains(`"id"`)

    grant = job.lease(4000)
    expect is_granted(grant) and sources_in(grant) == (3000, 300, 700)
    expect grant.text_at("expires_at") == "2027-03-05T09:00:00Z"

    crash_and_restart()
    expect job.lease(4000).body == grant.body and used_and_leased("search") == (4000, 4000)
    expect is_conflict(job.spend(4000), "key_reused")

    expect not app.spend(1).body.contains(`"id"`) and used_and_leased("search") == (4001, 4000)
    list = app.get("/teams/search/leases")
    expect list.int_at("leases.size") == 1
    for field in ["id", "units", "from", "expires_at"] {
      expect list.json_at("leases.0.{field}") == grant.json_at(field)
    }
  })
}

test "leases are listed in the order of their grants, even if the clock is set back" {
  with_search_on(3, app => {
    var ids = List<Text>()
    for step in [0h, 0h, 0h, -1h, 2h, -3h] {
      move_clock(step)
      ids.push(app.lease(1).text_at("id"))
    }

    expect listed_ids("search") == ids and listed_ids("mobile").is_empty()
  })
}

test "a team has at most 1,000 open leases" {
  set_time_limit(120s)
  with_search_on(1, app => {
    grants = List.filled_by(1000, at => app.as_job("job-{at}").lease(1))
    expect grants.all(grant => is_granted(grant))
    expect listed_ids("search") == grants.map(grant => grant.text_at("id"))

    next = app.as_job("job-1000")
    for units in [1, 7000] { expect is_conflict(next.lease(units), "too_many_leases") }
    expect app.as_job("job-999").lease(1).body == grants[999].body
    expect is_granted(app.spend(1)) and is_granted(app_of("mobile").lease(1))
    expect used_and_leased("search") == (1001, 1000)

    expect app.settle(grants[0], 1).status() == 200 and is_granted(next.lease(1))
    expect is_conflict(app.lease(1), "too_many_leases")

    // Asking for 7,000 held no share, and leases that have expired don't count.
    move_clock(day)
    expect available_to("mobile") == 2699 + 300 + 1000
    move_clock(25h)
    expect is_granted(app.lease(1))
  })
}

test "a lease that expires stays charged, and its row is removed a day later" {
  with_search_on(3, app => {
    expect is_granted(app.lease(100))
    move_clock(48h - 1m)
    expect used_and_leased("search") == (100, 100)
    move_clock(1m)
    expect used_and_leased("search") == (100, 0) and listed_ids("search").is_empty()

    wait(23h)
    expect stored_rows("leases").size == 1
    wait(61m)
    expect stored_rows("leases").is_empty() and used_and_leased("search") == (100, 0)
  })
}

test "a lease expires after 48 hours or with its month, and is forgotten a day later" {
  with_search_on(3, app => {
    (first, second) = (app.lease(100), app.lease(100))
    move_clock(47h)
    answer = app.settle(first, 40)
    move_clock(1h)
    for cost in [0, 100, 101] {
      expect is_conflict(app.settle(second, cost), "lease_expired")
    }

    expect app.settle(first, 40).body == answer.body and used_and_leased("search") == (140, 0)

    move_clock(24h - 1m)
    expect app.settle(first, 40).body == answer.body
    expect is_conflict(app.settle(second, 40), "lease_expired")
    for step in [1m, 24h] {
      move_clock(step)
      for grant in [first, second] { expect app.settle(grant, 40).status() == 404 }
    }

    move_clock(day * 24)
    last = app.lease(100)
    expect last.text_at("expires_at") == "2027-04-01T00:00:00Z"
    move_clock(day)
    expect is_conflict(app.settle(last, 0), "lease_expired") and used_and_leased("search") == (0, 0)
    expect app.get("/teams/search?month=2027-03").int_at("team.used") == 240
  })
}

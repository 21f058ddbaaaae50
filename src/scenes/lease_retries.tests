// A lease is charged once, and only answered as granted while it's open.
import tasks
import server/scenarios { move_clock, Reply, set_disk_fault }
import /src/drafts { Hours, Small }
import ./steps {
  crash_and_restart, cut_power_and_restart, is_conflict, is_granted, listed_ids, used_and_leased,
  with_search_on,
}

with scenarios

test "whatever fails, a lease's retries are granted once" {
  with_search_on(3, app => {
    job = app.as_job("job-1")
    replies = simulate(() => tasks.map_index(3, _ => job.lease(1000)))

    grant = job.lease(1000)
    expect replies.all(reply => reply.end is not :status(200) or reply.body == grant.body)
    expect not replies.any(reply => reply.body.contains("lease_closed"))
    expect used_and_leased("search") == (1000, 1000)
      and listed_ids("search") == [grant.text_at("id")]
  })
}

test "a lease's retry gets its grant only until it's settled" {
  with_search_on(3, app => {
    job = app.as_job("j")
    grant = job.lease(3000)
    expect is_granted(grant) and job.lease(3000).body == grant.body

    answer = job.settle(grant, 0)
    expect answer.status() == 200 and is_conflict(job.lease(3000), "lease_closed")

    crash_and_restart()
    expect is_conflict(job.lease(3000), "lease_closed") and used_and_leased("search") == (0, 0)
    expect job.settle(grant, 0).body == answer.body

    rerun = app.as_job("j2")
    second = rerun.lease(3000)
    expect is_granted(second) and second.text_at("id") != grant.text_at("id")
    expect rerun.settle(second, 2500).status() == 200
    expect is_conflict(rerun.lease(3000), "lease_closed") and used_and_leased("search") == (2500, 0)
  })
}

test "once its month is over, a lease's retry gets no grant, but a spend's does" {
  with_search_on(31, app => {
    move_clock(15h - 10s)
    (leaser, spender) = (app.as_job("a"), app.as_job("b"))
    expect is_granted(leaser.lease(100))
    grant = spender.spend(10)

    move_clock(20s)
    expect is_conflict(leaser.lease(100), "lease_closed")
    expect is_granted(grant) and spender.spend(10).body == grant.body
    expect app.get("/teams/search?month=2027-03").int_at("team.used") == 110
    expect used_and_leased("search") == (0, 0)
  })
}

test "a lease that expires while it's being saved isn't answered as granted" {
  with_search_on(31, app => {
    move_clock(15h - 1s)
    set_disk_fault(:slow(2s))
    expect is_conflict(app.lease(100), "lease_closed")
  })
}

type HoursLeft = Int where 0 <= it <= 30

// One of two jobs asks for its lease, after a wait. It may then settle it.
data Run { is_other_job: Bool, waited: Hours, follows_crash: Bool, cost: Small? }

// The runs take less than the day that a key lasts for, and may pass the end of March.
test "a job is told that its lease is granted just while it's open" (
  left: HoursLeft,
  runs: [Run; 4],
) {
  with_search_on(31, app => {
    move_clock(14h + 30m - 1h * left)
    var grants = Map<Text, Reply>()
    for it in runs {
      move_clock(1h * it.waited)
      if it.follows_crash { crash_and_restart() }

      (key, accounts) = (if it.is_other_job { "job-2" } else { "job-1" }, used_and_leased("search"))
      reply = app.as_job(key).lease(60)
      expect not grants.has(key) or used_and_leased("search") == accounts

      grant = copy grants.get_or_insert(key, reply)
      if listed_ids("search").has(grant.text_at("id")) {
        expect is_granted(reply) and reply.body == grant.body
      } else {
        expect is_conflict(reply, "lease_closed")
      }

      if it.cost is some(cost) { _ = app.settle(grant, cost) }
    }
  })
}

test "whatever fails, a retry that races with a settlement gets the grant or is told it's closed" {
  with_search_on(3, app => {
    job = app.as_job("job-1")
    grant = job.lease(1000)
    replies = simulate(() => tasks.map_index(3, at => {
      if at == 0 { job.settle(grant, 400) } else { job.lease(1000) }
    }))

    cut_power_and_restart()
    is_closed = listed_ids("search").is_empty()
    expect used_and_leased("search") == if is_closed { (400, 0) } else { (1000, 1000) }
    for reply in replies[1..] {
      if reply.end is :status(200) { expect reply.body == grant.body }
      if reply.end is :status(409) { expect is_closed and is_conflict(reply, "lease_closed") }
    }

    last = job.lease(1000)
    expect if is_closed { is_conflict(last, "lease_closed") } else { last.body == grant.body }
  })
}

test "a closed lease's key is used up for a day, and then gets a new lease" {
  with_search_on(3, app => {
    job = app.as_job("j")
    first = job.lease(100)
    expect app.settle(first, 40).status() == 200
    expect is_conflict(job.lease(50), "key_reused") and is_conflict(job.lease(100), "lease_closed")

    move_clock(25h)
    second = job.lease(100)
    expect is_granted(second) and second.text_at("id") != first.text_at("id")
    expect used_and_leased("search") == (140, 100)
  })
}

// Teams that are stuck don't block each other: rule 9 of README.md.
import tasks
import server/scenarios { day, move_clock }
import ./sample_plans { example_plan }
import ./steps {
  admin, app_of, available_to, crash_and_restart, is_granted, is_refused, is_refused_with, set_plan,
  sources_in, with_search_on,
}

with scenarios

// Every guarantee is spent on March 1, which leaves 1,300. Search is refused 1,100 that day and the
// next, and so is a rival's request. The scene begins on March 2.
fn with_standoff(rival: Str, units: Int, scene: fn()) {
  with_search_on(1, _ => {
    for (team, guarantee) in [("search", 3000), ("mobile", 2700), ("billing", 3000)] {
      expect is_granted(app_of(team).spend(guarantee))
    }

    for days in [0, 1] {
      move_clock(day * days)
      expect is_refused(app_of("search").spend(1100)) and is_refused(app_of(rival).spend(units))
    }

    scene()
  })
}

test "of two teams that have waited through two midnights, whichever asks first is served" {
  with_standoff("billing", 400, () => {
    expect (available_to("search"), available_to("billing")) == (1050, 250)

    move_clock(day)
    crash_and_restart()
    expect ["search", "billing", "mobile"].map(team => available_to(team)) == [1300, 1000, 350]

    if each(true, false) {
      expect sources_in(app_of("billing").spend(400)) == (0, 0, 400)
      expect is_refused_with(app_of("search").spend(1100), 900)
    } else {
      expect sources_in(app_of("search").spend(1100)) == (0, 300, 800)
        and available_to("billing") == 200
    }
  })
}

test "stuck siblings don't block each other either" {
  with_standoff("mobile", 600, () => {
    move_clock(day)
    expect sources_in(app_of("mobile").spend(600)) == (0, 300, 300)
  })
}

test "a share that's held for a team that isn't stuck still holds against one that is" {
  with_standoff("billing", 400, () => {
    move_clock(day)
    expect is_refused(app_of("mobile").spend(1300))
    expect (available_to("search"), available_to("billing")) == (867, 250)
  })
}

test "borrowing one unit ends a wait" {
  with_standoff("billing", 400, () => {
    expect is_granted(app_of("search").spend(1))
    move_clock(day)
    expect (available_to("search"), available_to("billing")) == (1049, 250)
  })
}

test "a lease that borrows ends a wait, even if it's settled for 0" {
  with_standoff("billing", 400, () => {
    move_clock(day)
    billing = app_of("billing")
    grant = billing.lease(400)
    expect sources_in(grant) == (0, 0, 400) and billing.settle(grant, 0).status() == 200
    expect (available_to("search"), available_to("billing")) == (1050, 250)
  })
}

test "a new plan ends no wait" {
  with_standoff("billing", 400, () => {
    move_clock(day)
    expect set_plan(example_plan.with_pool(10_500)).status() == 204
    expect (available_to("search"), available_to("billing")) == (1800, 1500)
  })
}

test "a wait ends with its hold" {
  with_standoff("billing", 400, () => {
    move_clock(day * 2)
    expect is_refused(app_of("billing").spend(1100))
      and is_refused_with(app_of("search").spend(1100), 1050)
  })
}

test "neither spending its own units nor settling ends a team's wait" {
  with_search_on(1, app => {
    for (team, guarantee) in [("mobile", 2700), ("billing", 3000)] {
      expect is_granted(app_of(team).spend(guarantee))
    }

    grant = app.lease(2900)
    for step in [1h, day] {
      move_clock(step)
      expect is_refused(app_of("search").spend(1300)) and is_refused(app_of("billing").spend(400))
    }

    // The overrun borrows 10 of the reserve.
    expect is_granted(app.spend(100))
    expect sources_in(app.settle(grant, 2910)) == (2900, 10, 0)
    move_clock(day)
    expect (available_to("search"), available_to("billing")) == (1290, 1000)
  })
}

test "whatever fails, of two stuck teams that ask at the same time, just one is served" {
  with_standoff("billing", 400, () => {
    (teams, units) = (["search", "billing"], [1100, 400])
    jobs = teams.map(team => app_of(team).as_job("job"))
    move_clock(day)
    _ = simulate(() => tasks.map_index(2, at => jobs[at].spend(units[at])))

    granted = [0, 1].filter(at => is_granted(jobs[at].spend(units[at])))
    expect granted.size == 1 and admin().get("/company").int_at("used") == 8700 + units[granted[0]]
  })
}

// `/healthz` follows whether changes can be written.
import tasks
import server/scenarios { anonymous, set_disk_fault, stored_rows, wait }
import ./sample_plans { example_plan, roomy_plan }
import ./steps { admin, app_of, crash_and_restart, is_granted, issue_key, set_plan, with_search_on }

with scenarios

// The server may reuse its last answer for a moment.
fn health() -> Int {
  wait(1s)
  anonymous().get("/healthz").status()
}

// Each route that saves, and each kind of answer that doesn't.
type Errand =
  | spend
  | lease
  | settle
  | hold_share
  | set_plan
  | cancel_plan
  | issue_key
  | revoke_key
  | hopeless
  | retry
  | reuse_key
  | bad_request
  | report

type DiskState = ok | full | broken

data Outing { disk: DiskState, errand: Errand, follows_restart: Bool }

test "the server isn't ready from a change that can't be written until one is saved" (
  outings: [Outing; 5],
) {
  with_search_on(3, app => {
    (job, billing) = (app.as_job("job"), app_of("billing"))
    (grant, spare_key) = (app.lease(10), issue_key("search", "lead"))
    expect is_granted(job.spend(1)) and set_plan(roomy_plan, "2027-05").status() == 204

    var is_failing = false
    for at, it in outings {
      if it.follows_restart {
        set_disk_fault(:ok)
        crash_and_restart()
        is_failing = false
      }

      rows = stored_rows()
      set_disk_fault(
        match it.disk {
          :ok => :ok
          :full => :full
          :broken => :error
        },
        optional: true,
      )
      reply = match it.errand {
        :spend => app.spend(1)
        :lease => app.lease(1)
        :settle => app.settle(grant, 5)
        :hold_share => billing.spend(5000)
        :set_plan => set_plan(example_plan.with_pool(10_100 + at))
        :cancel_plan => admin().delete("/plans/2027-05")
        :issue_key => issue_key("mobile", "lead")
        :revoke_key => admin().delete("/teams/search/keys/{spare_key.text_at("id")}")
        :hopeless => app.spend(9000)
        :retry => job.spend(1)
        :reuse_key => job.spend(2)
        :bad_request => app.spend(0)
        :report => app.get("/teams/search")
      }

      if reply.status() >= 500 {
        is_failing = true
      } else if stored_rows() != rows {
        is_failing = false
      }

      expect health() == if is_failing { 503 } else { 200 }
    }
  })
}

test "changes that fail together leave the server not ready, until some are saved together" {
  with_search_on(1, app => {
    for is_working in [false, true] {
      set_disk_fault(if is_working { :ok } else { :error })
      wait(5s)
      replies = simulate(only: [], () => tasks.map_index(3, _ => app.spend(1)))
      expect replies.all(reply => if is_working {
        is_granted(reply)
      } else {
        reply.status() == 503
      })

      expect health() == if is_working { 200 } else { 503 }
    }
  })
}

// Makes the routes' changes, and keeps track of whether they can be written, for `/healthz`.
import error
import server/http { Request, Response }
import server/saved_state { Author, Edit }
import ./state { database, State }

// `at` is what `State.saves` was when a change last couldn't be written.
pub type LastFailure { at: Int? = none }

pub fn LastFailure.new() -> LastFailure { LastFailure {} }

pub fn LastFailure.record(edit self, saves: Int) { @at = max(saves, @at else saves) }

pub fn LastFailure.is_over(self, saves: Int) -> Bool { @at.map(at => saves > at) else true }

pub locked port WriteFailures = LastFailure { record, is_over }

// A change may succeed and write nothing, as a retry or a refusal can. So this goes by what the
// store has saved since.
pub fn is_working() -> Bool { WriteFailures.is_over(database.state().saves()) }

pub inline fn write(request: Request, by: any Author, edits: Edit<State, Response>) -> Response {
  database.write(request, by, edits) catch failure { fail noted(failure) }
}

// Like `write`, but `edits` may back out by returning none. Then nothing is saved, the idempotency
// key stays unused, and the request may write again. The store only allows that after a rollback
// and a rejection, so this makes one up, with a status that no route uses. No client sees it.
pub inline fn try_write(
  request: Request,
  by: any Author,
  edits: Edit<State, Response?>,
) -> Response? {
  write(request, by, (state, tx) => {
    if edits(edit state, edit tx) is some(response) { return response }

    tx.rollback()
    fail error.new(402)
  }) catch error.Error { status: 402, .. } {
    return none
  }
}

pub inline fn change<T: Copy + Owned, E: Copy + Owned>(
  by: any Author,
  edits: Edit<State, T, E>,
) -> T {
  database.change(by, edits) catch error.Error(failure) { fail noted(failure) }
}

// After the system has refused a write or left it in doubt, the store is down until it recovers.
// Running out of memory is none of these.
fn noted(take failure: error.Error) -> error.Error {
  if failure.source is :system or failure.cause is :unknown | :down {
    WriteFailures.record(database.state().saves())
  }

  failure
}

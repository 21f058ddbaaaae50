// A lease is a grant for a job's estimate. Until it expires, it can be settled for the real cost.
import error
import time { Date, YearMonth }
import ./plan { Units }
import ./team { Grant, Sources }

pub const max_open_leases = 1000
pub const max_kept_leases = 1_000_000  // Open or closed.

pub data Lease {
  month: YearMonth,
  grant: Grant,
  expires_at: Moment,

  // Sorts a team's leases from the oldest. It isn't shown, since other teams' writes affect it.
  order: Text,
  paid: Sources? = none,  // What paid the cost, once it's settled.
}

// When a lease that's granted now expires. This is a whole second, so that it's exactly the time
// that the API shows.
pub fn expiry_for(now: Moment) -> Moment {
  min(Moment.from_seconds(now.seconds()) + 48h, end_of_month(now))
}

pub fn end_of_month(now: Moment) -> Moment {
  time.date(now).year_month().last_day().start_of_day() + 24h
}

pub fn Lease.units(self) -> Int { @grant.from.total() }

// The highest cost that it may be settled for.
pub fn Lease.max_cost(self) -> Int { @units() + @units() / 10 }

// What the lease adds to its team's usage.
pub fn Lease.charged(self) -> Int { @paid?.total() else @units() }

pub fn Lease.is_closed(self, now: Moment) -> Bool { @paid is not none or now >= @expires_at }

pub fn Lease.forgotten_at(self) -> Moment { @expires_at + 24h }

pub fn Lease.is_forgotten(self, now: Moment) -> Bool { now >= @forgotten_at() }

// Every 409 that a lease gets. The first three are for a request to lease, and the rest are for one
// to settle.
pub table Refusal | code: error.Sentence | message: error.Sentence {
  too_many_open   | "too_many_leases"    | "The team has too many open leases."
  too_many_kept   | "too_many_leases"    | "The team has too many recent leases."
  lease_closed    | "lease_closed"       | "That lease is closed. Use a new key for a new run."
  already_settled | "already_settled"    | "That lease was settled for another cost."
  lease_expired   | "lease_expired"      | "That lease has expired, and stays charged in full."
  month_not_begun | "month_not_begun"    | "That lease was granted while the clock was in a later month."
  over_lease      | "over_lease"         | "The cost is more than a tenth above the lease."
  no_room         | "over_lease"         | "The overrun doesn't fit under a ceiling, or in what's left to borrow."
}

pub fn Refusal.as_error(self) -> error.Error { error.conflict(@message, code: @code) }

// Settling again for the same cost isn't refused, even after the lease would have expired.
pub fn Lease.refusal_to_settle(self, cost: Units, now: Moment) -> Refusal? {
  if @paid is some(paid) {
    return if paid.total() == cost { none } else { :already_settled }
  }

  if now >= @expires_at { return :lease_expired }
  if time.date(now).year_month() != @month { return :month_not_begun }
  if cost > @max_cost() { :over_lease } else { none }
}

test "a lease expires on a whole second, after 48 hours or with its month" {
  february_27 = Date { year: 2028, month: 2, day: 27 }.start_of_day()
  march_first = Date { year: 2028, month: 3, day: 1 }.start_of_day()
  expect expiry_for(february_27 + 1999ms) == february_27 + 48h + 1s
  expect expiry_for(february_27 + 25h) == march_first
  expect expiry_for(march_first - 1ms) == march_first
  expect expiry_for(march_first) == march_first + 48h
}

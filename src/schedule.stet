// When unused guarantees are released.
import time { Day }
import ./plan { Release, Units }

// A day of a month that has `last` days.
pub data MonthDay { number: Day, last: Day } where number <= last

pub fn MonthDay.of(date: time.Date) -> MonthDay {
  MonthDay { number: date.day, last: date.year_month().last_day().day }
}

// The most of a guarantee that can still be protected on this day. It's the whole guarantee until
// release begins, and then falls in equal daily steps, the last of which is never released.
pub fn protection_cap(guarantee: Units, release: Release, day: MonthDay) -> Units {
  claim result == scheduled_cap(guarantee, release, day), result <= guarantee
  claim if day.number < release.from_day { result == guarantee }

  // A team that has kept to an even pace keeps all that it needs for the days that are left.
  claim result * day.last >= guarantee * (day.last - day.number + 1)

  if day.number < release.from_day { return guarantee }

  steps = day.last - release.from_day + 2
  steps_left = day.last - day.number + 1
  (guarantee * steps_left).ceil_div(steps)
}

// Adds returned units to a balance, as far as they fit under the cap. A balance that's already
// above the cap isn't cut.
pub fn refilled(balance: Units, returned: Int, cap: Int) -> Int {
  min(balance + returned, max(balance, cap))
}

// The schedule as README.md gives it, for claims.
pub spec fn scheduled_cap(guarantee: Units, release: Release, day: MonthDay) -> Int {
  if day.number < release.from_day { return guarantee }

  steps = day.last - release.from_day + 2
  guarantee - guarantee * (day.number - release.from_day + 1) / steps
}

pub proof fn cap_never_rises(release: Release, day: MonthDay) {
  require day.number < day.last
  claim every guarantee: Units {
    scheduled_cap(guarantee, release, MonthDay { ..day, number: day.number + 1 })
      <= scheduled_cap(guarantee, release, day)
  }
}

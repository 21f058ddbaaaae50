// Shares a day's surplus by weight. The same rule applies among departments, and among the teams of
// one department.
import ./plan { Units, Weight }

// `taken` is what it has borrowed today, and `room` is how much more it could use.
pub data Borrower { weight: Weight, taken: Units, room: Units }

// What the rivals need to be level with the asker, weight for weight, once it has taken `units`
// more. A unit that would only make a tie isn't owed.
spec fn owed_to(rivals: [Borrower], asker: Borrower, units: Int) -> Int {
  rivals.sum(rival => {
    level = ((asker.taken + units) * rival.weight).ceil_div(asker.weight)
    min(max(level - 1 - rival.taken, 0), rival.room)
  })
}

spec fn are_within_shares(rivals: [Borrower], whole: Int, weights: Int) -> Bool {
  every rival in rivals { rival.taken * weights <= whole * rival.weight }
}

// Returns how much of the surplus the asker may take: the most that leaves every rival enough to
// catch up with it, as far as that rival has room. The asker's own room is left to the caller.
pub fn available(surplus: Units, asker: Borrower, rivals: [Borrower]) -> Units {
  claim result <= surplus
  claim if rivals.is_empty() { result == surplus }

  // What the asker takes leaves enough for every rival to catch up with it.
  claim result == 0 or surplus - result >= owed_to(rivals, asker, result)

  // So the last unit never goes to a borrower that's further ahead than a rival with room for it.
  claim if result == surplus > 0 {
    every rival in rivals {
      rival.room == 0 or (rival.taken + 1) * asker.weight >= (asker.taken + result) * rival.weight
    }
  }

  // Nothing more than that is held back.
  claim result == surplus or surplus - (result + 1) < owed_to(rivals, asker, result + 1)

  // The asker gets its share of the day's surplus, unless a rival has had more than its own.
  spec whole = surplus + asker.taken + rivals.sum(rival => rival.taken)
  spec weights = asker.weight + rivals.sum(rival => rival.weight)
  claim if are_within_shares(rivals, whole, weights) {
    asker.taken + result >= whole * asker.weight / weights
  } by {
    if (asker.taken + result + 1) * weights <= whole * asker.weight {
      owed_fits_in_shares(rivals, asker, result + 1, whole, weights)
    }
  }

  // Taking more leaves less and owes more, so a binary search finds the most.
  var allowed = 0, too_many = surplus + 1
  while too_many - allowed > 1 {
    units = (allowed + too_many) / 2
    held = rivals.sum(rival => rival.needs_before(asker.taken + units, asker.weight))
    if units + held <= surplus { allowed = units } else { too_many = units }
  }

  allowed
}

// How many more units this borrower is due before one of that weight gets its nth of the day.
fn Borrower.needs_before(self, nth: Int, weight: Weight) -> Int {
  min(max((nth * @weight - 1) / weight - @taken, 0), @room)
}

// Catching up with an asker that's within its share takes no rival past its own.
proof fn owed_fits_in_shares(
  rivals: [Borrower],
  asker: Borrower,
  units: Int,
  whole: Int,
  weights: Int,
) {
  require weights > 0, are_within_shares(rivals, whole, weights)
  require (asker.taken + units) * weights <= whole * asker.weight
  claim (rivals.sum(rival => rival.taken) + owed_to(rivals, asker, units)) * weights
    <= whole * rivals.sum(rival => rival.weight)

  if rivals.last() is some(rival) {
    level = ((asker.taken + units) * rival.weight).ceil_div(asker.weight)
    prove (level - 1) * weights <= whole * rival.weight
    owed_fits_in_shares(rivals[..rivals.size - 1], asker, units, whole, weights)
  }
}

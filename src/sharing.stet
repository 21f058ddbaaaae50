// Shares a day's surplus by weight. The same rule applies among departments, and among the teams of
// one department.
import ./plan { Units, Weight }

// `taken` is what it has borrowed today, and `room` is how much more it could use.
pub data Borrower { weight: Weight, taken: Units, room: Units }

// What the rivals need to be level with the asker, weight for weight, once it has taken `units`
// more. A unit that would only make a tie isn't owed.
spec fn owed_to(rivals: [Borrower], asker: Borrower, units: Int) -> Int {
  rivals.sum(rival => {
    level = ((asker.taken + units) * rival.weight).ceil_div(asker.weight)
    min(max(level - 1 - rival.taken, 0), rival.room)
  })
}

// Returns how much of the surplus the asker may take: what's left of its own share, or everything
// that isn't held for a rival if that's more. So a share that's too large for its owner's room, or
// a unit that's left over by rounding, isn't stranded. The asker's own room is left to the caller.
pub fn available(surplus: Units, asker: Borrower, rivals: [Borrower]) -> Units {
  claim result <= surplus
  claim if rivals.is_empty() { result == surplus }

  // What the asker takes leaves enough for every rival to catch up with it.
  claim result == 0 or surplus - result >= owed_to(rivals, asker, result)

  // So the last unit never goes to a borrower that's further ahead than a rival with room for it.
  claim if result == surplus > 0 {
    every rival in rivals {
      rival.room == 0 or (rival.taken + 1) * asker.weight >= (asker.taken + result) * rival.weight
    }
  }

  // Rivals can't keep the asker from its share.
  spec whole = surplus + asker.taken + rivals.sum(rival => rival.taken)
  spec weights = asker.weight + rivals.sum(rival => rival.weight)
  claim result == surplus or asker.taken + result >= whole * asker.weight / weights

  // The asker only goes past its share if that leaves every rival all that it can use of its own.
  spec owed =
    rivals.sum(rival => min(max(whole * rival.weight / weights - rival.taken, 0), rival.room))
  claim result == 0
    or asker.taken + result <= whole * asker.weight / weights
    or surplus - result >= owed

  // Nothing more than that is held back.
  claim surplus - result <= owed

  // Shares are of all that there was to borrow today, so that asking first, or in several small
  // requests, gains nothing against a rival.
  pot = surplus + asker.taken + rivals.sum(rival => rival.taken)
  total_weight = asker.weight + rivals.sum(rival => rival.weight)
  held = rivals.sum(rival => min(rival.unused_share(pot, total_weight), rival.room))
  min(surplus, max(asker.unused_share(pot, total_weight), surplus - held))
}

fn Borrower.unused_share(self, pot: Int, total_weight: Int) -> Int {
  max(pot * @weight / total_weight - @taken, 0)
}

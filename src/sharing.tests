fn borrower(weight: Weight, taken: Units = 0, room: Units = 1_000_000) -> Borrower {
  Borrower { weight, taken, room }
}

test "the surplus is split by weight" {
  expect available(400, borrower(3), [borrower(1)]) == 300
  expect available(400, borrower(1), [borrower(3)]) == 100
}

test "what was taken today counts toward a share" {
  expect available(200, borrower(3, taken: 200), [borrower(1)]) == 100
  expect available(100, borrower(3, taken: 300), [borrower(1)]) == 0
  expect available(100, borrower(1), [borrower(3, taken: 300)]) == 100
}

test "nothing is held that a rival has no room for" {
  expect available(400, borrower(1), [borrower(3, room: 50)]) == 350
}

test "what one rival has no room for is split by weight among the rest" {
  expect available(10_001, borrower(1), [borrower(9), borrower(990, room: 1)]) == 1000
}

test "a unit that can't be split goes to whoever asks" {
  expect available(1, borrower(1), [borrower(1), borrower(1)]) == 1
}

test "latecomers split what's left when it's too little for both to catch up" {
  early = borrower(1, taken: 290)
  expect available(10, borrower(1), [borrower(1), early]) == 5
  expect available(5, borrower(1), [borrower(1, taken: 5), early]) == 5
}

test "the largest surplus and weights don't overflow" {
  most = 1_000_000_000_000_000
  expect available(most, borrower(1000), [borrower(1000, room: most)]) == most / 2
}

type Weights = List<Weight> where 1 <= it.size <= 6

test "greedy borrowers each get their share, whoever goes first" (
  surplus: Units,
  weights: Weights,
) {
  var left = surplus, borrowers = weights.map(weight => borrower(weight, room: surplus))
  for at in 0..weights.size {
    taken = available(left, borrowers[at], borrowers[..at] + borrowers[at + 1..])
    expect 0 <= taken - surplus * weights[at] / weights.sum() < weights.size
    borrowers[at].taken = taken
    left -= taken
  }

  expect left == 0
}

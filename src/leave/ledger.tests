import ./samples { small_scheme }

fn asking(first: Portion, second: Portion) -> [Request; 2] {
  [Request { level: 0, amount: first }, Request { level: 0, amount: second }]
}

test "only what exceeds one day between the parents is taken together" {
  var ledger = Ledger(small_scheme())
  expect ledger.draw(asking(4, 4), may_overlap: true) == [4, 4]
  expect ledger.together == 0
  expect ledger.draw(asking(8, 6), may_overlap: true) == [8, 6]
  expect ledger.draw(asking(8, 8), may_overlap: true) == [8, 2]
  expect ledger.draw(asking(6, 8), may_overlap: true) == [6, 2]
  expect ledger.together == 8
}

test "a parent who can't be paid doesn't stand in the other's way" {
  var ledger = Ledger(small_scheme())
  for _ in 0..7 {
    expect ledger.draw(asking(8, 8), may_overlap: false) == [8, 0]
  }

  expect ledger.draw(asking(8, 8), may_overlap: false) == [0, 8]
}

test "the last level expires first" {
  var ledger = Ledger(small_scheme())
  ledger.keep_at_most(81)
  expect ledger.accounts.map(account => account.remaining()) == [80, 1]
  ledger.keep_at_most(7)
  expect ledger.accounts.map(account => account.remaining()) == [7, 0]
}

fn Account.left(self) -> (Int, Int, Int) {
  (@reserved[0].remaining, @reserved[1].remaining, @shared.remaining)
}

test "a parent draws their own days, then the shared ones, and then nothing" {
  var account = Account(reserved_each: 10, shared: 9)
  expect account.draw(1, 8) == 8
  expect account.left() == (10, 2, 9)
  expect account.draw(1, 8) == 8
  expect account.left() == (10, 0, 3)
  expect account.draw(1, 8) == 3
  expect account.draw(1, 8) == 0
  expect account.left() == (10, 0, 0)
  expect (account.reserved[0].used, account.reserved[1].used) == (0, 10)
  expect account.shared_used_by == [0, 9]
}

test "shared days expire first, and then those of the parent who has more" {
  var account = Account(reserved_each: 10, shared: 9)
  _ = account.draw(0, 6)
  account.keep_at_most(99)
  expect account.left() == (4, 10, 9)
  account.keep_at_most(16)
  expect account.left() == (4, 10, 2)
  account.keep_at_most(10)
  expect account.left() == (4, 6, 0)
  account.keep_at_most(5)
  expect account.left() == (3, 2, 0)
  expect (account.reserved[0].used, account.reserved[0].expired) == (6, 1)
}

import ./samples { ann, bo, contract, cy, write }
import ./terms { Quantity }

// A contract for days 10 to 30 with a waiting period of 3 days, on its first day.
fn pool_of(quantity: Quantity) -> Pool {
  Pool(contract(1, [write], quantity, first: 10, last: 30, rest_days: 3), 10)
}

test "a resting license can only go back to the person who released it" {
  var pool = pool_of(1)
  pool.assign(ann)
  expect not pool.can_assign(bo)

  pool.advance(15)
  pool.release(ann)
  pool.advance(17)
  expect pool.tally() == Tally { owned: 1, assigned: 0, resting: 1, idle: 0 }
  expect pool.can_assign(ann) and not pool.can_assign(bo)

  pool.advance(18)
  expect pool.can_assign(bo)
}

test "a person takes back their own license before an idle one" {
  var pool = pool_of(3)
  for person in [ann, bo] { pool.assign(person) }
  pool.advance(11)
  pool.release(ann)
  pool.advance(13)
  pool.release(bo)

  pool.advance(14)
  for person in [bo, cy] { pool.assign(person) }
  expect pool.license_of(bo) == 1 and pool.license_of(cy) == 0
  expect pool.tally() == Tally { owned: 3, assigned: 2, resting: 0, idle: 1 }
}

test "a contract covers its last day, and nothing is owned after it" {
  var pool = pool_of(2)
  pool.assign(ann)
  pool.advance(30)
  expect pool.covers(ann) and pool.can_assign(bo)

  pool.advance(31)
  expect not pool.covers(ann) and not pool.can_assign(bo)
  expect pool.tally() == Tally { owned: 0, assigned: 0, resting: 0, idle: 0 }
}

test "days can be skipped until a contract starts or ends, or a license wakes while none is idle" {
  var pool = Pool(contract(1, [write], 2, first: 10, last: 30, rest_days: 3), 0)
  expect pool.next_change() == 10

  pool.advance(10)
  pool.assign(ann)
  pool.advance(15)
  pool.release(ann)
  expect pool.next_change() == 31
  pool.assign(bo)
  expect pool.next_change() == 18

  pool.advance(31)
  expect pool.next_change() is none
}

import ./samples { ann, contract, draw, plan, write }

test "a suite replaces a separate license, which then rests" {
  var ledger = Ledger([contract(1, [write], rest_days: 5), contract(2, [write, draw])], 0)
  ledger.set_needs(ann, [write])
  ledger.grant(ann, 0)

  ledger.advance(10)
  ledger.set_needs(ann, [write, draw])
  expect ledger.uncovered(ann) == [draw]
  ledger.grant(ann, 1)
  expect ledger.held(ann) == [1] and ledger.uncovered(ann).is_empty()
  expect ledger.pools[0].tally().resting == 1
}

test "a suite is kept until the last of its products is given up" {
  var ledger = Ledger([contract(1, [write, draw])], 0)
  ledger.set_needs(ann, [write])
  ledger.grant(ann, 0)

  ledger.advance(1)
  ledger.set_needs(ann, [draw])
  expect ledger.held(ann) == [0]
  ledger.set_needs(ann, [])
  expect ledger.held(ann).is_empty() and not ledger.pools[0].covers(ann)
}

test "a contract that has ended covers nobody" {
  var ledger = Ledger([contract(1, [write], last: 9)], 0)
  ledger.set_needs(ann, [write])
  ledger.grant(ann, 0)
  ledger.advance(10)
  expect ledger.uncovered(ann) == [write]
}

test "a license that's given in place of another releases it, even if that one is preferred" {
  var ledger = Ledger([contract(1, [write, draw]), contract(2, [write, plan])], 0)
  ledger.set_needs(ann, [write])
  ledger.grant(ann, 0)
  expect ledger.losses(ann, 0) == [write] and ledger.losses(ann, 1).is_empty()
  expect ledger.grant(ann, 1, in_place_of: 0) == [0] and ledger.held(ann) == [1]
}

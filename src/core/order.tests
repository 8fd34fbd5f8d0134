import ./samples { ann, bo, chart, contract, cy, di, draw, ed, plan, print, write }

fn change(person: PersonId, needs: [ProductId]) -> Change { Change { person, needs: copy needs } }

fn opened(contracts: [Terms], changes: [Change]) -> Allocator {
  var allocator = Allocator(contracts, 0)
  allocator.open_day(0, changes)
  allocator
}

fn Allocator.contracts_of(self, person: PersonId) -> List<Int> {
  @ledger.held(person).map(at => Int(@ledger.contracts[at].id))
}

test "a suite is for someone who uses several of its products, unless it's all there is" {
  contracts = [contract(1, [write, draw], 9), contract(2, [write], 9)]
  expect opened(contracts, [change(ann, [write, draw])]).contracts_of(ann) == [1]
  expect opened(contracts, [change(ann, [write])]).contracts_of(ann) == [2]
  expect opened(contracts, [change(ann, [draw])]).contracts_of(ann) == [1]
}

test "of like contracts, the one that began last is used first, and then the first recorded" {
  contracts = [
    contract(3, [write]),
    contract(2, [write], last: 50),
    contract(1, [write], first: -1),
  ]
  expect opened(contracts, [change(ann, [write])]).contracts_of(ann) == [2]
}

test "whoever lacks the most goes first, and then the lowest id" {
  contracts = [contract(1, [write, draw])]
  expect opened(contracts, [change(ann, [write]), change(bo, [write, draw])]).short.keys() == [ann]
  expect opened(contracts, [change(bo, [write]), change(ann, [write])]).short.keys() == [bo]
}

test "a license isn't taken from someone who still needs it" {
  var allocator = opened([contract(1, [write, draw])], [change(bo, [write])])
  allocator.open_day(1, [change(ann, [write, draw])])
  expect allocator.short.keys() == [ann]
}

test "a person's own resting license comes before a preferred contract" {
  contracts = [contract(1, [write, draw], rest_days: 5), contract(2, [write])]
  var allocator = opened(contracts, [change(ann, [draw])])
  allocator.open_day(1, [change(ann, [])])
  allocator.open_day(2, [change(ann, [write])])
  expect allocator.contracts_of(ann) == [1]
}

test "a license that a suite frees reaches someone who has had their turn" {
  contracts = [contract(1, [write, plan]), contract(2, [write, draw])]
  var allocator = opened(contracts, [change(bo, [write])])
  allocator.open_day(1, [change(ann, [plan]), change(bo, [write, draw])])
  expect allocator.contracts_of(ann) == [1] and allocator.contracts_of(bo) == [2]
}

test "when a contract ends, its people move to another or go short" {
  contracts = [contract(1, [write], 2, last: 9), contract(2, [write], first: 5)]
  var allocator = opened(contracts, [change(ann, [write]), change(bo, [write])])
  allocator.open_day(10, [])
  expect allocator.contracts_of(ann) == [2] and allocator.short.keys() == [bo]
}

test "someone who moves takes their own resting license, whether or not another is idle" {
  contracts = [contract(1, [write], each(1, 2), rest_days: 9), contract(2, [write, draw])]
  var allocator = opened(contracts, [change(ann, [write])])
  allocator.open_day(1, [change(ann, [write, draw])])
  allocator.open_day(2, [change(ann, [write]), change(bo, [draw])])
  expect allocator.ledger.pools[0].license_of(ann) == 0 and allocator.short.is_empty()
}

// Ann's own license for Write and Plan is resting, and she holds the suite that Bo comes to want.
fn with_resting_suite(others: [Terms], changes: [Change]) -> Allocator {
  contracts = [contract(1, [write, plan], rest_days: 9), contract(2, [write, draw])] + others
  var allocator = opened(contracts, [change(ann, [plan])] + changes)
  allocator.open_day(1, [change(ann, [write, draw])])
  allocator
}

test "someone moves to the preferred contract, whether its license is idle or their own" {
  (size, expected) = each((1, 3), (3, 1))
  var allocator = with_resting_suite([contract(3, [write, chart, print][..size], first: 2)], [])
  allocator.open_day(2, [change(ann, [write]), change(bo, [draw])])
  expect allocator.contracts_of(ann) == [expected] and allocator.contracts_of(bo) == [2]
}

test "nobody moves to their own resting license while someone lacks any of its products" {
  var allocator = with_resting_suite([], [])
  allocator.open_day(2, [change(ann, [write]), change(bo, [draw]), change(cy, [plan])])
  expect allocator.contracts_of(ann) == [2] and allocator.short.size == 2
}

// Di's move gives Cy Plan. Ann and Ed can then both move, and Ann's suite is the preferred one.
test "once a move ends a product's shortage, earlier holders may move to their resting licenses" {
  others = [
    contract(3, [plan, chart, print]),
    contract(4, [draw, chart, print]),
    contract(5, [chart], 2, first: 2),
  ]
  var allocator = with_resting_suite(others, [change(di, [chart]), change(ed, [chart])])
  allocator.open_day(2, [change(ann, [write]), change(bo, [draw]), change(cy, [plan])])
  expect allocator.contracts_of(ann) == [1] and allocator.contracts_of(bo) == [2]
  expect allocator.contracts_of(cy) == [3] and allocator.contracts_of(ed) == [4]
}

test "nobody moves only so that another holder can move" {
  contracts = [
    contract(1, [write, draw]),
    contract(2, [write, plan]),
    contract(3, [plan], first: 1),
  ]
  var allocator = opened(contracts, [change(ann, [write]), change(bo, [plan])])
  allocator.open_day(1, [change(cy, [draw])])
  expect allocator.contracts_of(bo) == [2] and allocator.short.keys() == [cy]
}

test "a license that's freed in a round goes to the next in line, before someone who has had a turn" {
  contracts = [
    contract(1, [write, plan]),
    contract(2, [write, draw], first: 1),
    contract(3, [chart]),
  ]
  var allocator = opened(contracts, [change(bo, [write])])
  allocator.open_day(1, [change(ann, [plan, chart]), change(bo, [write, draw]), change(cy, [plan])])
  expect allocator.contracts_of(cy) == [1] and allocator.short.keys() == [ann]
}

// Bo moves, and Cy takes his suite and frees the Write license. Ann or Di could then move to that.
test "a license that a move frees is first offered to the holders of a more preferred contract" {
  contracts = [
    contract(1, [write, draw]),
    contract(2, [write, plan, chart]),
    contract(3, [write, draw, chart]),
    contract(4, [write], first: 1),
    contract(5, [chart], first: 2),
  ]
  var allocator =
    opened(contracts, [change(ann, [write]), change(bo, [plan, chart]), change(di, [write])])
  allocator.open_day(1, [change(bo, [chart]), change(cy, [write])])
  allocator.open_day(2, [change(cy, [write, plan]), change(ed, [draw])])
  expect allocator.contracts_of(bo) == [5] and allocator.contracts_of(cy) == [2]
  expect allocator.contracts_of(ann) == [4] and allocator.contracts_of(di) == [3]
  expect allocator.contracts_of(ed) == [1]
}

test "someone whose move leaves them needing less of a more preferred contract moves from it next" {
  contracts = [
    contract(1, [write, draw, chart]),
    contract(2, [plan, chart, print], 2),
    contract(3, [draw, plan], 2, first: 1),
    contract(4, [write], first: 1),
  ]
  var allocator = opened(contracts, [change(ann, [write, draw, plan]), change(bo, [plan])])
  allocator.open_day(1, [change(cy, [print]), change(di, [chart])])
  expect allocator.contracts_of(ann) == [4, 3] and allocator.contracts_of(bo) == [2]
  expect allocator.contracts_of(cy) == [2] and allocator.contracts_of(di) == [1]
}

import ./model { Model }
import ./samples { ann, bo, contract, draw, usage, write }

fn replayed(contracts: [Terms], usages: [Usage], day: Day) -> Replay {
  var replay = Replay(contracts, usages)
  replay.run_to(day)
  replay
}

test "overlapping records count a person once" {
  usages = [usage(ann, write, 0, 10), usage(ann, write, 5, 20), usage(ann, write, 5, 20)]
  for day in [7, 11, 20] { expect replayed([], usages, day).timeline.demand[write] == 1 }
  expect replayed([], usages, 21).timeline.demand[write] == 0
}

test "someone who goes straight from one record to the next keeps their license" {
  usages = [usage(bo, write, 0, 4), usage(bo, draw, 5, 9), usage(ann, write, 2, 9)]
  expect replayed([contract(1, [write, draw])], usages, 5).allocator.short.keys() == [ann]
}

test "records may span the whole calendar" {
  (first, last) = (terms.start_of_time, terms.end_of_time)
  contracts = [contract(1, [write], first: first, last: last, rest_days: 36_500)]
  usages = [usage(ann, write, first, 0), usage(bo, write, first, last)]
  expect replayed(contracts, usages, first).allocator.short.keys() == [bo]
  expect replayed(contracts, usages, 36_500).allocator.short.keys() == [bo]
  expect replayed(contracts, usages, 36_501).allocator.short.is_empty()
  expect replayed(contracts, usages, last).allocator.ledger.held(bo) == [0]
}

// A contract that has ended has no licenses left to compare.
fn expect_same(replay: Replay, plain: Model, day: Day) {
  for seat in plain.seats.filter(each => day <= each.terms.last) {
    pool = replay.allocator.ledger.pools.first_where(each => each.terms.id == seat.terms.id)
      else panic("each contract has a pool")
    spells = if pool.licenses.get(seat.number) is some(license) { copy license.spells } else { [] }
    for earlier in 0..=day {
      holder = spells.first_where(spell => spell.first <= earlier <= spell.last)?.person
      expect holder == seat.diary[earlier]
    }
  }

  for person in model.people {
    expect Set.of(replay.allocator.short.get(person) else []) == Set.of(plain.lacks(person, day))
  }

  for product in model.products {
    expect (replay.timeline.demand.get(product) else 0) == plain.demand(product, day)
  }
}

fn expect_plain_replay(contracts: [Terms], usages: [Usage]) {
  plain = Model(contracts, usages)
  var replay = Replay(contracts, usages)
  for day in 0..=model.last_day {
    replay.run_to(day)
    expect_same(replay, plain, day)
  }

  for end in contracts.map(each => min(each.last, model.last_day)) + [model.last_day] {
    expect_same(replayed(contracts.reversed(), usages.reversed(), end), plain, end)
  }
}

test "each license goes where the plain model puts it, however many days are skipped" (seed: u64) {
  (contracts, usages) = model.random_records(seed)
  expect_plain_replay(contracts, usages)
}

test "people move to make room just as they do in the plain model" (seed: u64) {
  (contracts, usages) = model.crowded_records(seed)
  expect_plain_replay(contracts, usages)
}

test "people move back to their resting licenses just as they do in the plain model" (seed: u64) {
  (contracts, usages) = model.resting_records(seed)
  expect_plain_replay(contracts, usages)
}

import ./samples { ann, bo }

fn held_by_ann(rest_days: RestDays) -> License {
  var license = License(rest_days)
  license.assign(Spell { person: ann, first: 10, last: 99 })
  license
}

test "a released license rests for exactly its waiting period" {
  var license = held_by_ann(3)
  expect license.state(20) == :assigned(ann)
  license.release(20)
  expect license.spells == [Spell { person: ann, first: 10, last: 19 }]
  expect license.state(20) == :resting(ann) and license.state(22) == :resting(ann)
  expect license.state(23) == :idle
}

test "with no waiting period, a license passes on the day after its last use" {
  var license = held_by_ann(0)
  license.release(20)
  expect license.state(20) == :idle
  license.assign(Spell { person: bo, first: 20, last: 99 })
  expect license.state(20) == :assigned(bo)
}

test "a license that's released on the day that it was given doesn't rest" {
  var license = held_by_ann(3)
  license.release(10)
  expect license.state(10) == :idle and license.spells.is_empty()
}

test "a license that's taken back on the day that it was released has one unbroken spell" {
  var license = held_by_ann(each(0, 3))
  license.release(20)
  license.assign(Spell { person: ann, first: 20, last: 99 })
  expect license.spells == [Spell { person: ann, first: 10, last: 99 }]
}

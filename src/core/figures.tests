import ./model { Model }

// This starts late and ends early, so that the days outside it have to be handled too.
const period = Period { first: 7, last: 35 }

fn random_case(seed: u64) -> (Records, Model) {
  (contracts, usages) = model.random_records(seed)
  plain = Model(contracts, usages)
  (Records { contracts, usages }, plain)
}

test "the shortages are the plain model's" (seed: u64) {
  (records, plain) = random_case(seed)
  var expected = List<Shortage>()
  for day in period.first..=period.last {
    for product_id in model.products {
      (demand, short) = (plain.demand(product_id, day), plain.short(product_id, day))
      if short == 0 { continue }
      expected.push(Shortage { day: Date.from_day_number(day), product_id, demand, short })
    }
  }

  expect shortages(records, period) == expected
}

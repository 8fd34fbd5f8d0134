import random
import ./model { Model }

// This starts late and ends early, so that the days outside it have to be handled too.
const period = Period { first: 7, last: 35 }

fn random_case(seed: u64) -> (Records, Model) {
  (contracts, usages) = model.random_records(seed)
  plain = Model(contracts, usages)
  (Records { contracts, usages }, plain)
}

test "the shortages are the plain model's" (seed: u64) {
  (records, plain) = random_case(seed)
  var expected = List<Shortage>()
  for day in period.first..=period.last {
    for product_id in model.products {
      (demand, short) = (plain.demand(product_id, day), plain.short(product_id, day))
      if short == 0 { continue }
      expected.push(Shortage { day: Date.from_day_number(day), product_id, demand, short })
    }
  }

  expect shortages(records, period) == expected
}

fn daily(count_on: fn(Int) -> Int) -> List<Int> {
  List.filled_by(period.last - period.first + 1, at => count_on(period.first + at))
}

fn peak_of(counts: [Int]) -> Peak {
  count = counts.max() else panic("a period has a day")
  at = counts.find(count) else panic("the most is one of them")
  if count == 0 { Peak {} } else { Peak { count, day: Date.from_day_number(period.first + at) } }
}

test "the summary of each product is the plain model's" (seed: u64) {
  (records, plain) = random_case(seed)
  found = summary(records, period)
  for product in model.products {
    short = daily(day => plain.short(product, day))
    expect (found.products.get(product) else ProductFigures {}) == ProductFigures {
      peak_demand: peak_of(daily(day => plain.demand(product, day))),
      peak_shortage: peak_of(short),
      short_days: short.count(people => people > 0),
      short_person_days: short.sum(),
    }
  }
}

test "the summary of each contract is the plain model's" (seed: u64) {
  (records, plain) = random_case(seed)
  found = summary(records, period)
  for terms in records.contracts {
    days_in_force = daily(day => Int(terms.first <= day <= terms.last)).sum()
    expect found.contracts.has(terms.id) == (days_in_force > 0)
    figures = found.contracts.get(terms.id) else continue

    peak_in_use =
      peak_of(daily(day => plain.counts(terms.id, day).0 + plain.counts(terms.id, day).1))
    expect figures == ContractFigures {
      owned: terms.quantity,
      peak_in_use,
      surplus: terms.quantity - peak_in_use.count,
      days_in_force,
      assigned_license_days: daily(day => plain.counts(terms.id, day).0).sum(),
      resting_license_days: daily(day => plain.counts(terms.id, day).1).sum(),
      idle_license_days: daily(day => plain.counts(terms.id, day).2).sum(),
    }
  }
}

test "each contract's days and holdings are the plain model's" (seed: u64) {
  (records, plain) = random_case(seed)
  for terms in records.contracts {
    history = contract_history(records, terms.id, period) else panic("that contract exists")
    expect history.days.size == period.last - period.first + 1
    for at, ContractDay { day, tally } in history.days {
      Tally { owned, assigned, resting, idle } = tally.value
      expect day.day_number() == period.first + at
      expect (assigned, resting, idle) == plain.counts(terms.id, period.first + at)
      expect owned == assigned + resting + idle
    }

    for seat in plain.seats.filter(each => each.terms.id == terms.id) {
      for day in 0..=model.last_day {
        holders = history.holdings
          .filter(each => each.license == seat.number + 1)
          .filter(each => each.first_day.day_number() <= day <= each.last_day.day_number())
        expected = if period.first <= day <= period.last { seat.diary[day] } else { none }
        expect holders.size <= 1 and holders.first()?.person_id == expected
      }
    }
  }
}

test "each person's day is the plain model's" (seed: u64, offset: u8) {
  (records, plain) = random_case(seed)
  day = Int(offset) % (model.last_day + 1)
  expected = model.people.map(person_id => PersonDay {
    person_id,
    product_ids: model.products.filter(product => plain.is_using(person_id, product, day)),
    licenses: plain.seats
      .filter(seat => seat.diary[day] == person_id)
      .map(seat => HeldLicense { contract_id: seat.terms.id, license: seat.number + 1 }),
    short_of: plain.lacks(person_id, day),
  })

  expect people_on(records, day) == expected.filter(person => not person.product_ids.is_empty())
}

test "changing a contract's last day changes no report up to the earlier date" (seed: u64) {
  (contracts, usages) = if each(false, true) {
    model.crowded_records(seed)
  } else {
    model.random_records(seed)
  }

  before = Records { contracts, usages }
  var rng = random.new(~seed)
  for at, bought in contracts {
    var after = copy before
    after.contracts[at].last = [bought.first + rng.below(40), terms.end_of_time][rng.below(2)]
    past = Period {
      first: 0,
      last: min(min(bought.last, after.contracts[at].last), model.last_day),
    }

    expect shortages(after, past) == shortages(before, past)
    expect summary(after, past) == summary(before, past)
    expect people_on(after, past.last) == people_on(before, past.last)
    for other in contracts {
      expect contract_history(after, other.id, past) == contract_history(before, other.id, past)
    }
  }
}

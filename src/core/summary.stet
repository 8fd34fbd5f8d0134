// The summary of a period: each product's peaks, and how much of each contract was used.
part of figures

// The most that there were on any day, and the first such day. It has no day while it's 0.
pub data Peak { count: Int = 0, day: Date? = none }
pub Peak is Json { writes_null = true }

// Says that this is the peak of some daily counts, which begin on the day `first`.
spec fn Peak.is_of(self, counts: [Int], first: Int) -> Bool {
  (every count in counts { count <= @count })
    and if @day is some(day) {
      @count > 0
        and 0 <= day.day_number() - first < counts.size
        and counts[day.day_number() - first] == @count
        and every at in 0..day.day_number() - first { counts[at] < @count }
    } else {
      @count == 0
    }
}

fn Peak.note(edit self, day: Date, count: Int) {
  if count > @count { self = Peak { count, day } }
}

pub data ProductFigures {
  peak_demand: Peak = Peak {},
  peak_shortage: Peak = Peak {},
  short_days: Int = 0,
  short_person_days: Int = 0,
}

pub ProductFigures is Json

// A resting license can't be given to anyone else, so it counts as in use. `surplus` is how many
// were still idle on the busiest day. The totals only count the days that the contract is in force.
pub data ContractFigures {
  owned: Int,
  peak_in_use: Peak = Peak {},
  surplus: Int,
  days_in_force: Int = 0,
  assigned_license_days: Int = 0,
  resting_license_days: Int = 0,
  idle_license_days: Int = 0,
}

pub ContractFigures is Json

fn ContractFigures.note(edit self, day: Date, tally: Tally) {
  @peak_in_use.note(day, tally.assigned + tally.resting)
  @surplus = min(@surplus, tally.idle)
  @days_in_force += 1
  @assigned_license_days += tally.assigned
  @resting_license_days += tally.resting
  @idle_license_days += tally.idle
}

// This leaves out products that were never used, and contracts that aren't in force in the period.
pub data Summary {
  products: Map<ProductId, ProductFigures> = Map(),
  contracts: Map<ContractId, ContractFigures> = Map(),
}

pub fn summary(records: Records, period: Period) -> Summary {
  claim any replay: Replay {
    records.led_to(replay, period.last)
      and sums_up(result.products, replay, period.first, period.last + 1)
  }

  // Assigned, resting and idle license-days add up to those owned. The database keeps ids unique.
  claim if records.contracts.all_distinct(terms => terms.id) {
    every terms in records.contracts {
      adds_up(result.contracts.get(terms.id), terms, period.first, period.last + 1)
    }
  }

  var replay = Replay(records.contracts, records.usages), found = Summary {}
  for day in period.first..period.last + 1 {
    invariant records.are_behind(replay)
      and (day == period.first or replay.timeline.today == day - 1)

    // The figures so far are those of the days before this one.
    invariant sums_up(found.products, replay, period.first, day)
    invariant if replay.allocator.ledger.contracts.all_distinct(terms => terms.id) {
      every terms in replay.allocator.ledger.contracts {
        adds_up(found.contracts.get(terms.id), terms, period.first, day)
      }
    }

    spec yesterday = replay
    replay.run_to(day)
    prove every product: ProductId {
      daily_short(replay, product, period.first, day)
        == daily_short(yesterday, product, period.first, day)
    }

    spec earlier = found.products
    date = Date.from_day_number(day)
    note_products(edit found.products, replay, date)
    proof sums_up_one_more(found.products, earlier, replay, period.first, date)
    note_contracts(edit found.contracts, replay.allocator.ledger, proof_only(period.first))
  }

  found
}

// Says that a contract has figures just if it was in force on one of these days, and that they
// account for each of its licenses on each such day.
spec fn adds_up(found: ContractFigures?, terms: Terms, first: Int, until: Int) -> Bool {
  days_in_force = min(terms.last + 1, until) - max(terms.first, first)
  figures = found else return days_in_force <= 0
  figures.owned == terms.quantity
    and figures.days_in_force == days_in_force
    and days_in_force > 0
    and figures.assigned_license_days + figures.resting_license_days + figures.idle_license_days
      == figures.owned * days_in_force
    and figures.peak_in_use.count + figures.surplus == figures.owned
    and figures.assigned_license_days + figures.resting_license_days
      <= figures.peak_in_use.count * days_in_force
    and figures.surplus >= 0
    and figures.peak_in_use.count >= 0
}

// Adds today to each contract's figures. `first` is the period's first day.
fn note_contracts(
  edit contracts: Map<ContractId, ContractFigures>,
  ledger: Ledger,
  first: ProofOnly<Day>,
) {
  proved require first <= ledger.today
  claim if ledger.contracts.all_distinct(terms => terms.id) {
    every terms in ledger.contracts {
      if adds_up((old contracts).get(terms.id), terms, first, ledger.today) {
        adds_up(contracts.get(terms.id), terms, first, ledger.today + 1)
      }
    }
  }

  day = Date.from_day_number(ledger.today)
  for done, pool in ledger.pools {
    invariant if ledger.contracts.all_distinct(terms => terms.id) {
      every at, terms in ledger.contracts {
        if adds_up((old contracts).get(terms.id), terms, first, ledger.today) {
          adds_up(contracts.get(terms.id), terms, first, ledger.today + Int(at < done))
        }
      }
    }

    note_contract(edit contracts, pool, day, first)
  }
}

fn note_contract(
  edit contracts: Map<ContractId, ContractFigures>,
  pool: Pool,
  day: Date,
  first: ProofOnly<Day>,
) {
  proved require first <= pool.today
  claim every id: ContractId {
    id == pool.terms.id or contracts.get(id) == (old contracts).get(id)
  }

  claim if adds_up((old contracts).get(pool.terms.id), pool.terms, first, pool.today) {
    adds_up(contracts.get(pool.terms.id), pool.terms, first, pool.today + 1)
  }

  tally = pool.tally()
  if tally.owned == 0 { return }
  unused = ContractFigures { owned: tally.owned, surplus: tally.owned }
  contracts.get_or_insert(pool.terms.id, unused).note(day, tally)
}

spec fn figures_of(products: Map<ProductId, ProductFigures>, product: ProductId) -> ProductFigures {
  products.get(product) else ProductFigures {}
}

// Says that each product's figures are those of its daily demand and shortages on these days.
spec fn sums_up(
  products: Map<ProductId, ProductFigures>,
  replay: Replay,
  first: Int,
  until: Int,
) -> Bool {
  every product: ProductId {
    figures_of(products, product).are_of(
      daily_demand(replay, product, first, until),
      daily_short(replay, product, first, until),
      first,
    )
  }
}

spec fn daily_demand(replay: Replay, product: ProductId, first: Int, until: Int) -> [Int] {
  range_list(first, until).map(day => demand_on(replay.timeline.usages, product, day))
}

spec fn daily_short(replay: Replay, product: ProductId, first: Int, until: Int) -> [Int] {
  range_list(first, until).map(day => replay.short_on(product, day))
}

spec fn ProductFigures.are_of(self, demand: [Int], short: [Int], first: Int) -> Bool {
  @peak_demand.is_of(demand, first)
    and @peak_shortage.is_of(short, first)
    and @short_days == short.count(people => people > 0)
    and @short_person_days == short.sum()
}

fn note_products(edit products: Map<ProductId, ProductFigures>, replay: Replay, day: Date) {
  proved require day.day_number() == replay.timeline.today
  proved require every product: ProductId { figures_of(products, product).peak_demand.count >= 0 }
  claim adds_day(products, old products, replay, day)

  proof replay.timeline.demand_counts_people()
  for product, demand in replay.timeline.demand {
    invariant every each: ProductId {
      figures_of(products, each).follow(
        figures_of(old products, each),
        day,
        if _rest.has(each) { 0 } else { replay.timeline.demand.get(each) else 0 },
        0,
      )
    }

    products.get_or_insert(product, ProductFigures {}).peak_demand.note(day, demand)
  }

  shorts = replay.short_by_product()
  for product, short in shorts {
    invariant every each: ProductId {
      figures_of(products, each).follow(
        figures_of(old products, each),
        day,
        replay.timeline.demand.get(each) else 0,
        if _rest.has(each) { 0 } else { shorts.get(each) else 0 },
      )
    }

    edit figures = products[product]
    figures.peak_shortage.note(day, short)
    figures.short_days += 1
    figures.short_person_days += short
  }
}

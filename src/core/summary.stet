// The summary of a period: each product's peaks, and how much of each contract was used.
part of figures

// The most that there were on any day, and the first such day. It has no day while it's 0.
pub data Peak { count: Int = 0, day: Date? = none }
pub Peak is Json { writes_null = true }

fn Peak.note(edit self, day: Date, count: Int) {
  if count > @count { self = Peak { count, day } }
}

pub data ProductFigures {
  peak_demand: Peak = Peak {},
  peak_shortage: Peak = Peak {},
  short_days: Int = 0,
  short_person_days: Int = 0,
}

pub ProductFigures is Json

// A resting license can't be given to anyone else, so it counts as in use. `surplus` is how many
// were still idle on the busiest day. The totals only count the days that the contract is in force.
pub data ContractFigures {
  owned: Int,
  peak_in_use: Peak = Peak {},
  surplus: Int,
  days_in_force: Int = 0,
  assigned_license_days: Int = 0,
  resting_license_days: Int = 0,
  idle_license_days: Int = 0,
}

pub ContractFigures is Json

fn ContractFigures.note(edit self, day: Date, tally: Tally) {
  @peak_in_use.note(day, tally.assigned + tally.resting)
  @surplus = min(@surplus, tally.idle)
  @days_in_force += 1
  @assigned_license_days += tally.assigned
  @resting_license_days += tally.resting
  @idle_license_days += tally.idle
}

// This leaves out products that were never used, and contracts that aren't in force in the period.
pub data Summary {
  products: Map<ProductId, ProductFigures> = Map(),
  contracts: Map<ContractId, ContractFigures> = Map(),
}

pub fn summary(records: Records, period: Period) -> Summary {
  // Assigned, resting and idle license-days add up to those owned. The database keeps ids unique.
  claim if records.contracts.all_distinct(terms => terms.id) {
    every terms in records.contracts {
      adds_up(result.contracts.get(terms.id), terms, period.first, period.last + 1)
    }
  }

  var replay = Replay(records.contracts, records.usages), found = Summary {}
  for day in period.first..period.last + 1 {
    invariant records.gave(replay)
    invariant if replay.allocator.ledger.contracts.all_distinct(terms => terms.id) {
      every terms in replay.allocator.ledger.contracts {
        adds_up(found.contracts.get(terms.id), terms, period.first, day)
      }
    }

    replay.run_to(day)
    note_products(edit found.products, replay)
    note_contracts(edit found.contracts, replay.allocator.ledger, proof_only(period.first))
  }

  found
}

// Says that a contract has figures just if it was in force on one of these days, and that they
// account for each of its licenses on each such day.
spec fn adds_up(found: ContractFigures?, terms: Terms, first: Int, until: Int) -> Bool {
  days_in_force = min(terms.last + 1, until) - max(terms.first, first)
  figures = found else return days_in_force <= 0
  figures.owned == terms.quantity
    and figures.days_in_force == days_in_force
    and days_in_force > 0
    and figures.assigned_license_days + figures.resting_license_days + figures.idle_license_days
      == figures.owned * days_in_force
    and figures.peak_in_use.count + figures.surplus == figures.owned
    and figures.assigned_license_days + figures.resting_license_days
      <= figures.peak_in_use.count * days_in_force
    and figures.surplus >= 0
    and figures.peak_in_use.count >= 0
}

fn note_contracts(
  edit contracts: Map<ContractId, ContractFigures>,
  ledger: Ledger,
  first: ProofOnly<Day>,
) {
  proved require first <= ledger.today
  claim if ledger.contracts.all_distinct(terms => terms.id) {
    every terms in ledger.contracts {
      if adds_up((old contracts).get(terms.id), terms, first, ledger.today) {
        adds_up(contracts.get(terms.id), terms, first, ledger.today + 1)
      }
    }
  }

  day = Date.from_day_number(ledger.today)
  for done, pool in ledger.pools {
    invariant if ledger.contracts.all_distinct(terms => terms.id) {
      every at, terms in ledger.contracts {
        if adds_up((old contracts).get(terms.id), terms, first, ledger.today) {
          adds_up(contracts.get(terms.id), terms, first, ledger.today + Int(at < done))
        }
      }
    }

    note_contract(edit contracts, pool, day, first)
  }
}

fn note_contract(
  edit contracts: Map<ContractId, ContractFigures>,
  pool: Pool,
  day: Date,
  first: ProofOnly<Day>,
) {
  proved require first <= pool.today
  claim every id: ContractId {
    id == pool.terms.id or contracts.get(id) == (old contracts).get(id)
  }

  claim if adds_up((old contracts).get(pool.terms.id), pool.terms, first, pool.today) {
    adds_up(contracts.get(pool.terms.id), pool.terms, first, pool.today + 1)
  }

  tally = pool.tally()
  if tally.owned == 0 { return }
  unused = ContractFigures { owned: tally.owned, surplus: tally.owned }
  contracts.get_or_insert(pool.terms.id, unused).note(day, tally)
}

fn note_products(edit products: Map<ProductId, ProductFigures>, replay: Replay) {
  day = Date.from_day_number(replay.allocator.ledger.today)
  for product, demand in replay.timeline.demand {
    products.get_or_insert(product, ProductFigures {}).peak_demand.note(day, demand)
  }

  for product, short in replay.short_by_product() {
    edit figures = products[product]
    figures.peak_shortage.note(day, short)
    figures.short_days += 1
    figures.short_person_days += short
  }
}

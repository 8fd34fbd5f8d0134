// The figures in the reports, read from a replay of the records.
import format { Flat }
import json { Json }
import time { Date }
import ./headcount { demand_on }
import ./ledger { Ledger }
import ./pool { Pool, Tally }
import ./replay { Replay }
import ./terms { ContractId, Day, PersonId, ProductId, Terms, Usage }

pub data Records { contracts: List<Terms>, usages: List<Usage> }
pub data Period { first: Day, last: Day } where first <= last

// Says that this is a replay of just these records, as it stands on that day.
spec fn Records.led_to(self, replay: Replay, day: Int) -> Bool {
  replay.timeline.today == day and @gave(replay)
}

spec fn Records.gave(self, replay: Replay) -> Bool {
  replay.timeline.usages == @usages
    and is_permutation(replay.allocator.ledger.contracts, @contracts)
}

// ## Shortages

// On this day, `demand` people used the product, and `short` of them had no license for it.
pub data Shortage { day: Date, product_id: ProductId, demand: Int, short: Int }
pub Shortage is Json

pub fn shortages(records: Records, period: Period) -> List<Shortage> {
  claim any replay: Replay {
    records.led_to(replay, period.last)
      and lists_shortages(result, replay, period.first, period.last + 1)
  }

  var replay = Replay(records.contracts, records.usages), found = List<Shortage>()
  for day in period.first..period.last + 1 {
    invariant records.gave(replay) and (day == period.first or replay.timeline.today == day - 1)
    invariant lists_shortages(found, replay, period.first, day)

    replay.run_to(day)
    prove lists_shortages(found, replay, period.first, day)
    rows = shortages_today(replay)
    proof rows_join(found, rows, replay, period.first, day)
    found.append(rows)
  }

  found
}

proof fn rows_join(a: [Shortage], b: [Shortage], replay: Replay, first: Day, day: Day) {
  require first <= day,
    lists_shortages(a, replay, first, day),
    lists_shortages(b, replay, day, day + 1)
  claim lists_shortages(a + b, replay, first, day + 1)
}

// Says that there's one row for each of these days and each product that anyone was short of, and
// that it counts the people who used the product and those of them who had no license for it.
spec fn lists_shortages(rows: [Shortage], replay: Replay, first: Int, until: Int) -> Bool {
  rows.all_distinct(row => (row.day.day_number(), row.product_id))
    and (every row in rows {
      first <= row.day.day_number() < until and row.is_true_of(replay)
    })
    and every day: Day, product: ProductId {
      if first <= day < until and replay.short_on(product, day) > 0 {
        any row in rows { row.day.day_number() == day and row.product_id == product }
      }
    }
}

spec fn Shortage.is_true_of(self, replay: Replay) -> Bool {
  @demand == demand_on(replay.timeline.usages, @product_id, @day.day_number())
    and @short == replay.short_on(@product_id, @day.day_number())
    and @short > 0
}

fn shortages_today(replay: Replay) -> List<Shortage> {
  claim lists_shortages(result, replay, replay.timeline.today, replay.timeline.today + 1)

  proof replay.timeline.demand_counts_people()
  short = replay.short_by_product()
  day = Date.from_day_number(replay.allocator.ledger.today)
  products = short.keys().sorted()
  prove products.all_distinct(product => product)
  prove every product: ProductId {
    products.has(product) == (replay.short_on(product, day.day_number()) > 0)
  }

  rows = products.map(product_id => Shortage {
    day,
    product_id,
    demand: replay.timeline.demand[product_id],
    short: short[product_id],
  })

  prove every at, row in rows {
    row.product_id == products[at] and row.day.day_number() == replay.timeline.today
  }

  prove every row in rows { row.is_true_of(replay) }
  prove rows.all_distinct(row => (row.day.day_number(), row.product_id))
  rows
}

// ## The summary

// The most that there were on any day, and the first such day. It has no day while it's 0.
pub data Peak { count: Int = 0, day: Date? = none }
pub Peak is Json { writes_null = true }

fn Peak.note(edit self, day: Date, count: Int) {
  if count > @count { self = Peak { count, day } }
}

pub data ProductFigures {
  peak_demand: Peak = Peak {},
  peak_shortage: Peak = Peak {},
  short_days: Int = 0,
  short_person_days: Int = 0,
}

pub ProductFigures is Json

// A resting license can't be given to anyone else, so it counts as in use. `surplus` is how many
// were still idle on the busiest day. The totals only count the days that the contract is in force.
pub data ContractFigures {
  owned: Int,
  peak_in_use: Peak = Peak {},
  surplus: Int,
  days_in_force: Int = 0,
  assigned_license_days: Int = 0,
  resting_license_days: Int = 0,
  idle_license_days: Int = 0,
}

pub ContractFigures is Json

fn ContractFigures.note(edit self, day: Date, tally: Tally) {
  @peak_in_use.note(day, tally.assigned + tally.resting)
  @surplus = min(@surplus, tally.idle)
  @days_in_force += 1
  @assigned_license_days += tally.assigned
  @resting_license_days += tally.resting
  @idle_license_days += tally.idle
}

// This leaves out products that were never used, and contracts that aren't in force in the period.
pub data Summary {
  products: Map<ProductId, ProductFigures> = Map(),
  contracts: Map<ContractId, ContractFigures> = Map(),
}

pub fn summary(records: Records, period: Period) -> Summary {
  // Assigned, resting and idle license-days add up to those owned. The database keeps ids unique.
  claim if records.contracts.all_distinct(terms => terms.id) {
    every terms in records.contracts {
      adds_up(result.contracts.get(terms.id), terms, period.first, period.last + 1)
    }
  }

  var replay = Replay(records.contracts, records.usages), found = Summary {}
  for day in period.first..period.last + 1 {
    invariant records.gave(replay)
    invariant if replay.allocator.ledger.contracts.all_distinct(terms => terms.id) {
      every terms in replay.allocator.ledger.contracts {
        adds_up(found.contracts.get(terms.id), terms, period.first, day)
      }
    }

    replay.run_to(day)
    note_products(edit found.products, replay)
    note_contracts(edit found.contracts, replay.allocator.ledger, proof_only(period.first))
  }

  found
}

// Says that a contract has figures just if it was in force on one of these days, and that they
// account for each of its licenses on each such day.
spec fn adds_up(found: ContractFigures?, terms: Terms, first: Int, until: Int) -> Bool {
  days_in_force = min(terms.last + 1, until) - max(terms.first, first)
  figures = found else return days_in_force <= 0
  figures.owned == terms.quantity
    and figures.days_in_force == days_in_force
    and days_in_force > 0
    and figures.assigned_license_days + figures.resting_license_days + figures.idle_license_days
      == figures.owned * days_in_force
    and figures.peak_in_use.count + figures.surplus == figures.owned
    and figures.assigned_license_days + figures.resting_license_days
      <= figures.peak_in_use.count * days_in_force
    and figures.surplus >= 0
    and figures.peak_in_use.count >= 0
}

fn note_contracts(
  edit contracts: Map<ContractId, ContractFigures>,
  ledger: Ledger,
  first: ProofOnly<Day>,
) {
  proved require first <= ledger.today
  claim if ledger.contracts.all_distinct(terms => terms.id) {
    every terms in ledger.contracts {
      if adds_up((old contracts).get(terms.id), terms, first, ledger.today) {
        adds_up(contracts.get(terms.id), terms, first, ledger.today + 1)
      }
    }
  }

  day = Date.from_day_number(ledger.today)
  for done, pool in ledger.pools {
    invariant if ledger.contracts.all_distinct(terms => terms.id) {
      every at, terms in ledger.contracts {
        if adds_up((old contracts).get(terms.id), terms, first, ledger.today) {
          adds_up(contracts.get(terms.id), terms, first, ledger.today + Int(at < done))
        }
      }
    }

    note_contract(edit contracts, pool, day, first)
  }
}

fn note_contract(
  edit contracts: Map<ContractId, ContractFigures>,
  pool: Pool,
  day: Date,
  first: ProofOnly<Day>,
) {
  proved require first <= pool.today
  claim every id: ContractId {
    id == pool.terms.id or contracts.get(id) == (old contracts).get(id)
  }

  claim if adds_up((old contracts).get(pool.terms.id), pool.terms, first, pool.today) {
    adds_up(contracts.get(pool.terms.id), pool.terms, first, pool.today + 1)
  }

  tally = pool.tally()
  if tally.owned == 0 { return }
  unused = ContractFigures { owned: tally.owned, surplus: tally.owned }
  contracts.get_or_insert(pool.terms.id, unused).note(day, tally)
}

fn note_products(edit products: Map<ProductId, ProductFigures>, replay: Replay) {
  day = Date.from_day_number(replay.allocator.ledger.today)
  for product, demand in replay.timeline.demand {
    products.get_or_insert(product, ProductFigures {}).peak_demand.note(day, demand)
  }

  for product, short in replay.short_by_product() {
    edit figures = products[product]
    figures.peak_shortage.note(day, short)
    figures.short_days += 1
    figures.short_person_days += short
  }
}

// ## One contract

pub data ContractDay { day: Date, tally: Flat<Tally> }

// A contract's licenses are numbered from 1. The days are cut to the report's period.
pub data Holding { license: Int, person_id: PersonId, first_day: Date, last_day: Date }

pub data ContractHistory { days: List<ContractDay>, holdings: List<Holding> }
pub ContractHistory is Json

// Returns none if there's no such contract.
pub fn contract_history(records: Records, id: ContractId, period: Period) -> ContractHistory? {
  if not records.contracts.any(terms => terms.id == id) { return none }

  var days = List<ContractDay>(), holdings = List<Holding>()
  var replay = Replay(records.contracts, records.usages)
  for day in period.first..=period.last {
    replay.run_to(day)
    days.push(ContractDay {
      day: Date.from_day_number(day),
      tally: Flat(pool_of(replay, id).tally()),
    })
  }

  for at, license in pool_of(replay, id).licenses {
    for spell in license.spells {
      if spell.last < period.first { continue }
      holdings.push(Holding {
        license: at + 1,
        person_id: spell.person,
        first_day: Date.from_day_number(max(spell.first, period.first)),
        last_day: Date.from_day_number(min(spell.last, period.last)),
      })
    }
  }

  ContractHistory { days, holdings }
}

fn pool_of(replay: Replay, id: ContractId) -> read Pool {
  replay.allocator.ledger.pools.first_where(pool => pool.terms.id == id)
    else panic("each contract has a pool")
}

// ## One day

pub data HeldLicense { contract_id: ContractId, license: Int }

pub data PersonDay {
  person_id: PersonId,
  product_ids: List<ProductId>,
  licenses: List<HeldLicense>,
  short_of: List<ProductId>,
}

pub PersonDay is Json

pub fn people_on(records: Records, day: Day) -> List<PersonDay> {
  var replay = Replay(records.contracts, records.usages)
  replay.run_to(day)

  ledger = replay.allocator.ledger
  ledger.users().sorted().map(person_id => PersonDay {
    person_id,
    product_ids: ledger.needs(person_id).sorted(),
    licenses: ledger.held(person_id).map(at => held_license(ledger.pools[at], person_id)),
    short_of: ledger.uncovered(person_id).sorted(),
  })
}

fn held_license(pool: Pool, person: PersonId) -> HeldLicense {
  at = pool.license_of(person) else panic("the pool covers this person")
  HeldLicense { contract_id: pool.terms.id, license: at + 1 }
}

// The figures in the reports, read from a replay of the records.
part shortages, summary, proofs/summary

import format { Flat }
import json { Json }
import time { Date }
import ./headcount { demand_on }
import ./ledger { Ledger }
import ./pool { Pool, Tally }
import ./replay { Replay }
import ./terms { ContractId, Day, PersonId, ProductId, Terms, Usage }

pub data Records { contracts: List<Terms>, usages: List<Usage> }
pub data Period { first: Day, last: Day } where first <= last

// Says that this is a replay of just these records, as it stands on that day.
spec fn Records.led_to(self, replay: Replay, day: Int) -> Bool {
  replay.timeline.today == day and @gave(replay)
}

spec fn Records.gave(self, replay: Replay) -> Bool {
  replay.timeline.usages == @usages
    and is_permutation(replay.allocator.ledger.contracts, @contracts)
}

// ## One contract

pub data ContractDay { day: Date, tally: Flat<Tally> }

// A contract's licenses are numbered from 1. The days are cut to the report's period.
pub data Holding { license: Int, person_id: PersonId, first_day: Date, last_day: Date }

pub data ContractHistory { days: List<ContractDay>, holdings: List<Holding> }
pub ContractHistory is Json

// Returns none if there's no such contract.
pub fn contract_history(records: Records, id: ContractId, period: Period) -> ContractHistory? {
  if not records.contracts.any(terms => terms.id == id) { return none }

  var days = List<ContractDay>(), holdings = List<Holding>()
  var replay = Replay(records.contracts, records.usages)
  for day in period.first..=period.last {
    replay.run_to(day)
    days.push(ContractDay {
      day: Date.from_day_number(day),
      tally: Flat(pool_of(replay, id).tally()),
    })
  }

  for at, license in pool_of(replay, id).licenses {
    for spell in license.spells {
      if spell.last < period.first { continue }
      holdings.push(Holding {
        license: at + 1,
        person_id: spell.person,
        first_day: Date.from_day_number(max(spell.first, period.first)),
        last_day: Date.from_day_number(min(spell.last, period.last)),
      })
    }
  }

  ContractHistory { days, holdings }
}

fn pool_of(replay: Replay, id: ContractId) -> read Pool {
  replay.allocator.ledger.pools.first_where(pool => pool.terms.id == id)
    else panic("each contract has a pool")
}

// ## One day

pub data HeldLicense { contract_id: ContractId, license: Int }

pub data PersonDay {
  person_id: PersonId,
  product_ids: List<ProductId>,
  licenses: List<HeldLicense>,
  short_of: List<ProductId>,
}

pub PersonDay is Json

pub fn people_on(records: Records, day: Day) -> List<PersonDay> {
  var replay = Replay(records.contracts, records.usages)
  replay.run_to(day)

  ledger = replay.allocator.ledger
  ledger.users().sorted().map(person_id => PersonDay {
    person_id,
    product_ids: ledger.needs(person_id).sorted(),
    licenses: ledger.held(person_id).map(at => held_license(ledger.pools[at], person_id)),
    short_of: ledger.uncovered(person_id).sorted(),
  })
}

fn held_license(pool: Pool, person: PersonId) -> HeldLicense {
  at = pool.license_of(person) else panic("the pool covers this person")
  HeldLicense { contract_id: pool.terms.id, license: at + 1 }
}

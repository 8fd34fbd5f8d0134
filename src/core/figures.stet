// The figures in the reports, read from a replay of the records.
part shortages, summary, proofs/summary

import format { Flat }
import json { Json }
import time { Date }
import ./headcount { demand_on }
import ./ledger { Ledger }
import ./license { Spell }
import ./pool { Pool, Tally }
import ./replay { Replay }
import ./terms { ContractId, Day, PersonId, ProductId, Terms, Usage }

pub data Records { contracts: List<Terms>, usages: List<Usage> }
pub data Period { first: Day, last: Day } where first <= last

// Says that this is a replay of just these records, as it stands on that day. A report
// claims that its figures are those of some such replay, which has kept the rules on every day.
spec fn Records.led_to(self, replay: Replay, day: Int) -> Bool {
  replay.timeline.today == day and @are_behind(replay)
}

spec fn Records.are_behind(self, replay: Replay) -> Bool {
  replay.timeline.usages == @usages
    and is_permutation(replay.allocator.ledger.contracts, @contracts)
}

// ## One contract

pub data ContractDay { day: Date, tally: Flat<Tally> }

// A contract's licenses are numbered from 1. The days are cut to the report's period.
pub data Holding { license: Int, person_id: PersonId, first_day: Date, last_day: Date }

pub data ContractHistory { days: List<ContractDay>, holdings: List<Holding> }
pub ContractHistory is Json

// Returns none if there's no such contract.
pub fn contract_history(records: Records, id: ContractId, period: Period) -> ContractHistory? {
  claim (result is none) == every terms in records.contracts { terms.id != id }
  claim if result is some(history) {
    any replay: Replay {
      any pool in replay.allocator.ledger.pools {
        records.led_to(replay, min(period.last, pool.terms.last))
          and pool.terms.id == id
          and accounts_for(history.days, pool.terms, period.first, period.last + 1)
          and are_apart(history.holdings, pool.terms.rest_days)
          and shows_every_spell(history.holdings, pool, period)
      }
    }
  }

  if not records.contracts.any(terms => terms.id == id) { return none }

  var replay = Replay(records.contracts, records.usages), days = List<ContractDay>()
  at = replay.allocator.ledger.contracts.find_where(terms => terms.id == id)
    else panic("each contract has a pool")
  terms = copy replay.allocator.ledger.contracts[at]

  // The replay stops with the contract, since the next day would drop its licenses.
  for day in period.first..period.last + 1 {
    invariant day == period.first or replay.timeline.today == min(day - 1, terms.last)
    invariant accounts_for(days, terms, period.first, day)

    replay.run_to(min(day, terms.last))
    tally = if day <= terms.last { replay.allocator.ledger.pools[at].tally() } else { Tally {} }
    days.push(ContractDay { day: Date.from_day_number(day), tally: Flat(tally) })
  }

  ContractHistory { days, holdings: holdings_of(replay.allocator.ledger.pools[at], period) }
}

// Says that there's a row for each of these days, whose licenses add up to those owned on it.
spec fn accounts_for(rows: [ContractDay], terms: Terms, first: Int, until: Int) -> Bool {
  rows.size == until - first and every at, row in rows {
    row.day.day_number() == first + at
      and row.tally.value.owned
        == (if terms.first <= first + at <= terms.last { terms.quantity } else { 0 })
      and row.tally.value.assigned + row.tally.value.resting + row.tally.value.idle
        == row.tally.value.owned
  }
}

// Says that no license is shown with two people on one day, or within a waiting period.
spec fn are_apart(holdings: [Holding], rest_days: Int) -> Bool {
  every a in holdings {
    every b in holdings {
      a.license != b.license
        or a.person_id == b.person_id
        or a.last_day.day_number() + rest_days < b.first_day.day_number()
        or b.last_day.day_number() + rest_days < a.first_day.day_number()
    }
  }
}

spec fn Holding.is_from(self, pool: Pool) -> Bool {
  1 <= @license <= pool.licenses.size and any spell in pool.licenses[@license - 1].spells {
    spell.person == @person_id
      and spell.first <= @first_day.day_number()
      and @last_day.day_number() <= spell.last
  }
}

// Says that nobody's time with a license in the period is left out.
spec fn shows_every_spell(holdings: [Holding], pool: Pool, period: Period) -> Bool {
  every at, license in pool.licenses {
    every spell in license.spells { is_shown(holdings, at, spell, period) }
  }
}

spec fn is_shown(holdings: [Holding], at: Int, spell: Spell, period: Period) -> Bool {
  spell.last < period.first or any holding in holdings {
    holding.license == at + 1
      and holding.person_id == spell.person
      and holding.first_day.day_number() == max(spell.first, period.first)
      and holding.last_day.day_number() == min(spell.last, period.last)
  }
}

fn holdings_of(pool: Pool, period: Period) -> List<Holding> {
  claim are_apart(result, pool.terms.rest_days) and shows_every_spell(result, pool, period)

  var holdings = List<Holding>()
  for at, license in pool.licenses {
    for done, spell in license.spells {
      invariant every earlier in 0..at {
        every each in pool.licenses[earlier].spells { is_shown(holdings, earlier, each, period) }
      }

      invariant every each in license.spells[..done] { is_shown(holdings, at, each, period) }
      invariant every holding in holdings { holding.is_from(pool) }

      if spell.last < period.first { continue }
      holdings.push(Holding {
        license: at + 1,
        person_id: spell.person,
        first_day: Date.from_day_number(max(spell.first, period.first)),
        last_day: Date.from_day_number(min(spell.last, period.last)),
      })
    }
  }

  holdings
}

// ## One day

pub data HeldLicense { contract_id: ContractId, license: Int }

pub data PersonDay {
  person_id: PersonId,
  product_ids: List<ProductId>,
  licenses: List<HeldLicense>,
  short_of: List<ProductId>,
}

pub PersonDay is Json

pub fn people_on(records: Records, day: Day) -> List<PersonDay> {
  claim any replay: Replay { records.led_to(replay, day) and are_true_of(result, replay) }

  // Everyone who used a product has one row, and nobody else has any.
  claim result.all_distinct(row => row.person_id)
  claim every person: PersonId {
    result.any(row => row.person_id == person)
      == any usage in records.usages { usage.person == person and usage.first <= day <= usage.last }
  }

  var replay = Replay(records.contracts, records.usages)
  replay.run_to(day)

  ledger = replay.allocator.ledger
  users = ledger.users().sorted()
  prove every person: PersonId {
    users.has(person)
      == any usage in records.usages { usage.person == person and usage.first <= day <= usage.last }
  } by {
    prove every usage in records.usages {
      if usage.includes(person, usage.product, day) { ledger.is_using(person, usage.product) }
    }
  }

  users.map(person => person_day(ledger, person))
}

spec fn are_true_of(rows: [PersonDay], replay: Replay) -> Bool {
  every row in rows { row.is_true_of(replay.allocator.ledger) }
}

// Says that the row lists just what the person uses today, what they're short of, and the licenses
// that are theirs.
spec fn PersonDay.is_true_of(self, ledger: Ledger) -> Bool {
  (every product: ProductId {
    @product_ids.has(product) == ledger.is_using(@person_id, product)
      and @short_of.has(product) == ledger.is_short(@person_id, product)
  })
    and (every held in @licenses {
      any pool in ledger.pools { held.is_in(pool, @person_id) }
    })
    and every pool in ledger.pools {
      if pool.covers(@person_id) {
        any held in @licenses { held.is_in(pool, @person_id) }
      }
    }
}

spec fn HeldLicense.is_in(self, pool: Pool, person: PersonId) -> Bool {
  @contract_id == pool.terms.id and pool.gave(@license - 1, person, pool.today)
}

fn person_day(ledger: Ledger, person_id: PersonId) -> PersonDay {
  claim result.person_id == person_id and result.is_true_of(ledger)

  PersonDay {
    person_id,
    product_ids: ledger.needs(person_id).sorted(),
    licenses: ledger.held(person_id).map(at => held_license(ledger.pools[at], person_id)),
    short_of: ledger.uncovered(person_id).sorted(),
  }
}

fn held_license(pool: Pool, person: PersonId) -> HeldLicense {
  claim result.is_in(pool, person)

  at = pool.license_of(person) else panic("the pool covers this person")
  HeldLicense { contract_id: pool.terms.id, license: at + 1 }
}

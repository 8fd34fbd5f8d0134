// The rules, as they apply to any one day of a ledger's history. They read only the dated records
// and each license's spells, so they don't depend on which days a replay stopped at.
part proofs/history

import ./headcount { staff }
import ./ledger { Ledger }
import ./lines
import ./order { Allocator }
import ./pool { Pool }
import ./terms { Day, PersonId, ProductId, Usage, is_in_use }

// Says that the person used the product on that day, and that no license covered them for it.
pub spec fn was_short(
  ledger: Ledger,
  usages: [Usage],
  person: PersonId,
  product: ProductId,
  day: Int,
) -> Bool {
  is_in_use(usages, person, product, day) and not any pool in ledger.pools {
    pool.terms.products.has(product) and pool.covered(person, day)
  }
}

// Says that nobody was short of a product while a license for it could have been theirs.
pub spec fn wastes_no_license(ledger: Ledger, usages: [Usage], day: Int) -> Bool {
  every person: PersonId, product: ProductId {
    if was_short(ledger, usages, person, product, day) {
      every pool in ledger.pools {
        not (pool.terms.products.has(product) and pool.had_one_for(person, day))
      }
    }
  }
}

// Says that each license that someone held was their only one for some product that they used. So
// nobody had one that they didn't use, or a separate one for the products of their suite.
pub spec fn has_no_spares(ledger: Ledger, usages: [Usage], day: Int) -> Bool {
  every person: PersonId, at: Size {
    if at < ledger.pools.size and ledger.pools[at].covered(person, day) {
      any product in ledger.pools[at].terms.products {
        is_in_use(usages, person, product, day) and is_only_cover(ledger, at, person, product, day)
      }
    }
  }
}

spec fn is_only_cover(
  ledger: Ledger,
  at: Int,
  person: PersonId,
  product: ProductId,
  day: Int,
) -> Bool {
  every other, pool in ledger.pools {
    other == at or not (pool.terms.products.has(product) and pool.covered(person, day))
  }
}

// Says that no wanted contract had a holder who could have moved.
pub spec fn leaves_no_move(ledger: Ledger, usages: [Usage], day: Int) -> Bool {
  opaque

  every person: PersonId, from: Size, to: Size {
    if could_have_moved(ledger, usages, person, from, to, day) {
      lacking_on(ledger, usages, ledger.pools[from].terms.products, day)
        <= ledger.pools[from].resting_on(day)
    }
  }
}

// How many people were short of any of the products.
spec fn lacking_on(ledger: Ledger, usages: [Usage], products: [ProductId], day: Int) -> Int {
  staff(usages).count(person => lacked_any(ledger, usages, person, products, day))
}

spec fn lacked_any(
  ledger: Ledger,
  usages: [Usage],
  person: PersonId,
  products: [ProductId],
  day: Int,
) -> Bool {
  any product in products { was_short(ledger, usages, person, product, day) }
}

// Says that the person held one contract's license, and that another covered all that they would
// have lost by giving it up. It had an idle license, or one of theirs while nobody lacked its
// products.
spec fn could_have_moved(
  ledger: Ledger,
  usages: [Usage],
  person: PersonId,
  from: Size,
  to: Size,
  day: Int,
) -> Bool {
  from < ledger.pools.size
    and to < ledger.pools.size
    and from != to
    and ledger.pools[from].covered(person, day)
    and (ledger.pools[to].had_idle(day)
      or (ledger.pools[to].had_one_for(person, day) and every other: PersonId {
        not lacked_any(ledger, usages, other, ledger.pools[to].terms.products, day)
      }))
    and every product in ledger.pools[from].terms.products {
      if is_in_use(usages, person, product, day)
          and is_only_cover(ledger, from, person, product, day) {
        ledger.pools[to].terms.products.has(product)
      }
    }
}

pub spec fn keeps_rules_on(ledger: Ledger, usages: [Usage], day: Int) -> Bool {
  wastes_no_license(ledger, usages, day)
    and has_no_spares(ledger, usages, day)
    and leaves_no_move(ledger, usages, day)
}

pub spec fn keeps_rules_before(ledger: Ledger, usages: [Usage], until: Int) -> Bool {
  every day: Day {
    if day < until { keeps_rules_on(ledger, usages, day) }
  }
}

// Says that the ledger has people using what the records give them on that day.
pub spec fn follows_records(ledger: Ledger, usages: [Usage], day: Int) -> Bool {
  every person: PersonId, product: ProductId {
    ledger.is_using(person, product) == is_in_use(usages, person, product, day)
  }
}

// Once today's licenses are given out, the rules hold on each day on which nothing has changed.
pub proof fn quiet_day_keeps_rules(allocator: Allocator, usages: [Usage], day: Day) {
  require every person: PersonId { not allocator.could_help(person) }
  require not allocator.could_make_room()
  require follows_records(allocator.ledger, usages, day)
  require every pool in allocator.ledger.pools { pool.is_same_on(day) }
  claim wastes_no_license(allocator.ledger, usages, day)
  claim has_no_spares(allocator.ledger, usages, day)
  claim leaves_no_move(allocator.ledger, usages, day)

  quiet_day_leaves_no_move(allocator, usages, day)
  ledger = allocator.ledger
  prove every person: PersonId, at: Size {
    if at < ledger.pools.size and ledger.pools[at].covered(person, day) {
      any product in ledger.pools[at].terms.products {
        is_in_use(usages, person, product, day) and is_only_cover(ledger, at, person, product, day)
      }
    }
  } by {
    ledger.needs_each_license(person, at)
  }
}

pub proof fn today_keeps_rules(allocator: Allocator, usages: [Usage]) {
  require every person: PersonId { not allocator.could_help(person) }
  require not allocator.could_make_room()
  require follows_records(allocator.ledger, usages, allocator.ledger.today)
  require keeps_rules_before(allocator.ledger, usages, allocator.ledger.today)
  claim keeps_rules_before(allocator.ledger, usages, allocator.ledger.today + 1)

  prove every pool in allocator.ledger.pools { pool.is_same_on(allocator.ledger.today) } by {
    pool.history_shows_today()
  }

  quiet_day_keeps_rules(allocator, usages, allocator.ledger.today)
}

// A later step can't make the rules false of a day that's past.
pub proof fn past_day_keeps_rules(then: Ledger, now: Ledger, usages: [Usage], day: Day) {
  require now.keeps_past(then, day + 1)
  claim if wastes_no_license(then, usages, day) { wastes_no_license(now, usages, day) }
  claim if has_no_spares(then, usages, day) { has_no_spares(now, usages, day) }
  claim if leaves_no_move(then, usages, day) { leaves_no_move(now, usages, day) }
  claim every person: PersonId, product: ProductId {
    was_short(now, usages, person, product, day) == was_short(then, usages, person, product, day)
  }

  prove every at, pool in now.pools {
    every person: PersonId {
      pool.covered(person, day) == then.pools[at].covered(person, day)
        and pool.had_one_for(person, day) == then.pools[at].had_one_for(person, day)
    }
  }

  if leaves_no_move(then, usages, day) { past_day_leaves_no_move(then, now, usages, day) }
}

// Nor can a change to contracts that haven't begun.
pub proof fn amending_keeps_rules(then: Ledger, now: Ledger, usages: [Usage], day: Day) {
  require now.amends(then), day <= then.today, keeps_rules_on(then, usages, day)
  claim wastes_no_license(now, usages, day)
  claim has_no_spares(now, usages, day)
  claim leaves_no_move(now, usages, day)

  prove every at, pool in now.pools {
    identical(pool, then.pools[at]) or every person: PersonId {
      not pool.covered(person, day) and not then.pools[at].covered(person, day)
    }
  }

  prove every person: PersonId, product: ProductId {
    was_short(now, usages, person, product, day) == was_short(then, usages, person, product, day)
  }

  unfold leaves_no_move(then, usages, day)
  prove every person: PersonId, from: Size, to: Size {
    if could_have_moved(now, usages, person, from, to, day) {
      lacking_on(now, usages, now.pools[from].terms.products, day)
        <= now.pools[from].resting_on(day)
    }
  } by {
    prove identical(now.pools[from], then.pools[from]) and identical(now.pools[to], then.pools[to])
    prove could_have_moved(then, usages, person, from, to, day)
  }
}

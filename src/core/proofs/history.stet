// Lemmas that take the rule about moves from the end of one day to the whole history.
part of history

proof fn quiet_day_leaves_no_move(allocator: Allocator, usages: [Usage], day: Day) {
  require every person: PersonId { not allocator.could_help(person) }
  require not allocator.could_make_room()
  require follows_records(allocator.ledger, usages, day)
  require every pool in allocator.ledger.pools { pool.is_same_on(day) }
  claim leaves_no_move(allocator.ledger, usages, day)

  ledger = allocator.ledger
  prove every person: PersonId, product: ProductId {
    was_short(ledger, usages, person, product, day) == ledger.is_short(person, product)
  }

  prove every person: PersonId, from: Size, to: Size {
    if could_have_moved(ledger, usages, person, from, to, day) {
      lacking_on(ledger, usages, ledger.pools[from].terms.products, day)
        <= ledger.pools[from].resting_on(day)
    }
  } by {
    pool = ledger.pools[from]
    prove order.can_move(ledger, person, from, to)
    as_many_lack(allocator, usages, pool.terms.products, day)

    // Licenses only wake on a quiet day if one is idle, and then nobody lacks their products.
    if pool.has_idle() {
      prove every other: PersonId {
        not lacked_any(ledger, usages, other, pool.terms.products, day)
      }
    }
  }
}

proof fn as_many_lack(allocator: Allocator, usages: [Usage], products: [ProductId], day: Day) {
  require every person: PersonId, product: ProductId {
    was_short(allocator.ledger, usages, person, product, day)
      == allocator.ledger.is_short(person, product)
  }

  claim lacking_on(allocator.ledger, usages, products, day)
    <= lines.lacking(allocator.short, products)

  people =
    staff(usages).filter(person => lacked_any(allocator.ledger, usages, person, products, day))
  entries =
    allocator.short.entry_list().filter(entry => any each in entry.value { products.has(each) })
  pigeonhole(people, person => person, entries.map(entry => entry.key))
}

proof fn past_day_leaves_no_move(then: Ledger, now: Ledger, usages: [Usage], day: Day) {
  require now.keeps_past(then, day + 1), leaves_no_move(then, usages, day)
  require every person: PersonId, product: ProductId {
    was_short(now, usages, person, product, day) == was_short(then, usages, person, product, day)
  }

  claim leaves_no_move(now, usages, day)

  unfold leaves_no_move(then, usages, day)
  unfold leaves_no_move(now, usages, day)
  prove every at, pool in now.pools {
    pool.had_idle(day) == then.pools[at].had_idle(day)
      and pool.resting_on(day) == then.pools[at].resting_on(day)
      and every person: PersonId {
        pool.covered(person, day) == then.pools[at].covered(person, day)
      }
  } by {
    pool.past_day_is_same(then.pools[at], day)
  }

  prove every person: PersonId, from: Size, to: Size {
    if could_have_moved(now, usages, person, from, to, day) {
      lacking_on(now, usages, now.pools[from].terms.products, day)
        <= now.pools[from].resting_on(day)
    }
  } by {
    products = now.pools[from].terms.products
    prove could_have_moved(then, usages, person, from, to, day)
    prove lacking_on(now, usages, products, day) == lacking_on(then, usages, products, day)
  }
}

// Lemmas that tie the licenses that people hold to what they're short of.
part of ledger

// If one person's licenses now also cover a contract's products, only their shortages change.
proof fn gains_products(now: Ledger, then: Ledger, id: PersonId, held: [Size], at: Size) {
  require every product: ProductId {
    is_covered(product, held, then.contracts) == then.is_licensed(id, product, then.today)
  }

  require now.contracts == then.contracts,
    now.today == then.today,
    now.has_same_use(then),
    at < now.contracts.size
  require every other, pool in now.pools {
    every person: PersonId {
      person == id or pool.covers(person) == then.pools[other].covers(person)
    }
  }

  require now.people.get(id) is some(person)
    and every product in person.needs {
      is_covered(product, person.held, now.contracts)
        == (is_covered(product, held, now.contracts) or now.contracts[at].products.has(product))
    }
    and every other, pool in now.pools { pool.covers(id) == person.held.has(other) }
  claim every other: PersonId, product: ProductId {
    other == id or now.is_short(other, product) == then.is_short(other, product)
  }

  claim every product: ProductId {
    now.is_short(id, product)
      == (then.is_short(id, product) and not now.contracts[at].products.has(product))
  }

  person = now.people[id]
  prove every product: ProductId {
    now.is_licensed(id, product, now.today) == is_covered(product, person.held, now.contracts)
  }
}

// Whatever a person who can move has cover for, the new license or one of their others covers.
proof fn stays_covered(
  ledger: Ledger,
  id: PersonId,
  from: Size,
  to: Size,
  held: [Size],
  product: ProductId,
) {
  require ledger.can_replace(id, from, to), ledger.is_using(id, product)
  require every at, pool in ledger.pools { held.has(at) == pool.covers(id) }
  require is_covered(product, held, ledger.contracts)
  claim ledger.contracts[to].products.has(product)
    or is_covered(product, held.filter(at => at != from), ledger.contracts)

  prove ledger.would_lose(id, from, product) or any at in held {
    at != from and at < ledger.contracts.size and ledger.contracts[at].products.has(product)
  }
}

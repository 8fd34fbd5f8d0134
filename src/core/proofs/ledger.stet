// A lemma that ties the licenses that people hold to what they're short of.
part of ledger

// If one person's licenses now also cover a contract's products, only their shortages change.
proof fn gains_products(now: Ledger, then: Ledger, id: PersonId, at: Size) {
  require now.contracts == then.contracts,
    now.today == then.today,
    now.has_same_use(then),
    at < now.contracts.size
  require every other, pool in now.pools {
    every person: PersonId {
      person == id or pool.covers(person) == then.pools[other].covers(person)
    }
  }

  require now.people.get(id) is some(person)
    and every product in person.needs {
      is_covered(product, person.held, now.contracts)
        == (is_covered(product, then.held(id), now.contracts)
          or now.contracts[at].products.has(product))
    }
    and every other, pool in now.pools { pool.covers(id) == person.held.has(other) }
  claim every other: PersonId, product: ProductId {
    other == id or now.is_short(other, product) == then.is_short(other, product)
  }

  claim every product: ProductId {
    now.is_short(id, product)
      == (then.is_short(id, product) and not now.contracts[at].products.has(product))
  }
}

// The step that makes room for someone who's short, by moving a holder to another contract.
part of order

pub spec fn Allocator.could_make_room(self) -> Bool {
  any person: PersonId, from: Size, to: Size {
    @ledger.can_move(person, from, to) and @is_wanted(@ledger.pools[from])
  }
}

// Says that the people who lack any of the contract's products outnumber its resting licenses.
pub spec fn Allocator.is_wanted(self, pool: Pool) -> Bool {
  @short.entry_list()
      .count(entry => any product in entry.value { pool.terms.products.has(product) })
    > pool.licenses.count(license => license.state(pool.today) is :resting(_))
}

// Makes the first move that can be made. Returns whether there was one.
fn Allocator.make_room(edit self, edit offers: Offers) -> Bool {
  for from in 0..@ledger.pools.size {
    pool = @ledger.pools[from]
    if not pool.terms.is_in_force(pool.today) or not @needs_room(pool) { continue }
    for person in pool.holders().sorted() {
      to = @destination(person, from, offers) else continue
      for freed in @ledger.move(person, from, to) {
        offers.add(freed, @ledger.contracts[freed].products)
      }

      return true
    }
  }

  false
}

fn Allocator.needs_room(self, pool: Pool) -> Bool {
  @short.count((_, missing) => missing.any(product => pool.terms.products.has(product)))
    > pool.resting().size
}

// The most preferred contract that the person can move to from this one.
fn Allocator.destination(self, person: PersonId, from: Size, offers: Offers) -> Size? {
  product = try @ledger.first_loss(person, from)
  offers.to_ask(person, [product]).first_where(to => @ledger.will_do(person, from, to))
}

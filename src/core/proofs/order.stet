// Lemmas about who is in line, and about which contracts a move can be from, and to.
part of order

// Whoever is short of a product is in line for it.
proof fn Allocator.short_are_in_line(self) {
  claim every person: PersonId, product: ProductId {
    if @ledger.is_short(person, product) {
      @lines.has(product, lines.place_of(person, @short[person]))
    }
  }
}

proof fn Allocator.lines_show_lack(self, products: [ProductId]) {
  claim @lines.wait_for_any(products) == @ledger.is_lacked(products)

  @short_are_in_line()
}

// Once all is given out, nobody lacks a product that has an idle license.
proof fn Allocator.idle_is_not_lacked(self, at: Size) {
  require @has_given_all(), at < @ledger.pools.size
  claim not (@ledger.pools[at].has_idle() and @ledger.is_lacked(@ledger.pools[at].terms.products))
}

proof fn Allocator.wanted_is_lacked(self, pool: Pool) {
  claim if @is_wanted(pool) { @ledger.is_lacked(pool.terms.products) }
}

proof fn Allocator.wanted_has_no_idle(self, at: Size) {
  require @has_given_all(), at < @ledger.pools.size
  claim not (@ledger.pools[at].has_idle() and @is_wanted(@ledger.pools[at]))

  // Someone lacks one of a wanted contract's products, and they'd have taken an idle license.
  @wanted_is_lacked(@ledger.pools[at])
  @idle_is_not_lacked(at)
}

// Someone lacks one of the old contract's products, and the new one has another that nobody does.
proof fn Allocator.move_is_from_suite(self, person: PersonId, from: Size, to: Size) {
  require @has_given_all(), can_move(@ledger, person, from, to), @is_wanted(@ledger.pools[from])
  claim @ledger.pools[from].terms.is_suite() and not @ledger.pools[from].has_idle()
  claim @lines.wait_for_any(@ledger.pools[from].terms.products)
  claim any product in @ledger.pools[from].terms.products {
    @ledger.pools[to].terms.products.has(product)
      and every place: Place { not @lines.has(product, place) }
  }

  @wanted_is_lacked(@ledger.pools[from])
  @idle_is_not_lacked(to)
  @lines_show_lack(@ledger.pools[to].terms.products)
  @ledger.needs_each_license(person, from)
  prove any product in @ledger.pools[from].terms.products {
    @ledger.would_lose(person, from, product)
  }
}

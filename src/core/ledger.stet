// Who uses what, and who holds which license, on one day. This keeps the rules whatever order the
// licenses are given out in. A contract is named here by its position.
part proofs/ledger

import ./coverage { is_covered, is_essential }
import ./pool { Pool }
import ./terms { Day, PersonId, ProductId, Terms }

// `held` is sorted. It may list contracts that have ended since the person's last change.
data Person { needs: List<ProductId>, held: List<Size> }

pub type Ledger {
  pub readonly today: Day,
  pub readonly contracts: List<Terms>,
  pub readonly pools: List<Pool>,
  people: Map<PersonId, Person> = Map(),
}
  claim @pools.size == @contracts.size
  claim every at, pool in @pools { pool.terms == @contracts[at] and pool.today == @today }

  // What a person is said to hold is what the pools have given them.
  claim every at, pool in @pools {
    every id: PersonId {
      pool.covers(id)
        == (pool.terms.is_in_force(@today)
          and @people.get(id) is some(person)
          and person.held.has(at))
    }
  }

  claim every _, person in @people {
    every at in person.held {
      at < @contracts.size
        and @contracts[at].first <= @today
        and is_essential(at, person.held, person.needs, @contracts)
    }
  }

  claim every _, person in @people { person.needs.all_distinct(product => product) }

  // Time only moves forward, and no step changes who had a license on an earlier day.
  claim every method { @today >= old @today and @keeps_past(old self, @today) }

// Says that the two have the same contracts, and agree on who had each license on every day before
// `until`.
pub spec fn Ledger.keeps_past(self, before: Ledger, until: Int) -> Bool {
  @contracts == before.contracts
    and @pools.size == before.pools.size
    and every at, pool in @pools { pool.keeps_past(before.pools[at], until) }
}

// A person covered by a suite holds another license only for a product that they use, and that the
// suite doesn't include.
pub proof fn suite_leaves_no_separate_license(
  ledger: Ledger,
  id: PersonId,
  suite: Size,
  other: Size,
) {
  require suite < ledger.pools.size, other < ledger.pools.size, suite != other
  claim if ledger.pools[suite].covers(id) and ledger.pools[other].covers(id) {
    any product in ledger.needs(id) {
      ledger.pools[other].terms.products.has(product)
        and not ledger.pools[suite].terms.products.has(product)
    }
  }
}

// Each license that a person holds is their only one for some product that they use.
pub proof fn Ledger.needs_each_license(self, id: PersonId, at: Size) {
  require at < @pools.size, @pools[at].covers(id)
  claim any product in @pools[at].terms.products {
    @is_using(id, product) and every other, pool in @pools {
      other == at or not (pool.terms.products.has(product) and pool.covers(id))
    }
  }
}

pub fn Ledger.new(take contracts: List<Terms>, today: Day) -> Ledger {
  claim result.today == today and result.contracts == old contracts
  claim every id: PersonId, product: ProductId { not result.is_using(id, product) }

  pools = contracts.map(terms => Pool(terms, today))
  Ledger { today, contracts, pools }
}

// Says that these are the ledger's contracts, apart from the terms of some that haven't begun.
pub spec fn Ledger.can_amend(self, contracts: [Terms]) -> Bool {
  contracts.size == @contracts.size and every at, terms in contracts {
    terms == @contracts[at] or (terms.first > @today and @contracts[at].first > @today)
  }
}

// Says that the two differ only in contracts that haven't begun.
pub spec fn Ledger.amends(self, before: Ledger) -> Bool {
  @today == before.today
    and @has_same_use(before)
    and @pools.size == before.pools.size
    and every at, pool in @pools {
      identical(pool, before.pools[at])
        or (pool.terms.first > @today and before.pools[at].terms.first > @today)
    }
}

// A copy in which contracts that haven't begun have other terms.
pub fn Ledger.amended(self, contracts: [Terms]) -> Ledger {
  proved require @can_amend(contracts)
  claim result.contracts == contracts and result.amends(self)

  pools = List.filled_by(contracts.size, at => {
    if contracts[at].first > @today { Pool(contracts[at], @today) } else { copy @pools[at] }
  })

  Ledger { today: @today, contracts: copy contracts, pools, people: @people }
}

pub spec fn Ledger.is_using(self, id: PersonId, product: ProductId) -> Bool {
  @people.get(id) is some(person) and person.needs.has(product)
}

// Says that the person uses the product today, and that no license covers them for it.
pub spec fn Ledger.is_short(self, id: PersonId, product: ProductId) -> Bool {
  @is_using(id, product) and not @is_licensed(id, product, @today)
}

// Says that the person holds a license for the product, whose contract lasts until that day.
pub spec fn Ledger.is_licensed(self, id: PersonId, product: ProductId, until: Int) -> Bool {
  any pool in @pools {
    pool.covers(id) and pool.terms.products.has(product) and until <= pool.terms.last
  }
}

// Says that the person would be short of the product without their license from this contract.
pub spec fn Ledger.would_lose(self, id: PersonId, at: Int, product: ProductId) -> Bool {
  @is_using(id, product) and every other, pool in @pools {
    (pool.terms.products.has(product) and pool.covers(id)) == (other == at)
  }
}

// Says that there's at least one of these products, and that the person would lose them all.
pub spec fn Ledger.would_lose_all(self, id: PersonId, at: Int, products: [ProductId]) -> Bool {
  not products.is_empty() and every product in products { @would_lose(id, at, product) }
}

// Says that the person holds a license from one contract, and that another has one for them and
// covers all that they would lose by giving it up.
pub spec fn Ledger.can_replace(self, id: PersonId, from: Size, to: Size) -> Bool {
  from < @pools.size
    and to < @pools.size
    and from != to
    and @pools[from].covers(id)
    and @pools[to].can_assign(id)
    and every product: ProductId {
      if @would_lose(id, from, product) { @pools[to].terms.products.has(product) }
    }
}

// Says that someone is short of one of the products.
pub spec fn Ledger.is_lacked(self, products: [ProductId]) -> Bool {
  any id: PersonId, product: ProductId { products.has(product) and @is_short(id, product) }
}

pub spec fn Ledger.has_same_use(self, other: Ledger) -> Bool {
  every id: PersonId, product: ProductId { @is_using(id, product) == other.is_using(id, product) }
}

// Says that the person has the same products and licenses in both.
pub spec fn Ledger.is_same_for(self, other: Ledger, id: PersonId) -> Bool {
  @pools.size == other.pools.size
    and (every at, pool in @pools { pool.covers(id) == other.pools[at].covers(id) })
    and every product: ProductId { @is_using(id, product) == other.is_using(id, product) }
}

// Returns the people who lose a license because its contract has ended.
pub fn Ledger.advance(edit self, day: Day) -> ignorable List<PersonId> {
  proved require day >= @today
  claim @today == day and @has_same_use(old self)
  claim every id: PersonId { result.has(id) or @is_same_for(old self, id) }
  claim every id: PersonId, product: ProductId {
    result.has(id) or @is_short(id, product) == (old self).is_short(id, product)
  }

  claim every id: PersonId, product: ProductId {
    @is_licensed(id, product, day) == (old self).is_licensed(id, product, day)
  }

  lapsed =
    @pools.flat_map(pool => if @today <= pool.terms.last < day { pool.holders() } else { [] })
  for at in 0..@pools.size { @pools[at].advance(day) }
  @today = day
  prove every at, pool in @pools {
    every id: PersonId {
      lapsed.has(id) or pool.covers(id) == (old @pools)[at].covers(id)
    }
  }

  lapsed
}

// The contracts whose pools pass a test.
pub fn Ledger.positions(self, passes: fn(Pool) -> Bool) -> List<Size> {
  claim every at in result { at < @pools.size }
  claim every at, pool in @pools { result.has(at) == passes(pool) }

  var found = List<Size>()
  for at, pool in @pools {
    if passes(pool) { found.push(at) }
  }

  found
}

// The people who use any product today.
pub fn Ledger.users(self) -> List<PersonId> {
  claim result.all_distinct(id => id)
  claim every id: PersonId {
    result.has(id) == any product: ProductId { @is_using(id, product) }
  }

  prove every id, person in @people { person.needs.is_empty() or @is_using(id, person.needs[0]) }
  @people.filter_map((id, person) => if person.needs.is_empty() { none } else { id })
}

// The products that the person uses today.
pub fn Ledger.needs(self, id: PersonId) -> List<ProductId> {
  if @people.get(id) is some(person) { copy person.needs } else { [] }
}

// The contracts whose licenses cover the person today.
pub fn Ledger.held(self, id: PersonId) -> List<Size> {
  claim every at in result { at < @pools.size }
  claim every at, pool in @pools { result.has(at) == pool.covers(id) }
  claim every at in result { is_essential(at, result, @needs(id), @contracts) }
  claim every product: ProductId {
    is_covered(product, result, @contracts) == @is_licensed(id, product, @today)
  }

  person = @people.get(id) else return []
  var held = copy person.held
  held.retain(at => @contracts[at].is_in_force(@today))
  held
}

// The products that the person uses today without a license.
pub fn Ledger.uncovered(self, id: PersonId) -> List<ProductId> {
  claim every product: ProductId { result.has(product) == @is_short(id, product) }
  claim result.all_distinct(product => product)

  held = @held(id)
  @needs(id).filter(product => not held.any(at => @contracts[at].products.has(product)))
}

// The products that the person would lose by giving up their license from this contract. There are
// none only if they have no such license.
pub fn Ledger.losses(self, id: PersonId, at: Size) -> List<ProductId> {
  proved require at < @pools.size
  claim if @pools[at].covers(id) { @would_lose_all(id, at, result) } else { result.is_empty() }

  if not @pools[at].covers(id) { return [] }
  person = @people[id]

  // This is why the list is never empty.
  proof @needs_each_license(id, at)
  @contracts[at].products.filter(
    product => person.needs.has(product) and not @has_other_cover(at, person.held, product)
  )
}

pub fn Ledger.check_can_replace(self, id: PersonId, from: Size, to: Size) -> Bool {
  proved require from < @pools.size, @pools[from].covers(id)
  claim result == @can_replace(id, from, to)

  person = @people[id]
  to != from and @pools[to].can_assign(id) and person.needs.all(product => {
    @contracts[to].products.has(product)
      or not @contracts[from].products.has(product)
      or @has_other_cover(from, person.held, product)
  })
}

fn Ledger.has_other_cover(self, at: Size, held: [Size], product: ProductId) -> Bool {
  held.any(other => other != at and @contracts[other].covers(product, @today))
}

// Says what the person uses from today, and releases the licenses that they no longer need.
pub fn Ledger.set_needs(edit self, id: PersonId, take needs: List<ProductId>) {
  proved require needs.all_distinct(product => product)
  claim @needs(id) == old needs
  claim @today == old @today
  claim every other: PersonId { other == id or @is_same_for(old self, other) }
  claim every other: PersonId, product: ProductId {
    other == id
      or @is_licensed(other, product, @today) == (old self).is_licensed(other, product, @today)
  }

  claim every product: ProductId {
    if (old self).is_licensed(id, product, @today) { not @is_short(id, product) }
  }

  claim every other: PersonId, product: ProductId {
    @is_using(other, product)
      == if other == id { (old needs).has(product) } else { (old self).is_using(other, product) }
  }

  held = @held(id)
  kept = coverage.without_spares(held, needs, @contracts)
  release_all_but(edit @pools, id, held, kept)
  @people[id] = Person { needs, held: kept }

  spec person = @people[id]
  prove every at, pool in @pools { pool.covers(id) == person.held.has(at) }
  prove every product in person.needs {
    @is_licensed(id, product, @today) == is_covered(product, person.held, @contracts)
  }
}

// Gives the person one of a contract's licenses, which in a move is in place of their license from
// another, and releases any that's then spare. Returns the contracts of all that it released.
pub fn Ledger.grant(
  edit self,
  id: PersonId,
  at: Size,
  in_place_of: Size? = none,
) -> ignorable List<Size> {
  proved require if in_place_of is some(from) {
    @can_replace(id, from, at)
  } else {
    at < @pools.size and @pools[at].can_assign(id) and not @pools[at].covers(id)
  }

  claim @today == old @today and @has_same_use(old self)
  claim every other: PersonId { other == id or @is_same_for(old self, other) }
  claim every other: PersonId, product: ProductId {
    other == id or @is_short(other, product) == (old self).is_short(other, product)
  }

  // They gain the contract's products, and lose none that they use, even by a move.
  claim every product: ProductId {
    @is_short(id, product)
      == ((old self).is_short(id, product) and not @contracts[at].products.has(product))
  }

  // No other contract has a license for anyone that it hadn't before.
  claim every freed in result { freed < @contracts.size }
  claim every other, pool in @pools {
    result.has(other) or pool.offers_no_more((old @pools)[other])
  }

  needs = @needs(id)
  held = @held(id)
  kept = if in_place_of is some(from) {
    coverage.with_license(at, held.filter(other => other != from), needs, @contracts)
  } else {
    coverage.with_license(at, held, needs, @contracts)
  }

  prove every product in needs {
    is_covered(product, kept, @contracts)
      == (is_covered(product, held, @contracts) or @contracts[at].products.has(product))
  } by {
    if in_place_of is some(from) and is_covered(product, held, @contracts) {
      stays_covered(self, id, from, at, held, product)
    }
  }

  freed = exchange(edit @pools, id, at, held, kept)
  @people[id] = Person { needs, held: kept }
  proof gains_products(self, old self, id, held, at)
  freed
}

// Gives the person a license from the pool at `at`, and leaves them with just those in `kept`.
fn exchange(
  edit pools: List<Pool>,
  id: PersonId,
  at: Size,
  held: [Size],
  kept: [Size],
) -> List<Size> {
  proved require at < pools.size, pools[at].can_assign(id), not pools[at].covers(id)
  proved require every other in held { other < pools.size }
  proved require every other, pool in pools { pool.covers(id) == held.has(other) }
  proved require every other in kept { other == at or held.has(other) }
  claim pools.size == old pools.size
  claim every other, pool in pools {
    pool.keeps_past((old pools)[other], pool.today) and pool.today == (old pools)[other].today
  }

  claim every other, pool in pools {
    every person: PersonId {
      pool.covers(person)
        == if person == id { kept.has(other) } else { (old pools)[other].covers(person) }
    }
  }

  claim every freed in result { freed < pools.size }
  claim every other, pool in pools { result.has(other) or pool.offers_no_more((old pools)[other]) }

  pools[at].assign(id)
  release_all_but(edit pools, id, held + [at], kept)
}

// Returns the contracts whose licenses it released.
fn release_all_but(
  edit pools: List<Pool>,
  id: PersonId,
  held: [Size],
  kept: [Size],
) -> ignorable List<Size> {
  proved require every at in held { at < pools.size }
  claim is_released(pools, old pools, id, held, kept)
  claim every at, pool in pools { pool.keeps_past((old pools)[at], pool.today) }
  claim every at in result { at < pools.size }
  claim every at, pool in pools { result.has(at) or pool.offers_no_more((old pools)[at]) }

  var freed = List<Size>()
  for at in held {
    if not kept.has(at) and pools[at].covers(id) {
      pools[at].release(id)
      freed.push(at)
    }
  }

  freed
}

// Says that the person has given up what's in `held` and not in `kept`, and nobody else anything.
spec fn is_released(
  after: [Pool],
  before: [Pool],
  id: PersonId,
  held: [Size],
  kept: [Size],
) -> Bool {
  after.size == before.size and every at, pool in after {
    pool.terms == before[at].terms and pool.today == before[at].today and every other: PersonId {
      pool.covers(other)
        == (before[at].covers(other) and not (other == id and held.has(at) and not kept.has(at)))
    }
  }
}

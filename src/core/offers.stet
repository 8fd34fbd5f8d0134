// Which contracts are worth asking for a license today. Most have ended or are used up, and a
// replay would take minutes if everyone who's short asked each of them on every day.
import ./lines { Lines }
import ./pool { Pool }
import ./terms { PersonId, ProductId, Terms }

// Contracts for just the same products, of which there may be thousands. Each is named by its
// position. It's in `open` if it may have a license for anyone, and otherwise listed by the people
// whose licenses are resting. It may since have run out.
data Kind {
  products: List<ProductId>,
  open: Set<Size> = Set(),
  by_person: Map<PersonId, List<Size>> = Map(),
}

spec fn Kind.lists(self, at: Size, person: PersonId) -> Bool {
  @open.has(at) or (@by_person.get(person) is some(listed) and listed.has(at))
}

spec fn Kind.offers(self, at: Size, pool: Pool, person: PersonId) -> Bool {
  (@open.has(at) and pool.has_idle()) or (@lists(at, person) and pool.is_resting_for(person))
}

spec fn Kind.is_of(self, at: Size, contracts: [Terms]) -> Bool {
  at < contracts.size and contracts[at].products == @products
}

fn Kind.add_for(edit self, at: Size, people: [PersonId]) {
  claim @products == old @products and identical(@open, old @open)
  claim every other: Size, person: PersonId {
    (@by_person.get(person) is some(listed) and listed.has(other))
      == (((old @by_person).get(person) is some(listed) and listed.has(other))
        or (other == at and people.has(person)))
  }

  for person in people { @by_person.get_or_insert(person, []).push(at) }
}

fn Kind.has_idle(self, pools: [Pool]) -> Bool { @open.any(at => pools[at].has_idle()) }

fn Kind.is_resting_for(self, person: PersonId, pools: [Pool]) -> Bool {
  @open.any(at => pools[at].is_resting_for(person))
    or (@by_person.get(person) is some(listed)
      and listed.any(at => pools[at].is_resting_for(person)))
}

// Adds the contracts that may have the person's own resting license, and the most preferred that
// has an idle one.
fn Kind.add_choices(self, edit found: List<Size>, person: PersonId, pools: [Pool]) {
  claim every at in old found { found.has(at) }
  claim every at in found { (old found).has(at) or @lists(at, person) }
  claim every at, pool in pools {
    if @lists(at, person) and pool.can_assign(person) {
      found.has(at)
        or any other in found { other < at and @open.has(other) and pools[other].has_idle() }
    }
  }

  if @by_person.get(person) is some(listed) { found.extend(listed) }
  var first_idle: Size? = none
  for at in @open {
    invariant if first_idle is some(best) {
      @open.has(best) and best < pools.size and pools[best].has_idle()
    }

    invariant every each in @open {
      _rest.has(each)
        or (each < pools.size
          and (found.has(each) or not pools[each].is_resting_for(person))
          and (not pools[each].has_idle() or (first_idle is some(best) and best <= each)))
    }

    if pools[at].is_resting_for(person) { found.push(at) }
    if pools[at].has_idle() { first_idle = min(first_idle else at, at) }
  }

  if first_idle is some(at) { found.push(at) }
}

// The two maps have positions in `kinds`.
pub type Offers {
  pub readonly contracts: ProofOnly<List<Terms>>,
  kinds: List<Kind> = [],
  by_products: Map<List<ProductId>, Size> = Map(),
  by_product: Map<ProductId, List<Size>> = Map(),
}
  claim every products, kind in @by_products {
    kind < @kinds.size and @kinds[kind].products == products
  }
  claim every _, listed in @by_product {
    every kind in listed { kind < @kinds.size }
  }
  claim every at, kind in @kinds {
    every product in kind.products { @by_product.get(product) is some(listed) and listed.has(at) }
  }

  claim every kind in @kinds {
    every at in kind.open { kind.is_of(at, @contracts) }
  }
  claim every kind in @kinds {
    every _, listed in kind.by_person {
      every at in listed { kind.is_of(at, @contracts) }
    }
  }

  claim every method { @contracts == old @contracts }

spec fn Offers.lists(self, at: Size, person: PersonId) -> Bool {
  any kind in @kinds { kind.lists(at, person) }
}

spec fn Offers.lists_for_all(self, at: Size) -> Bool {
  any kind in @kinds { kind.open.has(at) }
}

// Says that every contract that has a license for someone is listed, and for everyone if that
// license is idle.
pub spec fn Offers.miss_none(self, pools: [Pool]) -> Bool {
  pools.size == @contracts.size
    and every at, pool in pools { pool.terms == @contracts[at] and @show(at, pool) }
}

spec fn Offers.show(self, at: Size, pool: Pool) -> Bool {
  (not pool.has_idle() or @lists_for_all(at)) and every person: PersonId {
    if pool.can_assign(person) { @lists(at, person) }
  }
}

spec fn Offers.keep_all(self, before: Offers) -> Bool {
  (every at: Size {
    if before.lists_for_all(at) { @lists_for_all(at) }
  })
    and every at: Size, person: PersonId {
      if before.lists(at, person) { @lists(at, person) }
    }
}

pub fn Offers.new(pools: [Pool]) -> Offers {
  claim result.miss_none(pools)

  var offers = Offers { contracts: proof_only(pools.map(pool => pool.terms)) }
  for at, pool in pools {
    invariant every done in 0..at { offers.show(done, pools[done]) }

    if not pool.terms.is_in_force(pool.today) { continue }
    if pool.has_idle() {
      offers.add(at, pool.terms.products)
    } else {
      offers.add_for(at, pool.terms.products, pool.resting())
    }
  }

  offers
}

// Lists a contract for anyone who lacks one of its products.
fn Offers.add(edit self, at: Size, products: [ProductId]) {
  proved require at < @contracts.size and @contracts[at].products == products
  claim @keep_all(old self) and @lists_for_all(at) and every person: PersonId { @lists(at, person) }

  kind = @kind_of(products)
  @kinds[kind].open.add(at)
}

// Lists these contracts for anyone, since each has had a license released.
pub fn Offers.add_all(edit self, freed: [Size], contracts: [Terms]) {
  proved require contracts == @contracts and every at in freed { at < contracts.size }
  claim @keep_all(old self)
  claim every at in freed {
    @lists_for_all(at) and every person: PersonId { @lists(at, person) }
  }

  for at in freed { @add(at, contracts[at].products) }
}

// Lists a contract for just these people.
fn Offers.add_for(edit self, at: Size, products: [ProductId], people: [PersonId]) {
  proved require at < @contracts.size and @contracts[at].products == products
  claim @keep_all(old self) and every person in people { @lists(at, person) }

  if people.is_empty() { return }
  kind = @kind_of(products)
  @kinds[kind].add_for(at, people)
}

// Adds the kind if it's new.
fn Offers.kind_of(edit self, products: [ProductId]) -> Size {
  claim result < @kinds.size and @kinds[result].products == products and @keep_all(old self)

  if @by_products.get(products) is some(known) { return known }

  kind = @kinds.size
  @kinds.push(Kind { products: copy products })
  @by_products[products] = kind
  list_under(edit @by_product, products, kind)
  kind
}

fn list_under(edit by_product: Map<ProductId, List<Size>>, products: [ProductId], kind: Size) {
  claim every product: ProductId, each: Size {
    (by_product.get(product) is some(listed) and listed.has(each))
      == (((old by_product).get(product) is some(listed) and listed.has(each))
        or (each == kind and products.has(product)))
  }

  for product in products { by_product.get_or_insert(product, []).push(kind) }
}

fn Offers.kinds_with(self, product: ProductId) -> [Size] {
  claim every at in result { at < @kinds.size }
  claim every at, kind in @kinds { result.has(at) or not kind.products.has(product) }

  @by_product.get(product) else []
}

fn Offers.kinds_with_any(self, products: [ProductId]) -> List<Size> {
  claim every at in result { at < @kinds.size }
  claim every at, kind in @kinds {
    result.has(at) or every product in products { not kind.products.has(product) }
  }

  var found = List<Size>()
  for product in products { found.extend(@kinds_with(product)) }
  found.sort()
  found.dedup()
  found
}

// The contracts to ask for any of these products. One with an idle license is left out if a more
// preferred one of its kind has one too, unless the person's own license is resting there.
pub fn Offers.to_ask(self, person: PersonId, products: [ProductId], pools: [Pool]) -> List<Size> {
  proved require @miss_none(pools)
  claim every at in result { at < pools.size }
  claim every at, pool in pools {
    if pool.can_assign(person) and any product in products { pool.terms.products.has(product) } {
      any other in result { stands_for(other, at, pools) }
    }
  }

  kinds = @kinds_with_any(products)
  prove every at, pool in pools {
    if pool.can_assign(person) and any product in products { pool.terms.products.has(product) } {
      any each in kinds { @kinds[each].lists(at, person) }
    }
  }

  var found = List<Size>()
  for done, kind in kinds {
    invariant every at, pool in pools {
      if pool.can_assign(person) and any each in kinds[..done] { @kinds[each].lists(at, person) } {
        any other in found { stands_for(other, at, pools) }
      }
    }

    @kinds[kind].add_choices(edit found, person, pools)
  }

  found
}

// Says that one contract is the other, or is a more preferred one of its kind with an idle license.
pub spec fn stands_for(one: Size, other: Size, pools: [Pool]) -> Bool {
  one == other
    or (one < other < pools.size
      and pools[one].has_idle()
      and pools[one].terms.products == pools[other].terms.products)
}

// Those of the people who could have one license for all of these products, from a contract that
// nobody is in line for. It may list someone twice.
pub fn Offers.who_could_have(
  self,
  products: [ProductId],
  people: Set<PersonId>,
  pools: [Pool],
  waiting: Lines,
) -> List<PersonId> {
  proved require @miss_none(pools)
  claim every pool in pools {
    if serves(pool.terms.products, products, waiting) {
      every person in people {
        if pool.can_assign(person) { result.has(person) }
      }
    }
  }

  var found = List<PersonId>()
  candidates = @kinds_with(products[0])
  prove every to, pool in pools {
    every person: PersonId {
      if serves(pool.terms.products, products, waiting) and pool.can_assign(person) {
        any each in candidates { @kinds[each].offers(to, pool, person) }
      }
    }
  }

  for done, at in candidates {
    invariant every to, pool in pools {
      every person in people {
        if serves(pool.terms.products, products, waiting)
            and any each in candidates[..done] { @kinds[each].offers(to, pool, person) } {
          found.has(person)
        }
      }
    }

    kind = @kinds[at]
    if not products.all(each => kind.products.has(each)) or waiting.has_any(kind.products) {
      continue
    }

    if kind.has_idle(pools) { return people.keys() }
    found.extend(people.keys().filter(person => kind.is_resting_for(person, pools)))
  }

  found
}

// Says that a contract's products include all that are needed, and none that anyone is in line for.
pub spec fn serves(offered: [ProductId], needed: [ProductId], waiting: Lines) -> Bool {
  (every product in needed { offered.has(product) }) and not waiting.wait_for_any(offered)
}

// Whether any contract may have a license for the product, even if only for one person.
pub fn Offers.may_have(self, product: ProductId) -> Bool {
  claim result or every at: Size, person: PersonId {
    if @lists(at, person) {
      at < @contracts.size and not @contracts[at].products.has(product)
    }
  }

  @by_product.has(product)
}

pub fn Offers.has_idle(self, product: ProductId, pools: [Pool]) -> Bool {
  claim if @miss_none(pools) {
    result or every pool in pools { not (pool.has_idle() and pool.terms.products.has(product)) }
  }

  @kinds_with(product).any(kind => @kinds[kind].has_idle(pools))
}

// Which contracts may have a license to give today. That's asked for people who are short, and for
// a suite's holders, to find where they could move. Most contracts have ended or are used up, and a
// replay would take minutes if each of those people asked each of them on every day.
//
// A contract is named by its position in the ledger, which is called `at`. A kind's position among
// the kinds is always `kind_at`.
import ./lines { Lines }
import ./pool { Pool }
import ./terms { PersonId, ProductId, Terms }

// ## One kind of contract

// Contracts for just the same products, of which there may be thousands. One that may have an idle
// license is listed for everyone, and any other just for the people whose licenses are resting
// there. A listed contract may since have run out.
data Kind {
  products: List<ProductId>,
  for_everyone: Set<Size> = Set(),
  by_person: Map<PersonId, List<Size>> = Map(),
}

spec fn Kind.is_listed_for(self, at: Size, person: PersonId) -> Bool {
  @for_everyone.has(at) or (@by_person.get(person) is some(listed) and listed.has(at))
}

spec fn Kind.has_license_for(self, at: Size, pool: Pool, person: PersonId) -> Bool {
  (@for_everyone.has(at) and pool.has_idle())
    or (@is_listed_for(at, person) and pool.is_resting_for(person))
}

spec fn Kind.is_of(self, at: Size, contracts: [Terms]) -> Bool {
  at < contracts.size and contracts[at].products == @products
}

fn Kind.add_for_people(edit self, at: Size, people: [PersonId]) {
  claim @products == old @products and identical(@for_everyone, old @for_everyone)
  claim every other: Size, person: PersonId {
    (@by_person.get(person) is some(listed) and listed.has(other))
      == (((old @by_person).get(person) is some(listed) and listed.has(other))
        or (other == at and people.has(person)))
  }

  for person in people { @by_person.get_or_insert(person, []).push(at) }
}

fn Kind.has_idle(self, pools: [Pool]) -> Bool { @for_everyone.any(at => pools[at].has_idle()) }

fn Kind.is_resting_for(self, person: PersonId, pools: [Pool]) -> Bool {
  @for_everyone.any(at => pools[at].is_resting_for(person))
    or (@by_person.get(person) is some(listed)
      and listed.any(at => pools[at].is_resting_for(person)))
}

// Adds to `found` the contracts that may have the person's own resting license, and the most
// preferred that has an idle one.
fn Kind.collect_choices(self, edit found: List<Size>, person: PersonId, pools: [Pool]) {
  claim every at in old found { found.has(at) }
  claim every at in found { (old found).has(at) or @is_listed_for(at, person) }
  claim every at, pool in pools {
    if @is_listed_for(at, person) and pool.can_assign(person) {
      found.has(at) or any other in found {
        other < at and @for_everyone.has(other) and pools[other].has_idle()
      }
    }
  }

  if @by_person.get(person) is some(listed) { found.extend(listed) }
  var first_idle: Size? = none
  for at in @for_everyone {
    invariant if first_idle is some(best) {
      @for_everyone.has(best) and best < pools.size and pools[best].has_idle()
    }

    invariant every each in @for_everyone {
      _rest.has(each)
        or (each < pools.size
          and (found.has(each) or not pools[each].is_resting_for(person))
          and (not pools[each].has_idle() or (first_idle is some(best) and best <= each)))
    }

    if pools[at].is_resting_for(person) { found.push(at) }
    if pools[at].has_idle() { first_idle = min(first_idle else at, at) }
  }

  if first_idle is some(at) { found.push(at) }
}

// ## The day's offers

// A position in `Offers.kinds`.
type KindAt = Size

// `exact_kind` finds the kind that has just a list's products, and `kinds_including` all of those
// that have one product among theirs.
pub type Offers {
  pub readonly contracts: ProofOnly<List<Terms>>,
  kinds: List<Kind> = [],
  exact_kind: Map<List<ProductId>, KindAt> = Map(),
  kinds_including: Map<ProductId, List<KindAt>> = Map(),
}
  claim every products, kind_at in @exact_kind {
    kind_at < @kinds.size and @kinds[kind_at].products == products
  }
  claim every _, listed in @kinds_including {
    every kind_at in listed { kind_at < @kinds.size }
  }
  claim every kind_at, kind in @kinds {
    every product in kind.products {
      @kinds_including.get(product) is some(listed) and listed.has(kind_at)
    }
  }

  claim every kind in @kinds {
    every at in kind.for_everyone { kind.is_of(at, @contracts) }
  }
  claim every kind in @kinds {
    every _, listed in kind.by_person {
      every at in listed { kind.is_of(at, @contracts) }
    }
  }

  claim every method { @contracts == old @contracts }

spec fn Offers.is_listed_for(self, at: Size, person: PersonId) -> Bool {
  any kind in @kinds { kind.is_listed_for(at, person) }
}

spec fn Offers.is_listed_for_everyone(self, at: Size) -> Bool {
  any kind in @kinds { kind.for_everyone.has(at) }
}

// Says that every contract that has a license for someone is listed, and for everyone if that
// license is idle.
pub spec fn Offers.miss_none(self, pools: [Pool]) -> Bool {
  pools.size == @contracts.size
    and every at, pool in pools { pool.terms == @contracts[at] and @show(at, pool) }
}

spec fn Offers.show(self, at: Size, pool: Pool) -> Bool {
  (not pool.has_idle() or @is_listed_for_everyone(at)) and every person: PersonId {
    if pool.can_assign(person) { @is_listed_for(at, person) }
  }
}

spec fn Offers.keep_listings(self, before: Offers) -> Bool {
  (every at: Size {
    if before.is_listed_for_everyone(at) { @is_listed_for_everyone(at) }
  })
    and every at: Size, person: PersonId {
      if before.is_listed_for(at, person) { @is_listed_for(at, person) }
    }
}

// ## Listing contracts

pub fn Offers.new(pools: [Pool]) -> Offers {
  claim result.miss_none(pools)

  var offers = Offers { contracts: proof_only(pools.map(pool => pool.terms)) }
  for at, pool in pools {
    invariant every done in 0..at { offers.show(done, pools[done]) }

    if not pool.terms.is_in_force(pool.today) { continue }
    if pool.has_idle() {
      offers.add_for_everyone(at, pool.terms.products)
    } else {
      offers.add_for_people(at, pool.terms.products, pool.resting())
    }
  }

  offers
}

fn Offers.add_for_everyone(edit self, at: Size, products: [ProductId]) {
  proved require at < @contracts.size and @contracts[at].products == products
  claim @keep_listings(old self)
    and @is_listed_for_everyone(at)
    and every person: PersonId { @is_listed_for(at, person) }

  kind_at = @find_or_add_kind(products)
  @kinds[kind_at].for_everyone.add(at)
}

// Lists these contracts for everyone, since each has had a license released.
pub fn Offers.add_freed(edit self, freed: [Size], contracts: [Terms]) {
  proved require contracts == @contracts and every at in freed { at < contracts.size }
  claim @keep_listings(old self)
  claim every at in freed {
    @is_listed_for_everyone(at) and every person: PersonId { @is_listed_for(at, person) }
  }

  for at in freed { @add_for_everyone(at, contracts[at].products) }
}

fn Offers.add_for_people(edit self, at: Size, products: [ProductId], people: [PersonId]) {
  proved require at < @contracts.size and @contracts[at].products == products
  claim @keep_listings(old self) and every person in people { @is_listed_for(at, person) }

  if people.is_empty() { return }
  kind_at = @find_or_add_kind(products)
  @kinds[kind_at].add_for_people(at, people)
}

fn Offers.find_or_add_kind(edit self, products: [ProductId]) -> KindAt {
  claim result < @kinds.size and @kinds[result].products == products and @keep_listings(old self)

  if @exact_kind.get(products) is some(known) { return known }

  kind_at = @kinds.size
  @kinds.push(Kind { products: copy products })
  @exact_kind[products] = kind_at
  index_kind(edit @kinds_including, products, kind_at)
  kind_at
}

fn index_kind(
  edit kinds_including: Map<ProductId, List<KindAt>>,
  products: [ProductId],
  kind_at: KindAt,
) {
  claim every product: ProductId, each: KindAt {
    (kinds_including.get(product) is some(listed) and listed.has(each))
      == (((old kinds_including).get(product) is some(listed) and listed.has(each))
        or (each == kind_at and products.has(product)))
  }

  for product in products { kinds_including.get_or_insert(product, []).push(kind_at) }
}

// ## Looking up a product

fn Offers.kinds_with(self, product: ProductId) -> [KindAt] {
  claim every kind_at in result { kind_at < @kinds.size }
  claim every kind_at, kind in @kinds { result.has(kind_at) or not kind.products.has(product) }

  @kinds_including.get(product) else []
}

fn Offers.kinds_with_any(self, products: [ProductId]) -> List<KindAt> {
  claim every kind_at in result { kind_at < @kinds.size }
  claim every kind_at, kind in @kinds {
    result.has(kind_at) or every product in products { not kind.products.has(product) }
  }

  var found = List<KindAt>()
  for product in products { found.extend(@kinds_with(product)) }
  found.sort()
  found.dedup()
  found
}

// Whether any contract may have a license for the product, even if only for one person.
pub fn Offers.may_have(self, product: ProductId) -> Bool {
  claim result or every at: Size, person: PersonId {
    if @is_listed_for(at, person) {
      at < @contracts.size and not @contracts[at].products.has(product)
    }
  }

  @kinds_including.has(product)
}

pub fn Offers.has_idle(self, product: ProductId, pools: [Pool]) -> Bool {
  claim if @miss_none(pools) {
    result or every pool in pools { not (pool.has_idle() and pool.terms.products.has(product)) }
  }

  @kinds_with(product).any(kind_at => @kinds[kind_at].has_idle(pools))
}

// ## Finding a license for one person

// The contracts to ask for any of these products. One with an idle license is left out if a more
// preferred one of its kind has one too, unless the person's own license is resting there.
pub fn Offers.to_ask(self, person: PersonId, products: [ProductId], pools: [Pool]) -> List<Size> {
  proved require @miss_none(pools)
  claim every at in result { at < pools.size }
  claim every at, pool in pools {
    if pool.can_assign(person) and any product in products { pool.terms.products.has(product) } {
      any other in result { stands_for(other, at, pools) }
    }
  }

  candidates = @kinds_with_any(products)
  prove every at, pool in pools {
    if pool.can_assign(person) and any product in products { pool.terms.products.has(product) } {
      any each in candidates { @kinds[each].is_listed_for(at, person) }
    }
  }

  var found = List<Size>()
  for done, kind_at in candidates {
    invariant every at, pool in pools {
      if pool.can_assign(person)
          and any each in candidates[..done] { @kinds[each].is_listed_for(at, person) } {
        any other in found { stands_for(other, at, pools) }
      }
    }

    @kinds[kind_at].collect_choices(edit found, person, pools)
  }

  found
}

// Says that one contract is the other, or is a more preferred one of its kind with an idle license.
pub spec fn stands_for(one: Size, other: Size, pools: [Pool]) -> Bool {
  one == other
    or (one < other < pools.size
      and pools[one].has_idle()
      and pools[one].terms.products == pools[other].terms.products)
}

// ## Finding holders who could move

// Those of the people who could have one license for all of these products, from a contract that
// nobody is in line for. It may list someone twice.
pub fn Offers.who_could_have(
  self,
  products: [ProductId],
  people: Set<PersonId>,
  pools: [Pool],
  waiting: Lines,
) -> List<PersonId> {
  proved require @miss_none(pools)
  claim every pool in pools {
    if is_destination(pool.terms.products, products, waiting) {
      every person in people {
        if pool.can_assign(person) { result.has(person) }
      }
    }
  }

  var found = List<PersonId>()
  candidates = @kinds_with(products[0])
  prove every at, pool in pools {
    every person: PersonId {
      if is_destination(pool.terms.products, products, waiting) and pool.can_assign(person) {
        any each in candidates { @kinds[each].has_license_for(at, pool, person) }
      }
    }
  }

  for done, kind_at in candidates {
    invariant every at, pool in pools {
      every person in people {
        if is_destination(pool.terms.products, products, waiting)
            and any each in candidates[..done] { @kinds[each].has_license_for(at, pool, person) } {
          found.has(person)
        }
      }
    }

    kind = @kinds[kind_at]
    if not products.all(each => kind.products.has(each)) or waiting.has_any(kind.products) {
      continue
    }

    if kind.has_idle(pools) { return people.keys() }
    found.extend(people.keys().filter(person => kind.is_resting_for(person, pools)))
  }

  found
}

// Says that a contract's products include all that are needed, and none that anyone is in line for.
pub spec fn is_destination(offered: [ProductId], needed: [ProductId], waiting: Lines) -> Bool {
  (every product in needed { offered.has(product) }) and not waiting.wait_for_any(offered)
}

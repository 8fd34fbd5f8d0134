// Which contracts are worth asking for a license today. Most have ended or are used up, and a
// replay would take minutes if everyone who's short asked each of them on every day.
import ./lines { Lines }
import ./pool { Pool }
import ./terms { PersonId, ProductId }

// Contracts for just the same products, of which there may be thousands. Each is named by its
// position. It's in `open` if it may have a license for anyone, and otherwise listed by the people
// whose licenses are resting. It may since have run out.
data Kind {
  products: List<ProductId>,
  open: Set<Size> = Set(),
  by_person: Map<PersonId, List<Size>> = Map(),
}

spec fn Kind.lists(self, at: Size, person: PersonId) -> Bool {
  @open.has(at) or (@by_person.get(person) is some(listed) and listed.has(at))
}

spec fn Kind.is_of(self, pool: Pool) -> Bool {
  every product: ProductId { @products.has(product) == pool.terms.products.has(product) }
}

fn Kind.has_idle(self, pools: [Pool]) -> Bool { @open.any(at => pools[at].has_idle()) }

fn Kind.is_resting_for(self, person: PersonId, pools: [Pool]) -> Bool {
  @open.any(at => pools[at].is_resting_for(person))
    or (@by_person.get(person) is some(listed)
      and listed.any(at => pools[at].is_resting_for(person)))
}

// Adds the contracts that may have the person's own resting license, and the most preferred that
// has an idle one.
fn Kind.add_choices(self, edit found: List<Size>, person: PersonId, pools: [Pool]) {
  if @by_person.get(person) is some(listed) { found.extend(listed) }
  var first_idle: Size? = none
  for at in @open {
    if pools[at].is_resting_for(person) { found.push(at) }
    if pools[at].has_idle() { first_idle = min(first_idle else at, at) }
  }

  if first_idle is some(at) { found.push(at) }
}

// The two maps have positions in `kinds`.
pub type Offers {
  kinds: List<Kind> = [],
  by_products: Map<List<ProductId>, Size> = Map(),
  by_product: Map<ProductId, List<Size>> = Map(),
}

// Says that every contract that has a license for someone is listed, and as open if that license is
// idle.
pub spec fn Offers.miss_none(self, pools: [Pool]) -> Bool {
  every at, pool in pools {
    (every person: PersonId {
      if pool.can_assign(person) {
        any kind in @kinds { kind.is_of(pool) and kind.lists(at, person) }
      }
    }) and (not pool.has_idle() or any kind in @kinds { kind.is_of(pool) and kind.open.has(at) })
  }
}

pub fn Offers.new(pools: [Pool]) -> Offers {
  claim result.miss_none(pools)

  var offers = Offers {}
  for at, pool in pools {
    invariant offers.miss_none(pools[..at])

    if not pool.terms.is_in_force(pool.today) { continue }
    if pool.has_idle() {
      offers.add(at, pool.terms.products)
    } else {
      offers.add_for(at, pool.terms.products, pool.resting())
    }
  }

  offers
}

// Lists a contract for anyone who lacks one of its products.
pub fn Offers.add(edit self, at: Size, products: [ProductId]) {
  kind = @kind_of(products)
  @kinds[kind].open.add(at)
}

// Lists a contract for just these people.
fn Offers.add_for(edit self, at: Size, products: [ProductId], people: [PersonId]) {
  if people.is_empty() { return }
  kind = @kind_of(products)
  for person in people { @kinds[kind].by_person.get_or_insert(person, []).push(at) }
}

// Adds the kind if it's new.
fn Offers.kind_of(edit self, products: [ProductId]) -> Size {
  if @by_products.get(products) is some(known) { return known }

  kind = @kinds.size
  @kinds.push(Kind { products: copy products })
  @by_products[products] = kind
  for product in products { @by_product.get_or_insert(product, []).push(kind) }
  kind
}

fn Offers.kinds_with(self, product: ProductId) -> [Size] { @by_product.get(product) else [] }

// The contracts to ask for any of these products. One with an idle license is left out if a more
// preferred one of its kind has one too, unless the person's own license is resting there.
pub fn Offers.to_ask(self, person: PersonId, products: [ProductId], pools: [Pool]) -> List<Size> {
  var kinds = List<Size>(), found = List<Size>()
  for product in products { kinds.extend(@kinds_with(product)) }
  kinds.sort()
  kinds.dedup()
  for kind in kinds { @kinds[kind].add_choices(edit found, person, pools) }
  found
}

// Those of the people who could have one license for all of these products, from a contract that
// nobody is in line for. It may list someone twice.
pub fn Offers.who_could_have(
  self,
  products: [ProductId],
  people: Set<PersonId>,
  pools: [Pool],
  waiting: Lines,
) -> List<PersonId> {
  var found = List<PersonId>()
  for at in @kinds_with(products[0]) {
    kind = @kinds[at]
    if not products.all(each => kind.products.has(each)) or waiting.has_any(kind.products) {
      continue
    }

    if kind.has_idle(pools) { return people.keys() }
    found.extend(people.keys().filter(person => kind.is_resting_for(person, pools)))
  }

  found
}

// Whether any contract may have a license for the product, even if only for one person.
pub fn Offers.may_have(self, product: ProductId) -> Bool { @by_product.has(product) }

pub fn Offers.has_idle(self, product: ProductId, pools: [Pool]) -> Bool {
  claim if @miss_none(pools) {
    result or every pool in pools { not (pool.has_idle() and pool.terms.products.has(product)) }
  }

  @kinds_with(product).any(kind => @kinds[kind].has_idle(pools))
}

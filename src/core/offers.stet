// Which contracts are worth asking for a license today. Most have ended or are used up, and a
// replay would take minutes if everyone who's short asked each of them on every day.
import ./pool { Pool }
import ./terms { PersonId, ProductId }

// A contract is named by its position. It's listed by its products if it may have a license for
// anyone, and otherwise by the people whose licenses are resting. It may since have run out.
pub type Offers {
  by_product: Map<ProductId, List<Size>> = Map(),
  by_person: Map<PersonId, List<Size>> = Map(),
}

spec fn Offers.lists(self, at: Size, person: PersonId, product: ProductId) -> Bool {
  @lists_for_all(at, product) or (@by_person.get(person) is some(listed) and listed.has(at))
}

spec fn Offers.lists_for_all(self, at: Size, product: ProductId) -> Bool {
  @by_product.get(product) is some(listed) and listed.has(at)
}

// Says that every contract that has a license for someone is listed, and by its products if that
// license is idle.
pub spec fn Offers.miss_none(self, pools: [Pool]) -> Bool {
  every at, pool in pools {
    (every person: PersonId, product: ProductId {
      if pool.can_assign(person) and pool.terms.products.has(product) {
        @lists(at, person, product)
      }
    })
      and every product: ProductId {
        if pool.has_idle() and pool.terms.products.has(product) { @lists_for_all(at, product) }
      }
  }
}

pub fn Offers.new(pools: [Pool]) -> Offers {
  claim result.miss_none(pools)

  var offers = Offers {}
  for at, pool in pools {
    invariant offers.miss_none(pools[..at])

    if not pool.terms.is_in_force(pool.today) { continue }
    if pool.has_idle() {
      offers.add(at, pool.terms.products)
    } else {
      offers.add_for(at, pool.resting())
    }
  }

  offers
}

// Lists a contract for anyone who lacks one of these products.
pub fn Offers.add(edit self, at: Size, products: [ProductId]) {
  claim every other: Size, person: PersonId, product: ProductId {
    @lists(other, person, product)
      == ((old self).lists(other, person, product) or (other == at and products.has(product)))
  }

  claim every other: Size, product: ProductId {
    @lists_for_all(other, product)
      == ((old self).lists_for_all(other, product) or (other == at and products.has(product)))
  }

  for product in products { @by_product.get_or_insert(product, []).push_unique(at) }
}

// Lists a contract for just these people.
fn Offers.add_for(edit self, at: Size, people: [PersonId]) {
  claim identical(@by_product, old @by_product)
  claim every other: Size, person: PersonId, product: ProductId {
    @lists(other, person, product)
      == ((old self).lists(other, person, product) or (other == at and people.has(person)))
  }

  for person in people { @by_person.get_or_insert(person, []).push(at) }
}

// The contracts to ask for any of these products, once each.
pub fn Offers.to_ask(self, person: PersonId, products: [ProductId]) -> List<Size> {
  claim every at: Size, product: ProductId {
    if products.has(product) and @lists(at, person, product) { result.has(at) }
  }

  var found = List<Size>()
  if @by_person.get(person) is some(listed) { found.extend(listed) }
  for product in products {
    if @by_product.get(product) is some(listed) { found.extend(listed) }
  }

  found.sort()
  found.dedup()
  found
}

// The contracts that may have an idle license for the product.
pub fn Offers.listed(self, product: ProductId) -> [Size] {
  claim every at: Size { result.has(at) == @lists_for_all(at, product) }

  @by_product.get(product) else []
}

pub fn Offers.has_idle(self, product: ProductId, pools: [Pool]) -> Bool {
  claim if @miss_none(pools) {
    result or every pool in pools { not (pool.has_idle() and pool.terms.products.has(product)) }
  }

  @listed(product).any(at => pools[at].has_idle())
}

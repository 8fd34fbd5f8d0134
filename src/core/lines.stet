// Who is waiting for each product, in the order of their turns. A round then only looks at people
// who can take a license, which matters since there's one after every move.
part proofs/lines

import sorted { SortedMap }
import ./terms { PersonId, ProductId }

// Places are compared by their fields in turn, and the least is the first. So those who lack the
// most products come first, and then the lowest id.
pub data Place { minus_lacked: Int, person: PersonId }
Place is Ordered

pub fn place_of(person: PersonId, missing: [ProductId]) -> Place {
  Place { minus_lacked: -missing.size, person }
}

// Only a product that someone lacks has a line.
pub type Lines { by_product: Map<ProductId, SortedMap<Place, ()>> = Map() }
  claim every _, line in @by_product { line.is_valid() and line.size > 0 }

pub spec fn Lines.has(self, product: ProductId, place: Place) -> Bool {
  @by_product.get(product) is some(line) and line.has(place)
}

// Says that each person is in line for just the products that they lack.
pub spec fn Lines.show(self, short: Map<PersonId, List<ProductId>>) -> Bool {
  every product: ProductId, place: Place {
    @has(product, place)
      == (short.get(place.person) is some(missing)
        and missing.has(product)
        and place.minus_lacked == -missing.size)
  }
}

pub fn Lines.new() -> Lines {
  claim every product: ProductId, place: Place { not result.has(product, place) }

  Lines {}
}

pub fn Lines.join(edit self, person: PersonId, missing: [ProductId]) {
  claim every product: ProductId, place: Place {
    @has(product, place)
      == ((old self).has(product, place)
        or (missing.has(product) and place == place_of(person, missing)))
  }

  for done, product in missing {
    invariant every _, line in @by_product { line.is_valid() and line.size > 0 }
    invariant every each: ProductId, place: Place {
      @has(each, place)
        == ((old self).has(each, place)
          or (missing[..done].has(each) and place == place_of(person, missing)))
    }

    _ = @by_product.get_or_insert(product, SortedMap.new()).put(place_of(person, missing), ())
  }
}

pub fn Lines.leave(edit self, person: PersonId, missing: [ProductId]) {
  claim every product: ProductId, place: Place {
    @has(product, place)
      == ((old self).has(product, place)
        and not (missing.has(product) and place == place_of(person, missing)))
  }

  for done, product in missing {
    invariant every _, line in @by_product { line.is_valid() and line.size > 0 }
    invariant every each: ProductId, place: Place {
      @has(each, place)
        == ((old self).has(each, place)
          and not (missing[..done].has(each) and place == place_of(person, missing)))
    }

    edit line = @by_product[product]
    _ = line.remove(place_of(person, missing))
    if line.is_empty() { @by_product.swap_remove(product) }
  }
}

// The products that anyone is in line for.
pub fn Lines.products(self) -> List<ProductId> {
  claim every product: ProductId, place: Place { result.has(product) or not @has(product, place) }

  @by_product.keys()
}

// How many products have a line.
pub fn Lines.product_count(self) -> Size { @by_product.size }

// Says that someone is in line for one of the products.
pub spec fn Lines.wait_for_any(self, products: [ProductId]) -> Bool {
  any product in products {
    any place: Place { @has(product, place) }
  }
}

pub fn Lines.has_any(self, products: [ProductId]) -> Bool {
  claim result == @wait_for_any(products)

  prove every product, line in @by_product { @has(product, line.entries()[0].key) }

  // This is asked of every contract on every day, so it goes through the shorter of the two.
  if products.size <= @by_product.size { return products.any(product => @by_product.has(product)) }
  @by_product.any((product, _) => products.has(product))
}

pub fn Lines.first(self, product: ProductId) -> Place? {
  claim (result is none) == every place: Place { not @has(product, place) }

  (try @by_product.get(product)).first()?.key
}

// The next place in the product's line, apart from those of people who have had their turn.
pub fn Lines.next(self, product: ProductId, after: Place, served: Set<PersonId>) -> Place? {
  line = try @by_product.get(product)
  line.iter().greater_than(after).first_where(entry => not served.has(entry.key.person))?.key
}

// How many people lack any of the products.
pub spec fn lacking(short: Map<PersonId, List<ProductId>>, products: [ProductId]) -> Int {
  short.entry_list().count(entry => any product in entry.value { products.has(product) })
}

// Whether more than this many people are in line for any of the products.
pub fn Lines.outnumber(
  self,
  products: [ProductId],
  count: Size,
  short: ProofOnly<Map<PersonId, List<ProductId>>>,
) -> Bool {
  proved require @show(short)
  claim result == (lacking(short, products) > count)

  for product in products {
    if @by_product.get(product) is some(line) and line.size > count {
      proof one_line_is_no_more(self, short, products, product)
      return true
    }
  }

  people = Set.of(products.flat_map(product => @places(product)).map(place => place.person))
  prove every person, missing in short {
    every product in missing { @has(product, place_of(person, missing)) }
  }

  proof all_lines_count_people(short, products, people)
  people.size > count
}

fn Lines.places(self, product: ProductId) -> List<Place> {
  claim every place: Place { result.has(place) == @has(product, place) }

  if @by_product.get(product) is some(line) { line.keys() } else { [] }
}

// What the accounting starts from, as plain values.
import time

// Days are counted from 1970-01-01. Every range of them includes both its first and its last.
pub type Day = time.DayNumber

pub const start_of_time: Day = -719_528

// The last day of whatever has no end, which is 9999-12-31.
pub const end_of_time: Day = 2_932_896

pub type PersonId = distinct Int
pub type ProductId = distinct Int
pub type ContractId = distinct Int
pub type Quantity = Int where 1 <= it <= 1_000_000_000
pub type RestDays = Int where 0 <= it <= 36_500

// A purchase of licenses. Each covers one person for all of the products, so with several it's a
// suite.
pub data Terms {
  id: ContractId,
  products: List<ProductId>,
  quantity: Quantity,
  first: Day,
  last: Day,
  rest_days: RestDays,
}

pub fn Terms.is_suite(self) -> Bool { @products.size > 1 }
pub fn Terms.is_in_force(self, day: Day) -> Bool { @first <= day <= @last }

pub fn Terms.covers(self, product: ProductId, day: Day) -> Bool {
  @is_in_force(day) and @products.has(product)
}

// A record that a person used a product. Records may overlap.
pub data Usage { person: PersonId, product: ProductId, first: Day, last: Day } where first <= last

pub spec fn Usage.includes(self, person: PersonId, product: ProductId, day: Int) -> Bool {
  @person == person and @product == product and @first <= day <= @last
}

// What the records mean: a person uses a product on each day that any of their records includes.
pub spec fn is_in_use(usages: [Usage], person: PersonId, product: ProductId, day: Int) -> Bool {
  any usage in usages { usage.includes(person, product, day) }
}

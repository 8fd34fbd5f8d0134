// What the core's tests share.
import ./terms { ContractId, Day, PersonId, ProductId, Quantity, RestDays, Terms, Usage }

pub const ann = PersonId(1)
pub const bo = PersonId(2)
pub const cy = PersonId(3)
pub const di = PersonId(4)
pub const ed = PersonId(5)

pub const write = ProductId(1)
pub const draw = ProductId(2)
pub const plan = ProductId(3)
pub const chart = ProductId(4)
pub const print = ProductId(5)

pub fn contract(
  id: Int,
  products: [ProductId],
  quantity: Quantity = 1,
  first: Day = 0,
  last: Day = 99,
  rest_days: RestDays = 0,
) -> Terms {
  Terms { id: ContractId(id), products: copy products, quantity, first, last, rest_days }
}

pub fn usage(person: PersonId, product: ProductId, first: Day, last: Day) -> Usage {
  Usage { person, product, first, last }
}

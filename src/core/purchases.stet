// What a buyer has been quoted, and the contracts that buying it would add.
import ./figures { Period }
import ./terms { ContractId, ProductId, Quantity, RestDays, Terms }

// This is in cents, for one license for a plan's whole period.
pub type Price = Int where 0 <= it <= 100_000_000

pub const max_count = 1_000_000_000
pub type Count = Int where 0 <= it <= max_count

// With no fixed count, it's open.
pub data Quote { products: List<ProductId>, rest_days: RestDays, price: Price, fixed: Count? }

pub fn Quote.as_contract(self, id: ContractId, quantity: Quantity, period: Period) -> Terms {
  Terms {
    id,
    products: @products,
    quantity,
    first: period.first,
    last: period.last,
    rest_days: @rest_days,
  }
}

// The id for the quote at this position, as if it were recorded in order after the saved contracts.
pub fn new_id(saved: [Terms], at: Size) -> ContractId {
  ContractId((saved.map(terms => Int(terms.id)).max() else 0) + 1 + at)
}

// The saved contracts, and one for each quote whose count is above 0.
pub fn added_to(saved: [Terms], period: Period, quotes: [Quote], counts: [Count]) -> List<Terms> {
  var contracts = copy saved
  for at, quote in quotes {
    if counts[at] > 0 {
      contracts.push(quote.as_contract(new_id(saved, at), counts[at], period))
    }
  }

  contracts
}

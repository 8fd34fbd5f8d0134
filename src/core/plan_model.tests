// A slow and plain version of what buying quotes means, which calls nothing of the code's.
import random
import ./figures { Period, Records }
import ./model { Model }
import ./purchases { Count, Quote }
import ./terms { ContractId, ProductId, Terms }

pub data Question { records: Records, period: Period, quotes: List<Quote> }

pub fn random_question(seed: u64) -> Question {
  var rng = random.new(~seed), quotes = List<Quote>()
  (contracts, usages) = if rng.below(2) == 0 {
    model.random_records(seed)
  } else {
    model.crowded_records(seed)
  }

  for _ in 0..=rng.below(5) {
    var products = List<ProductId>()
    for _ in 0..[1, 1, 2, 4][rng.below(4)] { products.push_unique(model.products[rng.below(4)]) }
    quotes.push(Quote {
      products,
      rest_days: [0, 0, 2, 9][rng.below(4)],
      price: [0, 60, 100, 100, 150, 250][rng.below(6)],
      fixed: if rng.below(5) == 0 { some(rng.below(3)) } else { none },
    })
  }

  period = Period { first: rng.below(2) * rng.below(20), last: 19 + rng.below(21) }
  Question { records: Records { contracts, usages }, period, quotes }
}

// The contract that buying on this quote would add. Its id is above any saved contract's.
pub fn id_of(at: Size) -> ContractId { ContractId(1000 + at) }

pub fn Question.contracts_with(self, counts: [Count]) -> List<Terms> {
  var contracts = copy @records.contracts
  for at, Quote { products, rest_days, .. } in @quotes {
    if counts[at] == 0 { continue }
    Period { first, last } = @period
    contracts.push(Terms { id: id_of(at), products, quantity: counts[at], first, last, rest_days })
  }

  contracts
}

pub fn Question.short_products(self, counts: [Count]) -> Set<ProductId> {
  plain = Model(@contracts_with(counts), @records.usages)
  var found = Set<ProductId>()
  for day in @period.first..=@period.last {
    for person in model.people { found.extend(plain.lacks(person, day)) }
  }

  found
}

// Nobody ties up two licenses of one contract, so one more than there are people is as good as a
// billion.
pub fn Question.uncoverable(self) -> Set<ProductId> {
  plenty: List<Count> = @quotes.map(quote => quote.fixed else (model.people.size + 1))
  @short_products(plenty)
}

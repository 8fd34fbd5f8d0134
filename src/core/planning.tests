import ./plan_model { Question }
import ./purchases { Price }
import ./samples { ann, bo, cy, chart, draw, usage, write }
import ./terms { PersonId, ProductId, RestDays, Usage }

fn Question.answer(self) -> Plan { plan(@records, @period, @quotes) }
fn Plan.counts(self) -> List<Count> { @quotes.map(line => line.licenses) }

test "in the plain model, a plan is enough, and no open quote can spare a license" (seed: u64) {
  asked = plan_model.random_question(seed)
  (counts, uncoverable) = (asked.answer().counts(), asked.uncoverable())
  expect uncoverable.has_all(asked.short_products(counts))

  for at, quote in asked.quotes {
    if quote.fixed is some(count) {
      expect counts[at] == count
    } else if counts[at] > 0 {
      var fewer = copy counts
      fewer[at] -= 1
      expect not uncoverable.has_all(asked.short_products(fewer))
    }
  }
}

test "a plan doesn't depend on the order in which the records are read" (seed: u64) {
  asked = plan_model.random_question(seed)
  Records { contracts, usages } = asked.records
  backward = Records { contracts: contracts.reversed(), usages: usages.reversed() }
  expect plan(backward, asked.period, asked.quotes) == asked.answer()
}

test "a plan costs no more than the one with no suites, or with only suites" (seed: u64) {
  asked = plan_model.random_question(seed)
  (found, uncoverable) = (asked.answer(), asked.uncoverable())
  for is_suite in [false, true] {
    var narrower = copy asked
    for edit quote in narrower.quotes {
      if quote.fixed is none and (quote.products.size > 1) == is_suite { quote.fixed = 0 }
    }

    other = narrower.answer()
    expect found.total_cost <= other.total_cost
      or not uncoverable.has_all(asked.short_products(other.counts()))
  }
}

fn open_quote(products: [ProductId], price: Price, rest_days: RestDays = 0) -> Quote {
  Quote { products: copy products, rest_days, price, fixed: none }
}

fn counts_from_nothing(usages: [Usage], quotes: [Quote]) -> List<Count> {
  plan(Records { contracts: [], usages: copy usages }, Period { first: 0, last: 9 }, quotes)
    .counts()
}

// Ten people use each of these lists of products.
fn teams(lists: [List<ProductId>]) -> List<Usage> {
  var usages = List<Usage>()
  for id in 0..10 * lists.size {
    for product in lists[id / 10] { usages.push(usage(PersonId(id), product, 0, 9)) }
  }

  usages
}

test "of two quotes for one product, the cheaper wins, and in a tie the first" {
  for (price, counts) in [(99, [0, 10]), (100, [10, 0]), (101, [10, 0])] {
    quotes = [open_quote([write], 100), open_quote([write], price)]
    expect counts_from_nothing(teams([[write]]), quotes) == counts
  }
}

test "a dearer license wins if a cheap one's waiting period would cost more" {
  usages = [usage(ann, write, 0, 1), usage(bo, write, 2, 3), usage(cy, write, 4, 5)]
  for (price, counts) in [(170, [0, 1]), (190, [3, 0])] {
    quotes = [open_quote([write], 60, 30), open_quote([write], price)]
    expect counts_from_nothing(usages, quotes) == counts
  }
}

test "suites are bought for just the people on whom they save money" {
  usages = teams([[write], [draw], [chart], [write, draw]])
  separate = [write, draw, chart].map(product => open_quote([product], 100))
  suite = open_quote([write, draw, chart], 150)
  expect counts_from_nothing(usages, separate + [suite]) == [10, 10, 10, 10]

  // With no separate quote for Chart, its users need suites too.
  expect counts_from_nothing(usages, separate[..2] + [suite]) == [10, 10, 20]
}

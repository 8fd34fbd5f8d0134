import ./plan_model { Question }

fn Question.answer(self) -> Plan { plan(@records, @period, @quotes) }
fn Plan.counts(self) -> List<Count> { @quotes.map(line => line.licenses) }

test "in the plain model, a plan is enough, and no open quote can spare a license" (seed: u64) {
  asked = plan_model.random_question(seed)
  (counts, uncoverable) = (asked.answer().counts(), asked.uncoverable())
  expect uncoverable.has_all(asked.short_products(counts))

  for at, quote in asked.quotes {
    if quote.fixed is some(count) {
      expect counts[at] == count
    } else if counts[at] > 0 {
      var fewer = copy counts
      fewer[at] -= 1
      expect not uncoverable.has_all(asked.short_products(fewer))
    }
  }
}

test "a plan doesn't depend on the order in which the records are read" (seed: u64) {
  asked = plan_model.random_question(seed)
  Records { contracts, usages } = asked.records
  backward = Records { contracts: contracts.reversed(), usages: usages.reversed() }
  expect plan(backward, asked.period, asked.quotes) == asked.answer()
}

test "a plan costs no more than the one with no suites, or with only suites" (seed: u64) {
  asked = plan_model.random_question(seed)
  (found, uncoverable) = (asked.answer(), asked.uncoverable())
  for is_suite in [false, true] {
    var narrower = copy asked
    for edit quote in narrower.quotes {
      if quote.fixed is none and (quote.products.size > 1) == is_suite { quote.fixed = 0 }
    }

    other = narrower.answer()
    expect found.total_cost <= other.total_cost
      or not uncoverable.has_all(asked.short_products(other.counts()))
  }
}

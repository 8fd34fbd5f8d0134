import random
import ./model
import ./plan_model

test "each trial finds the shortages that the plain model does from the beginning" (seed: u64) {
  asked = plan_model.random_question(seed)
  trials = Trials(asked.records, asked.period, asked.quotes)
  var rng = random.new(seed)
  for _ in 0..3 {
    var counts = List<Count>()
    for _ in asked.quotes { counts.push(rng.below(4)) }

    short = asked.short_products(counts)
    expect trials.short_products(counts) == short
    for product in model.products {
      others = Set.of(model.products.filter(other => other != product))
      expect trials.covers_all_but(others, counts) == not short.has(product)
    }
  }
}

// Chooses the open quotes' counts. More licenses can leave someone short, since they change who
// takes which. So nothing is inferred from one trial about another, and counts are only kept once a
// trial has shown that they're enough.
//
// 1. It starts with a billion on each open quote, and cuts each by bisection, dearest first. If
//    both suites and separate licenses are open, it first finds each kind's own plan, and starts
//    from the separate licenses' plan if that's enough.
// 2. For each quote, cheapest first, it sees what one more license would replace on the quotes that
//    share a product with it. If that saves money, it repeats the exchange while there's enough.
// 3. It takes licenses off until no open quote can spare one.
// 4. It does steps 2 and 3 again from any of these that's enough and cheaper: buying nothing, and
//    the suites' own plan, or with just one kind open, any overlapping quote alone.
import ./purchases { Count, Quote, max_count }
import ./terms { ProductId }
import ./trials { Trials }

// There's one for each quote, whether it's fixed or open.
pub type Counts = List<Count>

type Search { trials: read Trials, quotes: [Quote], uncoverable: Set<ProductId> }

fn Search.new(trials: Trials, quotes: [Quote]) -> Search {
  Search { trials, quotes, uncoverable: trials.short_products(with_open_at(quotes, max_count)) }
}

pub fn with_open_at(quotes: [Quote], count: Count) -> Counts {
  quotes.map(quote => quote.fixed else count)
}

pub fn cost(quotes: [Quote], counts: [Count]) -> Int {
  var total = 0
  for at, quote in quotes { total += counts[at] * quote.price }
  total
}

// A mix is compared with the very answers that each kind of quote would get alone.
pub fn choose(trials: Trials, quotes: [Quote]) -> Counts {
  (separate, suites) = (without_suites(quotes), with_only_suites(quotes))
  if separate == quotes or suites == quotes { return choose_one_kind(trials, quotes) }

  search = Search(trials, quotes)
  (all_separate, all_suites) = (choose_one_kind(trials, separate), choose_one_kind(trials, suites))
  start = if search.is_enough(all_separate) { all_separate } else { search.first_counts() }
  search.best_of(start, [with_open_at(quotes, 0), all_suites])
}

pub fn without_suites(quotes: [Quote]) -> List<Quote> {
  quotes.map(quote => if quote.products.size > 1 { closed(quote) } else { quote })
}

pub fn with_only_suites(quotes: [Quote]) -> List<Quote> {
  quotes.map(quote => if quote.products.size > 1 { quote } else { closed(quote) })
}

fn closed(quote: Quote) -> Quote { Quote { ..quote, fixed: quote.fixed else 0 } }

// This is for when all of the open quotes are suites, or none is.
fn choose_one_kind(trials: Trials, quotes: [Quote]) -> Counts {
  search = Search(trials, quotes)
  alone = search.open().filter_map(at => search.alone(at))
  search.best_of(search.first_counts(), [with_open_at(quotes, 0)] + alone)
}

// Improves on counts that are enough, and starts again from any of the others that beats them.
fn Search.best_of(self, take start: Counts, others: [Counts]) -> Counts {
  var best = @trimmed(@traded(start))
  for other in others {
    if @is_cheaper(other, best) and @is_enough(other) { best = @trimmed(@traded(other)) }
  }

  best
}

fn Search.is_cheaper(self, a: [Count], b: [Count]) -> Bool { cost(@quotes, a) < cost(@quotes, b) }

fn Search.is_enough(self, counts: [Count]) -> Bool { @trials.covers_all_but(@uncoverable, counts) }

// The positions of the open quotes, dearest first. A tie is settled in the earlier quote's favor.
fn Search.open(self) -> List<Size> {
  var open = List<Size>()
  for at, quote in @quotes {
    if quote.fixed is none { open.push(at) }
  }

  open.sorted_by(at => (-@quotes[at].price, -at))
}

// The other open quotes that share a product with this one, dearest first.
fn Search.rivals(self, at: Size) -> List<Size> {
  products = Set.of(@quotes[at].products)
  @open().filter(other => other != at and @quotes[other].products.any(each => products.has(each)))
}

// ## Cutting down

// Starts with a billion of each, and cuts the dearest while the others can still take up its work.
fn Search.first_counts(self) -> Counts {
  var counts = with_open_at(@quotes, max_count)
  for at in @open() { @cut(edit counts, at) }
  counts
}

// What it takes for one quote to do its rivals' work, if it can do without every other open quote.
fn Search.alone(self, at: Size) -> Counts? {
  var counts = with_open_at(@quotes, 0)
  counts[at] = max_count
  if @rivals(at).is_empty() or not @is_enough(counts) { return none }

  @cut(edit counts, at)
  counts
}

// Lowers a count that may be far too high. It works up from 0, since a trial with much too few
// licenses soon stops.
fn Search.cut(self, edit counts: Counts, at: Size) {
  var low = 0
  while low < counts[at] {
    var fewer = copy counts
    fewer[at] = min(4 * low, (low + counts[at]) / 2)
    if @is_enough(fewer) { counts = fewer } else { low = fewer[at] + 1 }
  }
}

// Takes off licenses until no open quote can spare one.
fn Search.trimmed(self, take counts: Counts) -> Counts {
  loop {
    var has_changed = false
    for at in @open() {
      if @repeat(edit counts, one_fewer(counts.size, at)) { has_changed = true }
    }

    if not has_changed { return counts }
  }
}

// ## Trading

// Buys more on each quote, cheapest first, while that saves more on its rivals. A trade usually
// goes on until it has used up one rival, so a quote gets as many trades as it has rivals.
fn Search.traded(self, take counts: Counts) -> Counts {
  for at in @open().reversed() {
    for _ in @rivals(at) {
      if not @trade(edit counts, at) { break }
    }
  }

  counts
}

// Sees what one more license would replace. If that saves money, it repeats the same exchange.
fn Search.trade(self, edit counts: Counts, at: Size) -> Bool {
  var after = copy counts
  after[at] = Count.of(counts[at] + 1) else return false
  for rival in @rivals(at) { _ = @repeat(edit after, one_fewer(counts.size, rival)) }
  if not @is_cheaper(after, counts) { return false }

  exchange = List.filled_by(counts.size, each => after[each] - counts[each])
  counts = after
  _ = @repeat(edit counts, exchange)
  true
}

// ## Steps

// What to add to each count.
type Step = List<Int>

fn one_fewer(size: Size, at: Size) -> Step { List.filled_by(size, each => -Int(each == at)) }

// Takes a step as many times as it can, in strides that double and then halve. Returns false if it
// can't even take it once.
fn Search.repeat(self, edit counts: Counts, step: [Int]) -> Bool {
  if not @try_step(edit counts, step, 1) { return false }

  var stride = 1
  while @try_step(edit counts, step, stride) { stride *= 2 }
  while stride > 1 {
    stride /= 2
    _ = @try_step(edit counts, step, stride)
  }

  true
}

// Takes a step this many times, if the counts would then be in range, and enough.
fn Search.try_step(self, edit counts: Counts, step: [Int], times: Int) -> Bool {
  var moved = Counts()
  for at, count in counts {
    moved.push(Count.of(count + step[at] * times) else return false)
  }

  if not @is_enough(moved) { return false }

  counts = moved
  true
}

// Finds who would be short if so many licenses were bought. A search asks that a hundred times, so
// the history before the period is replayed just once.
import ./figures { Period, Records }
import ./purchases { Count, Quote }
import ./replay { Replay }
import ./terms { ProductId }

// `eve` stands on the day before the period. It has a contract for each quote, at these positions.
pub type Trials { eve: Replay, positions: List<Size>, period: Period }
  claim every at in @positions {
    at < @eve.allocator.ledger.contracts.size
      and @eve.allocator.ledger.contracts[at].first > @eve.timeline.today
  }

pub fn Trials.new(records: Records, period: Period, quotes: [Quote]) -> Trials {
  require period.first > terms.start_of_time

  one_each: List<Count> = List.filled(quotes.size, 1)
  var eve = Replay(purchases.added_to(records.contracts, period, quotes, one_each), records.usages)
  eve.run_to(period.first - 1)

  positions: List<Size> = List.filled_by(quotes.size, at => {
    id = purchases.new_id(records.contracts, at)
    eve.allocator.ledger.contracts.find_where(
      contract => contract.id == id and contract.first == period.first
    ) else panic("each quote has a contract")
  })

  Trials { eve, positions, period }
}

// The products that anyone would be short of in the period.
pub fn Trials.short_products(self, counts: [Count]) -> Set<ProductId> {
  var replay = @start(counts), found = Set<ProductId>()
  for day in @period.first..=@period.last {
    replay.run_to(day)
    found.extend(replay.short_by_product().keys())
  }

  found
}

// Whether nobody would be short of any other product than these. It stops at the first who is.
pub fn Trials.covers_all_but(self, excused: Set<ProductId>, counts: [Count]) -> Bool {
  var replay = @start(counts)
  for day in @period.first..=@period.last {
    replay.run_to(day)
    if replay.short_by_product().any((product, _) => not excused.has(product)) { return false }
  }

  true
}

fn Trials.start(self, counts: [Count]) -> Replay {
  var contracts = copy @eve.allocator.ledger.contracts
  for at, count in counts {
    edit contract = contracts[@positions[at]]

    // A quote with no licenses keeps its position, but is never in force.
    if count > 0 { contract.quantity = count } else { contract.last = @period.first - 1 }
  }

  @eve.amended(contracts)
}

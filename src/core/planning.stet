// How many licenses to buy on each quote, and what the summary would then show.
import json { Json }
import ./figures { Peak, Period, Records, Summary }
import ./purchases { Count, Quote }
import ./search
import ./terms { ContractId }
import ./trials { Trials }

pub data QuoteFigures { licenses: Count, cost: Int, peak_in_use: Peak, surplus: Int }
pub QuoteFigures is Json

// The summary has the purchases too, under ids that none of the records' contracts has.
pub data Plan { quotes: List<QuoteFigures>, total_cost: Int, summary: Summary }

pub fn plan(records: Records, period: Period, quotes: [Quote]) -> Plan {
  counts = counts_for(records, period, quotes)
  contracts = purchases.added_to(records.contracts, period, quotes, counts)
  summary = figures.summary(Records { contracts, usages: records.usages }, period)

  lines = List.filled_by(quotes.size, at => {
    quote_figures(quotes[at], counts[at], summary, purchases.new_id(records.contracts, at))
  })

  Plan { quotes: lines, total_cost: lines.sum(line => line.cost), summary }
}

fn counts_for(records: Records, period: Period, quotes: [Quote]) -> List<Count> {
  if quotes.all(quote => quote.fixed is not none) { return search.with_open_at(quotes, 0) }
  search.choose(Trials(records, period, quotes), quotes)
}

fn quote_figures(quote: Quote, licenses: Count, summary: Summary, id: ContractId) -> QuoteFigures {
  if licenses == 0 {
    return QuoteFigures { licenses, cost: 0, peak_in_use: Peak {}, surplus: 0 }
  }

  used = summary.contracts[id]
  QuoteFigures {
    licenses,
    cost: licenses * quote.price,
    peak_in_use: used.peak_in_use,
    surplus: used.surplus,
  }
}

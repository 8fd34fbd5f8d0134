// The report that says how many licenses to buy, and what they cost.
part of reports

type FixedCount = Int where 0 <= it <= 1_000_000

data GivenQuote {
  name: Name,
  product_ids: ProductIds,
  waiting_days: RestDays = 0,
  price: Price,
  licenses: FixedCount? = none,
}

type GivenQuotes = List<GivenQuote> where 1 <= it.size <= 20, "must list 1 to 20 quotes"

data PlanRequest is Json {
  first_day: CalendarDate,
  last_day: CalendarDate,
  quotes: GivenQuotes,
  without_contract_ids: List<Int> = [],
}

data QuoteLine is Json { name: Text, figures: Flat<QuoteFigures> }
data Plan is Json { quotes: List<QuoteLine>, total_cost: Int, summary: Flat<Summary> }

fn show_plan(_: SignedIn<Login>, request: http.Request, asked: PlanRequest) -> Plan {
  dates = Dates { first_day: asked.first_day, last_day: asked.last_day }
  period = dates.period(days_in_ten_years) catch e { fail error.with_field(e, "last_day") }
  var (records, named) =
    db.snapshot(tx => (read_records(edit tx, period.last), read_names(edit tx)))
  asked.check_ids(named)

  left_out = Set.of(asked.without_contract_ids)
  records.contracts.retain(contract => not left_out.has(Int(contract.id)))
  named.contracts.retain(contract => not left_out.has(contract.id))
  quotes = asked.quotes.map(quote_of)
  found = request.compute(() => planning.plan(records, period, quotes))

  Plan {
    quotes: List.filled_by(quotes.size, at => QuoteLine {
      name: asked.quotes[at].name,
      figures: Flat(found.quotes[at]),
    }),
    total_cost: found.total_cost,
    summary: Flat(with_names(found.summary, named)),
  }
}

fn PlanRequest.check_ids(self, named: Names) {
  for at, quote in @quotes {
    if not are_known_once(quote.product_ids, named.products) {
      fail contracts.bad_products("quotes[{at}].product_ids")
    }
  }

  if not are_known_once(@without_contract_ids, named.contracts) {
    problem = error.bad_request("must list known contracts, once each")
    fail error.with_field(problem, "without_contract_ids")
  }
}

fn are_known_once(ids: [Int], known: [Named]) -> Bool {
  wanted = Set.of(ids)
  known.count(each => wanted.has(each.id)) == ids.size
}

fn quote_of(given: GivenQuote) -> Quote {
  Quote {
    products: given.product_ids.sorted().map(id => ProductId(id)),
    rest_days: given.waiting_days,
    price: given.price,
    fixed: given.licenses,
  }
}

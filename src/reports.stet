// The routes for reports. Each reads the records as they were at one moment, and replays them.
part plans

import error
import format { Flat }
import json { Json }
import sql { Row }
import time { Date }
import server/db
import server/http { SignedIn }
import server/verbs { Verbs }
import ./access { Login }
import ./assignments
import ./calendar { CalendarDate }
import ./contracts { Contract, ProductIds }
import ./core/figures {
  ContractFigures, ContractHistory, Period, PersonDay, ProductFigures, Records, Shortage,
}
import ./core/planning { QuoteFigures }
import ./core/purchases { Price, Quote }
import ./core/terms { ContractId, Day, PersonId, ProductId, RestDays, Terms, Usage }
import ./names { Name }

pub fn add_routes(edit router: http.Router<Login>) {
  // Reading a large company's whole history takes more than a request's usual share.
  router.with(http.Options { time_limit: 2m, cpu: 30s, memory: 1 << 30 }, group => {
    group.read("GET /reports/shortages", show_shortages)
    group.read("GET /reports/summary", show_summary)
    group.read("GET /reports/contracts/:id", show_contract)
    group.read("GET /reports/days/:day", show_day)

    // Twenty quotes of 200 products each may not fit in the usual body.
    group.with(
      http.Options { max_body: 1 << 18 },
      roomy => roomy.read("POST /reports/plan", show_plan),
    )
  })
}

// ## Inputs

data Dates is http.Query { first_day: CalendarDate, last_day: CalendarDate }

// A report with a row for each day and product is kept to a year, to limit the size of its reply.
const days_in_a_year = 366
const days_in_ten_years = 3653

fn Dates.period(self, max_days: Int) -> Period {
  (first, last) = (@first_day.day_number(), @last_day.day_number())
  if last < first { fail error.bad_request("last_day can't be before first_day") }
  if last - first >= max_days {
    fail error.bad_request("this report covers at most {max_days} days")
  }

  Period { first, last }
}

// Leaves out the assignments that begin after `last`, which can't affect the days up to it.
fn read_records(edit tx: db.Tx, last: Day) -> Records {
  used = tx.all<assignments.Details>("""
    select person_id, product_id, first_day, last_day from {access.assignments()}
    where first_day <= {Date.from_day_number(last)}
    """)
  bought = tx.all<Contract>("select * from {contracts.rows()}")
  Records { contracts: bought.map(terms_of), usages: used.map(usage_of) }
}

fn terms_of(contract: Contract) -> Terms {
  details = contract.details.value
  Terms {
    id: ContractId(contract.id.value),
    products: details.product_ids.map(id => ProductId(id)),
    quantity: details.licenses,
    first: details.first_day.day_number(),
    last: last_of(details.last_day),
    rest_days: details.waiting_days,
  }
}

fn usage_of(details: assignments.Details) -> Usage {
  Usage {
    person: PersonId(details.person_id),
    product: ProductId(details.product_id),
    first: details.first_day.day_number(),
    last: last_of(details.last_day),
  }
}

fn last_of(last_day: Date?) -> Day {
  if last_day is some(date) { date.day_number() } else { terms.end_of_time }
}

// ## Reports

data Shortages is Json { shortages: List<Shortage> }

fn show_shortages(_: SignedIn<Login>, request: http.Request, dates: Dates) -> Shortages {
  period = dates.period(days_in_a_year)
  records = db.snapshot(tx => read_records(edit tx, period.last))
  Shortages { shortages: request.compute(() => figures.shortages(records, period)) }
}

data Named is Row { id: Int, name: Text }
data Names { products: List<Named>, contracts: List<Named> }
data ProductLine is Json { product_id: Int, name: Text, figures: Flat<ProductFigures> }
data ContractLine is Json { contract_id: Int, name: Text, figures: Flat<ContractFigures> }
data Summary is Json { products: List<ProductLine>, contracts: List<ContractLine> }

fn show_summary(_: SignedIn<Login>, request: http.Request, dates: Dates) -> Summary {
  period = dates.period(days_in_ten_years)
  (records, named) = db.snapshot(tx => (read_records(edit tx, period.last), read_names(edit tx)))
  with_names(request.compute(() => figures.summary(records, period)), named)
}

fn read_names(edit tx: db.Tx) -> Names {
  Names {
    products: tx.all<Named>("select id, name from {access.products()} order by id"),
    contracts: tx.all<Named>("select id, name from {access.contracts()} order by id"),
  }
}

fn with_names(found: figures.Summary, named: Names) -> Summary {
  Summary {
    products: named.products.map(product => ProductLine {
      product_id: product.id,
      name: product.name,
      figures: Flat(found.products.get(ProductId(product.id)) else ProductFigures {}),
    }),
    contracts: named.contracts.filter_map(contract => ContractLine {
      contract_id: contract.id,
      name: contract.name,
      figures: Flat(try found.contracts.get(ContractId(contract.id))),
    }),
  }
}

fn show_contract(
  _: SignedIn<Login>,
  request: http.Request,
  id: Int,
  dates: Dates,
) -> ContractHistory {
  period = dates.period(days_in_ten_years)
  records = db.snapshot(tx => read_records(edit tx, period.last))
  error.found(request.compute(() => figures.contract_history(records, ContractId(id), period)))
}

data People is Json { people: List<PersonDay> }

fn show_day(_: SignedIn<Login>, request: http.Request, day: Date) -> People {
  calendar.check_date("day", day)
  records = db.snapshot(tx => read_records(edit tx, day.day_number()))
  People { people: request.compute(() => figures.people_on(records, day.day_number())) }
}

// What each report should say, according to the plain model. This writes the JSON field by field,
// so that it shares no type with the code.
import json
import time { Date }
import /src/core/model { Model }
import /src/core/terms { ProductId, Terms }

// The model's day 0 is 2028-02-10, so its 40 days include a leap day.
pub fn date(day: Int) -> Text { "{Date.from_day_number(21_224 + day)}" }

pub fn ids(products: [ProductId]) -> List<Int> { products.map(product => Int(product)) }
pub fn product_name(product: ProductId) -> Text { "product {Int(product)}" }
pub fn contract_name(terms: Terms) -> Text { "{terms.quantity} from day {terms.first}" }

// The replies for the days from `first` to `last`. The contracts are in order of their ids.
pub data Replies { plain: Model, contracts: List<Terms>, first: Int, last: Int }

fn Replies.daily(self, count_on: fn(Int) -> Int) -> List<Int> {
  List.filled_by(@last - @first + 1, at => count_on(@first + at))
}

fn most(counts: [Int]) -> Int { counts.max() else panic("a period has a day") }

fn Replies.peak(self, counts: [Int]) -> json.Writer {
  at = counts.find(most(counts)) else panic("the most is one of them")
  day = if most(counts) == 0 { none } else { some(date(@first + at)) }
  json.object().int("count", most(counts)).opt_text("day", day)
}

pub fn Replies.shortages(self) -> Text {
  var rows = List<Text>()
  for day in @first..=@last {
    for product in model.products.filter(each => @plain.short(each, day) > 0) {
      rows.push(
        json.object()
          .text("day", date(day))
          .int("product_id", Int(product))
          .int("demand", @plain.demand(product, day))
          .int("short", @plain.short(product, day))
          .finish()
      )
    }
  }

  json.object().raw_list("shortages", rows).finish()
}

pub fn Replies.summary(self) -> Text {
  json.object()
    .raw_list("products", model.products.map(product => @product_line(product)))
    .raw_list("contracts", @contracts.filter_map(terms => @contract_line(terms)))
    .finish()
}

fn Replies.product_line(self, product: ProductId) -> Text {
  short = @daily(day => @plain.short(product, day))
  json.object()
    .int("product_id", Int(product))
    .text("name", product_name(product))
    .object("peak_demand", @peak(@daily(day => @plain.demand(product, day))))
    .object("peak_shortage", @peak(short))
    .int("short_days", short.count(people => people > 0))
    .int("short_person_days", short.sum())
    .finish()
}

fn Replies.contract_line(self, terms: Terms) -> Text? {
  days_in_force = @daily(day => Int(terms.first <= day <= terms.last)).sum()
  if days_in_force == 0 { return none }

  in_use = @daily(day => @plain.counts(terms.id, day).0 + @plain.counts(terms.id, day).1)
  json.object()
    .int("contract_id", Int(terms.id))
    .text("name", contract_name(terms))
    .int("owned", terms.quantity)
    .object("peak_in_use", @peak(in_use))
    .int("surplus", terms.quantity - most(in_use))
    .int("days_in_force", days_in_force)
    .int("assigned_license_days", @daily(day => @plain.counts(terms.id, day).0).sum())
    .int("resting_license_days", @daily(day => @plain.counts(terms.id, day).1).sum())
    .int("idle_license_days", @daily(day => @plain.counts(terms.id, day).2).sum())
    .finish()
}

pub fn Replies.contract(self, terms: Terms) -> Text {
  var days = List<Text>()
  for day in @first..=@last {
    (assigned, resting, idle) = @plain.counts(terms.id, day)
    days.push(
      json.object()
        .text("day", date(day))
        .int("owned", if terms.first <= day <= terms.last { terms.quantity } else { 0 })
        .int("assigned", assigned)
        .int("resting", resting)
        .int("idle", idle)
        .finish()
    )
  }

  seats = @plain.seats.filter(seat => seat.terms.id == terms.id)
  json.object()
    .raw_list("days", days)
    .raw_list("holdings", seats.flat_map(seat => @holdings(seat)))
    .finish()
}

// There's one for each run of days on which the diary has the same person.
fn Replies.holdings(self, seat: model.Seat) -> List<Text> {
  var rows = List<Text>(), day = @first
  for run in seat.diary[@first..@last + 1].chunks_by(holder => holder) {
    if run[0] is some(person) {
      rows.push(
        json.object()
          .int("license", seat.number + 1)
          .int("person_id", Int(person))
          .text("first_day", date(day))
          .text("last_day", date(day + run.size - 1))
          .finish()
      )
    }

    day += run.size
  }

  rows
}

pub fn Replies.people_on(self, day: Int) -> Text {
  rows = model.people.filter_map(person => {
    used = model.products.filter(product => @plain.is_using(person, product, day))
    if used.is_empty() { return none }

    licenses = @plain.seats.filter(seat => seat.diary[day] == person).map(seat => {
      json.object().int("contract_id", Int(seat.terms.id)).int("license", seat.number + 1).finish()
    })

    json.object()
      .int("person_id", Int(person))
      .ints("product_ids", ids(used))
      .raw_list("licenses", licenses)
      .ints("short_of", ids(@plain.lacks(person, day)))
      .finish()
  })

  json.object().raw_list("people", rows).finish()
}

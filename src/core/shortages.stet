// The report of each day's shortages.
part of figures

// On this day, `demand` people used the product, and `short` of them had no license for it.
pub data Shortage { day: Date, product_id: ProductId, demand: Int, short: Int }
pub Shortage is Json

pub fn shortages(records: Records, period: Period) -> List<Shortage> {
  claim any replay: Replay {
    records.led_to(replay, period.last)
      and lists_shortages(result, replay, period.first, period.last + 1)
  }

  var replay = Replay(records.contracts, records.usages), found = List<Shortage>()
  for day in period.first..period.last + 1 {
    invariant records.are_behind(replay)
      and (day == period.first or replay.timeline.today == day - 1)

    // The rows so far are those of the days before this one.
    invariant lists_shortages(found, replay, period.first, day)

    replay.run_to(day)
    prove lists_shortages(found, replay, period.first, day)
    found.append(shortages_today(replay))
  }

  found
}

// Says that there's one row for each of these days and each product that anyone was short of, and
// that it counts the people who used the product and those of them who had no license for it.
spec fn lists_shortages(rows: [Shortage], replay: Replay, first: Int, until: Int) -> Bool {
  rows.all_distinct(row => (row.day.day_number(), row.product_id))
    and (every row in rows {
      first <= row.day.day_number() < until and row.is_true_of(replay)
    })
    and every day: Day, product: ProductId {
      if first <= day < until and replay.short_on(product, day) > 0 {
        any row in rows { row.day.day_number() == day and row.product_id == product }
      }
    }
}

spec fn Shortage.is_true_of(self, replay: Replay) -> Bool {
  @demand == demand_on(replay.timeline.usages, @product_id, @day.day_number())
    and @short == replay.short_on(@product_id, @day.day_number())
    and @short > 0
}

fn shortages_today(replay: Replay) -> List<Shortage> {
  claim lists_shortages(result, replay, replay.timeline.today, replay.timeline.today + 1)

  proof replay.timeline.demand_counts_people()
  short = replay.short_by_product()
  day = Date.from_day_number(replay.allocator.ledger.today)
  products = short.keys().sorted()
  prove products.all_distinct(product => product)
  prove every product: ProductId {
    products.has(product) == (replay.short_on(product, day.day_number()) > 0)
  }

  rows = products.map(product_id => Shortage {
    day,
    product_id,
    demand: replay.timeline.demand[product_id],
    short: short[product_id],
  })

  prove every at, row in rows {
    row.product_id == products[at] and row.day.day_number() == replay.timeline.today
  }

  prove every row in rows { row.is_true_of(replay) }
  prove rows.all_distinct(row => (row.day.day_number(), row.product_id))
  rows
}

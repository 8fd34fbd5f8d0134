// The figures in the reports, read from a replay of the records.
import json { Json }
import time { Date }
import ./replay { Replay }
import ./terms { Day, ProductId, Terms, Usage }

pub data Records { contracts: List<Terms>, usages: List<Usage> }
pub data Period { first: Day, last: Day } where first <= last

// Calls `visit` on each of the period's days, and returns the replay as it stands on the last.
pub fn Records.each_day(self, period: Period, visit: fn(Date, Replay)) -> ignorable Replay {
  var replay = Replay(@contracts, @usages)
  for day in period.first..=period.last {
    replay.run_to(day)
    visit(Date.from_day_number(day), replay)
  }

  replay
}

// ## Shortages

// On this day, `demand` people used the product, and `short` of them had no license for it.
pub data Shortage { day: Date, product_id: ProductId, demand: Int, short: Int }
pub Shortage is Json

pub fn shortages(records: Records, period: Period) -> List<Shortage> {
  var found = List<Shortage>()
  records.each_day(period, (day, replay) => {
    short = replay.short_by_product()
    for product_id in short.keys().sorted() {
      found.push(Shortage {
        day,
        product_id,
        demand: replay.demand[product_id],
        short: short[product_id],
      })
    }
  })

  found
}

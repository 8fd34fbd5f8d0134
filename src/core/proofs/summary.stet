// Lemmas that take the summary's figures for products from one day to the next.
part of figures

// Says that these figures are the earlier ones with one more day's counts.
spec fn ProductFigures.follow(
  self,
  earlier: ProductFigures,
  day: Date,
  demand: Int,
  short: Int,
) -> Bool {
  @peak_demand.follows(earlier.peak_demand, day, demand)
    and @peak_shortage.follows(earlier.peak_shortage, day, short)
    and @short_days == earlier.short_days + Int(short > 0)
    and @short_person_days == earlier.short_person_days + short
}

spec fn Peak.follows(self, earlier: Peak, day: Date, count: Int) -> Bool {
  count >= 0
    and if count > max(earlier.count, 0) {
      @count == count and @day == some(day)
    } else {
      self == earlier
    }
}

proof fn sums_up_one_more(
  now: Map<ProductId, ProductFigures>,
  earlier: Map<ProductId, ProductFigures>,
  replay: Replay,
  first: Day,
  day: Date,
) {
  require first <= day.day_number(),
    sums_up(earlier, replay, first, day.day_number()),
    adds_day(now, earlier, replay, day)
  claim sums_up(now, replay, first, day.day_number() + 1)

  today = day.day_number()
  prove every product: ProductId {
    figures_of(now, product).are_of(
      daily_demand(replay, product, first, today + 1),
      daily_short(replay, product, first, today + 1),
      first,
    )
  } by {
    demand = demand_on(replay.timeline.usages, product, today)
    short = replay.short_on(product, today)
    prove daily_demand(replay, product, first, today + 1)
      == daily_demand(replay, product, first, today) + [demand]
    prove daily_short(replay, product, first, today + 1)
      == daily_short(replay, product, first, today) + [short]
  }
}

spec fn adds_day(
  now: Map<ProductId, ProductFigures>,
  earlier: Map<ProductId, ProductFigures>,
  replay: Replay,
  day: Date,
) -> Bool {
  every product: ProductId {
    figures_of(now, product).follow(
      figures_of(earlier, product),
      day,
      demand_on(replay.timeline.usages, product, day.day_number()),
      replay.short_on(product, day.day_number()),
    )
  }
}

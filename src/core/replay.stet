// Runs through the records from their very beginning, since who holds a license today, and which
// ones are resting, depends on every day before. Days on which nothing can change are skipped.
import ./headcount { listed, staff }
import ./history { follows_records, keeps_rules_before, keeps_rules_on, was_short }
import ./order { Allocator }
import ./terms { Day, PersonId, ProductId, Terms, Usage, is_in_use }
import ./timeline { Timeline }

pub type Replay { pub readonly allocator: Allocator, pub readonly timeline: Timeline }
  claim is_in_step(@allocator, @timeline)

  // The rules have held on every day so far, including those that were skipped.
  claim keeps_rules_before(@allocator.ledger, @timeline.usages, @timeline.today + 1)

  // Once a day has been reached, who had each license on it is final.
  claim every method {
    @timeline.usages == old @timeline.usages
      and @allocator.ledger.keeps_past(old @allocator.ledger, old @timeline.today + 1)
  }

// Says that people use just what the records say, and that today's licenses have been given out.
spec fn is_in_step(allocator: Allocator, timeline: Timeline) -> Bool {
  allocator.ledger.today == timeline.today
    and follows_records(allocator.ledger, timeline.usages, timeline.today)
    and not allocator.could_make_room()
    and every person: PersonId { not allocator.could_help(person) }
}

// How many people were short of the product on that day.
pub spec fn Replay.short_on(self, product: ProductId, day: Int) -> Int {
  staff(@timeline.usages)
    .count(person => was_short(@allocator.ledger, @timeline.usages, person, product, day))
}

pub fn Replay.new(contracts: [Terms], usages: [Usage]) -> Replay {
  claim result.timeline.today == terms.start_of_time and result.timeline.usages == usages
  claim is_permutation(result.allocator.ledger.contracts, contracts)

  var allocator = Allocator(contracts, terms.start_of_time), timeline = Timeline(usages)
  allocator.open_day(terms.start_of_time, timeline.advance(terms.start_of_time))
  proof history.today_keeps_rules(allocator, timeline.usages)
  Replay { allocator, timeline }
}

// A copy in which contracts that haven't begun have other terms, so that several futures can share
// one past. Each contract keeps its place in the order of preference.
pub fn Replay.amended(self, contracts: [Terms]) -> Replay {
  proved require @allocator.ledger.can_amend(contracts)
  claim result.allocator.ledger.contracts == contracts
  claim result.timeline.today == @timeline.today and result.timeline.usages == @timeline.usages

  allocator = @allocator.amended(contracts)
  prove every day: Day {
    if day <= @timeline.today { keeps_rules_on(allocator.ledger, @timeline.usages, day) }
  } by {
    history.amending_keeps_rules(@allocator.ledger, allocator.ledger, @timeline.usages, day)
  }

  Replay { allocator, timeline: @timeline }
}

pub fn Replay.run_to(edit self, last: Day) {
  require last >= @timeline.today
  claim @timeline.today == last
  claim every product: ProductId, day: Day {
    day > old @timeline.today or @short_on(product, day) == (old self).short_on(product, day)
  }

  while @timeline.today < last {
    invariant @timeline.usages == old @timeline.usages
      and old @timeline.today <= @timeline.today <= last
    invariant @allocator.ledger.keeps_past(old @allocator.ledger, old @timeline.today + 1)

    @step_toward(last)
  }

  prove every product: ProductId, day: Day {
    if day <= old @timeline.today { @short_on(product, day) == (old self).short_on(product, day) }
  } by {
    history.past_day_keeps_rules(old @allocator.ledger, @allocator.ledger, @timeline.usages, day)
  }
}

// Goes to the next day on which anything could change, or to `last` if that's sooner.
fn Replay.step_toward(edit self, last: Day) {
  proved require last > @timeline.today
  claim old @timeline.today < @timeline.today <= last
  claim order.keeps_cover(@allocator.ledger, old @allocator.ledger)

  var day: Int = last
  if @timeline.next_change() is some(change) { day = min(day, change) }
  for done, pool in @allocator.ledger.pools {
    invariant @timeline.today < day <= last
    invariant every skipped: Day {
      if @timeline.today <= skipped < day {
        timeline.has_same_use(@timeline.usages, skipped, @timeline.today)
          and every at in 0..done { @allocator.ledger.pools[at].is_same_on(skipped) }
      }
    }

    if pool.next_change() is some(change) { day = min(day, change) }
  }

  // The rules hold on the days that are skipped, and opening the next day leaves those alone.
  spec usages = @timeline.usages
  spec then = @allocator.ledger
  prove every skipped: Day {
    if @timeline.today <= skipped < day { keeps_rules_on(then, usages, skipped) }
  } by {
    history.quiet_day_keeps_rules(@allocator, usages, skipped)
  }

  changes = @timeline.advance(day)
  @allocator.open_day(day, changes)
  prove every past: Day {
    if past < day { keeps_rules_on(@allocator.ledger, usages, past) }
  } by {
    history.past_day_keeps_rules(then, @allocator.ledger, usages, past)
  }

  proof history.today_keeps_rules(@allocator, usages)
}

// How many people lack a license today, for each product that any do.
pub fn Replay.short_by_product(self) -> Map<ProductId, Int> {
  claim every _, count in result { count > 0 }
  claim every product: ProductId {
    (result.get(product) else 0) == @short_on(product, @timeline.today)
  }

  spec ledger = @allocator.ledger
  spec usages = @timeline.usages
  prove every person: PersonId, product: ProductId {
    was_short(ledger, usages, person, product, ledger.today) == ledger.is_short(person, product)
  }

  prove every product: ProductId {
    listed(@allocator.short, product) == @short_on(product, ledger.today)
  } by {
    headcount.lists_count_people(
      @allocator.short,
      product,
      staff(usages),
      person => was_short(ledger, usages, person, product, ledger.today),
    )
  }

  count_listed(@allocator.short)
}

fn count_listed(lists: Map<PersonId, List<ProductId>>) -> Map<ProductId, Int> {
  proved require every _, list in lists { list.all_distinct(product => product) }
  claim every _, count in result { count > 0 }
  claim every product: ProductId { (result.get(product) else 0) == listed(lists, product) }

  var counts = Map<ProductId, Int>()
  spec var people = 0
  for _, list in lists {
    invariant people + _rest.size() == lists.size and 0 <= people

    for done, product in list {
      invariant every each: ProductId {
        (counts.get(each) else 0)
          == lists.entry_list()[..people].count(entry => entry.value.has(each))
            + Int(list[..done].has(each))
      }

      counts.increment(product)
    }

    spec people += 1
  }

  counts
}

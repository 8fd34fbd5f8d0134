// Turns dated records of use into each day's changes.
import ./headcount { demand_on, listed, staff }
import ./order { Change }
import ./terms { Day, PersonId, ProductId, Usage, is_in_use }

// A record opens on its first day, and closes on the day after its last.
data Event { day: Int, person: PersonId, product: ProductId, opens: Bool }

// Lists a product once for each of the person's records that's open.
type Open = Map<PersonId, List<ProductId>>

// `demand` has the number of people who use each product today.
pub type Timeline {
  pub readonly usages: ProofOnly<List<Usage>>,
  pub readonly today: Int,
  pub readonly demand: Map<ProductId, Int> = Map(),
  events: List<Event>,
  next_event: Size = 0,
  open: Open = Map(),
}
  claim lists_records(@events, @usages) and is_split(@events, @next_event, @today)
  claim lists_open(@open, @events[..@next_event]) and shows_use(@open, @usages, @today)
  claim counts_open(@demand, @open)
  claim every method { @usages == old @usages }

// How many records of this person and product the events open, less those that they close.
spec fn balance(events: [Event], person: PersonId, product: ProductId) -> Int {
  events.sum(event => effect(event, person, product))
}

spec fn balance_on(events: [Event], person: PersonId, product: ProductId, day: Int) -> Int {
  events.sum(event => if event.day <= day { effect(event, person, product) } else { 0 })
}

spec fn effect(event: Event, person: PersonId, product: ProductId) -> Int {
  if event.person != person or event.product != product { 0 } else if event.opens { 1 } else { -1 }
}

spec fn lists_records(events: [Event], usages: [Usage]) -> Bool {
  every person: PersonId, product: ProductId, day: Day {
    balance_on(events, person, product, day)
      == usages.count(usage => usage.includes(person, product, day))
  }
}

// Says that the events are in order, and that those before `next` are the ones up to this day.
spec fn is_split(events: [Event], next: Size, day: Int) -> Bool {
  next <= events.size
    and (every later in 0..events.size {
      every earlier in 0..later { events[earlier].day <= events[later].day }
    })
    and every at, event in events { (at < next) == (event.day <= day) }
}

spec fn open_count(open: Open, person: PersonId, product: ProductId) -> Int {
  if open.get(person) is some(products) { products.count_of(product) } else { 0 }
}

spec fn lists_open(open: Open, events: [Event]) -> Bool {
  every person: PersonId, product: ProductId {
    open_count(open, person, product) == balance(events, person, product)
  }
}

spec fn counts_open(demand: Map<ProductId, Int>, open: Open) -> Bool {
  every product: ProductId { (demand.get(product) else 0) == listed(open, product) }
}

spec fn shows_use(open: Open, usages: [Usage], day: Int) -> Bool {
  every person: PersonId, product: ProductId {
    (open_count(open, person, product) > 0) == is_in_use(usages, person, product, day)
  }
}

proof fn open_records_show_use(open: Open, events: [Event], next: Size, usages: [Usage], day: Day) {
  require lists_records(events, usages),
    is_split(events, next, day),
    lists_open(open, events[..next])
  claim shows_use(open, usages, day)

  prove every person: PersonId, product: ProductId {
    balance(events[..next], person, product) == balance_on(events, person, product, day)
  }

  prove every person: PersonId, product: ProductId {
    (open_count(open, person, product) > 0) == is_in_use(usages, person, product, day)
  } by {
    count_range(usages, usage => usage.includes(person, product, day))
    prove open_count(open, person, product) == balance_on(events, person, product, day)
  }
}

// It starts on the day before any record could.
pub fn Timeline.new(usages: [Usage]) -> Timeline {
  claim result.usages == usages and result.today == terms.start_of_time - 1

  var events = List<Event>()
  for done, Usage { person, product, first, last } in usages {
    invariant lists_records(events, usages[..done])
    invariant every event in events { event.day >= terms.start_of_time }

    events.push(Event { day: first, person, product, opens: true })
    events.push(Event { day: last + 1, person, product, opens: false })
  }

  events.sort_by_int(event => event.day)
  Timeline { usages: proof_only(usages), today: terms.start_of_time - 1, events }
}

// `demand` counts each person once, however their records overlap.
pub proof fn Timeline.demand_counts_people(self) {
  claim every product: ProductId {
    (@demand.get(product) else 0) == demand_on(@usages, product, @today)
  } by {
    headcount.lists_count_people(
      @open,
      product,
      staff(@usages),
      person => is_in_use(@usages, person, product, @today),
    )
  }
}

// Says that the records give everyone the same products on both days.
pub spec fn has_same_use(usages: [Usage], a: Int, b: Int) -> Bool {
  every person: PersonId, product: ProductId {
    is_in_use(usages, person, product, a) == is_in_use(usages, person, product, b)
  }
}

// The next day on which a record opens or closes.
pub fn Timeline.next_change(self) -> Int? {
  claim if result is some(day) { day > @today }
  claim every day: Day {
    if @today <= day < (result else day + 1) { has_same_use(@usages, day, @today) }
  }

  prove every day: Day {
    if @today <= day < (@events.get(@next_event)?.day else day + 1) {
      shows_use(@open, @usages, day)
    }
  } by {
    open_records_show_use(@open, @events, @next_event, @usages, day)
  }

  @events.get(@next_event)?.day
}

// Each person gets one change, after all of the events up to that day. So someone who goes straight
// from one record to the next keeps their license.
pub fn Timeline.advance(edit self, day: Day) -> List<Change> {
  proved require day >= @today
  claim @today == day and result.all_distinct(change => change.person)
  claim every change in result { change.needs.all_distinct(product => product) }
  claim every change in result {
    every product: ProductId {
      change.needs.has(product) == is_in_use(@usages, change.person, product, day)
    }
  }

  claim every person: PersonId, product: ProductId {
    result.any(change => change.person == person)
      or is_in_use(@usages, person, product, day) == is_in_use(@usages, person, product, old @today)
  }

  var changed = Set<PersonId>()
  while @events.get(@next_event) is some(event) and event.day <= day {
    invariant @next_event <= @events.size and lists_open(@open, @events[..@next_event])
    invariant counts_open(@demand, @open)
    invariant every at in 0..@next_event { @events[at].day <= day }
    invariant every person: PersonId, product: ProductId {
      changed.has(person)
        or open_count(@open, person, product) == open_count(old @open, person, product)
    }

    changed.add(event.person)
    count(edit @open, edit @demand, event)
    @next_event += 1
  }

  @today = day
  proof open_records_show_use(@open, @events, @next_event, @usages, day)
  changed.map(person => Change { person, needs: products_of(@open, person) })
}

fn products_of(open: Open, person: PersonId) -> List<ProductId> {
  claim result.all_distinct(product => product)
  claim every product: ProductId {
    result.has(product) == (open_count(open, person, product) > 0)
  }

  Set.of(open[person]).into_list()
}

fn count(edit open: Open, edit demand: Map<ProductId, Int>, event: Event) {
  proved require counts_open(demand, open)
  claim counts_open(demand, open)
  claim every person: PersonId, product: ProductId {
    open_count(open, person, product)
      == open_count(old open, person, product) + effect(event, person, product)
  }

  edit products = open.get_or_insert(event.person, [])
  if event.opens {
    if not products.has(event.product) { demand.increment(event.product) }
    products.push(event.product)
  } else {
    products.remove(products.find(event.product) else panic("a record opens before it closes"))
    if not products.has(event.product) { demand[event.product] -= 1 }
  }
}

// Runs through the records from their very beginning, since who holds a license today, and which
// ones are resting, depends on every day before. Days on which nothing can change are skipped.
import ./order { Allocator, Change }
import ./terms { Day, PersonId, ProductId, Terms, Usage }

// A record opens on its first day, and closes on the day after its last.
data Event { day: Int, person: PersonId, product: ProductId, opens: Bool }

// `demand` has the number of people who use each product today. `open` lists a product once for
// each of the person's records that's open.
pub type Replay {
  pub readonly allocator: Allocator,
  pub readonly demand: Map<ProductId, Int> = Map(),
  events: List<Event>,
  next_event: Size = 0,
  open: Map<PersonId, List<ProductId>> = Map(),
}

pub fn Replay.new(contracts: [Terms], usages: [Usage]) -> Replay {
  var events = List<Event>()
  for Usage { person, product, first, last } in usages {
    events.push(Event { day: first, person, product, opens: true })
    events.push(Event { day: last + 1, person, product, opens: false })
  }

  events.sort_by_int(event => event.day)
  Replay { allocator: Allocator(contracts, terms.start_of_time), events }
}

pub fn Replay.run_to(edit self, last: Day) {
  require last >= @allocator.ledger.today

  loop {
    var day: Int = last
    if @events.get(@next_event) is some(event) { day = min(day, event.day) }
    for pool in @allocator.ledger.pools {
      if pool.next_change() is some(change) { day = min(day, change) }
    }

    changes = @take_changes(day)
    @allocator.open_day(day, changes)
    if day == last { return }
  }
}

// How many people lack a license today, for each product that any do.
pub fn Replay.short_by_product(self) -> Map<ProductId, Int> {
  var counts = Map<ProductId, Int>()
  for _, missing in @allocator.short {
    for product in missing { counts.increment(product) }
  }

  counts
}

// Each person gets one change, after all of the day's events. So someone who goes straight from one
// record to the next keeps their license.
fn Replay.take_changes(edit self, day: Day) -> List<Change> {
  var changed = Set<PersonId>()
  while @events.get(@next_event) is some(event) and event.day == day {
    changed.add(event.person)
    @count(event)
    @next_event += 1
  }

  changed.map(person => Change { person, needs: Set.of(@open[person]).into_list() })
}

fn Replay.count(edit self, event: Event) {
  edit products = @open.get_or_insert(event.person, [])
  if event.opens {
    if not products.has(event.product) { @demand.increment(event.product) }
    products.push(event.product)
  } else {
    products.remove(products.find(event.product) else panic("a record opens before it closes"))
    if not products.has(event.product) { @demand[event.product] -= 1 }
  }
}

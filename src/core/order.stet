// The order in which licenses are applied, as README.md states it.
import ./ledger { Ledger }
import ./terms { Day, PersonId, ProductId, Terms }

// All that a person uses, from a day on.
pub data Change { person: PersonId, needs: List<ProductId> }

// The ledger's contracts are in order of preference. `short` has the products that each person
// lacks a license for, and `offers` has the contracts that include each product.
pub type Allocator {
  pub readonly ledger: Ledger,
  pub readonly short: Map<PersonId, List<ProductId>> = Map(),
  offers: Map<ProductId, List<Size>>,
}
  claim every person: PersonId { is_noted(@short, @ledger, person) }
  claim has_no_repeats(@short)
  claim lists_offers(@offers, @ledger.contracts)
  claim every method { @ledger.keeps_past(old @ledger, @ledger.today) }

spec fn is_noted(short: Map<PersonId, List<ProductId>>, ledger: Ledger, person: PersonId) -> Bool {
  every product: ProductId {
    (short.get(person) is some(missing) and missing.has(product))
      == ledger.is_short(person, product)
  }
}

spec fn has_no_repeats(short: Map<PersonId, List<ProductId>>) -> Bool {
  every _, missing in short { missing.all_distinct(product => product) }
}

spec fn lists_offers(offers: Map<ProductId, List<Size>>, contracts: [Terms]) -> Bool {
  every product: ProductId, at: Size {
    (offers.get(product) is some(listed) and listed.has(at))
      == (at < contracts.size and contracts[at].products.has(product))
  }
}

// Narrow contracts come first, which saves suites for those who need them. Then come those that
// last longest, so that what's left idle is in the contracts that are next up for renewal.
pub fn Allocator.new(contracts: [Terms], today: Day) -> Allocator {
  claim result.ledger.today == today and is_permutation(result.ledger.contracts, contracts)
  claim every person: PersonId, product: ProductId { not result.ledger.is_using(person, product) }

  preferred = contracts.sorted_by(terms => (terms.products.size, -terms.last, Int(terms.id)))
  offers = index_offers(preferred)
  Allocator { ledger: Ledger(preferred, today), offers }
}

fn index_offers(contracts: [Terms]) -> Map<ProductId, List<Size>> {
  claim lists_offers(result, contracts)

  var offers = Map<ProductId, List<Size>>()
  for at, terms in contracts {
    for done, product in terms.products {
      invariant every each: ProductId, other: Size {
        (offers.get(each) is some(listed) and listed.has(other))
          == ((other < at and contracts[other].products.has(each))
            or (other == at and terms.products[..done].has(each)))
      }

      offers.get_or_insert(product, []).push(at)
    }
  }

  offers
}

// Moves on to a later day, and gives out that day's licenses.
pub fn Allocator.open_day(edit self, day: Day, changes: [Change]) {
  require day >= @ledger.today
  proved require every change in changes { change.needs.all_distinct(product => product) }
  claim @ledger.today == day and has_changed(@ledger, old @ledger, changes)

  // Nobody loses cover for a product that they use, unless its contract has ended.
  claim if changes.all_distinct(change => change.person) { keeps_cover(@ledger, old @ledger) }

  // Nobody is left short of a product while a license for it could be theirs.
  claim every person: PersonId { not @could_help(person) }

  @apply(day, changes)

  // A suite can free a separate license for someone who has had their turn, so go round again.
  // This ends, since each license that's given leaves its holder short of fewer products.
  loop {
    if not @serve_round() { return }
  }
}

// Says that each person uses just what their last change lists, or with none, what they used
// before.
pub spec fn has_changed(after: Ledger, before: Ledger, changes: [Change]) -> Bool {
  every person: PersonId, product: ProductId {
    after.is_using(person, product)
      == if changes.last_where(change => change.person == person) is some(change) {
        change.needs.has(product)
      } else {
        before.is_using(person, product)
      }
  }
}

// Says that nobody is short of a product for which they held a license that's still in force.
pub spec fn keeps_cover(after: Ledger, before: Ledger) -> Bool {
  every person: PersonId, product: ProductId {
    if before.is_licensed(person, product, after.today) { not after.is_short(person, product) }
  }
}

spec fn adds_no_shortage(after: Ledger, before: Ledger) -> Bool {
  every person: PersonId, product: ProductId {
    if after.is_short(person, product) { before.is_short(person, product) }
  }
}

pub spec fn Allocator.could_help(self, person: PersonId) -> Bool {
  any pool in @ledger.pools {
    pool.can_assign(person)
      and any product in pool.terms.products { @ledger.is_short(person, product) }
  }
}

fn Allocator.apply(edit self, day: Day, changes: [Change]) {
  proved require day >= @ledger.today
  proved require every change in changes { change.needs.all_distinct(product => product) }
  claim @ledger.today == day and has_changed(@ledger, old @ledger, changes)
  claim if changes.all_distinct(change => change.person) { keeps_cover(@ledger, old @ledger) }

  lapsed = @ledger.advance(day)
  for done, person in lapsed {
    invariant every other: PersonId {
      lapsed[done..].has(other) or is_noted(@short, @ledger, other)
    }

    note_shortage(edit @short, @ledger, person)
  }

  for done, change in changes {
    invariant has_changed(@ledger, old @ledger, changes[..done])
    invariant if changes.all_distinct(each => each.person) { keeps_cover(@ledger, old @ledger) }
    invariant every person: PersonId, product: ProductId {
      changes[..done].any(each => each.person == person)
        or @ledger.is_licensed(person, product, day)
          == (old @ledger).is_licensed(person, product, day)
    }

    invariant every other: PersonId { is_noted(@short, @ledger, other) }

    @ledger.set_needs(change.person, change.needs)
    note_shortage(edit @short, @ledger, change.person)
  }
}

fn note_shortage(edit short: Map<PersonId, List<ProductId>>, ledger: Ledger, person: PersonId) {
  claim is_noted(short, ledger, person)
  claim if has_no_repeats(old short) { has_no_repeats(short) }
  claim every other: PersonId {
    other == person or short.get(other) == (old short).get(other)
  }

  missing = ledger.uncovered(person)
  if missing.is_empty() { _ = short.swap_remove(person) } else { short[person] = missing }
}

// Gives a turn to everyone who's short, starting with those who lack the most. Returns whether
// anyone was given a license.
fn Allocator.serve_round(edit self) -> Bool {
  claim @ledger.today == old @ledger.today and @ledger.has_same_use(old @ledger)
  claim adds_no_shortage(@ledger, old @ledger)
  claim result or every person: PersonId { not @could_help(person) }

  queue = @short.keys().sorted_by(person => (-@short[person].size, Int(person)))
  var has_given = false
  for done, person in queue {
    invariant has_given
      or (identical(self, old self) and every served in queue[..done] { not @could_help(served) })

    if @serve(person) { has_given = true }
  }

  has_given
}

// Gives the person licenses for as long as one would help. Returns whether any did.
fn Allocator.serve(edit self, person: PersonId) -> Bool {
  claim @ledger.today == old @ledger.today and @ledger.has_same_use(old @ledger)
  claim adds_no_shortage(@ledger, old @ledger)
  claim result or (identical(self, old self) and not @could_help(person))

  var has_given = false
  while @best_offer(person) is some(at) {
    @ledger.grant(person, at)
    note_shortage(edit @short, @ledger, person)
    has_given = true
  }

  has_given
}

// The contract that covers the most of what the person lacks. In a tie, their own resting license
// wins, since nobody else could use it, and then the preferred contract.
fn Allocator.best_offer(self, person: PersonId) -> Size? {
  claim result is not none or not @could_help(person)
  claim if result is some(at) {
    at < @ledger.pools.size
      and @ledger.pools[at].can_assign(person)
      and not @ledger.pools[at].covers(person)
  }

  missing = try @short.get(person)
  open = missing.flat_map(product => @open_offers(person, product))
  open.min_by(at => {
    pool = @ledger.pools[at]
    gain = missing.count(product => pool.terms.products.has(product))
    (-gain, not pool.is_resting_for(person), at)
  })
}

fn Allocator.open_offers(self, person: PersonId, product: ProductId) -> List<Size> {
  claim every at: Size {
    result.has(at)
      == (at < @ledger.pools.size
        and @ledger.pools[at].terms.products.has(product)
        and @ledger.pools[at].can_assign(person))
  }

  listed = @offers.get(product) else return []
  listed.filter(at => @ledger.pools[at].can_assign(person))
}

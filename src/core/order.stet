// The order in which licenses are applied, as README.md states it.
part moves

import ./ledger { Ledger }
import ./offers { Offers }
import ./pool { Pool }
import ./terms { Day, PersonId, ProductId, Terms }

// All that a person uses, from a day on.
pub data Change { person: PersonId, needs: List<ProductId> }

// The ledger's contracts are in order of preference. `short` has the products that each person
// lacks a license for.
pub type Allocator {
  pub readonly ledger: Ledger,
  pub readonly short: Map<PersonId, List<ProductId>> = Map(),
}
  claim every person: PersonId { is_noted(@short, @ledger, person) }
  claim has_no_repeats(@short)
  claim every method { @ledger.keeps_past(old @ledger, @ledger.today) }

spec fn is_noted(short: Map<PersonId, List<ProductId>>, ledger: Ledger, person: PersonId) -> Bool {
  every product: ProductId {
    (short.get(person) is some(missing) and missing.has(product))
      == ledger.is_short(person, product)
  }
}

spec fn has_no_repeats(short: Map<PersonId, List<ProductId>>) -> Bool {
  every _, missing in short { missing.all_distinct(product => product) }
}

// Narrow contracts come first, which saves suites for those who need them. Then come those that
// last longest, so that what's left idle is in the contracts that are next up for renewal.
pub fn Allocator.new(contracts: [Terms], today: Day) -> Allocator {
  claim result.ledger.today == today and is_permutation(result.ledger.contracts, contracts)
  claim every person: PersonId, product: ProductId { not result.ledger.is_using(person, product) }

  preferred = contracts.sorted_by(terms => (terms.products.size, -terms.last, Int(terms.id)))
  Allocator { ledger: Ledger(preferred, today) }
}

// Moves on to a later day, and gives out that day's licenses.
pub fn Allocator.open_day(edit self, day: Day, changes: [Change]) {
  require day >= @ledger.today
  proved require every change in changes { change.needs.all_distinct(product => product) }
  claim @ledger.today == day and has_changed(@ledger, old @ledger, changes)

  // Nobody loses cover for a product that they use, unless its contract has ended.
  claim if changes.all_distinct(change => change.person) { keeps_cover(@ledger, old @ledger) }

  // Nobody is left short of a product while a license for it could be theirs.
  claim every person: PersonId { not @could_help(person) }

  // No day ends with a wanted contract whose holder can move.
  claim not @could_make_room()

  @apply(day, changes)
  if @short.is_empty() { return }

  // A suite can free a separate license for someone who has had their turn, so go round again.
  // This ends, since each license that's given leaves its holder short of fewer products, and each
  // move is from a contract whose products someone lacks to one whose products nobody does.
  var offers = Offers(@ledger.pools)
  loop {
    // Licenses that are freed on the way get listed too.
    invariant offers.miss_none(@ledger.pools)

    if not @serve_round(edit offers) and not @make_room(edit offers) { return }
  }
}

// Says that each person uses just what their last change lists, or with none, what they used
// before.
pub spec fn has_changed(after: Ledger, before: Ledger, changes: [Change]) -> Bool {
  every person: PersonId, product: ProductId {
    after.is_using(person, product)
      == if changes.last_where(change => change.person == person) is some(change) {
        change.needs.has(product)
      } else {
        before.is_using(person, product)
      }
  }
}

// Says that nobody is short of a product for which they held a license that's still in force.
pub spec fn keeps_cover(after: Ledger, before: Ledger) -> Bool {
  every person: PersonId, product: ProductId {
    if before.is_licensed(person, product, after.today) { not after.is_short(person, product) }
  }
}

spec fn adds_no_shortage(after: Ledger, before: Ledger) -> Bool {
  every person: PersonId, product: ProductId {
    if after.is_short(person, product) { before.is_short(person, product) }
  }
}

pub spec fn Allocator.could_help(self, person: PersonId) -> Bool {
  any pool in @ledger.pools {
    pool.can_assign(person)
      and any product in pool.terms.products { @ledger.is_short(person, product) }
  }
}

fn Allocator.apply(edit self, day: Day, changes: [Change]) {
  proved require day >= @ledger.today
  proved require every change in changes { change.needs.all_distinct(product => product) }
  claim @ledger.today == day and has_changed(@ledger, old @ledger, changes)
  claim if changes.all_distinct(change => change.person) { keeps_cover(@ledger, old @ledger) }

  // Several of one person's contracts may end together.
  lapsed = Set.of(@ledger.advance(day)).into_list()
  for done, person in lapsed {
    invariant every other: PersonId {
      lapsed[done..].has(other) or is_noted(@short, @ledger, other)
    }

    note_shortage(edit @short, @ledger, person)
  }

  for done, change in changes {
    invariant has_changed(@ledger, old @ledger, changes[..done])
    invariant if changes.all_distinct(each => each.person) { keeps_cover(@ledger, old @ledger) }
    invariant every person: PersonId, product: ProductId {
      changes[..done].any(each => each.person == person)
        or @ledger.is_licensed(person, product, day)
          == (old @ledger).is_licensed(person, product, day)
    }

    invariant every other: PersonId { is_noted(@short, @ledger, other) }

    @ledger.set_needs(change.person, change.needs)
    note_shortage(edit @short, @ledger, change.person)
  }
}

fn note_shortage(edit short: Map<PersonId, List<ProductId>>, ledger: Ledger, person: PersonId) {
  claim is_noted(short, ledger, person)
  claim if has_no_repeats(old short) { has_no_repeats(short) }
  claim every other: PersonId {
    other == person or short.get(other) == (old short).get(other)
  }

  missing = ledger.uncovered(person)
  if missing.is_empty() { _ = short.swap_remove(person) } else { short[person] = missing }
}

fn cross_off(edit short: Map<PersonId, List<ProductId>>, person: PersonId, covered: [ProductId]) {
  claim if has_no_repeats(old short) { has_no_repeats(short) }
  claim every other: PersonId, product: ProductId {
    (short.get(other) is some(missing) and missing.has(product))
      == ((old short).get(other) is some(missing)
        and missing.has(product)
        and not (other == person and covered.has(product)))
  }

  missing = short[person].filter(product => not covered.has(product))
  if missing.is_empty() { _ = short.swap_remove(person) } else { short[person] = missing }
}

// Gives a turn to everyone who's short, starting with those who lack the most. Returns whether
// anyone was given a license.
fn Allocator.serve_round(edit self, edit offers: Offers) -> Bool {
  proved require offers.miss_none(@ledger.pools)
  claim offers.miss_none(@ledger.pools)
  claim @ledger.today == old @ledger.today and @ledger.has_same_use(old @ledger)
  claim adds_no_shortage(@ledger, old @ledger)
  claim result or every person: PersonId { not @could_help(person) }

  queue = @short.keys().sorted_by(person => (-@short[person].size, Int(person)))
  var has_given = false
  for done, person in queue {
    invariant has_given
      or (identical(self, old self) and every served in queue[..done] { not @could_help(served) })

    if @serve(person, edit offers) { has_given = true }
  }

  has_given
}

// Gives the person licenses for as long as one would help. Returns whether any did.
fn Allocator.serve(edit self, person: PersonId, edit offers: Offers) -> Bool {
  proved require offers.miss_none(@ledger.pools)
  claim offers.miss_none(@ledger.pools)
  claim @ledger.today == old @ledger.today and @ledger.has_same_use(old @ledger)
  claim adds_no_shortage(@ledger, old @ledger)
  claim result or (identical(self, old self) and not @could_help(person))

  var has_given = false
  while @best_offer(person, offers) is some(at) {
    for freed in @ledger.grant(person, at) { offers.add(freed, @ledger.contracts[freed].products) }
    cross_off(edit @short, person, @ledger.contracts[at].products)
    has_given = true
  }

  has_given
}

// The contract that covers the most of what the person lacks. In a tie, their own resting license
// wins, since nobody else could use it, and then the preferred contract.
fn Allocator.best_offer(self, person: PersonId, offers: Offers) -> Size? {
  proved require offers.miss_none(@ledger.pools)
  claim result is not none or not @could_help(person)
  claim if result is some(at) {
    at < @ledger.pools.size
      and @ledger.pools[at].can_assign(person)
      and not @ledger.pools[at].covers(person)
  }

  missing = try @short.get(person)
  prove every pool in @ledger.pools {
    if pool.covers(person) {
      every product in pool.terms.products { not missing.has(product) }
    }
  }

  ranks =
    offers.to_ask(person, missing).filter_map(at => rank(@ledger.pools[at], at, person, missing))
  (try ranks.min()).2
}

// The least rank is the best. A contract has none if it can't help.
fn rank(pool: Pool, at: Size, person: PersonId, missing: [ProductId]) -> (Int, Bool, Size)? {
  claim (result is not none)
    == (pool.can_assign(person) and any product in pool.terms.products { missing.has(product) })
  claim if result is some(found) { found.2 == at }

  if not pool.can_assign(person) { return none }
  gain = pool.terms.products.count(product => missing.has(product))
  if gain == 0 { none } else { (-gain, not pool.is_resting_for(person), at) }
}

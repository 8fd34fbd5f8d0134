// The order in which licenses are applied, as README.md states it.
part moves, proofs/order

import sorted { SortedSet }
import ./holders { Holders }
import ./ledger { Ledger }
import ./lines { Lines, Place }
import ./offers { Offers, is_destination, stands_for }
import ./pool { Pool }
import ./terms { Day, PersonId, ProductId, Terms }

// All that a person uses, from a day on.
pub data Change { person: PersonId, needs: List<ProductId> }

// The ledger's contracts are in order of preference. `short` has the products that each person
// lacks a license for.
pub type Allocator {
  pub readonly ledger: Ledger,
  pub readonly short: Map<PersonId, List<ProductId>> = Map(),
  lines: Lines = Lines(),
  holders: Holders = Holders(),
}
  claim every person: PersonId { is_noted(@short, @ledger, person) }
  claim has_no_repeats(@short)
  claim @lines.show(@short)
  claim @holders.show(@ledger)
  claim every method { @ledger.keeps_past(old @ledger, @ledger.today) }

spec fn is_noted(short: Map<PersonId, List<ProductId>>, ledger: Ledger, person: PersonId) -> Bool {
  every product: ProductId {
    (short.get(person) is some(missing) and missing.has(product))
      == ledger.is_short(person, product)
  }
}

spec fn has_no_repeats(short: Map<PersonId, List<ProductId>>) -> Bool {
  every _, missing in short { missing.all_distinct(product => product) }
}

// Narrow contracts come first, which saves suites for those who need them. Then come those that
// began last. Last days play no part, or extending a contract would change the past.
pub fn Allocator.new(contracts: [Terms], today: Day) -> Allocator {
  claim result.ledger.today == today and is_permutation(result.ledger.contracts, contracts)
  claim every person: PersonId, product: ProductId { not result.ledger.is_using(person, product) }

  preferred = contracts.sorted_by(terms => (terms.products.size, -terms.first, Int(terms.id)))
  Allocator { ledger: Ledger(preferred, today) }
}

pub fn Allocator.amended(self, contracts: [Terms]) -> Allocator {
  proved require @ledger.can_amend(contracts)
  claim result.ledger.contracts == contracts and result.ledger.amends(@ledger)
  claim every person: PersonId { @could_help(person) or not result.could_help(person) }
  claim @could_make_room() or not result.could_make_room()

  ledger = @ledger.amended(contracts)
  prove every at, pool in ledger.pools {
    every person: PersonId { pool.covers(person) == @ledger.pools[at].covers(person) }
  }

  prove every person: PersonId, product: ProductId {
    ledger.is_short(person, product) == @ledger.is_short(person, product)
  }

  prove every person: PersonId, from: Size, to: Size {
    if can_move(ledger, person, from, to) {
      can_move(@ledger, person, from, to) and identical(ledger.pools[from], @ledger.pools[from])
    }
  }

  proof @holders.still_show(ledger, @ledger)
  Allocator { ledger, short: @short, lines: @lines, holders: @holders }
}

// Moves on to a later day, and gives out that day's licenses.
pub fn Allocator.open_day(edit self, day: Day, changes: [Change]) {
  require day >= @ledger.today
  proved require every change in changes { change.needs.all_distinct(product => product) }
  claim @ledger.today == day and has_changed(@ledger, old @ledger, changes)

  // Nobody loses cover for a product that they use, unless its contract has ended.
  claim if changes.all_distinct(change => change.person) { keeps_cover(@ledger, old @ledger) }

  // Nobody is left short of a product while a license for it could be theirs.
  claim every person: PersonId { not @could_help(person) }

  // No day ends with a wanted contract whose holder can move.
  claim not @could_make_room()

  @apply(day, changes)
  if @short.is_empty() { return }

  var offers = Offers(@ledger.pools)
  var in_force = Set.of(@ledger.positions(pool => pool.terms.is_in_force(day)))
  _ = @give_out(edit in_force, edit offers)
  @make_room(edit offers)
}

// Says that each person uses just what their last change lists, or with none, what they used
// before.
pub spec fn has_changed(after: Ledger, before: Ledger, changes: [Change]) -> Bool {
  every person: PersonId, product: ProductId {
    after.is_using(person, product)
      == if changes.last_where(change => change.person == person) is some(change) {
        change.needs.has(product)
      } else {
        before.is_using(person, product)
      }
  }
}

// Says that nobody is short of a product for which they held a license that's still in force.
pub spec fn keeps_cover(after: Ledger, before: Ledger) -> Bool {
  every person: PersonId, product: ProductId {
    if before.is_licensed(person, product, after.today) { not after.is_short(person, product) }
  }
}

// Says that it's the same day, with the same use, and that nobody is short who wasn't before.
spec fn only_helps(after: Ledger, before: Ledger) -> Bool {
  after.today == before.today
    and after.has_same_use(before)
    and every person: PersonId, product: ProductId {
      if after.is_short(person, product) { before.is_short(person, product) }
    }
}

pub spec fn Allocator.could_help(self, person: PersonId) -> Bool {
  any pool in @ledger.pools { helps(pool, @ledger, person) }
}

spec fn Allocator.has_given_all(self) -> Bool {
  every person: PersonId { not @could_help(person) }
}

spec fn helps(pool: Pool, ledger: Ledger, person: PersonId) -> Bool {
  pool.can_assign(person)
    and any product in pool.terms.products { ledger.is_short(person, product) }
}

// Says that no other contract has a license for anyone who's short of one of its products.
spec fn has_all_that_help(contracts: Set<Size>, ledger: Ledger) -> Bool {
  every at, pool in ledger.pools {
    contracts.has(at) or every person: PersonId { not helps(pool, ledger, person) }
  }
}

fn Allocator.apply(edit self, day: Day, changes: [Change]) {
  proved require day >= @ledger.today
  proved require every change in changes { change.needs.all_distinct(product => product) }
  claim @ledger.today == day and has_changed(@ledger, old @ledger, changes)
  claim if changes.all_distinct(change => change.person) { keeps_cover(@ledger, old @ledger) }

  // Several of one person's contracts may end together.
  lapsed = Set.of(@ledger.advance(day)).into_list()
  for done, person in lapsed {
    invariant every other: PersonId {
      lapsed[done..].has(other) or is_noted(@short, @ledger, other)
    }

    invariant @holders.show(old @ledger)
    invariant every other in lapsed[..done] { @holders.changed.has(other) }

    @holders.note_change(person)
    note_shortage(edit @short, edit @lines, @ledger, person)
  }

  proof @holders.still_show(@ledger, old @ledger)
  for done, change in changes {
    invariant has_changed(@ledger, old @ledger, changes[..done])
    invariant if changes.all_distinct(each => each.person) { keeps_cover(@ledger, old @ledger) }
    invariant every person: PersonId, product: ProductId {
      changes[..done].any(each => each.person == person)
        or @ledger.is_licensed(person, product, day)
          == (old @ledger).is_licensed(person, product, day)
    }

    invariant every other: PersonId { is_noted(@short, @ledger, other) }

    @holders.note_change(change.person)
    @ledger.set_needs(change.person, change.needs)
    note_shortage(edit @short, edit @lines, @ledger, change.person)
  }
}

fn note_shortage(
  edit short: Map<PersonId, List<ProductId>>,
  edit waiting: Lines,
  ledger: Ledger,
  person: PersonId,
) {
  proved require waiting.show(short)
  claim waiting.show(short) and is_noted(short, ledger, person)
  claim if has_no_repeats(old short) { has_no_repeats(short) }
  claim every other: PersonId {
    other == person or short.get(other) == (old short).get(other)
  }

  missing = ledger.uncovered(person)
  if short.get(person) is some(before) {
    if before == missing { return }
    waiting.leave(person, before)
  }

  waiting.join(person, missing)
  if missing.is_empty() { _ = short.swap_remove(person) } else { short[person] = missing }
}

// Gives out these contracts' licenses, until nobody can take one. It adds the contracts of any that
// are freed on the way, and returns the people who had a turn.
fn Allocator.give_out(edit self, edit to_give: Set<Size>, edit offers: Offers) -> List<PersonId> {
  proved require offers.miss_none(@ledger.pools) and has_all_that_help(to_give, @ledger)
  claim offers.miss_none(@ledger.pools) and only_helps(@ledger, old @ledger)
  claim every person: PersonId { not @could_help(person) }

  var served = List<PersonId>()

  // A suite can free a separate license for someone who has had their turn, so go round again.
  // This ends, since each license that's given leaves its holder short of fewer products.
  loop {
    turns = @turns(to_give, offers)
    if turns.is_empty() { return served }
    served.append(@serve_round(SortedSet.of(turns), edit to_give, edit offers))
  }
}

// Those who could take a license at the start of a round.
fn Allocator.turns(self, to_give: Set<Size>, offers: Offers) -> List<Place> {
  proved require offers.miss_none(@ledger.pools) and has_all_that_help(to_give, @ledger)
  claim not result.is_empty() or @has_given_all()

  firsts = @first_takers(offers)
  owners = to_give.keys().flat_map(at => @owners(@ledger.pools[at]))
  prove not owners.is_empty() or every pool in @ledger.pools {
    pool.has_idle() or every person: PersonId { not helps(pool, @ledger, person) }
  }

  firsts + owners
}

// The first in line for each product that has an idle license.
fn Allocator.first_takers(self, offers: Offers) -> List<Place> {
  proved require offers.miss_none(@ledger.pools)
  claim not result.is_empty() or every pool in @ledger.pools {
    not pool.has_idle() or every person: PersonId { not helps(pool, @ledger, person) }
  }

  proof @short_are_in_line()
  @lines.products()
    .filter(product => offers.has_idle(product, @ledger.pools))
    .filter_map(product => @lines.first(product))
}

// Those in line who could use their own resting license.
fn Allocator.owners(self, pool: Pool) -> List<Place> {
  claim not result.is_empty()
    or pool.has_idle()
    or every person: PersonId { not helps(pool, @ledger, person) }

  proof @short_are_in_line()
  if not pool.terms.is_in_force(pool.today) or not @lines.has_any(pool.terms.products) { return [] }
  pool.resting().filter_map(person => {
    missing = try @short.get(person)
    if not missing.any(product => pool.terms.products.has(product)) { return none }
    lines.place_of(person, missing)
  })
}

// Gives a turn to each of these people, and to whoever's next in line while a product has an idle
// license. Anyone else's turn would give them nothing. Returns those who had one.
fn Allocator.serve_round(
  edit self,
  take turns: SortedSet<Place>,
  edit to_give: Set<Size>,
  edit offers: Offers,
) -> List<PersonId> {
  proved require offers.miss_none(@ledger.pools) and has_all_that_help(to_give, @ledger)
  claim offers.miss_none(@ledger.pools) and has_all_that_help(to_give, @ledger)
  claim only_helps(@ledger, old @ledger)

  var served = Set<PersonId>()
  while turns.pop_first() is some(place) {
    person = place.person
    served.add(person)
    var products = copy @short[person]
    for freed in @serve(person, edit offers) {
      to_give.add(freed)
      products.extend(@ledger.contracts[freed].products)
    }

    for product in products {
      if offers.has_idle(product, @ledger.pools)
          and @lines.next(product, place, served) is some(next) {
        _ = turns.add(next)
      }
    }
  }

  served.into_list()
}

// Gives the person licenses for as long as one would help. Returns the contracts of those that this
// frees.
fn Allocator.serve(edit self, person: PersonId, edit offers: Offers) -> List<Size> {
  proved require offers.miss_none(@ledger.pools)
  claim offers.miss_none(@ledger.pools) and only_helps(@ledger, old @ledger)
  claim not @could_help(person)
  claim every at, pool in @ledger.pools {
    result.has(at) or pool.offers_no_more((old @ledger.pools)[at])
  }

  @holders.note_change(person)
  var missing = copy @short[person], freed = List<Size>()
  loop {
    invariant is_serving(@ledger, old @ledger, person, missing, freed)
      and offers.miss_none(@ledger.pools)

    ranks = ranked_offers(@ledger, person, missing, offers)
    if ranks.is_empty() { break }
    take_in_order(ranks, person, edit missing, edit freed, edit @ledger, edit offers)
  }

  proof @holders.still_show(@ledger, old @ledger)
  note_shortage(edit @short, edit @lines, @ledger, person)
  freed
}

// Gives the person a license from each of these contracts, until they have to be ranked again.
// Taking a license makes no other rank better, so the next is still the best unless its own has
// changed.
fn take_in_order(
  ranks: [Rank],
  person: PersonId,
  edit missing: List<ProductId>,
  edit freed: List<Size>,
  edit ledger: Ledger,
  edit offers: Offers,
) {
  proved require offers.miss_none(ledger.pools)
  proved require every product: ProductId {
    missing.has(product) == ledger.is_short(person, product)
  }

  claim is_serving(ledger, old ledger, person, missing, freed) and offers.miss_none(ledger.pools)
  claim every at in old freed { freed.has(at) }

  for ranked in ranks {
    invariant is_serving(ledger, old ledger, person, missing, freed)
      and offers.miss_none(ledger.pools)

    at = ranked.at
    current = rank(ledger.pools[at], at, person, missing)
    if current is none { continue }  // It can't help them any more.
    if current != ranked { return }

    prove ledger.pools[at].can_assign(person) and helps(ledger.pools[at], ledger, person)
    prove not ledger.pools[at].covers(person)
    released = ledger.grant(person, at)
    offers.add_freed(released, ledger.contracts)
    freed.append(released)
    missing.retain(product => not ledger.contracts[at].products.has(product))
  }
}

// Says that only this person has changed, who's now short of just `missing`, and that only the
// contracts in `freed` have a license for anyone that they hadn't before.
spec fn is_serving(
  now: Ledger,
  then: Ledger,
  person: PersonId,
  missing: [ProductId],
  freed: [Size],
) -> Bool {
  only_helps(now, then)
    and now.keeps_past(then, now.today)
    and (every product: ProductId { missing.has(product) == now.is_short(person, product) })
    and (every other: PersonId { other == person or now.is_same_for(then, other) })
    and (every other: PersonId, product: ProductId {
      other == person or now.is_short(other, product) == then.is_short(other, product)
    })
    and every at, pool in now.pools { freed.has(at) or pool.offers_no_more(then.pools[at]) }
}

// The ranks of the contracts that could help the person, best first.
fn ranked_offers(
  ledger: Ledger,
  person: PersonId,
  missing: [ProductId],
  offers: Offers,
) -> List<Rank> {
  proved require offers.miss_none(ledger.pools)
  proved require every product: ProductId {
    missing.has(product) == ledger.is_short(person, product)
  }

  claim not result.is_empty() or every pool in ledger.pools { not helps(pool, ledger, person) }

  offers.to_ask(person, missing, ledger.pools)
    .filter_map(at => rank(ledger.pools[at], at, person, missing))
    .sorted()
}

// Ranks are compared by their fields in turn, and the least is the best. That's the contract that
// covers the most of what the person lacks. In a tie, their own resting license wins, since nobody
// else could use it, and then the preferred contract.
data Rank { minus_gain: Int, takes_idle: Bool, at: Size }
Rank is Ordered

// A contract has none if it can't help.
fn rank(pool: Pool, at: Size, person: PersonId, missing: [ProductId]) -> Rank? {
  claim (result is not none)
    == (pool.can_assign(person) and any product in pool.terms.products { missing.has(product) })
  claim if result is some(found) { found.at == at }

  if not pool.can_assign(person) { return none }
  gain = pool.terms.products.count(product => missing.has(product))
  if gain == 0 { return none }
  Rank { minus_gain: -gain, takes_idle: not pool.is_resting_for(person), at }
}

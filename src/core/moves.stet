// Steps 6 and 7 of README.md's "How licenses are applied", which make room for someone who's short
// by moving a holder to another contract. The rule comes first, as spec functions, which only
// claims can use. A function named `check_x` is code that's proved to give the same answer as `x`.
part of order

// ## The rule

// Says that the people who lack any of the contract's products outnumber its resting licenses.
pub spec fn Allocator.is_wanted(self, pool: Pool) -> Bool {
  lines.lacking(@short, pool.terms.products)
    > pool.licenses.count(license => license.state(pool.today) is :resting(_))
}

// Says that the other contract covers all that the holder would lose. It has an idle license, or
// else their own resting one while nobody lacks any of its products.
pub spec fn can_move(ledger: Ledger, person: PersonId, from: Size, to: Size) -> Bool {
  ledger.can_replace(person, from, to)
    and (ledger.pools[to].has_idle() or not ledger.is_lacked(ledger.pools[to].terms.products))
}

// Says that the contract is wanted, and that this holder can move from it.
spec fn Allocator.should_move(self, person: PersonId, from: Size) -> Bool {
  any to: Size {
    can_move(@ledger, person, from, to) and @is_wanted(@ledger.pools[from])
  }
}

pub spec fn Allocator.could_make_room(self) -> Bool {
  any person: PersonId, from: Size { @should_move(person, from) }
}

// ## Checking the rule

fn Allocator.check_is_wanted(self, at: Size) -> Bool {
  proved require at < @ledger.pools.size and @ledger.pools[at].terms.is_in_force(@ledger.today)
  claim result == @is_wanted(@ledger.pools[at])

  proof @short_are_in_line()
  pool = @ledger.pools[at]
  @lines.has_any(pool.terms.products)
    and @lines.outnumber(pool.terms.products, pool.tally().resting, proof_only(@short))
}

// Nobody lacks the products of a contract with an idle license, so one test does for both kinds of
// move.
fn Allocator.check_can_move(self, person: PersonId, from: Size, to: Size) -> Bool {
  proved require from < @ledger.pools.size and to < @ledger.pools.size
  proved require @ledger.pools[from].covers(person) and @has_given_all()
  claim result == can_move(@ledger, person, from, to)

  proof @lines_show_lack(@ledger.pools[to].terms.products)
  @ledger.check_can_replace(person, from, to)
    and not @lines.has_any(@ledger.pools[to].terms.products)
}

// The most preferred contract that the person can move to from this one. It may miss one if this
// contract has an idle license, but then it isn't wanted.
fn Allocator.destination(self, person: PersonId, from: Size, offers: Offers) -> Size? {
  proved require from < @ledger.pools.size and offers.miss_none(@ledger.pools) and @has_given_all()
  claim if result is some(to) { can_move(@ledger, person, from, to) }
  claim @ledger.pools[from].has_idle() or every to: Size {
    if can_move(@ledger, person, from, to) { result is some(best) and best <= to }
  }

  // Any contract that will do has each of the losses, so one of them is enough to ask for.
  product = try @ledger.losses(person, from).first()
  asked = offers.to_ask(person, [product], @ledger.pools)
  options = asked.filter(to => @check_can_move(person, from, to))
  prove every to: Size {
    if can_move(@ledger, person, from, to) and not @ledger.pools[from].has_idle() {
      any best in options { best <= to }
    }
  }

  options.min()
}

// ## Finding who moves next

// The holders of one wanted contract who have somewhere to go, lowest id first.
data Movers { from: Size, people: List<PersonId> }

spec fn Allocator.is_wanted_today(self, at: Size) -> Bool {
  at < @ledger.pools.size
    and @ledger.pools[at].terms.is_in_force(@ledger.today)
    and @is_wanted(@ledger.pools[at])
}

spec fn Allocator.has_no_move_in(self, start: Int, end: Int) -> Bool {
  every person: PersonId, from: Size {
    from < start or from >= end or not @should_move(person, from)
  }
}

// Finds the most preferred contract, from this position on, that someone should move from.
fn Allocator.next_movers(edit self, start: Size, offers: Offers) -> Movers? {
  proved require offers.miss_none(@ledger.pools) and @has_given_all()
  claim identical(self, Allocator { ..old self, holders: @holders })
  claim if result is some(found) { @is_wanted_today(found.from) }
  claim result is not none or @has_no_move_in(start, @ledger.pools.size)

  for from in start..@ledger.pools.size {
    invariant @has_no_move_in(start, from)

    if not @is_worth_asking(from, offers) { continue }
    @holders.update(@ledger)
    people = @holders_with_offers(from, offers)
    if people.is_empty() or not @check_is_wanted(from) { continue }

    // The first of them has to be able to move, or `make_room` would find them again forever.
    if people.find_where(person => @destination(person, from, offers) is not none) is some(first) {
      return Movers { from, people: copy people[first..] }
    }

    proof @wanted_has_no_idle(from)
  }

  none
}

// A move is always from a suite. Someone lacks one of its products, and another, which nobody
// lacks, is on offer.
fn Allocator.is_worth_asking(self, at: Size, offers: Offers) -> Bool {
  proved require at < @ledger.pools.size and offers.miss_none(@ledger.pools) and @has_given_all()
  claim result or every person: PersonId { not @should_move(person, at) }

  terms = @ledger.contracts[at]
  prove every person: PersonId, to: Size {
    if can_move(@ledger, person, at, to) and @is_wanted(@ledger.pools[at]) {
      terms.is_suite() and @lines.wait_for_any(terms.products) and any product in terms.products {
        @ledger.pools[to].terms.products.has(product)
          and every place: Place { not @lines.has(product, place) }
      }
    }
  } by {
    @move_is_from_suite(person, at, to)
  }

  terms.is_suite()
    and terms.is_in_force(@ledger.today)
    and @lines.has_any(terms.products)
    and terms.products.any(product => offers.may_have(product) and @lines.first(product) is none)
}

// The suite's holders for whom another contract has a license that would do, lowest id first.
fn Allocator.holders_with_offers(self, from: Size, offers: Offers) -> List<PersonId> {
  proved require from < @ledger.pools.size and @ledger.pools[from].terms.is_suite()
  proved require offers.miss_none(@ledger.pools)
    and @has_given_all()
    and @holders.changed.is_empty()
  claim every person: PersonId, to: Size {
    if can_move(@ledger, person, from, to) { result.has(person) }
  }

  prove every person: PersonId, to: Size {
    if can_move(@ledger, person, from, to) {
      @holders.by_suite.get(from) is some(groups) and any losses, people in groups {
        people.has(person) and is_destination(@ledger.pools[to].terms.products, losses, @lines)
      }
    }
  } by {
    @holders.has_group(@ledger, person, from)
    @idle_is_not_lacked(to)
    @lines_show_lack(@ledger.pools[to].terms.products)
  }

  var found = List<PersonId>()
  groups = @holders.by_suite.get(from) else return found
  for losses, people in groups {
    invariant every each, members in groups {
      _rest.has(each) or every pool in @ledger.pools {
        every person in members {
          if is_destination(pool.terms.products, each, @lines) and pool.can_assign(person) {
            found.has(person)
          }
        }
      }
    }

    found.append(offers.who_could_have(losses, people, @ledger.pools, @lines))
  }

  found.sort()
  found.dedup()
  found
}

// ## Making the moves

// Makes each move in its turn, until nobody should move.
fn Allocator.make_room(edit self, edit offers: Offers) {
  proved require offers.miss_none(@ledger.pools) and @has_given_all()
  claim offers.miss_none(@ledger.pools) and @has_given_all() and only_helps(@ledger, old @ledger)
  claim not @could_make_room()

  // This ends, since each move is from a contract whose products someone lacks to one whose
  // products nobody does.
  while @next_movers(0, offers) is some(movers) { @move_in_order(movers, edit offers) }
}

// Moves these people while their contract is wanted, and then the holders of later contracts, which
// saves searching from the first contract after every move. It stops when a new search is needed.
fn Allocator.move_in_order(edit self, take first: Movers, edit offers: Offers) {
  proved require offers.miss_none(@ledger.pools) and @has_given_all()
  proved require @is_wanted_today(first.from)
  claim offers.miss_none(@ledger.pools) and @has_given_all() and only_helps(@ledger, old @ledger)

  var movers = first
  loop {
    from = movers.from
    for person in movers.people {
      invariant @is_wanted_today(from)

      // If the last move took what this holder could have had, the same may go for all the rest.
      to = @destination(person, from, offers) else return
      proof @wanted_is_lacked(@ledger.pools[from])
      proof @idle_is_not_lacked(to)
      before = @openings()
      moved = @move(person, from, to, edit offers)
      if @may_allow_earlier_move(moved, before, offers) { return }
      if not @check_is_wanted(from) { break }
    }

    movers = @next_movers(from + 1, offers) else return
  }
}

// What a move from one contract changed: the people whose licenses did, and the contracts that had
// one released.
data Moved { from: Size, people: List<PersonId>, freed: Set<Size> }

// Moves the person, and gives out whatever that frees.
fn Allocator.move(edit self, person: PersonId, from: Size, to: Size, edit offers: Offers) -> Moved {
  proved require offers.miss_none(@ledger.pools) and @has_given_all()
  proved require can_move(@ledger, person, from, to)

  // Nobody comes to lack a product within a day, so this is why a day's moves come to an end.
  proved require @ledger.is_lacked(@ledger.pools[from].terms.products)
    and not @ledger.is_lacked(@ledger.pools[to].terms.products)
  claim offers.miss_none(@ledger.pools) and @has_given_all() and only_helps(@ledger, old @ledger)

  @holders.note_change(person)
  released = @ledger.grant(person, to, in_place_of: from)
  proof @holders.still_show(@ledger, old @ledger)
  offers.add_freed(released, @ledger.contracts)
  var freed = Set.of(released)
  people = [person] + @give_out(edit freed, edit offers)
  Moved { from, people, freed }
}

// What decides where people can move to: the contracts that have an idle license, and how many
// products anyone lacks.
data Openings { with_idle: List<Size>, lacked_products: Size }

fn Allocator.openings(self) -> Openings {
  Openings {
    with_idle: @ledger.positions(pool => pool.has_idle()),
    lacked_products: @lines.product_count(),
  }
}

// Whether a holder who was passed over may now be the next to move. Within a day, no contract comes
// to be wanted, so there are only three ways for that to happen.
fn Allocator.may_allow_earlier_move(self, moved: Moved, before: Openings, offers: Offers) -> Bool {
  proved require offers.miss_none(@ledger.pools) and @has_given_all()

  // The last person who lacked some product has it.
  if @lines.product_count() < before.lacked_products { return true }

  // A contract that had no idle license is left with one.
  if moved.freed.any(at => @ledger.pools[at].has_idle() and not before.with_idle.has(at)) {
    return true
  }

  // The holder's own licenses have changed.
  moved.people.any(person => @ledger.held(person).any(at => {
    at <= moved.from and @destination(person, at, offers) is not none and @check_is_wanted(at)
  }))
}

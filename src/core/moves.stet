// The step that makes room for someone who's short, by moving a holder to another contract.
part of order

pub spec fn Allocator.could_make_room(self) -> Bool {
  any person: PersonId, from: Size, to: Size {
    @ledger.can_move(person, from, to) and @is_wanted(@ledger.pools[from])
  }
}

// Says that the people who lack any of the contract's products outnumber its resting licenses.
pub spec fn Allocator.is_wanted(self, pool: Pool) -> Bool {
  @short.entry_list()
      .count(entry => any product in entry.value { pool.terms.products.has(product) })
    > pool.licenses.count(license => license.state(pool.today) is :resting(_))
}

// Makes moves in order, and gives out what each one frees. It goes through the holders once, and
// stops early if one that it has passed may now be able to move. Returns whether anyone moved.
fn Allocator.make_room(edit self, edit offers: Offers) -> Bool {
  var has_moved = false
  for from in 0..@ledger.pools.size {
    if not @is_worth_asking(from, offers) { continue }
    for person in @ledger.pools[from].holders().sorted() {
      to = @destination(person, from, offers) else continue
      if not @needs_room(from) { break }
      if @move(person, from, to, edit offers) is :look_back { return true }
      has_moved = true
    }
  }

  has_moved
}

// Nobody can move from a contract unless one of its products has an idle license.
fn Allocator.is_worth_asking(self, at: Size, offers: Offers) -> Bool {
  terms = @ledger.contracts[at]
  terms.is_in_force(@ledger.today)
    and terms.products.any(product => offers.has_idle(product, @ledger.pools))
    and @needs_room(at)
}

fn Allocator.needs_room(self, at: Size) -> Bool {
  pool = @ledger.pools[at]
  pool.terms.products.any(product => @lines.first(product) is not none)
    and @lines.outnumber(pool.terms.products, pool.tally().resting)
}

// The most preferred contract that the person can move to from this one.
fn Allocator.destination(self, person: PersonId, from: Size, offers: Offers) -> Size? {
  product = try @ledger.first_loss(person, from)
  offers.listed(product).filter(to => @ledger.will_do(person, from, to)).min()
}

// Where to look for the next move.
type Next = go_on | look_back

// Within a day, no contract comes to be wanted. So an earlier holder can only come to have a move
// if their own licenses change, or a contract that had no idle license is left with one.
fn Allocator.move(edit self, person: PersonId, from: Size, to: Size, edit offers: Offers) -> Next {
  had_idle = @ledger.positions(pool => pool.has_idle())
  var freed = Set.of(@ledger.move(person, from, to))
  for at in freed { offers.add(at, @ledger.contracts[at].products) }
  changed = [person] + @give_out(edit freed, edit offers)

  if freed.any(at => @ledger.pools[at].has_idle() and not had_idle.has(at)) { return :look_back }
  for each in changed {
    for at in @ledger.held(each) {
      if at <= from and @destination(each, at, offers) is not none and @needs_room(at) {
        return :look_back
      }
    }
  }

  :go_on
}

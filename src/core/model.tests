// A slow and plain version of README.md's "How licenses are applied", which calls nothing of the
// code's. It goes through every day from day 0, and keeps a diary of who had each license.
import random
import ./terms { ContractId, PersonId, ProductId, Terms, Usage }

pub const last_day = 39
pub const people = [PersonId(1), PersonId(2), PersonId(3), PersonId(4), PersonId(5)]
pub const products = [ProductId(1), ProductId(2), ProductId(3), ProductId(4)]

pub data Seat { terms: Terms, number: Int, diary: List<PersonId?> }
pub data Model { usages: List<Usage>, seats: List<Seat> }

// A small company with too few licenses, so that its records overlap in many ways.
pub fn random_records(seed: u64) -> (List<Terms>, List<Usage>) {
  var rng = random.new(seed), contracts = List<Terms>(), usages = List<Usage>()
  for id in reverse 0..rng.below(8) {
    var included = List<ProductId>()
    for _ in 0..=rng.below(3) { included.push_unique(products[rng.below(4)]) }
    first = rng.below(3) * rng.below(10)
    last = [first, first + rng.below(20), 30, terms.end_of_time][rng.below(4)]
    (quantity, rest_days) = (1 + rng.below(3), [0, 0, 1, 3, 8][rng.below(5)])
    contracts.push(Terms {
      id: ContractId(id),
      products: included,
      quantity,
      first,
      last,
      rest_days,
    })
  }

  for _ in 0..rng.below(40) {
    (person, product, first) = (people[rng.below(5)], products[rng.below(4)], rng.below(32))
    last = if rng.below(10) == 0 { terms.end_of_time } else { first + rng.below(12) }
    usages.push(Usage { person, product, first, last })
  }

  (contracts, usages)
}

// A company with a few small suites, and larger contracts that begin later, so that people often
// have to move to make room.
pub fn crowded_records(seed: u64) -> (List<Terms>, List<Usage>) {
  var rng = random.new(seed), contracts = List<Terms>(), usages = List<Usage>()
  for id in 0..3 + rng.below(6) {
    is_small = id < 2 or rng.below(4) == 0
    var included = List<ProductId>()
    if is_small { included.push(products[2 + rng.below(2)]) }
    for _ in 0..=rng.below(2) {
      included.push_unique(products[rng.below(if is_small { 4 } else { 3 })])
    }

    first = if is_small { 0 } else { rng.below(2) * rng.below(20) }
    contracts.push(Terms {
      id: ContractId(id),
      products: included,
      quantity: 1 + rng.below(if is_small { 2 } else { 4 }),
      first,
      last: [first + rng.below(30), 35, terms.end_of_time][rng.below(3)],
      rest_days: [0, 0, 2, 5][rng.below(4)],
    })
  }

  for _ in 0..10 + rng.below(25) {
    (person, product, first) = (people[rng.below(5)], products[rng.below(4)], 3 * rng.below(11))
    usages.push(Usage { person, product, first, last: first + 2 + 3 * rng.below(5) })
  }

  (contracts, usages)
}

// A crowded company whose contracts are smaller and rest for longer, so that people can often only
// move to a license of their own.
pub fn resting_records(seed: u64) -> (List<Terms>, List<Usage>) {
  var (contracts, usages) = crowded_records(seed)
  var rng = random.new(~seed)
  for edit contract in contracts {
    contract.quantity = 1 + rng.below(2)
    contract.rest_days = [0, 5, 30, 30][rng.below(4)]
  }

  for person in people {
    usages.push(Usage { person, product: products[rng.below(3)], first: 0, last: last_day })
  }

  (contracts, usages)
}

pub fn Model.new(contracts: [Terms], usages: [Usage]) -> Model {
  var model = Model { usages: copy usages, seats: [] }
  for terms in contracts.sorted_by(each => (each.products.size, -each.first, Int(each.id))) {
    for number in 0..terms.quantity { model.seats.push(Seat { terms, number, diary: [] }) }
  }

  for day in 0..=last_day { model.add_day(day) }
  model
}

fn Model.add_day(edit self, day: Int) {
  for edit seat in @seats {
    seat.diary.push(if day > 0 and seat.is_owned(day) { seat.diary[day - 1] } else { none })
  }

  for person in people { @release_spares(person, day) }
  loop {
    var has_given = false
    short = people.filter(person => not @lacks(person, day).is_empty())
    for person in short.sorted_by(each => -@lacks(each, day).size) {
      while @best_seat(person, day) is some(at) {
        @seats[at].diary[day] = person
        @release_spares(person, day)
        has_given = true
      }
    }

    if not has_given and not @make_room(day) { return }
  }
}

// Makes the first move that can be made, if there is one.
fn Model.make_room(edit self, day: Int) -> Bool {
  var moves = List<(Int, PersonId, Int, Int)>()
  for from, seat in @seats {
    person = seat.diary[day] else continue
    if not @is_wanted(seat.terms, day) { continue }
    to = @seat_in_place_of(from, person, day) else continue
    moves.push((from - seat.number, person, from, to))
  }

  (_, person, from, to) = moves.min() else return false
  @seats[to].diary[day] = person
  @seats[from].diary[day] = none
  @release_spares(person, day)
  true
}

fn Model.is_wanted(self, terms: Terms, day: Int) -> Bool {
  people.count(person => @lacks(person, day).any(product => terms.products.has(product)))
    > @counts(terms.id, day).1
}

fn Model.seat_in_place_of(self, from: Int, person: PersonId, day: Int) -> Int? {
  var without = copy self
  without.seats[from].diary[day] = none
  lost = without.lacks(person, day).filter(product => not @lacks(person, day).has(product))
  first = try @seats.find_where(seat => {
    is_lacked =
      people.any(each => @lacks(each, day).any(product => seat.terms.products.has(product)))
    seat.terms.id != @seats[from].terms.id
      and seat.is_owned(day)
      and seat.diary[day] is none
      and (seat.resting_for(day) is none or (seat.resting_for(day) == person and not is_lacked))
      and lost.all(product => seat.terms.products.has(product))
  })

  @seats.find_where(
    seat => seat.terms.id == @seats[first].terms.id and seat.resting_for(day) == person
  ) else first
}

fn Model.release_spares(edit self, person: PersonId, day: Int) {
  for at in reverse 0..@seats.size {
    if @seats[at].diary[day] != person { continue }
    lacked = @lacks(person, day)
    @seats[at].diary[day] = none
    if @lacks(person, day) != lacked { @seats[at].diary[day] = person }
  }
}

fn Model.best_seat(self, person: PersonId, day: Int) -> Int? {
  lacked = @lacks(person, day)
  var ranked = List<(Int, Bool, Int)>()
  for at, seat in @seats {
    gain = lacked.count(product => seat.terms.products.has(product))
    resting_for = seat.resting_for(day)
    is_free = seat.diary[day] is none and (resting_for is none or resting_for == person)
    if gain > 0 and seat.is_owned(day) and is_free { ranked.push((-gain, resting_for is none, at)) }
  }

  (try ranked.min()).2
}

pub fn Model.is_using(self, person: PersonId, product: ProductId, day: Int) -> Bool {
  @usages.any(
    each => each.person == person and each.product == product and each.first <= day <= each.last
  )
}

pub fn Model.lacks(self, person: PersonId, day: Int) -> List<ProductId> {
  products.filter(product => {
    @is_using(person, product, day)
      and not @seats.any(seat => seat.diary[day] == person and seat.terms.products.has(product))
  })
}

pub fn Model.demand(self, product: ProductId, day: Int) -> Int {
  people.count(person => @is_using(person, product, day))
}

pub fn Model.short(self, product: ProductId, day: Int) -> Int {
  people.count(person => @lacks(person, day).has(product))
}

// How many of a contract's licenses are assigned, resting and idle.
pub fn Model.counts(self, contract: ContractId, day: Int) -> (Int, Int, Int) {
  owned = @seats.filter(seat => seat.terms.id == contract and seat.is_owned(day))
  (
    owned.count(seat => seat.diary[day] is not none),
    owned.count(seat => seat.resting_for(day) is not none),
    owned.count(seat => seat.diary[day] is none and seat.resting_for(day) is none),
  )
}

pub fn Seat.is_owned(self, day: Int) -> Bool { @terms.first <= day <= @terms.last }

pub fn Seat.resting_for(self, day: Int) -> PersonId? {
  if @diary[day] is not none { return none }
  for earlier in reverse max(day - @terms.rest_days, 0)..day {
    if @diary[earlier] is some(person) { return person }
  }

  none
}

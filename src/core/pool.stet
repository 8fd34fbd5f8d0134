// The licenses of one contract, as they stand on one day.
part proofs/pool

import json { Json }
import ./license { License, Spell }
import ./terms { Day, PersonId, Terms }

// A license is only listed once it's needed, so a huge contract costs no more than its use.
// `first_idle` and `latest` save searching the list. When the contract ends its licenses are
// dropped, and only the proofs go on reading them, in `expired`.
pub type Pool {
  pub readonly terms: Terms,
  pub readonly today: Day,
  pub readonly licenses: List<License> = [],
  first_idle: Size = 0,
  latest: Map<PersonId, Size> = Map(),
  expired: ProofOnly<List<License>> = proof_only([]),
}
  claim @licenses.size <= @terms.quantity and @expired.size <= @terms.quantity
  claim every license in @licenses { keeps_terms(license, @terms, @today) }
  claim every license in @expired { keeps_terms(license, @terms, @today) }
  claim @today > @terms.last or @expired.is_empty()
  claim @first_idle <= @licenses.size
  claim every at in 0..@first_idle { @licenses[at].state(@today) is not :idle }
  claim @first_idle == @licenses.size or @licenses[@first_idle].state(@today) is :idle
  claim every _, at in @latest { at < @licenses.size }
  claim every at, license in @licenses {
    if license.state(@today) is :assigned(person) | :resting(person) { @latest.get(person) == at }
  }

  // Only a contract that's in force has licenses in memory, however many came before it.
  claim @terms.is_in_force(@today) or (@licenses.is_empty() and @latest.is_empty())

  // No step changes who had a license on an earlier day.
  claim every method { @keeps_past(old self, @today) }

// Each spell is within the contract's dates, and has either ended or runs to the contract's end.
spec fn keeps_terms(license: License, terms: Terms, today: Day) -> Bool {
  license.rest_days == terms.rest_days and every spell in license.spells {
    terms.first <= spell.first <= today
      and spell.last <= terms.last
      and (spell.last < today or spell.last == terms.last)
  }
}

// Says that the license at this position covered the person on that day. After today, it's what
// will be so if the pool is left alone.
pub spec fn Pool.gave(self, at: Int, person: PersonId, day: Int) -> Bool {
  (0 <= at < @licenses.size and @licenses[at].covers(person, day))
    or (0 <= at < @expired.size and @expired[at].covers(person, day))
}

pub spec fn Pool.covered(self, person: PersonId, day: Int) -> Bool {
  any at in 0..@terms.quantity { @gave(at, person, day) }
}

// Says that one of the licenses owned could have been the person's on that day.
pub spec fn Pool.had_one_for(self, person: PersonId, day: Int) -> Bool {
  @terms.first <= day <= @terms.last and any at in 0..@terms.quantity { @was_free(at, person, day) }
}

// Says that nobody had this license that day, and nobody else in the waiting period before it.
pub spec fn Pool.was_free(self, at: Int, person: PersonId, day: Int) -> Bool {
  every holder: PersonId, held_on: Day {
    not @gave(at, holder, held_on)
      or held_on > day
      or held_on + (if holder == person { 0 } else { @terms.rest_days }) < day
  }
}

// Says that nobody had this license that day, or in the waiting period before it.
pub spec fn Pool.was_idle(self, at: Int, day: Int) -> Bool {
  every holder: PersonId, held_on: Day {
    not @gave(at, holder, held_on) or held_on > day or held_on + @terms.rest_days < day
  }
}

pub spec fn Pool.had_idle(self, day: Int) -> Bool {
  @terms.first <= day <= @terms.last and any at in 0..@terms.quantity { @was_idle(at, day) }
}

pub spec fn Pool.was_resting(self, at: Int, day: Int) -> Bool {
  not @was_idle(at, day) and every holder: PersonId { not @gave(at, holder, day) }
}

pub spec fn Pool.resting_on(self, day: Int) -> Int {
  range_list(0, @terms.quantity).count(at => @was_resting(at, day))
}

// Says that on that day the pool covers the same people as today, and has licenses for the same.
pub spec fn Pool.is_same_on(self, day: Int) -> Bool {
  @rests_same_on(day) and every person: PersonId {
    @covered(person, day) == @covers(person) and @had_one_for(person, day) == @can_assign(person)
  }
}

// Says that on that day it has an idle license just if it has today, and if not, as many resting.
pub spec fn Pool.rests_same_on(self, day: Int) -> Bool {
  @had_idle(day) == @has_idle()
    and (@has_idle()
      or not @terms.is_in_force(@today)
      or @resting_on(day) == @licenses.count(license => license.state(@today) is :resting(_)))
}

// Says that the two agree on who had each license on every day before `until`.
pub spec fn Pool.keeps_past(self, before: Pool, until: Int) -> Bool {
  @terms == before.terms and every at: Size, person: PersonId, day: Day {
    day >= until or @gave(at, person, day) == before.gave(at, person, day)
  }
}

// Once a day on which someone had a license is past, no later steps give that license to anyone
// else for that day, or within the waiting period.
pub proof fn is_never_passed_on_early(then: Pool, now: Pool, at: Size, a: PersonId, a_day: Day) {
  require now.keeps_past(then, a_day + 1), then.gave(at, a, a_day)
  claim every b: PersonId, b_day: Day {
    if b != a and now.gave(at, b, b_day) { (a_day - b_day).abs() > then.terms.rest_days }
  }
}

pub fn Pool.new(take terms: Terms, today: Day) -> Pool { Pool { terms, today } }

pub fn Pool.advance(edit self, day: Day) {
  proved require day >= @today
  claim @today == day and @terms == old @terms
  claim day > @terms.last or @licenses == old @licenses
  claim every person: PersonId {
    @covers(person) == ((old self).covers(person) and day <= @terms.last)
  }

  if @today <= @terms.last < day {
    @expired = proof_only(@licenses)
    @licenses = []
    @latest = Map()
  }

  @today = day
  @first_idle = next_idle(@licenses, 0, day)
}

fn next_idle(licenses: [License], from: Size, today: Day) -> Size {
  require from <= licenses.size
  claim from <= result <= licenses.size
  claim every at in from..result { licenses[at].state(today) is not :idle }
  claim result == licenses.size or licenses[result].state(today) is :idle

  from
    + (licenses[from..].find_where(license => license.state(today) is :idle)
      else licenses.size - from)
}

// The next day on which time alone could change who is or can be covered: when the contract starts
// or ends, or when a license wakes while none is idle.
pub fn Pool.next_change(self) -> Int? {
  claim if result is some(day) { day > @today }

  // The days before it can be skipped.
  claim every day: Day {
    if @today <= day < (result else day + 1) { @is_same_on(day) }
  }

  if @today < @terms.first { return @terms.first }
  if @today > @terms.last { return none }

  var soonest = @terms.last + 1
  if @first_idle == @terms.quantity {
    for license in @licenses { soonest = min(soonest, license.idle_from()) }
  }

  prove every day: Day {
    if @today <= day < soonest { @is_same_on(day) }
  } by {
    nothing_changes(self, day)
  }

  soonest
}

// ## One person's license

// The position of the license that covers this person today.
pub fn Pool.license_of(self, person: PersonId) -> Size? {
  at = try @latest.get(person)
  if @licenses[at].state(@today) == :assigned(person) { at } else { none }
}

pub fn Pool.covers(self, person: PersonId) -> Bool {
  claim result == any license in @licenses { license.covers(person, @today) }

  @license_of(person) is not none
}

pub fn Pool.holders(self) -> List<PersonId> {
  claim every person: PersonId { result.has(person) == @covers(person) }

  @licenses.filter_map(license => {
    :assigned(person) = license.state(@today) else return none
    person
  })
}

pub fn Pool.is_resting_for(self, person: PersonId) -> Bool {
  claim result == any license in @licenses { license.state(@today) == :resting(person) }

  @latest.get(person) is some(at) and @licenses[at].state(@today) == :resting(person)
}

// The people whose licenses are resting.
pub fn Pool.resting(self) -> List<PersonId> {
  claim every person: PersonId { result.has(person) == @is_resting_for(person) }

  @licenses.filter_map(license => {
    :resting(person) = license.state(@today) else return none
    person
  })
}

pub fn Pool.has_idle(self) -> Bool {
  claim result == (@tally().idle > 0)

  @terms.is_in_force(@today) and @first_idle < @terms.quantity
}

pub fn Pool.can_assign(self, person: PersonId) -> Bool {
  claim result == (@tally().idle > 0 or (@tally().owned > 0 and @is_resting_for(person)))

  @terms.is_in_force(@today) and (@first_idle < @terms.quantity or @is_resting_for(person))
}

// Says that it has a license for nobody that it hadn't one for before.
pub spec fn Pool.offers_no_more(self, before: Pool) -> Bool {
  (not @has_idle() or before.has_idle()) and every person: PersonId {
    if @can_assign(person) { before.can_assign(person) }
  }
}

// Gives the person back their own resting license, or else the first idle one.
pub fn Pool.assign(edit self, person: PersonId) {
  proved require @can_assign(person) and not @covers(person)
  claim @today == old @today and @terms == old @terms
  claim every other: PersonId {
    @covers(other) == (other == person or (old self).covers(other))
  }

  claim @offers_no_more(old self)

  at = if @is_resting_for(person) { @latest[person] } else { @first_idle }
  if at == @licenses.size { @licenses.push(License(@terms.rest_days)) }
  @licenses[at].assign(Spell { person, first: @today, last: @terms.last })
  @latest[person] = at
  @first_idle = next_idle(@licenses, @first_idle, @today)
}

pub fn Pool.release(edit self, person: PersonId) {
  proved require @covers(person)
  claim @today == old @today and @terms == old @terms
  claim every other: PersonId {
    @covers(other) == (other != person and (old self).covers(other))
  }

  at = @latest[person]
  @licenses[at].release(@today)
  if @licenses[at].state(@today) is :idle { @first_idle = min(@first_idle, at) }
}

// ## Counting

pub data Tally { owned: Size = 0, assigned: Size = 0, resting: Size = 0, idle: Size = 0 }
pub Tally is Json

// Each state is counted for itself, and none is taken to be the remainder.
pub fn Pool.tally(self) -> Tally {
  claim result.assigned + result.resting + result.idle == result.owned
  claim result.owned == if @terms.first <= @today <= @terms.last { @terms.quantity } else { 0 }
  claim result.assigned == @licenses.count(license => license.state(@today) is :assigned(_))
  claim if result.owned > 0 {
    result.resting == @licenses.count(license => license.state(@today) is :resting(_))
  }

  if not @terms.is_in_force(@today) { return Tally {} }

  never_used = @terms.quantity - @licenses.size
  var tally = Tally { owned: @terms.quantity, assigned: 0, resting: 0, idle: never_used }
  for at, license in @licenses {
    invariant tally.assigned + tally.resting + tally.idle == never_used + at

    match license.state(@today) {
      :assigned(_) => tally.assigned += 1
      :resting(_) => tally.resting += 1
      :idle => tally.idle += 1
    }
  }

  tally
}

// One license, and everyone that it has covered.
import ./terms { Day, PersonId, RestDays }

// A run of days on which a license covers one person.
pub data Spell { person: PersonId, first: Day, last: Day } where first <= last

pub type State = assigned(PersonId) | resting(PersonId) | idle

// A spell is given for as long as it could last, and is cut short if the license is released.
pub type License { pub readonly rest_days: RestDays, pub readonly spells: List<Spell> = [] }
  claim every later in 0..@spells.size {
    every earlier in 0..later { may_follow(@spells[earlier], @spells[later], @rest_days) }
  }

// One person's spells have a day between them, or they'd be a single spell.
spec fn may_follow(earlier: Spell, later: Spell, rest_days: Int) -> Bool {
  later.first > earlier.last + if later.person == earlier.person { 1 } else { rest_days }
}

pub spec fn License.covers(self, person: PersonId, day: Int) -> Bool {
  any spell in @spells { spell.person == person and spell.first <= day <= spell.last }
}

pub spec fn License.is_current(self, today: Int) -> Bool {
  every spell in @spells { spell.first <= today }
}

// Says that the two agree on who was covered before today. Without it, a license could seem to keep
// its waiting period by forgetting who had it.
pub spec fn License.has_same_past(self, other: License, today: Day) -> Bool {
  every person: PersonId, day: Day {
    day >= today or @covers(person, day) == other.covers(person, day)
  }
}

// A license never covers two people on one day, or within a waiting period of each other.
pub proof fn is_never_shared(license: License, a: PersonId, a_day: Day, b: PersonId, b_day: Day) {
  claim if a != b and license.covers(a, a_day) and license.covers(b, b_day) {
    (a_day - b_day).abs() > license.rest_days
  }
}

pub fn License.new(rest_days: RestDays) -> License { License { rest_days } }

// This only looks at the latest spell, so it can't answer for a day before that began.
pub fn License.state(self, today: Day) -> State {
  claim if @is_current(today) {
    every person: PersonId { (result == :assigned(person)) == @covers(person, today) }
  }

  claim if @is_current(today) {
    (result is :idle) == every spell in @spells { today > spell.last + @rest_days }
  }

  latest = @spells.last() else return :idle
  if today <= latest.last { return :assigned(latest.person) }
  if today <= latest.last + @rest_days { :resting(latest.person) } else { :idle }
}

// The day from which it's idle, if it's left alone.
pub fn License.idle_from(self) -> Int {
  latest = @spells.last() else return terms.start_of_time
  latest.last + @rest_days + 1
}

// A resting license may go back to the person who released it. If they had it yesterday, as when
// they move back to a spare that they've just released, their spell goes on.
pub fn License.assign(edit self, spell: Spell) {
  proved require @state(spell.first) is :idle or @state(spell.first) == :resting(spell.person)
  claim @spells
    == if (old self).covers(spell.person, spell.first - 1) {
      (old @spells)[..old @spells.size - 1]
        + [Spell { ..spell, first: (old @spells)[old @spells.size - 1].first }]
    } else {
      old @spells + [spell]
    }

  claim @has_same_past(old self, spell.first)

  if edit @spells.last() is some(latest)
      and latest.person == spell.person
      and latest.last + 1 == spell.first {
    latest.last = spell.last
  } else {
    @spells.push(spell)
  }
}

// Ends the latest spell with yesterday. If it only began today, it never covered a day, so it's
// forgotten and starts no waiting period.
pub fn License.release(edit self, today: Day) {
  proved require @state(today) is :assigned(_)
  claim @has_same_past(old self, today)

  spell = @spells.pop() else panic("an assigned license has a spell")
  if spell.first < today { @spells.push(Spell { ..spell, last: today - 1 }) }
}

// Lemmas that tie what a pool says of today to its licenses' histories.
part of pool

proof fn nothing_changes(pool: Pool, day: Day) {
  require pool.terms.first <= pool.today <= day <= pool.terms.last
  require pool.first_idle < pool.terms.quantity
    or every license in pool.licenses { day < license.idle_from() }
  claim pool.is_same_on(day)

  prove every person: PersonId, at: Size {
    if at < pool.licenses.size {
      pool.was_free(at, person, day)
        == (day >= pool.licenses[at].idle_from()
          or pool.licenses[at].state(pool.today) == :resting(person))
    }
  } by {
    is_free_once_rested(pool, at, person, day)
  }
}

proof fn is_free_once_rested(pool: Pool, at: Size, person: PersonId, day: Day) {
  require pool.today <= day <= pool.terms.last, at < pool.licenses.size
  claim pool.was_free(at, person, day)
    == (day >= pool.licenses[at].idle_from()
      or pool.licenses[at].state(pool.today) == :resting(person))
}

pub proof fn Pool.past_day_is_same(self, then: Pool, day: Day) {
  require @keeps_past(then, day + 1)
  claim every person: PersonId { @covered(person, day) == then.covered(person, day) }
  claim every person: PersonId { @had_one_for(person, day) == then.had_one_for(person, day) }
}

pub proof fn Pool.history_shows_today(self) {
  claim @is_same_on(@today)

  if @terms.first <= @today <= @terms.last { nothing_changes(self, @today) }
}

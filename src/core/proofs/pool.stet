// Lemmas that tie what a pool says of today to its licenses' histories.
part of pool

proof fn nothing_changes(pool: Pool, day: Day) {
  require pool.terms.first <= pool.today <= day <= pool.terms.last
  require pool.first_idle < pool.terms.quantity
    or every license in pool.licenses { day < license.idle_from() }
  claim pool.is_same_on(day)

  prove every person: PersonId, at: Size {
    if at < pool.licenses.size {
      pool.was_free(at, person, day)
        == (day >= pool.licenses[at].idle_from()
          or pool.licenses[at].state(pool.today) == :resting(person))
    }
  }

  as_many_rest(pool, day)
}

proof fn as_many_rest(pool: Pool, day: Day) {
  require pool.terms.first <= pool.today <= day <= pool.terms.last
  require pool.first_idle < pool.terms.quantity
    or every license in pool.licenses { day < license.idle_from() }
  claim pool.rests_same_on(day)

  prove every at, license in pool.licenses {
    pool.was_idle(at, day) == (day >= license.idle_from())
      and pool.was_resting(at, day)
        == (day < license.idle_from() and license.state(pool.today) is :resting(_))
  }
}

pub proof fn Pool.past_day_is_same(self, then: Pool, day: Day) {
  require @keeps_past(then, day + 1)
  claim every person: PersonId { @covered(person, day) == then.covered(person, day) }
  claim every person: PersonId { @had_one_for(person, day) == then.had_one_for(person, day) }
  claim @had_idle(day) == then.had_idle(day) and @resting_on(day) == then.resting_on(day)

  prove every at in 0..@terms.quantity {
    @was_idle(at, day) == then.was_idle(at, day)
      and @was_resting(at, day) == then.was_resting(at, day)
  }
}

pub proof fn Pool.history_shows_today(self) {
  claim @is_same_on(@today)

  if @terms.first <= @today <= @terms.last { nothing_changes(self, @today) }
}

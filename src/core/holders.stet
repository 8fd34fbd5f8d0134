// Each suite's holders, grouped by what they'd lose by giving it up. That decides which contracts
// they could move to, so a group that has none is passed over without asking each of its people.
import ./ledger { Ledger }
import ./terms { PersonId, ProductId }

pub type Groups = Map<List<ProductId>, Set<PersonId>>

// A group, by its suite's position and what its people would lose.
data Entry { at: Size, losses: List<ProductId> }

// `filed` has each person's groups. Those in `changed` are
// only filed again when the groups are needed, which for many companies is never.
pub type Holders {
  pub readonly by_suite: Map<Size, Groups> = Map(),
  filed: Map<PersonId, List<Entry>> = Map(),
  pub readonly changed: Set<PersonId> = Set(),
}
  claim every person, entries in @filed {
    every entry in entries { is_in_group(@by_suite, entry.at, entry.losses, person) }
  }

pub spec fn is_in_group(
  by_suite: Map<Size, Groups>,
  at: Size,
  losses: [ProductId],
  person: PersonId,
) -> Bool {
  by_suite.get(at) is some(groups) and groups.get(losses) is some(people) and people.has(person)
}

// Says that everyone who hasn't changed is filed under each of their suites, by what they'd lose.
pub spec fn Holders.show(self, ledger: Ledger) -> Bool {
  opaque

  every person: PersonId {
    @changed.has(person) or are_right(@filed.get(person) else [], ledger, person)
  }
}

spec fn are_right(entries: [Entry], ledger: Ledger, person: PersonId) -> Bool {
  every at, pool in ledger.pools {
    if pool.covers(person) and pool.terms.is_suite() {
      any entry in entries {
        entry.at == at and ledger.would_lose_all(person, at, entry.losses)
      }
    }
  }
}

// The groups stay right for as long as nobody else's products or licenses change.
pub proof fn Holders.still_show(self, now: Ledger, then: Ledger) {
  require @show(then), now.pools.size == then.pools.size
  require every at, pool in now.pools {
    pool.terms.products == then.pools[at].terms.products or every person: PersonId {
      not pool.covers(person) and not then.pools[at].covers(person)
    }
  }

  require every person: PersonId { @changed.has(person) or now.is_same_for(then, person) }
  claim @show(now)

  unfold @show(then)
  unfold @show(now)
  prove every person: PersonId, at: Size, product: ProductId {
    @changed.has(person)
      or now.would_lose(person, at, product) == then.would_lose(person, at, product)
  }
}

// Once they're up to date, each of a suite's holders is in a group.
pub proof fn Holders.has_group(self, ledger: Ledger, person: PersonId, at: Size) {
  require @show(ledger), @changed.is_empty(), at < ledger.pools.size
  require ledger.pools[at].covers(person), ledger.pools[at].terms.is_suite()
  claim @by_suite.get(at) is some(groups) and any losses, people in groups {
    people.has(person) and ledger.would_lose_all(person, at, losses)
  }

  unfold @show(ledger)
}

pub fn Holders.new() -> Holders { Holders {} }

// This is for anyone whose products or licenses change.
pub fn Holders.note_change(edit self, person: PersonId) {
  claim every other: PersonId {
    @changed.has(other) == (other == person or (old @changed).has(other))
  }

  claim every ledger: Ledger {
    if (old self).show(ledger) { @show(ledger) }
  }

  @changed.add(person)
}

pub fn Holders.update(edit self, ledger: Ledger) {
  proved require @show(ledger)
  claim @show(ledger) and @changed.is_empty()

  people = replace(edit @changed, Set()).into_list()
  for done, person in people {
    invariant every each: PersonId {
      people[done..].has(each) or are_right(@filed.get(each) else [], ledger, each)
    }

    @file(person, entries_of(person, ledger))
  }
}

fn entries_of(person: PersonId, ledger: Ledger) -> List<Entry> {
  claim are_right(result, ledger, person)

  ledger.held(person)
    .filter(at => ledger.contracts[at].is_suite())
    .map(at => Entry { at, losses: ledger.losses(person, at) })
}

// Puts the person in these groups, in place of any others.
fn Holders.file(edit self, person: PersonId, take entries: List<Entry>) {
  claim identical(@changed, old @changed) and @filed.get(person) == some(old entries)
  claim every other: PersonId {
    other == person or @filed.get(other) == (old @filed).get(other)
  }

  for Entry { at, losses } in @filed.swap_remove(person) else [] {
    leave_group(edit @by_suite, at, losses, person)
  }

  for done, Entry { at, losses } in entries {
    invariant keeps_others(@by_suite, old @by_suite, person)
    invariant every entry in entries[..done] {
      is_in_group(@by_suite, entry.at, entry.losses, person)
    }

    join_group(edit @by_suite, at, losses, person)
  }

  @filed[person] = entries
}

spec fn keeps_others(
  after: Map<Size, Groups>,
  before: Map<Size, Groups>,
  person: PersonId,
) -> Bool {
  every at: Size, losses: List<ProductId>, other: PersonId {
    if other != person and is_in_group(before, at, losses, other) {
      is_in_group(after, at, losses, other)
    }
  }
}

fn join_group(edit by_suite: Map<Size, Groups>, at: Size, losses: [ProductId], person: PersonId) {
  claim is_in_group(by_suite, at, losses, person)
  claim every suite: Size, each: List<ProductId>, other: PersonId {
    if is_in_group(old by_suite, suite, each, other) { is_in_group(by_suite, suite, each, other) }
  }

  by_suite.get_or_insert(at, Map()).get_or_insert(losses, Set()).add(person)
}

// A group or a suite that's left empty goes too, so nothing is kept for a contract that has ended.
fn leave_group(edit by_suite: Map<Size, Groups>, at: Size, losses: [ProductId], person: PersonId) {
  claim keeps_others(by_suite, old by_suite, person)

  edit groups = by_suite[at]
  groups[losses].swap_remove(person)
  if groups[losses].is_empty() { groups.swap_remove(losses) }
  if groups.is_empty() { by_suite.swap_remove(at) }
}

// Each suite's holders, grouped by what they'd lose by giving it up. That decides which contracts
// they could move to, so a group that has none is passed over without asking each of its people.
import ./ledger { Ledger }
import ./terms { PersonId, ProductId }

pub type Groups = Map<List<ProductId>, Set<PersonId>>

// A suite is named by its position, and `filed` has each person's groups. Those in `changed` are
// only filed again when the groups are needed, which for many companies is never.
pub type Holders {
  pub readonly by_suite: Map<Size, Groups> = Map(),
  filed: Map<PersonId, List<(Size, List<ProductId>)>> = Map(),
  changed: Set<PersonId> = Set(),
}

pub fn Holders.new() -> Holders { Holders {} }

// This is for anyone whose products or licenses change.
pub fn Holders.note_change(edit self, person: PersonId) { @changed.add(person) }

pub fn Holders.update(edit self, ledger: Ledger) {
  for person in replace(edit @changed, Set()) {
    @remove(person)
    @file(person, ledger)
  }
}

// A group or a suite that's left empty goes too, so nothing is kept for a contract that has ended.
fn Holders.remove(edit self, person: PersonId) {
  for (at, losses) in @filed.swap_remove(person) else [] {
    edit groups = @by_suite[at]
    groups[losses].swap_remove(person)
    if groups[losses].is_empty() { groups.swap_remove(losses) }
    if groups.is_empty() { @by_suite.swap_remove(at) }
  }
}

fn Holders.file(edit self, person: PersonId, ledger: Ledger) {
  for at in ledger.held(person) {
    if not ledger.contracts[at].is_suite() { continue }
    losses = ledger.losses(person, at)
    @by_suite.get_or_insert(at, Map()).get_or_insert(losses, Set()).add(person)
    @filed.get_or_insert(person, []).push((at, losses))
  }
}

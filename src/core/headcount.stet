// What it means to count people, for the claims about demand and shortages.
import ./terms { PersonId, ProductId, Usage, is_in_use }

// Everyone that the records name, once each.
pub spec fn staff(usages: [Usage]) -> [PersonId] {
  claim result.all_distinct(person => person)
  claim every usage in usages { result.has(usage.person) }

  last = usages.last() else return []
  earlier = staff(usages[..usages.size - 1])
  if earlier.has(last.person) { earlier } else { earlier + [last.person] }
}

// How many people used the product on that day.
pub spec fn demand_on(usages: [Usage], product: ProductId, day: Int) -> Int {
  staff(usages).count(person => is_in_use(usages, person, product, day))
}

// How many people's lists have the product.
pub spec fn listed(lists: Map<PersonId, List<ProductId>>, product: ProductId) -> Int {
  lists.entry_list().count(entry => entry.value.has(product))
}

// If the product is on the lists of just the people who pass a test, the two counts agree.
pub proof fn lists_count_people(
  lists: Map<PersonId, List<ProductId>>,
  product: ProductId,
  people: [PersonId],
  passes: fn(PersonId) -> Bool,
) {
  require people.all_distinct(person => person)
  require every person: PersonId {
    (lists.get(person) is some(list) and list.has(product))
      == (people.has(person) and passes(person))
  }

  claim listed(lists, product) == people.count(passes)

  entries = lists.entry_list().filter(entry => entry.value.has(product))
  pigeonhole(entries, entry => entry.key, people.filter(passes))
  pigeonhole(people.filter(passes), person => person, entries.map(entry => entry.key))
}

// Lemmas that tie the lengths of the lines to how many people are short.
part of lines

proof fn one_line_is_no_more(
  lines: Lines,
  short: Map<PersonId, List<ProductId>>,
  products: [ProductId],
  product: ProductId,
) {
  require lines.show(short), products.has(product), lines.by_product.has(product)
  claim lines.by_product[product].size <= lacking(short, products)

  line = lines.by_product[product]
  entries = short.entry_list().filter(entry => any each in entry.value { products.has(each) })
  prove every entry in line.entries() {
    short.get(entry.key.person) is some(missing)
      and missing.has(product)
      and entry.key.minus_lacked == -missing.size
  }

  pigeonhole(line.entries(), entry => entry.key.person, entries.map(entry => entry.key))
}

proof fn all_lines_count_people(
  short: Map<PersonId, List<ProductId>>,
  products: [ProductId],
  people: Set<PersonId>,
) {
  require every person: PersonId {
    people.has(person)
      == (short.get(person) is some(missing) and any each in missing { products.has(each) })
  }

  claim people.size == lacking(short, products)

  entries = short.entry_list().filter(entry => any each in entry.value { products.has(each) })
  pigeonhole(entries, entry => entry.key, people.keys())
  pigeonhole(people.keys(), person => person, entries.map(entry => entry.key))
}

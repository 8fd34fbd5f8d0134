// Which of one person's licenses they need. A license is named here by its contract's position.
import ./terms { ProductId, Terms }

pub spec fn is_covered(product: ProductId, held: [Size], contracts: [Terms]) -> Bool {
  any at in held { at < contracts.size and contracts[at].products.has(product) }
}

// Says that the person uses a product that this license covers, and none of their others does.
pub spec fn is_essential(one: Size, held: [Size], needs: [ProductId], contracts: [Terms]) -> Bool {
  one < contracts.size and any product in needs {
    contracts[one].products.has(product) and every other in held {
      other == one or (other < contracts.size and not contracts[other].products.has(product))
    }
  }
}

fn is_needed(one: Size, held: [Size], needs: [ProductId], contracts: [Terms]) -> Bool {
  proved require one < contracts.size, every at in held { at < contracts.size }
  claim result == is_essential(one, held, needs, contracts)

  needs.any(product => {
    contracts[one].products.has(product)
      and not held.any(other => other != one and contracts[other].products.has(product))
  })
}

// Drops the licenses that the person can do without. If either of two could go, the later one in
// `held` does.
pub fn without_spares(held: [Size], needs: [ProductId], contracts: [Terms]) -> List<Size> {
  proved require every at in held { at < contracts.size }
  claim every at in result { held.has(at) }
  claim every at in result { is_essential(at, result, needs, contracts) }

  // Nobody loses cover for a product that they use.
  claim every product in needs {
    if is_covered(product, held, contracts) { is_covered(product, result, contracts) }
  }

  var kept = copy held
  for place, one in reverse held {
    invariant every at in held[place..] {
      not kept.has(at) or is_essential(at, kept, needs, contracts)
    }

    if not is_needed(one, kept, needs, contracts) { kept.retain(other => other != one) }
  }

  kept
}

// Adds a license to those that the person needs, and drops any that are then spare. It usually
// shares no product with the others, and then there's no need to look at each of them again.
pub fn with_license(new: Size, held: [Size], needs: [ProductId], contracts: [Terms]) -> List<Size> {
  proved require new < contracts.size
  proved require every at in held { is_essential(at, held, needs, contracts) }
  claim every at in result { at == new or held.has(at) }
  claim every at in result { is_essential(at, result, needs, contracts) }
  claim every product in needs {
    is_covered(product, result, contracts)
      == (is_covered(product, held, contracts) or contracts[new].products.has(product))
  }

  all = (held + [new]).sorted()
  gained = contracts[new].products
  overlaps = held.any(at => contracts[at].products.any(product => gained.has(product)))
  if not overlaps and needs.any(product => gained.has(product)) { return all }
  without_spares(all, needs, contracts)
}

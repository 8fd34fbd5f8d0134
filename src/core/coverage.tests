import ./samples { contract, draw, plan, write }

fn kept(held: [Size], needs: [ProductId]) -> List<Size> {
  contracts = [contract(1, [write]), contract(2, [write, draw]), contract(3, [draw, plan])]
  without_spares(held, needs, contracts)
}

test kept {
  [0], []                     => []
  [0, 1], [write, draw]       => [1]  // The suite replaces the separate license.
  [0, 1], [write]             => [0]
  [1, 2], [write, draw, plan] => [1, 2]  // Each of two overlapping suites is needed.
  [1, 2], [draw, plan]        => [2]
  [1, 2], [draw]              => [1]
}

// Picks the best set of links between two lists that don't cross.

pub data Link { before: Size, after: Size, weight: Int }

// A chain's total weight, and the position of its last link.
data Ending { weight: Int, link: Size? }

// Returns links that rise in both `before` and `after`, with the greatest total weight. Weights
// have to be positive.
pub fn heaviest(links: [Link]) -> List<Link> {
  // With `after` falling, no link can follow another that has the same `before`.
  ordered = links.sorted_by(link => (link.before, -link.after))
  limit = links.map(link => link.after + 1).max() else return []

  // A Fenwick tree, which finds the best chain that ends below a given `after`.
  var tree = List.filled(limit + 1, Ending { weight: 0, link: none })
  var previous = List<Size?>()
  for at, link in ordered {
    best = best_below(tree, link.after)
    previous.push(best.link)
    ending = Ending { weight: best.weight + link.weight, link: at }
    var node: Int = link.after + 1
    while node <= limit {
      if ending.weight > tree[node].weight { tree[node] = ending }
      node += node & -node
    }
  }

  var chain = List<Link>(), last = best_below(tree, limit).link
  while last is some(at) {
    chain.push(ordered[at])
    last = previous[at]
  }

  chain.reversed()
}

fn best_below(tree: [Ending], limit: Int) -> Ending {
  var best = tree[0], node = limit
  while node > 0 {
    if tree[node].weight > best.weight { best = tree[node] }
    node -= node & -node
  }

  best
}

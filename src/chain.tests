type Small = Int where 0 <= it <= 5

// Tries every chain.
fn best_weight(links: [Link], before: Int, after: Int) -> Int {
  later = links.filter(link => link.before > before and link.after > after)
  later.map(link => link.weight + best_weight(later, link.before, link.after)).max() else 0
}

test "the chain doesn't cross itself, and no other is heavier" (
  drawn: List<(Small, Small, Small)>,
) {
  links = drawn.map(((before, after, weight)) => Link { before, after, weight: weight + 1 })
  chain = heaviest(links)
  expect chain.all(link => links.has(link))
  for at in 1..chain.size {
    expect chain[at - 1].before < chain[at].before and chain[at - 1].after < chain[at].after
  }

  expect chain.sum(link => link.weight) == best_weight(links, -1, -1)
}

// Records which old block, row or column became which new one, with no partner shared. Other
// modules decide what the pairs are.

// Each list has the position of a block's partner in the other version.
pub type Pairs { pub readonly of_old: List<Size?>, pub readonly of_new: List<Size?> }
  // No block has two partners.
  claim every i, partner in @of_old {
    if partner is some(j) { j < @of_new.size and @of_new[j] == i }
  }
  claim every j, partner in @of_new {
    if partner is some(i) { i < @of_old.size and @of_old[i] == j }
  }

pub fn Pairs.new(old_count: Size, new_count: Size) -> Pairs {
  unpaired: Size? = none
  Pairs { of_old: List.filled(old_count, unpaired), of_new: List.filled(new_count, unpaired) }
}

// Does nothing if either block has a partner already.
pub fn Pairs.offer(edit self, before: Size, after: Size) {
  if @of_old[before] is not none or @of_new[after] is not none { return }
  @of_old[before] = after
  @of_new[after] = before
}

// If two of the pairs share a block, the first has it.
pub fn Pairs.of(old_count: Size, new_count: Size, offers: [(Size, Size)]) -> Pairs {
  var found = Pairs(old_count, new_count)
  for (i, j) in offers { found.offer(i, j) }
  found
}

pub fn Pairs.list(self) -> List<(Size, Size)> {
  var found = List<(Size, Size)>()
  for i, partner in @of_old {
    if partner is some(j) { found.push((i, j)) }
  }

  found
}

spec fn have_their_keys(positions: Map<Text, List<Size>>, keys: [Text]) -> Bool {
  every key, found in positions {
    every at in found { at < keys.size and keys[at] == key }
  }
}

// Pairs the items that have the same key, in order if a key repeats.
pub fn by_key(old_keys: [Text], new_keys: [Text]) -> Pairs {
  claim result.of_old.size == old_keys.size and result.of_new.size == new_keys.size
  claim every i, partner in result.of_old {
    if partner is some(j) { old_keys[i] == new_keys[j] }
  }

  var found = Pairs(old_keys.size, new_keys.size), waiting = Map<Text, List<Size>>()
  for j, key in reverse new_keys { waiting.get_or_insert(key, []).push(j) }

  for i, key in old_keys {
    invariant have_their_keys(waiting, new_keys)
    invariant every k, partner in found.of_old {
      if partner is some(j) { old_keys[k] == new_keys[j] }
    }

    if edit waiting.get(key) is some(rest) and rest.pop() is some(j) { found.offer(i, j) }
  }

  found
}

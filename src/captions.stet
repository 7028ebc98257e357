// Pairs captions, which are lines such as "Color: NVY" and "Color: BLK" that say what the lines
// below them are for. Lines of one shape may also be quantities that have all shifted along, and
// pairing the equal ones would hide their changes. So this needs a sign that they're captions.
part of block_pairing

// Given blocks of one shape, returns the intact ones, if they stand apart and in their old order.
fn Matcher.captions(self, alike: Group) -> List<(Size, Size)> {
  found = @twins(alike, profile => if profile.cells.size > 2 or profile.is_footer_here {
    none
  } else {
    profile.text
  })

  for at in 1..found.size {
    (above, below) = (found[at - 1], found[at])
    if below.0 <= above.0 + 1 or below.1 <= above.1 + 1 { return [] }
  }

  found
}

// `alike` is the blocks of one shape in a group that starts at `top`, and `intact` is what
// `captions` found among them.
fn Matcher.are_sure_captions(
  self,
  alike: Group,
  intact: [(Size, Size)],
  top: (Size, Size),
) -> Bool {
  (old_count, new_count) = (alike.before.size, alike.after.size)

  // None has changed.
  if old_count == new_count { return intact.size == old_count and intact.size >= 2 }

  // Some came or went, but the rest are intact, and the first of those opens the group.
  if intact.size == min(old_count, new_count) and intact.size >= 2 and intact[0] == top {
    return true
  }

  // The series opens the group and is named like sections, so whatever is left of it counts.
  (alike.before[0], alike.after[0]) == top and @before[top.0].opener == :caption
}

fn Matcher.pair_captions(edit self) {
  for group in @groups_in(:across_pages) {
    for alike in @split(group, profile => profile.shape) {
      intact = @captions(alike)
      if intact.is_empty() { continue }
      if not @are_sure_captions(alike, intact, top: (group.before[0], group.after[0])) { continue }
      for (i, j) in intact {
        @pairs.offer(i, j)
        @paired_captions.add(i)
      }
    }
  }
}

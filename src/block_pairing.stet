// Decides which old block became which new one, and which of those have moved.
//
// The surest pairs are made first, and they give the rest their context. Instructions repeat
// themselves, so the context matters: when "Hem 2 cm" becomes "Hem 3 cm", that's an edit, even if
// another section has always said "Hem 3 cm". `pair` has the passes in their order. Apart from the
// one in own_sections.stet, each only looks at the blocks that those before it have left.
part captions, chart_pairing, own_sections

import diff
import ./blocks { Block }
import ./chain { Link }
import ./charts { Chart }
import ./likeness { Profile, SearchKey, Vocabulary }
import ./one_to_one { Pairs }

// `is_moved` has an item for each old block.
pub data Pairing { pairs: Pairs, is_moved: List<Bool>, charts: Pairs }

// The least scores for a pair. Blocks in the same place need less than blocks that are apart.
const sure_score = likeness.same_shape
const moved_score = 50
const in_place_score = likeness.same_cell

// These limit how many others a block is scored against, so that a huge document stays quick.
const min_reach = 50
const scores_per_group = 250_000
const max_distant_candidates = 200

// The ways in which two blocks can be in the same place. `across_pages` is like `same_neighbors`,
// but as if there were no footers. A page may end anywhere, so that comes first.
type Context = across_pages | same_neighbors | same_section | same_unmoved_neighbors

// Positions of blocks in the two versions, each in order.
data Group { before: List<Size> = [], after: List<Size> = [] }

// The sets have the old positions of the blocks that were paired with their charts, and as
// captions.
type Matcher {
  before: List<Profile>,
  after: List<Profile>,
  pairs: Pairs,
  chart_rows: Set<Size> = Set(),
  paired_captions: Set<Size> = Set(),
}

// Groups the unpaired blocks that have the same key.
fn Matcher.groups<K: Key + Copy>(self, old_keys: [K], new_keys: [K]) -> List<Group> {
  var groups = Map<K, Group>()
  for at, key in old_keys {
    if @pairs.of_old[at] is none { groups.get_or_insert(key, Group {}).before.push(at) }
  }

  for at, key in new_keys {
    if @pairs.of_new[at] is none and edit groups.get(key) is some(group) { group.after.push(at) }
  }

  groups.values().filter(group => not group.after.is_empty())
}

// Pairs the blocks whose key occurs just once in each version, if they're surely alike.
fn Matcher.pair_unique(edit self, key: fn(Profile) -> Int?) {
  for group in @groups(@before.map(key), @after.map(key)) {
    if group.before is [i] and group.after is [j] and key(@before[i]) is not none {
      if likeness.score(@before[i], @after[j]) >= sure_score { @pairs.offer(i, j) }
    }
  }
}

// Returns the pairs that keep their order. The rest have moved, so this leaves out as few as it
// can. A paragraph passes a heading more often than the reverse, and a short one passes a long one.
fn Matcher.unmoved(self) -> List<Link> {
  var links = List<Link>()
  for i, partner in @pairs.of_old {
    j = partner else continue
    weight = (if @after[j].is_heading { 4000 } else { 1000 }) + min(@after[j].features.size, 100)
    links.push(Link { before: i, after: j, weight })
  }

  chain.heaviest(links)
}

// Returns the pairs that set a context's bounds.
fn Matcher.landmarks(self, context: Context) -> List<(Size, Size)> {
  if context is :same_unmoved_neighbors { return @unmoved().map(link => (link.before, link.after)) }

  var found = List<(Size, Size)>()
  for i, partner in @pairs.of_old {
    j = partner else continue
    if context is :across_pages and (@before[i].is_footer_here or @after[j].is_footer_here) {
      continue
    }

    if context is not :same_section or @after[j].is_heading { found.push((i, j)) }
  }

  found
}

// The landmarks on each side of a block, by their positions in the old version.
data Place { above: Size? = none, below: Size? = none }

fn places(landmarks: [Size?], context: Context) -> List<Place> {
  var found = List.filled(landmarks.size, Place {})
  for at in 1..landmarks.size { found[at].above = landmarks[at - 1] else found[at - 1].above }
  if context is :same_section { return found }

  for at in reverse 1..landmarks.size { found[at - 1].below = landmarks[at] else found[at].below }
  found
}

fn Matcher.groups_in(self, context: Context) -> List<Group> {
  unmarked: Size? = none
  var in_old = List.filled(@before.size, unmarked), in_new = List.filled(@after.size, unmarked)
  for (i, j) in @landmarks(context) {
    in_old[i] = i
    in_new[j] = i
  }

  var found = @groups(places(in_old, context), places(in_new, context))
  if context is :across_pages {
    for edit group in found {
      group.before.retain(i => not @before[i].is_footer_here)
      group.after.retain(j => not @after[j].is_footer_here)
    }
  }

  found
}

// Splits a group by a key, leaving out the blocks that have none.
fn Matcher.split(self, group: Group, key: fn(Profile) -> Int?) -> List<Group> {
  var by_key = Map<Int, Group>()
  for i in group.before {
    if key(@before[i]) is some(found) { by_key.get_or_insert(found, Group {}).before.push(i) }
  }

  for j in group.after {
    if key(@after[j]) is some(found) { by_key.get_or_insert(found, Group {}).after.push(j) }
  }

  by_key.values()
}

// Returns the blocks whose key occurs just once on each side of a group, in their old order.
fn Matcher.twins(self, group: Group, key: fn(Profile) -> Int?) -> List<(Size, Size)> {
  @split(group, key).filter_map(alike => {
    if alike.before is [i] and alike.after is [j] { (i, j) } else { none }
  })
}

fn Matcher.unpaired(self, group: Group) -> Group {
  Group {
    before: group.before.filter(i => @pairs.of_old[i] is none),
    after: group.after.filter(j => @pairs.of_new[j] is none),
  }
}

// Pairs a group's twins, unless they have passed a caption, and returns the rest of it.
fn Matcher.pair_twins(edit self, group: Group, key: fn(Profile) -> Int?) -> Group {
  captions = @split(group, profile => profile.shape).flat_map(alike => @captions(alike))
  old_places = captions.map(caption => caption.0).sorted()
  new_places = captions.map(caption => caption.1).sorted()
  for (i, j) in @twins(group, key) {
    if old_places.partition_point(at => at < i) == new_places.partition_point(at => at < j) {
      @pairs.offer(i, j)
    }
  }

  @unpaired(group)
}

// Pairs a group's blocks without changing their order. The links hold positions in the group.
fn Matcher.pair_in_order(edit self, group: Group, min_score: Int) {
  var links = List<Link>()
  old_texts = group.before.map(i => @before[i].text)
  for item in diff.items(old_texts, group.after.map(j => @after[j].text)) {
    if item is :same(x, y) { links.push(Link { before: x, after: y, weight: 100 }) }
  }

  for x, i in group.before {
    reach = max(min_reach, scores_per_group / group.before.size)
    middle = x * group.after.size / group.before.size
    for y in max(middle - reach, 0)..min(middle + reach, group.after.size) {
      weight = likeness.score(@before[i], @after[group.after[y]])
      if weight >= min_score { links.push(Link { before: x, after: y, weight }) }
    }
  }

  // Between equals, a block takes the one that's as far down the group.
  for edit link in links {
    link.weight *= group.before.size + 1
    if link.before == link.after { link.weight += 1 }
  }

  for link in chain.heaviest(links) {
    @pairs.offer(group.before[link.before], group.after[link.after])
  }
}

// Rows such as "Size 10: 200 pcs" are told apart by their values, so one that's intact has kept its
// identity even if the rows were sorted. So has one that's named by the same color code. Returns
// the rest of the group.
fn Matcher.pair_by_values(edit self, group: Group) -> Group {
  changed =
    @pair_twins(group, profile => if profile.is_known_by_values { profile.text } else { none })
  @pair_twins(changed, profile => profile.colorway)
}

fn Matcher.pair_in_place(edit self, context: Context, min_score: Int) {
  for group in @groups_in(context) {
    rest = @pair_by_values(group)
    @pair_in_order(rest, min_score)
  }
}

// Returns the new blocks that share a block's rarest search keys.
fn candidates(profile: Profile, index: Map<SearchKey, List<Size>>) -> List<Size> {
  var found = Set<Size>()
  keys = profile.search_keys.filter(key => index.has(key))
  for key in keys.sorted_by(key => index[key].size) {
    found.extend(index[key].first_items(max_distant_candidates))
    if found.size >= max_distant_candidates { break }
  }

  found.keys()
}

// One shared word gives two short blocks a high score, but doesn't make a move.
fn is_alike(was: Profile, now: Profile, score: Int) -> Bool {
  score >= moved_score and (score == 100 or likeness.shared_features(was, now) > 1)
}

// Pairs blocks wherever they are, the most alike first.
fn Matcher.pair_anywhere(edit self) {
  var index = Map<SearchKey, List<Size>>()
  for j, profile in @after {
    if @pairs.of_new[j] is not none { continue }
    for key in profile.search_keys { index.get_or_insert(key, []).push(j) }
  }

  var links = List<Link>()
  for i, profile in @before {
    if @pairs.of_old[i] is not none { continue }
    for j in candidates(profile, index) {
      weight = likeness.score(profile, @after[j])
      if is_alike(profile, @after[j], weight) { links.push(Link { before: i, after: j, weight }) }
    }
  }

  links.sort_by(link => (-link.weight, (link.before - link.after).abs()))
  for link in links { @pairs.offer(link.before, link.after) }
}

// A heading that stands exactly where another stood has been renamed.
fn Matcher.pair_renamed_headings(edit self) {
  for group in @groups_in(:same_neighbors) {
    [i] = group.before else continue
    [j] = group.after else continue
    if @before[i].is_heading and @after[j].is_heading { @pairs.offer(i, j) }
  }
}

fn Matcher.new(take before: List<Profile>, take after: List<Profile>) -> Matcher {
  Matcher { pairs: Pairs(before.size, after.size), before, after }
}

// A block whose shape nothing else has can only be its other version, wherever it stands.
fn Matcher.pair_unique_shapes(edit self) {
  @pair_unique(profile => profile.outline else profile.shape)
}

// These need no context, and give the passes after them theirs.
fn Matcher.pair_landmarks(edit self) {
  // A decimal that's a label in just one version has kept these from having the same shape.
  @pair_unique(profile => profile.decimal_shape())

  // "Style 1" and "Style 2" have one shape, but each names its own section.
  @pair_unique(profile => if profile.is_heading { profile.text } else { none })

  // These go by the headings around them.
  @pair_captions()
}

fn Matcher.pair_by_context(edit self) {
  @pair_landmarks()

  // Being alike in the same place beats being the same elsewhere, or a changed value would pass for
  // a move. With no footers, :across_pages would only do the next context's work.
  has_footers = @before.any(each => each.is_footer_here) or @after.any(each => each.is_footer_here)
  for context in Context.all {
    if has_footers or context is not :across_pages { @pair_in_place(context, sure_score) }
  }

  // Being much alike elsewhere beats being a little alike in the same place, or a paragraph that
  // moved would pass for a rewriting of the one that took its place.
  @pair_anywhere()

  // What's left needs less in common, if it's in the same place, and a heading needs nothing.
  @pair_in_place(:same_neighbors, in_place_score)
  @pair_in_place(:same_unmoved_neighbors, in_place_score)
  @pair_renamed_headings()
}

// Only a whole pairing shows which sections were added or dropped. If any block then goes back to
// its own section, that leaves its former partner free, so the passes have another turn.
fn Matcher.pair_the_rest(edit self) {
  @pair_by_context()
  has_freed_blocks = @prefer_own_sections()
  if has_freed_blocks { @pair_by_context() }
}

pub fn pair(
  before: [Block],
  after: [Block],
  old_charts: [Chart] = [],
  new_charts: [Chart] = [],
) -> Pairing {
  var vocabulary = Vocabulary()
  var matcher = Matcher(vocabulary.profiles(before, after), vocabulary.profiles(after, before))

  // Charts come first, since their rows go by their names, however alike other rows are.
  chart_pairs = if old_charts.is_empty() or new_charts.is_empty() {
    Pairs(old_charts.size, new_charts.size)
  } else {
    olds = with_whole_charts(edit vocabulary, before, matcher.before, old_charts)
    pair_charts(olds, with_whole_charts(edit vocabulary, after, matcher.after, new_charts))
  }

  matcher.pair_chart_rows(chart_pairs, old_charts, new_charts)
  matcher.pair_unique_shapes()
  matcher.pair_the_rest()

  var is_moved = matcher.pairs.of_old.map(partner => partner is not none)
  for link in matcher.unmoved() { is_moved[link.before] = false }
  found = Pairing { pairs: matcher.pairs, is_moved, charts: chart_pairs }
  without_rows_of_copies(found, old_charts, new_charts)
}

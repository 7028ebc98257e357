// Gives a block back to its own section, if it was paired with one from a section that was added or
// dropped. Which sections those are is only known once the rest has been paired.
part of block_pairing

// The least score for taking a block from its partner in another section.
const own_section_score = 40

// How sure it is that both versions have a section. One that seems `renamed` may have been dropped,
// with another added.
type Standing = unpaired | renamed | intact

// `id` is the old position of the block that opens the section. It's none at the top of the
// document, and if that block is unpaired.
data Section { id: Size? = none, standing: Standing = :intact }

// The section of each block, in the two versions.
data Outline { before: List<Section>, after: List<Section> }

// Which blocks open a section. A repeated name, such as the PACKING of each style, may instead be
// read as part of the section above it.
data Level { weakest: likeness.Opener, may_repeat: Bool }

fn repeated_texts(version: [Profile]) -> Set<Int> {
  var seen = Set<Int>(), repeated = Set<Int>()
  for profile in version {
    if profile.opener is none { continue }
    if seen.has(profile.text) { repeated.add(profile.text) }
    seen.add(profile.text)
  }

  repeated
}

// `openings` has the section that each block opens.
fn sections_of(openings: [Section?]) -> List<Section> {
  var found = List<Section>()
  for opening in openings { found.push(opening else found.last() else Section {}) }
  found
}

fn Matcher.outline(self, level: Level) -> Outline {
  // Beside a paragraph "2.9 Press", the heading "2.5 Press" is only an item of the same list.
  var ignored = Set<Int>()
  for version in [@before, @after] {
    ignored.extend(version.filter_map(profile => profile.title))
    if not level.may_repeat { ignored.add_all(repeated_texts(version)) }
  }

  var openings = [@before, @after].map(version => version.map(profile => {
    opens = profile.opener is some(kind) and Int(kind) <= Int(level.weakest)
    if opens and not ignored.has(profile.text) { Section { standing: :unpaired } } else { none }
  }))

  for (i, j) in @pairs.list() {
    standing: Standing = if @before[i].text == @after[j].text { :intact } else { :renamed }

    // A block that opens a section in only one version is taken for part of the one above.
    are_openers = openings[0][i] is not none and openings[1][j] is not none
    opening = if are_openers { Section { id: i, standing } } else { none }
    (openings[0][i], openings[1][j]) = (opening, opening)
  }

  Outline { before: sections_of(openings[0]), after: sections_of(openings[1]) }
}

// Whether one block may be a changed version of the other, given that they share a section. A value
// mustn't be missed, so less will do for that, unless each block had a partner in the `earlier`
// pairs.
fn Matcher.may_be_versions(self, i: Size, j: Size, earlier: Pairs) -> Bool {
  (was, now) = (@before[i], @after[j])
  was_left_over = earlier.of_old[i] is none or earlier.of_new[j] is none
  (was_left_over and was.value_count > 0 and now.value_count > 0)
    or is_alike(was, now, likeness.score(was, now))
}

// Pairs what's left of a section, with the surest pairs first.
fn Matcher.pair_section(edit self, group: Group) {
  rest = @pair_by_values(group)
  @pair_in_order(rest, sure_score)
  for alike in @split(@unpaired(rest), profile => profile.shape) {
    @pair_in_order(alike, sure_score)
  }

  @pair_in_order(@unpaired(rest), own_section_score)
}

// A chart's rows go where it does. A series of captions outranks the headings that repeat in it.
fn Matcher.is_fixed(self, i: Size, level: Level) -> Bool {
  @chart_rows.has(i) or (level.may_repeat and @paired_captions.has(i))
}

// Returns whether any block got another partner.
fn Matcher.return_to_sections(edit self, level: Level) -> Bool {
  Outline { before: olds, after: news } = @outline(level)
  earlier = @pairs.list()
  strays =
    earlier.filter(((i, j)) => olds[i].standing != news[j].standing and not @is_fixed(i, level))
  if strays.is_empty() { return false }

  // A stray's true partner may have been paired with a block in another section too.
  disturbed = Set.of(
    strays.flat_map(((i, j)) => [olds[i], news[j]].filter(each => each.standing is not :unpaired))
  )
  settled = earlier.filter(((i, j)) => {
    olds[i] == news[j]
      or @is_fixed(i, level)
      or not (disturbed.has(olds[i]) or disturbed.has(news[j]))
  })

  replaced = replace(edit @pairs, Pairs.of(olds.size, news.size, settled))
  for group in @groups(olds, news) {
    if not disturbed.has(olds[group.before[0]]) { continue }
    for alike in @split(group, profile => if profile.is_footer_here { 1 } else { 0 }) {
      @pair_section(alike)
    }
  }

  (old_strays, new_strays) =
    (Set.of(strays.map(pair => pair.0)), Set.of(strays.map(pair => pair.1)))
  returned = @pairs.list().filter(((i, j)) => {
    (old_strays.has(i) or new_strays.has(j)) and @may_be_versions(i, j, replaced)
  })

  @pairs = Pairs.of(olds.size, news.size, returned + earlier)
  not returned.is_empty()
}

// Goes from the surest names of sections to the least sure, since a line such as "Color: NVY" may
// open a section, or be a value in one.
fn Matcher.prefer_own_sections(edit self) -> Bool {
  var has_changed = false
  for weakest in likeness.Opener.all {
    for may_repeat in [false, true] {
      if @return_to_sections(Level { weakest, may_repeat }) { has_changed = true }
    }
  }

  has_changed
}

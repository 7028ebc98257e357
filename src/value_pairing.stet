// Decides which values of a paragraph are partners when it has gained or lost some. The words
// around them come first, since a new value is often one that stood elsewhere before.
import diff
import ./atoms
import ./chain { Link }
import ./likeness { Vocabulary }
import ./pieces { Cut }
import ./series { Cue, Series }
import ./tokens { Token }

// A word that names more values than this says little about any of them.
const max_namesakes = 100

// What the word next to a value is worth. Each further one is worth a quarter of the last.
const nearest_weight = 1 << 20

// A word in another clause counts as this many words further away.
const clause_distance = 2

const lengths = atoms.word_set("""
  mm cm cms m meter meters metre metres in ins inch inches " ” \u{2033} '' ft yd yds yard yards
  """)

const degrees: List<Text> = ["°", "º", "˚", "℃", "℉", "deg"]

fn nearness(distance: Int) -> Int {
  (nearest_weight >> (2 * distance)) + series.max_cues + clause_distance - distance
}

fn closeness(these: [Cue], those: [Cue]) -> Int {
  var total = 0
  for i, cue in these {
    j = those.find_where(other => other.word == cue.word) else continue
    total += nearness(max(i, j) + if cue.is_own and those[j].is_own { 0 } else { clause_distance })
  }

  total
}

fn has_other_name(these: [Cue], those: [Cue]) -> Bool {
  these.any(cue => cue.is_name() and not those.has(cue))
}

// "Size S" and "Size M" clash, but "Fuse" and "Fuse the collar" don't.
fn clash(these: [Cue], those: [Cue]) -> Bool {
  has_other_name(these, those) and has_other_name(those, these)
}

fn weight(was: Series, now: Series, is_same_value: Bool) -> Int {
  words = closeness(was.left, now.left) + closeness(was.right, now.right)
  score = if clash(was.left, now.left) or clash(was.right, now.right) {
    words / 4
  } else if was.head is not none and was.head == now.head {
    words + nearest_weight
  } else {
    words
  }

  // An equal value only breaks a tie.
  2 * score + if is_same_value { 2 } else { 1 }
}

fn unit_of(value: Token) -> Text {
  if value.kind is :color { return "#" }
  var unit = ""
  for c in value.text.chars {
    if not atoms.is_numeral(c) and not atoms.is_slash(c) and c is not ' ' | '.' | ',' | '-' {
      unit.push_char(c.lower_ascii())
    }
  }

  unit
}

// A number with no unit may be any of these.
type Measure = color | length | temperature | other

fn measure_of(value: Token) -> Measure? {
  unit = unit_of(value)
  if unit.is_empty() { return none }
  if value.kind is :color { return :color }
  if lengths.has(unit) { return :length }
  if degrees.any(start => unit.starts_with(start)) { :temperature } else { :other }
}

// A series, with the spelling of its first value, and whether the other version has that anywhere.
data Side { series: Series, spelling: List<u8>, is_in_both: Bool, measures: Set<Measure> }

fn sides_of(
  edit vocabulary: Vocabulary,
  block: [Token],
  other: [Token],
  words: Set<Text>,
) -> List<Side> {
  others = Set.of(other.filter(token => token.kind.is_value).map(token => tokens.spelling(token)))
  series.find(edit vocabulary, block, token => needs_partner(token, words)).map(found => {
    spelling = tokens.spelling(block[found.start()])
    var measures = Set<Measure>()
    for at in found.values {
      if measure_of(block[at]) is some(one) {
        measures.add(one)
      } else {
        measures.extend(Measure.all)
      }
    }

    Side { series: found, is_in_both: others.has(spelling), spelling, measures }
  })
}

// In "Press twice, using steam at 120 °C", the "twice" hasn't replaced the old "120 °C".
fn may_be_partners(was: Side, now: Side) -> Bool {
  was.measures.has_any(now.measures) or not (was.is_in_both or now.is_in_both)
}

// Returns the best links that keep their order, among those between series that share a name.
fn link(olds: [Side], news: [Side]) -> List<Link> {
  var namesakes = Map<Int, List<Size>>()
  for j, now in news {
    for name in now.series.names() { namesakes.get_or_insert(name, []).push(j) }
  }

  var links = List<Link>()
  for i, was in olds {
    var candidates = Set<Size>()
    for name in was.series.names() {
      found = namesakes.get(name) else continue
      if found.size <= max_namesakes and candidates.size < max_namesakes {
        candidates.extend(found)
      }
    }

    for j in candidates {
      now = news[j]
      if not may_be_partners(was, now) { continue }
      is_same = was.spelling == now.spelling
      links.push(Link { before: i, after: j, weight: weight(was.series, now.series, is_same) })
    }
  }

  chain.heaviest(links)
}

// Values go by their places if their series has as many with that unit as before. Otherwise nothing
// but being equal tells them apart.
fn keys(values: [Token], others: [Token]) -> List<List<u8>> {
  var surplus = Map<Text, Int>()
  for value in values { surplus.get_or_insert(unit_of(value), 0) += 1 }
  for value in others { surplus.get_or_insert(unit_of(value), 0) -= 1 }
  values.map(value => {
    unit = unit_of(value)
    if surplus[unit] == 0 { copy unit.bytes } else { tokens.spelling(value) }
  })
}

fn around(before: Size, after: Size) -> List<Cut> {
  [Cut { before, after }, Cut { before: before + 1, after: after + 1 }]
}

// Returns a cut on each side of the partners in two linked series.
fn cuts_in(before: [Token], after: [Token], was: Series, now: Series) -> List<Cut> {
  (olds, news) = (was.values.map(at => before[at]), now.values.map(at => after[at]))
  var cuts = List<Cut>()
  for item in diff.items(keys(olds, news), keys(news, olds)) {
    :same(i, j) = item else continue
    cuts.append(around(was.values[i], now.values[j]))
  }

  // What only the longer series has may have been set apart by a new word. Any other value mustn't
  // be matched with one elsewhere.
  if cuts.size == 2 * min(olds.size, news.size) { return cuts }
  cuts.insert(0, Cut { before: was.start(), after: now.start() })
  cuts + [Cut { before: was.end(), after: now.end() }]
}

fn first_names(found: [Side]) -> List<Int?> { found.map(each => each.series.names().first()) }

// Whether one name has gone and another has come, so that a third has changed its place.
fn has_shifted(olds: [Side], news: [Side], links: [Link]) -> Bool {
  (old_names, new_names) = (first_names(olds), first_names(news))
  (old_set, new_set) = (Set.of(old_names), Set.of(new_names))
  olds.size == news.size
    and not old_set.has_all(new_set)
    and not new_set.has_all(old_set)
    and links.any(
      each => each.before != each.after and old_names[each.before] == new_names[each.after]
    )
}

fn needs_partner(token: Token, words: Set<Text>) -> Bool {
  token.kind.is_listed and not words.has(token.text)
}

fn cuts_by_place(olds: [Side], news: [Side]) -> List<Cut> {
  (was, now) =
    (olds.flat_map(side => side.series.values), news.flat_map(side => side.series.values))
  List.filled_by(was.size, at => around(was[at], now[at])).flat_map(cuts => cuts)
}

// Returns cuts, in order, that no match may cross. `words` has the codes that are only a word in
// one of the versions.
pub fn bounds(before: [Token], after: [Token], words: Set<Text>) -> List<Cut> {
  old_count = before.count(token => needs_partner(token, words))
  new_count = after.count(token => needs_partner(token, words))
  has_incidentals = [before, after].any(block => block.any(token => token.kind is :incidental))
  if min(old_count, new_count) == 0 or (max(old_count, new_count) == 1 and not has_incidentals) {
    return []
  }

  var vocabulary = Vocabulary()
  olds = sides_of(edit vocabulary, before, after, words)
  news = sides_of(edit vocabulary, after, before, words)
  links = link(olds, news)
  if old_count != new_count or has_shifted(olds, news, links) {
    return links.flat_map(
      each => cuts_in(before, after, olds[each.before].series, news[each.after].series)
    )
  }

  // The values go by their places, which a footer's date mustn't take up.
  if has_incidentals { cuts_by_place(olds, news) } else { [] }
}

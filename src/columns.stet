// Matches the columns of a chart's two versions, and gives each its place in the marked chart.
import ./chain { Link }
import ./headings { Heading }
import ./one_to_one { Pairs }

// Each column has a place, from 0 up to `width`. Partners share one, unless they have moved.
pub data Alignment { pairs: Pairs, old_places: List<Size>, new_places: List<Size>, width: Size }

// From the first size on, a column is never compared with one that has another heading.
spec fn are_alike(found: Pairs, olds: [Heading], news: [Heading]) -> Bool {
  found.of_old.size == olds.size
    and found.of_new.size == news.size
    and every i, partner in found.of_old {
      if partner is some(j) {
        olds[i].key == news[j].key or (olds[i].is_before_sizes() and news[j].is_before_sizes())
      }
    }
}

fn match_headings(olds: [Heading], news: [Heading]) -> Pairs {
  claim are_alike(result, olds, news)

  var found = one_to_one.by_key(olds.map(heading => heading.key), news.map(heading => heading.key))
  renamed = leftovers(news, found.of_new)
  for at, i in leftovers(olds, found.of_old) {
    if renamed.get(at) is some(j) { found.offer(i, j) }
  }

  found
}

// The columns before the first size that have no partner.
fn leftovers(version: [Heading], partners: [Size?]) -> List<Size> {
  claim every at in result { at < version.size and version[at].is_before_sizes() }

  var found = List<Size>()
  for at, heading in version {
    if heading.is_before_sizes() and partners[at] is none { found.push(at) }
  }

  found
}

// As many pairs as can keep their order.
fn unmoved(found: Pairs) -> List<Link> {
  var links = List<Link>()
  for i, partner in found.of_old {
    if partner is some(j) { links.push(Link { before: i, after: j, weight: 1 }) }
  }

  chain.heaviest(links)
}

// Gives a place of its own to each column before these two, starting with the old ones.
fn Alignment.place_apart(edit self, old_end: Size, new_end: Size) {
  while @old_places.size < old_end {
    @old_places.push(@width)
    @width += 1
  }

  while @new_places.size < new_end {
    @new_places.push(@width)
    @width += 1
  }
}

pub fn align(olds: [Heading], news: [Heading]) -> Alignment {
  claim are_alike(result.pairs, olds, news)

  var found = Alignment {
    pairs: match_headings(olds, news),
    old_places: [],
    new_places: [],
    width: 0,
  }

  for link in unmoved(found.pairs) {
    found.place_apart(link.before, link.after)
    found.old_places.push(found.width)
    found.new_places.push(found.width)
    found.width += 1
  }

  found.place_apart(olds.size, news.size)
  found
}

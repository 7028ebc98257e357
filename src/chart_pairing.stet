// Pairs whole charts, and then their rows.
part of block_pairing

// Returns a version's profiles with just one for each chart, and the positions of those.
fn with_whole_charts(
  edit vocabulary: Vocabulary,
  version: [Block],
  profiles: [Profile],
  found: [Chart],
) -> (List<Profile>, List<Size>) {
  var units = List<Profile>(), positions = List<Size>(), done = 0
  for chart in found {
    (start, end) = (chart.start(), chart.end)
    units.extend(profiles[done..start])
    positions.push(units.size)
    units.push(vocabulary.chart_profile(version[start..end], profiles[start..end]))
    done = end
  }

  units.extend(profiles[done..])
  (units, positions)
}

// Pairs the charts as if each were a paragraph. Each version is what `with_whole_charts` returns.
fn pair_charts(
  take before: (List<Profile>, List<Size>),
  take after: (List<Profile>, List<Size>),
) -> Pairs {
  ((old_units, olds), (new_units, news)) = (take before, take after)
  var matcher = Matcher(old_units, new_units)
  matcher.pair_unique_shapes()

  // If each version has one chart and they're paired, the paragraphs around them don't matter.
  is_settled = olds is [only] and news.size == 1 and matcher.pairs.of_old[only] is not none
  if not is_settled { matcher.pair_the_rest() }

  var found = Pairs(olds.size, news.size)
  for chart, i in olds {
    if matcher.pairs.of_old[i] is some(j) { found.offer(chart, news.partition_point(at => at < j)) }
  }

  found
}

// The rows that this leaves are paired like any other blocks.
fn Matcher.pair_chart_rows(edit self, chart_pairs: Pairs, olds: [Chart], news: [Chart]) {
  for (was, now) in chart_pairs.list() {
    for (i, j) in charts.partner_rows(olds[was], news[now]) {
      @pairs.offer(i, j)
      @chart_rows.add(i)
    }
  }
}

// Leaves out the pairs between a paired chart's rows and those of a copy that was added or dropped,
// unless they show as moves. A chart that was only cut in two has no such copy.
fn without_rows_of_copies(found: Pairing, olds: [Chart], news: [Chart]) -> Pairing {
  var kept = List<(Size, Size)>(), are_copies = Map<(Size, Size), Bool>()
  for (i, j) in found.pairs.list() {
    if not found.is_moved[i]
        and charts.around(olds, i) is some(was)
        and charts.around(news, j) is some(now) {
      is_copy = are_copies.get_or_insert_by((was, now), () => {
        match (found.charts.of_old[was], found.charts.of_new[now]) {
          (none, some(original)) => charts.share_a_name(olds[was], olds[original])
          (some(original), none) => charts.share_a_name(news[now], news[original])
          else => false
        }
      })

      if is_copy { continue }
    }

    kept.push((i, j))
  }

  Pairing { ..found, pairs: Pairs.of(found.pairs.of_old.size, found.pairs.of_new.size, kept) }
}

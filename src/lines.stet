// Splits a document into numbered lines, and reads what each one shows by itself.
import unicode
import ./colors
import ./endings { Ending }
import ./labels
import ./row_spotting
import ./wording

const rule_signs = ascii_set("-=_*~")

// A line as it's written, without its end. The first one's number is 1.
pub data Source { number: Int, text: Str }

// Lines of just tabs, by their numbers. The `ends` count as empty lines. The `spacers` are those in
// a chart or a table with a column of colors, whose rows go on as if they weren't there.
pub data EmptyRows { ends: Set<Int> = Set(), spacers: Set<Int> = Set() }

// `width` counts characters, including the indent. `parts` is like `words`, but has a leading
// "2.Sew" as two.
pub data Line {
  text: Str,
  number: Int,
  words: List<Str>,
  parts: List<Str>,
  indent: Size,
  width: Int,
  ending: Ending,
  is_table_row: Bool,
  has_columns: Bool,
}

// Whether the words are a line of dashes or the like, which underlines a heading.
pub fn is_rule(words: [Str]) -> Bool {
  words is [only] and only.size >= 3 and only.trim_chars(rule_signs).is_empty()
}

pub fn Line.first_word(self) -> Str { @parts[0] }

pub fn Line.last_word(self) -> Str { @parts[@parts.size - 1] }

pub fn Line.is_alone(self) -> Bool { @is_table_row or is_rule(@words) }

pub fn Line.has_label(self) -> Bool { labels.size(@parts, @has_columns) > 0 }

pub fn Line.counter(self) -> labels.Counter? {
  if @has_label() { labels.leading_counter(@parts) } else { none }
}

pub fn Line.label_end(self) -> Int {
  @indent + @parts[..labels.size(@parts, @has_columns)].sum(word => word.size)
}

// Whether it's indented further than an item, and not just to line up their numbers on the right.
pub fn Line.is_under(self, item: Line) -> Bool {
  @indent > item.indent and @label_end() > item.label_end()
}

// As in "Order quantity: 500".
pub fn Line.starts_field(self) -> Bool { @parts.first_items(3).any(word => word.ends_with(":")) }

// Whether the words after its label are like "DKNVY for the trim", and not like "SEAL THE BAG".
pub fn Line.has_code_after_label(self) -> Bool {
  body = @parts[labels.size(@parts, @has_columns)..]
  colors.is_in_capitals(body[0]) and not (body.get(1) is some(next) and colors.is_in_capitals(next))
}

spec fn wording_of_sources(all: [Source]) -> [Int] { all.flat_map(line => wording.of(line.text)) }

pub spec fn wording_of(all: [Line]) -> [Int] { all.flat_map(line => wording.of_all(line.words)) }

pub spec fn has_bare_words(line: Line) -> Bool {
  every word in line.words { wording.is_single_spaced(word) }
}

// A line ends with LF, CR LF or CR. A byte order mark isn't part of the first.
pub fn split(document: Str) -> List<Source> {
  claim wording_of_sources(result) == wording.of(document.trim_prefix("\u{feff}"))

  text = document.trim_prefix("\u{feff}")
  var found = List<Source>()
  proof wording.of_parts(text, '\n')  // No word runs from one line into the next.
  all = text.split('\n').list()
  for at, line in all {
    invariant wording_of_sources(found) == wording.of_all(all[..at])

    content = line.trim_suffix("\r")
    proof wording.around_gap(content, '\r', [])
    prove wording.of(content) == wording.of(line)
    proof wording.of_parts(content, '\r')
    parts = content.split('\r').list()
    for index, part in parts {
      invariant wording_of_sources(found)
        == wording.of_all(all[..at]) + wording.of_all(parts[..index])

      found.push(Source { number: found.size + 1, text: part })
    }
  }

  found
}

fn read_line(source: Source, above: read Line?) -> Line {
  claim wording.of_all(result.words) == wording.of(source.text)
  claim has_bare_words(result)

  Source { number, text } = source
  (margin, content) = unicode.split_prefix_where(text, c => c.is_space())
  words = wording.split(text)
  parts = labels.spaced(words)
  columns = row_spotting.columns_of(content)
  is_row = row_spotting.is_table_row(content, columns, parts)
    or row_spotting.is_sparse_row(text, parts, above)
  Line {
    text,
    number,
    words,
    parts,
    indent: margin.size,
    width: text.trim_end().char_count(),
    ending: endings.of(parts),
    is_table_row: is_row,
    has_columns: is_row or columns.size >= 3,
  }
}

pub fn read(document: Str, empty_rows: EmptyRows) -> List<Line> {
  claim wording_of(result) == wording.of(document.trim_prefix("\u{feff}"))
  claim every line in result { has_bare_words(line) }

  sources = split(document)
  var found = List<Line>(), above: Int? = none
  for at, source in sources {
    invariant wording_of(found) == wording_of_sources(sources[..at])

    found.push(read_line(source, if above is some(row) { found[row] } else { none }))
    if empty_rows.ends.has(source.number) {
      above = none
    } else if not empty_rows.spacers.has(source.number) {
      above = at
    }
  }

  found
}

test "lines are numbered the same, however they end" {
  text = "\u{feff}Cut\n\nSew".replace("\n", each("\n", "\r\n", "\r"))
  expect split(text).map(line => "{line.number}:{line.text}") == ["1:Cut", "2:", "3:Sew"]
}

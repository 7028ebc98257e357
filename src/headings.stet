// Reads the headings of a table's columns.
import unicode
import ./sizes

const digits = ascii_set("0123456789")
const dividers = ascii_set("|\t")
const size_endings = ascii_set("SMLTYsmlty")
const tolerance_starts: List<Text> = ["TOL", "±", "+/-"]

// A tolerance after the first size is one of the `other` columns.
pub type Kind = name | tolerance | size | other

// Two versions of a column have the same `key`.
pub data Heading { text: Text, key: Text, kind: Kind }

pub fn Heading.is_before_sizes(self) -> Bool { @kind is :name | :tolerance }

pub fn Heading.is_color(self) -> Bool { @key == "COLOR" or @key == "COLOR CODE" }

fn without_bold(cell: Str) -> Text { cell.replace("**", "").replace("__", "").trim() }

fn plain(cell: Str) -> Text { unicode.upper(without_bold(cell)).replace("COLOUR", "COLOR") }

// Whether a row that starts with this cell may have sizes such as 28.
fn allows_numbers(first_cell: Str) -> Bool {
  plain(first_cell) is "SIZE" | "POM" | "POINT OF MEASURE" | "COLOR"
}

// Spells XXL as 2XL. Returns none if the name, which is in capitals, isn't a size.
fn size_key(name: Str, may_be_number: Bool) -> Text? {
  if sizes.is_one_letter(name) { return name }
  if sizes.is_lettered(name) { return "{name.size - 1}X{name.last_bytes(1)}" }

  suffix = name.trim_start_chars(digits)
  is_size = suffix is "XS" | "XL" | "T" | "M" | "Y" or (may_be_number and suffix.is_empty())
  if is_size and suffix.size < name.size { name } else { none }
}

pub fn filled_cells(line: Str) -> List<Str> {
  line.split_in(dividers).filter(cell => not unicode.trim(cell).is_empty())
}

// A quick look at a row's line, which spares most rows from being cut into cells for `has_sizes`.
pub fn may_have_sizes(line: Str) -> Bool {
  filled = filled_cells(line)
  endings = filled.count(cell => {
    cell.bytes.last_where(b => b.is_letter() or b.is_digit()) is some(b) and size_endings.has(b)
  })

  endings >= 2 or (filled.first() is some(first) and allows_numbers(unicode.words(first).join(" ")))
}

// Whether the row has two or more sizes. A row like "Tape | 6m | 8m" has lengths.
pub fn has_sizes(row: [Text]) -> Bool {
  may_be_number = allows_numbers(row[0])
  row.count(cell => {
    size_key(plain(cell), may_be_number) is not none
      and (may_be_number or not without_bold(cell).ends_with("m"))
  }) >= 2
}

pub fn read(row: [Text]) -> List<Heading> {
  may_be_number = allows_numbers(row[0])
  var found = List<Heading>(), is_past_size = false
  for text in row {
    name = plain(text)
    if size_key(name, may_be_number) is some(key) {
      found.push(Heading { text, key, kind: :size })
      is_past_size = true
    } else if is_past_size {
      // A blank heading here isn't the one that a chart may have above its rows' names.
      found.push(Heading { text, key: if name.is_empty() { " " } else { name }, kind: :other })
    } else {
      is_tolerance = tolerance_starts.any(start => name.starts_with(start))
      found.push(Heading { text, key: name, kind: if is_tolerance { :tolerance } else { :name } })
    }
  }

  found
}

// Reads a marked text document, and takes either version back out of it.
import unicode
import ./marked_text
import ./redline { Role, Version }
import ./wording

pub type Unreadable = no_divider | bad_mark(line_number: Int) | broken_move(number: Int)

pub fn Unreadable.message(self) -> Text {
  match self {
    :no_divider => "it isn't a marked document in text form"
    :bad_mark(line_number) => "line {line_number} has a damaged mark"
    :broken_move(number) => "move {number} doesn't have exactly one start and one end"
  }
}

// One line, as each version has it.
data Line { indent: Size, role: Role = :stayed, before: Text = "", after: Text = "" }

// Removes and returns the text up to the next bracket that isn't escaped.
fn take_plain(edit rest: Str) -> Text? {
  var text = ""
  while not rest.starts_with("[") and not rest.starts_with("]") and rest.next_char() is some(c) {
    if c != '\\' {
      text.push_char(c)
    } else if rest.strip_prefix("u") is some(escape) {
      code = try (try escape.slice(0, 4)).parse_digits(16)
      text.push_char(try Char.of(try u32.of(code)))
      rest = escape[4..]
    } else {
      text.push_char(try rest.next_char())
    }
  }

  text
}

// Returns false if there's no such mark.
fn Line.apply(edit self, mark: Str) -> Bool {
  if mark.strip_prefix("del: ") is some(text) {
    @before.add(text)
  } else if mark.strip_prefix("ins: ") is some(text) {
    @after.add(text)
  } else if mark.strip_prefix("was ") is some(label) {
    // All that came before this note was the new label.
    @before = if label == marked_text.no_label { "" } else { "{label}" }
  } else if mark.strip_prefix("!") is some(number) {
    return number.to_u64() is not none
  } else {
    @role = move_role(mark) else return false
  }

  true
}

fn move_role(mark: Str) -> Role? {
  (digits, rest) = (try mark.strip_prefix("move ")).cut(' ')
  number = try digits.to_int()
  direction = try rest
  if direction == "to here" { return :moved_here(number) }
  if direction.starts_with("from here: ") { :moved_away(number) } else { none }
}

fn read_line(text: Str) -> Line? {
  var rest = text.trim_start()
  var line = Line { indent: text.size - rest.size }
  loop {
    plain = try take_plain(edit rest)
    line.before.add(plain)
    line.after.add(plain)
    if rest.is_empty() { return line }

    rest = try rest.strip_prefix("[")
    mark = try take_plain(edit rest)
    rest = try rest.strip_prefix("]")
    if not line.apply(mark) { return none }
  }
}

fn read_lines(document: Str) -> List<Line> {
  all = document.lines()
  divider = all.find(marked_text.divider) else fail Unreadable.no_divider
  var lines = List<Line>()
  for at in divider + 1..all.size {
    lines.push(read_line(all[at]) else fail Unreadable.bad_mark(at + 1))
  }

  lines
}

// Returns the old text of each moved block, which is written at the block's new place.
fn moved_texts(lines: [Line]) -> Map<Int, Text> {
  var texts = Map<Int, Text>(), starts = Set<Int>()
  for line in lines {
    if line.role is :moved_here(number) {
      if texts.has(number) { fail Unreadable.broken_move(number) }
      texts[number] = line.before
    } else if line.role is :moved_away(number) {
      if starts.has(number) { fail Unreadable.broken_move(number) }
      starts.add(number)
    }
  }

  for number in starts.union(Set.of(texts.keys())) {
    if not starts.has(number) or not texts.has(number) { fail Unreadable.broken_move(number) }
  }

  texts
}

// Returns a version's words, with one block on each line.
pub fn recover(document: Str, version: Version) -> Text {
  lines = read_lines(document)
  moved = moved_texts(lines)
  var output = "", needs_blank_line = false
  for line in lines {
    if not redline.is_in(line.role, version) { continue }
    if line.role is :stayed and line.before.is_empty() and line.after.is_empty() {
      needs_blank_line = not output.is_empty()
    }

    text = match (line.role, version) {
      (:moved_away(number), _) => moved[number][..]
      (_, :before) => line.before[..]
      (_, :after) => line.after[..]
    }

    words = unicode.words(text)
    if words.is_empty() { continue }

    if needs_blank_line { output.push('\n') }
    needs_blank_line = false
    output.add("{" ".repeat(line.indent)}{words.join(" ")}\n")
  }

  output
}

// Whether the document gives back exactly the words of `original`.
pub fn yields(document: Str, version: Version, original: Str) -> Bool {
  recovered = recover(document, version) catch _ { return false }
  wording.gives_back(recovered, original)
}

// Writes the marked document as plain text, with one block on each line.
import ./blocks
import ./pieces { Piece }
import ./redline { Entry }
import ./summary { Summary, ValueChange }
import ./tokens { Token }
import ./values { Difference }

// The line between the header and the marked instructions.
pub const divider = "======== MARKED INSTRUCTIONS ========"

// What an old label's note says if there was no label.
pub const no_label = "unnumbered"

spec fn escaped_char(c: Char) -> [u8] {
  if c is '[' | ']' | '\\' { return "\\{c}" }
  if c.is_unsafe_to_print() and Int(c) <= 0xffff { "\\u{Int(c).hex(4)}" } else { "{c}" }
}

spec fn escaped(text: Str) -> [u8] {
  opaque

  text.char_list().flat_map(c => escaped_char(c))
}

// Keeps the buyer's own brackets apart from the marks, and control characters off the terminal.
fn escape(text: Str) -> Text {
  claim result.bytes == escaped(text)

  var output = ""
  for c in text.chars {
    invariant output.bytes + escaped(_rest) == escaped(text)

    if c is '[' | ']' | '\\' { output.push('\\') }

    // An escape has four digits. Those that would need more are for private use, and are harmless.
    if c.is_unsafe_to_print() and Int(c) <= 0xffff {
      output.add("\\u{Int(c).hex(4)}")
    } else {
      output.push_char(c)
    }
  }

  output
}

fn mark(name: Str, text: Str) -> Text {
  if text.is_empty() { "" } else { "[{name}: {escape(text)}]" }
}

// A space at the edge of a mark is hard to see. It can stand outside the mark if the other version
// has a gap between words there anyway.
fn add_edit(edit line: Text, was: Str, now: Str, flags: Str, is_last: Bool) {
  if not was.is_empty() and not now.is_empty() {
    line.add("{mark("del", was)}{mark("ins", now)}{flags}")
    return
  }

  name = if now.is_empty() { "del" } else { "ins" }
  text = if now.is_empty() { was } else { now }
  if (line.is_empty() or line.ends_with(" ")) and text.strip_suffix(" ") is some(words) {
    line.add("{mark(name, words)}{flags} ")
  } else if is_last and text.strip_prefix(" ") is some(words) {
    line.add(" {mark(name, words)}{flags}")
  } else {
    line.add("{mark(name, text)}{flags}")
  }
}

// A space after the note is in both versions. So if either has none, as in "2.Sew", each label
// keeps its own.
fn renumbering(was: Str, now: Str) -> Text {
  note = if was.is_empty() { no_label } else { was }
  are_spaced = [was, now].all(label => label.is_empty() or label.ends_with(" "))
  if are_spaced { "{now}[was {note.trim()}] " } else { "{now}[was {note}]" }
}

fn flags_at(position: Size, piece: Size, overview: Summary) -> Text {
  overview.flags_at(position, piece).map(number => "[!{number}]").join("")
}

// A chart's blank cell has no mark, but may have flags.
fn add_lone_flags(edit line: Text, flags: Str) {
  is_spaced = not flags.is_empty() and (line.is_empty() or line.ends_with(" "))
  line.add(if is_spaced { "{flags} " } else { "{flags}" })
}

fn marked_line(position: Size, parts: [Piece], overview: Summary) -> Text {
  var line = ""
  for at, piece in parts {
    (was, now) = (tokens.join(piece.before), tokens.join(piece.after))
    match piece.change() {
      :kept if now.is_empty() => add_lone_flags(edit line, flags_at(position, at, overview))
      :kept => line.add(escape(now))
      :renumbered => line.add(renumbering(was, now))
      :edited => {
        flags = flags_at(position, at, overview)
        add_edit(edit line, was, now, flags, is_last: at == parts.size - 1)
      }
    }
  }

  line
}

fn entry_line(position: Size, entry: Entry, overview: Summary) -> Text {
  match entry.role {
    :stayed | :deleted | :inserted => marked_line(position, entry.pieces, overview)
    // This quotes the new wording, so that no stale value is left unmarked.
    :moved_away(number) =>
      mark("move {number} from here", blocks.opening_words(entry.tokens(:after)))
    :moved_here(number) => "[move {number} to here] {marked_line(position, entry.pieces, overview)}"
  }
}

spec fn noun(value: Token) -> [u8] {
  if value.kind is :color {
    "Color"
  } else if value.kind is :quantity {
    "Quantity"
  } else {
    "Number"
  }
}

spec fn described(difference: Difference) -> [u8] {
  opaque

  match difference {
    :replaced(was, now) => noun(now) + " changed: " + escaped(was.text) + " → " + escaped(now.text)
    :removed(was) => noun(was) + " removed: " + escaped(was.text)
    :added(now) => noun(now) + " added: " + escaped(now.text)
    :column(change) => (if change.value.is_size { "Size".bytes } else { "Column".bytes })
      + (if change.value.is_added { " added: ".bytes } else { " removed: ".bytes })
      + escaped(change.value.heading)
  }
}

// Each change has a numbered line that says what it is, and a line that says where.
spec fn numbered_lines(changes: [ValueChange]) -> [u8] {
  last = changes.last() else return []
  numbered_lines(changes[..changes.size - 1])
    + ("[!" + signed_decimal(changes.size) + "] " + described(last.difference) + "\n")
    + ("     " + escaped(last.place) + ": " + escaped(last.excerpt) + "\n")
}

spec fn printed_list(changes: [ValueChange]) -> [u8] {
  opaque

  "CHANGED QUANTITIES AND COLOR CODES\n"
    + if changes.size == 0 { "None.\n".bytes } else { numbered_lines(changes) }
}

// Whether the document starts with a list of exactly the changed values, ended by a blank line.
pub spec fn is_headed_by_list(document: [u8], entries: [Entry]) -> Bool {
  opaque

  any changes: List<ValueChange> {
    summary.differences_in(changes) == summary.owed(entries)
      and document.starts_with(printed_list(changes) + "\n")
  }
}

fn describe(difference: Difference) -> Text {
  claim result.bytes == described(difference)

  match difference {
    :replaced(was, now) => "{difference.title()}: {escape(was.text)} → {escape(now.text)}"
    :removed(value) | :added(value) => "{difference.title()}: {escape(value.text)}"
    :column(change) => "{difference.title()}: {escape(change.value.heading)}"
  }
}

fn list_of(changes: [ValueChange]) -> Text {
  claim result.bytes == printed_list(changes)

  var output = "CHANGED QUANTITIES AND COLOR CODES\n"
  if changes.is_empty() { output.add("None.\n") }
  spec heading = output.bytes
  for at, change in changes {
    invariant output.bytes == heading + numbered_lines(changes[..at])

    output.add("[!{at + 1}] {describe(change.difference)}\n")
    output.add("     {escape(change.place)}: {escape(change.excerpt)}\n")
  }

  output
}

// What follows the list: the moves, the totals and the key.
fn rest_of_header(overview: Summary, old_name: Str, new_name: Str) -> Text {
  var output = ""
  if not overview.moves.is_empty() { output.add("MOVES\n") }
  for at, move in overview.moves {
    output.add("[move {at + 1}] {escape(move.opening_words)}\n")
    output.add("     {escape(move.route())}\n")
  }

  if not overview.moves.is_empty() { output.push('\n') }
  output.add("Old: {escape(old_name)}\nNew: {escape(new_name)}\n{overview.totals}\n")
  if overview.renumbered > 0 { output.add("Renumbered: {overview.renumbered}.\n") }
  output + "Key: [del: deleted] [ins: inserted] [!1] is listed above, [was 3.] is only renumbered\n"
}

pub fn write(entries: [Entry], old_name: Str, new_name: Str) -> Text {
  claim is_headed_by_list(result, entries)

  overview = summary.summarize(entries)
  var output = "{list_of(overview.changes)}\n"
  output.add("{rest_of_header(overview, old_name, new_name)}\n{divider}\n")
  for at, entry in entries {
    continues_list = at > 0 and entry.kind is :item | :row and entries[at - 1].kind == entry.kind
    if not continues_list { output.push('\n') }

    // In a chart, even the last cell may have a space after it.
    line = entry_line(at, entry, overview)
    output.add(" ".repeat(entry.list_indent()))
    output.add("{if entry.row_name is none { line[..] } else { line.trim_end() }}\n")
  }

  output
}

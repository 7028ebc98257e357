// Writes the marked document as plain text, with one block on each line.
import ./pieces { Piece }
import ./redline { Entry }
import ./tokens

// The line between the header and the marked instructions.
pub const divider = "======== MARKED INSTRUCTIONS ========"

// What an old label's note says if there was no label.
pub const no_label = "unnumbered"

const max_indent = 16

// Keeps the buyer's own brackets apart from the marks, and control characters off the terminal.
fn escape(text: Str) -> Text {
  var escaped = ""
  for c in text.chars {
    if c is '[' | ']' | '\\' { escaped.push('\\') }
    if c.is_unsafe_to_print() { escaped.add("\\u{Int(c).hex(4)}") } else { escaped.push_char(c) }
  }

  escaped
}

fn mark(name: Str, text: Str) -> Text {
  if text.is_empty() { "" } else { "[{name}: {escape(text)}]" }
}

// A space at the edge of a mark is hard to see. It can stand outside the mark if the other version
// has a gap between words there anyway.
fn add_edit(edit line: Text, was: Str, now: Str, is_last: Bool) {
  if not was.is_empty() and not now.is_empty() {
    line.add(mark("del", was) + mark("ins", now))
    return
  }

  name = if now.is_empty() { "del" } else { "ins" }
  text = if now.is_empty() { was } else { now }
  if (line.is_empty() or line.ends_with(" ")) and text.strip_suffix(" ") is some(words) {
    line.add("{mark(name, words)} ")
  } else if is_last and text.strip_prefix(" ") is some(words) {
    line.add(" {mark(name, words)}")
  } else {
    line.add(mark(name, text))
  }
}

fn marked_line(parts: [Piece]) -> Text {
  var line = ""
  for at, piece in parts {
    (was, now) = (tokens.join(piece.before), tokens.join(piece.after))
    match piece.change() {
      :kept => line.add(escape(now))
      :renumbered => line.add("{now}[was {if was.is_empty() { no_label } else { was.trim() }}] ")
      :edited => add_edit(edit line, was, now, is_last: at == parts.size - 1)
    }
  }

  line
}

fn entry_line(entry: Entry) -> Text {
  match entry.role {
    :stayed | :deleted | :inserted => marked_line(entry.pieces)
    // This quotes the new wording, so that no stale value is left unmarked.
    :moved_away(number) =>
      mark("move {number} from here", redline.opening_words(entry.tokens(:after)))
    :moved_here(number) => "[move {number} to here] {marked_line(entry.pieces)}"
  }
}

pub fn write(entries: [Entry]) -> Text {
  var output = "{divider}\n"
  for at, entry in entries {
    continues_list = at > 0 and entry.kind is :item | :row and entries[at - 1].kind == entry.kind
    if not continues_list { output.push('\n') }
    indent = if entry.kind is :item { min(entry.indent, max_indent) } else { 0 }
    output.add("{" ".repeat(indent)}{entry_line(entry)}\n")
  }

  output
}

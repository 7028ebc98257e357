// Writes the marked document as plain text, with one block on each line.
import ./pieces { Piece }
import ./redline { Entry }
import ./summary { Summary }
import ./tokens
import ./values { Difference }

// The line between the header and the marked instructions.
pub const divider = "======== MARKED INSTRUCTIONS ========"

// What an old label's note says if there was no label.
pub const no_label = "unnumbered"

// Keeps the buyer's own brackets apart from the marks, and control characters off the terminal.
fn escape(text: Str) -> Text {
  var escaped = ""
  for c in text.chars {
    if c is '[' | ']' | '\\' { escaped.push('\\') }
    if c.is_unsafe_to_print() { escaped.add("\\u{Int(c).hex(4)}") } else { escaped.push_char(c) }
  }

  escaped
}

fn mark(name: Str, text: Str) -> Text {
  if text.is_empty() { "" } else { "[{name}: {escape(text)}]" }
}

// A space at the edge of a mark is hard to see. It can stand outside the mark if the other version
// has a gap between words there anyway.
fn add_edit(edit line: Text, was: Str, now: Str, flags: Str, is_last: Bool) {
  if not was.is_empty() and not now.is_empty() {
    line.add("{mark("del", was)}{mark("ins", now)}{flags}")
    return
  }

  name = if now.is_empty() { "del" } else { "ins" }
  text = if now.is_empty() { was } else { now }
  if (line.is_empty() or line.ends_with(" ")) and text.strip_suffix(" ") is some(words) {
    line.add("{mark(name, words)}{flags} ")
  } else if is_last and text.strip_prefix(" ") is some(words) {
    line.add(" {mark(name, words)}{flags}")
  } else {
    line.add("{mark(name, text)}{flags}")
  }
}

fn marked_line(position: Size, parts: [Piece], overview: Summary) -> Text {
  var line = ""
  for at, piece in parts {
    (was, now) = (tokens.join(piece.before), tokens.join(piece.after))
    match piece.change() {
      :kept => line.add(escape(now))
      :renumbered => line.add("{now}[was {if was.is_empty() { no_label } else { was.trim() }}] ")
      :edited => {
        flags = overview.flags_at(position, at).map(number => "[!{number}]").join("")
        add_edit(edit line, was, now, flags, is_last: at == parts.size - 1)
      }
    }
  }

  line
}

fn entry_line(position: Size, entry: Entry, overview: Summary) -> Text {
  match entry.role {
    :stayed | :deleted | :inserted => marked_line(position, entry.pieces, overview)
    // This quotes the new wording, so that no stale value is left unmarked.
    :moved_away(number) =>
      mark("move {number} from here", redline.opening_words(entry.tokens(:after)))
    :moved_here(number) => "[move {number} to here] {marked_line(position, entry.pieces, overview)}"
  }
}

fn describe(difference: Difference) -> Text {
  match difference {
    :replaced(was, now) => "{was.text} → {now.text}"
    :removed(value) | :added(value) => value.text
  }
}

fn header(overview: Summary, old_name: Str, new_name: Str) -> Text {
  var output = "CHANGED QUANTITIES AND COLOR CODES\n"
  if overview.changes.is_empty() { output.add("None.\n") }
  for at, change in overview.changes {
    output.add("[!{at + 1}] {change.difference.title()}: {escape(describe(change.difference))}\n")
    output.add("     {escape(change.place)}: {escape(change.excerpt)}\n")
  }

  if not overview.moves.is_empty() { output.add("\nMOVES\n") }
  for at, move in overview.moves {
    output.add("[move {at + 1}] {escape(move.opening_words)}\n")
    output.add("     {escape(move.route())}\n")
  }

  output.add("\nOld: {escape(old_name)}\nNew: {escape(new_name)}\n{overview.totals}\n")
  output + "Key: [del: deleted] [ins: inserted] [!1] is listed above, [was 3.] is only renumbered\n"
}

pub fn write(entries: [Entry], old_name: Str, new_name: Str) -> Text {
  overview = summary.summarize(entries)
  var output = "{header(overview, old_name, new_name)}\n{divider}\n"
  for at, entry in entries {
    continues_list = at > 0 and entry.kind is :item | :row and entries[at - 1].kind == entry.kind
    if not continues_list { output.push('\n') }
    output.add("{" ".repeat(entry.list_indent())}{entry_line(at, entry, overview)}\n")
  }

  output
}

// Writes the marked document as a web page, which can also show either version by itself. The
// classes that style.html hides for each view are what make that work.
part chart_page

import markup
import ./blocks
import ./pieces { Piece }
import ./redline { Entry }
import ./summary { Summary }
import ./tokens { Token }
import ./values { Difference }

const style: Html = embed "style.html"

fn highlighted(stretch: [Token], has_changed_value: Bool) -> Html {
  var html: Html = ""
  for token in stretch {
    if has_changed_value and token.kind.is_listed {
      html.add("<mark>{token.text}</mark>")
    } else {
      html.add("{token.text}")
    }
  }

  html
}

fn edit_html(piece: Piece, is_flagged: Bool) -> Html {
  var html: Html = ""
  if not piece.before.is_empty() {
    html.add("<del>{highlighted(piece.before, is_flagged)}</del>")
  }

  if not piece.after.is_empty() {
    html.add("<ins>{highlighted(piece.after, is_flagged)}</ins>")
  }

  html
}

fn flags_html(flags: [Int]) -> Html {
  var html: Html = ""
  for number in flags {
    html.add("<a class='note flag' id='flag-{number}' href='#change-{number}'>{number}</a>")
  }

  html
}

fn renumbering_html(was: Str, now: Str) -> Html {
  note = if was.is_empty() { "unnumbered" } else { was.trim() }
  "<span class='old-only'>{was}</span><span class='new-only'>{now}</span><span class='note was'>(was {note}) </span>"
}

fn marked_html(position: Size, parts: [Piece], overview: Summary) -> Html {
  var html: Html = ""
  for at, piece in parts {
    match piece.change() {
      :kept => html.add("{tokens.join(piece.after)}")
      :renumbered => html.add(renumbering_html(tokens.join(piece.before), tokens.join(piece.after)))
      :edited => {
        flags = overview.flags_at(position, at)
        html.add("{edit_html(piece, not flags.is_empty())}{flags_html(flags)}")
      }
    }
  }

  html
}

fn move_note(entry: Entry) -> Html {
  match entry.role {
    :moved_away(number) => {
      opening = blocks.opening_words(entry.tokens(:after))
      "<a class='note move' id='from-{number}' href='#to-{number}'>Move {number} from here: {opening}</a>"
    }
    :moved_here(number) =>
      "<a class='note move' id='to-{number}' href='#from-{number}'>Move {number} to here: </a>"
    :stayed | :deleted | :inserted => ""
  }
}

fn entry_html(position: Size, entry: Entry, overview: Summary) -> Html {
  var html: Html = ""
  if entry.list_indent() > 0 {
    html.add("<span class='indent'>{" ".repeat(entry.list_indent())}</span>")
  }

  html.add(move_note(entry))
  if entry.role is :moved_away(_) {
    html.add("<span class='old-only'>{tokens.join(entry.tokens(:before))}</span>")
  } else {
    html.add(marked_html(position, entry.pieces, overview))
  }

  "<div class='{entry.kind.name} {role_class(entry.role)}'>{html}</div>\n"
}

table role_class(role: redline.Role) -> Str {
  :stayed        => "stayed"
  :deleted       => "deleted"
  :inserted      => "inserted"
  :moved_away(_) => "moved_away"
  :moved_here(_) => "moved_here"
}

fn value_cells(difference: Difference) -> Html {
  match difference {
    :replaced(was, now) => "<td><del>{was.text}</del></td><td><mark>{now.text}</mark></td>"
    :removed(was) => "<td><del>{was.text}</del></td><td></td>"
    :added(now) => "<td></td><td><mark>{now.text}</mark></td>"
    :column(change) if change.value.is_added =>
      "<td></td><td><mark>{change.value.heading}</mark></td>"
    :column(change) => "<td><del>{change.value.heading}</del></td><td></td>"
  }
}

fn changes_html(overview: Summary) -> Html {
  if overview.changes.is_empty() { return "<p>None.</p>" }
  var rows = List<Html>()
  for at, change in overview.changes {
    rows.push("""
      <tr id='change-{at + 1}'><td><a href='#flag-{at + 1}'>{at + 1}</a></td>
      <td>{change.difference.title()}</td>{value_cells(change.difference)}
      <td>{change.place}<br><small>{change.excerpt}</small></td></tr>

      """)
  }

  "<table><tr><th>No.</th><th>What</th><th>Old</th><th>New</th><th>Where</th></tr>\n{rows}</table>"
}

fn moves_html(overview: Summary) -> Html {
  var html: Html = if overview.moves.is_empty() { "" } else { "<h2>Moves</h2>\n" }
  for at, move in overview.moves {
    html.add("""
      <p><a class='move' href='#to-{at + 1}'>Move {at + 1}</a> {move.opening_words}<br>
      <small>{move.route()}</small></p>

      """)
  }

  html
}

pub fn write(entries: [Entry], old_name: Str, new_name: Str) -> Text {
  overview = summary.summarize(entries)
  body = body_html(entries, 0, overview)
  renumbered: Html = if overview.renumbered > 0 {
    "<br>Renumbered: {overview.renumbered}."
  } else {
    ""
  }

  page: Html = """
    <!doctype html>
    <html lang='en'>
    <meta charset='utf-8'>
    <meta name='viewport' content='width=device-width, initial-scale=1'>
    <title>Changes in {new_name}</title>
    {style}
    <header>
    <h1>Changed quantities and color codes</h1>
    {changes_html(overview)}
    {moves_html(overview)}
    <p><small>Old: {old_name}<br>New: {new_name}<br>{overview.totals}{renumbered}</small></p>
    </header>
    <input type='radio' name='view' id='marked' checked><label for='marked'>Marked</label>
    <input type='radio' name='view' id='old'><label for='old'>Old version</label>
    <input type='radio' name='view' id='new'><label for='new'>New version</label>
    <main>
    {body}</main>
    </html>

    """
  page.into_text()
}

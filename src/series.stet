// Finds a block's values, and the words around them that say what they're for.
import unicode
import ./endings
import ./likeness { Vocabulary }
import ./tokens { Token }

// How many words on each side of a series are looked at.
pub const max_cues = 24

// A word near a series, by its number in a Vocabulary. One that `is_own` is in the series' clause
// or, if that has no meaningful word, in the clause next to it.
pub data Cue { word: Int, is_own: Bool, is_filler: Bool }

// Values with no meaningful word between them, as in "150 °C for 10 s" or "52, 54 and 56".
// `values` has their positions. The cues start with the nearest. `head` is a value that may
// name the rest, as in "NVY 100 pcs" and "8: 100 pcs".
pub data Series { values: List<Size>, left: List<Cue>, right: List<Cue> = [], head: Int? }

pub fn Series.start(self) -> Size { @values[0] }

pub fn Series.end(self) -> Size { @values[@values.size - 1] + 1 }

pub fn Cue.is_name(self) -> Bool { @is_own and not @is_filler }

// What it's called, by the nearest words first.
pub fn Series.names(self) -> List<Int> {
  var found = List<Int>()
  if @head is some(head) { found.push(head) }
  for cue in @left + @right {
    if cue.is_name() { found.push(cue.word) }
  }

  found
}

// What a token does in its sentence.
type Part = value | word(Cue) | clause_end | sentence_end | nothing

fn part_at(edit vocabulary: Vocabulary, block: [Token], at: Size, is_value: Bool) -> Part {
  token = block[at]
  if is_value { return :value }
  if token.kind is :space | :incidental { return :nothing }
  if token.kind is :punctuation {
    return match token.text {
      "." if at > 0 and endings.is_abbreviation("{block[at - 1].text}.") => :nothing
      "." | ";" | "!" | "?" => :sentence_end
      "," => :clause_end
      else => :nothing
    }
  }

  // A capital A may name a point of measure.
  word = unicode.lower(token.text)
  if word is "and" | "or" { return :clause_end }
  :word(Cue {
    is_own: true,
    is_filler: likeness.is_filler(word) and token.text != "A",
    word: vocabulary.id(word),
  })
}

// If another value comes straight after this one, returns whichever may name the other.
fn head_at(block: [Token], parts: [Part], at: Size) -> Text? {
  next = at + 1 + (try parts[at + 1..].find_where(part => part is not :nothing))
  if parts[next] is not :value { return none }
  (first, second) = (block[at], block[next])
  if first.kind is :color or not first.text.has(' ') { return first.text }
  if second.kind is :color { second.text } else { none }
}

// The words up to the clause's end. If another value comes first, they're that one's.
fn cues_after(parts: [Part], is_named: Bool) -> List<Cue> {
  var found = List<Cue>()
  for part in parts {
    match part {
      :value => return []
      :sentence_end => break
      :clause_end => if is_named or found.any(cue => cue.is_name()) { break }
      :word(cue) => if found.size < max_cues and not found.has(cue) { found.push(cue) }
      :nothing => {}
    }
  }

  found
}

// `recent` has the latest different words, from the last one back. `last` is the latest part that
// sets a value apart from the one before, or that value itself.
type Scanner {
  recent: List<Cue> = [],
  last: Part = :sentence_end,
  has_value_in_clause: Bool = false,
  is_in_new_clause: Bool = false,
}

fn Scanner.leave_clause(edit self) {
  for edit cue in @recent { cue.is_own = false }
  @is_in_new_clause = false
  @has_value_in_clause = false
}

fn Scanner.pass(edit self, part: Part) {
  match part {
    :value => (@last, @has_value_in_clause) = (part, true)
    :word(cue) => {
      if not cue.is_filler {
        if @is_in_new_clause { @leave_clause() }
        @last = part
      }

      @recent.retain(each => each.word != cue.word)
      @recent.insert(0, cue)
      @recent.truncate(max_cues)
    }
    :clause_end => {
      if @has_value_in_clause { @leave_clause() } else { @is_in_new_clause = true }
      if @last is :value { @last = part }
    }
    :sentence_end => {
      @leave_clause()
      @last = part
    }
    :nothing => {}
  }
}

pub fn find(
  edit vocabulary: Vocabulary,
  block: [Token],
  is_value: fn(Token) -> Bool,
) -> List<Series> {
  var parts = List<Part>()
  for at, token in block {
    parts.push(part_at(edit vocabulary, block, at, is_value(token)))
  }

  var found = List<Series>(), scanner = Scanner {}
  for at, part in parts {
    if part is :value {
      head = head_at(block, parts, at).map(text => vocabulary.id(text))
      continues = scanner.last is :value or (scanner.last is :clause_end and head is none)
      if continues and edit found.last() is some(open) {
        open.values.push(at)
      } else {
        found.push(Series { values: [at], left: scanner.recent, head })
      }
    }

    scanner.pass(part)
  }

  for edit each in found {
    each.right = cues_after(parts[each.end()..], is_named: each.left.any(cue => cue.is_name()))
  }

  found
}

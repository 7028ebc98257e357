// Splits a document into words, and decides where each heading, list item and paragraph starts.
import ./footers { Footer }
import ./line_breaks { LineBreak }
import ./lines { EmptyRows, Line }
import ./numbering { Lists, Role }
import ./paragraphs { Wrapping }
import ./plain_cells
import ./row_spotting
import ./wording

pub data Word {
  text: Str,
  line: Str,
  line_word_count: Size,
  line_number: Int,
  indent: Size,
  is_in_table: Bool,
  is_in_columns: Bool,  // like `is_in_table`, but counting a label as a cell
  divider_count: Int,   // its line's bars or tabs, or 0 if the line may be wrapped text
  starts_plain_cell: Bool,
  line_role: Role,     // what its line was found to be, which later steps don't change
  starts_block: Bool,  // at first as `line_role` says, but the other version may move a start
  footer: Footer,
  is_under_headings: Bool = false,  // whether its line has a cell for each of a chart's headings
}

pub spec fn wording_of(words: [Word]) -> [Int] { words.flat_map(word => wording.of(word.text)) }

// Whether no word holds any of the white space that it was laid out with.
pub spec fn are_bare(words: [Word]) -> Bool {
  every word in words { wording.is_single_spaced(word.text) }
}

proof fn blank_lines_have_no_words(all: [Line]) {
  claim all.split_where(line => line.words.is_empty()).flat_map(run => lines.wording_of(run))
    == lines.wording_of(all)
  decreases all.size

  if all.find_where(line => line.words.is_empty()) is some(end) {
    blank_lines_have_no_words(all[end + 1..])
    prove all == all[..end] + [all[end]] + all[end + 1..]
  }
}

// Returns every word of the text, in order. A byte order mark isn't part of the first.
pub fn read_words(text: Str, empty_rows: EmptyRows = EmptyRows {}) -> List<Word> {
  claim wording_of(result) == wording.of(text.trim_prefix("\u{feff}"))
  claim are_bare(result)

  all = lines.read(text, empty_rows)
  usual_width = paragraphs.wrap_width(all)
  var words = List<Word>(), lists = Lists()
  runs = all.split_where(line => line.words.is_empty())
  proof blank_lines_have_no_words(all)
  for count, run in runs {
    invariant wording_of(words) == runs[..count].flat_map(each => lines.wording_of(each))

    spec above_run = wording_of(words)
    wrapping = Wrapping(run, usual_width)
    is_framed = run.all(line => not line.text.has('|') or row_spotting.is_framed(line))
    footer = footers.of_run(run)
    var opener = 0
    for at, line in run {
      invariant wording_of(words) == above_run + lines.wording_of(run[..at])

      prove lines.has_bare_words(line)  // Without this step, the proof needs the longer search.
      spec above_line = wording_of(words)
      role = numbering.role(LineBreak { above: run[opener..at], below: run[at..] }, wrapping, lists)
      is_start = role is not :runs_on
      if is_start { opener = at }
      lists.follow(line, role)

      divider_count = row_spotting.divider_count(line, is_framed)
      plain_starts = plain_cells.starts(line.text)
      for index, word in line.words {
        invariant wording_of(words) == above_line + wording.of_all(line.words[..index])

        words.push(Word {
          text: word,
          line: line.text,
          line_word_count: line.words.size,
          line_number: line.number,
          indent: line.indent,
          is_in_table: line.is_table_row,
          is_in_columns: line.has_columns,
          divider_count,
          starts_plain_cell: plain_starts.has(index),
          line_role: role,
          starts_block: is_start and index == 0,
          footer,
        })
      }
    }
  }

  words
}

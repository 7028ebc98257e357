// Cuts a row's tokens into its cells, once its partner is known.
part of blocks

import ./cells
import ./tokens { ColorCell }

// Whether the cells have the words of a block that's one line with bars or tabs.
pub spec fn is_spelled_by(block: Block, row: [Text]) -> Bool {
  block.divided_line is not none
    and wording.of(cells.joined(row)) == tokens.wording_of(body_of(block.tokens))
}

// From the last one back.
fn Block.color_cells(self) -> List<ColorCell> {
  if not @has_color_column() { return [] }
  places = Set.of(@setting.color_places)
  var found = List<ColorCell>(), distance = 0
  for at, cell in reverse cells.split(@divided_line else panic("only a row has color places")) {
    distance += cells.printed_size(cell)
    if places.has(at) and not cell.is_blank() {
      found.push(ColorCell { text: cells.content(cell), distance })
    }
  }

  found
}

// Reads the tokens again, with no need to guess at the cells: "12 ⇥ 050" is two numbers, and a cell
// that holds "1 200" is one.
fn Block.cut_into(edit self, row: [Text], is_lined_up: Bool) {
  proved require is_spelled_by(self, row)
  claim has_cells(self, row) and @is_lined_up == is_lined_up
  claim is_reread(self, old self)

  spec label = label_of(@tokens)
  prove label + body_of(@tokens) == @tokens
  proof label_then_body(label, body_of(@tokens))

  found = tokens.tokenize_cells(
    row,
    @setting.color_field,
    @setting.starts_plain_cell,
    @color_cells(),
    is_in_chart: @row_name is not none,
    footer: @setting.footer,
  )
  body = found.flat_map(cell => cell)
  proof cells_spell_row(found, row)
  proof label_then_body(label, body)
  if not wording.add_up(@label(), tokens.join(body)) {
    panic("a blank cell splits a word like 2.Sew")
  }

  @tokens.truncate(label_size(@tokens))
  @tokens.append(body)
  @cells = found
  @is_lined_up = is_lined_up
}

pub fn Block.cut_by_headings(edit self, row: [Text], name: Str, plan: [Slot]) {
  proved require is_spelled_by(self, row)
  claim has_cells(self, row) and is_reread(self, old self)

  @row_name = name
  @slots = plan
  @cut_into(row, is_lined_up: not plan.is_empty())
}

spec fn has_cells(block: Block, row: [Text]) -> Bool {
  block.cells.size == row.size and every at, cell in block.cells { spelled(cell) == row[at].bytes }
}

proof fn cells_spell_row(found: [[Token]], row: [[u8]]) {
  require found.size == row.size
  require every at, cell in found { spelled(cell) == row[at] and tokens.hides_no_digit(cell) }

  spec body = found.flat_map(cell => cell)
  claim spelled(body) == cells.joined(row) and tokens.hides_no_digit(body)

  if row.size > 0 { cells_spell_row(found[..row.size - 1], row[..row.size - 1]) }
}

// For a row that has no partner with as many cells. It's compared word by word, but its values
// still end where its cells do.
pub fn Block.read_own_cells(edit self) {
  claim is_reread(self, old self)

  if @kind is not :row { return }
  line = @divided_line else return
  columns = cells.line_up(line, line) else panic("a row has as many cells as itself")
  @cut_into(cells.old_cells(columns), is_lined_up: false)
}

// If two versions of a row have the same number of cells, has them compared cell by cell.
pub fn line_up_cells(edit before: Block, edit after: Block) {
  claim is_reread(before, old before) and is_reread(after, old after)
  claim if (old before.kind is :row or old after.kind is :row)
      and old before.divided_line is some(was)
      and old after.divided_line is some(now)
      and was != now
      and cells.line_up(was, now) is some(columns) {
    before.is_lined_up
      and has_cells(before, cells.old_cells(columns))
      and after.is_lined_up
      and has_cells(after, cells.new_cells(columns))
  }

  if before.kind is not :row and after.kind is not :row { return }
  (some(old_line), some(new_line)) = (before.divided_line, after.divided_line) else {
    if before.has_color_column() { before.read_own_cells() }
    if after.has_color_column() { after.read_own_cells() }
    return
  }

  if old_line == new_line { return }

  if cells.line_up(old_line, new_line) is some(columns) {
    before.cut_into(cells.old_cells(columns), is_lined_up: true)
    after.cut_into(cells.new_cells(columns), is_lined_up: true)
  } else if before.text() != after.text() {
    before.read_own_cells()
    after.read_own_cells()
  }
}

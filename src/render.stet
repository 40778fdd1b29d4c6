// Lays tables out as lines of text.
import csv
import unicode
import ./layout { Heading, Layout }

// Puts the layout's headings above and beside its cells.
pub fn with_headings(layout: Layout, cells: [List<Text>]) -> List<List<Text>> {
  claim has_headings(result, layout)
  claim every r in 0..result.size - 1 { r < cells.size and result[r + 1][1..] == cells[r] }

  corner: List<Text> = [layout.dimension_name(layout.rows)]
  header: List<List<Text>> = [corner + layout.columns.headings().map(heading => heading.text())]
  headings = layout.rows.headings()
  header + List.filled_by(headings.size, r => {
    start: List<Text> = [headings[r].text()]
    start + cells[r]
  })
}

// The first line names the columns, and each other line begins with its row's name.
pub spec fn has_headings(lines: [List<Text>], layout: Layout) -> Bool {
  rows = layout.rows.all_headings()
  columns = layout.columns.all_headings()
  lines.size == rows.size + 1
    and lines[0].size == columns.size + 1
    and (every c, column in columns { is_name_of(lines[0][c + 1], column) })
    and (every r, row in rows { lines[r + 1].size > 0 and is_name_of(lines[r + 1][0], row) })
}

spec fn is_name_of(name: Str, heading: Heading) -> Bool {
  if heading is :group(label) { name == label } else { name == "Total" }
}

// Lines the columns up, with the first on the left and the others on the right. This doesn't use
// `unicode.format_table`, of which nothing is proved.
pub fn grid(rows: [List<Text>]) -> List<Text> {
  claim is_grid_of(result, rows)

  widths = List.filled_by(rows[0].size, c => {
    rows.map(row => row[c].char_count()).max() else panic("there's a first row")
  })

  rows.map(row => aligned(row, widths))
}

// Each line has the words of its row's cells, in order, and nothing else but spaces.
pub spec fn is_grid_of(lines: [Text], rows: [List<Text>]) -> Bool {
  lines.size == rows.size and every r, row in rows { lines[r].bytes.word_list() == words_of(row) }
}

spec fn words_of(cells: [Text]) -> [List<u8>] { cells.flat_map(cell => cell.bytes.word_list()) }

fn aligned(row: [Text], widths: [Int]) -> Text {
  claim result.bytes.word_list() == words_of(row)

  var line = copy row[0], end = widths[0]
  for c in 1..row.size {
    end += 2 + widths[c]
    add_after_spaces(edit line, end - line.char_count() - row[c].char_count(), row[c])
  }

  line
}

fn add_after_spaces(edit line: Text, spaces: Int, cell: Str) {
  require spaces > 0
  claim line.bytes.word_list() == (old line).bytes.word_list() + cell.bytes.word_list()

  for _ in 1..spaces { line.push(' ') }
  line.add(" {cell}")
}

pub fn as_csv(rows: [List<Text>]) -> List<Text> {
  claim is_csv_of(result, rows)

  rows.map(row => csv_line(row))
}

pub spec fn is_csv_of(lines: [Text], rows: [List<Text>]) -> Bool {
  lines.size == rows.size
    and every r, row in rows { lines[r] == csv.format_row(row, row.size, ',') }
}

fn csv_line(row: [Text]) -> Text {
  claim result == csv.format_row(row, row.size, ',')

  var line = ""
  csv.add_exact_row(edit line, row, ',', line_ending: :lf)
  line.truncate(line.size - 1)
  line
}

pub fn listing(rows: [List<Text>]) -> List<Text> {
  unicode.format_table(rows, []).lines().map(line => copy line)
}

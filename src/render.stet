// Lays tables out as lines of text.
import csv
import unicode
import ./layout { Layout }

// Puts the layout's headings above and beside its cells.
fn with_headings(layout: Layout, cells: [List<Text>]) -> List<List<Text>> {
  var header: List<Text> = [layout.dimension_name(layout.rows)]
  for heading in layout.columns.headings() { header.push("{heading}") }

  var rows: List<List<Text>> = [header]
  for at, heading in layout.rows.headings() {
    var row: List<Text> = ["{heading}"]
    row.extend(cells[at])
    rows.push(row)
  }

  rows
}

pub fn grid(layout: Layout, cells: [List<Text>]) -> List<Text> {
  var alignments: List<unicode.Align> = [:left]
  alignments.grow_by(layout.columns.headings().size, :right)
  lines_of(unicode.format_table(with_headings(layout, cells), alignments))
}

pub fn as_csv(layout: Layout, cells: [List<Text>]) -> List<Text> {
  var writer = csv.Writer.for_programs(',')
  for row in with_headings(layout, cells) { writer.write_row(row) }
  lines_of(writer.take_text())
}

pub fn listing(rows: [List<Text>]) -> List<Text> { lines_of(unicode.format_table(rows, [])) }

fn lines_of(text: Str) -> List<Text> { text.lines().map(line => copy line) }

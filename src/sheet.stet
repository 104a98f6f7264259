// The heading row of a CSV export and the rows under it, without the clutter that apps add.
import csv

pub type Sheet {
  reader: csv.Reader,
  pub readonly headings: List<Text>,
  pub readonly heading_line: Size,
}

pub fn Sheet.new(text: Str) -> Sheet {
  var reader = csv.reader(text, csv.guess_separator(text))
  headings = if reader.next() { copy reader.row } else { List<Text>() }
  reader.max_cells = headings.size
  Sheet { headings, heading_line: reader.line, reader }
}

pub fn Sheet.cell(self, column: Size) -> Str { @reader.row[column] }

// The line of the file on which the current row begins.
pub fn Sheet.line(self) -> Size { @reader.line }

// Moves to the next row, which has a cell for each heading. Returns false if there are no more.
pub fn Sheet.next(edit self) -> Bool {
  while @next_whole_row() {
    if @reader.row != @headings { return true }
  }

  false
}

fn Sheet.next_whole_row(edit self) -> Bool {
  has_row = @reader.next() catch csv.ParseError { kind: :too_many_cells, .. } {
    fail @wrong_cell_count()
  }

  if has_row and @reader.row.size < @headings.size { fail @wrong_cell_count() }
  has_row
}

fn Sheet.wrong_cell_count(self) -> csv.ParseError {
  csv.ParseError { line: @line(), kind: :wrong_cell_count }
}

// The heading row of a CSV export and the rows under it, without the clutter that apps add.
import csv

pub type Sheet {
  reader: csv.Reader,
  comment_lines: Size,  // The reader starts after these, and doesn't count them.
  pub readonly headings: List<Text> = [],
  pub readonly heading_line: Size = 1,
  cut_line: Size? = none,                   // A row that begins on this line is left out.
  pub readonly is_cut_short: Bool = false,  // Whether such a row has been reached.
}

// Returns the size of the text up to the end of its last comment before the heading row.
fn comments_size(text: Str) -> Size {
  var rest = text.trim_prefix("\u{feff}"), size: Size = 0
  while not rest.is_empty() {
    (line, after) = rest.cut('\n')
    rest = after else ""
    if line.starts_with("#") {
      size = text.size - rest.size
    } else if line != "" and line != "\r" {
      break
    }
  }

  size
}

// A first line that begins with # is a comment, unless `is_heading_row` accepts its cells. With no
// separator, it's guessed from the shape of the first rows.
pub fn Sheet.new(
  text: Str,
  separator: csv.Separator?,
  is_heading_row: fn([Text]) -> Bool,
) -> Sheet {
  start = comments_size(text)
  if start > 0 {
    // A comment needn't be valid CSV.
    whole: Sheet? = sheet_from(text, 0, separator) catch _ { none }
    if whole is some(sheet) and is_heading_row(sheet.headings) { return sheet }
  }

  sheet_from(text, start, separator)
}

// The heading row is the first from this offset on.
fn sheet_from(text: Str, start: Size, given: csv.Separator?) -> Sheet {
  separator = given else csv.guess_separator(text[start..])
  var sheet = Sheet {
    reader: csv.reader(text[start..], separator),
    comment_lines: text[..start].count("\n"),
  }

  if sheet.read_row() { sheet.headings = sheet.reader.row }
  sheet.heading_line = sheet.line()
  sheet.reader.max_cells = sheet.headings.size
  if text.cut_last('\n').1 is some(last_line) and looks_cut(last_line, separator, sheet.headings) {
    sheet.cut_line = text.count("\n") + 1
  }

  sheet
}

// Whether a line has too few cells or an unclosed quote.
fn looks_cut(line: Str, separator: csv.Separator, headings: [Text]) -> Bool {
  var reader = csv.reader(line, separator)
  has_row = reader.next() catch e { return e.kind is :unclosed_quote }
  has_row and reader.row.size < headings.size
}

pub fn Sheet.cell(self, column: Size) -> Str { @reader.row[column] }

// The line of the file on which the current row begins.
pub fn Sheet.line(self) -> Size { @comment_lines + @reader.line }

// Returns a copy to read on with, so that this sheet keeps its place. Both borrow the same text.
pub fn Sheet.look_ahead(self) -> Sheet { self }

// Moves to the next row, which has a cell for each heading. Returns false if there are no more.
pub fn Sheet.next(edit self) -> Bool {
  loop {
    has_row = @next_whole_row() catch e {
      if @line() != @cut_line { fail e }
      @is_cut_short = true
      false
    }

    if not has_row or @reader.row != @headings { return has_row }
  }
}

fn Sheet.next_whole_row(edit self) -> Bool {
  has_row = @read_row()
  if has_row and @reader.row.size < @headings.size { fail @wrong_cell_count() }
  has_row
}

fn Sheet.read_row(edit self) -> Bool {
  @reader.next() catch e {
    if e.kind is :too_many_cells { fail @wrong_cell_count() }
    fail csv.ParseError { ..e, line: @comment_lines + e.line }
  }
}

fn Sheet.wrong_cell_count(self) -> csv.ParseError {
  csv.ParseError { line: @line(), kind: :wrong_cell_count }
}

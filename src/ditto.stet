// Finds ditto marks. CSV reads two lone quotes, and all the rows between them, as one cell.
import csv
import unicode

// A spreadsheet saves a mark as a cell of its own, and may have curled it.
pub fn is_only_marks(cell: Str) -> Bool {
  cell.char_list().all(c => c is '"' | '\'' | '“' | '”' | '‘' | '’' | '\u{3003}')
}

// The line where the first row with lone quotes starts. This has a reader of its own, since marks
// in different columns leave a row of the wrong length, which the survey's reader won't return.
pub fn first_line(text: Str) -> Int? {
  var reader = csv.reader(text, ',')
  {
    columns = if reader.next() { reader.row.size } else { return none }
    while reader.next() {
      if has_marks(reader.row, columns) { return reader.line }
    }
  } catch csv.ParseError(_) {}  // The survey's reader refuses this too, and says why.

  none
}

// A row's first and last lines. They're the same if it's only broken by carriage returns, since
// the reader numbers lines by their line feeds.
pub data Lines { first: Int, last: Int }

pub Lines is Shown {
  fn text(self) -> Text {
    if @first == @last { "line {@first}" } else { "lines {@first} to {@last}" }
  }
}

// Every row that runs over several lines, the header included. Marks can only hide a hole in one of
// these, but a real note looks the same.
pub fn long_rows(text: Str) -> List<Lines> {
  var reader = csv.reader(text, ','), rows = List<Lines>()
  while reader.next() {
    if not reader.row.any(cell => cell.chars.any(is_line_break)) { continue }
    last = reader.line + reader.row.sum(cell => cell.count("\n"))
    rows.push(Lines { first: reader.line, last })
  }

  rows
}

fn has_marks(row: [Text], columns: Size) -> Bool {
  row.any(cell => {
    if not cell.chars.any(is_line_break) { return false }
    if cell.starts_with(",") or cell.ends_with(",") { return true }

    // A mark leaves no comma there if it has a stray space after it, or if it ends its line. A note
    // may begin in the same way, so this also looks for a row that would be lost.
    opens_with_lone_quote(cell) and could_be_several_rows(row, columns)
  })
}

fn opens_with_lone_quote(cell: Str) -> Bool {
  first = cell.chars.first_where(
    c => is_line_break(c) or not (c.is_space() or unicode.is_default_ignorable(c))
  )

  first is some(',' | '\n' | '\r')
}

// If quotes meant nothing, the row's first line and its last would each have enough cells.
fn could_be_several_rows(row: [Text], columns: Size) -> Bool {
  text = row.join(",")
  first = unicode.split_prefix_where(text, c => not is_line_break(c)).0
  last = unicode.split_suffix_where(text, c => not is_line_break(c)).1
  min(first.count(","), last.count(",")) + 1 >= columns
}

fn is_line_break(c: Char) -> Bool { c is '\n' | '\r' }

// Finds ditto marks, which can spoil a survey in three ways.
// - A mark that a spreadsheet has saved is a cell of its own, and would be read as a period.
// - CSV reads two lone quotes, and all the rows between them, as one cell, so holes would be lost.
// - Quotes with a word beside them do the same, but can't be told from a real note. All that can be
//   done is to name each row that runs over several lines.
import csv
import unicode

const line_breaks = ascii_set("\n\r")

// It's nothing but marks, which a spreadsheet may have curled.
pub fn is_ditto_period(period: Str) -> Bool {
  period.char_list().all(c => c is '"' | '\'' | '“' | '”' | '‘' | '’' | '\u{3003}')
}

// A row's first and last lines. They're the same if it's only broken by carriage returns, since
// the reader numbers lines by their line feeds.
pub data Lines { first: Int, last: Int }

pub Lines is Shown {
  fn text(self) -> Text {
    if @first == @last { "line {@first}" } else { "lines {@first} to {@last}" }
  }
}

pub type Quoting =
  | lone_quotes(line: Int)  // where the first row that they've joined starts
  | long_rows(List<Lines>)  // or else every row that runs over several lines, even the header

// This has a reader of its own, since quotes in different columns leave a row of the wrong length,
// which the survey's reader won't return.
pub fn scan_quoting(text: Str) -> Quoting {
  var reader = csv.reader(text, ','), header_size: Size? = none, long_rows = List<Lines>()
  {
    while reader.next() {
      if reader.row.any(cell => has_line_break(cell)) {
        if header_size is some(columns) and is_joined_by_lone_quotes(reader.row, columns) {
          return :lone_quotes(reader.line)
        }

        last = reader.line + reader.row.sum(cell => cell.count("\n"))
        long_rows.push(Lines { first: reader.line, last })
      }

      if header_size is none { header_size = reader.row.size }
    }
  } catch csv.ParseError(_) {}  // The survey's reader refuses this too, and says why.

  :long_rows(long_rows)
}

fn is_joined_by_lone_quotes(row: [Text], columns: Size) -> Bool {
  row.any(cell => {
    if not has_line_break(cell) { return false }
    if cell.starts_with(",") or cell.ends_with(",") { return true }

    // A mark leaves no comma there if it has a stray space after it, or if it ends its line. A note
    // may begin in the same way, so this also looks for a row that would be lost.
    opens_with_lone_quote(cell) and could_be_several_rows(row, columns)
  })
}

fn opens_with_lone_quote(cell: Str) -> Bool {
  first = cell.chars.first_where(
    c => is_line_break(c) or not (c.is_space() or unicode.is_default_ignorable(c))
  )

  first is some(',' | '\n' | '\r')
}

// If quotes meant nothing, the row's first line and its last would each have enough cells.
fn could_be_several_rows(row: [Text], columns: Size) -> Bool {
  text = row.join(",")
  first = unicode.split_prefix_where(text, c => not is_line_break(c)).0
  last = unicode.split_suffix_where(text, c => not is_line_break(c)).1
  min(first.count(","), last.count(",")) + 1 >= columns
}

fn has_line_break(cell: Str) -> Bool { cell.find_in(line_breaks) is not none }

fn is_line_break(c: Char) -> Bool { c is '\n' | '\r' }

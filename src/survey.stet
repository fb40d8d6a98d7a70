// Reads the excavation's list of postholes from CSV.
import csv
import printf
import unicode
import ./ditto

// One posthole as it was recorded. Its center is in centimeters, with x to the east and y to the
// north. It has no period if it hasn't been dated.
pub data Record { id: Text, x: Int, y: Int, period: Text? = none }

pub Record is csv.Csv

// The warnings are in the order that they should be shown.
pub data Survey { records: List<Record>, warnings: List<Warning> }

const required_columns: List<Text> = ["id", "x", "y"]

// The heading of the column that has the periods, as the user typed it.
pub type PeriodColumn = Text where could_hold_periods(it), "can't be blank, id, x or y"

fn could_hold_periods(heading: Str) -> Bool {
  name = column_name(heading)
  not name.is_empty() and not required_columns.has(name)
}

pub type Error =
  | missing_column(Text)
  | blank_id(line: Int)
  | repeated_id(line: Int, id: Text)
  | lone_quotes(line: Int)
  | ditto_period(line: Int)

pub Error is Shown {
  fn text(self) -> LogLine {
    match self {
      :missing_column(name) => "the header has no column named {name}"
      :blank_id(line) => "line {line}: the hole has no id"
      :repeated_id(line, id) => "line {line}: another hole has the id {id}"
      :lone_quotes(line) => "line {line}: ditto marks, or a long note's outer comma, may hide rows"
      :ditto_period(line) => "line {line}: the period is only a ditto mark, so write it out"
    }
  }
}

// Something that may have been misread in a survey that's accepted.
pub type Warning = ignored_columns(headings: List<Text>) | long_rows(List<ditto.Lines>)

pub Warning is Shown {
  fn text(self) -> Text {
    match self {
      :ignored_columns(headings) => {
        names = printf.replace_control_chars(headings.join(", "))
        "every hole is taken as undated, since no column is headed period. "
          + "Use --period-column if the periods are in one that was ignored: {names}"
      }
      :long_rows(rows) => {
        names = rows.map(row => "{row}").join(", ")
        "ditto marks would hide holes where one row runs over several lines: {names}"
      }
    }
  }
}

pub spec fn has_distinct_ids(records: [Record]) -> Bool {
  every id: Text { records.count(record => record.id == id) <= 1 }
}

spec fn has_no_false_period(record: Record) -> Bool {
  if record.period is some(name) { name != "" and name.lower_ascii() != "undated" } else { true }
}

spec fn has_no_ditto_period(record: Record) -> Bool {
  name = record.period else return true
  any c in name.char_list() { c is not ('"' | '\'' | '“' | '”' | '‘' | '’' | '\u{3003}') }
}

pub fn parse(text: Str, period_column: PeriodColumn? = none) -> Survey {
  claim if succeeds { has_distinct_ids(result.records) }
  claim if succeeds {
    every record in result.records { has_no_false_period(record) }
  }

  claim if succeeds {
    every record in result.records { has_no_ditto_period(record) }
  }

  var reader = csv.named_reader(text, ','), warnings = List<Warning>()
  ignored = if period_column is none { possible_period_columns(reader.names) } else { [] }
  if not ignored.is_empty() { warnings.push(:ignored_columns(ignored)) }
  name_columns(edit reader, period_column)
  match ditto.scan_quoting(text) {
    :lone_quotes(line) => fail Error.lone_quotes(line)
    :long_rows(rows) => if not rows.is_empty() { warnings.push(:long_rows(rows)) }
  }

  Survey { records: read_records(edit reader), warnings }
}

fn read_records(edit reader: csv.Reader) -> List<Record> {
  options = csv.RecordOptions { allow_missing: ["period"], trim_cells: true }
  var records = List<Record>(), ids = Set<Text>()
  while reader.next() {
    invariant every id: Text { records.count(record => record.id == id) == Int(ids.has(id)) }

    if is_empty_row(reader.names, reader.row) { continue }
    record = reader.decode<Record>(options).trimmed()
    if record.id.is_empty() { fail Error.blank_id(reader.line) }
    if ids.has(record.id) { fail Error.repeated_id(reader.line, record.id) }
    if record.period is some(name) and ditto.is_ditto_period(name) {
      fail Error.ditto_period(reader.line)
    }

    ids.add(record.id)
    records.push(record)
  }

  records
}

// The headings that the periods may be under, as they're spelled, if none is "period".
fn possible_period_columns(headings: [Text]) -> List<Text> {
  if headings.any(heading => column_name(heading) == "period") { return [] }
  headings.filter(could_hold_periods).map(heading => "{trim(heading)}")
}

// Gives the columns the names of a Record's fields.
fn name_columns(edit reader: csv.Reader, period_column: PeriodColumn?) {
  reader.rename_columns(column_name)
  for column in required_columns {
    if not reader.names.has(column) { fail Error.missing_column(column) }
  }

  if period_column is some(heading) { use_as_period_column(edit reader, heading) }
}

// Renames that column "period". Any other of that name loses it, and so is ignored.
fn use_as_period_column(edit reader: csv.Reader, heading: PeriodColumn) {
  // Unlike the program's own names, this one may have letters that aren't ASCII.
  wanted = unicode.name_key(column_name(heading))
  reader.rename_columns(name => {
    if unicode.name_key(name) == wanted { "period" } else if name == "period" { "" } else { name }
  })

  if not reader.names.has("period") { fail Error.missing_column(trim(heading)) }
}

// A column that isn't recognized is ignored, so nothing invisible may count, even inside its name.
fn column_name(heading: Str) -> Text {
  trim(unicode.split_where(heading, unicode.is_default_ignorable).join("")).lower_ascii()
}

// A spreadsheet writes an empty row as a line of commas.
fn is_empty_row(names: [Text], row: [Text]) -> Bool {
  for at, cell in row {
    is_blank = if names[at] == "period" { period_in(cell) is none } else { trim(cell).is_empty() }
    if not is_blank { return false }
  }

  true
}

fn Record.trimmed(self) -> Record {
  Record { ..self, id: trim(@id), period: period_in(@period else "") }
}

// The report and the plan say "undated" for no period, so a survey may too.
fn period_in(cell: Str) -> Text? {
  name = trim(cell)
  if name.is_empty() or name.lower_ascii() == "undated" { none } else { name }
}

// The reader only trims spaces and tabs. Text that's pasted into a sheet often has other spaces, or
// invisible characters such as a zero-width space or a direction mark.
fn trim(cell: Str) -> Str {
  unicode.trim_where(cell, c => c.is_space() or unicode.is_default_ignorable(c))
}

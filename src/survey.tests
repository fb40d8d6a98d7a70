fn records_in(text: Str, period_column: PeriodColumn? = none) -> List<Record> {
  parse(text, period_column).records
}

fn quoted(cell: Str) -> Text { "\"{cell.replace("\"", "\"\"")}\"" }

fn chars_with(property: Str) -> List<Char> {
  ranges = unicode.property_ranges(property) else panic("Unicode has that property")
  var chars = List<Char>()
  for at in 0..ranges.size by 2 {
    for code in ranges[at]..=ranges[at + 1] {
      chars.push(Char.of(u32(code)) else panic("no surrogate has that property"))
    }
  }

  chars
}

// Three holes. The first and the last have a ditto mark in each column whose bit is set.
fn with_dittos(columns: [Str], first: Int, last: Int, marks: (Str, Str), ending: Str) -> Text {
  var text = "{columns.join(",")}{ending}"
  for row, (bits, mark) in [(first, marks.0), (0, ""), (last, marks.1)] {
    cells = List.filled_by(columns.size, at => {
      if (bits >> at) % 2 == 1 { "{mark}" } else { "{row}" }
    })

    text.add("{cells.join(",")}{ending}")
  }

  text
}

type Piece = word | comma | line_break | quote

test "a hole's period is optional, and so is that column" {
  expect records_in("id,x,y,period\na,1,-2,Roman\nb,3,4,\n")
    == [Record { id: "a", x: 1, y: -2, period: "Roman" }, Record { id: "b", x: 3, y: 4 }]
  expect records_in("id,x,y\na,1,2") == [Record { id: "a", x: 1, y: 2 }]
  expect records_in("id,x,y\n").is_empty()
}

test "reads what a spreadsheet writes" {
  text = "\u{feff}Y, X ,Depth,ID,Period\r\n 2, 1,30,\"a, b\", \r\n,,,,\r\n"
  expect records_in(text) == [Record { id: "a, b", x: 1, y: 2 }]
}

test "every hole needs an id of its own" {
  expect records_in("id,x,y\na,1,2\n\n a,3,4\n") fails Error.repeated_id(4, "a")
  expect records_in("id,x,y\n ,1,2\n") fails Error.blank_id(2)
}

test "the header names the columns" {
  expect records_in("") fails Error.missing_column("id")
  expect records_in("id,x,north\n") fails Error.missing_column("y")
}

test "a center is in whole centimeters" {
  x = each("1.5", "", "ten", "9223372036854775808")
  expect records_in("id,x,y\na,{x},2\n") fails csv.RecordError { column: "x", line: 2, .. }
}

test "a space that isn't ASCII hides no column, and changes no id or period" {
  space = each("\u{a0}", "\u{3000}")
  expect records_in("id,x,y,period{space}\n{space}a,1,2,Roman{space}\nb,3,4,{space}\n{space},,,\n")
    == [Record { id: "a", x: 1, y: 2, period: "Roman" }, Record { id: "b", x: 3, y: 4 }]
  expect records_in("id,x,y\na,1,2\na{space},3,4\n") fails Error.repeated_id(3, "a")
}

test "no character that can't be seen changes the heading, id or period that it's beside" {
  expected = [Record { id: "a", x: 1, y: 2, period: "Roman" }, Record { id: "b", x: 3, y: 4 }]
  for unseen in chars_with("White_Space") + chars_with("Default_Ignorable_Code_Point") {
    [id, x, y, period, a, roman, blank] = ["id", "x", "y", "period", "a", "Roman", ""].map(
      cell => quoted("{unseen} {cell} {unseen}")
    ) else panic("there are seven")
    expect records_in("{id},{x},{y},{period}\n{a},1,2,{roman}\nb,3,4,{blank}\n{blank},,,\n")
      == expected
    expect records_in("id,x,y\na,1,2\n{a},3,4\n") fails Error.repeated_id(3, "a")
  }
}

test "no character that takes up no room hides a column from inside its heading" {
  for unseen in chars_with("Default_Ignorable_Code_Point") {
    expect records_in("id,x,y,pe{unseen}riod\na,1,2,Roman\n")[0].period == "Roman"
  }
}

test "a period is kept as it's spelled, even if it sounds like none" {
  period = each(
    "Roman",
    "roman",
    "Iron Age",
    "unknown",
    "none",
    "null",
    "0",
    "-",
    "?",
    "undated?",
    "un dated",
  )
  expect records_in("id,x,y,period\na,1,2, {period} \n")[0].period == period
}

test "undated, in any mix of cases, is read just as a blank cell is" {
  capitals = each(0..128)
  var word = ""
  for at, letter in "undated".bytes {
    word.push_char(Char(if (capitals >> at) % 2 == 1 { letter.upper_ascii() } else { letter }))
  }

  // A word that's filled down a sheet also reaches its empty rows.
  cell = each(word, " {word}\u{a0}", quoted("\u{200b}{word}"))
  rows = "a,{cell},1,2\n,{cell},,\nb,Roman,3,4\n"
  blank = records_in("id,period,x,y\na,,1,2\n,,,\nb,Roman,3,4\n")
  expect records_in("id,period,x,y\n{rows}") == blank
  expect records_in("id,phase,x,y\n{rows}", "phase") == blank
}

test "undated is an ordinary word in any other column" {
  expect records_in("id,x,y\nundated,1,2\n") == [Record { id: "undated", x: 1, y: 2 }]
  expect records_in("id,x,y,period\nundated,,,\n") fails csv.RecordError { line: 2, .. }
}

test "a survey is refused if a period would be lost in a second column or an extra cell" {
  expect records_in("id,x,y,period,Period\na,1,2,,Roman\n") fails csv.ParseError { line: 1, .. }
  expect records_in("id,x,y,étape,Étape\na,1,2,,Roman\n", "étape") fails csv.ParseError {
    line: 1,
    ..,
  }

  expect records_in("id,x,y\na,1,2,Roman\n") fails csv.ParseError { line: 2, .. }
}

test "a repeated heading is refused, even a lone space, whichever column has the periods" {
  header = each("id,x,y,period,phase, , ", "id,x,y,period,period,phase")
  expect records_in(header) fails csv.ParseError { kind: :duplicate_column, .. }
  expect records_in(header, "phase") fails csv.ParseError { kind: :duplicate_column, .. }
}

test "any survey reads back as it was written" (drafts: List<Record>) {
  var text = "y,period,id,x\n", written = List<Record>()
  for index, draft in drafts {
    // The number makes each id different, and the brackets keep any spaces away from the ends.
    record = Record {
      ..draft,
      id: "{index}({draft.id})",
      period: draft.period.map(name => "({name})"),
    }

    text.add("{record.y},{quoted(record.period else "")},{quoted(record.id)},{record.x}\n")
    written.push(record)
  }

  expect records_in(text) == written
}

test "ditto marks cost no hole silently, whichever cells of two rows they're in" {
  columns: List<Str> = ["area", "trench", "id", "x", "y", "period", "fill", "depth"]
  marks = each(("\"", "\""), ("\" ", " \""), ("\"\u{a0}", "\t\""))
  ending = each("\n", "\r\n")
  for first in 0..256 {
    for last in 0..256 {
      records = records_in(with_dittos(columns, first, last, marks, ending)) catch _ { continue }
      expect records.size == 3
    }
  }
}

test "a pair of ditto marks is called that, at the first one's line, even in different columns" {
  columns: List<Str> = ["area", "id", "x", "y", "period"]
  (first, last) = (each(0..5), each(0..5))
  text = with_dittos(columns, 1 << first, 1 << last, ("\"", "\""), each("\n", "\r\n"))
  message = {
    _ = records_in(text)
    ""
  } catch e {
    "{e}"
  }

  expect message.starts_with("line 2: ") and message.contains("ditto marks")
}

test "a ditto mark that leaves no comma at either end of its cell is refused too" {
  rows = each(
    "A,1,0,0,\" \nA,2,5,5, \"\n",  // stray spaces
    "A,1,0,0,\"\nA,2,5,5,6\"\n",   // closed by the mark for inches
    "\"A, north\",1,0,0,\"\n\nA,2,5,5, \"\n",
  )

  expect records_in("area,id,x,y,depth\n{rows}") fails Error.lone_quotes(2)
}

test "a note that only looks a little like ditto marks is read" {
  note = each(
    "silt,\nsand, ",
    "silt,\n",
    "\n,,,\n",
    "\nwet, soft silt\n",
    "silt\nwet, soft, dark, fine",
    ",",
  )
  expect records_in("id,x,y,fill\na,1,2,{quoted(note)}\n") == [Record { id: "a", x: 1, y: 2 }]
}

test "a note is refused just if ditto marks could have made it" (pieces: List<Piece>) {
  note = pieces
    .map(piece => match piece {
      :word => "brown silt"
      :comma => ","
      :line_break => "\n"
      :quote => "\""
    })
    .join("")

  // The row above takes two lines, so the note's row starts on line 4.
  text = "id,x,y,fill\na,1,2,\"wet,\nclay\"\nb,3,4,{quoted(note)}\nc,5,6,\n"
  outcome = "{records_in(text).size} holes" catch e { "{e}" }
  has_outer_comma = pieces.first() == :comma or pieces.last() == :comma
  ends_with_a_row =
    pieces.first() == :line_break and (note.cut_last('\n').1 else "").count(",") >= 3
  if pieces.has(:line_break) and (has_outer_comma or ends_with_a_row) {
    expect outcome.starts_with("line 4: ") and outcome.contains("ditto marks")
  } else {
    expect outcome == "3 holes"
  }
}

test "a period is refused just if it's nothing but ditto marks, at the first one's line" {
  marks: List<Text> = ["\"", "'", "“", "”", "‘", "’", "\u{3003}"]
  pieces = marks + ["", "ditto", "B", "\u{2033}"]
  (first, second) = (each(pieces), each(pieces))
  (period, space) = (first + second, each("", " ", "\u{a0}\u{200b}"))
  cell = quoted("{space}{period}{space}")
  rows = "a,1,2,Roman,{cell}\n\nb,3,4,{cell},\nc,5,6,{cell},\n"
  (text, column) = each(("id,x,y,period,fill\n", "period"), ("id,x,y,phase,period\n", "phase"))
  outcome = records_in(text + rows, column).map(record => record.period else "").join(";") catch e {
    "{e}"
  }

  if period != "" and [first, second].all(piece => piece == "" or marks.has(piece)) {
    expect outcome.starts_with("line 4: ") and outcome.contains("ditto")
  } else {
    expect outcome == "Roman;{period};{period}"
  }
}

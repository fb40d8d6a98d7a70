// The refusals and the warning that keep ditto marks from losing a hole or becoming a period.
import random
import server/scenarios { CommandResult, run_command }
import ../main { ditto_warning, refusal, with_tool }

fn ditto_refusal(line: Int) -> CommandResult {
  refusal(1, "line {line}: ditto marks, or a long note's outer comma, may hide rows")
}

// A line for the header and each of six holes. Some cells have a mark, with anything beside it.
fn lines_with_dittos(edit rng: random.Rng) -> List<Text> {
  var rows: List<List<Text>> = [["area", "id", "x", "y", "period", "fill"]]
  for hole in 0..6 { rows.push(["A", "{hole}", "{hole}", "0", "Roman", "silt"]) }
  beside = ["", "", "", " ", "?", "6", "sandy ", ", wet", "\u{200b}"]
  usual_column = [0, 4, 5, 5][rng.below(4)]
  for mark in 0..[1, 2, 2, 2, 4][rng.below(5)] {
    (row, column) =
      (rng.below(rows.size), if rng.below(6) == 0 { rng.below(6) } else { usual_column })
    (before, after) = (beside[rng.below(beside.size)], beside[rng.below(beside.size)])
    rows[row][column] = if mark % 2 == 0 { "\"{after}" } else { "{before}\"" }
  }

  rows.map(cells => cells.join(","))
}

// How many lines a message names after the first of each range, as 2 for "lines 3 to 5".
fn lines_joined(message: Str) -> Int {
  message.split_text("lines ")
    .filter_map(range => {
      [first, "to", last, ..] = range.words().list() else return none
      (try last.trim_suffix(",").to_int()) - (try first.to_int())
    })
    .sum()
}

test "ditto marks are refused, where they would make holes vanish" with scenarios {
  adjacent = "id,x,y,period\n1,0,0,Roman\n2,400,0,\"\n3,400,300,\"\n4,0,300,Roman\n"
  apart = "area,id,x,y,period\r\nA,1,0,0,Roman\r\n\",2,400,0,Roman\r\nB,5,900,900,\r\n"
    + "\",3,400,300,Roman\r\nA,4,0,300,Roman\r\n"
  with_tool(() => {
    expect run_command("-", input: adjacent) == ditto_refusal(3)
    expect run_command("-", input: apart) == ditto_refusal(3)
  })
}

test "a ditto mark from a spreadsheet isn't taken for a period" with scenarios {
  saved = "\"\"\"\""
  headed = "id,x,y,period\n9,5000,0,Roman\n1,0,0,{saved}\n2,400,0,{saved}\n8,9000,700,Saxon\n"
    + "3,400,300,{saved}\n4,0,300,{saved}\n"
  named = "id,x,y,phase\n1,0,0,Roman\n2,400,0, ” \n3,400,300,\u{3003}\n4,0,300,''\n"
  refused = refusal(1, "line 3: the period is only a ditto mark, so write it out")
  with_tool(() => {
    expect run_command("-", input: headed) == refused
    expect run_command("- --period-column phase", input: named) == refused
  })
}

test "such marks may stand in an ignored column, or beside a period's name" with scenarios {
  input = "id,x,y,phase,period\n1,0,0,Roman 'B',early\n2,400,0,Roman 'B',\"\"\"\"\n3,400,300,,”\n"
    + "4,0,300,Roman 'B',\u{3003}\n"
  stdout = """
    1 candidate among 4 holes, 1 listed

    #1  4 posts, 4.00 m by 3.00 m, Roman 'B' (3 dated posts), skew 0.0 cm/m
        1 to 2 (400 cm)
        2 to 3 (300 cm)
        3 to 4 (400 cm)
        4 to 1 (300 cm)

    """
  with_tool(() => {
    expect run_command("- --period-column phase", input: input) == CommandResult { stdout }
  })
}

test "ditto marks beside a word, or in the header, bring a warning" with scenarios {
  beside = "id,x,y,period,fill\n1,0,0,Roman,brown silt\n2,400,0,Roman,\" with charcoal\n"
    + "3,400,300,Roman,silt\n4,0,300,Roman,sandy \"\n"
  in_header = "id,x,y,period,fill,\"\n1,0,0,Roman,silt,sand\n2,400,0,Roman,silt,\"\n"
    + "3,400,300,Roman,silt,\n4,0,300,Roman,clay,\n"
  (input, lines) = each((beside, "lines 3 to 5"), (in_header, "lines 1 to 3"))
  stdout = "0 candidates among 2 holes, 0 listed\n"
  with_tool(() => {
    expect run_command("-", input: input) == CommandResult { stdout, stderr: ditto_warning(lines) }
  })
}

test "wherever ditto marks stand, each hole is counted, or a message accounts for it" (seed: u64)
    with scenarios {
  var rng = random.new(seed)
  with_tool(() => {
    for _ in 0..20 {
      input = lines_with_dittos(edit rng).join(["\n", "\r\n"][rng.below(2)])
      result = run_command(["-", "- --period-column period"][rng.below(2)], input: input)
      if result.exit_code == 1 and result.stdout == "" and result.stderr != "" { continue }
      hidden = lines_joined(result.stderr)
      expect result.stdout == "0 candidates among {(6 - hidden).with_noun("hole")}, 0 listed\n"
      expect result.exit_code == 0 and result.stderr.contains("ditto") == (hidden > 0)
    }
  })
}

test "a note may run over several lines, with a warning, or end with a comma" with scenarios {
  input = "id,x,y,period,fill\n1,0,0,Roman,\"brown silt,\nwith charcoal\"\n"
    + "2,400,0,Roman,\"clay, stones,\"\n3,400,300,,\n4,0,300,Roman,\n"
  stdout = """
    1 candidate among 4 holes, 1 listed

    #1  4 posts, 4.00 m by 3.00 m, Roman (3 dated posts), skew 0.0 cm/m
        1 to 2 (400 cm)
        2 to 3 (300 cm)
        3 to 4 (400 cm)
        4 to 1 (300 cm)

    """
  with_tool(() => {
    expect run_command("-", input: input)
      == CommandResult { stdout, stderr: ditto_warning("lines 2 to 3") }
  })
}

test "one line names every row that runs over several, however many there are" with scenarios {
  // After a blank line come a header, an empty row, and a row that's broken by a carriage return.
  var input = "\u{feff}\nid,x,y,period,\"fill\n(wet)\"\n,,,\"\n\",\na,0,0,,\"silt\rclay\"\n"
  var rows = "lines 2 to 3, lines 4 to 5, line 6"
  for hole in 0..300 {
    input.add("{hole},{hole * 2000},0,\"Iron\r\nAge\",\"silt\n\nclay\"\r\n\r\n")
    rows.add(", lines {7 + 5 * hole} to {10 + 5 * hole}")
  }

  stdout = "0 candidates among 301 holes, 0 listed\n"
  with_tool(() => {
    expect run_command("-", input: input) == CommandResult { stdout, stderr: ditto_warning(rows) }
  })
}

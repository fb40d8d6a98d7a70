// Which column the periods come from, and which cells are periods.
import random
import unicode
import server/scenarios { CommandResult, read_file, run_command }
import ../main { column_warning, ditto_warning, refusal, with_tool }
import ../samples { as_csv, random_survey }
import ../survey { Record }

const phased = "id,x,y,phase\n1,0,0,Roman\n2,400,0,Roman\n3,400,300,Saxon\n4,0,300,Saxon\n"
const grid_options = "--min-wall 15 --max-wall 100 --max-offset 4"

// The same heading, as someone else might type or paste it.
fn retyped(edit rng: random.Rng, heading: Str) -> Text {
  var text: Text = ["", " ", "\u{a0}"][rng.below(3)]
  for letter in heading.chars {
    text.push_char(if rng.below(2) == 0 { unicode.upper_char(letter) } else { letter })
    if rng.below(6) == 0 { text.add(["\u{200b}", "\u{ad}", "\u{200e}"][rng.below(3)]) }
  }

  text + ["", " ", "\u{3000}"][rng.below(3)]
}

// The periods go under `heading`, and each of the `others` holds periods that aren't the holes'.
fn as_sheet(edit rng: random.Rng, records: [Record], heading: Str, others: [Text]) -> Text {
  var columns: List<List<Text>> = [
    ["id"] + records.map(hole => hole.id),
    ["x"] + records.map(hole => "{hole.x}"),
    ["y"] + records.map(hole => "{hole.y}"),
    ["{heading}"] + records.map(hole => hole.period else ""),
  ]

  for other in others {
    columns.push([other] + records.map(_ => ["", "Roman", "Norman"][rng.below(3)]))
  }

  rng.shuffle(edit columns)
  List.filled_by(records.size + 1, row => "{columns.map(cells => cells[row]).join(",")}\n").join("")
}

test "periods under another heading aren't ignored without a word" with scenarios {
  stdout = """
    1 candidate among 4 holes, 1 listed

    #1  4 posts, 4.00 m by 3.00 m, undated, skew 0.0 cm/m
        1 to 2 (400 cm)
        2 to 3 (300 cm)
        3 to 4 (400 cm)
        4 to 1 (300 cm)

    """
  with_tool(() => {
    expect run_command("-", input: phased)
      == CommandResult { stdout, stderr: column_warning("phase") }
  })
}

test "--period-column says where the periods are" with scenarios {
  input = """
    id,x,y,period, SITE PHASE\u{20}
    1,0,0,Roman,2a
    2,400,0,Roman,2a
    3,400,300,Roman,
    4,0,300,Saxon,2a
    5,200,5,Roman,2b
    6,800,0,Roman,2b
    7,800,300,Roman,2b
    8,200,295,Saxon,UNDATED

    """
  stdout = """
    2 candidates among 8 holes, 2 listed

    #1  5 posts, 4.00 m by 3.00 m, 2a (3 dated posts), skew 0.0 cm/m
        1 to 2 (400 cm)
        2 to 3 (300 cm)
        3 to 4 (400 cm): 8
        4 to 1 (300 cm)

    #2  5 posts, 6.00 m by 2.95 m, 2b (3 dated posts), skew 0.9 cm/m
        5 to 6 (600 cm)
        6 to 7 (300 cm)
        7 to 8 (600 cm): 3
        8 to 5 (290 cm)

    Pairs that overlap or compete for a hole
        #1 and #2 overlap and compete for 3, 8

    Pairs that could have stood together
        #1 with none
        #2 with none

    """
  with_tool(() => {
    expect run_command("- --period-column 'Site Phase'", input: input) == CommandResult { stdout }
    expect run_command("- --period-column phase", input: phased)
      == CommandResult { stdout: "0 candidates among 4 holes, 0 listed\n" }
  })
}

test "--period-column has to name a column that could hold periods" with scenarios {
  with_tool(() => {
    for name in ["stage", "Period"] {
      expect run_command("- --period-column {name}", input: phased)
        == refusal(1, "the header has no column named {name}")
    }

    for name in ["", " ", "\u{200b}", "id", "X", " y\u{a0}", "I\u{ad}D"] {
      result = run_command("- --period-column '{name}'", input: phased)
      expect result.exit_code == 2 and result.stdout == ""
      expect result.stderr.contains("can't be blank, id, x or y")
    }
  })
}

test "naming a column gives the same report and plan as heading it period" (seed: u64)
    with scenarios {
  var rng = random.new(seed)
  records = random_survey(edit rng)
  var names: List<Text> = ["period", "phase", "periods", "site phase", "période", "φάσης", "x2"]
  rng.shuffle(edit names)
  all_others = names[1..].map(name => retyped(edit rng, name)) + ["", "", retyped(edit rng, "")]
  others = all_others.filter(_ => rng.below(2) == 0)
  heading = retyped(edit rng, names[0])
  input = as_sheet(edit rng, records, heading, others)
  option = "--period-column '{retyped(edit rng, names[0])}'"
  with_tool(() => {
    headed = run_command("- {grid_options} --plan headed.svg", input: as_csv(records))
    expect run_command("- {grid_options} {option} --plan named.svg", input: input)
      == CommandResult { stdout: headed.stdout }
    expect read_file("named.svg") is some(svg) and read_file("headed.svg") == svg
  })
}

test "a survey gets the warning just if it's accepted and its periods may have been ignored"
    with scenarios {
  period = each("", ",period", ", PER\u{200b}IOD")
  (others, ignored) = each(
    ("", ""),
    (",, \u{200b}", ""),
    (",Phase", "Phase"),
    (", Site phase ,,periods", "Site phase, periods"),
    (",\"two\nlines\"", "two\u{fffd}lines"),
    (",{"a".repeat(2000)},phase", "{"a".repeat(2000)}, phase"),
  )

  blanks = ",".repeat((period + others).count(","))
  input = " ID,x,Y{period}{others}\na,0,0{blanks}\n"
  stdout = "0 candidates among 1 hole, 0 listed\n"
  var stderr = if period == "" and ignored != "" { column_warning(ignored) } else { "" }
  if others.contains("\n") { stderr.add(ditto_warning("lines 1 to 2")) }
  with_tool(() => {
    expect run_command("-", input: input) == CommandResult { stdout, stderr }
    expect run_command("-", input: input + "b,0,200000000{blanks}\n")
      == refusal(1, "hole b is more than 1,000 km from hole a")
  })
}

test "a hole that's marked undated joins a Roman building, and an unknown one doesn't"
    with scenarios {
  input = "id,x,y,period\n1,0,0,Roman\n2,400,0,Roman\n3,400,300,undated\n4,0,300, Undated \n"
    + "5,200,0,unknown\n6,200,300,UNDATED\n"
  stdout = """
    1 candidate among 6 holes, 1 listed

    #1  5 posts, 4.00 m by 3.00 m, Roman (2 dated posts), skew 0.0 cm/m
        1 to 2 (400 cm)
        2 to 3 (300 cm)
        3 to 4 (400 cm): 6
        4 to 1 (300 cm)

    """
  with_tool(() => {
    expect run_command("-", input: input) == CommandResult { stdout }
  })
}

test "two spellings are two periods" with scenarios {
  input = "id,x,y,period\n1,0,0,Roman\n2,400,0,Roman\n3,400,300,roman\n4,0,300,Roman\n"
  with_tool(() => {
    expect run_command("-", input: input)
      == CommandResult { stdout: "0 candidates among 4 holes, 0 listed\n" }
  })
}

test "a zero-width space after the heading doesn't let periods mix" with scenarios {
  input = "id,x,y,period\u{200b}\na,0,0,Roman\nb,400,0,Saxon\nc,400,300,\nd,0,300,\n"
  with_tool(() => {
    expect run_command("-", input: input)
      == CommandResult { stdout: "0 candidates among 4 holes, 0 listed\n" }
  })
}

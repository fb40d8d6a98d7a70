// These tests run the real main on a simulated machine, and try the options and the limits. Each
// other subject has a file in command/, which uses the helpers at the top of this one.
import server/scenarios { CommandResult, read_file, run_command, write_file }
import ./samples { Search, search }

pub const hut = "id,x,y\na,0,0\nb,400,0\nc,400,300\nd,0,300\ne,200,10\n"

pub fn with_tool(scene: fn()) {
  scenarios.run(main, autostart: false, files: [("hut.csv", hut)], scene)
}

pub fn refusal(exit_code: Int, message: Str) -> CommandResult {
  CommandResult { exit_code, stderr: "postholes: {message}\n" }
}

pub fn column_warning(columns: Str) -> Text {
  "postholes: every hole is taken as undated, since no column is headed period. "
    + "Use --period-column if the periods are in one that was ignored: {columns}\n"
}

pub fn ditto_warning(rows: Str) -> Text {
  "postholes: ditto marks would hide holes where one row runs over several lines: {rows}\n"
}

test "reads a file or standard input" with scenarios {
  expected = """
    1 candidate among 5 holes, 1 listed

    #1  5 posts, 4.00 m by 3.00 m, undated, skew 0.0 cm/m
        a to b (400 cm): e
        b to c (300 cm)
        c to d (400 cm)
        d to a (300 cm)

    """
  with_tool(() => {
    expect run_command("hut.csv") == CommandResult { stdout: expected }
    expect run_command("-", input: hut) == CommandResult { stdout: expected }
  })
}

test "each option reaches the search" with scenarios {
  nothing = CommandResult { stdout: "0 candidates among 5 holes, 0 listed\n" }
  leaning = hut.replace("c,400", "c,412")
  with_tool(() => {
    expect run_command("hut.csv --min-wall 300 --max-wall 400 --max-skew 0 --max-offset 10")
      == run_command("hut.csv")
    expect run_command("hut.csv --min-wall 301") == nothing
    expect run_command("hut.csv --max-wall 399") == nothing
    expect run_command("- --max-skew 3", input: leaning) == nothing
    expect run_command("- --max-skew 4", input: leaning).stdout.contains("skew 4.0 cm/m")
    expect run_command("hut.csv --max-offset 9").stdout.contains("#1  4 posts")
    expect run_command("hut.csv --max-gap 400") == run_command("hut.csv")
    expect run_command("hut.csv --max-gap 399").stdout == "1 candidate among 5 holes, 0 listed\n"
    expect run_command("hut.csv --top 0").stdout == "1 candidate among 5 holes, 0 listed\n"
  })
}

test "walls and posts that are right on their limits are in, on a slant" with scenarios {
  input = "id,x,y,period\na,0,0,\nb,400,300,\nc,220,540,\nd,-180,240,\n"
    + "e,188,166,\nf,212,134,\ng,189,167,\nh,211,133,\n"
  stdout = """
    1 candidate among 8 holes, 1 listed

    #1  6 posts, 5.00 m by 3.00 m, undated, skew 0.0 cm/m
        a to b (500 cm): e, f
        b to c (300 cm)
        c to d (500 cm)
        d to a (300 cm)

    """
  with_tool(() => {
    expect run_command("- --min-wall 300 --max-wall 500 --max-skew 0", input: input)
      == CommandResult { stdout }
  })
}

test "a corner may be 8 cm per meter out of square by default, and no more" with scenarios {
  input = "id,x,y,period\n1,0,0,\n2,400,0,\n3,424,300,\n4,0,300,\n"
    + "5,5000,0,\n6,5400,0,\n7,5425,300,\n8,5000,300,\n"
  stdout = """
    1 candidate among 8 holes, 1 listed

    #1  4 posts, 4.12 m by 3.00 m, undated, skew 8.0 cm/m
        1 to 2 (400 cm)
        2 to 3 (301 cm)
        3 to 4 (424 cm)
        4 to 1 (300 cm)

    """
  with_tool(() => {
    expect run_command("-", input: input) == CommandResult { stdout }
  })
}

test "two holes on one corner make two candidates, in the order of their ids as text"
    with scenarios {
  input = "id,x,y,period\n9,0,0,\n10,0,0,\n2,400,0,\n3,400,300,\n4,0,300,\n"
  stdout = """
    2 candidates among 5 holes, 2 listed

    #1  5 posts, 4.00 m by 3.00 m, undated, skew 0.0 cm/m
        10 to 2 (400 cm): 9
        2 to 3 (300 cm)
        3 to 4 (400 cm)
        4 to 10 (300 cm)

    #2  5 posts, 4.00 m by 3.00 m, undated, skew 0.0 cm/m
        2 to 3 (300 cm)
        3 to 4 (400 cm)
        4 to 9 (300 cm): 10
        9 to 2 (400 cm)

    Pairs that overlap or compete for a hole
        #1 and #2 overlap and compete for 10, 2, 3, 4, 9

    Pairs that could have stood together
        #1 with none
        #2 with none

    """
  with_tool(() => {
    expect run_command("-", input: input) == CommandResult { stdout }
  })
}

test "says why a survey can't be used" with scenarios {
  with_tool(() => {
    expect run_command("lost.csv") == refusal(2, "\"lost.csv\": no such file or folder")
    expect run_command("-", input: hut + "a,5,5\n")
      == refusal(1, "line 7: another hole has the id a")
    expect run_command("-", input: hut + "f,0.5,5\n")
      == refusal(1, "x: must be a whole number, on line 7")
    expect run_command("-", input: hut + "f,5,200000000\n")
      == refusal(1, "hole f is more than 1,000 km from hole a")
    write_file("latin.csv", [0xe9])
    expect run_command("latin.csv") == refusal(1, "the survey isn't UTF-8 text")
  })
}

test "a hole may be 1,000 km from the first, and no further" with scenarios {
  with_tool(() => {
    expect run_command("-", input: "id,x,y\na,0,0\nb,100000000,0\nc,0,-100000001\n")
      == refusal(1, "hole c is more than 1,000 km from hole a")
  })
}

test "a spreadsheet's export is read, and its tie goes to the first period by name" with scenarios {
  input = "\u{feff}Y, X ,Depth,ID,Period\r\n0,0,30,1,\r\n0,400,30,2,\r\n300,400,30,3,\r\n"
    + "300,0,30,4,\r\n0,150,30,5,Saxon\r\n120,400,30,6,Roman\r\n18,385,30,7,\r\n,,,,\r\n"
  stdout = """
    1 candidate among 7 holes, 1 listed

    #1  6 posts, 4.00 m by 3.00 m, Roman (1 dated post), skew 0.0 cm/m
        1 to 2 (400 cm): 7
        2 to 3 (300 cm): 6
        3 to 4 (400 cm)
        4 to 1 (300 cm)

    """
  with_tool(() => {
    expect run_command("- --max-skew 2", input: input) == CommandResult { stdout }
  })
}

test "limits that make no sense are refused" with scenarios {
  with_tool(() => {
    for walls in ["--min-wall 501 --max-wall 500", "--min-wall 1501"] {
      result = run_command("hut.csv {walls}")
      expect result.exit_code == 2 and result.stdout == ""
      expect result.stderr.contains("--min-wall is above --max-wall")
    }

    for option in ["--min-wall -1", "--max-wall 100000001", "--max-skew 101", "--max-skew 2.5"] {
      expect run_command("hut.csv {option}").exit_code == 2
    }
  })
}

test "--distinct leaves out the bays of a building that's listed" with scenarios {
  two_bays = hut + "f,200,300\n"
  with_tool(() => {
    expect run_command("-", input: two_bays).stdout
      .starts_with("3 candidates among 6 holes, 3 listed")
    expect run_command("- --distinct", input: two_bays).stdout
      .starts_with("3 candidates among 6 holes, 1 listed")
  })
}

test "long ids are whole in the report, and under the plan's captions" with scenarios {
  input = """
    id,x,y
    TR4-PH10231,0,0
    TR4-PH10232,1500,0
    TR4-PH10233,1500,600
    TR4-PH10234,0,600
    TR4-PH10235,3000,2000
    TR4-PH10236,3220,2000
    TR4-PH10237,3220,2220
    TR4-PH10238,3000,2220

    """
  stdout = """
    2 candidates among 8 holes, 2 listed

    #1  4 posts, 15.00 m by 6.00 m, undated, skew 0.0 cm/m
        TR4-PH10231 to TR4-PH10232 (1500 cm)
        TR4-PH10232 to TR4-PH10233 (600 cm)
        TR4-PH10233 to TR4-PH10234 (1500 cm)
        TR4-PH10234 to TR4-PH10231 (600 cm)

    #2  4 posts, 2.20 m by 2.20 m, undated, skew 0.0 cm/m
        TR4-PH10235 to TR4-PH10236 (220 cm)
        TR4-PH10236 to TR4-PH10237 (220 cm)
        TR4-PH10237 to TR4-PH10238 (220 cm)
        TR4-PH10238 to TR4-PH10235 (220 cm)

    Pairs that overlap or compete for a hole
        none

    Pairs that could have stood together
        #1 with #2
        #2 with #1

    """
  with_tool(() => {
    write_file("old.svg", "<svg xmlns=\"http://www.w3.org/2000/svg\"></svg>\n")
    expect run_command("- --plan old.svg", input: input) == CommandResult { stdout }
    expect read_file("old.svg") is some(svg) and svg.count(": TR4-PH1023") == 8
  })
}

test "the widest site and the loosest limits overflow nothing" with scenarios {
  far = 100_000_000
  var input = "id,x,y\nmiddle,0,0\n"
  for x in [-far, 0, far] {
    for y in [-far, 0, far] {
      if (x, y) != (0, 0) { input.add("{x}/{y},{x},{y}\n") }
    }
  }

  limits = "--min-wall 0 --max-wall {far} --max-skew 100 --max-offset {far} --max-gap {far}"
  with_tool(() => {
    result = run_command("- {limits} --plan wide.svg", input: input)
    expect result.exit_code == 0
      and result.stdout.starts_with("4 candidates among 9 holes, 4 listed")
  })
}

test "nor do lost corners at opposite ends of the widest site" with scenarios {
  far = 100_000_000
  var input = "id,x,y\nmiddle,0,0\n"
  for side in [-1, 1] {
    for (x, y) in [(10, 10), (3, 3), (10, -4)] {
      // A second hole at each corner gives the walls their posts.
      for id in ["a", "b"] {
        input.add("{id}{side}/{y},{side * x * far / 10},{side * y * far / 10}\n")
      }
    }
  }

  limits = "--max-wall {far} --max-skew 100 --max-offset {far / 2} --max-gap {far} --top 999"
  with_tool(() => {
    result = run_command("- --lost-corners {limits} --plan wide.svg", input: input)
    expect result.exit_code == 0
    expect result.stdout.contains("lost corner at (170000000, 30000000)")
    expect result.stdout.contains("lost corner at (-170000000, -30000000)")
  })
}

test "a corrupt file is refused, or else searched, reported and drawn" (at: u16, byte: u8?) {
  var input = copy "id,x,y,period\na,0,0,A\nb,400,0,\n\"c\",400,300,A\nd,0,300,\ne,200,10,B\n".bytes
  index = Int(at) % input.size
  if byte is some(wrong) { input[index] = wrong } else { input.truncate(index) }
  holes = site.locate(survey.parse(input.utf8_lossy()).records) catch _ { return }
  surveyed = Site { holes, origin: site.Origin { x: 0, y: 0 } }

  limits = Limits { min_wall: 0, max_wall: 1000, max_skew: 100, max_offset: 20 }
  Search { tally, listed } = search(holes, limits, lost_corners: each(false, true), top: 1 << 56)
  var headings = 0
  report.write(surveyed, limits, tally, listed, line => {
    if line.starts_with("#") { headings += 1 }
  })

  expect headings == tally.found
  expect plan.draw(holes, tally, listed).count("<polygon") == 2 * tally.found
}

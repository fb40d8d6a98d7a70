// What --phases adds to the report.
import server/scenarios { CommandResult, read_file, run_command }
import ../main { with_tool }

// The option adds just these lines, under their heading, and leaves the plan as it was.
fn check_phases(holes: Str, options: Str, lines: [Text]) {
  input = "id,x,y,period\n{holes}"
  section = "\nPhases of buildings that could have stood at one time\n"
    + lines.map(line => "    {line}\n").join("")
  with_tool(() => {
    plain = run_command("- {options} --plan plain.svg", input: input)
    expect run_command("- {options} --phases --plan phased.svg", input: input)
      == CommandResult { stdout: plain.stdout + section }
    expect read_file("plain.svg") is some(svg) and read_file("phased.svg") == svg
  })
}

// One row for each center, with the ids a1, a2 and so on if the prefix is "a".
fn rows(prefix: Str, period: Str, centers: [(Int, Int)]) -> Text {
  var text = ""
  for index, (x, y) in centers { text.add("{prefix}{index + 1},{x},{y},{period}\n") }
  text
}

fn hall(period: Str) -> Text {
  rows("a", period, [(0, 0), (600, 0), (600, 400), (0, 400), (250, 0), (380, 400), (0, 130)])
}

fn house_over_hall(period: Str) -> Text {
  rows("b", period, [(450, 250), (950, 250), (950, 550), (450, 550), (670, 250), (950, 360)])
}

fn far_hut(period: Str) -> Text {
  rows("c", period, [(5000, 0), (5400, 0), (5400, 300), (5000, 300), (5150, 0)])
}

fn far_shed(period: Str) -> Text {
  rows("d", period, [(10000, 0), (10250, 0), (10250, 250), (10000, 250)])
}

test "--phases parts buildings that overlap, or that share a wall" with scenarios {
  check_phases(hall("") + house_over_hall("") + far_hut(""), "", [
    "Phase 1 (undated): #1, #3",
    "Phase 2 (undated): #2",
  ])
  check_phases(
    rows("", "", [(0, 0), (300, 0), (700, 0), (700, 300), (300, 300), (0, 300)]),
    "--max-wall 400",
    ["Phase 1 (undated): #1", "Phase 2 (undated): #2"],
  )
}

test "--phases sorts just those that --top lists, even if that's only one" with scenarios {
  holes = hall("Saxon") + house_over_hall("Roman") + far_hut("Roman") + far_shed("")
  check_phases(holes, "", ["Phase 1 (Saxon): #1, #4", "Phase 2 (Roman): #2, #3"])
  check_phases(holes, "--top 1", ["Phase 1 (Saxon): #1"])
}

test "a phase is named for its best-ranked dated building" with scenarios {
  check_phases(hall("") + far_hut("Iron Age"), "", ["Phase 1 (Iron Age): #1, #2"])
}

test "a phase's name sends no control characters to the terminal" with scenarios {
  check_phases(hall("Iron\u{1b}[2J"), "", ["Phase 1 (Iron\u{fffd}[2J): #1"])
}

test "--phases adds nothing if no candidate is listed" with scenarios {
  with_tool(() => {
    expect run_command("- --phases", input: "id,x,y,period\na1,0,0,\na2,600,0,\na3,600,400,\n")
      == CommandResult { stdout: "0 candidates among 3 holes, 0 listed\n" }
    expect run_command("hut.csv --phases --top 0")
      == CommandResult { stdout: "1 candidate among 5 holes, 0 listed\n" }
  })
}

test "--phases treats a building with a lost corner like any other" with scenarios {
  damaged = "a2,600,0,\na3,600,400,\na4,0,400,\na5,250,0,\na6,0,130,\na7,380,400,\n"
  over_the_spot = rows("b", "", [(-170, -190), (80, -190), (80, 60), (-170, 60)])
  check_phases(damaged + over_the_spot + far_shed("Roman"), "--lost-corners", [
    "Phase 1 (Roman): #1, #3",
    "Phase 2 (undated): #2",
  ])
}

test "buildings keep their ranks in their phases" with scenarios {
  two_bays = rows("a", "Saxon", [(0, 0), (800, 0), (800, 400), (0, 400), (400, 0), (400, 400)])
  square = rows("c", "Roman", [(5000, 0), (5300, 0), (5300, 300), (5000, 300)])
  check_phases(two_bays + square + far_shed("Saxon"), "--distinct", [
    "Phase 1 (Saxon): #1, #5",
    "Phase 2 (Roman): #4",
  ])
}

test "an undated hall doesn't bring a Roman hut and a Saxon shed into one phase" with scenarios {
  check_phases(hall("") + far_hut("Roman") + far_shed("Saxon"), "", [
    "Phase 1 (Roman): #1, #2",
    "Phase 2 (Saxon): #3",
  ])
}

// Which files --plan may replace. test/sharing.sh tries the real streams.
import server/scenarios { CommandResult, read_file, read_file_bytes, run_command, write_file }
import ../main { column_warning, ditto_warning, hut, refusal, with_tool }

const not_a_drawing = "--plan would overwrite a file that isn't a drawing"

test "--plan saves a drawing beside the same report, or exits with 3 if it can't" with scenarios {
  with_tool(() => {
    expect run_command("hut.csv --plan hut.svg") == run_command("hut.csv")
    expect read_file("hut.svg") is some(svg) and svg.contains("#1: 5 posts")
    expect run_command("hut.csv --plan lost/hut.svg").exit_code == 3
  })
}

test "--plan replaces no survey, whichever one is searched and however it's given" with scenarios {
  (saved, is_readable) = each(
    (copy hut.bytes, true),
    (concat(["\u{feff}", hut.replace("\n", "\r\n")]), true),
    (hut.replace(",", ";").into_bytes(), false),
    (concat(["Trench 4, as drawn in <svg> last week\n", hut]), false),
    (concat([[0xff, 0xfe], hut.bytes.flat_map(byte => copy u16(byte).le_bytes()[..])]), false),
    (concat([hut, [0xe9, '"']]), false),
  )

  target = each("site.csv", "./site.csv")
  with_tool(() => {
    write_file("site.csv", saved)
    for source in ["site.csv", "./site.csv", "hut.csv", "-"] {
      for input in [saved, copy hut.bytes] {
        result = run_command("{source} --plan {target}", input: input)
        expect read_file_bytes("site.csv") == saved
        searches_hut = source == "hut.csv" or (source == "-" and input == hut.bytes)
        if is_readable or searches_hut {
          expect result == refusal(2, not_a_drawing)
        } else {
          expect result.exit_code == 1 and result.stdout == ""
        }
      }
    }
  })
}

test "--plan replaces an earlier plan, or an empty file" with scenarios {
  with_tool(() => {
    expected = run_command("hut.csv --plan new.svg")
    drawing = read_file("new.svg") else panic("the plan was saved")
    for earlier in [drawing.replace("5 posts", "4 posts"), ""] {
      write_file("old.svg", earlier)
      expect run_command("hut.csv --plan old.svg") == expected
      expect read_file("old.svg") == drawing
    }
  })
}

test "--plan leaves any file alone, unless it's empty or begins with <svg" (rest: List<u8>)
    with scenarios {
  starts = ["", "<svg", "<sv", "<SVG", " <svg", "\u{feff}<svg", "<?xml?><svg", "\n", "notes"]
  with_tool(() => {
    expected = run_command("hut.csv --plan new.svg")
    for start in starts {
      contents = concat([start, rest])
      write_file("old.svg", contents)
      result = run_command("hut.csv --plan old.svg")
      if contents.is_empty() or contents.starts_with("<svg") {
        expect result == expected and read_file("old.svg") == read_file("new.svg")
      } else {
        expect read_file_bytes("old.svg") == contents
        expect result == refusal(2, not_a_drawing)
      }
    }
  })
}

test "--plan spares a file that's saved while the program runs" with scenarios {
  with_tool(() => {
    running = scenarios.start_command("- --plan late.csv")
    scenarios.wait(1s)
    write_file("late.csv", hut)
    running.type_text(hut)
    running.close_input()
    expect running.wait_for_exit(10s) == 2 and running.stdout() == ""
    expect read_file("late.csv") == hut
  })
}

test "a bad survey is reported before a file that --plan may not replace" with scenarios {
  with_tool(() => {
    write_file("site.csv", "id,x,y\na,0,0\nb,400,0\na,400,300\n")
    write_file("notes.txt", "Trench 4\n")
    expect run_command("site.csv --plan notes.txt")
      == refusal(1, "line 4: another hole has the id a")
    expect read_file("notes.txt") == "Trench 4\n"
  })
}

test "a survey's warnings come before the refusal of such a file" with scenarios {
  with_tool(() => {
    result = run_command("- --plan hut.csv", input: "id,x,y,fill\na,0,0,\"wet\nclay\"\n")
    refused = refusal(2, not_a_drawing)
    stderr = column_warning("fill") + ditto_warning("lines 2 to 3") + refused.stderr
    expect result == CommandResult { ..refused, stderr }
  })
}

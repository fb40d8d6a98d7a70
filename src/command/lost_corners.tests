// What the command prints with --lost-corners.
import server/scenarios { CommandResult, run_command }
import ../main { with_tool }

test "--lost-corners says where to dig, in the survey's own coordinates" with scenarios {
  input = "id,x,y,period\n1,45210480,-840,Roman\n2,45210240,-520,\n3,45209760,-880,\n"
    + "4,45210200,-1050,\n5,45209910,-1080,Roman\n6,45210348,-664,\n"
  stdout = """
    1 candidate (1 with a lost corner) among 6 holes, 1 listed

    #1  6 posts, 6.00 m by 4.00 m, Roman (2 dated posts), skew 0.0 cm/m, lost corner at (45210000, -1200)
        lost corner to 1 (600 cm): 4
        1 to 2 (400 cm): 6
        2 to 3 (600 cm)
        3 to lost corner (400 cm): 5

    """
  with_tool(() => {
    expect run_command("- --lost-corners", input: input) == CommandResult { stdout }
    expect run_command("-", input: input)
      == CommandResult { stdout: "0 candidates among 6 holes, 0 listed\n" }
  })
}

test "--lost-corners counts them even if there are none" with scenarios {
  input =
    "id,x,y,period\n1,600,0,Roman\n2,600,400,\n3,0,400,\n4,250,0,\n5,0,150,Saxon\n" + "6,600,220,\n"
  stdout = "0 candidates (0 with a lost corner) among 6 holes, 0 listed\n"
  with_tool(() => {
    expect run_command("- --lost-corners", input: input) == CommandResult { stdout }
  })
}

test "a hole right at --max-offset from the spot means that no corner is lost" with scenarios {
  input = "id,x,y,period\n1,600,0,\n2,600,400,\n3,0,400,\n4,250,0,\n5,0,150,\n6,-12,-16,\n"
    + "11,5600,0,\n12,5600,400,\n13,5000,400,\n14,5250,0,\n15,5000,150,\n16,4988,-17,\n"
  stdout = """
    1 candidate (1 with a lost corner) among 12 holes, 1 listed

    #1  5 posts, 6.00 m by 4.00 m, undated, skew 0.0 cm/m, lost corner at (5000, 0)
        lost corner to 11 (600 cm): 14
        11 to 12 (400 cm)
        12 to 13 (600 cm)
        13 to lost corner (400 cm): 15

    """
  with_tool(() => {
    expect run_command("- --lost-corners --max-skew 0", input: input) == CommandResult { stdout }
  })
}

test "a whole building isn't given again as a damaged one, unless that has more posts"
    with scenarios {
  input = "id,x,y,period\n1,600,0,\n2,600,400,\n3,0,400,\n4,250,0,\n5,0,150,\n6,-12,-16,\n"
    + "11,5600,0,\n12,5600,400,\n13,5000,400,\n14,5250,0,\n15,5000,150,\n16,5000,-45,\n"
    + "17,5100,0,\n"
  stdout = """
    3 candidates (1 with a lost corner) among 13 holes, 3 listed

    #1  6 posts, 6.06 m by 4.08 m, undated, skew 5.6 cm/m
        1 to 2 (400 cm)
        2 to 3 (600 cm)
        3 to 6 (416 cm): 5
        6 to 1 (612 cm): 4

    #2  6 posts, 6.00 m by 4.00 m, undated, skew 0.0 cm/m, lost corner at (5000, 0)
        lost corner to 11 (600 cm): 17, 14
        11 to 12 (400 cm)
        12 to 13 (600 cm)
        13 to lost corner (400 cm): 15

    #3  5 posts, 6.01 m by 4.22 m, undated, skew 7.5 cm/m
        11 to 12 (400 cm)
        12 to 13 (600 cm)
        13 to 16 (445 cm): 15
        16 to 11 (602 cm)

    Pairs that overlap or compete for a hole
        #2 and #3 overlap and compete for 11, 12, 13, 15

    Pairs that could have stood together
        #1 with #2, #3
        #2 with #1
        #3 with #1

    """
  with_tool(() => {
    expect run_command("- --lost-corners --max-offset 19 --top 3", input: input)
      == CommandResult { stdout }
  })
}

test "a Saxon hole on the spot doesn't hide a Roman house" with scenarios {
  input =
    "id,x,y,period\n1,600,0,\n2,600,400,Roman\n3,0,400,\n4,250,0,\n5,0,150,\n" + "6,0,0,Saxon\n"
  stdout = """
    1 candidate (1 with a lost corner) among 6 holes, 1 listed

    #1  5 posts, 6.00 m by 4.00 m, Roman (1 dated post), skew 0.0 cm/m, lost corner at (0, 0)
        lost corner to 1 (600 cm): 4
        1 to 2 (400 cm)
        2 to 3 (600 cm)
        3 to lost corner (400 cm): 5

    """
  with_tool(() => {
    expect run_command("- --lost-corners", input: input) == CommandResult { stdout }
  })
}

test "--max-gap measures the stretch up to a lost corner" with scenarios {
  input = "id,x,y,period\n1,500,0,\n2,500,300,\n3,0,300,\n4,300,0,\n5,0,130,\n6,240,300,\n"
    + "11,5500,0,\n12,5500,300,\n13,5000,300,\n14,5301,0,\n15,5000,130,\n16,5240,300,\n"
  stdout = """
    2 candidates (2 with a lost corner) among 12 holes, 1 listed

    #1  6 posts, 5.00 m by 3.00 m, undated, skew 0.0 cm/m, lost corner at (0, 0)
        lost corner to 1 (500 cm): 4
        1 to 2 (300 cm)
        2 to 3 (500 cm): 6
        3 to lost corner (300 cm): 5

    """
  with_tool(() => {
    expect run_command("- --lost-corners --max-gap 300", input: input) == CommandResult { stdout }
  })
}

test "both kinds share one ranking, and a floor reaches out to its lost corner" with scenarios {
  input = "id,x,y,period\n1,600,0,\n2,600,400,\n3,0,400,\n4,250,0,\n5,0,150,\na,-170,-190,\n"
    + "b,70,-190,\nc,70,50,\nd,-170,50,\np,5000,0,\nq,5400,0,\nr,5410,300,\ns,5000,300,\n"
    + "t,5170,0,\n"
  stdout = """
    3 candidates (1 with a lost corner) among 14 holes, 3 listed

    #1  5 posts, 4.05 m by 3.00 m, undated, skew 3.4 cm/m
        p to q (400 cm): t
        q to r (300 cm)
        r to s (410 cm)
        s to p (300 cm)

    #2  5 posts, 6.00 m by 4.00 m, undated, skew 0.0 cm/m, lost corner at (0, 0)
        lost corner to 1 (600 cm): 4
        1 to 2 (400 cm)
        2 to 3 (600 cm)
        3 to lost corner (400 cm): 5

    #3  4 posts, 2.40 m by 2.40 m, undated, skew 0.0 cm/m
        a to b (240 cm)
        b to c (240 cm)
        c to d (240 cm)
        d to a (240 cm)

    Pairs that overlap or compete for a hole
        #2 and #3 overlap

    Pairs that could have stood together
        #1 with #2, #3
        #2 with #1
        #3 with #1

    """
  with_tool(() => {
    expect run_command("- --lost-corners", input: input) == CommandResult { stdout }
  })
}

test "a lost corner may be further out than a hole could be" with scenarios {
  // The first hole is 1,000 km from the most easterly, whose x is the largest that can be read.
  (east, south) = (Int.max_value(), Int.min_value())
  var input = "id,x,y\nfirst,{east - 100_000_000},{south}\n"
  for id, (x, y) in [(0, 625), (-300, 225), (0, 0), (0, 610), (0, 15)] {
    input.add("{id},{east + x},{south + y}\n")
  }

  with_tool(() => {
    expect run_command("- --lost-corners --max-skew 0", input: input).stdout
      .contains("lost corner at (9223372036854776107, -9223372036854775408)\n")
  })
}

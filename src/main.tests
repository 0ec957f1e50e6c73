// These tests run the real main on a simulated machine.
import server/scenarios { CommandResult, check_concurrent, read_file, run_command, write_file }

const blank = `{"title": "Echo", "grid": {"columns": 4, "lines": 60}, "pages": [{}, {}]}`

// Runs a test's commands on a machine that starts with these files.
fn with_tool(scene: fn()) {
  scenarios.run(main, autostart: false, files: [("blank.json", blank)], scene)
}

test "an edition comes from a file or from standard input" with scenarios {
  with_tool(() => {
    from_file = run_command("blank.json")
    expect from_file.exit_code == 0 and from_file.stdout.starts_with("Echo: 2 pages")
    expect run_command("", input: blank) == from_file
  })
}

test "each kind of mistake has its exit code" with scenarios {
  with_tool(() => {
    expect run_command("", input: blank.replace("60", "0"))
      == CommandResult { exit_code: 1, stderr: "dummy: \"grid.lines\": must be 1 to 1000000\n" }
    expect run_command("x")
      == CommandResult { exit_code: 2, stderr: "dummy: \"x\": no such file or folder\n" }
    expect run_command("--help").stdout.contains("usage")
  })
}

test "an ad can't get onto its rival's page by a space, an accent or a minus sign" with scenarios {
  (name, slip) = each(("B&Q", "B & Q"), ("Joe's Co-op", "Joe\u{b4}s Co\u{2212}op"))
  night = `{"grid": {"columns": 4, "lines": 60}, "pages": [{}, {}],`
    + `"rivals": [["NAME", "Wickes"]], "ads": [`
    + `{"name": "Paint", "columns": 1, "lines": 10, "advertiser": "NAME", "page": 1},`
    + `{"name": "Sheds", "columns": 1, "lines": 10, "advertiser": "SLIP"},`
    + `{"name": "Wickes", "columns": 1, "lines": 10, "page": 2}]}`
  with_tool(() => {
    stderr = "dummy: one advertiser is spelled both \"{name}\" and \"{slip}\"\n"
    expect run_command("", input: night.replace("NAME", name).replace("SLIP", slip))
      == CommandResult { exit_code: 1, stderr }
  })
}

const small_edition = """
  \{"title": "Echo", "grid": \{"columns": 4, "lines": 60}, "pages": [\{}, \{}],
   "ads": [\{"name": "Acme", "columns": 2, "lines": 30}, \{"name": "Bolt", "columns": 5, "lines": 9}],
   "stories": [\{"slug": "FLOOD", "lines": 300, "priority": 1}, \{"slug": "FAIR", "lines": 62},
     \{"slug": "CUP", "lines": 40, "section": "Sport"}]}
  """

test "the report accounts for every ad and every line" with scenarios {
  with_tool(() => {
    expect run_command("", input: small_edition).stdout == """
      Echo: 2 pages of 4 columns by 60 lines

      ADVERTISEMENTS
      ad    size    page  columns  lines
      Acme  2 x 30  2     1-2      31-60

      UNPLACED ADVERTISEMENTS
      ad    size   why
      Bolt  5 x 9  it's too large for any page that it may go on

      STORIES
      story  length  placed  trimmed  pages  to the writer
      FLOOD  300     272     28       1 > 2  trim 28 lines
      FAIR   62      56      6        1      trim 6 lines
      CUP    40      0       40       -      held: the edition has no such page or section

      OPEN SPACE
      page  size    columns  lines
      2     2 x 30  1-2      1-30

      """
  })
}

test "each page is saved, in the folder that's named or else in dummies" with scenarios {
  with_tool(() => {
    expect run_command("", input: small_edition).exit_code == 0
    expect (read_file("dummies/page-01.svg") else "").contains("Continued on page 2")
    expect (read_file("dummies/page-02.svg") else "").contains("TRIM 28 LINES")
    expect (read_file("dummies/overview.svg") else "").contains("Unplaced: Bolt")

    expect run_command("blank.json -o a/b --scale 100").exit_code == 0
    expect (read_file("a/b/page-02.svg") else "").contains("scale 100%")
  })
}

test "a shorter edition leaves no old dummy behind, and removes nothing else" with scenarios {
  with_tool(() => {
    expect run_command("", input: blank.replace("\{}, \{}", "\{}, \{}, \{}")).exit_code == 0
    write_file("dummies/page-04.svg", "<svg>someone's own</svg>")
    write_file("dummies/page-03-kept.svg", read_file("dummies/page-03.svg") else panic("saved"))

    expect run_command("blank.json").exit_code == 0
    expect read_file("dummies/page-03.svg") is none
    expect read_file("dummies/{each("page-02", "page-04", "page-03-kept")}.svg") is not none
  })
}

test "a folder that can't be written is reported, and a bad edition saves nothing" with scenarios {
  with_tool(() => {
    result = run_command("-o blank.json", input: blank)
    expect result.exit_code == 3 and result.stdout == ""
    expect result.stderr.starts_with("dummy: the dummies are incomplete: ")

    expect run_command("", input: "[]").exit_code == 1
    expect read_file("dummies/page-01.svg") is none
  })
}

test "the plan is saved too, but the old one stays if a dummy can't be" with scenarios {
  with_tool(() => {
    expect run_command("blank.json").exit_code == 0
    old_plan = read_file("dummies/saved-plan.json") else panic("no plan was saved")

    // A folder stands where the third page would go.
    expect run_command("blank.json -o dummies/page-03.svg").exit_code == 0
    expect run_command("", input: blank.replace("\{}, \{}", "\{}, \{}, \{}")).exit_code == 3
    expect read_file("dummies/saved-plan.json") == old_plan
  })
}

test "two runs at once leave the pages of one edition" with scenarios {
  with_tool(() => {
    write_file("long.json", blank.replace("\{}, \{}", "\{}, \{}, \{}").replace("Echo", "Post"))
    check_concurrent("blank.json", "long.json")
  })
}

test "a correction that's promised the page takes its lines from the lead" with scenarios {
  input = `{"grid": {"columns": 1, "lines": 60}, "pages": [{}], "stories": [`
    + `{"slug": "BUDGET", "lines": 60, "priority": 2},`
    + `{"slug": "SORRY", "lines": 3, "priority": 5, "page": 1}]}`
  with_tool(() => {
    expect run_command("", input: input).stdout == """
      Page dummy: 1 page of 1 column by 60 lines

      STORIES
      story   length  placed  trimmed  pages  to the writer
      BUDGET  60      47      13       1      trim 13 lines
      SORRY   3       3       0        1      fits

      """
  })
}

fn flood_night(ads: Str) -> Text {
  `{"grid": {"columns": 6, "lines": 140}, "pages": [{}, {}, {}, {}], "ads": [`
    + ads
    + "],"
    + `"stories": [{"slug": "FLOOD", "lines": 198, "priority": 1, "page": 3}]}`
}

const sofa_cafe_gym: Text = `{"name": "Sofa", "columns": 6, "lines": 140},`
  + `{"name": "Cafe", "columns": 3, "lines": 20, "page": 2},`
  + `{"name": "Gym", "columns": 2, "lines": 20, "side": "left"}`

test "an ad leaves a promised story's page, and another shifts to let it" with scenarios {
  with_tool(() => {
    expect run_command("", input: flood_night(sofa_cafe_gym)).stdout == """
      Page dummy: 4 pages of 6 columns by 140 lines

      ADVERTISEMENTS
      ad    size     page  columns  lines
      Cafe  3 x 20   2     1-3      121-140
      Gym   2 x 20   2     4-5      121-140
      Sofa  6 x 140  4     1-6      1-140

      STORIES
      story  length  placed  trimmed  pages  to the writer
      FLOOD  198     198     0        3      fits

      OPEN SPACE
      page  size     columns  lines
      1     6 x 140  1-6      1-140
      2     6 x 120  1-6      1-120
      2     1 x 20   6        121-140
      3     6 x 100  1-6      41-140

      """
  })
}

test "an ad leaves a promised story's page, and one that was promised it stays" with scenarios {
  ads = `{"name": "Bank", "columns": 6, "lines": 70, "page": 3},`
    + `{"name": "Cars", "columns": 6, "lines": 70},`
    + `{"name": "Deli", "columns": 4, "lines": 140, "page": 2},`
    + `{"name": "Toys", "columns": 2, "lines": 140, "side": "left"}`
  with_tool(() => {
    expect run_command("", input: flood_night(ads)).stdout == """
      Page dummy: 4 pages of 6 columns by 140 lines

      ADVERTISEMENTS
      ad    size     page  columns  lines
      Deli  4 x 140  2     1-4      1-140
      Toys  2 x 140  2     5-6      1-140
      Bank  6 x 70   3     1-6      71-140
      Cars  6 x 70   4     1-6      71-140

      STORIES
      story  length  placed  trimmed  pages  to the writer
      FLOOD  198     198     0        3      fits

      OPEN SPACE
      page  size     columns  lines
      1     6 x 140  1-6      1-140
      3     6 x 30   1-6      41-70
      4     6 x 70   1-6      1-70

      """
  })
}

test "rivals, ad limits and ads' promises come before a promised story" with scenarios {
  night = flood_night(sofa_cafe_gym)
  input = each(
    night.replace(`"stories"`, `"rivals": [["Cafe", "Gym"]], "stories"`),
    night.replace(`[{}, {},`, `[{}, {"ad_limit": 10},`),
    night.replace(`"Sofa",`, `"Sofa", "page": 3,`),
  )
  with_tool(() => {
    expect run_command("", input: input).stdout == """
      Page dummy: 4 pages of 6 columns by 140 lines

      ADVERTISEMENTS
      ad    size     page  columns  lines
      Cafe  3 x 20   2     1-3      121-140
      Sofa  6 x 140  3     1-6      1-140
      Gym   2 x 20   4     1-2      121-140

      STORIES
      story  length  placed  trimmed  pages  to the writer
      FLOOD  198     0       198      -      held: no room was found

      OPEN SPACE
      page  size     columns  lines
      1     6 x 140  1-6      1-140
      2     6 x 120  1-6      1-120
      2     3 x 20   4-6      121-140
      4     6 x 120  1-6      1-120
      4     4 x 20   3-6      121-140

      """
  })
}

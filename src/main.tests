// The command itself: its options, its exit codes and messages, and the files that it saves.
import json
import server/scenarios { CommandResult, check_concurrent, read_file, run_command, write_file }
import ./closed_nights
import ./command { expect_refusal, run_for, with_dummies_out }
import ./edition { Grid, Page }
import ./revised_nights { evening, night }

const blank = `{"title": "Echo", "grid": {"columns": 4, "lines": 60}, "pages": [{}, {}]}`

// Runs a test's commands on a machine that starts with these files.
fn with_tool(scene: fn()) {
  scenarios.run(main, autostart: false, files: [("blank.json", blank)], scene)
}

test "an edition comes from a file or from standard input" with scenarios {
  with_tool(() => {
    from_file = run_command("blank.json")
    expect from_file.exit_code == 0 and from_file.stdout.starts_with("Echo: 2 pages")
    expect run_command("", input: blank) == from_file
  })
}

test "each kind of mistake has its exit code" with scenarios {
  with_tool(() => {
    expect run_command("", input: blank.replace("60", "0"))
      == CommandResult { exit_code: 1, stderr: "dummy: \"grid.lines\": must be 1 to 1000000\n" }
    expect run_command("x")
      == CommandResult { exit_code: 2, stderr: "dummy: \"x\": no such file or folder\n" }
    expect run_command("--help").stdout.contains("usage")
  })
}

test "an ad can't get onto its rival's page by a space, an accent or a minus sign" with scenarios {
  (name, slip) = each(("B&Q", "B & Q"), ("Joe's Co-op", "Joe\u{b4}s Co\u{2212}op"))
  source = `{"grid": {"columns": 4, "lines": 60}, "pages": [{}, {}],`
    + `"rivals": [["NAME", "Wickes"]], "ads": [`
    + `{"name": "Paint", "columns": 1, "lines": 10, "advertiser": "NAME", "page": 1},`
    + `{"name": "Sheds", "columns": 1, "lines": 10, "advertiser": "SLIP"},`
    + `{"name": "Wickes", "columns": 1, "lines": 10, "page": 2}]}`
  with_tool(() => {
    stderr = "dummy: one advertiser is spelled both \"{name}\" and \"{slip}\"\n"
    expect run_command("", input: source.replace("NAME", name).replace("SLIP", slip))
      == CommandResult { exit_code: 1, stderr }
  })
}

const small_edition = """
  \{"title": "Echo", "grid": \{"columns": 4, "lines": 60}, "pages": [\{}, \{}],
   "ads": [\{"name": "Acme", "columns": 2, "lines": 30}, \{"name": "Bolt", "columns": 5, "lines": 9}],
   "stories": [\{"slug": "FLOOD", "lines": 300, "priority": 1}, \{"slug": "FAIR", "lines": 62},
     \{"slug": "CUP", "lines": 40, "section": "Sport"}]}
  """

test "the report accounts for every ad and every line" with scenarios {
  with_tool(() => {
    expect run_command("", input: small_edition).stdout == """
      Echo: 2 pages of 4 columns by 60 lines

      ADVERTISEMENTS
      ad    size    page  columns  lines
      Acme  2 x 30  2     1-2      31-60

      UNPLACED ADVERTISEMENTS
      ad    size   why
      Bolt  5 x 9  it's too large for any page that it may go on

      STORIES
      story  length  placed  trimmed  pages  to the writer
      FLOOD  300     272     28       1 > 2  trim 28 lines
      FAIR   62      56      6        1      trim 6 lines
      CUP    40      0       40       -      held: the edition has no such page or section

      OPEN SPACE
      page  size    columns  lines
      2     2 x 30  1-2      1-30

      """
  })
}

test "each page is saved, in the folder that's named or else in dummies" with scenarios {
  with_tool(() => {
    expect run_command("", input: small_edition).exit_code == 0
    expect (read_file("dummies/page-01.svg") else "").contains("Continued on page 2")
    expect (read_file("dummies/page-02.svg") else "").contains("TRIM 28 LINES")
    expect (read_file("dummies/overview.svg") else "").contains("Unplaced: Bolt")

    expect run_command("blank.json -o a/b --scale 100").exit_code == 0
    expect (read_file("a/b/page-02.svg") else "").contains("scale 100%")
  })
}

test "a shorter edition leaves no old dummy behind, and removes nothing else" with scenarios {
  with_tool(() => {
    expect run_command("", input: blank.replace("\{}, \{}", "\{}, \{}, \{}")).exit_code == 0
    write_file("dummies/page-04.svg", "<svg>someone's own</svg>")
    write_file("dummies/page-03-kept.svg", read_file("dummies/page-03.svg") else panic("saved"))

    expect run_command("blank.json").exit_code == 0
    expect read_file("dummies/page-03.svg") is none
    expect read_file("dummies/{each("page-02", "page-04", "page-03-kept")}.svg") is not none
  })
}

test "a folder that can't be written is reported, and a bad edition saves nothing" with scenarios {
  with_tool(() => {
    result = run_command("-o blank.json", input: blank)
    expect result.exit_code == 3 and result.stdout == ""
    expect result.stderr.starts_with("dummy: the dummies are incomplete: ")

    expect run_command("", input: "[]").exit_code == 1
    expect read_file("dummies/page-01.svg") is none
  })
}

test "the plan is saved too, but the old one stays if a dummy can't be" with scenarios {
  with_tool(() => {
    expect run_command("blank.json").exit_code == 0
    old_plan = read_file("dummies/saved-plan.json") else panic("no plan was saved")

    // A folder stands where the third page would go.
    expect run_command("blank.json -o dummies/page-03.svg").exit_code == 0
    expect run_command("", input: blank.replace("\{}, \{}", "\{}, \{}, \{}")).exit_code == 3
    expect read_file("dummies/saved-plan.json") == old_plan
  })
}

test "two runs at once leave the pages of one edition" with scenarios {
  with_tool(() => {
    write_file("long.json", blank.replace("\{}, \{}", "\{}, \{}, \{}").replace("Echo", "Post"))
    check_concurrent("blank.json", "long.json")
  })
}

const echo: Text = `{"title": "Echo", "grid": {"columns": 1, "lines": 60}, "pages": [{}],`
  + `"ads": [{"name": "Bank", "columns": 1, "lines": 20}],`
  + `"stories": [{"slug": "VOTE", "lines": 37}]}`

test "a plan is revised in its own folder, whatever scale it was drawn at" with scenarios {
  with_tool(() => {
    write_file("night.json", echo)
    expect run_command("night.json --out first --scale 100").stdout == """
      Echo: 1 page of 1 column by 60 lines

      ADVERTISEMENTS
      ad    size    page  columns  lines
      Bank  1 x 20  1     1        41-60

      STORIES
      story  length  placed  trimmed  pages  to the writer
      VOTE   37      37      0        1      fits

      """

    longer = echo.replace(`[{}]`, `[{}, {}]`)
    expect run_command("--keep first --out first", input: longer).stdout == """
      Echo: 2 pages of 1 column by 60 lines

      ADVERTISEMENTS
      ad    size    page  columns  lines
      Bank  1 x 20  1     1        41-60

      STORIES
      story  length  placed  trimmed  pages  to the writer
      VOTE   37      37      0        1      fits

      OPEN SPACE
      page  size    columns  lines
      2     1 x 60  1        1-60

      Pages to make up again: 2

      """
  })
}

test "an edition is refused for a rival that has no ad" with scenarios {
  input = echo.replace(`"stories"`, `"rivals": [["Bank", "Mutual"]], "stories"`)
  stderr = "dummy: the rival \"Mutual\" isn't the advertiser of any ad\n"
  with_tool(() => {
    expect run_command("", input: input) == CommandResult { exit_code: 1, stderr }
  })
}

test "another grid is refused, but other measures in points aren't" with scenarios {
  (columns, lines) = each((2, 70), (3, 60))
  with_dummies_out(evening(), () => {
    var tonight = Edition { ..night(142, 37, 44), grid: Grid { columns, lines } }
    stderr = "dummy: the kept plan's grid is 2 x 60, but the edition's is {columns} x {lines}\n"
    expect run_for(tonight, "--keep dummies --out revised")
      == CommandResult { exit_code: 1, stderr }
    expect read_file("revised/page-01.svg") is none

    tonight.grid = Grid { columns: 2, lines: 60, leading: 9.5 }
    expect run_for(tonight, "--keep dummies").stdout.ends_with("again: none\n")
  })
}

test "a missing plan and a damaged one each have their message, and save nothing" with scenarios {
  with_dummies_out(evening(), () => {
    page = read_file("dummies/page-01.svg")
    write_file("damaged/saved-plan.json", "\{")
    (folder, exit_code, message) = each(
      ("nowhere", 2, "dummy: there's no readable plan to keep: "),
      ("dummies/page-01.svg", 2, "dummy: there's no readable plan to keep: "),
      ("damaged", 1, "dummy: the kept plan is damaged: "),
    )

    for out in ["dummies", folder] {
      result = run_for(night(119, 37, 20), "--keep {folder} --out {out}")
      expect result.exit_code == exit_code and result.stdout == ""
      expect result.stderr.starts_with(message)
    }

    expect read_file("dummies/page-01.svg") == page and read_file("{folder}/page-01.svg") is none
  })
}

test "two revisions at once take turns, so each reports on the plan that it replaced"
    with scenarios {
  with_dummies_out(evening(), () => {
    write_file("short.json", json.encode(night(119, 37, 20)))
    write_file("long.json", json.encode(night(142, 20, 44)))
    check_concurrent("short.json --keep dummies", "long.json --keep dummies")
  })
}

const four_pages = closed_nights.night()

test "--closed needs --keep" with scenarios {
  expect_refusal([four_pages], four_pages, "--closed 2", 2, "--closed needs --keep")
}

test "--closed needs pages of the kept plan, whatever tonight's edition has" with scenarios {
  number = each(0, 5)
  tonight = Edition { ..four_pages, pages: List.filled(each(4, 5), Page {}) }
  message = "--closed names page {number}, which the kept plan doesn't have"
  expect_refusal([four_pages], tonight, "--keep dummies --closed 2,{number}", 2, message)
}

test "--closed takes nothing but numbers and commas" with scenarios {
  pages = each("", "2,", ",2", "2,,3", "2-3", "-2", "+2", "2.0", "two", "99999999999999999999")
  message = "--closed takes page numbers with commas between, as in 3,4"
  expect_refusal([four_pages], four_pages, "--keep dummies --closed={pages}", 2, message)
}

// These tests run the real main on a simulated machine.
import server/scenarios { CommandResult, check_concurrent, read_file, run_command, write_file }

const blank = `{"title": "Echo", "grid": {"columns": 4, "lines": 60}, "pages": [{}, {}]}`

// Runs a test's commands on a machine that starts with these files.
fn with_tool(scene: fn()) {
  scenarios.run(main, autostart: false, files: [("blank.json", blank)], scene)
}

test "an edition comes from a file or from standard input" with scenarios {
  with_tool(() => {
    from_file = run_command("blank.json")
    expect from_file.exit_code == 0 and from_file.stdout.starts_with("Echo: 2 pages")
    expect run_command("", input: blank) == from_file
  })
}

test "each kind of mistake has its exit code" with scenarios {
  with_tool(() => {
    expect run_command("", input: blank.replace("60", "0"))
      == CommandResult { exit_code: 1, stderr: "dummy: \"grid.lines\": must be 1 to 1000000\n" }
    expect run_command("x")
      == CommandResult { exit_code: 2, stderr: "dummy: \"x\": no such file or folder\n" }
    expect run_command("--help").stdout.contains("usage")
  })
}

const small_edition = """
  \{"title": "Echo", "grid": \{"columns": 4, "lines": 60}, "pages": [\{}, \{}],
   "ads": [\{"name": "Acme", "columns": 2, "lines": 30}, \{"name": "Bolt", "columns": 5, "lines": 9}],
   "stories": [\{"slug": "FLOOD", "lines": 300, "priority": 1}, \{"slug": "FAIR", "lines": 62},
     \{"slug": "CUP", "lines": 40, "section": "Sport"}]}
  """

test "the report accounts for every ad and every line" with scenarios {
  with_tool(() => {
    expect run_command("", input: small_edition).stdout == """
      Echo: 2 pages of 4 columns by 60 lines

      ADVERTISEMENTS
      ad    size    page  columns  lines
      Acme  2 x 30  2     1-2      31-60

      UNPLACED ADVERTISEMENTS
      ad    size   why
      Bolt  5 x 9  it's too large for any page that it may go on

      STORIES
      story  length  placed  trimmed  pages  to the writer
      FLOOD  300     272     28       1 > 2  trim 28 lines
      FAIR   62      56      6        1      trim 6 lines
      CUP    40      0       40       -      held: the edition has no such page or section

      OPEN SPACE
      page  size    columns  lines
      2     2 x 30  1-2      1-30

      """
  })
}

test "each page is saved, in the folder that's named or else in dummies" with scenarios {
  with_tool(() => {
    expect run_command("", input: small_edition).exit_code == 0
    expect (read_file("dummies/page-01.svg") else "").contains("Continued on page 2")
    expect (read_file("dummies/page-02.svg") else "").contains("TRIM 28 LINES")
    expect (read_file("dummies/overview.svg") else "").contains("Unplaced: Bolt")

    expect run_command("blank.json -o a/b --scale 100").exit_code == 0
    expect (read_file("a/b/page-02.svg") else "").contains("scale 100%")
  })
}

test "a shorter edition leaves no old dummy behind, and removes nothing else" with scenarios {
  with_tool(() => {
    expect run_command("", input: blank.replace("\{}, \{}", "\{}, \{}, \{}")).exit_code == 0
    write_file("dummies/page-04.svg", "<svg>someone's own</svg>")
    write_file("dummies/page-03-kept.svg", read_file("dummies/page-03.svg") else panic("saved"))

    expect run_command("blank.json").exit_code == 0
    expect read_file("dummies/page-03.svg") is none
    expect read_file("dummies/{each("page-02", "page-04", "page-03-kept")}.svg") is not none
  })
}

test "a folder that can't be written is reported, and a bad edition saves nothing" with scenarios {
  with_tool(() => {
    result = run_command("-o blank.json", input: blank)
    expect result.exit_code == 3 and result.stdout == ""
    expect result.stderr.starts_with("dummy: the dummies are incomplete: ")

    expect run_command("", input: "[]").exit_code == 1
    expect read_file("dummies/page-01.svg") is none
  })
}

test "two runs at once leave the pages of one edition" with scenarios {
  with_tool(() => {
    write_file("long.json", blank.replace("\{}, \{}", "\{}, \{}, \{}").replace("Echo", "Post"))
    check_concurrent("blank.json", "long.json")
  })
}

test "a correction that's promised the page takes its lines from the lead" with scenarios {
  input = `{"grid": {"columns": 1, "lines": 60}, "pages": [{}], "stories": [`
    + `{"slug": "BUDGET", "lines": 60, "priority": 2},`
    + `{"slug": "SORRY", "lines": 3, "priority": 5, "page": 1}]}`
  with_tool(() => {
    expect run_command("", input: input).stdout == """
      Page dummy: 1 page of 1 column by 60 lines

      STORIES
      story   length  placed  trimmed  pages  to the writer
      BUDGET  60      47      13       1      trim 13 lines
      SORRY   3       3       0        1      fits

      """
  })
}

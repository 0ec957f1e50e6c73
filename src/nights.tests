// Nights on which stories compete for room, each with the whole report that the desk expects.
import ./edition { Depth, Edition, Grid, Page, Story }
import ./plan
import ./report

fn report_of(source: Str) -> Text {
  tonight = edition.parse(source)
  report.desk_report(tonight, plan.lay_out(tonight))
}

test "a promised story that's trimmed for a misspelled section gets a hint" {
  night = `{"grid": {"columns": 1, "lines": 60},`
    + `"pages": [{"section": "News"}, {"section": "News"}],`
    + `"stories": [{"slug": "TRIAL", "lines": 100, "page": 1, "section": "Nwes"}]}`
  expect report_of(night) == """
    Page dummy: 2 pages of 1 column by 60 lines

    STORIES
    story  length  placed  trimmed  pages  to the writer
    TRIAL  100     53      47       1      trim 47 lines (no page has its section)

    OPEN SPACE
    page  size    columns  lines
    2     1 x 60  1        1-60

    """
}

test "a story drops its picture sooner than be held beside a blank page" {
  night = `{"grid": {"columns": 1, "lines": 100}, "pages": [{"flag": 60}, {}],`
    + `"stories": [{"slug": "FIRE", "lines": 37, "picture": {"columns": 1, "lines": 45}},`
    + `{"slug": "OBITS", "lines": 93, "page": 2}]}`
  expect report_of(night) == """
    Page dummy: 2 pages of 1 column by 100 lines

    STORIES
    story  length  placed  trimmed  pages  to the writer
    FIRE   37      37      0        1      fits, and its picture is dropped
    OBITS  93      93      0        2      fits

    """
}

test "a reader isn't sent to another page for 14 lines" {
  night = `{"grid": {"columns": 1, "lines": 60}, "pages": [{}, {}],`
    + `"ads": [{"name": "Bank", "columns": 1, "lines": 43, "page": 2}],`
    + `"stories": [{"slug": "TRIAL", "lines": 90, "page": 1}]}`
  expect report_of(night) == """
    Page dummy: 2 pages of 1 column by 60 lines

    ADVERTISEMENTS
    ad    size    page  columns  lines
    Bank  1 x 43  2     1        18-60

    STORIES
    story  length  placed  trimmed  pages  to the writer
    TRIAL  90      53      37       1      trim 37 lines

    OPEN SPACE
    page  size    columns  lines
    2     1 x 17  1        1-17

    """
}

test "a continuation may carry just 15 lines" {
  night = `{"grid": {"columns": 1, "lines": 60}, "pages": [{}, {}],`
    + `"ads": [{"name": "Bank", "columns": 1, "lines": 42, "page": 2}],`
    + `"stories": [{"slug": "TRIAL", "lines": 90, "page": 1}]}`
  expect report_of(night) == """
    Page dummy: 2 pages of 1 column by 60 lines

    ADVERTISEMENTS
    ad    size    page  columns  lines
    Bank  1 x 42  2     1        19-60

    STORIES
    story  length  placed  trimmed  pages  to the writer
    TRIAL  90      67      23       1 > 2  trim 23 lines

    """
}

// Each page is one column of 60 lines, less its flag.
fn narrow_night(flags: [Depth], stories: List<Story>) -> Edition {
  Edition { grid: Grid { columns: 1, lines: 60 }, pages: flags.map(flag => Page { flag }), stories }
}

// Gives each story's parts, as their pages and lines.
fn parts_of(tonight: Edition) -> List<Text> {
  plan.lay_out(tonight).runs.map(run => run.parts.map(part => "{part.page}:{part.lines}").join(" "))
}

test "a jump line doesn't count towards a continuation's 15 lines" {
  stories: List<Story> = [Story { slug: "TRIAL", lines: 130, page: 1 }]
  expect parts_of(narrow_night([0, 42, 0], stories)) == ["1:52 3:57"]
  expect parts_of(narrow_night([0, 41, 0], stories)) == ["1:52 2:15 3:57"]
}

test "a scrap's space goes to a story that was held" {
  trial = Story { slug: "TRIAL", lines: 90, priority: 2, page: 1 }
  expect parts_of(narrow_night([0, 43], [trial, Story { slug: "FETE", lines: 14 }]))
    == ["1:53", "2:14"]
}

test "a priority 1 story takes a lesser one's block sooner than be held" {
  night = `{"grid": {"columns": 1, "lines": 100}, "pages": [{"flag": 60}, {}],`
    + `"stories": [`
    + `{"slug": "FIRE", "lines": 37, "priority": 1, "picture": {"columns": 1, "lines": 45}},`
    + `{"slug": "FETE", "lines": 37, "priority": 4},`
    + `{"slug": "VOTE", "lines": 93, "priority": 1, "page": 2}]}`
  expect report_of(night) == """
    Page dummy: 2 pages of 1 column by 100 lines

    STORIES
    story  length  placed  trimmed  pages  to the writer
    FIRE   37      37      0        1      fits, and its picture is dropped
    FETE   37      0       37       -      held: no room was found
    VOTE   93      93      0        2      fits

    """
}

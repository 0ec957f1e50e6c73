// Nights on which stories compete for room, each with the whole report that the desk expects.
import ./edition
import ./plan
import ./report

fn report_of(source: Str) -> Text {
  tonight = edition.parse(source)
  report.desk_report(tonight, plan.lay_out(tonight))
}

test "a promised story that's trimmed for a misspelled section gets a hint" {
  night = `{"grid": {"columns": 1, "lines": 60},`
    + `"pages": [{"section": "News"}, {"section": "News"}],`
    + `"stories": [{"slug": "TRIAL", "lines": 100, "page": 1, "section": "Nwes"}]}`
  expect report_of(night) == """
    Page dummy: 2 pages of 1 column by 60 lines

    STORIES
    story  length  placed  trimmed  pages  to the writer
    TRIAL  100     53      47       1      trim 47 lines (no page has its section)

    OPEN SPACE
    page  size    columns  lines
    2     1 x 60  1        1-60

    """
}

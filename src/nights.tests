// First plans of nights on which stories compete for room, with what the desk expects of each.
import server/scenarios
import ./advertising
import ./command { report_of }
import ./desk { narrow }
import ./edition { Ad, Depth, Edition, Grid, Measure, Page, Picture, Story }
import ./plan

test "the report says why an ad or a story could go on no page" with scenarios {
  night = `{"grid": {"columns": 2, "lines": 60},`
    + `"pages": [{"section": "News"}, {"section": "News"}],`
    + `"ads": [{"name": "Bank", "columns": 2, "lines": 20, "page": 5},`
    + `{"name": "Cars", "columns": 3, "lines": 10}],`
    + `"stories": [{"slug": "CUP", "lines": 40, "section": "Sport"}]}`
  expect report_of(night) == """
    Page dummy: 2 pages of 2 columns by 60 lines

    UNPLACED ADVERTISEMENTS
    ad    size    why
    Bank  2 x 20  no page matches its promises
    Cars  3 x 10  it's too large for any page that it may go on

    STORIES
    story  length  placed  trimmed  pages  to the writer
    CUP    40      0       40       -      held: the edition has no such page or section

    OPEN SPACE
    page  size    columns  lines
    1     2 x 60  1-2      1-60
    2     2 x 60  1-2      1-60

    """
}

test "a flag, a headline, a picture and the text may fill a page exactly" with scenarios {
  night = `{"grid": {"columns": 1, "lines": 60}, "pages": [{"flag": 6}],`
    + `"stories": [{"slug": "FIRE", "lines": 30, "picture": {"columns": 1, "lines": 21}}]}`
  expect report_of(night) == """
    Page dummy: 1 page of 1 column by 60 lines

    STORIES
    story  length  placed  trimmed  pages  to the writer
    FIRE   30      30      0        1      fits

    """
}

test "a story jumps twice, and passes over a page of another section" with scenarios {
  night = `{"grid": {"columns": 1, "lines": 60}, "pages": [{"section": "News"},`
    + `{"section": "Sport"}, {"section": "News"}, {"section": "News"}],`
    + `"stories": [{"slug": "TRIAL", "lines": 165, "page": 1, "section": "News"}]}`
  expect report_of(night) == """
    Page dummy: 4 pages of 1 column by 60 lines

    STORIES
    story  length  placed  trimmed  pages      to the writer
    TRIAL  165     165     0        1 > 3 > 4  fits

    OPEN SPACE
    page  size    columns  lines
    2     1 x 60  1        1-60

    """
}

test "a promised story that's trimmed for a misspelled section gets a hint" with scenarios {
  night = `{"grid": {"columns": 1, "lines": 60},`
    + `"pages": [{"section": "News"}, {"section": "News"}],`
    + `"stories": [{"slug": "TRIAL", "lines": 100, "page": 1, "section": "Nwes"}]}`
  expect report_of(night) == """
    Page dummy: 2 pages of 1 column by 60 lines

    STORIES
    story  length  placed  trimmed  pages  to the writer
    TRIAL  100     53      47       1      trim 47 lines (no page has its section)

    OPEN SPACE
    page  size    columns  lines
    2     1 x 60  1        1-60

    """
}

test "a story drops its picture sooner than be held beside a blank page" with scenarios {
  night = `{"grid": {"columns": 1, "lines": 100}, "pages": [{"flag": 60}, {}],`
    + `"stories": [{"slug": "FIRE", "lines": 37, "picture": {"columns": 1, "lines": 45}},`
    + `{"slug": "OBITS", "lines": 93, "page": 2}]}`
  expect report_of(night) == """
    Page dummy: 2 pages of 1 column by 100 lines

    STORIES
    story  length  placed  trimmed  pages  to the writer
    FIRE   37      37      0        1      fits, and its picture is dropped
    OBITS  93      93      0        2      fits

    """
}

test "a reader isn't sent to another page for 14 lines" with scenarios {
  night = `{"grid": {"columns": 1, "lines": 60}, "pages": [{}, {}],`
    + `"ads": [{"name": "Bank", "columns": 1, "lines": 43, "page": 2}],`
    + `"stories": [{"slug": "TRIAL", "lines": 90, "page": 1}]}`
  expect report_of(night) == """
    Page dummy: 2 pages of 1 column by 60 lines

    ADVERTISEMENTS
    ad    size    page  columns  lines
    Bank  1 x 43  2     1        18-60

    STORIES
    story  length  placed  trimmed  pages  to the writer
    TRIAL  90      53      37       1      trim 37 lines

    OPEN SPACE
    page  size    columns  lines
    2     1 x 17  1        1-17

    """
}

test "a continuation may carry just 15 lines" with scenarios {
  night = `{"grid": {"columns": 1, "lines": 60}, "pages": [{}, {}],`
    + `"ads": [{"name": "Bank", "columns": 1, "lines": 42, "page": 2}],`
    + `"stories": [{"slug": "TRIAL", "lines": 90, "page": 1}]}`
  expect report_of(night) == """
    Page dummy: 2 pages of 1 column by 60 lines

    ADVERTISEMENTS
    ad    size    page  columns  lines
    Bank  1 x 42  2     1        19-60

    STORIES
    story  length  placed  trimmed  pages  to the writer
    TRIAL  90      67      23       1 > 2  trim 23 lines

    """
}

// Gives each story's parts, as their pages and lines.
fn parts_of(tonight: Edition) -> List<Text> {
  plan.lay_out(tonight).runs.map(run => run.parts.map(part => "{part.page}:{part.lines}").join(" "))
}

test "a jump line doesn't count towards a continuation's 15 lines" {
  stories: List<Story> = [Story { slug: "TRIAL", lines: 130, page: 1 }]
  expect parts_of(narrow([0, 42, 0], stories)) == ["1:52 3:57"]
  expect parts_of(narrow([0, 41, 0], stories)) == ["1:52 2:15 3:57"]
}

test "a scrap's space goes to a story that was held" {
  trial = Story { slug: "TRIAL", lines: 90, priority: 2, page: 1 }
  expect parts_of(narrow([0, 43], [trial, Story { slug: "FETE", lines: 14 }])) == ["1:53", "2:14"]
}

test "a priority 1 story takes a lesser one's block sooner than be held" with scenarios {
  night = `{"grid": {"columns": 1, "lines": 100}, "pages": [{"flag": 60}, {}],`
    + `"stories": [`
    + `{"slug": "FIRE", "lines": 37, "priority": 1, "picture": {"columns": 1, "lines": 45}},`
    + `{"slug": "FETE", "lines": 37, "priority": 4},`
    + `{"slug": "VOTE", "lines": 93, "priority": 1, "page": 2}]}`
  expect report_of(night) == """
    Page dummy: 2 pages of 1 column by 100 lines

    STORIES
    story  length  placed  trimmed  pages  to the writer
    FIRE   37      37      0        1      fits, and its picture is dropped
    FETE   37      0       37       -      held: no room was found
    VOTE   93      93      0        2      fits

    """
}

// FIRE waits for the last page, which could hold its picture, and VOTE takes all of that.
fn fire_night(flags: List<Depth>, lines: Measure, others: List<Story>) -> Edition {
  fire = Story { slug: "FIRE", lines, priority: 1, picture: Picture { columns: 1, lines: 60 } }
  vote = Story { slug: "VOTE", lines: 193, priority: 1, page: flags.size + 1 }
  Edition {
    grid: Grid { columns: 1, lines: 200 },
    pages: flags.map(flag => Page { flag }) + [Page {}],
    stories: [fire, vote] + others,
  }
}

fn brief(lines: Measure, priority: Measure) -> Story {
  Story { slug: "B{priority}", lines, priority }
}

test "as many lesser stories give way as it takes, and the least important go first" {
  others: List<Story> = [brief(17, 2), brief(17, 3), brief(17, 4)]
  expect parts_of(fire_night([140], 17, others)) == ["1:17", "2:193", "1:17", "1:17", ""]
  expect parts_of(fire_night([140], 37, others)) == ["1:37", "2:193", "1:17", "", ""]
  expect parts_of(fire_night([140], 56, others)) == ["1:56", "2:193", "", "", ""]
}

test "a story that gives way keeps the part of its block that isn't needed" {
  expect parts_of(fire_night([160], 7, [brief(37, 4)])) == ["1:7", "2:193", "1:27"]
}

test "a priority 1 story is cut sooner than held, but takes nothing from a promised one" {
  others: List<Story> = [brief(17, 4), Story { ..brief(17, 5), page: 1 }]
  expect parts_of(fire_night([160], 37, others)) == ["1:17", "2:193", "", "1:17"]
}

test "a continuation gives way too, and its story ends in the part before" {
  expect parts_of(fire_night([170, 160], 37, [brief(45, 4)])) == ["2:37", "3:193", "1:23"]
}

test "a correction that's promised the page takes its lines from the lead" with scenarios {
  night = `{"grid": {"columns": 1, "lines": 60}, "pages": [{}], "stories": [`
    + `{"slug": "BUDGET", "lines": 60, "priority": 2},`
    + `{"slug": "SORRY", "lines": 3, "priority": 5, "page": 1}]}`
  expect report_of(night) == """
    Page dummy: 1 page of 1 column by 60 lines

    STORIES
    story   length  placed  trimmed  pages  to the writer
    BUDGET  60      47      13       1      trim 13 lines
    SORRY   3       3       0        1      fits

    """
}

fn flood_night(ads: Str) -> Text {
  `{"grid": {"columns": 6, "lines": 140}, "pages": [{}, {}, {}, {}], "ads": [`
    + ads
    + "],"
    + `"stories": [{"slug": "FLOOD", "lines": 198, "priority": 1, "page": 3}]}`
}

const sofa_cafe_gym: Text = `{"name": "Sofa", "columns": 6, "lines": 140},`
  + `{"name": "Cafe", "columns": 3, "lines": 20, "page": 2},`
  + `{"name": "Gym", "columns": 2, "lines": 20, "side": "left"}`

test "an ad leaves a promised story's page, and another shifts to let it" with scenarios {
  expect report_of(flood_night(sofa_cafe_gym)) == """
    Page dummy: 4 pages of 6 columns by 140 lines

    ADVERTISEMENTS
    ad    size     page  columns  lines
    Cafe  3 x 20   2     1-3      121-140
    Gym   2 x 20   2     4-5      121-140
    Sofa  6 x 140  4     1-6      1-140

    STORIES
    story  length  placed  trimmed  pages  to the writer
    FLOOD  198     198     0        3      fits

    OPEN SPACE
    page  size     columns  lines
    1     6 x 140  1-6      1-140
    2     6 x 120  1-6      1-120
    2     1 x 20   6        121-140
    3     6 x 100  1-6      41-140

    """
}

test "an ad leaves a promised story's page, and one that was promised it stays" with scenarios {
  ads = `{"name": "Bank", "columns": 6, "lines": 70, "page": 3},`
    + `{"name": "Cars", "columns": 6, "lines": 70},`
    + `{"name": "Deli", "columns": 4, "lines": 140, "page": 2},`
    + `{"name": "Toys", "columns": 2, "lines": 140, "side": "left"}`
  expect report_of(flood_night(ads)) == """
    Page dummy: 4 pages of 6 columns by 140 lines

    ADVERTISEMENTS
    ad    size     page  columns  lines
    Deli  4 x 140  2     1-4      1-140
    Toys  2 x 140  2     5-6      1-140
    Bank  6 x 70   3     1-6      71-140
    Cars  6 x 70   4     1-6      71-140

    STORIES
    story  length  placed  trimmed  pages  to the writer
    FLOOD  198     198     0        3      fits

    OPEN SPACE
    page  size     columns  lines
    1     6 x 140  1-6      1-140
    3     6 x 30   1-6      41-70
    4     6 x 70   1-6      1-70

    """
}

test "rivals, ad limits and ads' promises come before a promised story" with scenarios {
  night = flood_night(sofa_cafe_gym)
  stricter = each(
    night.replace(`"stories"`, `"rivals": [["Cafe", "Gym"]], "stories"`),
    night.replace(`[{}, {},`, `[{}, {"ad_limit": 10},`),
    night.replace(`"Sofa",`, `"Sofa", "page": 3,`),
  )
  expect report_of(stricter) == """
    Page dummy: 4 pages of 6 columns by 140 lines

    ADVERTISEMENTS
    ad    size     page  columns  lines
    Cafe  3 x 20   2     1-3      121-140
    Sofa  6 x 140  3     1-6      1-140
    Gym   2 x 20   4     1-2      121-140

    STORIES
    story  length  placed  trimmed  pages  to the writer
    FLOOD  198     0       198      -      held: no room was found

    OPEN SPACE
    page  size     columns  lines
    1     6 x 140  1-6      1-140
    2     6 x 120  1-6      1-120
    2     3 x 20   4-6      121-140
    4     6 x 120  1-6      1-120
    4     4 x 20   3-6      121-140

    """
}

test "an ad moves for a promised story that would lose over half" with scenarios {
  night = `{"grid": {"columns": 6, "lines": 140},`
    + `"pages": [{}, {}, {"section": "News"}, {}],`
    + `"ads": [{"name": "Sofa", "columns": 6, "lines": 130},`
    + `{"name": "Cafe", "columns": 3, "lines": 20, "page": 2},`
    + `{"name": "Gym", "columns": 2, "lines": 20, "side": "left"}],`
    + `"stories": [{"slug": "FLOOD", "lines": 198, "priority": 1, "page": 3, "section": "News"}]}`
  expect report_of(night) == """
    Page dummy: 4 pages of 6 columns by 140 lines

    ADVERTISEMENTS
    ad    size     page  columns  lines
    Cafe  3 x 20   2     1-3      121-140
    Gym   2 x 20   2     4-5      121-140
    Sofa  6 x 130  4     1-6      11-140

    STORIES
    story  length  placed  trimmed  pages  to the writer
    FLOOD  198     198     0        3      fits

    OPEN SPACE
    page  size     columns  lines
    1     6 x 140  1-6      1-140
    2     6 x 120  1-6      1-120
    2     1 x 20   6        121-140
    3     6 x 100  1-6      41-140
    4     6 x 10   1-6      1-10

    """
}

test "the lead gives way to a promised story that would lose over half" with scenarios {
  night = `{"grid": {"columns": 1, "lines": 60}, "pages": [{}],`
    + `"stories": [{"slug": "BUDGET", "lines": 47, "priority": 2},`
    + `{"slug": "SORRY", "lines": 20, "priority": 5, "page": 1}]}`
  expect report_of(night) == """
    Page dummy: 1 page of 1 column by 60 lines

    STORIES
    story   length  placed  trimmed  pages  to the writer
    BUDGET  47      30      17       1      trim 17 lines
    SORRY   20      20      0        1      fits

    """
}

test "nothing moves for a promised story that loses exactly half" with scenarios {
  night = `{"grid": {"columns": 6, "lines": 140},`
    + `"pages": [{}, {}, {"section": "News"}, {}],`
    + `"ads": [{"name": "Sofa", "columns": 6, "lines": 121},`
    + `{"name": "Cafe", "columns": 3, "lines": 20, "page": 2},`
    + `{"name": "Gym", "columns": 2, "lines": 20, "side": "left"}],`
    + `"stories": [{"slug": "FLOOD", "lines": 144, "priority": 1, "page": 3, "section": "News"}]}`
  expect report_of(night) == """
    Page dummy: 4 pages of 6 columns by 140 lines

    ADVERTISEMENTS
    ad    size     page  columns  lines
    Cafe  3 x 20   2     1-3      121-140
    Sofa  6 x 121  3     1-6      20-140
    Gym   2 x 20   4     1-2      121-140

    STORIES
    story  length  placed  trimmed  pages  to the writer
    FLOOD  144     72      72       3      trim 72 lines

    OPEN SPACE
    page  size     columns  lines
    1     6 x 140  1-6      1-140
    2     6 x 120  1-6      1-120
    2     3 x 20   4-6      121-140
    4     6 x 120  1-6      1-120
    4     4 x 20   3-6      121-140

    """
}

test "a priority 1 or promised story gives up half its lines at most" {
  sorry = Story { slug: "SORRY", lines: 39, priority: 5, page: 1, section: "Notices" }
  budget = Story { slug: "BUDGET", lines: 47, priority: 1 }
  lead = each(budget, Story { ..budget, priority: 2, page: 1 })
  expect parts_of(narrow([0], [lead, sorry])) == ["1:24", "1:26"]
}

test "a promised story moves aside, so that lesser stories' blocks can be joined" {
  others: List<Story> = [brief(17, 2), Story { ..brief(17, 3), page: 1 }, brief(17, 4)]
  expect parts_of(fire_night([140], 37, others)) == ["1:37", "2:193", "", "1:17", ""]
}

test "a priority 1 story that takes the lead's place gets a lead's headline" {
  fire = plan.lay_out(fire_night([140], 45, [brief(53, 4)])).runs[0]
  expect fire.trimmed == 0 and fire.parts[0].block.headline_lines == 7
}

test "several stories that have to stay are squeezed for a cut one" {
  sorry = Story { slug: "SORRY", lines: 50, page: 1, section: "Notices" }
  others: List<Story> = [brief(18, 1), Story { slug: "FIRE", lines: 68, priority: 1 }]
  var tonight = narrow([0], [sorry] + others)
  tonight.grid.lines = 100
  expect parts_of(tonight) == ["1:46", "1:9", "1:34"]
}

test "a priority 1 story keeps a lesser one's room when a cut story is saved on another page" {
  picture = Picture { columns: 1, lines: 29 }
  stories: List<Story> = [
    brief(630, 4),
    Story { slug: "VOTE", lines: 760, priority: 1, page: 1 },
    Story { slug: "FLOOD", lines: 543, priority: 1, page: 2 },
    Story { slug: "FETE", lines: 38, priority: 2, section: "News" },
    Story { slug: "TRIAL", lines: 320, priority: 1, picture, section: "News" },
    Story { slug: "FIRE", lines: 320, priority: 1, picture: Picture { columns: 4, lines: 14 } },
  ]
  runs = plan.lay_out(Edition {
    grid: Grid { columns: 6, lines: 140 },
    pages: [Page { flag: 49, section: "News" }, Page { section: "News" }],
    ads: [Ad { name: "Bank", columns: 3, lines: 38 }],
    stories,
  }).runs

  expect 2 * runs[2].placed() >= 543 and runs[3].is_held() and runs[5].placed() >= 37
}

test "a promised story starts with 14 lines and a jump, sooner than be held" with scenarios {
  night = `{"grid": {"columns": 1, "lines": 60}, "pages": [{}, {}, {}],`
    + `"ads": [{"name": "Sofa", "columns": 1, "lines": 42, "page": 2},`
    + `{"name": "Gym", "columns": 1, "lines": 41, "page": 3}],`
    + `"stories": [{"slug": "SORRY", "lines": 30, "priority": 1, "page": 2}]}`
  expect report_of(night) == """
    Page dummy: 3 pages of 1 column by 60 lines

    ADVERTISEMENTS
    ad    size    page  columns  lines
    Sofa  1 x 42  2     1        19-60
    Gym   1 x 41  3     1        20-60

    STORIES
    story  length  placed  trimmed  pages  to the writer
    SORRY  30      30      0        2 > 3  fits

    OPEN SPACE
    page  size    columns  lines
    1     1 x 60  1        1-60

    """
}

test "a story with a short start takes a lesser one's block, and has first call on the next page" {
  sorry = Story { slug: "SORRY", lines: 30, page: 1 }
  expect parts_of(narrow([42, 41], [sorry, brief(15, 4), brief(16, 5)])) == ["1:14 2:16", "", ""]
}

test "promised stories are cut to share a page, even if that leaves under 15 lines before a jump" {
  stories = ["A", "B"].map(slug => Story { slug, lines: 38, page: 1 })
  runs = plan.lay_out(narrow([30, 0, 0], stories)).runs
  expect runs.all(run => run.trimmed == 0 and run.parts.size == 2)
}

test "an ad moves for a story sooner than leave it a short start" {
  cup = Story { slug: "CUP", lines: 200, section: "Sport" }
  var tonight = narrow([0, 0, 0], [Story { slug: "SORRY", lines: 30, page: 2 }, cup])
  tonight.pages.push(Page { section: "Sport" })
  tonight.ads = [Ad { name: "Sofa", columns: 1, lines: 42, side: :left }]
  expect advertising.place_ads(tonight).piles[1].ads.size == 1
  expect parts_of(tonight) == ["2:30", ""]
}

test "a promised story takes the open space below another, sooner than have either held" {
  sorry = Story { slug: "SORRY", lines: 3, page: 1 }
  trial = Story { slug: "TRIAL", lines: 56, priority: 1, page: 1 }
  expect parts_of(narrow([46, 0], [sorry, trial])) == ["1:3", "1:3 2:53"]
}

test "a promised story leads between two tall ads, sooner than lose over half" with scenarios {
  night = `{"grid": {"columns": 6, "lines": 140}, "pages": [{}],`
    + `"ads": [{"name": "Bank", "columns": 2, "lines": 120, "edge": "inside"},`
    + `{"name": "Cars", "columns": 2, "lines": 120, "edge": "outside"}],`
    + `"stories": [{"slug": "FLOOD", "lines": 266, "priority": 1, "page": 1},`
    + `{"slug": "FETE", "lines": 34, "priority": 5}, {"slug": "BINS", "lines": 34, "priority": 5}]}`
  expect report_of(night) == """
    Page dummy: 1 page of 6 columns by 140 lines

    ADVERTISEMENTS
    ad    size     page  columns  lines
    Bank  2 x 120  1     1-2      21-140
    Cars  2 x 120  1     5-6      21-140

    STORIES
    story  length  placed  trimmed  pages  to the writer
    FLOOD  266     266     0        1      fits
    FETE   34      34      0        1      fits
    BINS   34      34      0        1      fits

    """
}

// Two tall ads are promised the edges of the front, and FLOOD has nowhere to continue.
fn walled_night(lines: Measure, priority: Measure) -> Edition {
  bank = Ad { name: "Bank", columns: 2, lines: 120, page: 1, edge: :inside }
  Edition {
    grid: Grid { columns: 6, lines: 140 },
    pages: [Page {}],
    ads: [bank, Ad { ..bank, name: "Cars", edge: :outside }],
    stories: [Story { slug: "FLOOD", lines, priority, page: 1, section: "Notices" }],
  }
}

test "the lead stays the lead, beside a promised story that goes between ads" {
  var tonight = walled_night(500, 3)
  tonight.stories.push(brief(46, 2))
  expect parts_of(tonight) == ["1:272", "1:26"]
}

test "an ad moves out from between two tall ones, for a story that's still cut there" {
  var tonight = walled_night(266, 1)
  tonight.pages = [Page {}, Page {}, Page { section: "Arts" }]
  tonight.stories[0].page = 2
  for edit ad in tonight.ads { ad.page = 2 }
  tonight.ads.push(Ad { name: "Deli", columns: 2, lines: 60 })
  tonight.stories.push(Story { slug: "PLAY", lines: 900, section: "Arts" })
  expect advertising.place_ads(tonight).piles[1].ads.size == 3
  expect parts_of(tonight)[0] == "2:266"
}

test "a story that keeps half its lines above two tall ads doesn't go between them" {
  expect parts_of(walled_night(156, 1)) == ["1:78"]
  expect parts_of(walled_night(157, 1)) == ["1:157"]
}

test "a lesser story gives up the hollow under an ad to a promised one that loses over half" {
  var tonight = desk.paper(4, 1)
  tonight.ads = [
    Ad { name: "Bank", columns: 3, lines: 40, edge: :inside },
    Ad { name: "Cars", columns: 3, lines: 20, edge: :outside },
  ]
  tonight.stories = [Story { slug: "FLOOD", lines: 100, page: 1 }, brief(20, 5)]
  expect desk.places(plan.lay_out(tonight))
    == ["Bank 1 1-3 21-60", "Cars 1 2-4 1-20", "FLOOD 1 4 21-60", "B5 1 1 1-20"]
}

test "a crowded page doesn't stop a cut story from being saved on another" {
  var tonight = desk.paper(4, 2)
  tonight.ads = [
    Ad { name: "Bank", columns: 2, lines: 20, page: 1 },
    Ad { name: "Cars", columns: 4, lines: 50, page: 2 },
  ]
  tonight.stories = [Story { slug: "FLOOD", lines: 225, priority: 5, page: 1 }, brief(188, 3)]
  for (lines, priority) in [(37, 2), (105, 2), (38, 1), (31, 1), (145, 5)] {
    tonight.stories.push(Story { slug: "S{lines}", lines, priority, page: 2 })
  }

  expect parts_of(tonight)[0] == "1:132"
}

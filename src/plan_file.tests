import ./edition { Ad, Grid, Page, Story }
import ./plan { lay_out }
import ./report
import ./revision
import ./samples { SomeEdition, build, tight_nights }

fn expect_reads_back(tonight: Edition) {
  first = lay_out(tonight)
  kept = decode(encode(tonight, first))
  expect kept.edition == tonight and kept.plan.runs == first.runs
  expect report.desk_report(kept.edition, kept.plan) == report.desk_report(tonight, first)
}

test "a plan reads back as it was saved" (sample: SomeEdition) {
  expect_reads_back(samples.with_booked_rivals(build(sample)))
}

test "the plan of a tight night reads back" {
  for tonight in tight_nights() { expect_reads_back(tonight) }
}

test "a plan that was saved with two spellings is revised, and its rivals are parted" {
  ad = Ad { name: "Wickes", columns: 1, lines: 10, page: 2 }
  var tonight = Edition {
    grid: Grid { columns: 4, lines: 60 },
    pages: [Page { section: "Home" }, Page { section: "Ho me" }],
    ads: [
      ad,
      Ad { ..ad, name: "Paint", advertiser: "B&Q", page: 1 },
      Ad { ..ad, name: "Sheds", advertiser: "B & Q", page: none },
    ],
    rivals: [["B&Q", "Wickes"]],
  }

  kept = decode(encode(tonight, lay_out(tonight)))
  expect kept.plan.piles.map(pile => pile.ads.size) == [1, 2]
  tonight.pages[1].section = "Home"
  tonight.ads[2].advertiser = "B&Q"
  expect revision.revise(tonight, kept).piles.map(pile => pile.ads.size) == [2, 1]
}

// FLOOD fills page 1, and goes on above Bank on page 2.
fn flood() -> Saved {
  tonight = Edition {
    grid: Grid { columns: 1, lines: 60 },
    pages: [Page {}, Page {}],
    ads: [Ad { name: "Bank", columns: 1, lines: 20 }],
    stories: [Story { slug: "FLOOD", lines: 72, page: 1 }],
  }

  Saved.of(tonight, lay_out(tonight))
}

test "a plan that's cut short, or has any byte changed, is damaged" {
  file = copy sealed(flood()).trim_end().bytes
  expect decode(file) succeeds
  for at in 0..file.size {
    var changed = copy file
    changed[at] ^= 1
    expect decode(changed) fails Damaged { .. }
    expect decode(file[..at]) fails Damaged { .. }
  }
}

test "a plan that breaks a rule is damaged, even if its checksum is right" {
  var saved = flood()
  match each(0..12) {
    0 => saved.pages[1].ads[0].rect.line = 10
    1 => saved.pages[1].ads[0].rect.lines = 19
    2 => saved.pages[1].ads[0].name = "Cars"
    3 => saved.stories[0].reverse()
    4 => saved.stories[0][1].page = 3
    5 => saved.stories[0][0].headline_lines = each(0, 5, 60)
    6 => saved.stories[0][0].picture = Picture { columns: 1, lines: 5 }
    7 => saved.edition.stories[0].lines = 66
    8 => saved.edition.pages[0].flag = 61
    9 => saved.stories.clear()
    10 => _ = saved.pages.pop()
    else => saved.pages[0].open.push(SavedRect { column: 0, line: 0, columns: 1, lines: 1 })
  }

  expect decode(sealed(saved)) fails Damaged { .. }
}

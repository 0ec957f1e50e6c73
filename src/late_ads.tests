import ./desk { kept_with, paper, places }
import ./edition { Edition, Measure, Page, Story }
import ./revision { revise }

fn gym(columns: Measure, lines: Measure) -> Ad { Ad { name: "Gym", columns, lines } }

fn with_more(earlier: Edition, kept: [Text], ads: List<Ad>) -> List<Text> {
  places(revise(Edition { ..earlier, ads: earlier.ads + ads }, kept_with(earlier, kept)))
}

// Each story fills one page of a single column.
fn full_paper(stories: List<Story>) -> (Edition, List<Text>) {
  kept = List.filled_by(stories.size, index => "{stories[index].slug} {index + 1} 1 1-60")
  (Edition { ..paper(1, stories.size), stories }, kept)
}

fn story(slug: Str, priority: Measure = 3) -> Story { Story { slug, lines: 56, priority } }

test "a new ad takes the outside corner of a late page, or rests on a kept ad" {
  expect with_more(paper(3, 3), [], [gym(2, 20)]) == ["Gym 3 2-3 41-60"]

  earlier = Edition { ..paper(3, 2), ads: [Ad { name: "Bank", columns: 2, lines: 20 }] }
  expect with_more(earlier, ["Bank 2 1-2 41-60"], [gym(2, 20)])
    == ["Bank 2 1-2 41-60", "Gym 2 1-2 21-40"]
}

test "a new ad takes the hollow under a kept one" {
  earlier = Edition { ..paper(1, 2), ads: [Ad { name: "Cars", columns: 1, lines: 40 }] }
  expect with_more(earlier, ["Cars 2 1 1-40"], [gym(1, 20)]) == ["Cars 2 1 1-40", "Gym 2 1 41-60"]
  expect with_more(earlier, ["Cars 2 1 1-40"], [gym(1, 21)]) == ["Gym 1 1 40-60", "Cars 2 1 1-40"]
}

test "a new ad takes open space between stories sooner than oust one" {
  earlier = Edition { ..paper(3, 2), stories: [story("A"), story("B")] }
  expect with_more(earlier, ["A 2 1 1-60", "B 2 3 1-60"], [gym(1, 20)])
    == ["Gym 2 2 41-60", "A 2 1 1-60", "B 2 3 1-60"]
}

test "an ad ousts the least important story, but spares a promised one if it can" {
  promised = Story { ..story("D", 5), page: 4 }
  (earlier, kept) = full_paper([story("A", 5), story("B", 3), story("C", 2), promised])
  expect with_more(earlier, kept, [gym(1, 60)]) == ["Gym 2 1 1-60", kept[0], kept[2], kept[3]]
  expect with_more(earlier, kept, [Ad { ..gym(1, 60), page: 4 }]) == ["Gym 4 1 1-60"] + kept[..3]
}

test "an ad ousts a story inside sooner than go on the front, and the story is placed again" {
  earlier = Edition { ..paper(1, 2), stories: [story("A", each(1, 3))] }
  expect with_more(earlier, ["A 2 1 1-60"], [gym(1, 60)]) == ["Gym 2 1 1-60", "A 1 1 1-60"]
}

test "an ad takes the space that another has freed by ousting a story's start" {
  earlier = Edition { ..paper(1, 4), stories: [Story { slug: "A", lines: 112 }, story("B", 4)] }
  expect with_more(
    earlier,
    ["A 2 1 1-60", "A 3 1 1-60", "B 4 1 1-60"],
    [gym(1, 60), Ad { name: "Bank", columns: 1, lines: 60, page: 2 }],
  ) == ["Bank 2 1 1-60", "Gym 3 1 1-60", "A 1 1 1-60", "B 4 1 1-60"]
}

test "a new ad leaves a new promised story its page, if it has open space elsewhere" {
  earlier = Edition { ..paper(1, 3), pages: [Page {}, Page { flag: 30 }, Page {}] }
  tonight = Edition {
    ..earlier,
    ads: [gym(1, 30)],
    stories: [Story { slug: "FIRE", lines: 28, page: 3 }],
  }

  expect places(revise(tonight, kept_with(earlier, []))) == ["Gym 2 1 31-60", "FIRE 3 1 1-31"]
}

test "an ad that was left out, and is unchanged, ousts nothing, but takes space that's freed" {
  (full, placed) = full_paper([story("A"), story("B")])
  var tonight = Edition { ..full, ads: [gym(1, 30)] }
  kept = kept_with(tonight, placed)
  tonight.pages[1].ad_limit = 90
  expect places(revise(tonight, kept)) == placed
  expect places(revise(Edition { ..tonight, ads: [gym(1, 31)] }, kept))[0] == "Gym 2 1 30-60"

  tonight.stories[1].lines = 26
  expect places(revise(tonight, kept)) == ["Gym 2 1 31-60", placed[0], "B 2 1 1-30"]
}

test "an ad that was left out takes what's left when one story ousts another" {
  (full, placed) = full_paper([story("A", 1), story("B")])
  var tonight = Edition { ..full, ads: [gym(1, 40)] }
  kept = kept_with(tonight, placed)
  tonight.stories = [story("A", 1), Story { ..story("B"), lines: 80 }]
  tonight.stories.push(Story { slug: "FIRE", lines: 17, priority: 1 })
  expect places(revise(tonight, kept)) == ["Gym 2 1 21-60", placed[0], "FIRE 2 1 1-20"]
}

test "an ad that was left out isn't offered a page again until something there changes" {
  earlier = Edition {
    ..paper(2, 1),
    ads: [gym(1, 30), Ad { name: "Bank", columns: 1, lines: 30 }],
    rivals: if each(false, true) { [["Gym", "Bank"]] } else { [] },
  }

  kept = kept_with(earlier, ["Bank 1 1 31-60"])
  expect places(revise(earlier, kept)) == ["Bank 1 1 31-60"]
  expect places(revise(Edition { ..earlier, rivals: [] }, kept)).size == 1 + earlier.rivals.size
}

test "a new ad moves to let another in, but a kept one doesn't" {
  var earlier = Edition { ..paper(1, 3), pages: [Page { ad_limit: 0 }, Page { flag: 30 }, Page {}] }
  bank = Ad { name: "Bank", columns: 1, lines: 30, section: "News" }
  for edit page in earlier.pages[1..] { page.section = "News" }
  expect with_more(earlier, [], [bank, gym(1, 60)]) == ["Bank 2 1 31-60", "Gym 3 1 1-60"]

  earlier.ads = [bank]
  expect with_more(earlier, ["Bank 3 1 31-60"], [gym(1, 60)]) == ["Bank 3 1 31-60"]
}

test "sparing stories doesn't cost a second new ad its place" {
  earlier = Edition { ..paper(4, 1), stories: [story("A"), story("B")] }
  expect with_more(
    earlier,
    ["A 1 1 1-60", "B 1 4 1-60"],
    [gym(2, 60), Ad { ..gym(2, 60), name: "Bank" }],
  ) == ["Bank 1 3-4 1-60", "Gym 1 1-2 1-60"]
}

import ./desk { kept_with, paper }
import ./edition { Ad, Page, Picture, Story }
import ./report

fn ad(name: Str) -> Ad { Ad { name, columns: 1, lines: 10 } }
fn story(slug: Str) -> Story { Story { slug, lines: 38 } }

fn earlier() -> Edition {
  Edition { ..paper(1, 4), ads: [ad("Bank")], stories: [story("FIRE"), story("FETE")] }
}

const placed: List<Text> = ["Bank 1 1 51-60", "FIRE 2 1 1-20", "FIRE 3 1 1-30", "FETE 4 1 1-50"]

fn pages_for(tonight: Edition, places: [Text] = placed) -> List<Int> {
  pages_to_make_up(kept_with(tonight, places).plan, kept_with(earlier(), placed))
}

test "a page isn't made up again for new words, or a new length" {
  var tonight = earlier()
  tonight.title = "Echo"
  tonight.pages[1].section = "Sport"
  tonight.stories[0].lines = 39
  tonight.stories[0].headline = "Mill burns down"
  tonight.stories.reverse()
  expect pages_for(tonight) == []
}

test "a page is made up again if it's new, or its flag or an ad differs" {
  var tonight = earlier()
  tonight.pages.push(Page {})
  expect pages_for(tonight) == [5]
  tonight.pages[0].flag = 1
  expect pages_for(tonight) == [1, 5]
  expect pages_for(Edition { ..earlier(), ads: [ad("Cars")] }, ["Cars 1 1 51-60"] + placed[1..])
    == [1]
}

test "a page is made up again for a picture or a headline's depth, though no block has moved" {
  var tonight = earlier()
  if each(false, true) {
    tonight.stories[1].lines = 40
  } else {
    tonight.stories[1].picture = Picture { columns: 1, lines: 5 }
  }

  expect pages_for(tonight) == [4]
  expect to_stories(kept_with(tonight, placed).plan, kept_with(earlier(), placed)) == []
}

test "a page is made up again if its jump points elsewhere, or comes from elsewhere" {
  expect pages_for(earlier(), placed.filter(place => place != "FIRE 3 1 1-30")) == [2, 3]
  expect pages_for(earlier(), [placed[0], "FIRE 1 1 1-20"] + placed[2..]) == [1, 2, 3]
}

test "changes come in the edition's order, and then those that have left it, in their old order" {
  tonight = Edition {
    ..paper(1, 3),
    ads: [ad("Gym"), ad("Deli"), ad("Cars")],
    stories: [story("VOTE"), story("CUP")],
  }

  plan = kept_with(tonight, ["Cars 1 1 51-60", "Gym 3 1 51-60", "CUP 2 1 1-41"]).plan
  expect report.revision_report(tonight, plan, kept_with(earlier(), placed))
    == report.desk_report(tonight, plan) + """

      CHANGES
      kind   name  was    now
      ad     Gym   -      3
      ad     Cars  -      1
      ad     Bank  1      -
      story  CUP   -      2
      story  FIRE  2 > 3  -
      story  FETE  4      -

      Pages to make up again: 1, 2, 3

      """
}

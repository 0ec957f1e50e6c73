// Whole editions are generated, and their plans are held against the spec's words, cell by cell.
import ./edition { Ad, Edge, Grid, Page, Picture, Side, Story }

type Few = Int where 1 <= it <= 5
type Deep = Int where 1 <= it <= 70
type Long = Int where 1 <= it <= 500
type Section = news | sport

data SomePage { section: Section?, flag: Few?, ad_limit: Deep? }

data SomeAd {
  advertiser: Few,
  size: (Few, Deep),
  page: Few?,
  section: Section?,
  side: Side?,
  edge: Edge?,
}

data SomeStory { lines: Long, priority: Few, picture: (Few, Deep)?, page: Few?, section: Section? }

data SomeEdition {
  columns: Few,
  lines: Deep,
  pages: [SomePage?; 4],
  ads: [SomeAd?; 10],
  stories: [SomeStory?; 7],
}

fn build(sample: SomeEdition) -> Edition {
  var tonight = Edition {
    grid: Grid { columns: sample.columns + 1, lines: sample.lines + 20 },
    pages: [Page {}],
    rivals: [["1", "2"], ["2", "3", "4"]],
  }

  for maybe in sample.pages {
    page = maybe else continue
    tonight.pages.push(Page {
      section: page.section.map(section => copy section.name),
      flag: page.flag else 0,
      ad_limit: page.ad_limit else 100,
    })
  }

  for index, maybe in sample.ads {
    ad = maybe else continue
    tonight.ads.push(Ad {
      name: "ad {index}",
      advertiser: "{ad.advertiser}",
      columns: ad.size.0,
      lines: ad.size.1,
      page: ad.page,
      section: ad.section.map(section => copy section.name),
      side: ad.side,
      edge: ad.edge,
    })
  }

  for index, maybe in sample.stories {
    story = maybe else continue
    tonight.stories.push(Story {
      slug: "story {index}",
      lines: story.lines,
      priority: story.priority,
      picture: story.picture.map(((columns, lines)) => Picture { columns, lines }),
      page: story.page,
      section: story.section.map(section => copy section.name),
    })
  }

  tonight
}

fn paint(edit cells: Map<(Int, Int, Int), Int>, page: Int, rect: Rect) {
  for column in rect.column..rect.column + rect.columns {
    for line in rect.line..rect.line + rect.lines { cells.increment((page, column, line)) }
  }
}

test "every ad runs once or is reported, within its page's limit and away from rivals" (
  sample: SomeEdition,
) {
  tonight = build(sample)
  plan = lay_out(tonight)
  for ad in tonight.ads {
    shown = plan.piles.flat_map(pile => pile.ads.filter(each => each.booking.ad.name == ad.name))
    expect shown.size + plan.unplaced.count(each => each.ad.name == ad.name) == 1
    expect shown.all(each => each.rect.columns == ad.columns and each.rect.lines == ad.lines)
  }

  for index, pile in plan.piles {
    names = pile.ads.map(each => each.booking.ad.advertiser else "")
    expect not (names.has("1") and names.has("2"))
    expect ["2", "3", "4"].count(name => names.has(name)) <= 1

    page = tonight.pages[index]
    expect 100 * pile.ads.sum(each => each.rect.columns * each.rect.lines)
      <= page.ad_limit * tonight.grid.columns * (tonight.grid.lines - page.flag)
  }
}

test "no ad floats" (sample: SomeEdition) {
  tonight = build(sample)
  for pile in lay_out(tonight).piles {
    for each in pile.ads {
      rect = each.rect
      expect rect.bottom() == tonight.grid.lines or pile.ads.any(other => {
        other.rect.line == rect.bottom()
          and other.rect.column < rect.right()
          and rect.column < other.rect.right()
      })
    }
  }
}

test "every cell is used once, and a story edited as told fills its legs" (sample: SomeEdition) {
  tonight = build(sample)
  plan = lay_out(tonight)
  var cells = Map<(Int, Int, Int), Int>()
  for index, page in tonight.pages {
    flag = Rect { column: 0, line: 0, columns: tonight.grid.columns, lines: page.flag }
    for rect in [flag] + plan.open[index] + plan.piles[index].ads.map(each => each.rect) {
      paint(edit cells, index + 1, rect)
    }
  }

  for index, run in plan.runs {
    var text_lines = 0
    for position, part in run.parts {
      paint(edit cells, part.page, part.block.headline_rect())
      if part.block.picture_rect() is some(picture) { paint(edit cells, part.page, picture) }
      for leg in part.block.legs() { paint(edit cells, part.page, leg) }
      text_lines += part.block.legs().sum(leg => leg.lines)

      expect part.continued_on == run.parts.get(position + 1)?.page
      if part.continued_on is some(next) {
        expect next > part.page
        text_lines -= 1
      }
    }

    expect text_lines == tonight.stories[index].lines - run.trimmed + run.added
  }

  grid = tonight.grid
  expect cells.size == tonight.pages.size * grid.columns * grid.lines
  for (_, column, line), count in cells {
    expect count == 1 and 0 <= column < grid.columns and 0 <= line < grid.lines
  }
}

type Short = Int where 1 <= it <= 45

// Short stories are promised the first two pages, which longer ones could fill.
data CrowdedNight {
  columns: Few,
  lines: Deep,
  ads: [(Few, Deep, Bool)?; 2],
  news: [(Long, Few); 3],
  promised: [(Short, Few, (Few, Short)?, Bool)?; 4],
}

fn build_crowded(night: CrowdedNight) -> Edition {
  var tonight = Edition {
    grid: Grid { columns: night.columns, lines: night.lines + 5 },
    pages: [Page {}, Page {}],
  }

  for index, maybe in night.ads {
    (columns, lines, is_front) = maybe else continue
    tonight.ads.push(Ad { name: "ad {index}", columns, lines, page: if is_front { 1 } else { 2 } })
  }

  for index, (lines, priority) in night.news {
    tonight.stories.push(Story { slug: "news {index}", lines, priority })
  }

  for index, maybe in night.promised {
    (lines, priority, picture, is_front) = maybe else continue
    tonight.stories.push(Story {
      slug: "promised {index}",
      lines,
      priority,
      picture: picture.map(size => Picture { columns: size.0, lines: size.1 }),
      page: if is_front { 1 } else { 2 },
    })
  }

  tonight
}

test "a promised story isn't held while another has a block that it could use" (
  night: CrowdedNight,
) {
  plan = lay_out(build_crowded(night))
  for run in plan.runs {
    page = run.story.page else continue

    // Any story can start below a headline of 4 lines, in legs of 3 or more that hold 15 lines and
    // a jump. A smaller block will do if it takes the whole text.
    headline = if run.story.lines < 40 { 3 } else { 4 }
    expect not run.is_held() or plan.parts_on(page).all(other => {
      rect = other.part.block.rect
      legs = rect.lines - headline
      other.run.story.page == page or legs < 3 or legs * rect.columns < min(run.story.lines, 16)
    })
  }
}

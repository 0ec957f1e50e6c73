// Small editions with every kind of page, ad and story, for tests to generate.
import ./edition { Ad, Edge, Edition, Grid, Page, Picture, Side, Story }

pub type Few = Int where 1 <= it <= 5
pub type Deep = Int where 1 <= it <= 70
pub type Long = Int where 1 <= it <= 500
pub type Section = news | sport

pub data SomePage { section: Section?, flag: Few?, ad_limit: Deep? }

pub data SomeAd {
  advertiser: Few,
  size: (Few, Deep),
  page: Few?,
  section: Section?,
  side: Side?,
  edge: Edge?,
}

pub data SomeStory {
  lines: Long,
  priority: Few,
  picture: (Few, Deep)?,
  page: Few?,
  section: Section?,
}

pub data SomeEdition {
  columns: Few,
  lines: Deep,
  pages: [SomePage?; 4],
  ads: [SomeAd?; 10],
  stories: [SomeStory?; 7],
}

pub fn build(sample: SomeEdition) -> Edition {
  var tonight = Edition {
    grid: Grid { columns: sample.columns + 1, lines: sample.lines + 20 },
    pages: [Page {}],
    rivals: [["1", "2"], ["2", "3", "4"]],
  }

  for maybe in sample.pages {
    page = maybe else continue
    tonight.pages.push(Page {
      section: page.section.map(section => copy section.name),
      flag: page.flag else 0,
      ad_limit: page.ad_limit else 100,
    })
  }

  for index, maybe in sample.ads {
    ad = maybe else continue
    tonight.ads.push(Ad {
      name: "ad {index}",
      advertiser: "{ad.advertiser}",
      columns: ad.size.0,
      lines: ad.size.1,
      page: ad.page,
      section: ad.section.map(section => copy section.name),
      side: ad.side,
      edge: ad.edge,
    })
  }

  for index, maybe in sample.stories {
    story = maybe else continue
    tonight.stories.push(Story {
      slug: "story {index}",
      lines: story.lines,
      priority: story.priority,
      picture: story.picture.map(((columns, lines)) => Picture { columns, lines }),
      page: story.page,
      section: story.section.map(section => copy section.name),
    })
  }

  tonight
}

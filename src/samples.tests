// Small editions with every kind of page, ad and story, for tests to generate.
import random
import ./edition { Ad, Edge, Edition, Grid, Page, Picture, Side, Story }

pub type Few = Int where 1 <= it <= 5
pub type Deep = Int where 1 <= it <= 70
pub type Long = Int where 1 <= it <= 500
pub type Section = news | sport

pub data SomePage { section: Section?, flag: Few?, ad_limit: Deep? }

pub data SomeAd {
  advertiser: Few,
  size: (Few, Deep),
  page: Few?,
  section: Section?,
  side: Side?,
  edge: Edge?,
}

pub data SomeStory {
  lines: Long,
  priority: Few,
  picture: (Few, Deep)?,
  page: Few?,
  section: Section?,
}

pub data SomeEdition {
  columns: Few,
  lines: Deep,
  pages: [SomePage?; 4],
  ads: [SomeAd?; 10],
  stories: [SomeStory?; 7],
}

pub fn build(sample: SomeEdition) -> Edition {
  var tonight = Edition {
    grid: Grid { columns: sample.columns + 1, lines: sample.lines + 20 },
    pages: [Page {}],
    rivals: [["1", "2"], ["2", "3", "4"]],
  }

  for maybe in sample.pages {
    page = maybe else continue
    tonight.pages.push(Page {
      section: page.section.map(section => copy section.name),
      flag: page.flag else 0,
      ad_limit: page.ad_limit else 100,
    })
  }

  for index, maybe in sample.ads {
    ad = maybe else continue
    tonight.ads.push(Ad {
      name: "ad {index}",
      advertiser: "{ad.advertiser}",
      columns: ad.size.0,
      lines: ad.size.1,
      page: ad.page,
      section: ad.section.map(section => copy section.name),
      side: ad.side,
      edge: ad.edge,
    })
  }

  for index, maybe in sample.stories {
    story = maybe else continue
    tonight.stories.push(Story {
      slug: "story {index}",
      lines: story.lines,
      priority: story.priority,
      picture: story.picture.map(((columns, lines)) => Picture { columns, lines }),
      page: story.page,
      section: story.section.map(section => copy section.name),
    })
  }

  tonight
}

// The program refuses an edition that names a rival with no ad.
pub fn with_booked_rivals(tonight: Edition) -> Edition {
  rivals = tonight.rivals.map(group => {
    group.filter(name => tonight.ads.any(ad => ad.client() == name))
  })

  Edition { ..tonight, rivals }
}

// These have about as much news as room, so the stories compete for it.
pub fn tight_nights() -> List<Edition> { List.filled_by(400, seed => tight_night(u32(seed))) }

fn tight_night(seed: u32) -> Edition {
  var rng = random.new(seed)
  columns = 1 + rng.below(3)
  pages = List.filled_by(1 + rng.below(4), _ => Page { flag: [0, 0, 30, 42][rng.below(4)] })
  var tonight = Edition { grid: Grid { columns, lines: 60 }, pages }
  for index in 0..rng.below(pages.size + 1) {
    var ad = Ad { name: "ad {index}", columns: 1 + rng.below(columns), lines: 10 + rng.below(45) }
    if rng.below(4) == 0 { ad.page = 1 + rng.below(pages.size) }
    tonight.ads.push(ad)
  }

  for index in 0..2 + rng.below(4) {
    lines = 1 + rng.below(columns * [20, 50, 90][rng.below(3)])
    var story = Story { slug: "story {index}", lines, priority: 1 + rng.below(3) }
    if rng.below(3) == 0 { story.page = 1 + rng.below(pages.size) }
    if rng.below(3) == 0 {
      story.picture = Picture { columns: 1, lines: 10 + rng.below(30) }
    }

    tonight.stories.push(story)
  }

  tonight
}

// Promised stories have to start in what the ads leave: a shallow strip, the space between two tall
// ads, or a hollow. Every ad is promised its page.
pub fn cramped_nights() -> List<Edition> { List.filled_by(400, seed => cramped_night(u32(seed))) }

fn cramped_night(seed: u32) -> Edition {
  var rng = random.new(seed)
  columns = 1 + rng.below(6)
  pages = List.filled_by(1 + rng.below(3), _ => Page { flag: [0, 0, 5][rng.below(3)] })
  var tonight = Edition { grid: Grid { columns, lines: 60 }, pages }
  for page in 1..=pages.size {
    ad = Ad { name: "ad {page}", columns, lines: 35 + rng.below(20), page }
    match rng.below(3) {
      0 => tonight.ads.push(ad)
      1 if columns >= 3 => for edge in Edge.all {
        (width, lines) = (1 + rng.below((columns - 1) / 2), 40 + rng.below(16))
        tonight.ads.push(Ad { name: "ad {page} {edge.name}", columns: width, lines, page, edge })
      }
      else => for count in 0..rng.below(4) {
        (width, lines) = (1 + rng.below(columns), 15 + rng.below(20))
        tonight.ads.push(Ad { name: "ad {page} {count}", columns: width, lines, page })
      }
    }
  }

  for index in 0..1 + rng.below(4) {
    lines = 1 + rng.below([40, 60 * columns][rng.below(2)])
    var story = Story { slug: "story {index}", lines, priority: 1 + rng.below(3) }
    if index == 0 or rng.below(3) == 0 { story.page = 1 + rng.below(pages.size) }
    if rng.below(4) == 0 {
      story.picture = Picture { columns: 1, lines: 5 + rng.below(30) }
    }

    tonight.stories.push(story)
  }

  tonight
}

// A few things change, of every kind that can once the dummies are out.
pub fn hours_later(earlier: Edition, seed: u32) -> Edition {
  var rng = random.new(seed), tonight = earlier
  for count in 0..=rng.below(5) {
    match rng.below(4) {
      0 => change_pages(edit tonight, edit rng)
      1 => change_ads(edit tonight, edit rng, "late ad {seed}.{count}")
      else => change_stories(edit tonight, edit rng, "late story {seed}.{count}")
    }
  }

  with_booked_rivals(tonight)
}

fn change_pages(edit tonight: Edition, edit rng: random.Rng) {
  page = rng.below(tonight.pages.size)
  match rng.below(5) {
    0 => tonight.pages[page].flag = rng.below(tonight.grid.lines + 1)
    1 => tonight.pages[page].section = if rng.below(2) == 0 { "news" } else { none }
    2 => tonight.pages[page].ad_limit = rng.below(101)
    3 if page > 0 => _ = tonight.pages.remove(page)
    else => tonight.pages.push(Page {})
  }
}

fn change_ads(edit tonight: Edition, edit rng: random.Rng, name: Text) {
  (columns, lines) = (1 + rng.below(tonight.grid.columns), 1 + rng.below(tonight.grid.lines))
  if tonight.ads.is_empty() or rng.below(3) == 0 {
    return tonight.ads.push(Ad { name, columns, lines })
  }

  at = rng.below(tonight.ads.size)
  other = copy tonight.ads[rng.below(tonight.ads.size)].client()
  match rng.below(6) {
    0 => tonight.ads[at].lines = lines
    1 => tonight.ads[at].page = 1 + rng.below(tonight.pages.size)
    2 => tonight.ads[at].edge = Edge.all[rng.below(2)]
    3 => tonight.rivals.push([copy tonight.ads[at].client(), other])
    4 => tonight.ads.reverse()
    else => _ = tonight.ads.remove(at)
  }
}

fn change_stories(edit tonight: Edition, edit rng: random.Rng, slug: Text) {
  lines = 1 + rng.below(tonight.grid.columns * [20, 60][rng.below(2)])
  page: Int? = if rng.below(2) == 0 { 1 + rng.below(tonight.pages.size) } else { none }
  if tonight.stories.is_empty() or rng.below(3) == 0 {
    return tonight.stories.push(Story { slug, lines, priority: 1 + rng.below(2), page })
  }

  at = rng.below(tonight.stories.size)
  match rng.below(6) {
    0 => tonight.stories[at].priority = 1 + rng.below(3)
    1 => tonight.stories[at].page = page
    2 => tonight.stories[at].picture = Picture { columns: 1, lines: 1 + rng.below(30) }
    3 => _ = tonight.stories.remove(at)
    else => tonight.stories[at].lines = lines
  }
}

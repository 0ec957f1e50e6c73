// Whole editions are generated, and their plans are held against the spec's words, cell by cell.
import random
import ./edition { Edge, Grid, Page, Picture, Side }
import ./house_style { headline_depth }
import ./samples { Deep, Few, Long, Section, SomeEdition, build, tight_nights }

fn paint(edit cells: Map<(Int, Int, Int), Int>, page: Int, rect: Rect) {
  for column in rect.column..rect.column + rect.columns {
    for line in rect.line..rect.line + rect.lines { cells.increment((page, column, line)) }
  }
}

test "every ad runs once or is reported, within its page's limit and away from rivals" (
  sample: SomeEdition,
) {
  tonight = build(sample)
  plan = lay_out(tonight)
  for ad in tonight.ads {
    shown = plan.piles.flat_map(pile => pile.ads.filter(each => each.booking.ad.name == ad.name))
    expect shown.size + plan.unplaced.count(each => each.ad.name == ad.name) == 1
    expect shown.all(each => each.rect.columns == ad.columns and each.rect.lines == ad.lines)
  }

  for index, pile in plan.piles {
    names = pile.ads.map(each => each.booking.ad.advertiser else "")
    expect not (names.has("1") and names.has("2"))
    expect ["2", "3", "4"].count(name => names.has(name)) <= 1

    page = tonight.pages[index]
    expect 100 * pile.ads.sum(each => each.rect.columns * each.rect.lines)
      <= page.ad_limit * tonight.grid.columns * (tonight.grid.lines - page.flag)
  }
}

test "no ad floats" (sample: SomeEdition) {
  tonight = build(sample)
  for pile in lay_out(tonight).piles {
    for each in pile.ads {
      rect = each.rect
      expect rect.bottom() == tonight.grid.lines or pile.ads.any(other => {
        other.rect.line == rect.bottom()
          and other.rect.column < rect.right()
          and rect.column < other.rect.right()
      })
    }
  }
}

test "every cell is used once, and a story edited as told fills its legs" (sample: SomeEdition) {
  tonight = build(sample)
  plan = lay_out(tonight)
  var cells = Map<(Int, Int, Int), Int>()
  for index, page in tonight.pages {
    flag = Rect { column: 0, line: 0, columns: tonight.grid.columns, lines: page.flag }
    for rect in [flag] + plan.open[index] + plan.piles[index].ads.map(each => each.rect) {
      paint(edit cells, index + 1, rect)
    }
  }

  for index, run in plan.runs {
    var text_lines = 0
    for position, part in run.parts {
      paint(edit cells, part.page, part.block.headline_rect())
      if part.block.picture_rect() is some(picture) { paint(edit cells, part.page, picture) }
      for leg in part.block.legs() { paint(edit cells, part.page, leg) }
      text_lines += part.block.legs().sum(leg => leg.lines)

      expect part.continued_on == run.parts.get(position + 1)?.page
      if part.continued_on is some(next) {
        expect next > part.page
        text_lines -= 1
      }
    }

    expect text_lines == tonight.stories[index].lines - run.trimmed + run.added
  }

  grid = tonight.grid
  expect cells.size == tonight.pages.size * grid.columns * grid.lines
  for (_, column, line), count in cells {
    expect count == 1 and 0 <= column < grid.columns and 0 <= line < grid.lines
  }
}

type Short = Int where 1 <= it <= 45

// Short stories are promised the first two pages, which longer ones could fill.
data CrowdedNight {
  columns: Few,
  lines: Deep,
  ads: [(Few, Deep, Bool)?; 2],
  news: [(Long, Few); 3],
  promised: [(Short, Few, (Few, Short)?, Bool)?; 4],
}

fn build_crowded(night: CrowdedNight) -> Edition {
  var tonight = Edition {
    grid: Grid { columns: night.columns, lines: night.lines + 5 },
    pages: [Page {}, Page {}],
  }

  for index, maybe in night.ads {
    (columns, lines, is_front) = maybe else continue
    tonight.ads.push(Ad { name: "ad {index}", columns, lines, page: if is_front { 1 } else { 2 } })
  }

  for index, (lines, priority) in night.news {
    tonight.stories.push(Story { slug: "news {index}", lines, priority })
  }

  for index, maybe in night.promised {
    (lines, priority, picture, is_front) = maybe else continue
    tonight.stories.push(Story {
      slug: "promised {index}",
      lines,
      priority,
      picture: picture.map(size => Picture { columns: size.0, lines: size.1 }),
      page: if is_front { 1 } else { 2 },
    })
  }

  tonight
}

test "a promised story isn't held while another has a block that it could use" (
  night: CrowdedNight,
) {
  plan = lay_out(build_crowded(night))
  for run in plan.runs {
    page = run.story.page else continue

    // Any story can start below a headline of 4 lines, in legs of 3 or more that hold 15 lines and
    // a jump. A smaller block will do if it takes the whole text.
    headline = headline_depth(run.story)
    expect not run.is_held() or plan.parts_on(page).all(other => {
      rect = other.part.block.rect
      legs = rect.lines - headline
      other.run.story.page == page or legs < 3 or legs * rect.columns < min(run.story.lines, 16)
    })
  }
}

type OneToFour = Int where 1 <= it <= 4
type Promise = free | on_page(OneToFour) | on_side(Side) | in_section(Section)

// It's as wide as the page, or has one of its two columns if it was promised an edge. So whether
// some of these fit together is only a matter of their depths.
data Strip { quarters: OneToFour, advertiser: Few, promise: Promise, edge: Edge? }

fn section_of(page: Int) -> Section {
  if page <= 2 { :news } else { :sport }
}

// Returns the depth of the ads in the page's outside column, and in its inside one.
fn depths_on(seated: [(Ad, Int)], page: Int) -> List<Int> {
  [Edge.outside, :inside].map(edge => {
    seated
      .filter(each => each.1 == page and (each.0.edge else edge) == edge)
      .sum(each => Int(each.0.lines))
  })
}

// The story would fill a quarter of its page.
fn build_strips(strips: [Strip], limits: [OneToFour?], story_page: OneToFour) -> Edition {
  Edition {
    grid: Grid { columns: 2, lines: 40 },
    pages: List.filled_by(limits.size, index => Page {
      section: section_of(index + 1).name,
      ad_limit: 25 * (limits[index] else 4),
    }),
    ads: List.filled_by(strips.size, index => {
      strip = strips[index]
      Ad {
        name: "ad {index}",
        advertiser: "{strip.advertiser}",
        columns: if strip.edge is none { 2 } else { 1 },
        lines: 10 * strip.quarters,
        page: if strip.promise is :on_page(page) { page } else { none },
        side: if strip.promise is :on_side(side) { side } else { none },
        section: if strip.promise is :in_section(section) { section.name } else { none },
        edge: strip.edge,
      }
    }),
    rivals: [["1", "2"]],
    stories: [Story { slug: "FLOOD", lines: 14, page: story_page }],
  }
}

// Pairs each ad that runs with the number of its page.
fn seats(piles: [Pile]) -> List<(Ad, Int)> {
  var found = List<(Ad, Int)>()
  for index, pile in piles {
    found.append(pile.ads.map(each => (each.booking.ad, index + 1)))
  }

  found
}

fn is_allowed(tonight: Edition, seated: [(Ad, Int)]) -> Bool {
  seated.all(((ad, page)) => {
    together = seated.filter(other => other.1 == page).map(other => other.0)
    (ad.page else page) == page
      and (ad.side is none or (ad.side == :left) == (page % 2 == 0))
      and not (ad.client() == "1" and together.any(other => other.client() == "2"))
      and (ad.section is none or ad.section == tonight.pages[page - 1].section)
      and depths_on(seated, page).all(depth => depth <= 40)
      and 100 * together.sum(other => other.columns * other.lines)
        <= 80 * tonight.pages[page - 1].ad_limit
  })
}

// Tries every page for each of the `rest`, except that none may move to the front.
fn can_leave_room(tonight: Edition, seated: List<(Ad, Int)>, rest: [(Ad, Int)]) -> Bool {
  if not is_allowed(tonight, seated) { return false }
  (ad, old_page) = rest.first() else {
    depths = depths_on(seated, tonight.stories[0].page else panic("it's promised a page"))
    return depths.all(depth => depth <= 30) or depths.any(depth => depth <= 20)
  }

  [1, 2, 3, 4].any(page => {
    (page > 1 or old_page == 1) and can_leave_room(tonight, seated + [(ad, page)], rest[1..])
  })
}

test "a promised story runs if any arrangement of the ads leaves it room, at no ad's cost" (
  strips: [Strip; 5],
  limits: [OneToFour?; 4],
) {
  page = each(1..5)
  tonight = build_strips(strips[..each(3..6)], limits, page)
  before = seats(advertising.place_ads(tonight).piles)
  plan = lay_out(tonight)

  // Ads don't move for a story that runs anyway, cut to the 7 lines that fit above a narrow ad.
  is_cut = depths_on(before, page).sorted() == [30, 40]
  if is_cut {
    expect plan.runs[0].placed() == 7
  } else {
    expect (plan.runs[0].trimmed == 0) == can_leave_room(tonight, [], before)
  }

  after = seats(plan.piles)
  expect is_allowed(tonight, after)
  expect before.all(each => after.count(other => other.0 == each.0) == 1)
  expect after.all(each => each.1 > 1 or before.has(each))

  // No ad is left out while an inside page has room that the story doesn't need.
  for each in plan.unplaced {
    for other in 2..=4 {
      fuller = after + [(each.ad, other)]
      expect not can_leave_room(tonight, fuller, [])
      expect other == page or not is_allowed(tonight, fuller)
    }
  }

  // No ad moves in vain.
  if is_cut or plan.runs[0].is_held() or can_leave_room(tonight, before, []) {
    expect after == before
  }
}

test "a promised story keeps half its lines if any arrangement of the ads lets it" (
  strips: [Strip; 4],
  limits: [OneToFour?; 4],
) {
  // These two would leave it 7 lines of its 15.
  page = each(2..5)
  fixed = Strip { quarters: 3, advertiser: 5, promise: :on_page(page), edge: :inside }
  loose = Strip { quarters: 4, advertiser: 1, promise: :free, edge: :outside }
  var tonight = build_strips([fixed, loose] + strips[..each(1..5)], limits, page)
  tonight.stories[0].lines = 15

  before = seats(advertising.place_ads(tonight).piles)
  expect (lay_out(tonight).runs[0].placed() >= 8) == can_leave_room(tonight, [], before)
}

// The news needs pages 1, 3 and 5, so the ads crowd onto the others, which were promised stories.
fn build_booked_up(seed: u32) -> Edition {
  var rng = random.new(seed)
  var tonight = Edition {
    grid: Grid { columns: 3, lines: 44 },
    pages: List.filled_by(6, page => Page {
      section: if page % 2 == 0 { "News" } else { "Arts" },
      flag: 4,
      ad_limit: if rng.below(5) == 0 { 50 } else { 100 },
    }),
    rivals: [["0", "1"], ["1", "2"]],
    stories: [Story { slug: "NEWS", lines: 900, section: "News" }],
  }

  for page in [2, 4, 2 + 2 * rng.below(3)] {
    tonight.stories.push(Story { slug: "S{tonight.stories.size}", lines: 5 + rng.below(40), page })
  }

  for index in 0..10 + rng.below(6) {
    var ad = Ad {
      name: "ad {index}",
      advertiser: "{rng.below(8)}",
      columns: 1 + rng.below(3),
      lines: 20 + 20 * rng.below(2),
    }

    match rng.below(8) {
      0 => ad.edge = :outside
      1 => ad.edge = :inside
      2 => ad.section = "Arts"
      3 => ad.side = :right
      else => {}
    }

    tonight.ads.push(ad)
  }

  tonight
}

test "ads of every kind move for several stories, and none loses its place or goes to the front" {
  set_time_limit(120s)
  var rescues = 0
  for seed in 0..40 {
    tonight = build_booked_up(u32(seed))
    first_piles = advertising.place_ads(tonight).piles
    plan = lay_out(tonight)
    (before, after) = (seats(first_piles), seats(plan.piles))
    expect after.map(each => each.0.name).sorted() == before.map(each => each.0.name).sorted()
    expect after.all(each => each.1 > 1 or before.has(each))

    was_held = flow.place_stories(tonight, first_piles).runs[1..].count(run => run.is_held())
    held = plan.runs[1..].count(run => run.is_held())
    expect held <= was_held
    if held < was_held { rescues += 1 }
  }

  // A search that moved nothing would keep the rule too.
  expect rescues >= 8
}

test "saving a cut story gets no promised or priority 1 story newly held, or cut by over half" {
  set_time_limit(120s)

  // With deeper pages, the ads leave the promised stories a stub.
  booked_up = List.filled_by(40, seed => Edition {
    ..build_booked_up(u32(seed)),
    grid: Grid { columns: 3, lines: 50 },
  })

  var by_stories = 0, by_ads = 0
  for tonight in tight_nights() + booked_up {
    (ads, draft) = drafted(tonight, advertising.place_ads(tonight), Round.first(tonight))
    first = Paper.mended(tonight, ads, draft)
    before = first.news.runs

    // Later steps may cut others for a promised story that's held.
    paper = if held_promises(first.news).is_empty() {
      first_paper(tonight)
    } else {
      replanning.tidied(tonight, replanning.with_cut_stories_saved(tonight, first))
    }

    for index, run in paper.news.runs {
      if run.story.priority > 1 and run.story.page is none { continue }
      (had, has, length) = (before[index].placed(), run.placed(), run.story.lines)
      expect has > 0 or had == 0
      expect 2 * has >= length or 2 * had < length
      if 2 * had < length <= 2 * has {
        if paper.ads.piles == ads.piles { by_stories += 1 } else { by_ads += 1 }
      }
    }
  }

  // A search that saved nobody would keep the rule too.
  expect by_stories >= 10 and by_ads >= 3
}

// The ads leave room for a headline and a leg.
fn has_a_start(pile: Pile) -> Bool { pile.floors.any(floor => floor - pile.flag >= 3 + 3) }

test "nothing moves in a first plan with no scrap, no stub and no story held that may take room" {
  var kept = 0
  for tonight in tight_nights() {
    (ads, draft) = drafted(tonight, advertising.place_ads(tonight), Round.first(tonight))
    is_faulty = draft.runs.any(run => {
      run.parts.any(part => part.continued_from is not none and part.lines < 15)
        or (run.story.page is not none and 0 < 2 * run.placed() < run.story.lines)
        or (run.story.priority == 1 and run.is_held())
        or (run.is_held() and run.story.page is some(number) and has_a_start(ads.piles[number - 1]))
    })

    if is_faulty { continue }
    kept += 1
    plan = lay_out(tonight)
    expect plan.piles == ads.piles
    for index, run in plan.runs {
      expect run == draft.runs[index]
        or (draft.runs[index].is_held() and run.trimmed == 0 and run.story.picture is not none)
    }
  }

  expect kept >= 200
}

test "an unplaced ad gets the room that's left when others move for a story" {
  var tonight = Edition {
    grid: Grid { columns: 4, lines: 21 },
    pages: List.filled(4, Page {}) + [Page { ad_limit: 20 }],
    rivals: [["4", "7"]],
    stories: [Story { slug: "S", lines: 32, page: 4 }],
  }

  sizes = [(3, 10), (3, 7), (2, 10), (4, 5), (1, 10), (3, 21), (3, 10), (4, 9), (4, 10)]
  for index, (columns, lines) in sizes { tonight.ads.push(Ad { name: "{index}", columns, lines }) }
  tonight.ads[1].side = :right
  tonight.ads[4].side = :left

  expect advertising.place_ads(tonight).unplaced.size == 1
  plan = lay_out(tonight)
  expect plan.unplaced.is_empty() and not plan.runs[0].is_held()
}

test "a promised story isn't held while the hollow under an ad could take it" {
  // These leave 3 columns by 50 lines at the foot, and 4 lines at the top.
  ads: List<Ad> = [
    Ad { name: "A", columns: 5, lines: 50 },
    Ad { name: "B", columns: 4, lines: 50 },
    Ad { name: "C", columns: 4, lines: 46 },
  ]
  lines = each(39, 150)
  stories = [Story { slug: "FLOOD", lines, page: 1 }]
  tonight = Edition { grid: Grid { columns: 8, lines: 100 }, pages: [Page {}], ads, stories }
  expect lay_out(tonight).runs[0].placed() == min(lines, 3 * 46)
}

test "a promised story isn't cut to a stub while the hollow under an ad could take it" {
  // These leave 3 columns by 50 lines at the foot, and 10 lines at the top.
  ads: List<Ad> = [
    Ad { name: "A", columns: 5, lines: 50 },
    Ad { name: "B", columns: 4, lines: 50 },
    Ad { name: "C", columns: 4, lines: 40 },
  ]
  lines = each(90, 150)
  stories = [Story { slug: "FLOOD", lines, page: 1 }]
  tonight = Edition { grid: Grid { columns: 8, lines: 100 }, pages: [Page {}], ads, stories }
  expect lay_out(tonight).runs[0].placed() == min(lines, 3 * 46)
}

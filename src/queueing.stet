// Lines up the stories that want space on a page, and forecasts what the later pages could do for
// each of them.
import ./block { picture_area }
import ./edition { Edition, Story }
import ./fitting { Candidate }
import ./hole { Hole }
import ./news_plan { may_place }
import ./run { Run }

// Only the order of priorities matters. A story weighs from 1 to 4, by how many it outranks.
pub fn weights_of(stories: [Story]) -> List<Int> {
  stories.map(
    story => 1 + 4 * stories.count(other => other.priority > story.priority) / stories.size
  )
}

// A story that has started, or was promised a page, has first call on the space.
fn is_committed(run: Run) -> Bool { not run.is_held() or run.story.page is not none }

// This is an estimate, since a headline's area depends on the block.
fn space_needed(run: Run) -> Int {
  picture = if run.is_held() { picture_area(run.story.picture) } else { 0 }
  (run.lines_to_place() + picture) * 11 / 10 + 3
}

// Lists the stories that want space on this page, with the most important first.
pub fn queue(
  tonight: Edition,
  holes: [Hole],
  runs: [Run],
  weights: [Int],
  page: Size,
  allows_short_start: Bool = false,
) -> List<Candidate> {
  claim if page < tonight.pages.size {
    every each in result { may_place(tonight, runs, each.story, page, each.picture) }
  }

  claim every story: Int { result.count(each => each.story == story) <= 1 }

  order = List
    .filled_by(runs.size, index => index)
    .filter(index => runs[index].may_take_part(tonight, page))
    .sorted_by(index => (runs[index].story.priority, not is_committed(runs[index])))

  // For each section, this is the space that's needed by the stories that are committed, and by
  // those earlier in the queue.
  var claimed = Map<Text?, Int>()
  for run in runs {
    if is_committed(run)
        and tonight.page_indexes()[page..].any(other => run.may_take_part(tonight, other)) {
      claimed.get_or_insert(run.story.section, 0) += space_needed(run)
    }
  }

  var candidates = List<Candidate>()
  for at, index in order {
    invariant candidates.map(each => each.story) == order[..at]

    run = runs[index]
    edit total = claimed.get_or_insert(run.story.section, 0)
    if not is_committed(run) { total += space_needed(run) }
    outlook = outlook_for(tonight, holes, run, page, total - space_needed(run))
    candidates.push(candidate(index, run, weights[index], outlook, allows_short_start))
  }

  candidates
}

// What a story can expect of this page and the later ones of its section.
type Outlook {
  later_space: Int,  // This is all the space on the later pages.
  share: Int,        // This much of the space, on this page too, isn't claimed by other stories.
  has_later_place_for_picture: Bool,
}

fn outlook_for(tonight: Edition, holes: [Hole], run: Run, page: Size, claimed: Int) -> Outlook {
  later =
    tonight.page_indexes()[page + 1..].filter(other => tonight.is_in_section(run.story, other))
  later_space = later.sum(other => holes[other].area())
  Outlook {
    later_space,
    share: holes[page].area() + later_space - claimed,
    has_later_place_for_picture: later.any(other => holds_picture(holes[other], run.story)),
  }
}

fn candidate(
  index: Int,
  run: Run,
  weight: Int,
  outlook: Outlook,
  allows_short_start: Bool,
) -> Candidate {
  is_promised = run.is_held() and run.story.page is not none
  is_due = is_promised or outlook.later_space < space_needed(run)
  later_room = max(min(outlook.later_space * 3 / 4, outlook.share), 0)
  Candidate {
    story: index,
    priority: run.story.priority,
    weight,
    length: run.story.lines,
    lines: run.lines_to_place(),
    picture: if run.is_held() { run.story.picture } else { none },
    is_continuation: not run.is_held(),
    is_due,
    is_promised,
    is_spare: not is_committed(run) and 2 * outlook.share < space_needed(run),
    must_run: run.must_run(),
    may_drop_picture: is_due or not outlook.has_later_place_for_picture,

    // A story that counts on no later page doesn't need room for 15 lines and a jump.
    later_room: if allows_short_start and is_promised { 0 } else { later_room },
  }
}

// The story may have to lead the page, with some of its text below the picture or beside it.
fn holds_picture(hole: Hole, story: Story) -> Bool {
  size = story.picture else return true
  [Int(size.columns), size.columns + 1].any(columns => {
    lines = fitting.shallowest_lead(story.lines, size, columns) else return false
    hole.can_hold(columns, lines)
  })
}

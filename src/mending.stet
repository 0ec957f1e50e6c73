// Mends the faults that only show once every page is made up. Blocks are given up, and stories are
// put in the open space, but no other block moves.
part promised_stories, top_stories

import ./block { Block }
import ./edition { Edition }
import ./fitting { Candidate, PageShape }
import ./leftovers
import ./news_plan { NewsPlan, has_no_new_scrap, makes_no_scrap, may_place, use_leftovers }
import ./openings { Opening, Yielders, freeing_in_turn, occupants_by_page, spaces_with }
import ./pile { Pile }
import ./queueing { weights_of }
import ./rect { Rect, is_within, overlap, without }
import ./rules { has_no_scrap }
import ./run { Run, jump_lines, shortest_part }

type Mending { tonight: read Edition, piles: [Pile], weights: List<Int> }

fn Mending.of(tonight: Edition, piles: [Pile]) -> Mending {
  from tonight, piles

  Mending { tonight, piles, weights: weights_of(tonight.stories) }
}

// The terms on which a story may take open space, from the best to the worst. If it's cut, it
// first looks for room for 15 lines and a jump, and then for any block to end in.
table Terms | keeps_picture: Bool | may_be_cut: Bool | needs_room_to_jump: Bool {
  whole     | true                | false            | false
  all_text  | false               | false            | false
  jumping   | false               | true             | true
  ending    | false               | true             | false
}

// Returns the draft as it is, unless it has a scrap or a stub, or holds a story needlessly.
pub fn mended(tonight: Edition, piles: [Pile], draft: NewsPlan) -> NewsPlan {
  proved require draft.is_sound(tonight, piles)
  claim result.is_sound(tonight, piles)
  claim every run in result.runs { has_no_scrap(run) }

  mending = Mending.of(tonight, piles)
  var news = draft
  for index in 0..tonight.stories.size {
    // One pass is enough, since mending never makes a new scrap.
    invariant every done in 0..index { has_no_scrap(news.runs[done]) }

    if is_scrappy(news.runs[index]) { mending.drop_scraps(edit news, index) }
    if news.runs[index].is_stub() { mending.try_hollow(edit news, index) }
  }

  // A story that gives way may move to a page where one that was tried already could start.
  loop {
    invariant news.is_sound(tonight, piles) and every run in news.runs { has_no_scrap(run) }

    mending.fill(edit news)
    var has_changed = false
    for index, story in tonight.stories {
      if story.priority > 1 or not news.runs[index].is_held() { continue }
      if mending.oust_for_top_story(edit news, index) { has_changed = true }
    }

    if not has_changed { return news }
  }
}

// The later plan is sound, and has no new scrap.
spec fn Mending.keeps_rules(self, earlier: NewsPlan, later: NewsPlan) -> Bool {
  later.is_sound(@tonight, @piles) and has_no_new_scrap(earlier.runs, later.runs)
}

fn is_scrappy(run: Run) -> Bool {
  claim result == not has_no_scrap(run)

  not run.is_held() and run.parts[1..].any(part => part.lines < shortest_part)
}

// Takes the story back to a part that can carry a jump, and finds it a new way on from there.
fn Mending.drop_scraps(self, edit news: NewsPlan, index: Int) {
  proved require news.is_sound(@tonight, @piles)
  claim @keeps_rules(old news, news) and has_no_scrap(news.runs[index])

  before = copy news.runs
  while is_scrappy(news.runs[index]) or not news.runs[index].can_spare_a_jump() {
    @withdraw(edit news, index)
  }

  @resume_changed(edit news, before)
}

// Pages are made up above their ads, so the story may do better in the hollow under one.
fn Mending.try_hollow(self, edit news: NewsPlan, index: Int) {
  proved require news.is_sound(@tonight, @piles)
  claim @keeps_rules(old news, news)

  start = news.runs[index].parts[0]
  hollows = @piles[start.page - 1].gaps
  if hollows.is_empty() { return }
  var trial = news
  for _ in news.runs[index].parts { @withdraw(edit trial, index) }
  @resume_changed(edit trial, news.runs)

  block = trial.runs[index].parts.first()?.block else return
  if trial.runs[index].trimmed < news.runs[index].trimmed
      and (start.block.picture is none or block.picture is not none)
      and hollows.any(hollow => overlap(hollow, block.rect) is not none) {
    news = trial
  }
}

// Opens up the story's last block. A story that was promised that page has the first call on it.
fn Mending.withdraw(self, edit news: NewsPlan, index: Int) {
  proved require news.is_sound(@tonight, @piles)
  claim @keeps_rules(old news, news)

  page = @free(edit news, index)
  @offer_to_promised(edit news, page)
}

// Opens up the story's last block for no story in particular, and returns its page.
fn Mending.free(self, edit news: NewsPlan, index: Int) -> Size {
  proved require news.is_sound(@tonight, @piles)
  claim @keeps_rules(old news, news) and result < @piles.size

  part = news.runs[index].retract()
  news.open[part.page - 1].push(part.block.rect)
  part.page - 1
}

// A story that's held takes open space on the page that it was promised, on any terms.
fn Mending.offer_to_promised(self, edit news: NewsPlan, page: Size) {
  proved require news.is_sound(@tonight, @piles) and page < @piles.size
  claim @keeps_rules(old news, news)

  for terms in Terms.all {
    @offer(edit news, page, terms, other => @tonight.stories[other].page == page + 1)
  }
}

// Each story that has lost or gained a block gets as much of the open space as it can use.
fn Mending.resume_changed(self, edit news: NewsPlan, before: [Run]) {
  proved require news.is_sound(@tonight, @piles)
  claim @keeps_rules(old news, news)

  for index in by_priority(@tonight, index => news.runs[index].parts != before[index].parts) {
    var trial = news
    for terms in Terms.all {
      for page in 0..@piles.size { @offer(edit trial, page, terms, other => other == index) }
    }

    if news.runs[index].must_run() or not trial.runs[index].loses_over_half() { news = trial }
  }
}

// Gives open space to the stories and ends that fit whole. A picture goes sooner than its story.
fn Mending.fill(self, edit news: NewsPlan) {
  proved require news.is_sound(@tonight, @piles)
  claim @keeps_rules(old news, news)

  for terms in [Terms.whole, :all_text] {
    for page in 0..@piles.size { @offer(edit news, page, terms, _ => true) }
  }
}

// Offers the page's open space to the stories that `is_chosen` picks by their indexes.
fn Mending.offer(self, edit news: NewsPlan, page: Size, terms: Terms, is_chosen: fn(Int) -> Bool) {
  proved require news.is_sound(@tonight, @piles) and page < @piles.size
  claim @keeps_rules(old news, news)

  waiting = @queue(news.runs, page, terms, is_chosen)
  news.open[page] =
    use_leftovers(@tonight, edit news.runs, page, news.open[page], waiting, terms.may_be_cut)
}

fn Mending.queue(
  self,
  runs: [Run],
  page: Size,
  terms: Terms,
  is_chosen: fn(Int) -> Bool,
) -> List<Candidate> {
  claim if page < @tonight.pages.size {
    every each in result { may_place(@tonight, runs, each.story, page, each.picture) }
  }

  claim every each in result { makes_no_scrap(runs, each.story, each.least_room) }
  claim every story: Int { result.count(each => each.story == story) <= 1 }

  order = by_priority(@tonight, index => {
    is_chosen(index)
      and runs[index].may_take_part(@tonight, page)
      and runs[index].can_spare_a_jump()
  })

  var waiting = List<Candidate>()
  for at, index in order {
    invariant every story: Int {
      waiting.count(each => each.story == story) == order[..at].count_of(story)
    }

    waiting.push(@candidate(index, runs[index], terms))
  }

  waiting
}

// By now, no story has a later page to wait for, and the terms alone say what it may lose.
fn Mending.candidate(self, index: Int, run: Run, terms: Terms) -> Candidate {
  Candidate {
    story: index,
    priority: run.story.priority,
    weight: @weights[index],
    length: run.story.lines,
    lines: run.lines_to_place(),
    picture: if run.is_held() and terms.keeps_picture { run.story.picture } else { none },
    is_continuation: not run.is_held(),
    is_due: true,
    must_run: true,
    least_room: least_room(run, terms),
  }
}

fn least_room(run: Run, terms: Terms) -> Int {
  if terms.needs_room_to_jump { return min(run.lines_to_place(), shortest_part + jump_lines) }
  if run.is_held() { 0 } else { shortest_part }
}

// Lists the indexes of the chosen stories, with the most important first.
fn by_priority(tonight: Edition, is_chosen: fn(Int) -> Bool) -> List<Int> {
  claim every index: Int { result.count_of(index) <= 1 }

  List
    .filled_by(tonight.stories.size, index => index)
    .filter(index => is_chosen(index))
    .sorted_by(index => tonight.stories[index].priority)
}

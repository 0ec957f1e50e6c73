// Makes the paper up again, to get more room for the promised stories that lose over half, or
// to tidy it after mending.
import ./advertising { AdPlan }
import ./clearing { Effort }
import ./demand { Cuts, Demand }
import ./edition { Edition }
import ./fitting
import ./flow
import ./mending
import ./news_plan { NewsPlan }
import ./promises { Promises }
import ./rules
import ./run { Run }

// `draft` has the stories as they were before mending.
pub data Paper { ads: AdPlan, news: NewsPlan, draft: List<Run> }

pub spec fn Paper.is_sound(self, tonight: Edition) -> Bool {
  @ads.is_sound(tonight)
    and @news.is_sound(tonight, @ads.piles)
    and every run in @news.runs { rules.has_no_scrap(run) }
}

// It's sound, and no ad has lost its place or gone to the front.
pub spec fn Paper.follows(self, tonight: Edition, earlier: Paper) -> Bool {
  @is_sound(tonight) and rules.keeps_every_ad(tonight, earlier.ads.piles, @ads.piles)
}

pub fn Paper.mended(tonight: Edition, ads: AdPlan, draft: NewsPlan) -> Paper {
  proved require ads.is_sound(tonight) and draft.is_sound(tonight, ads.piles)
  claim result.is_sound(tonight) and result.ads == ads

  Paper { ads, news: mending.mended(tonight, ads.piles, draft), draft: draft.runs }
}

fn replanned(tonight: Edition, ads: AdPlan, demands: [Demand]) -> Paper {
  proved require ads.is_sound(tonight)
  claim result.is_sound(tonight) and result.ads == ads

  Paper.mended(tonight, ads, flow.place_stories(tonight, ads.piles, demands))
}

// Returns `first` itself unless a promised story that it cuts by over half can do better.
pub fn with_cut_stories_saved(tonight: Edition, first: Paper) -> Paper {
  proved require first.is_sound(tonight)
  claim result.follows(tonight, first)

  runs = first.news.runs
  owed = List.filled_by(runs.size, index => index).filter(index => runs[index].is_stub())
  if owed.is_empty() { return first }

  // Other stories give way first. Then ads move, for those that still lose any lines.
  goal = Goal { baseline: first, owed }
  (eased, attempts) = with_others_giving_way(tonight, goal)
  cleared = retried(tonight, eased, goal, attempts, :moving_ads)

  // Room between ads is a last resort, for those that still lose over half.
  last_goal = Goal { baseline: cleared, owed }
  between = retried(tonight, cleared, last_goal, attempts, :between_ads)
  retried(tonight, between, last_goal, attempts, :between_moving_ads)
}

// The `owed` stories are to lose less, and no other may do much worse than in the `baseline`.
type Goal { baseline: read Paper, owed: [Int] }

// Room is made for these.
fn Goal.stubs(self) -> List<Int> { @owed.filter(index => @baseline.news.runs[index].is_stub()) }

fn Goal.prefers(self, trial: Paper, best: Paper) -> Bool {
  for index, run in @baseline.news.runs {
    if trial.news.runs[index].placed() < run.lines_to_keep() { return false }
  }

  cuts(trial, @owed) < cuts(best, @owed)
}

// What the stories asked for when the paper was made up again, in all and page by page.
type Attempt { demands: List<Demand>, promises: Promises }

fn Attempt.between_ads(self, stubs: [Int]) -> Attempt {
  var demands = copy @demands
  for index in stubs { demands[index].may_go_between_ads = true }
  Attempt { promises: @promises.pressing(demands), demands }
}

// Makes the paper up again with the same ads. Returns the best paper, and the attempts at it.
fn with_others_giving_way(tonight: Edition, goal: Goal) -> (Paper, List<Attempt>) {
  proved require goal.baseline.is_sound(tonight)
  claim result.0.follows(tonight, goal.baseline)

  var best = copy goal.baseline, attempts = List<Attempt>()
  for is_cautious in [false, true] {
    if still_cut(best, goal.owed).is_empty() { break }
    demands = demands_for(goal.baseline, goal.owed, is_cautious)
    if attempts.any(attempt => attempt.demands == demands) { break }
    trial = replanned(tonight, goal.baseline.ads, demands)
    attempts.push(Attempt { demands, promises: trial.news.promises })
    if goal.prefers(trial, best) { best = trial }
  }

  (best, attempts)
}

// The ways to make an attempt again. With no effort, the ads stay where they are.
table Retry          | ad_effort: Effort? | goes_between_ads: Bool {
  moving_ads         | :full              | false
  between_ads        | none               | true
  between_moving_ads | :brief             | true
}

// Makes each attempt again, and returns `start` unless one of them does better.
fn retried(tonight: Edition, start: Paper, goal: Goal, attempts: [Attempt], retry: Retry) -> Paper {
  proved require start.is_sound(tonight)
  claim result.follows(tonight, start)

  stubs = goal.stubs()
  var best = start
  for earlier in attempts {
    wanted = still_cut(best, stubs)
    if wanted.is_empty() { break }
    attempt = if retry.goes_between_ads { earlier.between_ads(stubs) } else { copy earlier }
    ads = if retry.ad_effort is some(effort) {
      clearing.moved_for(tonight, best.ads, attempt.promises, wanted, effort) else continue
    } else {
      copy best.ads
    }

    // Making up the paper is slow, so room between ads first has to help a story on its own page.
    is_worth_trying = not retry.goes_between_ads
      or wanted.any(
        index => cuts_on_page(tonight, ads, attempt, index)
          < cuts_on_page(tonight, ads, earlier, index)
      )
    if not is_worth_trying { continue }
    trial = replanned(tonight, ads, attempt.demands)
    if goal.prefers(trial, best) { best = trial }
  }

  best
}

// Makes up only the page that the story was promised, and says what the story loses there.
fn cuts_on_page(tonight: Edition, ads: AdPlan, attempt: Attempt, index: Int) -> Cuts {
  page = (tonight.stories[index].page else panic("only a promised story is owed room")) - 1
  attempt.promises.harm(page, ads.piles[page], story => story == index).cuts
}

// A priority 1 story, or an owed story's continuation, may do as well on another page. So only a
// cautious attempt ties those to the pages that they had.
fn demands_for(first: Paper, owed: [Int], is_cautious: Bool) -> List<Demand> {
  runs = first.news.runs
  List.filled_by(runs.size, index => {
    (earlier, is_owed) = (runs[index], owed.has(index))
    least_lines = if is_cautious and is_owed and earlier.parts.size > 1 {
      Int(earlier.story.lines)
    } else if is_cautious and first.draft[index].is_held() and is_bystander(earlier, runs, owed) {
      earlier.placed()  // Otherwise the stories that gave way to it would take their room back.
    } else if is_cautious or earlier.story.page is not none {
      earlier.lines_to_keep()
    } else {
      0
    }

    Demand { earlier, least_lines, is_owed }
  })
}

// The story is essential, and isn't on any page where room is being made.
fn is_bystander(run: Run, runs: [Run], owed: [Int]) -> Bool {
  run.story.is_essential()
    and not run.parts.any(part => owed.any(index => runs[index].story.page == part.page))
}

fn still_cut(paper: Paper, owed: [Int]) -> List<Int> {
  owed.filter(index => cuts(paper, [index]) != (Cuts {}))
}

fn cuts(paper: Paper, owed: [Int]) -> Cuts {
  var total = Cuts {}
  for index in owed {
    run = paper.news.runs[index]
    total.add(run.story.lines, run.placed(), run.has_dropped_picture())
  }

  total
}

// Mending moves no block, so it can leave the room that it frees in pieces, or a page with no lead.
// If it took a block away, the paper is made up again around what it gave the essential stories.
pub fn tidied(tonight: Edition, paper: Paper) -> Paper {
  proved require paper.is_sound(tonight)
  claim result.is_sound(tonight) and result.ads == paper.ads

  runs = paper.news.runs
  indexes = List.filled_by(runs.size, index => index)
  if indexes.all(index => paper.draft[index].is_held() or paper.draft[index] == runs[index]) {
    return paper
  }

  demands = indexes.map(index => demand_after_mending(paper.draft[index], runs[index]))
  owed = indexes.filter(index => demands[index].is_owed)
  tidy = replanned(tonight, paper.ads, demands)
  is_as_good = indexes.all(index => tidy.news.runs[index].placed() >= demands[index].least_lines)
    and (held(tidy) <= held(paper) or cuts(tidy, owed) < cuts(paper, owed))
  if is_as_good { tidy } else { paper }
}

fn demand_after_mending(drafted: Run, mended: Run) -> Demand {
  story = mended.story
  var least_lines = if story.is_essential() { mended.placed() } else { 0 }
  is_owed = drafted.is_held() and least_lines > 0 and story.page is none

  // If it has to be trimmed anyway, it can spare the lines for a lead's headline.
  if is_owed and mended.trimmed > 0 {
    block = mended.parts[0].block
    deeper = fitting.first_headline_depth(story.lines, true) - block.headline_lines
    least_lines = max(least_lines - deeper * block.rect.columns, 1)
  }

  Demand { earlier: mended, least_lines, is_owed }
}

fn held(paper: Paper) -> Int { paper.news.runs.count(run => run.is_held()) }

// Mends the faults that only show once every page is made up. No other block moves for that.
part of flow

type Mending { tonight: read Edition, piles: [Pile], weights: List<Int> }

pub fn mended(tonight: Edition, piles: [Pile], draft: NewsPlan) -> NewsPlan {
  proved require draft.is_sound(tonight, piles)
  claim result.is_sound(tonight, piles)

  weights = tonight.stories.map(story => weight(tonight, story))
  mending = Mending { tonight, piles, weights }
  var news = draft
  for page in 0..piles.size { mending.offer(edit news, page) }
  news
}

// A story runs without its picture sooner than be held.
fn Mending.offer(self, edit news: NewsPlan, page: Size) {
  proved require news.is_sound(@tonight, @piles) and page < @piles.size
  claim news.is_sound(@tonight, @piles)

  waiting = @left_out(news.runs, page).filter(story => not story.is_promised)
  news.open[page] = use_leftovers(@tonight, edit news.runs, page, news.open[page], waiting)
}

// Lists the stories that want space on this page. By now, none has a later page to wait for.
fn Mending.left_out(self, runs: [Run], page: Size) -> List<Candidate> {
  claim if page < @tonight.pages.size {
    every each in result { may_place(@tonight, runs, each.story, page, each.picture) }
  }

  claim every story: Int { result.count(each => each.story == story) <= 1 }

  order = List
    .filled_by(runs.size, index => index)
    .filter(index => may_take_part(@tonight, runs[index], page))
    .sorted_by(index => runs[index].story.priority)
  waiting = order.map(index => candidate(index, runs[index], @weights[index], no_later_page))
  prove waiting.map(each => each.story) == order
  waiting
}

const no_later_page = Outlook { later_space: 0, share: 0, has_later_place_for_picture: false }

// The last step of a first plan gives promised stories any room that the searches have missed.
part of flow

// Returns the plan as it is, unless a promised story gains by it.
pub fn with_missed_room_used(tonight: Edition, piles: [Pile], plan: NewsPlan) -> NewsPlan {
  proved require plan.is_sound(tonight, piles) and every run in plan.runs { has_no_scrap(run) }
  claim result.is_sound(tonight, piles)
  claim every run in result.runs { has_no_scrap(run) }

  mending = Mending.of(tonight, piles)
  var news = plan
  for page in 0..piles.size { mending.offer_to_promised(edit news, page) }
  if news.runs == plan.runs { return plan }
  mending.resume_changed(edit news, plan.runs)
  mended(tonight, piles, news)
}

# Notes

## Rules that must always hold
1. Every ad appears once, at its booked size, or is reported as unplaced.
2. Declared rivals never share a page.
3. An ad that runs is where it was promised.
4. A story's placed and trimmed lines add up exactly to its length, and a writer who trims or adds
   as told fills the space exactly.
5. A continuation always points forward, to the page where the story really goes on.
6. Nothing overlaps or runs off the page, and all the space that's left is marked as open.
7. A promised story is never held while a story that wasn't promised its page has a block there that
   could take it whole, with its headline and picture.
8. Making room for a story never costs an ad its place in the paper, or moves it to the front page.
9. No continuation carries fewer than 15 written lines. Its headline, its jump line and any lines to
   add don't count.
10. A priority 1 story is never held while a less important story with no promised page has a block
    that could take all its text and its headline, on a page where it may start.
11. If the edition is unchanged, or writers have only done as told, a revision moves nothing, brings
    nothing in and takes nothing out, and stories that were trimmed or added to as told fit. Taking
    out a picture that the kept plan had dropped is doing as told.
12. A page that's closed, or that a revision doesn't list to make up again, has everything where the
    kept plan had it.
13. A run that's refused leaves the output folder as it was.
14. No edition is accepted with two advertisers whose names differ only in spaces.
15. In a first plan, a promised story is never held while an open space on its page could take a
    block with its headline and 15 of its lines.

All but the last hold in a revision too, whatever the folder contains.

## Other rules
A story is *essential* if it was promised a page or has priority 1, and any other is a *lesser* one.
A story is *badly cut* if it runs but loses over half its lines, counting its continuations.

**The edition**
- An unknown field, a repeated ad name or slug, or a rival that's no ad's advertiser is refused.
- Two names are one, spelled in two ways, if they differ only in case, in spaces wherever they fall,
  in invisible characters, or in the form of a quote, a dash or a letter. A minus sign (−) is a
  dash, and an acute or grave accent that stands alone (´ or \`) is an apostrophe. A plan that was
  saved with both spellings can still be revised, for a corrected edition.
- A grid has at most 100 columns, and any other measure is at most 1,000,000, so that areas can't
  overflow. Lists have no limit.
- Page 1 is a right-hand page.

**Ads**
- Ads are placed before stories. Those with the fewest pages to choose from go first, and then the
  largest. A placed ad may be moved to let another in, but is never dropped for it.
- An ad goes on the page that the news needs least.
- An ad rests on the foot of the page or on another ad. It overhangs only if no solid pile is found,
  and the hollow is then open space, unless a story that's left out can use it.
- One advertiser's ads may share a page, and rivals may face each other across a spread.

**Stories**
- A page is led by the most important waiting story that fits. Lower down, a less important one may
  go ahead of its turn if it suits the space. A continuation that can wait has no claim to the lead.
- A story with no section can go on any page. One that's promised a page starts there or is held,
  and continues in its own section. If no page has that section and the story is trimmed, its row in
  the report ends with "(no page has its section)".
- A headline is 7 lines deep for a lead, 3 for a continuation or a story of under 40 lines, and
  otherwise 4. "Continued on" takes one line. None of these count in a story's length.
- An end of fewer than 15 lines is trimmed, and not continued. With no room for 15, a story ends in
  the part before, with text in place of the jump line. A continuation with room for just 15 can't
  spare a jump line, so it's the last.
- A page isn't left without stories if it has room for 15 lines of a continuation that the later
  pages aren't expected to hold.
- A lesser story that's expected to be badly cut is held. One that loses a continuation keeps its
  earlier parts, however short. All of a held story's lines count as trimmed.
- A story, or an end of 15 lines or more, isn't left out while open space on a page that it may run
  on would take all its text. A promised story takes such space even if it's cut. Neither gets a
  lead's headline there, and nor does a priority 1 story that only fits whole without one.
- A writer is asked to add at most a fifth, and some lines to square off the block: one for each of
  its columns, and 3 more, or 3 for each column of its picture. Other space is left open.
- A picture is never resized. It's dropped, and the report says so, only if its story can't wait, no
  later page could hold it, or the story would otherwise be held.
- A story can wait unless it was promised its page, or its section's later pages have less space
  than its text and picture, with a tenth and 3 lines more. A page could hold a picture if the story
  could lead that page with it.

**Making room in a first plan**
- If a promised story would be held or badly cut, those that weren't promised its page give way,
  whatever their priorities, and so do continuations. They make room for all of it if they can, and
  the lead stays the lead unless that would cost a promised story more.
- If that isn't enough, ads move off its page until it fits whole or no more can, within their
  promises, rivals and ad limits. If no move would help, none is made. An ad cuts into a story that
  was promised another page only if no other way is found.
- Room that those ads leave goes to unplaced ads, unless it's on the front or a promised story would
  lose by it.
- Stories that were promised one page are cut to share it, if one would otherwise be held.
- A story that expects to jump starts with 15 lines or more. But sooner than be held, a promised one
  starts in a block of any size, once ads have moved as far as they can. So room on a later page
  doesn't get it held, unless it could only run in the place of an equally or more important
  promised story. That room may then decide which of two of equal priority is held.
- A badly cut story gets its room even if it will still be badly cut. The room goes to it first, and
  it keeps a picture that it had, however little text that leaves. Room is only made on its promised
  page, and not where it continues. Losing exactly half moves nothing.
- That room may be any rectangle on its page that's clear of the flag, the ads and the stories that
  don't give way. But a story only goes looking between ads if it would still be held or badly cut
  once others have given way, and ads have moved, for a place at the edge of the space.
- To save a cut story, no other essential story is newly held or newly badly cut. If several are
  cut, as many as can keep half, and then as many as can run whole. A priority 1 story that's
  already badly cut has no least length.
- Sooner than hold a priority 1 story, lesser stories give way on a page where it may start, and so
  do their continuations. They make room for all its text if they can, and the least important go
  first. It keeps its picture if that room takes both. Unless it was promised a page, no ad moves
  for it. If the pages are made up without it, and no lesser story is on its pages, it stays held
  unless open space takes all its text.
- Stories that give way get what open space is left.

**What a revision keeps**
- Ads are matched by name, stories by slug and pages by number. Freed space is open.
- An ad keeps its rectangle if its size is unchanged, and that place clears the flag and meets its
  promises, even if the ad under it goes. Where such ads would now be rivals or pass a limit, those
  promised that page come first, then the edition's order. No kept ad moves.
- A story keeps its blocks and headline depths if its picture's size is unchanged and it may still
  start there, below the flag. It loses any continuation that may no longer be where it is, and
  those after. A picture that was dropped stays dropped. Putting it back once it has been taken out
  of the edition, or resizing it, is a change of size.
- Its new length is poured through its blocks in order, and the writer is told the difference,
  however large a trim. A continuation left with under 15 written lines is freed.
- If a story has shrunk, and its writer would add more than the limit above, its last block is
  shortened from the foot to the least depth that holds its text and picture. As in any block, no
  leg is under 3 lines.

**What a revision places around that**
- Whatever is new, ousted, not kept or still left out, including ends of 15 lines or more, takes
  open space by the rules for ads and stories above. Ads go first, then promised stories, and then
  the rest by priority.
- An ad may rest in a hollow, and other new ads may move for it. If it finds no open space, it ousts
  stories, sparing essential ones if it can, and then the more important. The front comes after all
  that. Of places that oust the same, it prefers one that leaves room for a promised story.
- A story takes the first space that holds all of it, or else as few blocks as it can. It may be cut
  or continued, even at priority 1, and gets no lead's headline. It weighs its picture against the
  lines that it costs.
- An essential story with no kept block, that would be held or badly cut, ousts the stories that
  give way to it above. It does so on one page, least important first, and no more than it needs to
  run whole there, or as nearly whole as it can. If it's only cut, an essential story that would be
  held or newly badly cut by that keeps its whole block.
- A promised story that's still held shares a space with one other new story that was promised the
  page. A kept story isn't cut to share.
- An essential story that's placed anew, and whose picture is dropped anyway, gets the room that it
  would if sent with none. If several lose theirs, it's as if they'd all had none.
- What was left out before, and is unchanged, ousts nothing unless rule 7 or 10 requires it. Nor is
  it offered a page again that's just as it was. A change to any of its fields counts, except
  taking out a dropped picture.

**Closed pages**
- A block on a closed page isn't shortened, so its writer may be told to add any number of lines.
- Its "Continued on" and "from page" stay too. So a story that ends there isn't continued, and one
  that's there isn't ousted from an earlier page, or from the page that it jumps to. Nor is it cut
  there to let in a late ad or story, even on the front, unless the run would otherwise be refused.
- If such a block on another page can't be kept, because of a deeper flag or a new picture, the
  story gets another in that page's open space, ahead of any new ad. Only the block that suits it
  best is tried.
- A story that starts on a closed page can't gain, lose or resize a picture, but one that was
  dropped there may change or go.
- A refusal names the lowest closed page that's in the way, and no ad is left out to avoid one. But
  if the revision without `--closed` leaves those pages as they are, that one is used instead.
- If `--closed` is given more than once, all its pages are closed.

**A revision's report**
- Its last table, CHANGES, is left out if it's empty. It lists each ad, then each story, whose
  rectangles differ from the kept plan's, with its pages before and now, or `-`. They come in the
  edition's order, then those that have left it, in their old order. A story's rectangles are its
  blocks.
- The pages to make up again are exactly tonight's pages that are new, or whose flag, ads, blocks,
  pictures, "Continued on" or "from page" differ. A headline's depth is part of its block. The words
  of a flag or a headline don't count.

**Files**
- If the dummies can't all be saved, the old plan stays. If only the report is lost, the plan has
  been replaced already.
- A plan that was edited by hand counts as damaged.
- A run replaces the files of the same names, and removes the page files that it made for a longer
  edition.
- Each file is saved whole, but a run that fails or is killed may leave pages of two editions.
- The overview is drawn at a quarter of the pages' scale.

# Newspaper page dummies

`dummy` plans a night's newspaper. It piles the booked ads up from the bottom corners of the pages,
cuts the rest into rectangles for the stories, and continues long stories on later pages. It saves a
measured SVG dummy of each page, which tells each writer how many lines to trim or add.

    stet build
    tmp/main examples/gazette.json --out dummies

That saves `page-01.svg` and so on, `overview.svg` with every spread, and `saved-plan.json` for a
later revision. It prints a report of the ads, the unplaced ads, the stories and the open space.
`--scale 100` draws the pages at their printed size, in place of 40%. With no file, the edition
comes from standard input:

    echo '{"grid": {"columns": 4, "lines": 60}, "pages": [{}, {}],
           "ads": [{"name": "Acme", "columns": 2, "lines": 30}],
           "stories": [{"slug": "FLOOD", "lines": 300}]}' | tmp/main

On a dummy, ads are yellow and open space is violet. A gray bar is a line of text, a green bar is a
line to add, a red rule ends a story that has to be trimmed, and jumps are blue.

The exit code is 0 once the dummies are saved, even if an ad is unplaced or a story is held. It's 1
for a mistake in the edition, a kept plan that's damaged or has another grid, or a revision that
can't leave a closed page as it is. It's 2 for a wrong option, or an unreadable file or plan, and 3
if output was lost.

## The edition
Widths are in columns, and depths are in lines of body type. Fields in bold are required.

| Field | Holds |
|-|-|
| `title` | The paper's name. |
| **`grid`** | **`columns`** and **`lines`**, and in points `column_width` (132), `gutter` (12) and `leading` (10). |
| **`pages`** | For each page: its `section`, the lines that its `flag` takes at the top (0), and its `ad_limit`, a percentage of the rest (100). |
| `ads` | For each ad: **`name`**, **`columns`**, **`lines`** and `advertiser` (its name). It may be promised a `page`, a `section`, a `side` (a `left` or `right` page) and an `edge` (`outside` or `inside`). |
| `rivals` | Groups of advertisers. No two of one group share a page. |
| `stories` | For each story: **`slug`**, **`lines`** when set one column wide, `headline`, `priority` (3, where 1 is the highest), a `picture` with **`columns`** and **`lines`**, its `section`, and the `page` that it has to start on. |

An edition is refused if it spells one advertiser, or one page's section, in two ways. Two names are
one if they differ only in case, in spaces wherever they fall, in invisible characters, or in the
form of a quote, a dash or a letter. A minus sign (−) is a dash, and an acute or grave accent that
stands alone (´ or \`) is an apostrophe. Any other difference makes two names, such as a full stop
or a look-alike letter of another alphabet. So an ad for "B&Q." may run beside a rival of "B&Q".

An ad goes on the front if no inside page takes it as things stand. Inside ads aren't moved to keep
it off, but an `ad_limit` of 0 on the first page keeps the front clear.

If a promised story runs trimmed and no page has its `section`, its row in the report ends with
"(no page has its section)", since it had nowhere to continue.

## Making room
The pages are first made up from front to back. The searches below only change that plan if a
story is held, badly cut or jumped for a scrap. They don't try every arrangement, and if one finds
no way, the dummies are still saved.

### For a promised story that would be held
The stories that weren't promised its page give way. If it still doesn't fit whole, ads move to
other pages, but never to the front.

The search takes one ad off the page at a time, until the story fits or no more can move. That ad
may push others off its new page, and those may push in turn, for up to eight pushes. Ads that are
pushed out may come to the story's page, so long as it ends up with less advertising. A move only
counts if every ad has a page again, with its promises kept, no rival beside it and no ad limit
passed.

It first tries to cost other promised stories nothing, and cuts them only to get this one into the
paper. Pages are cleared in the order of their stories' priorities. Each gets a fixed effort, of up
to about a second, so on a very full night it can miss a way. It doesn't plan all the ads afresh, or
pile a page again unless an ad comes or goes. If it finds no way, no ad moves, and the story is
held, unless it can use some open space, such as the hollow under an ad.

So far, a story that expects to jump has only been offered blocks with 15 lines before the jump. If
one is still held after all the searches here, they're run again, and those that were promised its
page take blocks of any size. Ads get a fiftieth of the effort for that. The new plan is used if it
holds fewer promised stories, or less important ones.

### For a promised story that would lose over half
Its continuations count towards its half. It's offered any hollow under an ad. Then the whole paper
is made up again, for all such stories at once, up to four times:
1. Other stories give way on its page.
2. The same, but priority 1 stories, and its own continuations, stay on the pages that they had.
3. If it still isn't whole, ads move off its page by the search above, on the terms of the first try.
4. Ads move again, on the terms of the second.

So far, each block stands at one end of the space that's left. If a story still loses over half, the
tries are made again, and it may stand between two ads as well. Ads get a fiftieth of the effort for
that, and the paper is only made up if the story gains on its page.

A try is used if those stories lose less, and no promised or priority 1 story is newly held or newly
cut by over half. It's taken or refused as a whole. Room is only made on the promised page, and a
story that jumps onto that page isn't given more of an earlier one instead. With many such stories
on a very full night, this can take some seconds for each of their pages.

### For a story that's held
At any priority, it drops its picture if open space then takes all its text.

For a priority 1 story, every page where it may start is tried. The open space there is joined to
the blocks of less important stories with no promised page, the least important first. It takes the
rectangle that holds most of its text, and then its picture. Those that give way get what open space
is left, and no ad moves.

### In place of a scrap
A continuation of under 15 written lines is taken back. Its story gets open space on a later page
that takes 15 or more, or else ends in the part before.

If a block was taken away for either of these last two, the paper is made up once more, so that the
other blocks can move and use the room. That plan is refused if it costs a promised or priority 1
story lines, other than for a lead's deeper headline on a trimmed story that had been held. It's also
refused if it holds more stories, with no gain to such a one.

### For a promised story that's still held, or still loses over half
This comes last of all, and takes one story at a time, so it doesn't depend on any other page. Every
rectangle on its page is tried, wherever it lies, if it's clear of the flag, the ads and the stories
that stay. For a held story, those are the ones that were promised the page. For a cut one, they're
all promised and priority 1 stories. It moves if it places more lines there. Those in its way get
what open space is left, and no ad moves.

## Revising a plan
Once the dummies are out, change the edition and name their folder:

    tmp/main examples/gazette.json --keep dummies

Ads and stories stay where they were, if they still may, and the rest is placed around them.
Nothing moves for doing as the dummies say: trimming, adding lines or taking out a dropped picture.
NOTES.md has the rules. The dummies go to `--out` as usual, which may be the same folder. The report
ends with what has moved, and the pages whose dummies have to be handed out again:

    CHANGES
    kind   name  was  now
    ad     Bank  2    -
    story  FIRE  -    3

    Pages to make up again: 2, 3

A page isn't listed if only its writers' instructions have changed, so see the STORIES table for
those.

None of the searches under "Making room" is run. A revision places one thing at a time:
- An ad tries every place where it would rest on the foot of a page or on another ad, including
  hollows. If it finds none, the other new ads on one page are moved for it. Of places that oust
  the same, it prefers one that leaves room for a story that was promised the page, but it doesn't
  move again for that story.
- Promised stories start first, and the rest go by priority. Each takes the first space that holds
  all of it, or else as few blocks as it can. It weighs its picture against the lines that it costs.
- If a promised story is only cut, and ousting a promised or priority 1 story would get that one
  held or newly cut by over half, that one keeps its whole block.
- If a promised story is still held, it shares a space with one other new story that was promised
  the page.
- If a promised or priority 1 story has lost its picture by then, all that's new is placed again, as
  if it had been sent with none.

So after many changes, a run without `--keep` may use the space better.

### Pages that have gone to press
    tmp/main examples/gazette.json --keep dummies --closed 3,4

Those pages stay as the kept plan has them, for this run only. Late ads and stories go to the other
pages, or are left out. A story on a closed page may still change length, and its writer is told the
difference. Its jump lines have to stay true, so it isn't ousted from an earlier page either, or
from the page that it jumps to.

The run exits 1 with "page 3 is closed", and saves nothing, if:
- The page has left the edition, its flag has changed, or an ad or a story on it has gone or may no
  longer be where it is.
- A continuation on it, or one that it points to, would have under 15 written lines.
- A story that jumps to or from it has lost its block on the other page, and finds no new one there.
  Only the block that suits it best is tried.
- A promised or priority 1 story would be held, while a story that gives way to it has a block that
  could take it, and that the closed page needs. These are rules 7 and 10 in NOTES.md.

Before it refuses, it tries the revision with every page open, and uses that if the closed pages
come out the same.

## How sure it is
**Proved,** for any edition and any revision, without relying on the audit below:
- Every ad appears once, at its booked size, or is listed as unplaced.
- An ad that runs has the page, section, side and edge that it was promised. No page has declared
  rivals, or is over its ad limit.
- Moving ads to make room for a story drops none from the paper, and sends none to the front.
- Once a revision has chosen the ads to keep, none of them moves. That choice is only tested.
- Ads, stories and open space cover each page exactly once below its flag, and nothing runs off it.
  A story's headline, picture and legs cover its block exactly once.
- Every story is accounted for once, and only runs on pages that it may. A picture that runs has its
  own size, and is with its story's first part.
- A story's placed and trimmed lines add up to its length, and nobody is told both to trim and to
  add. Each block's legs hold exactly its text, and its jump line or the lines to add.
- A continuation points to a later page, which has the story's next part, and that points back.
- No continuation carries fewer than 15 written lines.
- A closed page has just the ads, blocks, pictures and jump lines that the kept plan gave it, on the
  same columns and lines, below a flag of the same depth. This is checked on every run, which is
  refused if they differ. The words of its flag and headlines aren't compared, and nor are the
  grid's measures in points, so a closed page can still be drawn in other words or at another size.
- No revision is refused for a closed page's sake unless some page is closed.
- A run that's refused, with exit code 1 or 2, never gets as far as saving or removing a dummy or a
  plan. It isn't proved that reading the kept plan changes no file.

Reading the edition, the options and the kept plan is only tested, and so are the drawings and the
report. The proofs don't say that planning always finishes without a panic. Nor do they say that a
plan is a good one: leaving out every ad and story would meet them, and so would refusing every
revision that has a closed page.

Most of the claims are on `proposed` in src/plan.stet and src/revision.stet, in the terms of
src/rules.stet. In a revision they hold because src/board.stet checks each ad and block as it's put
on its page. Those on closed pages are on `revise` in src/revision.stet, and the one on refused runs
is on `run` in src/main.stet.

**Checked on every run,** including a revision, by an audit before anything is saved. If that fails,
the program stops with exit code 101, and saves no dummies.
- No promised story is held while one that wasn't promised its page has a block there that could
  take it whole. This isn't proved.
- No priority 1 story is held while a less important one with no promised page has a block that
  could take its text and headline, on a page where it may start. This isn't proved either.
- The audit also takes a second look at the proved rules on lost ads and stories, promises, rivals
  and the cover of each page.

**Only tested:**
- Reading the edition, and the reasons given for what's left out. That includes refusing two
  spellings of a name, on generated names. Rivals are only proved apart by their exact names.
- The report and the drawings. On large editions, the SVG files are measured: every ad, the cover of
  each page, and each story's gray and green bars against its tag, its margin note and the report.
- Saving a plan and reading it back, and refusing a damaged one.
- That a revision moves nothing if the edition is unchanged or writers have done as told, and lists
  exactly the pages that differ. Doing as told includes taking out dropped pictures. Generated
  editions are revised three times over, and their pages compared cell by cell. On a large one, the
  SVG files are compared. Generated editions also test which ads and stories' starts are kept, and
  that a late story whose picture is dropped gets the room that it would with none. The rest of a
  revision's rules are tested on cases made by hand.
- Reading `--closed`, that a revision finds its way around closed pages, that their open space is
  marked as it was, and which page a refusal names.
- The rules in NOTES.md on leads, headlines, short ends, heavy cuts, lines to add and dropped
  pictures, on generated editions. The lead is only tested against stories that would fit whole in a
  top corner, on pages that no other story was promised. The loss of over half is a forecast, so the
  test is only that no story starts that's bound to lose that much.
- That no story is held, and no end of 15 lines is trimmed, while open space would take all its text.
  Likewise that no ad is left out, or put on the front, while a page has room above its other ads.
  An ad isn't tried in the hollow under another, or moved off the front into room that was left when
  others moved for a story.
- On generated first plans, that no promised story is held while it could start in open space on its
  page, and that a page holds no more of them for having pages after it. Likewise that one that's
  held or loses over half has no better rectangle there, among those that the last search may use.
- That saving a cut story gets no promised or priority 1 story newly held or newly cut by over half,
  and that nothing moves in a first plan that needs no room made.
- That the searches find room. For moving ads, small editions with one promised story are compared
  with every arrangement of their ads. The searches find a good plan, and not always the best, so a
  cleverer desk may fit in an ad or a story that they left out.

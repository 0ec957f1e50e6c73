# Newspaper page dummies

`dummy` plans a night's newspaper for the overnight desk. You give it the pages, the booked ads and
the stories. It piles the ads up from the bottom corners, cuts the rest into rectangles for the
stories, and continues long stories on later pages. It saves a measured SVG drawing of each page,
called a dummy, which tells each writer how many lines to trim or add. When the news changes, it
revises the plan and leaves what it can in place.

## Making a night's dummies
Build the program, and give it the night's edition as JSON:

```sh
stet build
cat > tmp/night.json <<'END'
{"title": "Echo", "grid": {"columns": 4, "lines": 60}, "pages": [{}, {}, {}],
 "ads": [{"name": "Bank", "columns": 2, "lines": 30, "page": 2}],
 "stories": [{"slug": "FLOOD", "lines": 300, "priority": 1},
             {"slug": "FETE", "lines": 60}]}
END
tmp/main tmp/night.json
```

It prints this report:

```text
Echo: 3 pages of 4 columns by 60 lines

ADVERTISEMENTS
ad    size    page  columns  lines
Bank  2 x 30  2     1-2      31-60

STORIES
story  length  placed  trimmed  pages      to the writer
FLOOD  300     300     0        1 > 2 > 3  add 1 line
FETE   60      56      4        1          trim 4 lines

OPEN SPACE
page  size    columns  lines
2     2 x 30  1-2      1-30
3     1 x 13  4        1-13
3     4 x 47  1-4      14-60
```

An ad that finds no place within its promises is listed as *unplaced*, and a story that's left out
is listed as *held*. The report says why, and the desk decides what to do about them.

The folder `dummies` now has `page-01.svg` and so on, `overview.svg` with every spread, and
`saved-plan.json` for a later revision. On a dummy, ads are yellow and open space is violet. A gray
bar is a line of text, a green bar is a line to add, a red rule ends a story that has to be trimmed,
and the lines that point to or from a continuation, called jumps, are blue.

`--out FOLDER` saves the files somewhere else, and `--scale 100` draws the pages at their printed
size, in place of 40%. If you name no file, the edition comes from standard input. There's a fuller
edition to try in examples/gazette.json.

### The edition
Widths are in columns, and depths are in lines of body type. Fields in bold are required, and
defaults are in parentheses.

| Field | Holds |
|-|-|
| `title` | The paper's name. |
| **`grid`** | **`columns`** and **`lines`**, and in points `column_width` (132), `gutter` (12) and `leading` (10). |
| **`pages`** | For each page: its `section`, the lines that its nameplate or `flag` takes at the top (0), and its `ad_limit`, a percentage of the rest (100). |
| `ads` | For each ad: **`name`**, **`columns`**, **`lines`** and `advertiser` (its name). It may be promised a `page`, a `section`, a `side` (a `left` or `right` page) and an `edge` (`outside` or `inside`). |
| `rivals` | Groups of advertisers. No two of one group share a page. |
| `stories` | For each story: its short name or **`slug`**, **`lines`** when set one column wide, `headline`, `priority` (3, where 1 is the highest), a `picture` with **`columns`** and **`lines`**, its `section`, and the `page` that it's promised to start on. |

An edition is refused if it spells one advertiser, or one page's section, in two ways that a reader
would overlook, such as "B&Q" and "b & q". A full stop, or a look-alike letter of another alphabet,
makes another name, so an ad for "B&Q." may run beside a rival of "B&Q".

### Who gets the room
Ads are placed first. One goes on the front only if no inside page takes it as things stand, and an
`ad_limit` of 0 on the first page keeps the front clear. The stories follow from front to back, with
the more important first. You have two ways to protect a story:
- Promise it a `page`. If it would be held or lose over half its lines, the stories that weren't
  promised that page give way, and then ads move to other pages.
- Give it priority 1. Sooner than have it held, less important stories with no promised page give
  way.

A story runs without its picture sooner than be held, if open space then takes all its text.
NOTES.md has these rules in full.

## Revising a plan
Once the dummies are out, change the edition and name their folder with `--keep`. This adds a story:

```sh
sed 's/"stories": \[/&{"slug": "FIRE", "lines": 80}, /' tmp/night.json > tmp/late.json
tmp/main tmp/late.json --keep dummies
```

Ads and stories stay where they were, if they still may, and the rest is placed around them. Nothing
moves because a writer has trimmed, added lines or taken out a dropped picture as told. The new
dummies are saved as usual, so here they replace the old ones. The report ends with what has moved,
and the pages whose dummies have to be handed out again:

```text
CHANGES
kind   name  was  now
story  FIRE  -    3

Pages to make up again: 3
```

A page isn't listed if only its writers' instructions have changed, so see the STORIES table for
those. A revision never plans the whole paper afresh, so after many changes a run without `--keep`
may use the space better.

### Pages that have gone to press
List those pages with `--closed`. Here FIRE has grown, and the first two pages have gone:

```sh
sed 's/"lines": 80/"lines": 90/' tmp/late.json | tmp/main --keep dummies --closed 1,2
```

Closed pages stay as the kept plan has them, for this run only. Late ads and stories go to the other
pages, or are left out. A story on a closed page may still change length, and its writer is told the
difference.

## Exit codes
| Code | Meaning |
|-|-|
| 0 | The dummies are saved, even if an ad is unplaced or a story is held. |
| 1 | The edition has a mistake, the kept plan is damaged or has other columns or lines, or a closed page can't stay as it is. The message says which. |
| 2 | An option is wrong, or the edition or the kept plan can't be read. |
| 3 | The dummies or the report couldn't all be written. |

## Limits
- The searches can miss room. A story can be badly cut or held, or keep its picture at the cost of
  most of its text, beside open space. They may also leave out an ad that a cleverer desk could
  fit in.
- A night with far more ads or promised stories than fit can take minutes.
- What a closed page kept out stays out when it's reopened, until the page or the item changes.
- A closed page can be redrawn in other words, or at another size in points, with no warning.
- A late change can get a revision with closed pages refused, with a message such as "page 3 is
  closed". Nothing is saved then. The desk can take that page out of `--closed` and run again, or
  keep it closed and do as this table says.

| Why it was refused | What the desk can do |
|-|-|
| The page has left the edition, its flag has changed, or an ad or a story on it has gone or may no longer be where it is. | Undo that change. |
| A story that jumps to or from it has lost its block on the other page, and finds no new one there. | Undo the change that cost it the block. |
| A continuation on it, or one that it points to, would have under 15 written lines. | Lengthen the story. |
| A promised or priority 1 story would be held, and the block that it's owed by rule 7 or 10 of NOTES.md is one that the closed page needs. | Drop the promise, or lower the priority. |

## How sure it is
### What's proved
These hold for any edition and any revision, without relying on the audit below:
- Every ad appears once, at its booked size, or is listed as unplaced.
- An ad that runs has the page, section, side and edge that it was promised. No page has declared
  rivals, or is over its ad limit.
- Moving ads to make room for a story drops none from the paper, and sends none to the front.
- Once a revision has chosen the ads to keep, none of them moves. That choice is only tested.
- Ads, stories and open space cover each page exactly once below its flag, and nothing runs off it.
  A story's headline, picture and columns of text cover its block exactly once.
- Every story is accounted for once, and only runs on pages that it may. A picture that runs has its
  own size, and is with its story's first part.
- A story's placed and trimmed lines add up to its length, and nobody is told both to trim and to
  add. Each block holds exactly its text, and its jump line or the lines to add.
- A continuation points to a later page, which has the story's next part, and that points back.
- No continuation carries fewer than 15 written lines.
- A closed page has just the ads, blocks, pictures and jump lines that the kept plan gave it, on the
  same columns and lines, below a flag of the same depth. This is checked on every run, which is
  refused if they differ.
- No revision is refused for a closed page's sake unless some page is closed.
- A run that's refused, with exit code 1 or 2, never gets as far as saving or removing a dummy or a
  plan. It isn't proved that reading the kept plan changes no file.

The proofs don't say that planning always finishes without a panic. Nor do they say that a plan is a
good one: leaving out every ad and story would meet them, and so would refusing every revision that
has a closed page.

Most of the claims are on `proposed` in src/plan.stet and src/revision.stet, in the terms of
src/rules.stet. In a revision they hold because src/board.stet checks each ad and block as it's put
on its page. Those on closed pages are on `revise` in src/revision.stet, and the one on refused runs
is on `run` in src/main.stet.

### What's checked on every run
An audit looks at each plan and revision before anything is saved. If it finds a fault, the program
stops with exit code 101. It takes a second look at the proved rules on lost ads and stories,
promises, rivals and the cover of each page. It also checks these two, which aren't proved:
- No promised story is held while one that wasn't promised its page has a block there that could
  take it whole.
- No priority 1 story is held while a less important one with no promised page has a block that
  could take its text and headline, on a page where it may start.

### What's only tested
- Reading the edition and the options is only tested, including the refusal of two spellings. Rivals
  are only proved apart by their exact names.
- So are saving a plan, reading it back and refusing a damaged one.
- So are the report, its reasons and the drawings. On large editions, scripts measure the SVG files
  for every ad, the cover of each page, and each story's lines against what its writer is told.
- Generated editions test the rules in NOTES.md on leads, headlines, short ends, heavy cuts, lines
  to add and dropped pictures. The lead is only tested against stories that would fit whole in a top
  corner, on pages that no other story was promised. A heavy cut is a forecast, so the test is only
  that no lesser story starts that's bound to lose over half.
- They test that no story or end of 15 lines is left out while open space would take all its text,
  and that no ad is left out, or put on the front, while a page has room above its other ads. That
  leaves out hollows under ads, and room that an ad on the front could take once others have moved
  for a story.
- They test that room is made for promised and priority 1 stories, that no other such story is newly
  held or cut by over half to save a cut one, and that nothing moves if no room is needed. For
  moving ads, small editions with one promised story are compared with every arrangement.
- They're also revised three times over, to test what's kept, that nothing moves if writers have
  only done as told, that just the pages that differ are listed, and that a revision finds its way
  around closed pages. The rest of a revision's rules, and which page a refusal names, are mostly
  tested on cases made by hand.

`stet prove --thorough` proves the claims, and `stet test --thorough --scripts` runs the tests.

## Reading the code
src/main.stet is the command. A first plan's steps are in order in `first_paper` in src/plan.stet,
and a revision starts at `revise` in src/revision.stet. Each search is explained in its own file.

A module's tests are beside it. Whole nights with their reports are in src/nights.tests,
src/revised_nights.tests and src/closed_nights.tests. src/rules.stet, src/audit.stet and the tests'
own models restate the rules on purpose, so keep them apart from the code that they check.

#!/usr/bin/env python3
# Checks that room is made on crowded nights. It runs in an empty folder.
from measuring import check, make_edition

# A brief is promised every fourth page. The news needs the others, so the ads fill those first.
crowded = make_edition(6, 140, page_count=128, ad_count=220, story_count=400)
crowded["pages"] = [{"section": "News"}, {}, {"section": "News"}, {"section": "News"}] * 32
crowded["ads"] = [{"name": ad["name"], "columns": 6, "lines": 70} for ad in crowded["ads"]]
for n, story in enumerate(crowded["stories"]):
    story.update({"lines": 20, "page": 4 * n + 2} if n < 32 else {"section": "News"})
placed, _, kept = check("crowded", crowded)
assert placed == 220 and all(kept[f"s{n}"] for n in range(32))

# Here the ads would leave eight of those 18 lines of their 60, with no page to continue on.
stubs = {"grid": {"columns": 6, "lines": 147}, "pages": crowded["pages"][:32],
         "ads": crowded["ads"][:36], "rivals": [],
         "stories": crowded["stories"][:8] + crowded["stories"][32:120]}
for story in stubs["stories"][:8]:
    story.update(lines=60, section="Notices")
placed, _, kept = check("stubs", stubs)
assert placed == 36 and all(kept[f"s{n}"] == 60 for n in range(8))

# There's six times the news that fits, and every story of priority 1 still runs.
overbooked = make_edition(6, 140, page_count=24, ad_count=70, story_count=300)
_, _, kept = check("overbooked", overbooked)
assert all(kept[story["slug"]] for story in overbooked["stories"] if story["priority"] == 1)

# The search can't get all these briefs onto their page, so the last ones take over others' blocks.
news = [(142, 3), (850, 1), (414, 3), (720, 2), (29, 3), (310, 3), (989, 3), (213, 3), (695, 3)]
briefs = [(56, 3), (22, 4), (31, 4), (12, 3), (22, 5), (39, 4), (20, 4), (55, 5), (43, 5), (54, 4),
          (17, 3), (24, 4), (15, 4), (50, 4), (36, 5), (51, 3), (42, 3), (38, 3), (35, 3), (34, 3),
          (48, 5), (48, 3), (1, 5), (4, 3)]
stories = [{"slug": f"s{n}", "lines": lines, "priority": priority}
           for n, (lines, priority) in enumerate(news + briefs)]
for story in stories[len(news):]:
    story["page"] = 1
_, _, kept = check("taken-over", {"grid": {"columns": 35, "lines": 29}, "pages": [{}], "ads": [],
                                  "rivals": [], "stories": stories})
held = {slug for slug in kept if not kept[slug]}
assert not held & {story["slug"] for story in stories if "page" in story}

# The briefs need nine tenths of the page, so every long story has to give way.
assert held >= {story["slug"] for story in stories if story["lines"] > 200}
assert all(2 * kept[story["slug"]] >= story["lines"] for story in stories if "page" in story)

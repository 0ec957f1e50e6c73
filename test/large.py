#!/usr/bin/env python3
# Runs large editions through the built program, $PROGRAM, and checks the rules by measuring the
# SVG files that it saves. It runs in an empty folder.
import itertools
import json
import os
import random
import re
import subprocess
import xml.etree.ElementTree as xml

SVG = "{http://www.w3.org/2000/svg}"
AD_FILL, TEXT_BARS, JUMP_INK = "#fbe9b7", "#cfcfcf", "#1558b0"
PITCH, GUTTER, LINE = 144, 12, 10  # These are the default grid's measures, in the drawing's units.


def make_edition(columns, lines, page_count, ad_count, story_count):
    rng = random.Random(page_count)
    ads = [
        {"name": f"a{n}", "columns": rng.randint(1, columns * 2 // 3),
         "lines": rng.randint(lines // 10, lines // 2)}
        for n in range(ad_count)
    ]
    for ad in ads[::5]:
        ad["page"] = rng.randint(1, page_count + 1)
    stories = [
        {"slug": f"s{n}", "lines": min(rng.randint(10, 3 * lines), 10**6),
         "priority": rng.randint(1, 5)}
        for n in range(story_count)
    ]
    for story in stories[::3]:
        story["picture"] = {"columns": rng.randint(1, 3), "lines": lines // 5}
    rivals = [[ad["name"] for ad in rng.sample(ads, 4)] for _ in range(ad_count // 2)]
    return {"grid": {"columns": columns, "lines": lines}, "pages": [{}] * page_count,
            "ads": ads, "rivals": rivals, "stories": stories}


def label_at(shapes, at):
    """Returns the text that starts at this shape. A jump's label may be wrapped over several rows."""
    if shapes[at].get("fill") != JUMP_INK:
        return shapes[at].text or ""
    rows = itertools.takewhile(lambda shape: shape.get("fill") == JUMP_INK, shapes[at:])
    return " ".join(row.text for row in rows)


def measure(folder, page_count):
    """Returns each ad that's drawn, the lines of text on each page, and the jumps' two ends."""
    ads, text_lines, jumps, landings = [], 0, [], []
    for page in range(1, page_count + 1):
        shapes = list(xml.parse(f"{folder}/page-{page:02}.svg").getroot().find(SVG + "g"))
        slug = None
        for at, shape in enumerate(shapes):
            words = label_at(shapes, at)
            if shape.get("fill") == AD_FILL:
                size = ((float(shape.get("width")) + GUTTER) / PITCH, float(shape.get("height")) / LINE)
                ads.append((shapes[at + 1].text, size, page))
            elif shape.get("stroke") == TEXT_BARS and shape.get("stroke-dasharray"):
                text_lines += int(shape.get("y2")) // LINE - int(shape.get("y1")) // LINE
            elif found := re.fullmatch(r"(s\d+)( from page (\d+))?", words):
                slug = found[1]
                if found[2]:
                    landings.append((slug, int(found[3]), page))
            elif found := re.fullmatch(r"Continued on page (\d+)", words):
                jumps.append((slug, page, int(found[1])))
    return ads, text_lines, jumps, landings


def check(folder, edition):
    report = subprocess.run([os.environ["PROGRAM"], "--out", folder], input=json.dumps(edition),
                            stdout=subprocess.PIPE, text=True, check=True).stdout
    drawn, text_lines, jumps, landings = measure(folder, len(edition["pages"]))
    xml.parse(f"{folder}/overview.svg")

    booked = {ad["name"]: ad for ad in edition["ads"]}
    unplaced = re.findall(r"^(a\d+) +\d+ x \d+ +[a-z]", report, re.M)
    assert sorted([name for name, _, _ in drawn] + unplaced) == sorted(booked)
    for name, size, page in drawn:
        assert size == (booked[name]["columns"], booked[name]["lines"]), name
        assert booked[name].get("page", page) == page, name

    page_of = {name: page for name, _, page in drawn}
    for group in edition["rivals"]:
        pages = [page_of[name] for name in group if name in page_of]
        assert len(set(pages)) == len(pages), group

    for name in re.findall(r"^(a\d+) .* a rival is on every page", report, re.M):
        rivals = {rival for group in edition["rivals"] if name in group for rival in group}
        pages = [booked[name]["page"]] if "page" in booked[name] else range(1, len(edition["pages"]) + 1)
        assert set(pages) <= {page_of.get(rival) for rival in rivals}, name

    accounts = re.findall(r"^s\d+ +\d+ +(\d+) +(\d+)", report, re.M)
    assert [int(placed) + int(trimmed) for placed, trimmed in accounts] == [
        story["lines"] for story in edition["stories"]
    ]
    assert text_lines == sum(int(placed) for placed, _ in accounts) > 0
    assert sorted(jumps) == sorted(landings) and all(start < end for _, start, end in jumps)
    return len(drawn), len(jumps), set(re.findall(r"^(s\d+) .* held:", report, re.M))


placed, jumps, _ = check("sunday", make_edition(6, 140, page_count=128, ad_count=380, story_count=400))
assert placed > 380 // 2 and jumps > 0

# Most of these ads are rivals, so two pages can only take a few.
placed, _, _ = check("largest-grid", make_edition(100, 10**6, page_count=2, ad_count=8, story_count=200))
assert placed >= 2

# A brief is promised every fourth page. The news needs the others, so the ads fill those first.
crowded = make_edition(6, 140, page_count=128, ad_count=220, story_count=400)
crowded["pages"] = [{"section": "News"}, {}, {"section": "News"}, {"section": "News"}] * 32
crowded["ads"] = [{"name": ad["name"], "columns": 6, "lines": 70} for ad in crowded["ads"]]
for n, story in enumerate(crowded["stories"]):
    story.update({"lines": 20, "page": 4 * n + 2} if n < 32 else {"section": "News"})
placed, _, held = check("crowded", crowded)
assert placed == 220 and not held & {f"s{n}" for n in range(32)}

# The search can't get all these briefs onto their page, so the last ones take over others' blocks.
news = [(142, 3), (850, 1), (414, 3), (720, 2), (29, 3), (310, 3), (989, 3), (213, 3), (695, 3)]
briefs = [(56, 3), (22, 4), (31, 4), (12, 3), (22, 5), (39, 4), (20, 4), (55, 5), (43, 5), (54, 4),
          (17, 3), (24, 4), (15, 4), (50, 4), (36, 5), (51, 3), (42, 3), (38, 3), (35, 3), (34, 3),
          (48, 5), (48, 3), (1, 5), (4, 3)]
stories = [{"slug": f"s{n}", "lines": lines, "priority": priority}
           for n, (lines, priority) in enumerate(news + briefs)]
for story in stories[len(news):]:
    story["page"] = 1
_, _, held = check("taken-over", {"grid": {"columns": 35, "lines": 29}, "pages": [{}], "ads": [],
                                  "rivals": [], "stories": stories})
assert not held & {story["slug"] for story in stories if "page" in story}

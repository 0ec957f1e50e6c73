# Runs an edition through the built program, $PROGRAM, and checks the rules by measuring the SVG
# files that it saves.
import collections
import itertools
import json
import os
import random
import re
import subprocess
import xml.etree.ElementTree as xml

SVG = "{http://www.w3.org/2000/svg}"
PAPER, AD_FILL, PICTURE_FILL, OPEN_FILL = "#ffffff", "#fbe9b7", "#e3eaf0", "#f1ecf8"
TEXT_BARS, ADD_BARS = "#cfcfcf", "#8fd3a4"
BLACK, JUMP_INK, TRIM_INK = "#1c1c1c", "#1558b0", "#c62828"
PITCH, GUTTER, LINE = 144, 12, 10  # These are the default grid's measures, in the drawing's units.

Rect = collections.namedtuple("Rect", "column line columns lines")


class Part:
    """What's drawn of one story on one page."""

    def __init__(self, slug, page, continued_from):
        self.slug, self.page, self.continued_from = slug, page, continued_from
        self.continued_on = self.top = self.tag = self.note = None
        self.text, self.to_add, self.pictures, self.jumps = [], [], [], []
        self.is_cut_off = False

    def rects(self):
        body = self.text + self.to_add + self.pictures + self.jumps
        headline = self.top._replace(lines=min(rect.line for rect in body) - self.top.line)
        assert headline.lines in (3, 4, 7), self.slug
        return [headline] + body


def make_edition(columns, lines, page_count, ad_count, story_count):
    rng = random.Random(page_count)
    ads = [
        {"name": f"a{n}", "columns": rng.randint(1, columns * 2 // 3),
         "lines": rng.randint(lines // 10, lines // 2)}
        for n in range(ad_count)
    ]
    for ad in ads[::5]:
        ad["page"] = rng.randint(1, page_count + 1)
    stories = [
        {"slug": f"s{n}", "lines": min(rng.randint(10, 3 * lines), 10**6),
         "priority": rng.randint(1, 5)}
        for n in range(story_count)
    ]
    for story in stories[::3]:
        story["picture"] = {"columns": rng.randint(1, 3), "lines": lines // 5}
    rivals = [[ad["name"] for ad in rng.sample(ads, 4)] for _ in range(ad_count // 2)]
    return {"grid": {"columns": columns, "lines": lines}, "pages": [{}] * page_count,
            "ads": ads, "rivals": rivals, "stories": stories}


def label_at(shapes, at):
    """Returns the text that starts at this shape, which may be wrapped over several rows."""
    def style(shape):
        return [shape.get(name) for name in ("x", "fill", "font-size", "font-family")]
    rows = itertools.takewhile(lambda shape: style(shape) == style(shapes[at]), shapes[at:])
    return " ".join(row.text for row in rows)


def on_grid(x, y, width, height):
    return Rect(x / PITCH, y / LINE, (width + GUTTER) / PITCH, height / LINE)


def numbers(shape, *names):
    return [float(shape.get(name)) for name in names]


def measure(folder, page):
    """Returns a page's ads with their names, its parts of stories, and its open space."""
    shapes = list(xml.parse(f"{folder}/page-{page:02}.svg").getroot().find(SVG + "g"))
    ads, parts, spaces = [], [], []
    for at, shape in enumerate(shapes):
        fill, stroke = shape.get("fill"), shape.get("stroke")
        if shape.tag == SVG + "rect":
            x, y, width, height = numbers(shape, "x", "y", "width", "height")
            if fill == AD_FILL:
                ads.append((shapes[at + 1].text, on_grid(x, y, width, height)))
            elif fill == OPEN_FILL:
                spaces.append(on_grid(x, y - 1.5, width, height + 3))
            elif fill == PICTURE_FILL and stroke != "none":
                parts[-1].pictures.append(on_grid(x, y, width, height))
            elif fill == PAPER and parts:
                parts[-1].tag = (label_at(shapes, at + 1), label_at(shapes, at + 2))
        elif shape.tag == SVG + "line":
            x1, y1, x2, y2, width = numbers(shape, "x1", "y1", "x2", "y2", "stroke-width")
            if stroke in (TEXT_BARS, ADD_BARS):
                bars = on_grid(x1 - width / 2, y1 - 3, width, y2 - y1 + 3)
                (parts[-1].text if stroke == TEXT_BARS else parts[-1].to_add).append(bars)
            elif stroke == TRIM_INK:
                parts[-1].is_cut_off = True
            elif stroke == BLACK and parts and y1 == y2:
                parts[-1].top = on_grid(x1, y1 - 3, x2 - x1, 0)
        elif fill == JUMP_INK or "Times" in shape.get("font-family", ""):
            words = label_at(shapes, at)
            if found := re.fullmatch(r"(s\d+)(?: from page (\d+))?", words):
                parts.append(Part(found[1], page, found[2] and int(found[2])))
            elif found := re.fullmatch(r"Continued on page (\d+)", words):
                x, y = numbers(shape, "x", "y")
                parts[-1].continued_on = int(found[1])
                parts[-1].jumps.append(Rect(x // PITCH, y // LINE, 1, 1))

    for part, note in zip(parts, shapes[-1].findall(SVG + "g"), strict=True):
        part.note = " ".join(row.text for row in note.findall(SVG + "text"))
    return ads, parts, spaces


def check_cover(edition, page, rects):
    """Going down each column from the flag, each shape starts where the last one ended."""
    reached = [edition["pages"][page - 1].get("flag", 0)] * edition["grid"]["columns"]
    for rect in sorted(rects, key=lambda rect: rect.line):
        assert rect.column >= 0 and all(value == int(value) for value in rect), (page, rect)
        for column in range(int(rect.column), int(rect.column + rect.columns)):
            assert reached[column] == rect.line, (page, rect)
            reached[column] += rect.lines
    assert set(reached) == {edition["grid"]["lines"]}, page


def check_ads(edition, report, drawn):
    grid, pages = edition["grid"], edition["pages"]
    booked = {ad["name"]: ad for ad in edition["ads"]}
    unplaced = re.findall(r"^(a\d+) +\d+ x \d+ +[a-z]", report, re.M)
    assert sorted([name for name, _, _ in drawn] + unplaced) == sorted(booked)
    for name, rect, page in drawn:
        ad, side = booked[name], "right" if page % 2 else "left"
        assert (rect.columns, rect.lines) == (ad["columns"], ad["lines"]), name
        assert page in promised_pages(edition, ad), name
        assert re.search(rf"^{name} +{ad['columns']} x {ad['lines']} +{page} ", report, re.M), name
        if "edge" in ad:
            is_at_left = (ad["edge"] == "outside") == (side == "left")
            assert rect.column == (0 if is_at_left else grid["columns"] - rect.columns), name

    for number, page in enumerate(pages, 1):
        area = sum(rect.columns * rect.lines for _, rect, on in drawn if on == number)
        space = grid["columns"] * (grid["lines"] - page.get("flag", 0))
        assert 100 * area <= page.get("ad_limit", 100) * space, number

    page_of = {name: page for name, _, page in drawn}
    for group in edition["rivals"]:
        taken = [page_of[name] for name in group if name in page_of]
        assert len(set(taken)) == len(taken), group

    for name in re.findall(r"^(a\d+) .* a rival is on every page", report, re.M):
        rivals = {rival for group in edition["rivals"] if name in group for rival in group}
        assert promised_pages(edition, booked[name]) <= {page_of.get(rival) for rival in rivals}, name


def promised_pages(edition, ad):
    def suits(number, page):
        facts = {"page": number, "section": page.get("section"), "side": "right" if number % 2 else "left"}
        return all(ad.get(promise, fact) == fact for promise, fact in facts.items())
    return {number for number, page in enumerate(edition["pages"], 1) if suits(number, page)}


def check_story(story, report, parts):
    """The story's bars decide what its writer has to do. The tags, margins and report must agree."""
    slug, length = story["slug"], story["lines"]
    placed = sum(lines_in(part.text) for part in parts)
    added = sum(lines_in(part.to_add) for part in parts)
    trimmed = length - placed
    assert trimmed >= 0 and not (trimmed and added), slug
    change = f"{trimmed + added:,} line" + ("" if trimmed + added == 1 else "s")
    order = f"trim {change}" if trimmed else f"add {change}" if added else "fits"

    pictures = [{"columns": rect.columns, "lines": rect.lines} for part in parts for rect in part.pictures]
    assert pictures in ([], [story.get("picture")]), slug
    is_dropped = "picture" in story and not pictures

    pages = [part.page for part in parts]
    assert pages == sorted(set(pages)), slug
    for part, before, after in zip(parts, [None] + pages, pages[1:] + [None]):
        assert (part.continued_from, part.continued_on) == (before, after), slug
        assert not before or lines_in(part.text) >= 15, slug
        assert part.is_cut_off == (trimmed > 0 and not after), slug
        assert not (after and part.to_add), slug
        assert part.tag == (slug, order.upper()), (slug, part.tag)
        assert part.note == (
            f"{slug} {order.upper()}" + (", NO PICTURE" if is_dropped else "")
            + f" {length} written = {placed} placed + {trimmed} trimmed {lines_in(part.text)} here"
            + (f", from page {before}" if before else "") + (f", to page {after}" if after else "")
        ), part.note

    [row] = re.findall(rf"^{slug} .*", report, re.M)
    ending = [" > ".join(map(str, pages)), order + (", and its picture is dropped" if is_dropped else "")]
    assert re.split("  +", row) == [slug, str(length), str(placed), str(trimmed)] + (
        ending if parts else ["-", "held: no room was found"]
    ), row


def lines_in(bars):
    return int(sum(rect.lines for rect in bars))


def run(folder, edition, *options):
    """Saves the dummies in the folder, and returns the report."""
    return subprocess.run([os.environ["PROGRAM"], "--out", folder, *options], input=json.dumps(edition),
                          stdout=subprocess.PIPE, text=True, check=True).stdout


def check(folder, edition):
    return check_saved(folder, edition, run(folder, edition))


def check_saved(folder, edition, report):
    """Returns how many ads and jumps are drawn, and the lines that are drawn of each story."""
    xml.parse(f"{folder}/overview.svg")

    drawn, runs = [], {story["slug"]: [] for story in edition["stories"]}
    for page in range(1, len(edition["pages"]) + 1):
        ads, parts, spaces = measure(folder, page)
        news = [rect for part in parts for rect in part.rects()]
        check_cover(edition, page, [rect for _, rect in ads] + news + spaces)
        drawn += [(name, rect, page) for name, rect in ads]
        for part in parts:
            runs[part.slug].append(part)

    check_ads(edition, report, drawn)
    for story in edition["stories"]:
        check_story(story, report, runs[story["slug"]])
    assert any(runs.values())
    jumps = sum(len(parts) - 1 for parts in runs.values() if parts)
    return len(drawn), jumps, {slug: sum(lines_in(part.text) for part in runs[slug]) for slug in runs}

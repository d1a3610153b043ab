#!/usr/bin/env -S python3 -B
"""Measures the pages as they'd be printed, to check that a pupil can see what model.py reads.

model.py tells features apart by any difference in the SVG, however slight. The limits here are
about eyes and photocopiers, and aren't taken from the program. Lengths are in millimeters.
An argument sets how many numbers are tried.
"""
import itertools
import math
import random
import re
import sys
import xml.etree.ElementTree as ET

from model import GEMS, LEVELS, SVG, SolvedSheet, puzzle_name, read_gem
from program import run

MIN_SIZE_RATIO = 1.4  # Any large gem against any small one, whatever their outlines.
MIN_CAPTION_RATIO = 2  # How much farther a caption is from any other gem than from its own.
MIN_GEM_WIDTH = 6
MIN_FLECK_WIDTH = 1
MIN_LINE_WIDTH = 0.1
MIN_GAP = 0.3
MIN_CONTRAST = 3  # WCAG's limit for graphics. It compares lightness, so it holds in gray too.

# This number's hard puzzle has a rule that's too wide for one line of the key.
WIDE_RULE_NUMBER = 224

# The share of its bounding box that each outline fills.
FULLNESS = {"square": 1, "round": math.pi / 4, "teardrop": 2 / 3, "triangle": 1 / 2}

# The widths of letters in hundredths of the font's size, by weight, rounded up. They're those of
# DejaVu Sans, a common fallback that's wider than Helvetica and Arial.
LETTERS_BY_WIDTH = {
    "400": {
        28: "ijl", 30: "IJ", 32: " ,.’", 34: ":", 36: "f", 40: "()t", 42: "r", 52: "“”", 54: "sz",
        56: "Lc", 58: "Fk", 60: "vxy", 62: "PTYaeo", 64: "0123456789ESbdghnpqu", 66: "K",
        70: "ABCRVXZ", 74: "U", 76: "HN", 78: "DG", 80: "OQ", 82: "w", 84: "+", 88: "M", 98: "m",
        100: "W",
    },
    "700": {
        36: " ijl", 38: ",.IJ’", 40: ":", 44: "f", 46: "()", 48: "t", 50: "r", 60: "csz", 64: "L",
        66: "vxy“”", 68: "aek", 70: "0123456789EFTo", 72: "bdghnpqu", 74: "CPSYZ", 78: "ABKRVX",
        82: "U", 84: "DGHN", 86: "OQ", 94: "w", 100: "M", 106: "m", 112: "W",
    },
}
LETTER_WIDTHS = {
    (weight, letter): width / 100
    for weight, groups in LETTERS_BY_WIDTH.items()
    for width, letters in groups.items()
    for letter in letters
}


def numbers(text):
    return [float(number) for number in re.findall(r"-?[\d.]+", text)]


def contrast(*colors):
    def luminance(color):
        channels = [(byte / 255) ** 2.2 for byte in bytes.fromhex(color[1:])]
        return 0.2126 * channels[0] + 0.7152 * channels[1] + 0.0722 * channels[2]

    dark, light = sorted(map(luminance, colors))
    return (light + 0.05) / (dark + 0.05)


def frame_of(element, origin, scale):
    """Applies an element's transform. A point is a complex number, x + yi."""
    for name, arguments in re.findall(r"(\w+)\((.*?)\)", element.get("transform", "")):
        if name == "translate":
            origin += scale * complex(*numbers(arguments))
        else:
            assert name == "scale"
            scale *= float(arguments)
    return origin, scale


def points_on_arc(start, end, radius):
    """Follows the short, clockwise arc."""
    half = (end - start) / 2
    center = start + half + 1j * half / abs(half) * math.sqrt(radius**2 - abs(half) ** 2)
    turn = (end - center) / (start - center)
    return [center + (start - center) * turn ** (step / 4) for step in range(1, 4)] + [end]


class Bounds:
    def __init__(self, points):
        xs, ys = [point.real for point in points], [point.imag for point in points]
        self.left, self.right, self.top, self.bottom = min(xs), max(xs), min(ys), max(ys)
        self.width, self.height = self.right - self.left, self.bottom - self.top

    def contains(self, other):
        across = self.left <= other.left and other.right <= self.right
        return across and self.top <= other.top and other.bottom <= self.bottom

    def overlaps(self, other):
        across = self.left < other.right and other.left < self.right
        return across and self.top < other.bottom and other.top < self.bottom

    def distance(self, other):
        across = max(other.left - self.right, self.left - other.right, 0)
        return math.hypot(across, max(other.top - self.bottom, self.top - other.bottom, 0))


# A4, less the margin that a printer can't reach.
PRINTABLE = Bounds([5 + 5j, 205 + 292j])


class Shape:
    """A convex path that runs clockwise."""

    def __init__(self, path, *frame):
        origin, scale = frame_of(path, *frame)
        points = []
        for command, arguments in re.findall(r"([MLA])([^A-Z]+)", path.get("d")):
            *options, x, y = numbers(arguments)
            if command == "A":
                assert options[1:] == [options[0], 0, 0, 1]
                points += points_on_arc(points[-1], complex(x, y), options[0])
            else:
                points.append(complex(x, y))
        self.points = [origin + scale * point for point in points]
        closed = self.points + self.points[:1]
        self.sides = [(a, b) for a, b in itertools.pairwise(closed) if a != b]
        self.bounds = Bounds(self.points)
        self.area = sum((a.conjugate() * b).imag for a, b in self.sides) / 2
        self.line_width = scale * float(path.get("stroke-width"))

    def depth(self, point):
        """How far inside the shape a point is."""
        return min(((point - a) / (b - a)).imag * abs(b - a) for a, b in self.sides)


class Picture:
    def __init__(self, group, page_scale):
        self.group, self.gem = group, read_gem(group)
        self.origin, self.scale = frame_of(group, 0, page_scale)
        paths = group.findall(SVG + "path")
        self.edge, *self.facets = [Shape(path, self.origin, self.scale) for path in paths]
        self.bounds = self.edge.bounds


class Page:
    def __init__(self, source):
        self.root = ET.fromstring(source)
        assert (self.root.get("width"), self.root.get("height")) == ("210mm", "297mm")
        _, _, width, height = numbers(self.root.get("viewBox"))
        self.scale = min(210 / width, 297 / height)
        self.pictures = [Picture(group, self.scale) for group in self.root.findall(SVG + "g")]
        self.stone = [stop.get("stop-color") for stop in self.root.find(".//*[@id='stone']")]
        self.boxes = {box: self.bounds_of_box(box) for box in self.root.findall(SVG + "rect[@x]")}
        self.texts = {text: self.bounds_of_text(text) for text in self.root.findall(SVG + "text")}
        self.lines = {line: self.bounds_of_line(line) for line in self.root.findall(SVG + "line")}

    def lengths(self, element, *names):
        return [self.scale * float(element.get(name)) for name in names]

    def bounds_of_box(self, rect):
        x, y, width, height = self.lengths(rect, "x", "y", "width", "height")
        return Bounds([complex(x, y), complex(x + width, y + height)])

    def bounds_of_line(self, line):
        x1, y1, x2, y2 = self.lengths(line, "x1", "y1", "x2", "y2")
        return Bounds([complex(x1, y1 - self.scale / 2), complex(x2, y2 + self.scale / 2)])

    def bounds_of_text(self, text):
        x, y, size = self.lengths(text, "x", "y", "font-size")
        width = size * sum(LETTER_WIDTHS[text.get("font-weight"), letter] for letter in text.text)
        left = x - width * {"start": 0, "middle": 0.5, "end": 1}[text.get("text-anchor")]
        return Bounds([complex(left, y - 0.7 * size), complex(left + width, y)])

    def tints_behind(self, pattern):
        """Returns the colors of the boxes that hold matching text."""
        return {
            (rect.get("fill"), rect.get("stroke"))
            for text, words in self.texts.items()
            for rect, box in self.boxes.items()
            if box.contains(words) and re.search(pattern, text.text)
        }


def check_outline(picture):
    outline, bounds = picture.gem[0], picture.bounds
    assert bounds.width >= MIN_GEM_WIDTH, "a gem is tiny"
    fullness = picture.edge.area / (bounds.width * bounds.height)
    assert abs(fullness - FULLNESS[outline]) < 0.03, f"a gem doesn't look {outline}"
    if outline in ("round", "square"):
        assert math.isclose(bounds.width, bounds.height, rel_tol=0.03), "a gem is squashed"


def check_lines(picture, stone):
    for shape, path in zip([picture.edge, *picture.facets], picture.group):
        ink = path.get("stroke", picture.group.get("stroke"))
        assert shape.line_width >= MIN_LINE_WIDTH, "a line is too thin to print"
        assert all(contrast(ink, color) >= MIN_CONTRAST for color in stone), "a line is faint"
        assert path.get("fill") in ["url(#stone)", *stone], "a gem has a color of its own"


def check_facets(picture):
    if picture.gem[2] == "star":
        [center] = {wedge.points[0] for wedge in picture.facets}
        tips = {wedge.points[1] for wedge in picture.facets}
        assert picture.edge.depth(center) > picture.bounds.width / 4, "a star is off center"
        assert len(tips) >= 5 and tips <= set(picture.edge.points), "a star lacks rays"
    if picture.gem[2] == "step":
        assert len(picture.facets) >= 2, "one ring isn't steps"
        for outer, inner in itertools.pairwise([picture.edge, *picture.facets]):
            gap = min(map(outer.depth, inner.points)) - (outer.line_width + inner.line_width) / 2
            assert gap >= MIN_GAP, "two steps run together"
            assert inner.bounds.width > picture.bounds.width / 3, "flecks would hide a step"


def check_flecks(picture, stone):
    circles = picture.group.findall(SVG + "circle")
    assert picture.group[1 + len(picture.facets) :] == circles, "a fleck is painted over"
    flecks = []
    for circle in circles:
        x, y, radius, ring = (
            picture.scale * float(circle.get(name)) for name in ("cx", "cy", "r", "stroke-width")
        )
        center, reach = picture.origin + complex(x, y), radius + ring / 2
        ink = circle.get("fill")
        assert 2 * radius - ring >= MIN_FLECK_WIDTH, "a fleck is too small to count"
        assert all(contrast(ink, color) >= MIN_CONTRAST for color in stone), "a fleck is faint"
        assert picture.edge.depth(center) >= reach + MIN_GAP, "a fleck is off its gem"
        flecks.append((center, reach))
    for (a, a_reach), (b, b_reach) in itertools.combinations(flecks, 2):
        assert abs(a - b) >= a_reach + b_reach, "two flecks overlap"


def check_sizes(page):
    spans = {"small": [], "large": []}
    for picture in page.pictures:
        spans[picture.gem[1]].append(max(picture.bounds.width, picture.bounds.height))
    for small, large in itertools.product(spans["small"], spans["large"]):
        assert large >= MIN_SIZE_RATIO * small, "a small gem could pass for a large one"


def check_gems(page):
    check_sizes(page)
    for picture in page.pictures:
        check_outline(picture)
        check_lines(picture, page.stone)
        check_facets(picture)
        check_flecks(picture, page.stone)


def check_layout(page):
    gems = {picture.group: picture.bounds for picture in page.pictures}
    places = gems | page.boxes | page.texts | page.lines
    assert all(map(PRINTABLE.contains, places.values())), "something is off the paper"
    in_painting_order = [element for element in page.root if element in places]
    for below, above in itertools.combinations(in_painting_order, 2):
        if places[below].overlaps(places[above]):
            is_boxed = below in page.boxes and places[below].contains(places[above])
            assert is_boxed, f"{above.attrib} runs into {below.attrib}"


def check_captions(page):
    """model.py finds a caption by its place in the file, but a reader goes by what's nearest."""
    following = dict(itertools.pairwise(page.root))
    for picture in page.pictures:
        caption = following[picture.group]
        words, [x] = page.texts[caption], page.lengths(caption, "x")
        middle = Bounds([complex(x, words.top), complex(x, words.bottom)])
        gaps = {other: middle.distance(other.bounds) for other in page.pictures}
        own = gaps.pop(picture)
        assert min(gaps.values()) >= MIN_CAPTION_RATIO * own, f"{caption.text} may name another gem"


def check_pairing(sheet, key, name):
    for page in sheet, key:
        assert name in [text.text for text in page.texts], "a page doesn't name its puzzle"
    assert len(sheet.tints_behind(r"^Gem \d$")) == 1, "the sheet's colors give answers away"
    [accepted], [rejected] = key.tints_behind("Accepted$"), key.tints_behind("Rejected$")
    assert accepted != rejected
    assert sheet.tints_behind(r"^A\d+$") == {accepted}, "the key's colors aren't the sheet's"
    assert sheet.tints_behind(r"^R\d+$") == {rejected}, "the key's colors aren't the sheet's"


def three_for_fuller_tray(number, level):
    """Adding these makes the sheet as crowded as it can be."""
    sheet = SolvedSheet(run("sheet", number, level))
    sides = [sheet.side(gem) for gem in sheet.examples.values()]
    gems = sheet.unused_gems()
    random.shuffle(gems)
    return sorted(gems, key=lambda gem: -sides.count(sheet.side(gem)))[:3]


def main():
    random.seed(1)
    count = int(sys.argv[1]) if sys.argv[1:] else 25
    seen, page_scales = set(), set()
    for number in [*range(count), WIDE_RULE_NUMBER]:
        colors = set()
        for level in LEVELS:
            print("puzzle", number, level, flush=True)
            for added in [], three_for_fuller_tray(number, level):
                sheet, key = (Page(run(kind, number, level, added)) for kind in ("sheet", "key"))
                check_pairing(sheet, key, puzzle_name(number, level, added))
                for page in sheet, key:
                    check_gems(page)
                    check_layout(page)
                    check_captions(page)
                    colors |= {(each.group.get("stroke"), *page.stone) for each in page.pictures}
                    seen |= {picture.gem for picture in page.pictures}
                    page_scales.add(page.scale)
        assert len(colors) == 1, "one number's gems differ in color"
    assert seen == GEMS, "some gem was never measured"
    assert len(page_scales) > 1, "no page that had to shrink was measured"


if __name__ == "__main__":
    main()

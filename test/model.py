"""The scripts' own model of gems, rules and pages, which shares nothing with the program.

A gem is read from its geometry and a rule from its English. A gem is held as a tuple with a value
for each feature, and a rule as the set of gems that it accepts.
"""
import functools
import itertools
import operator
import re
import xml.etree.ElementTree as ET

SVG = "{http://www.w3.org/2000/svg}"
LEVELS = ["easy", "medium", "hard"]
FEATURES = {
    "outline": ["round", "teardrop", "square", "triangle"],
    "size": ["small", "large"],
    "facets": ["none", "star", "step"],
    "flecks": ["0", "1", "2", "3"],
}
GEMS = frozenset(itertools.product(*FEATURES.values()))


def having(*values):
    return frozenset(gem for gem in GEMS if set(gem) & set(values))


def describe(gem):
    outline, size, facets, flecks = gem
    noun = "fleck" if flecks == "1" else "flecks"
    return f"{size} {outline}, {facets.replace('none', 'no')} facets, {flecks} {noun}"


def puzzle_name(number, level, added):
    return f"Puzzle {number}, {level}" + (f" +{len(added)}" if added else "")


@functools.cache
def rules_allowed_by(instructions):
    """Returns the rules of up to three parts that the sheet's own words leave open to a pupil."""
    assert "one, two or three" in instructions
    conditions = [
        [having(*some) for n in range(1, len(values)) for some in itertools.combinations(values, n)]
        for values in FEATURES.values()
    ]
    if "Each part is about a different feature" in instructions:
        orders = itertools.permutations(conditions, 3)
    else:
        orders = itertools.product(conditions, repeat=3)
    joins = [operator.and_, operator.or_]
    if "“Or” includes “both”" not in instructions:
        joins.append(operator.xor)

    rules = set()
    for first, *others in orders:
        grown = set(first)
        rules |= grown
        for feature in others:
            grown = {join(a, b) for a in grown for b in feature for join in joins}
            rules |= grown
    return rules


@functools.cache
def read_condition(words):
    values = [word for word in re.findall(r"\w+", words) if having(word)]
    if "at least" in words:
        return having(*(n for n in "0123" if n >= values[0]))
    if "at most" in words:
        return having(*(n for n in "0123" if n <= values[0]))
    if values:
        return GEMS - having(*values) if re.search(r"\bnot?\b", words) else having(*values)
    return {
        "has a curved outline": having("round", "teardrop"),
        "has only straight sides": having("square", "triangle"),
        "has a pointed top": having("teardrop", "triangle"),
        "has facets": having("star", "step"),
        "has no facets": having("none"),
        "has no flecks": having("0"),
    }[words]


def read_rule(words):
    if words.startswith("("):
        return read_rule(words[1:-1])
    first, *rest = re.split(r" (and|or) (?=\(?it )", words, maxsplit=1)
    gems = read_condition(first.removeprefix("it "))
    if not rest:
        return gems
    return gems & read_rule(rest[1]) if rest[0] == "and" else gems | read_rule(rest[1])


def read_gem(group):
    edge, *inner = [path.get("d") for path in group.findall(SVG + "path")]
    if "A" in edge:
        outline = "teardrop" if "L" in edge else "round"
    else:
        heights = [int(y) for y in re.findall(r"L\S+ (-?\d+)", edge)]
        outline = "triangle" if heights.count(min(heights)) == 1 else "square"
    size = "large" if "scale(1)" in group.get("transform") else "small"
    facets = "none" if not inner else "step" if inner[0] == edge else "star"
    return outline, size, facets, str(len(group.findall(SVG + "circle")))


def read_page(source):
    """Returns each gem with its caption and the other text in its box, and the page's prose."""
    page = ET.fromstring(source)
    texts = page.findall(SVG + "text")
    _, _, page_width, page_height = map(int, page.get("viewBox").split())
    boxes = [
        [int(rect.get(name)) for name in ("x", "y", "width", "height")]
        for rect in page.findall(SVG + "rect[@rx]")
    ]

    def box_at(x, y):
        assert 0 < int(x) < page_width and 0 < int(y) < page_height
        return [b for b in boxes if 0 < int(x) - b[0] < b[2] and 0 < int(y) - b[1] < b[3]]

    placed = [(box_at(text.get("x"), text.get("y")), text.text) for text in texts]
    gems = []
    for group, caption in zip(page, page[1:]):
        if group.get("class") == "gem":
            box = box_at(*re.findall(r"\d+", group.get("transform"))[:2])
            nearby = [words for place, words in placed if box and place == box]
            gems.append((read_gem(group), caption.text, nearby))
    return gems, " ".join(text.text for text in texts)


class SolvedSheet:
    def __init__(self, source):
        gems, prose = read_page(source)
        self.allowed = rules_allowed_by(re.search(r"A jeweler .*? Tip:", prose)[0])
        self.examples, self.tests, accepted = {}, {}, set()
        for gem, caption, nearby in gems:
            if not nearby:
                assert caption in gem, "the guide mislabels a gem"
            elif caption.startswith("Gem"):
                self.tests[caption] = gem
            else:
                self.examples[caption] = gem
                assert ("Accepted" in nearby) != ("Rejected" in nearby)
                if "Accepted" in nearby:
                    accepted.add(gem)
        shown = set(self.examples.values())
        assert len(shown) == len(self.examples), "an example is repeated"
        assert len(self.tests) == len(set(self.tests.values()) - shown) == 5
        fitting = [rule for rule in self.allowed if rule & shown == accepted]
        assert len(fitting) == 1, f"{len(fitting)} rules that the sheet allows fit its examples"
        [self.rule] = fitting

    def missed(self, guess, gems):
        return [name for name, gem in gems.items() if (gem in guess) != (gem in self.rule)]

    def side(self, gem):
        return "Accepted" if gem in self.rule else "Rejected"

    def unused_gems(self):
        return sorted(GEMS - {*self.examples.values(), *self.tests.values()})

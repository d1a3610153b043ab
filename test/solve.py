#!/usr/bin/env python3
"""Solves sheets from their pictures alone, and checks the key and the list of rivals.

This shares nothing with the program. A gem is read from its geometry and a rule from its English.
A rule is held as the set of gems that it accepts. An argument sets how many numbers are tried.
"""
import functools
import itertools
import operator
import os
import random
import re
import subprocess
import sys
import xml.etree.ElementTree as ET

SVG = "{http://www.w3.org/2000/svg}"
FEATURES = {
    "outline": ["round", "teardrop", "square", "triangle"],
    "size": ["small", "large"],
    "facets": ["none", "star", "step"],
    "flecks": ["0", "1", "2", "3"],
}
GEMS = frozenset(itertools.product(*FEATURES.values()))


def having(*values):
    return frozenset(gem for gem in GEMS if set(gem) & set(values))


@functools.cache
def rules_allowed_by(instructions):
    """Returns the rules of up to three parts that the sheet's own words leave open to a pupil."""
    assert "one, two or three" in instructions
    conditions = [
        [having(*some) for n in range(1, len(values)) for some in itertools.combinations(values, n)]
        for values in FEATURES.values()
    ]
    if "Each part is about a different feature" in instructions:
        orders = itertools.permutations(conditions, 3)
    else:
        orders = itertools.product(conditions, repeat=3)
    joins = [operator.and_, operator.or_]
    if "“Or” includes “both”" not in instructions:
        joins.append(operator.xor)

    rules = set()
    for first, *others in orders:
        grown = set(first)
        rules |= grown
        for feature in others:
            grown = {join(a, b) for a in grown for b in feature for join in joins}
            rules |= grown
    return rules


@functools.cache
def read_condition(words):
    values = [word for word in re.findall(r"\w+", words) if having(word)]
    if "at least" in words:
        return having(*(n for n in "0123" if n >= values[0]))
    if "at most" in words:
        return having(*(n for n in "0123" if n <= values[0]))
    if values:
        return GEMS - having(*values) if re.search(r"\bnot?\b", words) else having(*values)
    return {
        "has a curved outline": having("round", "teardrop"),
        "has only straight sides": having("square", "triangle"),
        "has a pointed top": having("teardrop", "triangle"),
        "has facets": having("star", "step"),
        "has no facets": having("none"),
        "has no flecks": having("0"),
    }[words]


def read_rule(words):
    if words.startswith("("):
        return read_rule(words[1:-1])
    first, *rest = re.split(r" (and|or) (?=\(?it )", words, maxsplit=1)
    gems = read_condition(first.removeprefix("it "))
    if not rest:
        return gems
    return gems & read_rule(rest[1]) if rest[0] == "and" else gems | read_rule(rest[1])


def read_gem(group):
    edge, *inner = [path.get("d") for path in group.findall(SVG + "path")]
    if "A" in edge:
        outline = "teardrop" if "L" in edge else "round"
    else:
        heights = [int(y) for y in re.findall(r"L\S+ (-?\d+)", edge)]
        outline = "triangle" if heights.count(min(heights)) == 1 else "square"
    size = "large" if "scale(1)" in group.get("transform") else "small"
    facets = "none" if not inner else "step" if inner[0] == edge else "star"
    return outline, size, facets, str(len(group.findall(SVG + "circle")))


def read_page(source):
    """Returns each gem with its caption and the other text in its box, and the page's prose."""
    page = ET.fromstring(source)
    texts = page.findall(SVG + "text")
    _, _, page_width, page_height = map(int, page.get("viewBox").split())
    boxes = [
        [int(rect.get(name)) for name in ("x", "y", "width", "height")]
        for rect in page.findall(SVG + "rect[@rx]")
    ]

    def box_at(x, y):
        assert 0 < int(x) < page_width and 0 < int(y) < page_height
        return [b for b in boxes if 0 < int(x) - b[0] < b[2] and 0 < int(y) - b[1] < b[3]]

    placed = [(box_at(text.get("x"), text.get("y")), text.text) for text in texts]
    gems = []
    for group, caption in zip(page, page[1:]):
        if group.get("class") == "gem":
            box = box_at(*re.findall(r"\d+", group.get("transform"))[:2])
            nearby = [words for place, words in placed if box and place == box]
            gems.append((read_gem(group), caption.text, nearby))
    return gems, " ".join(text.text for text in texts)


class SolvedSheet:
    def __init__(self, source):
        gems, prose = read_page(source)
        self.allowed = rules_allowed_by(re.search(r"A jeweler .*? Tip:", prose)[0])
        self.examples, self.tests, accepted = {}, {}, set()
        for gem, caption, nearby in gems:
            if not nearby:
                assert caption in gem, "the guide mislabels a gem"
            elif caption.startswith("Gem"):
                self.tests[caption] = gem
            else:
                self.examples[caption] = gem
                assert ("Accepted" in nearby) != ("Rejected" in nearby)
                if "Accepted" in nearby:
                    accepted.add(gem)
        shown = set(self.examples.values())
        assert len(shown) == len(self.examples), "an example is repeated"
        assert len(self.tests) == len(set(self.tests.values()) - shown) == 5
        fitting = [rule for rule in self.allowed if rule & shown == accepted]
        assert len(fitting) == 1, f"{len(fitting)} rules that the sheet allows fit its examples"
        [self.rule] = fitting

    def missed(self, guess, gems):
        return [name for name, gem in gems.items() if (gem in guess) != (gem in self.rule)]

    def side(self, gem):
        return "Accepted" if gem in self.rule else "Rejected"

    def unused_gems(self):
        return sorted(GEMS - {*self.examples.values(), *self.tests.values()})


def check_key(source, sheet):
    gems, prose = read_page(source)
    assert read_rule(re.search(r"A gem is accepted if (.*?)\.", prose)[1]) == sheet.rule
    rival_count = len(sheet.allowed) - 1
    assert f"The {len(sheet.examples)} examples knock out all {rival_count:,} competing" in prose
    assert [caption for _, caption, _ in gems[:5]] == list(sheet.tests)
    for gem, caption, nearby in gems[:5]:
        assert sheet.tests[caption] == gem and nearby == [caption, sheet.side(gem)]

    comparisons = re.findall(r"A change of (\w+) alone.*?compare (.*?)\.", prose)
    assert comparisons
    for feature, pairs in comparisons:
        assert len(pairs.split(", or ")) <= 3
        for pair in pairs.split(", or "):
            a, b = (sheet.examples[label] for label in pair.split(" with "))
            assert [name for name, x, y in zip(FEATURES, a, b) if x != y] == [feature]
            assert sheet.side(a) != sheet.side(b)

    refutations = prose.split("“Accepted if ")[1:]
    assert len(refutations) == len(gems[5:]) == 5
    for refutation, (gem, caption, _) in zip(refutations, gems[5:]):
        words, reasons = refutation.split(".” ")
        guess = read_rule(words)
        label, side = caption.split(": ")
        missed, total = sheet.missed(guess, sheet.examples), len(sheet.examples)
        assert label in missed and sheet.examples[label] == gem and side == sheet.side(gem)
        assert reasons.strip() == (
            f"This fits {total - len(missed)} of the {total} examples. "
            f"But it would {'accept' if gem in guess else 'reject'} {label}, "
            f"which is {side.lower()}. A pupil who believes it will be wrong about "
            f"{', '.join(sheet.missed(guess, sheet.tests))}. {caption}"
        )


def check_rivals(listing, sheet):
    listed, ranks = set(), []
    for line in listing.splitlines():
        words, labels = line.split(": ")
        rival = read_rule(words)
        assert labels.split() == sheet.missed(rival, sheet.examples), line
        listed.add(rival)
        ranks.append((words.count("it "), len(labels.split())))
    assert listed == sheet.allowed - {sheet.rule}
    assert ranks == sorted(ranks), "short rules and near misses don't come first"


def check_added(number, level, before, added):
    after = SolvedSheet(run("sheet", number, level, added))
    assert (after.rule, after.tests) == (before.rule, before.tests)
    expected = dict(before.examples)
    for gem in added:
        tray = before.side(gem)[0]
        expected[f"{tray}{sum(label[0] == tray for label in expected) + 1}"] = gem
    assert list(after.examples.items()) == sorted(expected.items(), key=lambda item: item[0][0])

    keys = [run("key", number, level, gems) for gems in ([], added)]
    old, new = (re.findall("“Accepted if .*?”", read_page(key)[1]) for key in keys)
    assert old == new, "the key's guesses changed"
    check_key(keys[1], after)
    if number == 0:
        check_rivals(run("rivals", number, level, added), after)


def describe(gem):
    outline, size, facets, flecks = gem
    noun = "fleck" if flecks == "1" else "flecks"
    return f"{size} {outline}, {facets.replace('none', 'no')} facets, {flecks} {noun}"


def puzzle_name(number, level, added):
    return f"Puzzle {number}, {level}" + (f" +{len(added)}" if added else "")


def options(level, added):
    return ["--level", level] + [word for gem in added for word in ("--add", describe(gem))]


def run(command, number, level, added=()):
    arguments = [os.environ["PROGRAM"], command, str(number), *options(level, added)]
    return subprocess.check_output(arguments, encoding="utf-8")


def main():
    random.seed(1)
    count = int(sys.argv[1]) if sys.argv[1:] else 25
    for number, level in itertools.product(range(count), ["easy", "medium", "hard"]):
        print("puzzle", number, level, flush=True)
        sheet = SolvedSheet(run("sheet", number, level))
        check_key(run("key", number, level), sheet)
        if number == 0:
            check_rivals(run("rivals", number, level), sheet)
        check_added(number, level, sheet, random.sample(sheet.unused_gems(), 3 - number % 3))


if __name__ == "__main__":
    main()

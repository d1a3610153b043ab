#!/usr/bin/env -S python3 -B
"""Solves sheets from their pictures alone, and checks the key and the list of rivals.

An argument sets how many numbers are tried.
"""
import itertools
import random
import re
import sys

from model import FEATURES, LEVELS, SolvedSheet, read_page, read_rule
from program import run


def check_key(source, sheet):
    gems, prose = read_page(source)
    assert read_rule(re.search(r"A gem is accepted if (.*?)\.", prose)[1]) == sheet.rule
    rival_count = len(sheet.allowed) - 1
    assert f"The {len(sheet.examples)} examples knock out all {rival_count:,} competing" in prose
    assert [caption for _, caption, _ in gems[:5]] == list(sheet.tests)
    for gem, caption, nearby in gems[:5]:
        assert sheet.tests[caption] == gem and nearby == [caption, sheet.side(gem)]

    comparisons = re.findall(r"A change of (\w+) alone.*?compare (.*?)\.", prose)
    assert comparisons
    for feature, pairs in comparisons:
        assert len(pairs.split(", or ")) <= 3
        for pair in pairs.split(", or "):
            a, b = (sheet.examples[label] for label in pair.split(" with "))
            assert [name for name, x, y in zip(FEATURES, a, b) if x != y] == [feature]
            assert sheet.side(a) != sheet.side(b)

    refutations = prose.split("“Accepted if ")[1:]
    assert len(refutations) == len(gems[5:]) == 5
    for refutation, (gem, caption, _) in zip(refutations, gems[5:]):
        words, reasons = refutation.split(".” ")
        guess = read_rule(words)
        label, side = caption.split(": ")
        missed, total = sheet.missed(guess, sheet.examples), len(sheet.examples)
        assert label in missed and sheet.examples[label] == gem and side == sheet.side(gem)
        assert reasons.strip() == (
            f"This fits {total - len(missed)} of the {total} examples. "
            f"But it would {'accept' if gem in guess else 'reject'} {label}, "
            f"which is {side.lower()}. A pupil who believes it will be wrong about "
            f"{', '.join(sheet.missed(guess, sheet.tests))}. {caption}"
        )


def check_rivals(listing, sheet):
    listed, ranks = set(), []
    for line in listing.splitlines():
        words, labels = line.split(": ")
        rival = read_rule(words)
        assert labels.split() == sheet.missed(rival, sheet.examples), line
        listed.add(rival)
        ranks.append((words.count("it "), len(labels.split())))
    assert listed == sheet.allowed - {sheet.rule}
    assert ranks == sorted(ranks), "short rules and near misses don't come first"


def check_added(number, level, before, added):
    after = SolvedSheet(run("sheet", number, level, added))
    assert (after.rule, after.tests) == (before.rule, before.tests)
    expected = dict(before.examples)
    for gem in added:
        tray = before.side(gem)[0]
        expected[f"{tray}{sum(label[0] == tray for label in expected) + 1}"] = gem
    assert list(after.examples.items()) == sorted(expected.items(), key=lambda item: item[0][0])

    keys = [run("key", number, level, gems) for gems in ([], added)]
    old, new = (re.findall("“Accepted if .*?”", read_page(key)[1]) for key in keys)
    assert old == new, "the key's guesses changed"
    check_key(keys[1], after)
    if number == 0:
        check_rivals(run("rivals", number, level, added), after)


def main():
    random.seed(1)
    count = int(sys.argv[1]) if sys.argv[1:] else 25
    for number, level in itertools.product(range(count), LEVELS):
        print("puzzle", number, level, flush=True)
        sheet = SolvedSheet(run("sheet", number, level))
        check_key(run("key", number, level), sheet)
        if number == 0:
            check_rivals(run("rivals", number, level), sheet)
        check_added(number, level, sheet, random.sample(sheet.unused_gems(), 3 - number % 3))


if __name__ == "__main__":
    main()

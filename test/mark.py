#!/usr/bin/env -S python3 -B
"""Marks made-up classes by the sheet that they were given, and compares the program's reports.

Like model.py, this shares nothing with the program. A rule is its words and the gems it accepts.
"""
import itertools
import random
import re
import time

from model import FEATURES, GEMS, LEVELS, SolvedSheet
from model import describe, having, puzzle_name, read_page, read_rule
from program import attempt, run

IN_GUIDE_ORDER = list(itertools.product(*FEATURES.values()))
NAMES = {"none": "no facets", "0": "0 flecks", "1": "1 fleck", "2": "2 flecks", "3": "3 flecks"}
SHORT = [(NAMES.get(value, value), having(value)) for value in sum(FEATURES.values(), [])] + [
    ("facets", having("star", "step")),
    ("flecks", having("1", "2", "3")),
    ("no flecks", having("0")),
]


def verdict(rule, sheet):
    if rule is None:
        return "no rule"
    if rule == sheet.rule:
        return "right rule"
    if labels := sheet.missed(rule, sheet.examples):
        return "refuted by " + " ".join(labels)
    gems = sheet.tests | {describe(gem): gem for gem in IN_GUIDE_ORDER}
    name = sheet.missed(rule, gems)[0]
    verb = "accepts" if gems[name] in rule else "rejects"
    return f"fits the examples, but wrongly {verb} {name}"


def expected_lines(pupils, sheet):
    right_by_gem, groups, refuted = dict.fromkeys(sheet.tests, 0), {}, {}
    for name, ticks, (_, rule) in pupils:
        score, against = 0, []
        for tick, (label, gem) in zip(ticks, sheet.tests.items()):
            if tick == sheet.side(gem)[0]:
                score += 1
                right_by_gem[label] += 1
            if rule is not None and tick != "-" and (tick == "A") != (gem in rule):
                against.append(label)
        note = "; against own rule: " + ", ".join(against) if against else ""
        yield f"{name}: {score}/5; {verdict(rule, sheet)}{note}"
        if rule not in (None, sheet.rule):
            groups.setdefault(rule, []).append(name)
            refuted[name] = sheet.missed(rule, sheet.examples)

    yield "Right by gem: " + " ".join(map(str, right_by_gem.values()))
    for names in sorted(groups.values(), key=lambda names: -len(names)):
        if len(names) >= 2:
            yield "Same wrong rule: " + ", ".join(names)
    while any(refuted.values()):
        label = max(sheet.examples, key=lambda each: sum(each in by for by in refuted.values()))
        yield f"Show {label} to " + ", ".join(name for name, by in refuted.items() if label in by)
        refuted = {name: by for name, by in refuted.items() if label not in by}


def random_rule(conditions, depth):
    form = random.choice(["condition", "not", "and", "or"]) if depth else "condition"
    if form == "condition":
        return random.choice(conditions)
    if form == "not":
        words, gems = random_rule(conditions, depth - 1)
        return f"not {words}", GEMS - gems
    parts, sets = zip(*(random_rule(conditions, depth - 1) for _ in range(random.randint(2, 3))))
    join = frozenset.intersection if form == "and" else frozenset.union
    return "(" + f" {form} ".join(parts) + ")", join(*sets)


def printed_conditions():
    """Returns each of the 36 conditions, as the program words it.

    `rivals` lists every rule but the hidden one, and a hard puzzle hides one with three parts. So
    its rivals have each condition as a rule by itself. Every part of a rule begins with "it".
    """
    rivals = [line.split(":")[0] for line in run("rivals", 0, "hard").splitlines()]
    conditions = [(words, read_rule(words)) for words in rivals if words.count("it ") == 1]
    assert len(conditions) == 36
    return conditions


def depends_on(gems, feature):
    """Whether changing just this feature can take a gem out of the set."""
    at = list(FEATURES).index(feature)
    changed = {(*gem[:at], value, *gem[at + 1 :]) for gem in gems for value in FEATURES[feature]}
    return changed != gems


def group_by_feature(conditions):
    return [
        [words for words, gems in conditions if depends_on(gems, feature)] for feature in FEATURES
    ]


def clarify(words, by_feature):
    """Brackets each condition that has or follows "not", before "or" and one on its feature."""
    for group in by_feature:
        negated = [f"not {each}" for each in group] + [each for each in group if " not " in each]
        words = re.sub(f"({'|'.join(negated)})(?= or ({'|'.join(group)}))", r"(\1)", words)
    return words


def check_refusals(rules, by_feature):
    """Just the rules that need clarifying are refused."""
    file = "".join(f"Desk {desk}; -----; {words}\n" for desk, words in enumerate(rules))
    outcome = attempt("mark", 7, "medium", class_file=file)
    assert outcome.returncode == 1 and outcome.stdout == ""
    assert [message.split(' to "')[0] for message in outcome.stderr.splitlines()] == [
        f"gemsort: line {line}: add brackets"
        for line, words in enumerate(rules, 1)
        if clarify(words, by_feature) != words
    ]


def near_miss(rule, gems):
    """Makes an exception of each of the gems."""
    words, accepted = rule
    for gem in gems:
        exception = " and ".join(NAMES.get(value, value) for value in gem)
        words = f"({words}){'and not' if gem in accepted else 'or'}({exception})"
    return words, accepted ^ set(gems)


def check_class(number, level, size, make_rule, added_count=0):
    """Returns how many seconds the program took."""
    added = random.sample(SolvedSheet(run("sheet", number, level)).unused_gems(), added_count)
    sheet = SolvedSheet(run("sheet", number, level, added))
    _, prose = read_page(run("key", number, level))
    hidden = re.search(r"A gem is accepted if (.*?)\.", prose)[1], sheet.rule
    rules = (rule for rule in iter(lambda: make_rule(hidden), None) if len(rule[0]) <= 500)
    pupils = [
        (f"Desk {desk}", "".join(random.choices("AR-", k=5)), rule)
        for desk, rule in zip(random.sample(range(size), size), rules)
    ]
    file = "".join(f"{name}; {ticks}; {words}\n" for name, ticks, (words, _) in pupils)

    start = time.monotonic()
    report = run("mark", number, level, added, class_file=file)
    seconds = time.monotonic() - start
    title, *lines = report.splitlines()
    assert title == puzzle_name(number, level, added)
    for line, expected in itertools.zip_longest(lines, expected_lines(pupils, sheet)):
        assert line == expected, f"{title}: {line!r} should be {expected!r}"
    return seconds


def main():
    random.seed(1)
    conditions = SHORT + printed_conditions()
    by_feature = group_by_feature(conditions)
    drawn = [random_rule(conditions, 3)[0] for _ in range(5000)]
    check_refusals([words for words in drawn if len(words) <= 500], by_feature)

    def mixed(hidden):
        close = near_miss(hidden, random.sample(IN_GUIDE_ORDER, random.randrange(5)))
        words, gems = random_rule(conditions, 3)
        return random.choice([("", None), close, (clarify(words, by_feature), gems)])

    for number, level in itertools.product(range(5), LEVELS):
        check_class(number, level, 5**number, mixed)
        check_class(number, level, 5**number, mixed, added_count=1 + number % 3)

    # An easy sheet has the most examples. Rules that each miss one gem need every one of them
    # shown, and a run of "not" has to be worked through for every gem.
    def slowest(hidden):
        words, gems = near_miss(hidden, [random.choice(IN_GUIDE_ORDER)])
        return ("not not " * ((500 - len(words)) // 8) + words), gems

    for added_count in 0, 3:
        seconds = check_class(9, "easy", 10_000, slowest, added_count)
        print(f"10,000 pupils and {added_count} added gems took {seconds:.1f} s")
        assert seconds < 10


if __name__ == "__main__":
    main()

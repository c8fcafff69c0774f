#!/usr/bin/env python3
"""Checks that the built program, $PROGRAM, writes right-to-left names so that a browser shows all
that's around them in the same order as with Latin ones. It asks a model of Unicode's bidirectional
algorithm (UAX 9) which way each character of each line runs."""
import json
import os
import random
import re
import subprocess
import sys
import unicodedata
import xml.etree.ElementTree as xml

MARK = "\u200e"
STATUSES = ["passed", "failed", "failed", "running"]

# Latin letters, and right-to-left ones that sort in the same order and are as wide. Each pipeline
# is written in the first, and drawn in both. The last two are N'Ko and Adlam.
LATIN = "ĀĂĄĆĈĊ"
TO_RIGHT_TO_LEFT = str.maketrans(LATIN, "\u05d0\u05d1\u0628\u062a\u07ca\U0001e922")


def resolve_numbers(kinds):
    """Rules W1 to W7, in a left-to-right line. Returns L, R or N (neutral) for each character."""
    strong = "L"
    for at, kind in enumerate(kinds):
        if kind == "NSM":
            kinds[at] = kinds[at - 1] if at else "L"
        strong = kind if kind in ("L", "R", "AL") else strong
        kinds[at] = "AN" if kinds[at] == "EN" and strong == "AL" else kinds[at]

    codes = {"L": "L", "R": "R", "AL": "R", "EN": "1", "AN": "2", "ES": "+", "CS": ",", "ET": "%"}
    text = "".join(codes.get(kind, "N") for kind in kinds)
    text = re.sub("(?<=1)[+,](?=1)", "1", re.sub("(?<=2),(?=2)", "2", text))
    text = re.sub("%+(?=1)|(?<=1)%+", lambda run: "1" * len(run[0]), text)
    text = re.sub("(^|L)[^R]*", lambda run: run[0].replace("1", "L"), text)
    return re.sub("[+,%]", "N", re.sub("[12]", "R", text))


def bracket_pairs(line):
    pairs, opened = [], []
    for at, char in enumerate(line):
        if char in "([":
            opened.append((")" if char == "(" else "]", at))
        elif any(close == char for close, _ in opened):
            while opened[-1][0] != char:
                opened.pop()
            pairs.append((opened.pop()[1], at))
    return sorted(pairs)


def directions(line):
    """Returns L for each character that stays where it is, and R for each that may move."""
    kinds = list(resolve_numbers([unicodedata.bidirectional(char) for char in line]))
    for start, end in bracket_pairs(line):  # rule N0
        inside = set(kinds[start + 1 : end]) - {"N"}
        before = ("L" + "".join(kinds[:start])).rstrip("N")[-1]
        if inside:
            kinds[start] = kinds[end] = "L" if "L" in inside else before
    text = re.sub("(?<=R)N+(?=R)", lambda run: "R" * len(run[0]), "".join(kinds))
    return text.replace("N", "L")


def is_right_to_left(char):
    return unicodedata.bidirectional(char) in ("R", "AL")


def check_order(line):
    """Only a name may be turned around. The names here have no spaces, colons, commas or →."""
    for char, direction in zip(line, directions(line)):
        assert direction == "L" or char not in ' :,→"[]', ascii(line)


def check_outline(text):
    for line in text.splitlines():
        check_order(line)

        # Some viewers lay out a whole line from the right if its first letter goes that way.
        letters = [char for char in line if unicodedata.bidirectional(char) in ("L", "R", "AL")]
        assert not letters or not is_right_to_left(letters[0]), ascii(line)


def check_picture(picture):
    for element in xml.fromstring(picture).iter():
        if element.tag.endswith(("}text", "}title")):
            check_order(element.text)


def check_marks(output):
    for word in re.split(r"[ :,<>\n\[\]]", output):
        assert MARK not in word or any(map(is_right_to_left, word)), ascii(word)


def draw(source, *options):
    command = [os.environ["PROGRAM"], *options]
    return subprocess.check_output(command, input=source.encode()).decode()


def as_json(jobs, **fields):
    return json.dumps({"jobs": jobs, **fields}, ensure_ascii=False)


def words(count, size):
    """Words of one script or several, which may begin or end with a number or a sign."""
    made = set()
    while len(made) < count:
        letters = random.choice([LATIN, LATIN, LATIN + "ab", "abcdef"])
        start, end = random.choices(["", "", "", "7", "7%", "+", "(", ")", "!"], k=2)
        made.add(start + "".join(random.choices(letters, k=random.randint(1, size))) + end)
    return random.sample(sorted(made), count)


def release():
    """Steps on platforms and in shards, with stray waits and some names that hide their parts."""
    platforms, shards, jobs, steps = words(3, 3), words(3, random.choice([1, 6])), [], []
    for step in words(random.randint(3, 7), 12):
        inputs = sum(random.sample(steps, min(len(steps), random.randint(1, 2))), [])
        is_hidden, own_shards = random.random() < 0.3, shards[: random.choice([0, 0, 1, 3])]
        steps.append([])
        for platform in platforms[: random.choice([0, 1, 3, 3])] or [None]:
            usual = [job for job in inputs if not platform or job["platform"] in (None, platform)]
            needs = [job["name"] for job in usual if random.random() < 0.95]
            for shard in own_shards or [None]:
                parts = [step, str(len(jobs))] if is_hidden else [step, platform, shard]
                name, status = "-".join(filter(None, parts)), random.choice(STATUSES)
                stated = {"step": step, "platform": platform, "shard": shard}
                jobs.append({"name": name, "status": status, "needs": needs, **stated})
                steps[-1].append(jobs[-1])
    return as_json(jobs, title=words(1, 5)[0])


def check_release(source, *options):
    for mode, check in [(["--text"], check_outline), ([], check_picture)]:
        latin = draw(source, *mode, *options)
        output = draw(source.translate(TO_RIGHT_TO_LEFT), *mode, *options)
        assert MARK not in latin
        assert output.replace(MARK, "") == latin.translate(TO_RIGHT_TO_LEFT)
        check_marks(output)
        check(output)


def check_letters(letters):
    """Each letter is in two shards that are next to each other in a list."""
    shards = [letter * count for letter in letters for count in (1, 2)]
    jobs = [{"name": f"j{at}", "step": "a", "shard": shard} for at, shard in enumerate(shards)]
    output = draw(as_json(jobs), "--text")
    check_marks(output)
    check_outline(output)


def check_wait(first, second):
    jobs = [{"name": "a"}, {"name": first}, {"name": "b", "needs": ["a"]}]
    output = draw(as_json(jobs + [{"name": second, "needs": ["a", first]}]), "--text")
    assert "extra waits" in output
    check_outline(output)


random.seed(1)
for count in range(150):
    check_release(release(), *(["--shorten", str(5 + count % 6)] if count % 2 else []))

# Every letter below the ideographs, and every right-to-left one.
chars = map(chr, range(sys.maxunicode + 1))
letters = [char for char in chars if char.isalpha() and (char < "\u3000" or is_right_to_left(char))]
for at in range(0, len(letters), 200):
    check_letters(letters[at : at + 200])

# Arabic digits aren't letters, but what's between two of them is turned around as well.
for first in ["\u0661", "x-\u0661", "\u0661!", "\u05d0", "x"]:
    for second in ["\u0662", "\u0662-y", "(\u0662)", "\u0628", "y"]:
        check_wait(first, second)

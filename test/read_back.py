#!/usr/bin/env python3
"""Draws large pipelines with the built program, $PROGRAM, and reads each SVG as a person would:
by where its lines start and end. The ordering that it shows has to be the pipeline's."""
import graphlib
import json
import os
import random
import re
import subprocess
import xml.etree.ElementTree as xml
from collections import defaultdict

PLATFORMS = ["android", "ios", "linux-arm64", "linux-x64", "macos", "windows"]
STATUSES = ["passed", "failed", "running", "pending", "skipped", "canceled"]


def closure(needs):
    earlier = {}
    for job in graphlib.TopologicalSorter(needs).static_order():
        earlier[job] = set(needs[job]).union(*(earlier[need] for need in needs[job]))
    return earlier


def of_class(parent, name):
    return [each for each in parent.iter() if name in each.get("class", "").split()]


def bounds(rect):
    x, y, width, height = (int(rect.get(key)) for key in ("x", "y", "width", "height"))
    return x, y, x + width, y + height


def holds(box, point):
    return box[0] <= point[0] <= box[2] and box[1] <= point[1] <= box[3]


def ends(path):
    numbers = [int(number) for number in re.findall(r"-?\d+", path.get("d"))]
    return tuple(numbers[:2]), tuple(numbers[-2:])


def platform(name):
    return name.partition("-")[2]


def read_cards(diagram, statuses):
    """Returns each card's box and dots, after checking what the card and its frame say."""
    frames = [bounds(frame) for frame in of_class(diagram, "frame")]
    captions = [((int(t.get("x")), int(t.get("y"))), t.text) for t in of_class(diagram, "caption")]
    cards = []
    for group in diagram.findall("{*}g[{*}rect]"):
        box, dots = bounds(group.find("{*}rect")), []
        for dot in group.findall("{*}g"):
            name, circle = dot.findtext("{*}title").rpartition(": ")[0], dot.find("{*}circle")
            assert circle.get("class") == statuses[name], name
            if statuses[name] == "failed":
                assert name in [text.text for text in group.findall("{*}text")], name
            dots.append((name, int(circle.get("cx"))))

        around = [frame for frame in frames if holds(frame, box[:2])]
        assert len(around) == (len(dots) > 1), dots
        for frame in around:
            caption = " ".join(text for point, text in captions if holds(frame, point)).split()
            assert caption == [f"{at}:{platform(name)}" for at, (name, _) in enumerate(dots, 1)]
        cards.append((box, dots))

    assert sorted(name for _, dots in cards for name, _ in dots) == sorted(statuses)
    return cards


def read_needs(diagram, cards):
    needs = {name: set() for _, dots in cards for name, _ in dots}

    def jobs_at(point):
        for box, dots in cards:
            if holds(box, point):
                is_on_edge = point[0] in (box[0], box[2]) or point[1] == box[3]
                return [name for name, x in dots if is_on_edge or abs(x - point[0]) < 7]
        return []

    def connect(sources, targets, is_per_platform):
        for to in targets:
            needs[to] |= {s for s in sources if not is_per_platform or platform(s) == platform(to)}

    arriving, leaving = defaultdict(list), defaultdict(list)
    for start, end in map(ends, of_class(diagram, "rail")):
        arriving[end] += jobs_at(start)
        leaving[start] += jobs_at(end)

    frames = [bounds(frame) for frame in of_class(diagram, "frame")]
    for junction, sources in arriving.items():
        connect(sources, leaving[junction], any(holds(frame, junction) for frame in frames))

    for arrow in of_class(diagram, "arrow"):
        start, end = ends(arrow)
        connect(jobs_at(start), jobs_at(end), "per_platform" in arrow.get("class"))
    return needs


def draw(jobs):
    source = json.dumps({"jobs": jobs}).encode()
    return subprocess.check_output([os.environ["PROGRAM"]], input=source)


def check(title, needs):
    print(title, flush=True)
    statuses = {name: random.choice(STATUSES) for name in needs}
    jobs = [{"name": name, "status": statuses[name], "needs": needs[name]} for name in needs]
    picture = draw(jobs)
    diagram = xml.fromstring(picture).find("{*}g[@id='diagram']")
    assert closure(read_needs(diagram, read_cards(diagram, statuses))) == closure(needs)

    random.shuffle(jobs)
    assert draw(jobs) == picture, "the order of the file changed the picture"


def release(step_count):
    """Steps that mostly run on every platform, with a few missing jobs and stray waits."""
    needs, steps = {}, []
    for step in range(step_count):
        inputs = sum(random.sample(steps[-5:], min(len(steps), random.randint(1, 2))), [])
        variants = [f"s{step}-{each}" for each in PLATFORMS if random.random() < 0.97]
        steps.append(variants if random.random() < 0.8 else [f"s{step}"])
        for name in steps[-1]:
            stray = [random.choice(list(needs))] if needs and random.random() < 0.03 else []
            own = platform(name)
            needs[name] = stray + [job for job in inputs if not own or platform(job) in ("", own)]
    return needs


def numbered(count, needs_of):
    return {f"j{job}": [f"j{need}" for need in needs_of(job) if need >= 0] for job in range(count)}


random.seed(1)
for size in list(range(30)) * 3 + [100, 200]:
    check(f"a release of {size} steps", release(size))

check("no waits", numbered(1000, lambda job: []))
check("one long chain", numbered(1000, lambda job: [job - 1]))
check("forks 500 deep", numbered(1000, lambda job: [(job - 1) // 2 * 2]))
check("random waits", numbered(1000, lambda job: random.sample(range(job - 100, job), 3)))
check("tangles within tangles", numbered(200, lambda job: [job - 2, job - 3]))

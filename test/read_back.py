#!/usr/bin/env python3
"""Draws large pipelines with the built program, $PROGRAM, and reads each SVG as a person would:
by where its lines start and end. The ordering that it shows has to be the pipeline's, and so does
the one in the outline that --text prints."""
import graphlib
import json
import os
import random
import re
import subprocess
import xml.etree.ElementTree as xml
from collections import defaultdict, namedtuple

PLATFORMS = ["android", "ios", "linux-arm64", "linux-x64", "macos", "windows"]
STATUSES = ["passed", "failed", "running", "pending", "skipped", "canceled"]
SYMBOLS = dict(zip("✓✗▶○–⊘", STATUSES))

# A block of an outline that's being read. `parts` has the jobs in each of its stages or lanes.
Block = namedtuple("Block", "is_series platforms parts")


def closure(needs):
    earlier = {}
    for job in graphlib.TopologicalSorter(needs).static_order():
        earlier[job] = set(needs[job]).union(*(earlier[need] for need in needs[job]))
    return earlier


def of_class(parent, name):
    return [each for each in parent.iter() if name in each.get("class", "").split()]


def bounds(rect):
    x, y, width, height = (int(rect.get(key)) for key in ("x", "y", "width", "height"))
    return x, y, x + width, y + height


def holds(box, point):
    return box[0] <= point[0] <= box[2] and box[1] <= point[1] <= box[3]


def ends(path):
    numbers = [int(number) for number in re.findall(r"-?\d+", path.get("d"))]
    return tuple(numbers[:2]), tuple(numbers[-2:])


def platform(name):
    return name.partition("-")[2]


def texts(parent, name):
    return [each.text for each in of_class(parent, name)]


def read_cards(diagram, statuses):
    """Returns each card's box and dots, after checking what the card and its frame say."""
    frames = [bounds(frame) for frame in of_class(diagram, "frame")]
    captions = [((int(t.get("x")), int(t.get("y"))), t.text) for t in of_class(diagram, "caption")]
    cards = []
    for group in diagram.findall("{*}g[{*}rect]"):
        box, dots = bounds(group.find("{*}rect")), []
        for dot in group.findall("{*}g"):
            name, circle = dot.findtext("{*}title").rpartition(": ")[0], dot.find("{*}circle")
            assert circle.get("class") == statuses[name], name
            if statuses[name] == "failed":
                assert name in [text.text for text in group.findall("{*}text")], name
            dots.append((name, int(circle.get("cx"))))

        # Without hovering, a dot is known by its card's title and by the number above it.
        is_folded = len(dots) > 1
        for name, _ in dots:
            assert texts(group, "name") == [name.partition("-")[0] if is_folded else name], name
        if is_folded:
            numbers = [(each.text, int(each.get("x"))) for each in of_class(group, "number")]
            assert numbers == [(str(at), x) for at, (_, x) in enumerate(dots, 1)], dots
            assert all(right - left >= 14 for (_, left), (_, right) in zip(dots, dots[1:])), dots
            assert texts(group, "failure") == [job for job, _ in dots if statuses[job] == "failed"]

        around = [frame for frame in frames if holds(frame, box[:2])]
        assert len(around) == is_folded, dots
        for frame in around:
            caption = " ".join(text for point, text in captions if holds(frame, point)).split()
            assert caption == [f"{at}:{platform(name)}" for at, (name, _) in enumerate(dots, 1)]
        cards.append((box, dots))

    assert sorted(name for _, dots in cards for name, _ in dots) == sorted(statuses)
    return cards


def connect(needs, sources, targets, is_per_platform):
    for to in targets:
        needs[to] |= {s for s in sources if not is_per_platform or platform(s) == platform(to)}


def read_needs(diagram, cards):
    needs = {name: set() for _, dots in cards for name, _ in dots}

    def jobs_at(point):
        for box, dots in cards:
            if holds(box, point):
                is_on_edge = point[0] in (box[0], box[2]) or point[1] == box[3]
                return [name for name, x in dots if is_on_edge or abs(x - point[0]) < 7]
        return []

    arriving, leaving = defaultdict(list), defaultdict(list)
    for start, end in map(ends, of_class(diagram, "rail")):
        arriving[end] += jobs_at(start)
        leaving[start] += jobs_at(end)

    frames = [bounds(frame) for frame in of_class(diagram, "frame")]
    for junction, sources in arriving.items():
        connect(needs, sources, leaving[junction], any(holds(frame, junction) for frame in frames))

    tips = [ends(head)[0] for head in of_class(diagram, "arrowhead")]
    for at, arrow in enumerate(of_class(diagram, "arrow")):
        start, end = ends(arrow)
        assert tips[at] == (end[0], end[1] - 1), "an arrow's head is at the job that waits"
        connect(needs, jobs_at(start), jobs_at(end), "per_platform" in arrow.get("class"))
    return needs


def check_key(svg, diagram):
    """Without its line in the key, a frame or a dashed arrow would read as all to all."""
    parts = list(svg.find("{*}g[@id='header']"))
    for kind, meaning in [
        ("frame", "each platform runs this part on its own"),
        ("all_to_all", "extra wait, on the dot or whole card it touches"),
        ("per_platform", "extra wait, within each platform"),
    ]:
        swatches = [at for at, part in enumerate(parts) if of_class(part, kind)]
        words = [next(part.text for part in parts[at:] if part.text) for at in swatches]
        assert words == ([meaning] if of_class(diagram, kind) else []), kind

    dashed = re.findall(r"(\S+) \{[^}]*stroke-dasharray", svg.findtext("{*}style"))
    assert dashed == [".arrow.per_platform"]


def read_outline(text):
    """Returns the waits that an outline shows, and a name and a status for each of its dots."""
    tree, _, extra = text.partition("extra waits\n")
    needs, dots, blocks = {}, [], []
    for line in tree.splitlines()[1:]:
        words = line.lstrip("│├└─ ")
        del blocks[(len(line) - len(words)) // 3 :]
        platforms = blocks[-1].platforms if blocks else []
        if blocks:
            blocks[-1].parts.append([])

        if words.startswith("on each of "):
            platforms = words.removeprefix("on each of ").removesuffix(", in order").split(", ")
        if words[0] not in SYMBOLS:
            blocks.append(Block(words.endswith("in order"), platforms, parts=[]))
            continue

        symbols, _, title = words.partition("  FAILED: ")[0].partition(" ")
        names = [f"{title}-{each}" for each in platforms] or [title]
        assert len(symbols) == len(names), line
        dots += zip(names, map(SYMBOLS.get, symbols))
        needs |= {name: set() for name in names}
        for block in blocks:
            block.parts[-1] += names
            if block.is_series and len(block.parts) > 1:
                connect(needs, block.parts[-2], names, bool(block.platforms))

    for line in extra.splitlines():
        wait, note, _ = line.strip().partition(" (each on its own platform)")
        sources, targets = (end.split(", ") for end in wait.split(" → "))
        connect(needs, sources, targets, bool(note))
    return needs, dots


def draw(jobs, *options):
    source = json.dumps({"jobs": jobs}).encode()
    return subprocess.check_output([os.environ["PROGRAM"], *options], input=source)


def check(title, needs):
    print(title, flush=True)
    statuses = {name: random.choice(STATUSES) for name in needs}
    jobs = [{"name": name, "status": statuses[name], "needs": needs[name]} for name in needs]
    picture = draw(jobs)
    svg = xml.fromstring(picture)
    diagram = svg.find("{*}g[@id='diagram']")
    assert closure(read_needs(diagram, read_cards(diagram, statuses))) == closure(needs)
    check_key(svg, diagram)

    outlined, dots = read_outline(draw(jobs, "--text").decode())
    assert closure(outlined) == closure(needs) and sorted(dots) == sorted(statuses.items())

    random.shuffle(jobs)
    assert draw(jobs) == picture, "the order of the file changed the picture"


def release(step_count):
    """Steps that mostly run on every platform, with a few missing jobs and stray waits."""
    needs, steps = {}, []
    for step in range(step_count):
        inputs = sum(random.sample(steps[-5:], min(len(steps), random.randint(1, 2))), [])
        variants = [f"s{step}-{each}" for each in PLATFORMS if random.random() < 0.97]
        steps.append(variants if random.random() < 0.8 else [f"s{step}"])
        for name in steps[-1]:
            stray = [random.choice(list(needs))] if needs and random.random() < 0.03 else []
            own = platform(name)
            needs[name] = stray + [job for job in inputs if not own or platform(job) in ("", own)]
    return needs


def numbered(count, needs_of):
    return {f"j{job}": [f"j{need}" for need in needs_of(job) if need >= 0] for job in range(count)}


random.seed(1)
for size in list(range(30)) * 3 + [100, 200]:
    check(f"a release of {size} steps", release(size))

check("no waits", numbered(1000, lambda job: []))
check("one long chain", numbered(1000, lambda job: [job - 1]))
check("forks 500 deep", numbered(1000, lambda job: [(job - 1) // 2 * 2]))
check("random waits", numbered(1000, lambda job: random.sample(range(job - 100, job), 3)))
check("tangles within tangles", numbered(200, lambda job: [job - 2, job - 3]))

#!/usr/bin/env python3
"""Draws large pipelines with the built program, $PROGRAM, and reads each SVG as a person would:
by where its lines start and end. The ordering that it shows has to be the pipeline's, and so does
the one in the outline that --text prints. With --shorten, only the cards' words may differ."""
import graphlib
import itertools
import json
import math
import os
import random
import re
import subprocess
import xml.etree.ElementTree as xml
from collections import defaultdict, namedtuple

PLATFORMS = ["android", "ios", "linux-arm64", "linux-x64", "macos", "windows"]
STATUSES = ["passed", "failed", "running", "pending", "skipped", "canceled"]
SYMBOLS = dict(zip("✓✗▶○–⊘", STATUSES))

# The lines of an outline. A card's `jobs` and `failed` are the names after JOBS: and FAILED:.
Outline = namedtuple("Outline", "heading tree waits")
BlockLine = namedtuple("BlockLine", "branches words")
CardLine = namedtuple("CardLine", "branches symbols title brackets jobs failed")
WaitLine = namedtuple("WaitLine", "sources targets is_per_platform")

# A block of an outline that's being followed. `parts` has the jobs in each of its stages or lanes.
Block = namedtuple("Block", "is_series platforms shards parts")


def closure(needs):
    earlier = {}
    for job in graphlib.TopologicalSorter(needs).static_order():
        earlier[job] = set(needs[job]).union(*(earlier[need] for need in needs[job]))
    return earlier


def of_class(parent, name):
    return [each for each in parent.iter() if name in each.get("class", "").split()]


def bounds(rect):
    x, y, width, height = (int(rect.get(key)) for key in ("x", "y", "width", "height"))
    return x, y, x + width, y + height


def holds(box, point):
    return box[0] <= point[0] <= box[2] and box[1] <= point[1] <= box[3]


def ends(path):
    numbers = [int(number) for number in re.findall(r"-?\d+", path.get("d"))]
    return tuple(numbers[:2]), tuple(numbers[-2:])


# A job is named step-platform:shard, and may have no platform or no shard.
def platform(name):
    return name.partition(":")[0].partition("-")[2]


def shard(name):
    return name.partition(":")[2]


def job_name(step, platform, shard):
    return step + (platform and f"-{platform}") + (shard and f":{shard}")


def with_step(name, change):
    return job_name(change(re.split("[-:]", name)[0]), platform(name), shard(name))


def folded_name(title, platform, shard):
    """Whichever of the two the folds don't give may be in the title."""
    step, _, shared = title.removesuffix("]").partition(" [")
    return job_name(step, platform or shared, shard or shared)


def shortened(title, limit):
    """A slow model, which hands out the room a character at a time, to the start first."""
    if limit is None or len(title) <= limit:
        return title
    start = end = ""
    while len(f"{start}…{end}") < limit:
        if len(start) == len(end):
            start += title[len(start)]
        else:
            end = title[-1 - len(end)] + end
    return f"{start}…{end}"


def texts(parent, name):
    return [each.text for each in of_class(parent, name)]


def placed(parent, name):
    return [((int(t.get("x")), int(t.get("y"))), t.text) for t in of_class(parent, name)]


def read_frames(parent, frame_class, caption_class):
    """Returns each frame's box, and the words of its caption."""
    lines = placed(parent, caption_class)
    boxes = map(bounds, of_class(parent, frame_class))
    return [(box, " ".join(text for at, text in lines if holds(box, at)).split()) for box in boxes]


def caption_at(frames, point):
    around = [words for box, words in frames if holds(box, point)]
    assert len(around) <= 1, point
    return around[0] if around else []


def legend(caption):
    """Reads a caption such as 1:ios 2:macos."""
    entries = [word.split(":") for word in caption]
    assert [number for number, _ in entries] == [str(at + 1) for at in range(len(entries))]
    return dict(entries)


def read_cards(diagram, statuses, limit=None):
    """Returns each card's box, dots and trays, after checking what the card and its frames say."""
    platform_frames = read_frames(diagram, "frame", "caption")
    shard_frames = read_frames(diagram, "shard_frame", "shard_caption")
    cards = []
    for group in diagram.findall("{*}g[{*}rect]"):
        box, dots = bounds(group.find("{*}rect")), []
        for dot in group.findall("{*}g"):
            name, circle = dot.findtext("{*}title").rpartition(": ")[0], dot.find("{*}circle")
            assert circle.get("class") == statuses[name], name
            if statuses[name] == "failed":
                assert name in [text.text for text in group.findall("{*}text")], name
            dots.append((name, (int(circle.get("cx")), int(circle.get("cy")))))

        [title], names = texts(group, "name"), [name for name, _ in dots]
        failed = [job for job in names if statuses[job] == "failed"]
        trays = read_frames(group, "tray", "platform")
        cards.append((box, dots, [tray for tray, _ in trays]))
        platforms = legend(caption_at(platform_frames, box[:2]))
        shards = caption_at(shard_frames, box[:2])
        if len(dots) == 1:
            assert title == shortened(names[0], limit) and not platforms and not shards, title
            assert texts(group, "failure") == [job for job in failed if job != title]
            continue

        # Without hovering, a dot is known by its card's title, its tray and the tag above it.
        tags = dict(placed(group, "number"))
        assert list(tags) == [(x, y - 10) for _, (x, y) in dots], title
        assert shards or list(tags.values()) == list(platforms), title
        shard_of = {} if shards[1:] == ["shards"] else legend(shards)
        for name, (x, y) in dots:
            tag = tags[x, y - 10]
            if shards:
                place = "".join(caption_at(trays, (x, y))), shard_of[tag] if shard_of else tag
            else:
                place = platforms[tag], ""
            shown = with_step(name, lambda step: shortened(step, limit))
            assert shown == folded_name(title, *place) and holds(box, (x, y)), name

        assert all(math.dist(a, b) >= 14 for (_, a), (_, b) in zip(dots, dots[1:])), title
        assert texts(group, "failure") == failed

    assert sorted(name for _, dots, _ in cards for name, _ in dots) == sorted(statuses)
    return cards


def connect(needs, sources, targets, is_per_platform, is_per_shard=False):
    def lane(name):
        return is_per_platform and platform(name), is_per_shard and shard(name)

    lanes = defaultdict(set)
    for source in sources:
        lanes[lane(source)].add(source)
    for to in targets:
        needs[to] |= lanes[lane(to)]


def read_needs(diagram, cards):
    needs = {name: set() for _, dots, _ in cards for name, _ in dots}

    def jobs_at(point):
        for box, dots, trays in cards:
            for tray in trays:
                if holds(tray, point):
                    return [name for name, center in dots if holds(tray, center)]
            if holds(box, point):
                is_on_edge = point[0] in (box[0], box[2]) or point[1] == box[3]
                return [name for name, (x, _) in dots if is_on_edge or abs(x - point[0]) < 7]
        return []

    arriving, leaving = defaultdict(list), defaultdict(list)
    for start, end in map(ends, of_class(diagram, "rail")):
        arriving[end] += jobs_at(start)
        leaving[start] += jobs_at(end)

    frames = [list(map(bounds, of_class(diagram, kind))) for kind in ("frame", "shard_frame")]
    for junction, sources in arriving.items():
        is_inside = [any(holds(frame, junction) for frame in kind) for kind in frames]
        connect(needs, sources, leaving[junction], *is_inside)

    tips = [ends(head)[0] for head in of_class(diagram, "arrowhead")]
    for at, arrow in enumerate(of_class(diagram, "arrow")):
        start, end = ends(arrow)
        assert tips[at] == (end[0], end[1] - 1), "an arrow's head is at the job that waits"
        connect(needs, jobs_at(start), jobs_at(end), "per_platform" in arrow.get("class"))
    return needs


def check_key(svg, diagram):
    """Without its line in the key, a frame or a dashed arrow would read as all to all."""
    parts = list(svg.find("{*}g[@id='header']"))
    has_batches = of_class(diagram, "shard_frame")
    batch, jobs = (", boxed batch", "on all the jobs ") if has_batches else ("", "")
    for kind, meaning in [
        ("frame", "each platform runs this part on its own"),
        ("shard_frame", "each shard runs this part on its own"),
        ("all_to_all", f"extra wait, on the dot{batch} or whole card it touches"),
        ("per_platform", f"extra wait, {jobs}within each platform"),
    ]:
        swatches = [at for at, part in enumerate(parts) if of_class(part, kind)]
        words = [next(part.text for part in parts[at:] if part.text) for at in swatches]
        assert words == ([meaning] if of_class(diagram, kind) else []), kind

    dashed = re.findall(r"(\S+) \{[^}]*stroke-dasharray", svg.findtext("{*}style"))
    assert dashed == [".arrow.per_platform"]


def read_names(text):
    return text.split(", ") if text else []


def read_tree_line(line):
    branches, words = re.fullmatch("([│├└─ ]*)(.+)", line).groups()
    if words[0] not in SYMBOLS:
        return BlockLine(branches, words)

    card = re.fullmatch(r"(\S+) (\S+)( \[\S+\]|)(?:  JOBS: (.+?))?(?:  FAILED: (.+))?", words)
    symbols, title, brackets, jobs, failed = card.groups()
    return CardLine(branches, symbols, title, brackets, read_names(jobs), read_names(failed))


def read_wait_line(line):
    wait = re.fullmatch(r"  (.+) → (.+?)( \(each on its own platform\))?", line)
    return WaitLine(read_names(wait[1]), read_names(wait[2]), bool(wait[3]))


def read_outline(output):
    """Takes each line apart. Nothing is dropped, so outlines that read alike are the same."""
    above, has_waits, below = output.decode().partition("extra waits\n")
    assert bool(has_waits) == bool(below)
    heading, *tree = above.splitlines()
    waits = [read_wait_line(line) for line in below.splitlines()]
    return Outline(heading, [read_tree_line(line) for line in tree], waits)


def fold_list(line, start):
    """Returns the platforms or shards that a block's line lists, if it starts this way."""
    listed = re.fullmatch(f"{start} (.+?)(, in order)?", line.words)
    return listed and read_names(listed[1])


def follow_outline(outline):
    """Returns the waits that an outline shows, and a name and a status for each of its dots."""
    needs, dots, blocks, batches = {}, [], [], {}
    for line in outline.tree:
        del blocks[len(line.branches) // 3 :]
        platforms = blocks[-1].platforms if blocks else []
        shards = blocks[-1].shards if blocks else []
        if blocks:
            blocks[-1].parts.append([])

        if isinstance(line, BlockLine):
            platforms = fold_list(line, "on each of") or platforms
            shards = fold_list(line, "for each of") or shards
            blocks.append(Block(line.words.endswith("in order"), platforms, shards, parts=[]))
            continue

        assert not line.jobs, "these names spell out their parts"
        symbols, title = line.symbols, line.title + line.brackets
        names = [folded_name(title, on, at) for on in platforms or [""] for at in shards or [""]]
        if shards:
            assert all(len(batch) == len(shards) for batch in symbols.split("|")), line
            symbols = symbols.replace("|", "")
        assert len(symbols) == len(names), line
        dots += zip(names, map(SYMBOLS.get, symbols))
        for at in range(0, len(names), len(shards)) if shards else []:
            batches[f"{names[at]} (batch of {len(shards)})"] = names[at : at + len(shards)]
        needs |= {name: set() for name in names}
        for block in blocks:
            block.parts[-1] += names
            if block.is_series and len(block.parts) > 1:
                connect(needs, block.parts[-2], names, bool(block.platforms), bool(block.shards))

    def jobs_in(end):
        return [job for name in end for job in batches.get(name, [name])]

    for wait in outline.waits:
        connect(needs, jobs_in(wait.sources), jobs_in(wait.targets), wait.is_per_platform)
    return needs, dots


def draw(jobs, *options):
    source = json.dumps({"jobs": jobs}).encode()
    return subprocess.check_output([os.environ["PROGRAM"], *options], input=source)


def batch_names(card):
    batches = [list(batch) for _, batch in itertools.groupby(card, platform)]
    return [first + (f" (batch of {len(rest) + 1})" if rest else "") for first, *rest in batches]


def shortened_outline(outline, cards, limit):
    """Returns what --shorten should make of an outline. `cards` has each card's jobs, in order."""
    named = {name for wait in outline.waits for name in wait.sources + wait.targets}
    cards = iter(cards)

    def shorten(line):
        if isinstance(line, BlockLine):
            return line

        names = batch_names(next(cards))
        if line.symbols == "✗" and len(line.title) > limit:
            line = line._replace(failed=[line.title])
        if named.intersection(names) and len(line.title) > limit:
            line = line._replace(jobs=names)
        return line._replace(title=shortened(line.title, limit))

    return outline._replace(tree=[shorten(line) for line in outline.tree])


def read_shape(picture, statuses, limit=None):
    """Returns each card's jobs in order, the waits that lines show, and what each arrow says."""
    diagram = xml.fromstring(picture).find("{*}g[@id='diagram']")
    cards = read_cards(diagram, statuses, limit)
    return (
        [[name for name, _ in dots] for _, dots, _ in cards],
        read_needs(diagram, cards),
        [title.text for title in diagram.findall("{*}g/{*}title")],
    )


def check_shortened(jobs, statuses, limit):
    option = "--shorten", str(limit)
    shape = read_shape(draw(jobs), statuses)
    assert read_shape(draw(jobs, *option), statuses, limit) == shape
    expected = shortened_outline(read_outline(draw(jobs, "--text")), shape[0], limit)
    assert read_outline(draw(jobs, "--text", *option)) == expected


def check(title, needs, limit=None):
    print(title, flush=True)
    statuses = {name: random.choice(STATUSES) for name in needs}
    jobs = [{"name": name, "status": statuses[name], "needs": needs[name]} for name in needs]
    for job in jobs:
        if shard(job["name"]):
            job["shard"] = shard(job["name"])

    picture = draw(jobs)
    svg = xml.fromstring(picture)
    diagram = svg.find("{*}g[@id='diagram']")
    assert closure(read_needs(diagram, read_cards(diagram, statuses))) == closure(needs)
    check_key(svg, diagram)

    outlined, dots = follow_outline(read_outline(draw(jobs, "--text")))
    assert closure(outlined) == closure(needs) and sorted(dots) == sorted(statuses.items())

    random.shuffle(jobs)
    assert draw(jobs) == picture, "the order of the file changed the picture"
    if limit:
        check_shortened(jobs, statuses, limit)


def release(step_count):
    """Steps that mostly run on every platform, with a few missing jobs and stray waits."""
    needs, steps = {}, []
    for step in range(step_count):
        inputs = sum(random.sample(steps[-5:], min(len(steps), random.randint(1, 2))), [])
        variants = [f"s{step}-{each}" for each in PLATFORMS if random.random() < 0.97]
        steps.append(variants if random.random() < 0.8 else [f"s{step}"])
        for name in steps[-1]:
            stray = [random.choice(list(needs))] if needs and random.random() < 0.03 else []
            own = platform(name)
            needs[name] = stray + [job for job in inputs if not own or platform(job) in ("", own)]
    return needs


def sharded_release(step_count, shard_count):
    """Steps that may run in numbered shards or in locales, with stray waits on a batch or a job."""
    numbers = [str(at) for at in range(shard_count)]
    kinds = [[""], numbers, [f"loc-{number}" for number in numbers]]
    needs, steps, batches = {}, [], []
    for step in range(step_count):
        inputs = sum(random.sample(steps[-4:], min(len(steps), random.randint(1, 2))), [])
        shards, is_per_shard = random.choice(kinds), random.random() < 0.8
        steps.append([])
        for own in PLATFORMS if random.random() < 0.8 else [""]:
            usual = [job for job in inputs if not own or platform(job) in ("", own)]
            chained = {job for job in usual if platform(job) == own and shard(job) in shards}
            stray = random.choice(batches) if batches and random.random() < 0.08 else []
            batches.append([job_name(f"s{step}", own, each) for each in shards])
            for name in batches[-1]:
                odd = [random.choice(list(needs))] if needs and random.random() < 0.003 else []
                others = {job for job in chained if is_per_shard and shard(job) != shard(name)}
                needs[name] = stray + odd + [job for job in usual if job not in others]
            steps[-1] += batches[-1]
    return needs


def numbered(count, needs_of):
    return {f"j{job}": [f"j{need}" for need in needs_of(job) if need >= 0] for job in range(count)}


def with_long_names(needs):
    """The steps differ only in the middle, so they look alike once they're shortened."""

    def lengthen(name):
        return with_step(name, lambda step: f"🚀prüfung_{step}_größe")

    return {lengthen(name): list(map(lengthen, needs[name])) for name in needs}


random.seed(1)
for size in list(range(30)) * 3 + [100, 200]:
    check(f"a release of {size} steps", release(size))

check("no waits", numbered(1000, lambda job: []))
check("one long chain", numbered(1000, lambda job: [job - 1]))
check("forks 500 deep", numbered(1000, lambda job: [(job - 1) // 2 * 2]))
check("random waits", numbered(1000, lambda job: random.sample(range(job - 100, job), 3)))
check("tangles within tangles", numbered(200, lambda job: [job - 2, job - 3]))

for steps, shards in [(size, 3) for size in range(15)] * 3 + [(8, 40), (6, 100)]:
    check(f"a release of {steps} steps with {shards} shards", sharded_release(steps, shards))

for limit in range(5, 35):
    check(f"a release shortened to {limit}", with_long_names(release(15)), limit)
    check(f"shards shortened to {limit}", with_long_names(sharded_release(8, 3)), limit)

check("a release of 200 steps, shortened", with_long_names(release(200)), 12)
